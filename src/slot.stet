// Everything that has been claimed for one position of one session.
import server/store
import ./record { Part }

const max_rivals = 100

// The first part to arrive is the one that counts. A different one that comes later is its rival.
pub type Slot { pub readonly accepted: Part, pub readonly rivals: List<Part> = [] }
pub Slot is store.Row

pub fn Slot.new(accepted: Part) -> Slot { Slot { accepted } }

// Whether its rivals begin with all of the earlier slot's.
pub fn Slot.has_rivals_of(self, earlier: Slot) -> Bool {
  earlier.rivals.size <= @rivals.size and every i, rival in earlier.rivals { @rivals[i] == rival }
}

pub type Offer = duplicate | new_rival | known_rival | too_many_rivals

// Takes another part for this position.
pub fn Slot.offer(edit self, part: Part) -> Offer {
  // What's counted never changes, and a repeat of it is never taken for an overlap.
  claim @accepted == old @accepted
  claim (result is :duplicate) == (part == @accepted)

  // A different part is kept, once, as long as there's room.
  claim (result is :new_rival)
    == (part != @accepted and not (old @rivals).has(part) and old @rivals.size < max_rivals)
  claim @rivals == if result is :new_rival { old @rivals + [part] } else { old @rivals }

  if part == @accepted { return :duplicate }
  if @rivals.has(part) { return :known_rival }
  if @rivals.size >= max_rivals { return :too_many_rivals }
  @rivals.push(part)
  :new_rival
}
