// Everything that has been claimed for one position of one session.
import server/store
import ./record { Part }

const max_rivals = 100

// A position's claims are numbered from 1, in order of arrival. One of them is accepted, and the
// others are its rivals. That's the first, until an operator chooses.
pub type Slot {
  pub readonly accepted: Part,
  pub readonly rivals: List<Part> = [],   // In order of arrival.
  pub readonly counted: Int = 1,          // The accepted claim's number.
  pub readonly is_settled: Bool = false,  // Whether an operator has chosen among all of these.
} where 1 <= counted <= rivals.size + 1

pub Slot is store.Row

pub fn Slot.new(accepted: Part) -> Slot { Slot { accepted } }

pub fn Slot.claim_count(self) -> Int { @rivals.size + 1 }

pub fn Slot.is_in_dispute(self) -> Bool { not @rivals.is_empty() and not @is_settled }

// Returns the claim that has this number.
pub fn Slot.numbered(self, number: Int) -> Part {
  require 1 <= number <= @claim_count()

  if number == @counted { return @accepted }
  @rivals[if number < @counted { number - 1 } else { number - 2 }]
}

pub fn Slot.claims(self) -> List<Part> { List.filled_by(@claim_count(), i => @numbered(i + 1)) }

// Whether it has each of the earlier slot's claims, under the same number.
pub fn Slot.has_claims_of(self, earlier: Slot) -> Bool {
  earlier.rivals.size <= @rivals.size
    and every number in 1..=earlier.claim_count() { @numbered(number) == earlier.numbered(number) }
}

pub type Offer = duplicate | new_rival | known_rival | too_many_rivals

// Takes another part for this position.
pub fn Slot.offer(edit self, part: Part) -> Offer {
  // What's counted never changes, and a repeat of it is never taken for an overlap.
  claim @accepted == old @accepted and @counted == old @counted
  claim (result is :duplicate) == (part == @accepted)

  // A different part is kept, once, as long as there's room.
  claim (result is :new_rival)
    == (part != @accepted and not (old @rivals).has(part) and old @rivals.size < max_rivals)
  claim @rivals == if result is :new_rival { old @rivals + [part] } else { old @rivals }

  // Claims are numbered in order of arrival.
  claim @has_claims_of(old self)
  claim if result is :new_rival { @numbered(@claim_count()) == part }

  // Only a new rival puts a settled position back in dispute.
  claim @is_settled == (old @is_settled and result is not :new_rival)

  if part == @accepted { return :duplicate }
  if @rivals.has(part) { return :known_rival }
  if @rivals.size >= max_rivals { return :too_many_rivals }
  @rivals.push(part)
  @is_settled = false
  :new_rival
}

// Accepts the claim that has this number, and makes the others its rivals.
pub fn Slot.choose(edit self, number: Int) {
  require 1 <= number <= @claim_count()

  claim @is_settled and @counted == number and @accepted == (old self).numbered(number)
  claim @claim_count() == (old self).claim_count() and @has_claims_of(old self)
  claim every part: Part { @holds(part) == (old self).holds(part) } by {
    prove if (old self).holds(part) { @numbered((old self).number_of(part)) == part }
  }

  var rivals = @claims()
  accepted = rivals.remove(number - 1)
  self = Slot { accepted, rivals, counted: number, is_settled: true }
}

pub spec fn Slot.holds(self, part: Part) -> Bool { @accepted == part or @rivals.has(part) }

// Returns the number of a claim that the slot holds.
spec fn Slot.number_of(self, part: Part) -> Int {
  claim 1 <= result <= @claim_count()
  claim if @holds(part) { @numbered(result) == part }

  index = @rivals.find(part) else return @counted
  if index + 1 < @counted { index + 1 } else { index + 2 }
}
