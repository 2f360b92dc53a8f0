// The stored data, and the rules that every change to it has to follow.
import server/saved_state
import server/store
import ./record { Position, Record, SessionId }
import ./slot { Slot }
import ./wire { Reply }

pub type State { slots: store.Table<(SessionId, Position), Slot, store.OnDisk> = store.Table() }

pub State is store.Tables

pub const database = saved_state.Database<State>.new()

pub State is saved_state.Stored {
  // This runs after every change, and nothing is saved if a rule is broken.
  fn rules(before: State, after: State, edit tx: saved_state.Tx) {
    parts_are_kept = after.slots.all_changes(
      before.slots,
      (_, earlier, later) => earlier is none or earlier?.accepted == later?.accepted,
    )
    tx.guard_rule("an accepted part is never changed or removed", parts_are_kept)
  }
}

pub fn State.receive(edit self, record: Record) -> Reply {
  key = (record.session, record.position)
  var slot = @slots.get(key) else {
    @slots.insert(key, Slot(record.part))
    return :accepted
  }

  match slot.offer(record.part) {
    :duplicate => :duplicate
    :known_rival => :overlap
    :too_many_rivals => :over_quota
    :new_rival => {
      @slots.put(key, slot)
      :overlap
    }
  }
}
