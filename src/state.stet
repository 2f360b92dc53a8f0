// The stored data, and the rules that every change to it has to follow. The changes themselves
// are in the parts receiving, closing and settling.
part closing, receiving, settling, usage, validity

import json { Json }
import server/saved_state
import server/store
import ./progress { Progress, Reported }
import ./record { Part, Position, Record, SessionId }
import ./report { Report }
import ./slot { Slot }
import ./stitch { Piece, Usage }
import ./wire { Reply }

// The open sessions, by when they were last heard from.
data OpenSessions { ready: store.Index<Moment>, waiting: store.Index<Moment> }

OpenSessions is store.Indexes<SessionId, Progress> {
  fn add_keys(edit self, _id: SessionId, progress: Progress) {
    match progress.status {
      :ready => @ready.add(progress.heard_at)
      :waiting => @waiting.add(progress.heard_at)
      :closed => {}
    }
  }
}

// The positions in dispute. The store builds this as it opens data that was saved without it.
data Disputes { place: store.Index<(SessionId, u32)> }

Disputes is store.Indexes<(SessionId, Position), Slot> {
  fn add_keys(edit self, key: (SessionId, Position), slot: Slot) {
    if slot.is_in_dispute() { @place.add((key.0, u32(key.1))) }
  }
}

type Slots = store.Table<(SessionId, Position), Slot, store.OnDisk, Disputes>

pub type State {
  slots: Slots = store.Table(),
  sessions: store.Table<SessionId, Progress, store.OnDisk, OpenSessions> = store.Table(),

  // Reports are numbered from 1, in the order that they were published.
  pub readonly reports: store.Table<Int, Report, store.OnDisk> = store.Table(),
  pub readonly report_count: Int = 0,

  // How many items each report lists, so that memory can be set aside before a large one is read.
  pub readonly report_sizes: store.Table<Int, Int, store.OnDisk> = store.Table(),

  // How far its steps have put the machine's clock ahead of the steady clock, which times waits.
  pub clock_lead: Duration = 0s,
}

pub State is store.Tables

pub const database = saved_state.Database<State>.new()

pub fn State.new() -> State { State {} }

pub State is saved_state.Stored {
  // These are proved of every change. They also run after each, and nothing is saved if one is
  // broken.
  fn rules(before: State, after: State, edit tx: saved_state.Tx) {
    claims_are_kept = after.slots.all_changes(before.slots, (_, earlier, later) => {
      held = earlier else return true
      later is some(slot) and slot.has_claims_of(held)
    })

    kept_claims = tx.keeps_rule("a claim is never changed, renumbered or removed", claims_are_kept)
    proved require kept_claims

    choices_are_kept = after.slots.all_changes(before.slots, (_, earlier, later) => {
      held = earlier else return true
      slot = later else return false
      slot.accepted == held.accepted or (slot.is_settled and slot.rivals.size == held.rivals.size)
    })

    kept_choices = tx.keeps_rule("only a settlement changes which claim counts", choices_are_kept)
    proved require kept_choices

    reports_are_appended = after.reports.all_changes(
      before.reports,
      (number, _, _) => before.report_count < number <= after.report_count,
    )
    kept_reports = tx.keeps_rule(
      "a report is never changed, or put before a published one",
      reports_are_appended,
    )
    proved require kept_reports

    new_numbers = i128(after.report_count) - i128(before.report_count)
    numbers_run_on =
      new_numbers >= 0 and after.reports.total_change(before.reports, _ => 1) == new_numbers
    kept_numbers = tx.keeps_rule("report numbers never skip or go back", numbers_run_on)
    proved require kept_numbers

    // This one is only proved. The tests that break a rule on purpose skip it.
    if not tx.skips_proof {
      proved require if before.is_valid() { after.is_valid() }
    }
  }
}
