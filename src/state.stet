// The stored data, and the rules that every change to it has to follow.
part receiving, settling, validity

import json { Json }
import server/saved_state
import server/store
import ./progress { Progress, Reported }
import ./record { Part, Position, Record, SessionId }
import ./report { Report }
import ./slot { Slot }
import ./stitch { Piece, Usage }
import ./wire { Reply }

// A change holds up every gateway, so it stops closing sessions once it has read this many records.
const records_per_sweep = 10_000
const sessions_per_sweep = 2_000

// The open sessions, by when they were last heard from.
data OpenSessions { ready: store.Index<Moment>, waiting: store.Index<Moment> }

OpenSessions is store.Indexes<SessionId, Progress> {
  fn add_keys(edit self, _id: SessionId, progress: Progress) {
    match progress.status {
      :ready => @ready.add(progress.heard_at)
      :waiting => @waiting.add(progress.heard_at)
      :closed => {}
    }
  }
}

// The positions in dispute. The store builds this as it opens data that was saved without it.
data Disputes { place: store.Index<(SessionId, u32)> }

Disputes is store.Indexes<(SessionId, Position), Slot> {
  fn add_keys(edit self, key: (SessionId, Position), slot: Slot) {
    if slot.is_in_dispute() { @place.add((key.0, u32(key.1))) }
  }
}

type Slots = store.Table<(SessionId, Position), Slot, store.OnDisk, Disputes>

pub type State {
  slots: Slots = store.Table(),
  sessions: store.Table<SessionId, Progress, store.OnDisk, OpenSessions> = store.Table(),

  // Reports are numbered from 1, in the order that they were published.
  pub readonly reports: store.Table<Int, Report, store.OnDisk> = store.Table(),
  pub readonly report_count: Int = 0,

  // How many items each report lists, so that memory can be set aside before a large one is read.
  pub readonly report_sizes: store.Table<Int, Int, store.OnDisk> = store.Table(),

  // How far its steps have put the machine's clock ahead of the steady clock, which times waits.
  pub clock_lead: Duration = 0s,
}

pub State is store.Tables

pub const database = saved_state.Database<State>.new()

pub fn State.new() -> State { State {} }

pub State is saved_state.Stored {
  // These are proved of every change. They also run after each, and nothing is saved if one is
  // broken.
  fn rules(before: State, after: State, edit tx: saved_state.Tx) {
    claims_are_kept = after.slots.all_changes(before.slots, (_, earlier, later) => {
      held = earlier else return true
      later is some(slot) and slot.has_claims_of(held)
    })

    kept_claims = tx.keeps_rule("a claim is never changed, renumbered or removed", claims_are_kept)
    proved require kept_claims

    choices_are_kept = after.slots.all_changes(before.slots, (_, earlier, later) => {
      held = earlier else return true
      slot = later else return false
      slot.accepted == held.accepted or (slot.is_settled and slot.rivals.size == held.rivals.size)
    })

    kept_choices = tx.keeps_rule("only a settlement changes which claim counts", choices_are_kept)
    proved require kept_choices

    reports_are_appended = after.reports.all_changes(
      before.reports,
      (number, _, _) => before.report_count < number <= after.report_count,
    )
    kept_reports = tx.keeps_rule(
      "a report is never changed, or put before a published one",
      reports_are_appended,
    )
    proved require kept_reports

    new_numbers = i128(after.report_count) - i128(before.report_count)
    numbers_run_on =
      new_numbers >= 0 and after.reports.total_change(before.reports, _ => 1) == new_numbers
    kept_numbers = tx.keeps_rule("report numbers never skip or go back", numbers_run_on)
    proved require kept_numbers

    // This one is only proved. The tests that break a rule on purpose skip it.
    if not tx.skips_proof {
      proved require if before.is_valid() { after.is_valid() }
    }
  }
}

// ## Closing

// Whether these are all of the session's saved slots, in order and each once, and no other's.
spec fn are_pieces_of(pieces: [Piece], id: SessionId, slots: Slots) -> Bool {
  is_in_order = every i in 1..pieces.size { pieces[i - 1].position < pieces[i].position }
  are_saved = every piece in pieces {
    slots.row((id, piece.position)) is some(slot)
      and slot.accepted == piece.accepted
      and slot.rivals == piece.rivals
      and slot.is_settled == piece.is_settled
  }

  has_all = every position: Position {
    if slots.row((id, position)) is not none {
      any piece in pieces { piece.position == position }
    }
  }

  is_in_order and are_saved and has_all
}

spec fn is_usage_of(usage: Usage, id: SessionId, slots: Slots) -> Bool {
  opaque
  any pieces: List<Piece> {
    are_pieces_of(pieces, id, slots) and usage.accounts_for(pieces)
  }
}

// Whether the session has a part for every position up to one that ends it, and none after that.
spec fn has_all_records(id: SessionId, slots: Slots) -> Bool {
  opaque
  any end: Position {
    ends_at(slots, id, end)
      and every position: Position { (slots.row((id, position)) is not none) == (position <= end) }
  }
}

spec fn State.has_waited(self, id: SessionId, now: Moment, wait: Duration?) -> Bool {
  @sessions.row(id) is some(progress)
    and wait is some(silence)
    and now - progress.heard_at >= silence
}

spec fn State.may_close(self, id: SessionId, now: Moment, wait: Duration?) -> Bool {
  progress = @sessions.row(id) else return false
  progress.status is :ready or (progress.status is :waiting and @has_waited(id, now, wait))
}

// Closes some of the sessions that are ready, or that have been silent for `wait` if there is one.
// Returns how many it closed, which is 0 only if none were due. `now` is by the steady clock, and
// `closed_at` by the machine's.
pub fn State.close_due(edit self, now: Moment, wait: Duration?, closed_at: Moment) -> Int {
  // **Reports.** Each one is made of all that's saved for its session, and nothing else.
  claim @report_count == old @report_count + result and identical(@slots, old @slots)
  claim result >= 0 and @reports.sum_change(old @reports, _ => 1) == result
  claim every number: Int {
    if old @report_count < number <= @report_count {
      @reports.row(number) is some(report) and is_usage_of(report.usage, report.session, @slots)
    } else {
      identical(@reports.row(number), (old @reports).row(number))
    }
  }

  // **Waiting.** A session is only reported if it's ready, or has been silent for the whole wait.
  claim every number: Int {
    if old @report_count < number <= @report_count {
      @reports.row(number) is some(report) and (old self).may_close(report.session, now, wait)
    }
  }

  // No session is cut short while a missing record may still be on its way.
  claim if (old self).is_valid() {
    every number: Int {
      if number > old @report_count and @reports.row(number) is some(report) {
        has_all_records(report.session, @slots) or (old self).has_waited(report.session, now, wait)
      }
    }
  }

  claim every id: SessionId {
    @sessions.row(id) == (old @sessions).row(id)
      or ((old self).may_close(id, now, wait) and @sessions.row(id)?.status == :closed)
  }

  claim if (old self).is_valid() { @is_valid() }

  var due = @sessions.all_by(it => it.ready).limit(sessions_per_sweep).keys()
  if wait is some(silence) {
    abandoned = @sessions.all_by(it => it.waiting).through(now - silence)
    due = abandoned.limit(sessions_per_sweep).keys() + due
  }

  var records_read = 0
  for done, id in due {
    if records_read >= records_per_sweep { return done }
    records_read += @close(id, now, wait, closed_at)
  }

  due.size
}

// A clock that's set back across a restart leaves sessions that were last heard from in the future,
// and they'd stay open until it caught up. This starts some of their waits afresh, and returns how
// many.
pub fn State.restart_future_waits(edit self, now: Moment) -> Int {
  // It closes nothing, and a session that it changes has the whole wait ahead of it.
  claim identical(@slots, old @slots) and identical(@reports, old @reports)
  claim @report_count == old @report_count
  claim every id: SessionId {
    (earlier, later) = ((old @sessions).row(id), @sessions.row(id))
    later == earlier or (later?.status == earlier?.status and later?.heard_at == now)
  }

  claim if (old self).is_valid() { @is_valid() }

  ahead = @sessions.all_by(it => it.waiting).after(now).limit(sessions_per_sweep).keys()
  for id in ahead {
    var progress = @sessions.get(id) else panic("the index has only sessions that exist")
    progress.restart_wait(now)
    @sessions.put(id, progress)
  }

  ahead.size
}

// Publishes a report of a session, and returns its number of records.
fn State.close(edit self, id: SessionId, now: Moment, wait: Duration?, closed_at: Moment) -> Int {
  claim @report_count == old @report_count + 1 and identical(@slots, old @slots)
  claim @reports.differs_only_at(old @reports, @report_count)
  claim @reports.row(@report_count) is some(report)
    and report.session == id
    and is_usage_of(report.usage, id, @slots)
  claim (old self).may_close(id, now, wait)
  claim @sessions.differs_only_at(old @sessions, id) and @sessions.row(id)?.status == :closed
  claim if (old self).is_valid() { @is_valid() }

  // A proof doesn't know which rows an index on disk has, so that's checked here.
  var progress = @sessions.get(id) else panic("the index has only sessions that exist")
  if not progress.is_due(now, wait) { panic("the index gives only sessions that are due") }

  usage = @usage_of(id)
  earlier = progress.latest_report
  progress.close(usage.up, usage.down)

  @report_count += 1
  @report_sizes.insert(@report_count, usage.item_count())
  @reports.insert(@report_count, Report {
    session: id,
    revision: progress.latest_report.revision,
    closed_at,
    added_up: usage.up - earlier.up,
    added_down: usage.down - earlier.down,
    usage,
  })

  @sessions.put(id, progress)
  progress.record_count()
}

fn State.usage_of(self, id: SessionId) -> Usage {
  claim is_usage_of(result, id, @slots)

  stitch.stitch(@pieces_of(id))
}

fn State.pieces_of(self, id: SessionId) -> List<Piece> {
  claim are_pieces_of(result, id, @slots)

  rows = @slots.all().under(id).to_list()

  // The rows are this session's alone, are in order, and leave none of its slots out.
  prove every row in rows { row.0.0 == id }
  prove every row in rows { identical(@slots.row(row.0), some(row.1)) }
  prove every i in 1..rows.size { rows[i - 1].0 < rows[i].0 }
  prove every i in 1..rows.size { rows[i - 1].0.1 < rows[i].0.1 }
  prove every position: Position {
    if @slots.row((id, position)) is not none {
      any row in rows { row.0 == (id, position) }
    }
  }

  rows.map(((key, slot)) => Piece {
    position: key.1,
    accepted: slot.accepted,
    rivals: slot.rivals,
    is_settled: slot.is_settled,
  })
}
