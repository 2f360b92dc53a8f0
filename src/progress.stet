// What's kept about a session between its records, which decides when it's closed. Its times are
// the steady clock's.
import server/store
import ./record { max_records_per_session, Position, Reason }

pub type Status =
  | waiting  // More records may come, so it stays open until it has been silent for the wait.
  | ready    // It has every record up to its end, so there's nothing to wait for.
  | closed   // Its latest report has all of its records and settlements.

pub type Progress {
  pub readonly status: Status = :waiting,
  pub readonly heard_at: Moment,  // When its latest new record came, or its wait was restarted.
  pub readonly part_count: Int = 0,
  pub readonly rival_count: Int = 0,
  last_position: Int = 0,
  pub readonly first_end: Position? = none,  // The lowest position whose part ends the session.
  pub readonly latest_report: Reported = Reported {},
}

pub Progress is store.Row

// What readers have been told about a session so far.
pub data Reported { revision: Int = 0, up: Int = 0, down: Int = 0 }

pub fn Progress.new(now: Moment) -> Progress { Progress { heard_at: now } }

// This lets validity.stet compare a private field with the saved parts.
pub spec fn Progress.highest_position(self) -> Int { @last_position }

pub fn Progress.record_count(self) -> Int { @part_count + @rival_count }

pub fn Progress.is_full(self) -> Bool { @record_count() >= max_records_per_session }

// Whether it's time to close the session. With no `silence`, none is abandoned.
pub fn Progress.is_due(self, as_of: Moment, silence: Duration?) -> Bool {
  match @status {
    :waiting => silence is some(enough) and as_of - @heard_at >= enough
    :ready => true
    :closed => false
  }
}

// Notes a part that was accepted for a position that had none.
pub fn Progress.add_part(edit self, position: Position, reason: Reason, now: Moment) {
  // New usage always opens the session again, and starts its wait afresh.
  claim @status is not :closed and @heard_at == now

  @part_count += 1
  @last_position = max(@last_position, position)
  if reason.ends_session() { @first_end = min(@first_end else position, position) }
  @heard_at = now
  @open()
}

// Notes a settlement, which may have moved the session's end. It doesn't restart the wait.
pub fn Progress.settle(edit self, first_end: Position?) {
  @first_end = first_end
  @open()
}

fn Progress.open(edit self) {
  // The positions are distinct, so there's no hole if there are as many as the highest.
  has_all = @part_count == @last_position and @first_end == @last_position
  @status = if has_all { :ready } else { :waiting }
}

pub fn Progress.add_rival(edit self, now: Moment) {
  claim @status is not :closed and @heard_at == now

  @rival_count += 1
  if @status is :closed { @status = :waiting }
  @heard_at = now
}

pub fn Progress.restart_wait(edit self, now: Moment) { @heard_at = now }

pub fn Progress.close(edit self, up: Int, down: Int) {
  @status = :closed
  @latest_report = Reported { revision: @latest_report.revision + 1, up, down }
}
