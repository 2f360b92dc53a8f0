// The background work that closes sessions.
import tasks
import server/rules
import ./pauses { Pauses, RecentPauses }
import ./state { database }

const sweep_interval = 1s

// The time that the collector was down or couldn't save counts as silence, though gateways may have
// had records for it. So afterward they get this long to send those, before a session is abandoned.
const time_to_reconnect = 1m

pub shared port Outages = LatestOutage { note, ended_at }

pub type LatestOutage { end: MonotonicTime }

pub fn LatestOutage.new(started_at: MonotonicTime) -> LatestOutage {
  LatestOutage { end: started_at }
}

// Notes that a gateway's records have just been turned away.
pub fn LatestOutage.note(edit self, now: MonotonicTime) { @end = now }

pub fn LatestOutage.ended_at(self) -> MonotonicTime { @end }

// Runs until it's canceled.
pub fn run(wait: Duration) {
  with Pauses = RecentPauses(wait, Clock.monotonic()) {
    tasks.cancel_when(() => keep_sweeping(wait), pauses.watch)
  }
}

fn keep_sweeping(wait: Duration) {
  while tasks.sleep(sweep_interval) is :woke {
    sweep(wait) catch e {
      if not tasks.is_canceled() { Log.line("can't close sessions, and will try again: {e}") }
    }
  }
}

// While whole sessions keep coming, a sweep may never end. So it reads the clock for each change.
fn sweep(wait: Duration) {
  loop {
    // A session is only abandoned if it was due by this time.
    as_of = pauses.caught_up_to()
    may_abandon = as_of >= Outages.ended_at() + min(wait, time_to_reconnect)
    changed = database.change(rules.no_caller(), (state, tx) => {
      silence: Duration? = if may_abandon { wait + (Clock.monotonic() - as_of) } else { none }

      // Just after a start, it may be the clock that's behind, and it'll soon be put right.
      restarted = if silence is none { 0 } else { state.restart_future_waits(tx.now) }
      restarted + state.close_due(tx.now, silence)
    })

    if changed == 0 { return }
  }
}
