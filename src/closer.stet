// The background work that closes sessions.
import tasks
import server/rules
import ./pauses { Pauses, RecentPauses }
import ./state { database }
import ./steady_clock { SteadyClock }

const sweep_interval = 1s

// The time that the collector was down or couldn't save counts as silence, though gateways may have
// had records for it. So afterward they get this long to send those, before a session is abandoned.
const time_to_reconnect = 1m

pub shared port Outages = LatestOutage { note, ended_at }

pub type LatestOutage { end: MonotonicTime }

pub fn LatestOutage.new(started_at: MonotonicTime) -> LatestOutage {
  LatestOutage { end: started_at }
}

// Notes that a gateway's records have just been turned away.
pub fn LatestOutage.note(edit self, now: MonotonicTime) { @end = now }

pub fn LatestOutage.ended_at(self) -> MonotonicTime { @end }

// Runs until it's canceled.
pub fn run(wait: Duration, clock: SteadyClock) {
  with Pauses = RecentPauses(wait, Clock.monotonic(), Clock.now()) {
    tasks.cancel_when(() => keep_sweeping(wait, clock), pauses.watch)
  }
}

fn keep_sweeping(wait: Duration, clock: SteadyClock) {
  while tasks.sleep(sweep_interval) is :woke {
    sweep(wait, clock) catch e {
      if not tasks.is_canceled() { Log.line("can't close sessions, and will try again: {e}") }
    }
  }
}

// While whole sessions keep coming, a sweep may never end. So it reads the clock for each change.
fn sweep(wait: Duration, clock: SteadyClock) {
  loop {
    // A session is only abandoned if it was due by this time. It can't be the change's own, since
    // the collector may be paused while the change waits for its turn.
    as_of = pauses.caught_up_to()
    silence = silence_to_abandon(wait, clock, as_of)
    changed = database.change(rules.no_caller(), (state, tx) => {
      now = clock.read_for(edit state)
      restarted = if silence is none { 0 } else { state.restart_future_waits(now) }
      restarted + state.close_due(clock.at(as_of), silence, closed_at: tx.now)
    })

    if changed == 0 { return }
  }
}

// Returns how long a session has to have been silent by `as_of`, or none if none may be abandoned.
fn silence_to_abandon(wait: Duration, clock: SteadyClock, as_of: MonotonicTime) -> Duration? {
  if as_of < Outages.ended_at() + min(wait, time_to_reconnect) { return none }
  if as_of >= clock.started_at + wait { return wait }

  // Only a session from before the start can be due so soon. If the machine's clock has been set
  // back since, it may have been fast at the start, and made that session's silence seem longer.
  wait + clock.machine_setback()
}
