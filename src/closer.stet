// The background work that closes sessions.
import tasks
import server/rules
import ./catch_up { CatchUp }
import ./state { database }
import ./steady_clock { SteadyClock }

const sweep_interval = 1s

// Runs until it's canceled.
pub fn run(wait: Duration, clock: SteadyClock) {
  tasks.cancel_when(() => keep_sweeping(wait, clock), catch_up.watch_for_pauses)
}

fn keep_sweeping(wait: Duration, clock: SteadyClock) {
  while tasks.sleep(sweep_interval) is :woke {
    sweep(wait, clock) catch e {
      if not tasks.is_canceled() { Log.line("can't close sessions, and will try again: {e}") }
    }
  }
}

// While whole sessions keep coming, a sweep may never end. So it reads the clock for each change.
fn sweep(wait: Duration, clock: SteadyClock) {
  loop {
    // A session is only abandoned if it was due by this time. It can't be the change's own, since
    // the collector may be paused while the change waits for its turn.
    catch_up.check_for_pause()
    as_of = CatchUp.caught_up_to()
    silence = silence_to_abandon(wait, clock, as_of)
    changed = database.change(rules.no_caller(), (state, tx) => {
      now = clock.read_for(edit state)
      restarted = if silence is none { 0 } else { state.restart_future_waits(now) }
      restarted + state.close_due(clock.at(as_of), silence, closed_at: tx.now)
    })

    if changed == 0 { return }
  }
}

// Returns how long a session has to have been silent by `as_of`, or none if none may be abandoned.
fn silence_to_abandon(wait: Duration, clock: SteadyClock, as_of: MonotonicTime) -> Duration? {
  if CatchUp.are_gateways_reconnecting() { return none }
  if as_of >= clock.started_at + wait { return wait }

  // Only a session from before the start can be due so soon. If the machine's clock has been set
  // back since, it may have been fast at the start, and made that session's silence seem longer.
  wait + clock.machine_setback()
}
