// The background work that closes sessions, and the one place that decides when they may be.
//
// A session that has all of its records is ready, and the next sweep closes it. Any other is
// *abandoned* once its gateways have been silent for the wait. A session can seem silent when it
// isn't, so a sweep takes these steps:
//
// 1. It times silence by the steady clock (steady_clock.stet), so that a step of the machine's
//    clock adds none.
// 2. It only counts silence up to `as_of`, the time that gateways have caught up to. After a pause,
//    that stays at the pause's beginning for a while (catch_up.stet).
// 3. It abandons nothing while gateways are reconnecting after an outage (catch_up.stet).
// 4. It allows for the machine's clock having been wrong at the start, when the steady clock was
//    set by it. If it may have been fast, `silence_to_abandon` asks for more silence than the wait.
//    If it was slow, `State.restart_future_waits` keeps sessions from waiting until it catches up.
//
// `State.close_due` (closing.stet) then closes what's due by those times.
import tasks
import server/rules
import ./catch_up { CatchUp }
import ./state { database }
import ./steady_clock { SteadyClock }

const sweep_interval = 1s

// Runs until it's canceled.
pub fn run(wait: Duration, clock: SteadyClock) {
  tasks.cancel_when(() => keep_sweeping(wait, clock), catch_up.watch_for_pauses)
}

fn keep_sweeping(wait: Duration, clock: SteadyClock) {
  while tasks.sleep(sweep_interval) is :woke {
    sweep(wait, clock) catch e {
      if not tasks.is_canceled() { Log.line("can't close sessions, and will try again: {e}") }
    }
  }
}

// While whole sessions keep coming, a sweep may never end. So it reads the clock for each change.
fn sweep(wait: Duration, clock: SteadyClock) {
  loop {
    catch_up.check_for_pause()

    // This can't be read inside the change, since the collector may be paused while that waits for
    // its turn. So a slow disk may put off abandoning a session by one more save.
    as_of = CatchUp.caught_up_to()
    silence = silence_to_abandon(wait, clock, as_of)
    changed = database.change(rules.no_caller(), (state, tx) => {
      now = clock.read_for(edit state)
      restarted = if silence is none { 0 } else { state.restart_future_waits(now) }
      restarted + state.close_due(clock.at(as_of), silence, closed_at: tx.now)
    })

    if changed == 0 { return }
  }
}

// Returns how long a session has to have been silent by `as_of`, or none if none may be abandoned.
fn silence_to_abandon(wait: Duration, clock: SteadyClock, as_of: MonotonicTime) -> Duration? {
  if CatchUp.are_gateways_reconnecting() { return none }
  if as_of >= clock.started_at + wait { return wait }

  // Only a session from before the start can be due so soon. If the machine's clock has been set
  // back since, it may have been fast at the start, and made that session's silence seem longer.
  wait + clock.machine_setback()
}
