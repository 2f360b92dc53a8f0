// Time for gateways to catch up, after an interruption has kept their records from the collector.
// Until they have, their sessions may only seem to be silent. There are two kinds of interruption.
//
// In an *outage*, the collector was down or turned records away, so gateways have to reconnect and
// send those again. They get the least time to catch up, and no session is abandoned meanwhile.
// Each outage renews that time, since it leaves gateways with records to send again.
//
// In a *pause*, the collector didn't run, so what gateways sent is still unread. They get as long
// to catch up as it lasted, and meanwhile a session is only abandoned if it was due before it. A
// later pause doesn't renew that time, so pauses that keep recurring can't hold a session open for
// ever.
import tasks

const least_time_to_catch_up = 1m
const shortest_pause = 1s

// A pause shows as a long gap between two checks, so they have to come much more often than that.
const check_interval = 250ms

pub shared port CatchUp = Interruptions {
  note_outage,
  note_any_pause,
  caught_up_to,
  are_gateways_reconnecting,
}

// `time_left` only runs down while the collector runs.
data Pause { began_at: MonotonicTime, time_left: Duration }

pub type Interruptions {
  wait: Duration,
  outage_ended_at: MonotonicTime,  // When the latest one did.
  pauses: List<Pause> = [],        // Those that gateways are still catching up on, earliest first.
  checked_at: MonotonicTime,       // When the latest check for a pause was.
  checked_date: Moment,            // What the machine's clock said then.
}

// A start is the end of an outage.
pub fn Interruptions.new(wait: Duration, now: MonotonicTime, date: Moment) -> Interruptions {
  Interruptions { wait, outage_ended_at: now, checked_at: now, checked_date: date }
}

// After either kind, gateways never get more than the wait.
fn Interruptions.time_to_catch_up(self, wanted: Duration = 0s) -> Duration {
  min(max(wanted, least_time_to_catch_up), @wait)
}

// Notes that a gateway's records have just been turned away.
pub fn Interruptions.note_outage(edit self, now: MonotonicTime) { @outage_ended_at = now }

// Notes any pause since the last check, and counts down the time to catch up on earlier ones.
pub fn Interruptions.note_any_pause(edit self, now: MonotonicTime, date: Moment) {
  gap = now - @checked_at
  was_paused = gap >= shortest_pause

  // The collector ran for some unknown part of a long gap, which has to count for something.
  for edit pause in @pauses {
    pause.time_left -= if was_paused { check_interval } else { gap }
  }

  @pauses.retain(pause => pause.time_left > 0s)

  if was_paused {
    @pauses.push(Pause { began_at: @checked_at, time_left: @time_to_catch_up(wanted: gap) })
  } else if date - @checked_date >= shortest_pause {
    // The monotonic clock stops while the machine is suspended, so that looks like a step forward.
    // The collector may have been running again for the whole of this gap.
    @pauses.push(Pause { began_at: @checked_at, time_left: @time_to_catch_up() - gap })
  }

  @checked_at = now
  @checked_date = date
}

// The time up to which the collector has had the chance to read what gateways sent. That's the
// latest check, unless it has lately been paused.
pub fn Interruptions.caught_up_to(self) -> MonotonicTime {
  @pauses.first()?.began_at else @checked_at
}

// This goes by `caught_up_to`, so that a pause can't use up the time after an outage.
pub fn Interruptions.are_gateways_reconnecting(self) -> Bool {
  @caught_up_to() < @outage_ended_at + @time_to_catch_up()
}

pub fn check_for_pause() { CatchUp.note_any_pause(Clock.monotonic(), Clock.now()) }

// Runs until it's canceled.
pub fn watch_for_pauses() {
  while tasks.sleep(check_interval) is :woke { check_for_pause() }
}
