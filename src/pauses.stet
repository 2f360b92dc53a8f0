// Notices when the collector has been paused. What gateways sent meanwhile is still unread when it
// resumes, so their sessions only seem to be silent.
import tasks

const shortest_pause = 1s

// A pause shows as a long gap between two checks, so they have to come much more often than that.
const check_interval = 250ms

// After a pause, gateways get as long to catch up as it lasted, but at least this long, and never
// more than the wait.
const least_time_to_catch_up = 1m

pub shared port Pauses = RecentPauses { check }

// `time_left` only runs down while the collector runs. A later pause doesn't renew it, so pauses
// that keep recurring can't hold a session open for ever.
data Pause { began_at: MonotonicTime, time_left: Duration }

pub type RecentPauses {
  wait: Duration,
  checked_at: MonotonicTime,
  checked_date: Moment,      // What the machine's clock said then.
  pauses: List<Pause> = [],  // Those that gateways are still catching up on, from the earliest.
}

pub fn RecentPauses.new(wait: Duration, now: MonotonicTime, date: Moment) -> RecentPauses {
  RecentPauses { wait, checked_at: now, checked_date: date }
}

// Notes any pause since the last check, and returns the time that gateways have caught up to.
pub fn RecentPauses.check(edit self, now: MonotonicTime, date: Moment) -> MonotonicTime {
  gap = now - @checked_at
  was_paused = gap >= shortest_pause

  // The collector ran for some unknown part of a long gap, which has to count for something.
  for edit pause in @pauses {
    pause.time_left -= if was_paused { check_interval } else { gap }
  }

  @pauses.retain(pause => pause.time_left > 0s)

  time_to_catch_up = min(max(gap, least_time_to_catch_up), @wait)
  if was_paused {
    @pauses.push(Pause { began_at: @checked_at, time_left: time_to_catch_up })
  } else if date - @checked_date >= shortest_pause {
    // The monotonic clock stops while the machine is suspended, so that looks like a step forward.
    // The collector may have been running again for the whole of this gap.
    @pauses.push(Pause { began_at: @checked_at, time_left: time_to_catch_up - gap })
  }

  @checked_at = now
  @checked_date = date
  @pauses.first()?.began_at else now
}

// Returns the time up to which the collector has had the chance to read what gateways sent. That's
// now, unless it has lately been paused.
pub fn caught_up_to() -> MonotonicTime { Pauses.check(Clock.monotonic(), Clock.now()) }

// Runs until it's canceled.
pub fn watch() {
  while tasks.sleep(check_interval) is :woke { _ = caught_up_to() }
}
