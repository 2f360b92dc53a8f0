// The clock that times waits. While the collector runs, it follows no step of the machine's clock.
// Across a restart there's nothing else to go by, so it moves as far as the machine's has.
import ./state { State }

// The two clocks are never read at quite the same moment, so a smaller change isn't worth a save.
const lead_tolerance = 100ms

pub type SteadyClock {
  pub readonly started_at: MonotonicTime,
  machine_start: Moment,  // What the machine's clock said then.
  steady_start: Moment,   // What this one did.
}

// `lead` is how far the machine's clock was ahead of this one when the collector last ran.
pub fn SteadyClock.start(lead: Duration) -> SteadyClock {
  machine_start = Clock.now()
  SteadyClock { started_at: Clock.monotonic(), machine_start, steady_start: machine_start - lead }
}

pub fn SteadyClock.at(self, time: MonotonicTime) -> Moment { @steady_start + (time - @started_at) }

// Returns the time for a change. If the machine's clock has stepped, the change saves that too, so
// that the next start doesn't take the step for time that passed.
pub fn SteadyClock.read_for(self, edit state: State) -> Moment {
  now = @at(Clock.monotonic())
  lead = Clock.now() - now
  if (lead - state.clock_lead).abs() > lead_tolerance { state.clock_lead = lead }
  now
}

// How far the machine's clock has been set back since the start, in all.
pub fn SteadyClock.machine_setback(self) -> Duration {
  elapsed = Clock.monotonic() - @started_at
  max(@machine_start + elapsed - Clock.now(), 0s)
}
