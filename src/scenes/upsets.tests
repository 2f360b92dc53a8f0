// Drawn sequences of pauses and clock steps together.
import tasks
import server/scenarios { kill, move_clock, start, wait }
import ./helpers {
  collect_all, expect_abandoned, keep_sending, lone_record, pause, send, sleep_until, summaries,
  with_options,
}

with scenarios

const short_wait = 5s

// Something that happens to the collector's time, `after` the one before it has ended.
data Upset { after: Lull, kind: UpsetKind }
type UpsetKind = pause(Span) | step(Span, StepScale)
type Lull = Duration where 200ms <= it <= 6s
type Span = Duration where 1s <= it <= 12s
type Upsets = List<Upset> where 1 <= it.size <= 4

// The time between a live gateway's records, which leaves room within the wait for their saves.
type Interval = Duration where 1s <= it <= 4700ms

table StepScale | factor: Int {
  forward       | 1
  back          | -1
  far_forward   | 100_000
  far_back      | -100_000
}

fn Upset.length(self) -> Duration {
  @after + if @kind is :pause(span) { span } else { 0s }
}

fn Upset.play(self) {
  wait(@after)
  match @kind {
    :pause(span) => pause(span)
    :step(span, scale) => move_clock(span * scale.factor)
  }
}

test "whatever upsets the collector's time, a session whose gateway keeps sending stays whole" (
  upsets: Upsets,
  interval: Interval,
  is_just_started: Bool,
) {
  with_options(["--wait", "{short_wait}"], () => {
    if not is_just_started { wait(short_wait) }
    rounds = (upsets.sum(upset => upset.length().ms()) * 1ms + short_wait) / interval + 3
    _ = tasks.all(
      () => keep_sending(2, 2, rounds, interval),
      () => {
        for upset in upsets { upset.play() }
      },
    )

    wait(2s)
    expect summaries() == List.filled(2, "revision 1 complete {10 * rounds} +{10 * rounds}")
  })
}

test "whatever upsets the collector's time, a silent session is reported within a wait afterward" (
  upsets: Upsets,
) {
  with_options(["--wait", "{short_wait}"], () => {
    expect send("a", [lone_record]) == "A"
    for upset in upsets { upset.play() }
    wait(short_wait + 1s)
    expect_abandoned(collect_all())
  })
}

test "however upsets keep recurring, a silent session is reported" (upsets: Upsets) {
  with_options(["--wait", "{short_wait}"], () => {
    expect send("a", [lone_record]) == "A"

    // The collector runs for at least this long between them, in all.
    var time_left = short_wait * 2 + 1s
    while time_left > 0s {
      for upset in upsets {
        upset.play()
        time_left -= upset.after
      }
    }

    expect_abandoned(collect_all())
  })
}

test "whatever has upset the collector's time, a later session's wait is exact, across a restart too" (
  upsets: Upsets,
  is_restarted: Bool,
) {
  with_options(["--wait", "70s"], () => {
    for upset in upsets { upset.play() }
    began = Clock.monotonic()
    expect send("a", [lone_record]) == "A"
    if is_restarted {
      kill()
      start([])
    }

    sleep_until(began, 69500ms)
    expect collect_all().is_empty()
    sleep_until(began, 71500ms)
    expect_abandoned(collect_all())
  })
}
