// These tests run the real main on a simulated network, disk and clock.
import tasks
import server/scenarios {
  checkpoint, kill, move_clock, power_loss, set_disk_fault, start, wait, write_bytes,
}
import ./samples { at, part, session, session_numbered, summary }
import ./wire
import ./scenes/helpers {
  ask, collect_all, expect_abandoned, keep_sending, lone_record, pause, send, sleep_until,
  summaries, with_options, with_server,
}

with scenarios

// ## Waiting

test "the wait is an hour by default" {
  with_options([], () => {
    expect send("a", [at(1, part(1, 1, :time_limit))]) == "A"
    wait(59m)
    wait(58s)
    expect collect_all().is_empty()
    wait(3s)
    expect collect_all().map(report => report.session) == [session]
  })
}

test "with a long wait, no session is abandoned for a minute after a start, but whole ones close" {
  with_options([], () => {
    whole = session_numbered(8)
    expect send("a", [at(1, part(1, 1, :time_limit))]) == "A"
    kill()
    move_clock(2h)
    start([])
    expect send("b", [at(1, part(1, 2, :released), of: whole)]) == "A"
    wait(58s)
    expect collect_all().map(report => report.session) == [whole]
    wait(3s)
    expect collect_all().map(report => report.session) == [whole, session]
  })
}

test "a silent session is abandoned even if whole ones have kept coming ever since the start" {
  with_options(["--wait", "3s"], () => {
    expect send("a", [at(1, part(1, 1, :time_limit))]) == "A"

    // Another session becomes whole while each sweep is being saved, so no sweep finds nothing.
    set_disk_fault(:slow(300ms))
    pages = tasks.map_index(4, gateway => {
      _ = tasks.sleep(200ms * gateway)
      for i in 0..12 {
        id = session_numbered(100 * (gateway + 1) + i)
        frame = wire.encode(at(1, part(1, 1, :released), of: id))
        expect write_bytes("gateway-{gateway}", frame, 5s).bytes() == "A"
      }

      ask(:readers, "collect 0", "reader-{gateway}")
    })

    expect pages.all(page => page.contains(`"is_complete":false`))
  })
}

test "a session that was heard while the clock was a year fast is still abandoned" {
  with_server(() => {
    wait(10s)  // The grace after a start is over.
    move_clock(24h * 365)
    expect send("a", [lone_record]) == "A"
    move_clock(-24h * 365)
    wait(12s)
    expect_abandoned(collect_all())
  })
}

test "a clock that's wrong just after a start, and then put right, cuts no session short" {
  error = each(-24h, 24h)
  with_options([], () => {
    expect send("a", [lone_record]) == "A"
    kill()
    move_clock(error)
    start([])
    wait(30s)
    move_clock(-error)
    wait(2m)
    expect collect_all().is_empty()
    wait(56m)
    expect collect_all().is_empty()
    wait(4m)
    expect_abandoned(collect_all())
  })
}

test "however the clock is moved, each acknowledged byte is soon reported" {
  steps = [30s, -30s, 2h, -2h, 24h * 365, -24h * 365]
  (first, second) = (each(steps), each(steps))
  is_restarted = each(false, true)
  with_server(() => {
    for i, step in [first, second] {
      id = session_numbered(i)
      expect send("a", [at(1, part(1, i + 1, :time_limit), of: id)]) == "A"
      move_clock(step)
    }

    if is_restarted {
      kill()
      start([])
    }

    wait(22s)  // After a restart, that's the time to reconnect and then a wait that starts afresh.
    expect collect_all().map(report => report.added_up).sorted() == [1, 2]
  })
}

// ## Pauses and steps of the clock

test "a pause that's longer than the wait abandons only the session that was silent" {
  with_options(["--wait", "5s"], () => {
    wait(6s)
    began = Clock.monotonic()
    _ = tasks.all(
      () => keep_sending(2, 1000, 15, 1s),
      () => {
        expect send("a", [lone_record]) == "A"
        sleep_until(began, 1500ms)
        pause(8s)
      },
    )

    sleep_until(began, 9500ms + 8s)
    asked_at = Moment.from_ms(checkpoint().at)
    reports = collect_all()
    expect_abandoned(reports.filter(report => report.session == session))
    expect reports.all(report => report.closed_at <= asked_at)
    expect reports.filter(report => report.session != session).map(summary)
      == List.filled(1000, "revision 1 complete 150 +150")
  })
}

test "a short pause across the end of a wait cuts no session short" {
  with_options(["--wait", "5s"], () => {
    wait(6s)
    _ = tasks.all(
      () => tasks.map_index(4, i => keep_sending(u32(i), 250, 4, 4s)),
      () => {
        wait(3500ms)
        pause(2s)
      },
    )

    wait(2s)
    expect summaries() == List.filled(1000, "revision 1 complete 40 +40")
  })
}

test "pauses that keep recurring don't keep a silent session open" {
  with_server(() => {
    wait(11s)
    began = Clock.monotonic()
    expect send("a", [lone_record]) == "A"
    for round in 0..12 {
      sleep_until(began, 5s * round + 1s)
      pause(2s)
      sleep_until(began, 5s * round + 4s)
      if round == 1 { expect collect_all().is_empty() }
    }

    expect_abandoned(collect_all())
  })
}

test "after a pause, gateways get as long as it lasted, but at least a minute and at most a wait" {
  (length, time_to_catch_up) = each((1s, 1m), (90s, 90s), (9m, 2m))
  with_options(["--wait", "2m"], () => {
    whole = session_numbered(8)
    expect send("a", [lone_record]) == "A"
    wait(119500ms)
    pause(length)
    resumed_at = Clock.monotonic()

    expect send("a", [at(1, part(1, 2, :released), of: whole)]) == "A"
    wait(1s)
    expect collect_all().map(report => report.session) == [whole]
    sleep_until(resumed_at, time_to_catch_up - 500ms)
    expect collect_all().size == 1
    sleep_until(resumed_at, time_to_catch_up + 1s)
    expect_abandoned(collect_all()[1..])
  })
}

test "a pause doesn't use up the time that gateways have to reconnect after a start" {
  with_server(() => {
    expect send("a", [lone_record]) == "A"
    kill()
    move_clock(2h)
    start([])
    wait(9s)
    pause(5s)
    wait(3s)
    expect send("b", [at(2, part(1, 7, :released))]) == "A"
    wait(1s)
    expect summaries() == ["revision 1 complete 12 +12"]
  })
}

test "after a pause, neither steady traffic nor a slow disk keeps a silent session open" {
  delay = each(300ms, 2s)
  with_options(["--wait", "3s"], () => {
    expect send("a", [lone_record]) == "A"
    pause(5s)
    set_disk_fault(:slow(delay))
    for position in 1..=20 {
      frame = wire.encode(at(position, part(1, 1, :time_limit), of: session_numbered(8)))
      expect write_bytes("b", frame, 1m).bytes() == "A"
    }

    set_disk_fault(:ok)
    expect_abandoned(collect_all())
  })
}

test "a clock that steps forward cuts no session short, and gives its report the new time" {
  with_options([], () => {
    wait(2m)
    began = Clock.monotonic()
    expect send("a", [lone_record]) == "A"
    wait(3s)
    move_clock(1h)
    wait(began + 59m - Clock.monotonic())
    expect ask(:readers, "collect 0") == "end 0\n"

    sent_at = Moment.from_ms(checkpoint().at)
    expect send("a", [at(2, part(1, 7, :released))]) == "A"
    wait(1s)
    reports = collect_all()
    expect reports.map(summary) == ["revision 1 complete 12 +12"]
    expect sent_at <= reports[0].closed_at <= sent_at + 1100ms
  })
}

test "a clock that goes back and is put right leaves a session its whole wait" {
  with_options([], () => {
    wait(2m)
    began = Clock.monotonic()
    expect send("a", [lone_record]) == "A"
    move_clock(-2h)
    wait(3s)
    move_clock(2h)
    wait(began + 59m - Clock.monotonic())
    expect ask(:readers, "collect 0") == "end 0\n"
    wait(3m)
    expect_abandoned(collect_all())
  })
}

test "steps that keep recurring neither shorten a wait nor keep a silent session open" {
  step = each(3s, -5s)
  with_server(() => {
    wait(11s)
    began = Clock.monotonic()
    expect send("a", [lone_record]) == "A"
    for round in 0..15 {
      move_clock(step)
      sleep_until(began, 4s * round + 1s)
      if round == 2 { expect collect_all().is_empty() }
      sleep_until(began, 4s * round + 4s)
    }

    expect_abandoned(collect_all())
  })
}

test "gateways get time to catch up after a step forward, since a suspended machine shows as one" {
  with_server(() => {
    wait(10s)
    expect send("a", [lone_record]) == "A"
    wait(9500ms)
    move_clock(1h)
    wait(5s)
    expect send("a", [at(2, part(1, 7, :released))]) == "A"
    wait(1s)
    expect summaries() == ["revision 1 complete 12 +12"]
  })
}

test "the time to catch up on a step runs from the step, though it's noticed a little later" {
  with_options(["--wait", "5s"], () => {
    expect send("a", [lone_record]) == "A"
    leap = 100_000s
    for (after, step) in [(1805ms, leap), (1630ms, -1s), (200ms, leap), (200ms, leap)] {
      wait(after)
      move_clock(step)
    }

    wait(6s)
    expect_abandoned(collect_all())
  })
}

test "a step that the collector saw doesn't count as silence after a restart" {
  with_options(["--wait", "5m"], () => {
    expect send("a", [lone_record]) == "A"
    move_clock(each(-2h, 2h))
    wait(2s)
    power_loss()
    start([])
    wait(4m + 57s)
    expect collect_all().is_empty()
    wait(3s)
    expect_abandoned(collect_all())
  })
}

const short_wait = 5s

// Something that happens to the collector's time, `after` the one before it has ended.
data Upset { after: Lull, kind: UpsetKind }
type UpsetKind = pause(Span) | step(Span, StepScale)
type Lull = Duration where 200ms <= it <= 6s
type Span = Duration where 1s <= it <= 12s
type Upsets = List<Upset> where 1 <= it.size <= 4

// The time between a live gateway's records, which leaves room within the wait for their saves.
type Interval = Duration where 1s <= it <= 4700ms

table StepScale | factor: Int {
  forward       | 1
  back          | -1
  far_forward   | 100_000
  far_back      | -100_000
}

fn Upset.length(self) -> Duration {
  @after + if @kind is :pause(span) { span } else { 0s }
}

fn Upset.play(self) {
  wait(@after)
  match @kind {
    :pause(span) => pause(span)
    :step(span, scale) => move_clock(span * scale.factor)
  }
}

test "whatever upsets the collector's time, a session whose gateway keeps sending stays whole" (
  upsets: Upsets,
  interval: Interval,
  is_just_started: Bool,
) {
  with_options(["--wait", "{short_wait}"], () => {
    if not is_just_started { wait(short_wait) }
    rounds = (upsets.sum(upset => upset.length().ms()) * 1ms + short_wait) / interval + 3
    _ = tasks.all(
      () => keep_sending(2, 2, rounds, interval),
      () => {
        for upset in upsets { upset.play() }
      },
    )

    wait(2s)
    expect summaries() == List.filled(2, "revision 1 complete {10 * rounds} +{10 * rounds}")
  })
}

test "whatever upsets the collector's time, a silent session is reported within a wait afterward" (
  upsets: Upsets,
) {
  with_options(["--wait", "{short_wait}"], () => {
    expect send("a", [lone_record]) == "A"
    for upset in upsets { upset.play() }
    wait(short_wait + 1s)
    expect_abandoned(collect_all())
  })
}

test "however upsets keep recurring, a silent session is reported" (upsets: Upsets) {
  with_options(["--wait", "{short_wait}"], () => {
    expect send("a", [lone_record]) == "A"

    // The collector runs for at least this long between them, in all.
    var time_left = short_wait * 2 + 1s
    while time_left > 0s {
      for upset in upsets {
        upset.play()
        time_left -= upset.after
      }
    }

    expect_abandoned(collect_all())
  })
}

test "whatever has upset the collector's time, a later session's wait is exact, across a restart too" (
  upsets: Upsets,
  is_restarted: Bool,
) {
  with_options(["--wait", "70s"], () => {
    for upset in upsets { upset.play() }
    began = Clock.monotonic()
    expect send("a", [lone_record]) == "A"
    if is_restarted {
      kill()
      start([])
    }

    sleep_until(began, 69500ms)
    expect collect_all().is_empty()
    sleep_until(began, 71500ms)
    expect_abandoned(collect_all())
  })
}
