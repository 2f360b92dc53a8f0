// What a step of the machine's clock does to waits.
import server/scenarios { checkpoint, kill, move_clock, power_loss, start, wait }
import ../samples { at, part, session_numbered, summary }
import ./helpers {
  ask, collect_all, expect_abandoned, lone_record, send, sleep_until, summaries, with_options,
  with_server,
}

with scenarios

test "a clock that steps forward cuts no session short, and gives its report the new time" {
  with_options([], () => {
    wait(2m)
    began = Clock.monotonic()
    expect send("a", [lone_record]) == "A"
    wait(3s)
    move_clock(1h)
    wait(began + 59m - Clock.monotonic())
    expect ask(:readers, "collect 0") == "end 0\n"

    sent_at = Moment.from_ms(checkpoint().at)
    expect send("a", [at(2, part(1, 7, :released))]) == "A"
    wait(1s)
    reports = collect_all()
    expect reports.map(summary) == ["revision 1 complete 12 +12"]
    expect sent_at <= reports[0].closed_at <= sent_at + 1100ms
  })
}

test "a clock that goes back and is put right leaves a session its whole wait" {
  with_options([], () => {
    wait(2m)
    began = Clock.monotonic()
    expect send("a", [lone_record]) == "A"
    move_clock(-2h)
    wait(3s)
    move_clock(2h)
    wait(began + 59m - Clock.monotonic())
    expect ask(:readers, "collect 0") == "end 0\n"
    wait(3m)
    expect_abandoned(collect_all())
  })
}

test "steps that keep recurring neither shorten a wait nor keep a silent session open" {
  step = each(3s, -5s)
  with_server(() => {
    wait(11s)
    began = Clock.monotonic()
    expect send("a", [lone_record]) == "A"
    for round in 0..15 {
      move_clock(step)
      sleep_until(began, 4s * round + 1s)
      if round == 2 { expect collect_all().is_empty() }
      sleep_until(began, 4s * round + 4s)
    }

    expect_abandoned(collect_all())
  })
}

test "gateways get time to catch up after a step forward, since a suspended machine shows as one" {
  with_server(() => {
    wait(10s)
    expect send("a", [lone_record]) == "A"
    wait(9500ms)
    move_clock(1h)
    wait(5s)
    expect send("a", [at(2, part(1, 7, :released))]) == "A"
    wait(1s)
    expect summaries() == ["revision 1 complete 12 +12"]
  })
}

test "the time to catch up on a step runs from the step, though it's noticed a little later" {
  with_options(["--wait", "5s"], () => {
    expect send("a", [lone_record]) == "A"
    leap = 100_000s
    for (after, step) in [(1805ms, leap), (1630ms, -1s), (200ms, leap), (200ms, leap)] {
      wait(after)
      move_clock(step)
    }

    wait(6s)
    expect_abandoned(collect_all())
  })
}

test "a step that the collector saw doesn't count as silence after a restart" {
  with_options(["--wait", "5m"], () => {
    expect send("a", [lone_record]) == "A"
    move_clock(each(-2h, 2h))
    wait(2s)
    power_loss()
    start([])
    wait(4m + 57s)
    expect collect_all().is_empty()
    wait(3s)
    expect_abandoned(collect_all())
  })
}

test "a session that was heard while the clock was a year fast is still abandoned" {
  with_server(() => {
    wait(10s)  // The grace after a start is over.
    move_clock(24h * 365)
    expect send("a", [lone_record]) == "A"
    move_clock(-24h * 365)
    wait(12s)
    expect_abandoned(collect_all())
  })
}

test "a clock that's wrong just after a start, and then put right, cuts no session short" {
  error = each(-24h, 24h)
  with_options([], () => {
    expect send("a", [lone_record]) == "A"
    kill()
    move_clock(error)
    start([])
    wait(30s)
    move_clock(-error)
    wait(2m)
    expect collect_all().is_empty()
    wait(56m)
    expect collect_all().is_empty()
    wait(4m)
    expect_abandoned(collect_all())
  })
}

test "however the clock is moved, each acknowledged byte is soon reported" {
  steps = [30s, -30s, 2h, -2h, 24h * 365, -24h * 365]
  (first, second) = (each(steps), each(steps))
  is_restarted = each(false, true)
  with_server(() => {
    for i, step in [first, second] {
      id = session_numbered(i)
      expect send("a", [at(1, part(1, i + 1, :time_limit), of: id)]) == "A"
      move_clock(step)
    }

    if is_restarted {
      kill()
      start([])
    }

    wait(22s)  // After a restart, that's the time to reconnect and then a wait that starts afresh.
    expect collect_all().map(report => report.added_up).sorted() == [1, 2]
  })
}
