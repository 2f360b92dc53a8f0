// What a pause of the collector does to waits.
import tasks
import server/scenarios { checkpoint, kill, move_clock, set_disk_fault, start, wait, write_bytes }
import ../samples { at, part, session, session_numbered, summary }
import ../wire
import ./helpers {
  collect_all, expect_abandoned, keep_sending, lone_record, pause, send, sleep_until, summaries,
  with_options, with_server,
}

with scenarios

test "a pause that's longer than the wait abandons only the session that was silent" {
  with_options(["--wait", "5s"], () => {
    wait(6s)
    began = Clock.monotonic()
    _ = tasks.all(
      () => keep_sending(2, 1000, 15, 1s),
      () => {
        expect send("a", [lone_record]) == "A"
        sleep_until(began, 1500ms)
        pause(8s)
      },
    )

    sleep_until(began, 9500ms + 8s)
    asked_at = Moment.from_ms(checkpoint().at)
    reports = collect_all()
    expect_abandoned(reports.filter(report => report.session == session))
    expect reports.all(report => report.closed_at <= asked_at)
    expect reports.filter(report => report.session != session).map(summary)
      == List.filled(1000, "revision 1 complete 150 +150")
  })
}

test "a short pause across the end of a wait cuts no session short" {
  with_options(["--wait", "5s"], () => {
    wait(6s)
    _ = tasks.all(
      () => tasks.map_index(4, i => keep_sending(u32(i), 250, 4, 4s)),
      () => {
        wait(3500ms)
        pause(2s)
      },
    )

    wait(2s)
    expect summaries() == List.filled(1000, "revision 1 complete 40 +40")
  })
}

test "pauses that keep recurring don't keep a silent session open" {
  with_server(() => {
    wait(11s)
    began = Clock.monotonic()
    expect send("a", [lone_record]) == "A"
    for round in 0..12 {
      sleep_until(began, 5s * round + 1s)
      pause(2s)
      sleep_until(began, 5s * round + 4s)
      if round == 1 { expect collect_all().is_empty() }
    }

    expect_abandoned(collect_all())
  })
}

test "after a pause, gateways get as long as it lasted, but at least a minute and at most a wait" {
  (length, time_to_catch_up) = each((1s, 1m), (90s, 90s), (9m, 2m))
  with_options(["--wait", "2m"], () => {
    whole = session_numbered(8)
    expect send("a", [lone_record]) == "A"
    wait(119500ms)
    pause(length)
    resumed_at = Clock.monotonic()

    expect send("a", [at(1, part(1, 2, :released), of: whole)]) == "A"
    wait(1s)
    expect collect_all().map(report => report.session) == [whole]
    sleep_until(resumed_at, time_to_catch_up - 500ms)
    expect collect_all().size == 1
    sleep_until(resumed_at, time_to_catch_up + 1s)
    expect_abandoned(collect_all()[1..])
  })
}

test "a pause doesn't use up the time that gateways have to reconnect after a start" {
  with_server(() => {
    expect send("a", [lone_record]) == "A"
    kill()
    move_clock(2h)
    start([])
    wait(9s)
    pause(5s)
    wait(3s)
    expect send("b", [at(2, part(1, 7, :released))]) == "A"
    wait(1s)
    expect summaries() == ["revision 1 complete 12 +12"]
  })
}

test "after a pause, neither steady traffic nor a slow disk keeps a silent session open" {
  delay = each(300ms, 2s)
  with_options(["--wait", "3s"], () => {
    expect send("a", [lone_record]) == "A"
    pause(5s)
    set_disk_fault(:slow(delay))
    for position in 1..=20 {
      frame = wire.encode(at(position, part(1, 1, :time_limit), of: session_numbered(8)))
      expect write_bytes("b", frame, 1m).bytes() == "A"
    }

    set_disk_fault(:ok)
    expect_abandoned(collect_all())
  })
}
