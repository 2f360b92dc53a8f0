// These tests run the real main on a simulated network, disk and clock.
import json
import tasks
import server/scenarios {
  checkpoint, connect_to, kill, move_clock, power_loss, set_disk_fault, start, wait, write_bytes,
}
import ./record { Position, Record, SessionId }
import ./samples { at, part, session, session_numbered, summary }
import ./state { Dispute, Preview }
import ./stitch { Piece }
import ./wire
import ./scenes/helpers {
  ask, collect_all, expect_abandoned, keep_sending, LinePort, lone_record, pause, send, send_bytes,
  sleep_until, summaries, with_operators, with_options, with_server,
}

with scenarios

// ## Waiting

test "the wait is an hour by default" {
  with_options([], () => {
    expect send("a", [at(1, part(1, 1, :time_limit))]) == "A"
    wait(59m)
    wait(58s)
    expect collect_all().is_empty()
    wait(3s)
    expect collect_all().map(report => report.session) == [session]
  })
}

test "with a long wait, no session is abandoned for a minute after a start, but whole ones close" {
  with_options([], () => {
    whole = session_numbered(8)
    expect send("a", [at(1, part(1, 1, :time_limit))]) == "A"
    kill()
    move_clock(2h)
    start([])
    expect send("b", [at(1, part(1, 2, :released), of: whole)]) == "A"
    wait(58s)
    expect collect_all().map(report => report.session) == [whole]
    wait(3s)
    expect collect_all().map(report => report.session) == [whole, session]
  })
}

test "a silent session is abandoned even if whole ones have kept coming ever since the start" {
  with_options(["--wait", "3s"], () => {
    expect send("a", [at(1, part(1, 1, :time_limit))]) == "A"

    // Another session becomes whole while each sweep is being saved, so no sweep finds nothing.
    set_disk_fault(:slow(300ms))
    pages = tasks.map_index(4, gateway => {
      _ = tasks.sleep(200ms * gateway)
      for i in 0..12 {
        id = session_numbered(100 * (gateway + 1) + i)
        frame = wire.encode(at(1, part(1, 1, :released), of: id))
        expect write_bytes("gateway-{gateway}", frame, 5s).bytes() == "A"
      }

      ask(:readers, "collect 0", "reader-{gateway}")
    })

    expect pages.all(page => page.contains(`"is_complete":false`))
  })
}

test "a session that was heard while the clock was a year fast is still abandoned" {
  with_server(() => {
    wait(10s)  // The grace after a start is over.
    move_clock(24h * 365)
    expect send("a", [lone_record]) == "A"
    move_clock(-24h * 365)
    wait(12s)
    expect_abandoned(collect_all())
  })
}

test "a clock that's wrong just after a start, and then put right, cuts no session short" {
  error = each(-24h, 24h)
  with_options([], () => {
    expect send("a", [lone_record]) == "A"
    kill()
    move_clock(error)
    start([])
    wait(30s)
    move_clock(-error)
    wait(2m)
    expect collect_all().is_empty()
    wait(56m)
    expect collect_all().is_empty()
    wait(4m)
    expect_abandoned(collect_all())
  })
}

test "however the clock is moved, each acknowledged byte is soon reported" {
  steps = [30s, -30s, 2h, -2h, 24h * 365, -24h * 365]
  (first, second) = (each(steps), each(steps))
  is_restarted = each(false, true)
  with_server(() => {
    for i, step in [first, second] {
      id = session_numbered(i)
      expect send("a", [at(1, part(1, i + 1, :time_limit), of: id)]) == "A"
      move_clock(step)
    }

    if is_restarted {
      kill()
      start([])
    }

    wait(22s)  // After a restart, that's the time to reconnect and then a wait that starts afresh.
    expect collect_all().map(report => report.added_up).sorted() == [1, 2]
  })
}

// ## Pauses and steps of the clock

test "a pause that's longer than the wait abandons only the session that was silent" {
  with_options(["--wait", "5s"], () => {
    wait(6s)
    began = Clock.monotonic()
    _ = tasks.all(
      () => keep_sending(2, 1000, 15, 1s),
      () => {
        expect send("a", [lone_record]) == "A"
        sleep_until(began, 1500ms)
        pause(8s)
      },
    )

    sleep_until(began, 9500ms + 8s)
    asked_at = Moment.from_ms(checkpoint().at)
    reports = collect_all()
    expect_abandoned(reports.filter(report => report.session == session))
    expect reports.all(report => report.closed_at <= asked_at)
    expect reports.filter(report => report.session != session).map(summary)
      == List.filled(1000, "revision 1 complete 150 +150")
  })
}

test "a short pause across the end of a wait cuts no session short" {
  with_options(["--wait", "5s"], () => {
    wait(6s)
    _ = tasks.all(
      () => tasks.map_index(4, i => keep_sending(u32(i), 250, 4, 4s)),
      () => {
        wait(3500ms)
        pause(2s)
      },
    )

    wait(2s)
    expect summaries() == List.filled(1000, "revision 1 complete 40 +40")
  })
}

test "pauses that keep recurring don't keep a silent session open" {
  with_server(() => {
    wait(11s)
    began = Clock.monotonic()
    expect send("a", [lone_record]) == "A"
    for round in 0..12 {
      sleep_until(began, 5s * round + 1s)
      pause(2s)
      sleep_until(began, 5s * round + 4s)
      if round == 1 { expect collect_all().is_empty() }
    }

    expect_abandoned(collect_all())
  })
}

test "after a pause, gateways get as long as it lasted, but at least a minute and at most a wait" {
  (length, time_to_catch_up) = each((1s, 1m), (90s, 90s), (9m, 2m))
  with_options(["--wait", "2m"], () => {
    whole = session_numbered(8)
    expect send("a", [lone_record]) == "A"
    wait(119500ms)
    pause(length)
    resumed_at = Clock.monotonic()

    expect send("a", [at(1, part(1, 2, :released), of: whole)]) == "A"
    wait(1s)
    expect collect_all().map(report => report.session) == [whole]
    sleep_until(resumed_at, time_to_catch_up - 500ms)
    expect collect_all().size == 1
    sleep_until(resumed_at, time_to_catch_up + 1s)
    expect_abandoned(collect_all()[1..])
  })
}

test "a pause doesn't use up the time that gateways have to reconnect after a start" {
  with_server(() => {
    expect send("a", [lone_record]) == "A"
    kill()
    move_clock(2h)
    start([])
    wait(9s)
    pause(5s)
    wait(3s)
    expect send("b", [at(2, part(1, 7, :released))]) == "A"
    wait(1s)
    expect summaries() == ["revision 1 complete 12 +12"]
  })
}

test "after a pause, neither steady traffic nor a slow disk keeps a silent session open" {
  delay = each(300ms, 2s)
  with_options(["--wait", "3s"], () => {
    expect send("a", [lone_record]) == "A"
    pause(5s)
    set_disk_fault(:slow(delay))
    for position in 1..=20 {
      frame = wire.encode(at(position, part(1, 1, :time_limit), of: session_numbered(8)))
      expect write_bytes("b", frame, 1m).bytes() == "A"
    }

    set_disk_fault(:ok)
    expect_abandoned(collect_all())
  })
}

test "a clock that steps forward cuts no session short, and gives its report the new time" {
  with_options([], () => {
    wait(2m)
    began = Clock.monotonic()
    expect send("a", [lone_record]) == "A"
    wait(3s)
    move_clock(1h)
    wait(began + 59m - Clock.monotonic())
    expect ask(:readers, "collect 0") == "end 0\n"

    sent_at = Moment.from_ms(checkpoint().at)
    expect send("a", [at(2, part(1, 7, :released))]) == "A"
    wait(1s)
    reports = collect_all()
    expect reports.map(summary) == ["revision 1 complete 12 +12"]
    expect sent_at <= reports[0].closed_at <= sent_at + 1100ms
  })
}

test "a clock that goes back and is put right leaves a session its whole wait" {
  with_options([], () => {
    wait(2m)
    began = Clock.monotonic()
    expect send("a", [lone_record]) == "A"
    move_clock(-2h)
    wait(3s)
    move_clock(2h)
    wait(began + 59m - Clock.monotonic())
    expect ask(:readers, "collect 0") == "end 0\n"
    wait(3m)
    expect_abandoned(collect_all())
  })
}

test "steps that keep recurring neither shorten a wait nor keep a silent session open" {
  step = each(3s, -5s)
  with_server(() => {
    wait(11s)
    began = Clock.monotonic()
    expect send("a", [lone_record]) == "A"
    for round in 0..15 {
      move_clock(step)
      sleep_until(began, 4s * round + 1s)
      if round == 2 { expect collect_all().is_empty() }
      sleep_until(began, 4s * round + 4s)
    }

    expect_abandoned(collect_all())
  })
}

test "gateways get time to catch up after a step forward, since a suspended machine shows as one" {
  with_server(() => {
    wait(10s)
    expect send("a", [lone_record]) == "A"
    wait(9500ms)
    move_clock(1h)
    wait(5s)
    expect send("a", [at(2, part(1, 7, :released))]) == "A"
    wait(1s)
    expect summaries() == ["revision 1 complete 12 +12"]
  })
}

test "the time to catch up on a step runs from the step, though it's noticed a little later" {
  with_options(["--wait", "5s"], () => {
    expect send("a", [lone_record]) == "A"
    leap = 100_000s
    for (after, step) in [(1805ms, leap), (1630ms, -1s), (200ms, leap), (200ms, leap)] {
      wait(after)
      move_clock(step)
    }

    wait(6s)
    expect_abandoned(collect_all())
  })
}

test "a step that the collector saw doesn't count as silence after a restart" {
  with_options(["--wait", "5m"], () => {
    expect send("a", [lone_record]) == "A"
    move_clock(each(-2h, 2h))
    wait(2s)
    power_loss()
    start([])
    wait(4m + 57s)
    expect collect_all().is_empty()
    wait(3s)
    expect_abandoned(collect_all())
  })
}

const short_wait = 5s

// Something that happens to the collector's time, `after` the one before it has ended.
data Upset { after: Lull, kind: UpsetKind }
type UpsetKind = pause(Span) | step(Span, StepScale)
type Lull = Duration where 200ms <= it <= 6s
type Span = Duration where 1s <= it <= 12s
type Upsets = List<Upset> where 1 <= it.size <= 4

// The time between a live gateway's records, which leaves room within the wait for their saves.
type Interval = Duration where 1s <= it <= 4700ms

table StepScale | factor: Int {
  forward       | 1
  back          | -1
  far_forward   | 100_000
  far_back      | -100_000
}

fn Upset.length(self) -> Duration {
  @after + if @kind is :pause(span) { span } else { 0s }
}

fn Upset.play(self) {
  wait(@after)
  match @kind {
    :pause(span) => pause(span)
    :step(span, scale) => move_clock(span * scale.factor)
  }
}

test "whatever upsets the collector's time, a session whose gateway keeps sending stays whole" (
  upsets: Upsets,
  interval: Interval,
  is_just_started: Bool,
) {
  with_options(["--wait", "{short_wait}"], () => {
    if not is_just_started { wait(short_wait) }
    rounds = (upsets.sum(upset => upset.length().ms()) * 1ms + short_wait) / interval + 3
    _ = tasks.all(
      () => keep_sending(2, 2, rounds, interval),
      () => {
        for upset in upsets { upset.play() }
      },
    )

    wait(2s)
    expect summaries() == List.filled(2, "revision 1 complete {10 * rounds} +{10 * rounds}")
  })
}

test "whatever upsets the collector's time, a silent session is reported within a wait afterward" (
  upsets: Upsets,
) {
  with_options(["--wait", "{short_wait}"], () => {
    expect send("a", [lone_record]) == "A"
    for upset in upsets { upset.play() }
    wait(short_wait + 1s)
    expect_abandoned(collect_all())
  })
}

test "however upsets keep recurring, a silent session is reported" (upsets: Upsets) {
  with_options(["--wait", "{short_wait}"], () => {
    expect send("a", [lone_record]) == "A"

    // The collector runs for at least this long between them, in all.
    var time_left = short_wait * 2 + 1s
    while time_left > 0s {
      for upset in upsets {
        upset.play()
        time_left -= upset.after
      }
    }

    expect_abandoned(collect_all())
  })
}

test "whatever has upset the collector's time, a later session's wait is exact, across a restart too" (
  upsets: Upsets,
  is_restarted: Bool,
) {
  with_options(["--wait", "70s"], () => {
    for upset in upsets { upset.play() }
    began = Clock.monotonic()
    expect send("a", [lone_record]) == "A"
    if is_restarted {
      kill()
      start([])
    }

    sleep_until(began, 69500ms)
    expect collect_all().is_empty()
    sleep_until(began, 71500ms)
    expect_abandoned(collect_all())
  })
}

// ## Failures

test "after an outage, gateways have time to finish their sessions before any is abandoned" {
  with_server(() => {
    unlucky = session_numbered(8)
    beginning = part(1, 1, :time_limit)
    expect send("a", [at(1, beginning), at(1, beginning, of: unlucky)]) == "AA"
    kill()
    move_clock(2h)
    start([])
    wait(5s)
    expect send("b", [at(2, part(1, 2, :released))]) == "A"
    wait(7s)
    expect collect_all().map(report => (report.session, report.usage.is_complete))
      == [(session, true), (unlucky, false)]
  })
}

test "a session that falls due while the disk is full is reported once there's room" {
  with_server(() => {
    expect send("a", [lone_record]) == "A"
    set_disk_fault(:full)
    wait(15s)
    expect collect_all().is_empty()
    set_disk_fault(:ok)
    wait(5s)
    expect_abandoned(collect_all())
  })
}

test "a session isn't abandoned because a full disk turned its last record away" {
  with_server(() => {
    last = at(2, part(1, 2, :released))
    expect send("a", [at(1, part(1, 1, :time_limit))]) == "A"
    set_disk_fault(:full)
    wait(15s)
    expect send("a", [last]) == "T"
    set_disk_fault(:ok)
    wait(5s)
    expect send("b", [last]) == "A"
    wait(2s)
    expect collect_all().map(report => report.usage.is_complete) == [true]
  })
}

type Outage = crash | power_cut | full_disk | failing_disk

test "after any outage, a gateway that kept trying finishes its session, and a silent one doesn't" {
  (outage, tries) = (each(Outage.all), each(1, 2, 5))
  with_server(() => {
    silent = session_numbered(8)
    (beginning, last) = (part(1, 1, :time_limit), at(2, part(1, 2, :released)))
    wait(10s)  // The grace after a start is over.
    expect send("a", [at(1, beginning), at(1, beginning, of: silent)]) == "AA"
    match outage {
      :crash => kill()
      :power_cut => power_loss()
      :full_disk => set_disk_fault(:full)
      :failing_disk => set_disk_fault(:error)
    }

    // The gateway tries every 6 s, which is well within the wait.
    for i in 0..tries {
      wait(6s)
      expect send("try-{i}", [last]) is "" | "T"
    }

    set_disk_fault(:ok)
    if not scenarios.program_is_running() { start([]) }
    wait(6s)
    expect send("b", [last]) is "A" | "D"
    wait(6s)
    expect collect_all().map(report => (report.session, report.usage.is_complete))
      == [(session, true), (silent, false)]
  })
}

// This runs many times, each with a different fault inside `simulate`: a crash, a power loss, a
// full disk or a failed sync, at each write and sync in turn.
test "whatever fails, an acknowledged record is kept, and every byte is reported once" {
  with_server(() => {
    records = [at(1, part(1, 1, :handover(2))), at(2, part(2, 2, :released))]
    replies = simulate(() => {
      sent = tasks.map_index(2, i => send("gateway-{i}", [records[i]]))
      wait(2s)  // The session is closed in this time.
      sent
    })

    for i, reply in replies {
      again = send("retry", [records[i]])
      expect again == "D" or (again == "A" and reply != "A")
    }

    wait(2s)
    reports = collect_all()
    expect reports.sum(report => report.added_up) == 3
    expect reports.last() is some(latest) and latest.usage.is_complete and latest.usage.up == 3
  })
}

test "whatever fails, a report that a reader has seen keeps its number and its words" {
  with_server(() => {
    whole = part(1, 5, :released)
    (first, second) = (at(1, whole), at(1, whole, of: session_numbered(6)))
    expect send("a", [first]) == "A"

    // A reader keeps asking while the first session is closed and the second arrives.
    (_, pages) = simulate(
      () => tasks.all(
        () => send("b", [second]),
        () => List.filled_by(12, _ => ask(:readers, "collect 0")),
      )
    )

    expect send("retry", [second]) is "A" | "D"
    wait(2s)
    expect collect_all().map(report => report.session) == [first.session, second.session]
    published = ask(:readers, "collect 0")
    for page in pages {
      if page.starts_with("\{") { expect published.starts_with(page.cut_text("\nend").0) }
    }
  })
}

// ## Operators

fn list_disputes(request: Str = "disputes") -> List<Dispute> {
  page = ask(:operators, request)
  lines = page.lines()
  expect lines.last() == "end"
  lines[..lines.size - 1].map(line => json.decode<Dispute>(line))
}

// The old gateway's stale record for position 2 comes before the new gateway's true one.
const stale = part(1, 0, :dropped)
const genuine = part(2, 5000, :time_limit)

const underbilled: List<Record> = [
  at(1, part(1, 10, :handover(2))),
  at(2, stale),
  at(2, genuine),
  at(3, part(2, 20, :released)),
]

fn with_underbilled_session(scenario: fn()) {
  with_operators("2s", () => {
    expect send("a", underbilled) == "AAOA"
    wait(3s)
    expect summaries() == ["revision 1 incomplete 30 +30"]
    scenario()
  })
}

test "a settlement puts a session right, and a new rival calls for another" {
  with_underbilled_session(() => {
    expect ask(:operators, "disputes")
      == [
        `{"session":{"gateway":1,"boot":1,"number":7},"position":2,"counted":1,"claims":[`,
        `{"from":{"gateway":1,"boot":1},"up":0,"down":0,"reason":"dropped"},`,
        `{"from":{"gateway":2,"boot":1},"up":5000,"down":50000,"reason":"time_limit"}]}`,
        "\nend\n",
      ].join("")

    expect ask(:operators, "settle 1 1 7 2 2 of 2") == "ok\n"
    wait(1s)
    second = collect_all()[1]
    expect summary(second) == "revision 2 complete 5030 +5000" and second.added_down == 50_000
    expect second.usage.overlaps
      == [Piece { position: 2, accepted: genuine, rivals: [stale], is_settled: true }]
    expect ask(:readers, "collect 1").contains(`"reason":"dropped"}],"settled":true}]}}`)
    expect ask(:operators, "disputes") == "end\n"

    expect ask(:operators, "settle 1 1 7 2 2 of 2") == "ok\n"
    expect send("a", underbilled) == "DODD"
    wait(5s)
    expect collect_all().size == 2

    expect send("a", [at(2, part(2, 4000, :time_limit))]) == "O"
    expect list_disputes()
        .map(it => (it.position, it.counted, it.claims.map(claimed => claimed.up)))
      == [(2, 2, [0, 5000, 4000])]
    expect ask(:operators, "settle 1 1 7 2 2 of 2") == "error changed\n"
    wait(3s)
    expect summaries()[2..] == ["revision 3 complete 5030 +0"]
    expect not ask(:readers, "collect 2").contains("settled")

    expect ask(:operators, "settle 1 1 7 2 3 of 3") == "ok\n"
    wait(1s)
    fourth = collect_all()[3]
    expect summary(fourth) == "revision 4 complete 4030 -1000" and fourth.added_down == -10_000
    expect fourth.usage.overlaps[0].rivals == [stale, genuine]
  })
}

test "a session whose end is settled away is open until it has another" {
  with_operators("1h", () => {
    id = session_numbered(8)
    records = [
      at(2, part(1, 0, :dropped), of: id),
      at(2, part(1, 7, :time_limit), of: id),
      at(1, part(1, 1, :time_limit), of: id),
    ]
    expect send("a", records) == "AOA"
    wait(1s)
    expect ask(:operators, "settle 1 1 8 2 2 of 2") == "ok\n"
    wait(2m)
    expect summaries() == ["revision 1 complete 1 +1"]
    expect ask(:operators, "show 1 1 8")
      == [
        `{"session":{"gateway":1,"boot":1,"number":8},"is_open":true,"revision":1,`,
        `"usage":{"is_complete":false,"up":8,"down":80,"portions":[`,
        `{"from":{"gateway":1,"boot":1},"first":1,"last":2,"up":8,"down":80,"reason":"time_limit"}],`,
        `"gaps":[{"kind":"end","after":2,"before":null}],"overlaps":[{"position":2,`,
        `"accepted":{"from":{"gateway":1,"boot":1},"up":7,"down":70,"reason":"time_limit"},`,
        `"rivals":[{"from":{"gateway":1,"boot":1},"up":0,"down":0,"reason":"dropped"}],`,
        `"settled":true}]}}`,
        "\nend\n",
      ].join("")

    expect send("a", [at(3, part(1, 2, :released), of: id)]) == "A"
    wait(1s)
    expect summaries()[1..] == ["revision 2 complete 10 +9"]
  })
}

test "confirming an abandoned session's claim brings a report, with no second wait" {
  with_operators("1h", () => {
    id = session_numbered(9)
    expect send("a", [5, 6].map(up => at(1, part(1, up, :time_limit), of: id))) == "AO"
    wait(58m)  // So long a wait moves the time in jumps, which the collector takes for pauses.
    wait(2m + 1s)
    expect summaries() == ["revision 1 incomplete 5 +5"]
    expect ask(:operators, "settle 1 1 9 1 1 of 2") == "ok\n"
    wait(1s)
    expect summaries()[1..] == ["revision 2 incomplete 5 +0"]
    expect ask(:readers, "collect 1").contains(`"settled":true`)
  })
}

test "disputes come a hundred at a time" {
  with_operators("1h", () => {
    id = session_numbered(10)
    records = List.filled_by(500, i => at(2 + i / 2, part(1, i, :time_limit), of: id))
    expect send("a", records) == "AO".repeat(250)
    for (request, first, count) in [
      ("disputes", 2, 100),
      ("disputes 1 1 10 0", 2, 100),
      ("disputes 1 1 10 101", 102, 100),
      ("disputes 1 1 10 201", 202, 50),
      ("disputes 1 1 11 0", 0, 0),
    ] {
      expect list_disputes(request).map(it => it.position) == List.filled_by(count, i => first + i)
    }
  })
}

test "disputes are ordered by gateway, boot, number and position, and go on from any of them" {
  with_operators("1h", () => {
    numbers: [u32] = [2, 0xffff_ffff]
    places = List.filled_by(16, i => {
      id = SessionId {
        gateway: numbers[i / 8],
        boot: numbers[i / 4 % 2],
        number: numbers[i / 2 % 2],
      }

      (id, Position(numbers[i % 2]))
    })

    for up in [1, 2] {
      _ = send("a", places.reversed().map(((id, n)) => at(n, part(1, up, :time_limit), of: id)))
    }

    expect list_disputes("disputes 0 0 0 0").map(it => (it.session, it.position)) == places
    for i, (id, position) in places {
      later = list_disputes("disputes {id.gateway} {id.boot} {id.number} {position}")
      expect later.map(it => (it.session, it.position)) == places[i + 1..]
    }
  })
}

test "a session is shown as it will be reported, and looking neither delays nor reopens it" {
  with_operators("10s", () => {
    expect send("a", underbilled) == "AAOA"
    wait(8s)
    open = json.decode<Preview>(ask(:operators, "show 1 1 7\ndisputes").cut('\n').0)
    expect open.is_open and open.revision == 0

    wait(3s)
    closed = json.decode<Preview>(ask(:operators, "show 1 1 7\ndisputes").cut('\n').0)
    expect closed == Preview { ..open, is_open: false, revision: 1 }
    wait(15s)
    expect collect_all().map(report => report.usage) == [open.usage]
  })
}

test "a refused request changes nothing, and leaves an operator's connection open" {
  with_underbilled_session(() => {
    most = "4294967295"
    connect_to("operator", LinePort.operators.number)
    for (request, error) in [
      ("show 1 2 7", "no_such_session"),
      ("settle 1 2 7 2 2 of 2", "no_such_session"),
      ("settle 1 2 7 0 0 of 0", "no_such_session"),
      ("settle 1 1 7 0 1 of 2", "no_overlap"),
      ("settle 1 1 7 1 1 of 1", "no_overlap"),
      ("settle 1 1 7 9 1 of 2", "no_overlap"),
      ("settle 1 1 7 2 3 of 3", "changed"),
      ("settle 1 1 7 2 0 of 1", "changed"),
      ("settle 1 1 7 2 0 of 2", "no_such_claim"),
      ("settle 1 1 7 2 3 of 2", "no_such_claim"),
      ("settle {most} {most} {most} {most} {most} of {most}", "no_such_session"),
    ] {
      reply = write_bytes("operator", "{request}\n", 1s)
      expect reply.bytes() == "error {error}\n" and not reply.is_closed()
    }

    wait(3s)
    expect collect_all().size == 1
  })
}

test "a bad line ends an operator's connection, and no other port takes a settlement" {
  with_underbilled_session(() => {
    settlement = "settle 1 1 7 2 2 of 2"
    for line in [
      "",
      "collect 0",
      "collect 0 nonempty",
      "disputes ",
      "disputes 1 1 7",
      "disputes 1 1 7 4294967296",
      "show 1 1",
      "show 1 1 4294967296",
      "settle 1 1 7 2 2",
      "settle 1 1 7 2 2 in 2",
      "settle 1 1 7 2 +2 of 2",
      "settle 1 1 7 2 -1 of 2",
      "settle 1 1 7 2 4294967298 of 2",
      "{settlement} ",
      "{settlement} 2",
      "x".repeat(200),
    ] {
      expect ask(:operators, "{line}\n{settlement}") == "error bad_request\n"
    }

    expect ask(:readers, "{settlement}") == "error bad_request\n"
    expect send_bytes("b", "{settlement}\n") == "?"
    expect send("a", underbilled) == "DDOD"
  })
}

test "there's no port for operators unless it's asked for" {
  with_server(() => { expect ask(:operators, "settle 1 1 7 2 2 of 2") == "" })
}

test "a settlement that can't be saved isn't acknowledged" {
  with_underbilled_session(() => {
    set_disk_fault(:full)
    expect ask(:operators, "settle 1 1 7 2 2 of 2\nsettle 1 1 7 1 1 of 1") == "error try_later\n"
    set_disk_fault(:ok)
    expect ask(:operators, "settle 1 1 7 2 2 of 2") == "ok\n"
  })
}

test "whatever fails, a settlement that got `ok` is kept, and is reported once" {
  with_underbilled_session(() => {
    // One of the two is a repeat, which mustn't be acknowledged before the other is on disk.
    replies = simulate(() => {
      tasks.map_index(2, i => ask(:operators, "settle 1 1 7 2 2 of 2", "operator-{i}"))
    })

    power_loss()
    start([])
    if not replies.has("ok\n") { expect ask(:operators, "settle 1 1 7 2 2 of 2") == "ok\n" }
    wait(5s)
    expect summaries()[1..] == ["revision 2 complete 5030 +5000"]
  })
}

test "when two operators and a new rival race, the claim that counts is one that got `ok`" {
  with_underbilled_session(() => {
    (second, third, rival) = simulate(
      only: [],
      () => tasks.all(
        () => ask(:operators, "settle 1 1 7 2 2 of 2", "ann"),
        () => ask(:operators, "settle 1 1 7 2 3 of 3", "bo"),
        () => send("b", [at(2, part(2, 4000, :time_limit))]),
      ),
    )

    expect rival == "O" and [second, third].all(reply => reply is "ok\n" | "error changed\n")
    wait(3s)
    up = 30 + if third == "ok\n" { 4000 } else if second == "ok\n" { 5000 } else { 0 }
    reports = collect_all()
    latest = reports[reports.size - 1].usage
    expect latest.up == up and reports.sum(report => report.added_up) == up
    expect latest.overlaps[0].is_settled == (third == "ok\n")
  })
}
