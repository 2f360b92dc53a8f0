// How operators see disputes and sessions, and settle them.
import json
import tasks
import server/scenarios { connect_to, power_loss, set_disk_fault, start, wait, write_bytes }
import ../record { Position, Record, SessionId }
import ../samples { at, part, session_numbered, summary }
import ../state { Dispute, Preview }
import ../stitch { Piece }
import ./helpers {
  ask, collect_all, LinePort, send, send_bytes, summaries, with_operators, with_server,
}

with scenarios

fn list_disputes(request: Str = "disputes") -> List<Dispute> {
  page = ask(:operators, request)
  lines = page.lines()
  expect lines.last() == "end"
  lines[..lines.size - 1].map(line => json.decode<Dispute>(line))
}

// The old gateway's stale record for position 2 comes before the new gateway's true one.
const stale = part(1, 0, :dropped)
const genuine = part(2, 5000, :time_limit)

const underbilled: List<Record> = [
  at(1, part(1, 10, :handover(2))),
  at(2, stale),
  at(2, genuine),
  at(3, part(2, 20, :released)),
]

fn with_underbilled_session(scenario: fn()) {
  with_operators("2s", () => {
    expect send("a", underbilled) == "AAOA"
    wait(3s)
    expect summaries() == ["revision 1 incomplete 30 +30"]
    scenario()
  })
}

test "a settlement puts a session right, and a new rival calls for another" {
  with_underbilled_session(() => {
    expect ask(:operators, "disputes")
      == [
        `{"session":{"gateway":1,"boot":1,"number":7},"position":2,"counted":1,"claims":[`,
        `{"from":{"gateway":1,"boot":1},"up":0,"down":0,"reason":"dropped"},`,
        `{"from":{"gateway":2,"boot":1},"up":5000,"down":50000,"reason":"time_limit"}]}`,
        "\nend\n",
      ].join("")

    expect ask(:operators, "settle 1 1 7 2 2 of 2") == "ok\n"
    wait(1s)
    second = collect_all()[1]
    expect summary(second) == "revision 2 complete 5030 +5000" and second.added_down == 50_000
    expect second.usage.overlaps
      == [Piece { position: 2, accepted: genuine, rivals: [stale], is_settled: true }]
    expect ask(:readers, "collect 1").contains(`"reason":"dropped"}],"settled":true}]}}`)
    expect ask(:operators, "disputes") == "end\n"

    expect ask(:operators, "settle 1 1 7 2 2 of 2") == "ok\n"
    expect send("a", underbilled) == "DODD"
    wait(5s)
    expect collect_all().size == 2

    expect send("a", [at(2, part(2, 4000, :time_limit))]) == "O"
    expect list_disputes()
        .map(it => (it.position, it.counted, it.claims.map(claimed => claimed.up)))
      == [(2, 2, [0, 5000, 4000])]
    expect ask(:operators, "settle 1 1 7 2 2 of 2") == "error changed\n"
    wait(3s)
    expect summaries()[2..] == ["revision 3 complete 5030 +0"]
    expect not ask(:readers, "collect 2").contains("settled")

    expect ask(:operators, "settle 1 1 7 2 3 of 3") == "ok\n"
    wait(1s)
    fourth = collect_all()[3]
    expect summary(fourth) == "revision 4 complete 4030 -1000" and fourth.added_down == -10_000
    expect fourth.usage.overlaps[0].rivals == [stale, genuine]
  })
}

test "a session whose end is settled away is open until it has another" {
  with_operators("1h", () => {
    id = session_numbered(8)
    records = [
      at(2, part(1, 0, :dropped), of: id),
      at(2, part(1, 7, :time_limit), of: id),
      at(1, part(1, 1, :time_limit), of: id),
    ]
    expect send("a", records) == "AOA"
    wait(1s)
    expect ask(:operators, "settle 1 1 8 2 2 of 2") == "ok\n"
    wait(2m)
    expect summaries() == ["revision 1 complete 1 +1"]
    expect ask(:operators, "show 1 1 8")
      == [
        `{"session":{"gateway":1,"boot":1,"number":8},"is_open":true,"revision":1,`,
        `"usage":{"is_complete":false,"up":8,"down":80,"portions":[`,
        `{"from":{"gateway":1,"boot":1},"first":1,"last":2,"up":8,"down":80,"reason":"time_limit"}],`,
        `"gaps":[{"kind":"end","after":2,"before":null}],"overlaps":[{"position":2,`,
        `"accepted":{"from":{"gateway":1,"boot":1},"up":7,"down":70,"reason":"time_limit"},`,
        `"rivals":[{"from":{"gateway":1,"boot":1},"up":0,"down":0,"reason":"dropped"}],`,
        `"settled":true}]}}`,
        "\nend\n",
      ].join("")

    expect send("a", [at(3, part(1, 2, :released), of: id)]) == "A"
    wait(1s)
    expect summaries()[1..] == ["revision 2 complete 10 +9"]
  })
}

test "confirming an abandoned session's claim brings a report, with no second wait" {
  with_operators("1h", () => {
    id = session_numbered(9)
    expect send("a", [5, 6].map(up => at(1, part(1, up, :time_limit), of: id))) == "AO"
    wait(58m)  // So long a wait moves the time in jumps, which the collector takes for pauses.
    wait(2m + 1s)
    expect summaries() == ["revision 1 incomplete 5 +5"]
    expect ask(:operators, "settle 1 1 9 1 1 of 2") == "ok\n"
    wait(1s)
    expect summaries()[1..] == ["revision 2 incomplete 5 +0"]
    expect ask(:readers, "collect 1").contains(`"settled":true`)
  })
}

test "disputes come a hundred at a time" {
  with_operators("1h", () => {
    id = session_numbered(10)
    records = List.filled_by(500, i => at(2 + i / 2, part(1, i, :time_limit), of: id))
    expect send("a", records) == "AO".repeat(250)
    for (request, first, count) in [
      ("disputes", 2, 100),
      ("disputes 1 1 10 0", 2, 100),
      ("disputes 1 1 10 101", 102, 100),
      ("disputes 1 1 10 201", 202, 50),
      ("disputes 1 1 11 0", 0, 0),
    ] {
      expect list_disputes(request).map(it => it.position) == List.filled_by(count, i => first + i)
    }
  })
}

test "disputes are ordered by gateway, boot, number and position, and go on from any of them" {
  with_operators("1h", () => {
    numbers: [u32] = [2, 0xffff_ffff]
    places = List.filled_by(16, i => {
      id = SessionId {
        gateway: numbers[i / 8],
        boot: numbers[i / 4 % 2],
        number: numbers[i / 2 % 2],
      }

      (id, Position(numbers[i % 2]))
    })

    for up in [1, 2] {
      _ = send("a", places.reversed().map(((id, n)) => at(n, part(1, up, :time_limit), of: id)))
    }

    expect list_disputes("disputes 0 0 0 0").map(it => (it.session, it.position)) == places
    for i, (id, position) in places {
      later = list_disputes("disputes {id.gateway} {id.boot} {id.number} {position}")
      expect later.map(it => (it.session, it.position)) == places[i + 1..]
    }
  })
}

test "a session is shown as it will be reported, and looking neither delays nor reopens it" {
  with_operators("10s", () => {
    expect send("a", underbilled) == "AAOA"
    wait(8s)
    open = json.decode<Preview>(ask(:operators, "show 1 1 7\ndisputes").cut('\n').0)
    expect open.is_open and open.revision == 0

    wait(3s)
    closed = json.decode<Preview>(ask(:operators, "show 1 1 7\ndisputes").cut('\n').0)
    expect closed == Preview { ..open, is_open: false, revision: 1 }
    wait(15s)
    expect collect_all().map(report => report.usage) == [open.usage]
  })
}

test "a refused request changes nothing, and leaves an operator's connection open" {
  with_underbilled_session(() => {
    most = "4294967295"
    connect_to("operator", LinePort.operators.number)
    for (request, error) in [
      ("show 1 2 7", "no_such_session"),
      ("settle 1 2 7 2 2 of 2", "no_such_session"),
      ("settle 1 2 7 0 0 of 0", "no_such_session"),
      ("settle 1 1 7 0 1 of 2", "no_overlap"),
      ("settle 1 1 7 1 1 of 1", "no_overlap"),
      ("settle 1 1 7 9 1 of 2", "no_overlap"),
      ("settle 1 1 7 2 3 of 3", "changed"),
      ("settle 1 1 7 2 0 of 1", "changed"),
      ("settle 1 1 7 2 0 of 2", "no_such_claim"),
      ("settle 1 1 7 2 3 of 2", "no_such_claim"),
      ("settle {most} {most} {most} {most} {most} of {most}", "no_such_session"),
    ] {
      reply = write_bytes("operator", "{request}\n", 1s)
      expect reply.bytes() == "error {error}\n" and not reply.is_closed()
    }

    wait(3s)
    expect collect_all().size == 1
  })
}

test "a bad line ends an operator's connection, and no other port takes a settlement" {
  with_underbilled_session(() => {
    settlement = "settle 1 1 7 2 2 of 2"
    for line in [
      "",
      "collect 0",
      "collect 0 nonempty",
      "disputes ",
      "disputes 1 1 7",
      "disputes 1 1 7 4294967296",
      "show 1 1",
      "show 1 1 4294967296",
      "settle 1 1 7 2 2",
      "settle 1 1 7 2 2 in 2",
      "settle 1 1 7 2 +2 of 2",
      "settle 1 1 7 2 -1 of 2",
      "settle 1 1 7 2 4294967298 of 2",
      "{settlement} ",
      "{settlement} 2",
      "x".repeat(200),
    ] {
      expect ask(:operators, "{line}\n{settlement}") == "error bad_request\n"
    }

    expect ask(:readers, "{settlement}") == "error bad_request\n"
    expect send_bytes("b", "{settlement}\n") == "?"
    expect send("a", underbilled) == "DDOD"
  })
}

test "there's no port for operators unless it's asked for" {
  with_server(() => { expect ask(:operators, "settle 1 1 7 2 2 of 2") == "" })
}

test "a settlement that can't be saved isn't acknowledged" {
  with_underbilled_session(() => {
    set_disk_fault(:full)
    expect ask(:operators, "settle 1 1 7 2 2 of 2\nsettle 1 1 7 1 1 of 1") == "error try_later\n"
    set_disk_fault(:ok)
    expect ask(:operators, "settle 1 1 7 2 2 of 2") == "ok\n"
  })
}

test "whatever fails, a settlement that got `ok` is kept, and is reported once" {
  with_underbilled_session(() => {
    // One of the two is a repeat, which mustn't be acknowledged before the other is on disk.
    replies = simulate(() => {
      tasks.map_index(2, i => ask(:operators, "settle 1 1 7 2 2 of 2", "operator-{i}"))
    })

    power_loss()
    start([])
    if not replies.has("ok\n") { expect ask(:operators, "settle 1 1 7 2 2 of 2") == "ok\n" }
    wait(5s)
    expect summaries()[1..] == ["revision 2 complete 5030 +5000"]
  })
}

test "when two operators and a new rival race, the claim that counts is one that got `ok`" {
  with_underbilled_session(() => {
    (second, third, rival) = simulate(
      only: [],
      () => tasks.all(
        () => ask(:operators, "settle 1 1 7 2 2 of 2", "ann"),
        () => ask(:operators, "settle 1 1 7 2 3 of 3", "bo"),
        () => send("b", [at(2, part(2, 4000, :time_limit))]),
      ),
    )

    expect rival == "O" and [second, third].all(reply => reply is "ok\n" | "error changed\n")
    wait(3s)
    up = 30 + if third == "ok\n" { 4000 } else if second == "ok\n" { 5000 } else { 0 }
    reports = collect_all()
    latest = reports[reports.size - 1].usage
    expect latest.up == up and reports.sum(report => report.added_up) == up
    expect latest.overlaps[0].is_settled == (third == "ok\n")
  })
}
