// Readers that skip the empty reports.
import json
import tasks
import server/scenarios { connect_to, wait }
import ../record { ByteCount, Part, Position, Reason, Record }
import ../samples { at, part, session_numbered }
import ../report { Report }
import ./helpers {
  ask, collect_all, LinePort, send, send_bytes, summaries, with_operators, with_server,
}

with scenarios

// A record that gateway 1 made for its session with this number.
fn used(number: Int, position: Position, up: ByteCount, down: ByteCount, reason: Reason) -> Record {
  at(position, Part { ..part(1, 0, reason), up, down }, of: session_numbered(number))
}

// The line that plain `collect` gives for a report.
fn line_of(number: Int) -> Text { ask(:readers, "collect {number - 1}").cut('\n').0 + "\n" }

// Reports 1 and 4 are empty, and 2 and 3 aren't.
fn with_four_reports(scenario: fn()) {
  with_operators("2s", () => {
    sessions: [[Record]] = [
      [used(1, 1, 0, 0, :released)],
      [used(2, 1, 10, 100, :released)],
      [used(3, 1, 0, 5, :released)],
      [used(4, 1, 0, 0, :time_limit), used(4, 2, 0, 0, :dropped)],
    ]
    for records in sessions {
      expect send("a", records) == "A".repeat(records.size)
      wait(2s)
    }

    scenario()
  })
}

test "a reader can be spared the empty reports, and the next one still gets them all" {
  with_four_reports(() => {
    page = ask(:readers, "collect 0 nonempty")
    expect page == line_of(2) + line_of(3) + "end 4\n"
    expect ask(:readers, "collect 0") == [1, 2, 3, 4].map(line_of).join("") + "end 4\n"
    expect collect_all().map(report => report.session.number) == [1, 2, 3, 4]
  })
}

test "each request on a connection selects for itself, and its end passes what was left out" {
  with_four_reports(() => {
    connect_to("billing", LinePort.readers.number)
    for (request, expected) in [
      ("collect 5 nonempty", "error no_such_report\n"),
      ("collect 2 nonempty", line_of(3) + "end 4\n"),
      ("collect 3 nonempty", "end 4\n"),
      ("collect 4 nonempty", "end 4\n"),
      ("collect 3", line_of(4) + "end 4\n"),
    ] {
      expect send_bytes("billing", "{request}\n") == expected
    }
  })
}

test "a revision is left out by its usage, even if it's incomplete or adds nothing" {
  with_four_reports(() => {
    expect send("a", [used(5, 1, 0, 0, :time_limit)]) == "A"
    wait(3s)
    expect ask(:readers, "collect 4 nonempty") == "end 5\n"

    expect send("a", [used(5, 2, 7, 0, :released)]) == "A"
    wait(1s)
    expect ask(:readers, "collect 4 nonempty") == line_of(6) + "end 6\n"

    expect send("a", [used(2, 1, 11, 110, :released)]) == "O"
    wait(3s)
    expect ask(:readers, "collect 6 nonempty") == line_of(7) + "end 7\n"
    expect json.decode<Report>(line_of(7)).usage.overlaps.size == 1
    expect summaries()[4..]
      == ["revision 1 incomplete 0 +0", "revision 2 complete 7 +7", "revision 2 complete 10 +0"]
  })
}

test "a report that takes a session's bytes back to 0 isn't left out, but the next empty one is" {
  (up, down) = each((5000, 0), (0, 5000), (5000, 50_000))
  with_operators("2s", () => {
    expect send("a", [used(1, 1, up, down, :released), used(1, 1, 0, 0, :released)]) == "AO"
    wait(1s)
    expect ask(:operators, "settle 1 1 1 1 2 of 2") == "ok\n"
    wait(1s)
    expect send("a", [used(1, 1, 9, 9, :released)]) == "O"
    wait(3s)
    expect collect_all().map(it => (it.usage.up, it.usage.down, it.added_up, it.added_down))
      == [(up, down, up, down), (0, 0, -up, -down), (0, 0, 0, 0)]
    expect ask(:readers, "collect 0 nonempty") == line_of(1) + line_of(2) + "end 3\n"
  })
}

// Goes on from each M until it has passed report `last`, and returns the reports' lines.
fn follow(reader: Str, suffix: Str, last: Int) -> List<Text> {
  var lines = List<Text>(), after = 0
  while after < last {
    page = ask(:readers, "collect {after}{suffix}", reader)
    for line in page.lines() {
      if line.strip_prefix("end ") is some(end) {
        after = end.to_int() else panic("M is a number")
      } else {
        lines.push(line)
      }
    }
  }

  lines
}

test "readers of both kinds get just their own reports, once each, while more are published" {
  with_server(() => {
    // These lie on each side of a page's end, and then after a whole page of empty reports.
    with_bytes = [250, 251, 800]
    records = List.filled_by(900, i => {
      used(i + 1, 1, if with_bytes.has(i + 1) { 1 } else { 0 }, 0, :released)
    })

    expect send("a", records[..600]) == "A".repeat(600)
    wait(2s)
    (replies, billed, audited) = tasks.all(
      () => send("a", records[600..]),
      () => follow("billing", " nonempty", 900),
      () => follow("audit", "", 900),
    )

    expect replies == "A".repeat(300) and audited.size == 900
    expect billed == with_bytes.map(number => audited[number - 1])
    expect billed.all(line => json.decode<Report>(line).usage.up == 1)
  })
}
