// What the scenes in this folder share. A scene runs the real main on a simulated network, disk and
// clock. A helper that only one subject needs is at the top of that subject's file.
import json
import net
import tasks
import server/scenarios { close, connect_to, main_host, wait, write_bytes, write_bytes_until }
import ../main
import ../record { Record, SessionId }
import ../samples { at, part, summary }
import ../report { Report }
import ../stitch { Gap }
import ../wire

// ## Starting the collector

pub table LinePort | number: net.Port {
  readers          | 9000
  operators        | 9001
}

// Gateways have the port that a scene's connections go to by default.
pub fn with_options(options: [Str], scenario: fn()) {
  readers = "127.0.0.1:{LinePort.readers.number}"
  command: List<Str> = ["serve", "--gateways", "127.0.0.1:8090", "--readers", readers]
  scenarios.run(main.main, settings: command + options, scenario)
}

pub fn with_server(scenario: fn()) { with_options(["--wait", "10s"], scenario) }

pub fn with_operators(silence: Str, scenario: fn()) {
  operators = "127.0.0.1:{LinePort.operators.number}"
  with_options(["--operators", operators, "--wait", silence], scenario)
}

// ## Gateways

// The only record of a session that goes silent.
pub const lone_record = at(1, part(1, 5, :time_limit))

// Sends bytes on the named connection, which stays open, and returns what arrives within a second.
pub fn send_bytes(connection: Str, bytes: [u8]) -> Text {
  write_bytes(connection, bytes, 1s).bytes().utf8_lossy()
}

pub fn send(connection: Str, records: [Record]) -> Text {
  send_bytes(connection, records.flat_map(record => wire.encode(record)))
}

// Plays a gateway that sends a round of records at each interval, whether or not it's answered. A
// round has 10 bytes for each of its sessions, and the last one ends them.
pub fn keep_sending(gateway: u32, sessions: Int, rounds: Int, interval: Duration) {
  (name, began) = ("gateway-{gateway}", Clock.monotonic())
  var replies = List<u8>()
  for round in 0..rounds {
    sleep_until(began, interval * round)
    sent = part(gateway, 10, if round == rounds - 1 { :released } else { :time_limit })
    frames = List.filled_by(sessions, number => {
      wire.encode(at(round + 1, sent, of: SessionId { gateway, boot: 1, number: u32(number) }))
    })

    replies.extend(write_bytes(name, frames.join([]), 100ms).bytes())
  }

  owed = sessions * rounds - replies.size
  if owed > 0 {
    replies.extend(write_bytes_until(name, [], 2h, reply => reply.bytes().size == owed).bytes())
  }

  expect replies == "A".repeat(sessions * rounds).bytes
}

// ## Readers and operators

// Sends a line on a new connection, and returns the reply. Clients that ask at once need their own
// names.
pub fn ask(to: LinePort, request: Str, client: Str = "client") -> Text {
  connect_to(client, to.number)
  reply = send_bytes(client, "{request}\n")
  close(client)
  reply
}

// Collects every page, as a reader would.
pub fn collect_all(reader: Str = "reader") -> List<Report> {
  var reports = List<Report>()
  loop {
    page = ask(:readers, "collect {reports.size}", reader)
    lines = page.lines()
    for line in lines[..lines.size - 1] { reports.push(json.decode<Report>(line)) }
    expect lines.last() == "end {reports.size}"
    if lines.size == 1 { return reports }
  }
}

pub fn summaries() -> List<Text> { collect_all().map(summary) }

// Expects just the report of a session that had `lone_record`.
pub fn expect_abandoned(reports: [Report]) {
  expect reports.map(summary) == ["revision 1 incomplete 5 +5"]
  expect reports[0].usage.gaps == [Gap { kind: :end, after: 1, before: none }]
}

// ## Time

// Sleeps until this long after `began`, by time that really passes.
pub fn sleep_until(began: MonotonicTime, offset: Duration) {
  _ = tasks.sleep(began + offset - Clock.monotonic())
}

// Pauses the collector, and returns as it resumes.
pub fn pause(time: Duration) {
  main_host().pause(time)
  wait(time)
}
