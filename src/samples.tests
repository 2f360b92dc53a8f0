// Records for the tests to send. Each gateway is on its first boot, unless a test says otherwise.
import ./record { ByteCount, Node, Part, Position, Reason, Record, SessionId }
import ./report { Report }

pub const session = SessionId { gateway: 1, boot: 1, number: 7 }

// Another session that the same run of the same gateway opened.
pub fn session_numbered(number: Int) -> SessionId { SessionId { ..session, number: u32(number) } }

// A part has ten times as many bytes down as up, so that a test notices if they're swapped.
pub fn part(gateway: u32, up: ByteCount, reason: Reason, boot: u32 = 1) -> Part {
  Part { from: Node { gateway, boot }, up, down: 10 * up, reason }
}

pub fn at(position: Position, part: Part, of: SessionId = session) -> Record {
  Record { session: of, position, part }
}

pub fn summary(report: Report) -> Text {
  verdict = if report.usage.is_complete { "complete" } else { "incomplete" }
  sign = if report.added_up < 0 { "" } else { "+" }
  "revision {report.revision} {verdict} {report.usage.up} {sign}{report.added_up}"
}
