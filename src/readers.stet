// Handles a reader's connection. The collector keeps nothing about a reader, which says in each
// request how far it has got.
import format
import json { Json }
import net
import server/listener
import server/store
import ./state { database, Report, State }

const max_line_size = 64

// A page ends with the first report that takes it to this many bytes.
const page_size = 64 << 10

pub const options: listener.Options = listener.Options {
  idle_timeout: 5m,
  request_read_timeout: 30s,
  shutdown_timeout: 4s,
  memory_per_connection: 256 << 10,
}

data NumberedReport is Json { report: Int, body: format.Flat<Report> }

pub fn handle_connection(edit connection: listener.Connection) {
  loop {
    connection.mark_idle()  // A shutdown doesn't wait for a connection that is between requests.

    // A bad line closes the connection, since the client may be speaking some other protocol.
    after = parse_request(connection.read_line(max_line_size))
      else return connection.send("error bad_request\n")

    reply = store.read_state(database.state(), state => page(state, after)) catch e {
      Log.line("can't read reports: {e}")
      return connection.send("error try_later\n")
    }

    connection.send(reply)
  }
}

// Returns the N of `collect N`.
fn parse_request(line: [u8]) -> Int? { (try line.strip_prefix("collect ")).parse_digits(10) }

fn page(state: State, after: Int) -> Text {
  // The reader got its number from other data, so an empty page would make it skip reports.
  if after > state.report_count { return "error no_such_report\n" }

  var reply = "", last = after
  for row in state.reports.all().after(after) {
    last = row.key()
    reply.add(json.encode(NumberedReport { report: last, body: format.Flat(row.value()) }))

    reply.push('\n')
    if reply.size >= page_size { break }
  }

  reply.add("end {last}\n")
  reply
}

pub fn send_goodbye(socket: net.Conn, reason: listener.EndReason) {
  match reason {
    :full => _ = Net.write(socket, "error try_later\n")
    :too_long => _ = Net.write(socket, "error bad_request\n")
    :draining | :idle | :stopped(_) | :closed | :aborted => {}
  }
}
