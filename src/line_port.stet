// What the readers' and operators' ports have in common. On both, each request is a line of words.
import error
import net
import server/listener

pub const options: listener.Options = listener.Options {
  idle_timeout: 5m,
  request_read_timeout: 30s,
  shutdown_timeout: 4s,
  memory_per_connection: 256 << 10,
}

const bad_request = "error bad_request\n"
const try_later = "error try_later\n"

// Answers requests until the connection ends. `trouble` is what's logged if the store fails.
pub fn answer_requests<Request>(
  edit connection: listener.Connection,
  max_line_size: Int,
  parse: fn([Str]) -> Request?,
  answer: fn(edit listener.Connection, Request) fails error.Error | listener.EndReason,
  trouble: LogLine,
) {
  loop {
    connection.mark_idle()  // A shutdown doesn't wait for a connection that is between requests.

    // A bad line closes the connection, since the client may be speaking some other protocol.
    line = connection.read_line(max_line_size)
    text = line.utf8() else return connection.send(bad_request)
    request = parse(text.split(' ').list()) else return connection.send(bad_request)

    answer(edit connection, request) catch error.Error(e) {
      Log.line("{trouble}: {e}")
      return connection.send(try_later)
    }
  }
}

pub fn send_goodbye(socket: net.Conn, reason: listener.EndReason) {
  match reason {
    :full => _ = Net.write(socket, try_later)
    :too_long => _ = Net.write(socket, bad_request)
    :draining | :idle | :stopped(_) | :closed | :aborted => {}
  }
}
