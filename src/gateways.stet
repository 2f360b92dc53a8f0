// Handles a gateway's connection. Each record gets one byte in reply, once it's safely on disk.
import net
import server/listener
import server/rules
import server/saved_state
import ./catch_up { CatchUp }
import ./record { Record }
import ./state { database, State }
import ./steady_clock { SteadyClock }
import ./wire { frame_size, Reply }

// Records that have arrived together are saved together, so that they share one wait for the disk.
const max_batch_size = 1_000

pub const options: listener.Options = listener.Options {
  idle_timeout: 1h,
  request_read_timeout: 30s,
  shutdown_timeout: 4s,
  memory_per_connection: 256 << 10,

  // A record's numbers can look like a browser's protocol, so the listener mustn't screen for
  // those. None of them begins with the marker, which keeps them out.
  http: true,
}

pub fn handle_connection(edit connection: listener.Connection, clock: SteadyClock) {
  // Apart from the two errors, a gateway is only sent the replies of a save that has just
  // succeeded.
  claim before listener.Connection.send(_, bytes) {
    bytes == "?"
      or bytes == "T"
      or (last save returned replies and bytes == replies.map(reply => reply.code))
  }

  loop {
    connection.mark_idle()  // A shutdown doesn't wait for a connection that is between records.
    records = read_batch(edit connection)

    // Without the marker there's no telling where the next record begins.
    if records.is_empty() { return connection.send([Reply.not_a_record.code]) }

    replies = save(records, clock) catch e {
      Log.line("can't save records: {e}")
      CatchUp.note_outage(Clock.monotonic())
      return connection.send([Reply.try_later.code])
    }

    connection.send(replies.map(reply => reply.code))
    connection.flush()
  }
}

// Waits for a frame, and reads it along with those that are already behind it, up to any that lacks
// the marker. An invalid record is none.
fn read_batch(edit connection: listener.Connection) -> List<Record?> {
  var records = List<Record?>()
  while connection.peek(wire.marker.size) == wire.marker {
    records.push(wire.decode(connection.read_exact(frame_size)))
    if records.size == max_batch_size or connection.buffered_size() < frame_size { break }
  }

  records
}

fn save(records: [Record?], clock: SteadyClock) -> List<Reply> {
  claim if succeeds {
    last saved_state.Database<State>.change<List<Reply>> returned replies and replies == result
  }

  database.change(rules.no_caller(), (state, _) => {
    now = clock.read_for(edit state)
    state.receive_batch(records, now)
  })
}

// A gateway sends again whatever got no reply, so it needn't be told why a connection ended.
pub fn send_goodbye(_socket: net.Conn, _reason: listener.EndReason) {}
