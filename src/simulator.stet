// Plays a network of gateways, each with its own connection to a collector.
import net
import settings
import tasks
import server/listener
import ./record { Record }
import ./traffic { Network }
import ./wire { Reply }

// A gateway sends its share of this many sessions, and then reads the replies. Those are few enough
// to wait in the socket meanwhile.
const sessions_per_round = 500
const reply_timeout = 1m

data Refused { code: u8 }

Refused is Shown {
  fn text(self) -> LogLine {
    "the collector refused a record, with the reply {Char(@code)}"
  }
}

// The bytes are those of the accepted records.
pub data Tally {
  accepted: Int = 0,
  duplicates: Int = 0,
  overlaps: Int = 0,
  up: Int = 0,
  down: Int = 0,
}

fn Tally.add(edit self, record: Record, code: u8) {
  match Reply.all.first_where(reply => reply.code == code) {
    some(:accepted) => {
      @accepted += 1
      @up += record.part.up
      @down += record.part.down
    }
    some(:duplicate) => @duplicates += 1
    some(:overlap) => @overlaps += 1
    else => fail Refused { code }
  }
}

pub fn run(collector: settings.Peer, edit network: Network, sessions: Int) -> Tally {
  var sockets = Map<u32, net.Conn>(), tally = Tally {}
  for id in network.gateway_ids() { sockets[id] = net.connect(collector.host, collector.port) }

  for done in 0..sessions by sessions_per_round {
    records = network.next_records(min(sessions_per_round, sessions - done))
    streams = records.group_by(record => record.part.from.gateway).values()
    replies = tasks.map(streams, stream => exchange(sockets[stream[0].part.from.gateway], stream))
    for i, stream in streams {
      for j, code in replies[i] { tally.add(stream[j], code) }
    }
  }

  tally
}

// Returns the byte that answers each record.
fn exchange(socket: net.Conn, records: [Record]) -> List<u8> {
  var connection = listener.wrap_outgoing(socket.id(), reply_timeout)
  connection.send(records.flat_map(record => wire.encode(record)))
  connection.read_exact(records.size)
}
