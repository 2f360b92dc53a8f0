// The bytes that gateways send, and the byte that answers each record. README.md has the layout.
import ./record { ByteCount, Node, Part, Position, Reason, Record, SessionId }

pub const frame_size = 47
pub const marker: [u8; 2] = [0xd5, 0x01]  // The second byte is the format's version.

pub table Reply | code: u8 {
  accepted      | 'A'  // It's saved and counted.
  duplicate     | 'D'  // It was accepted before, and isn't counted again.
  overlap       | 'O'  // Another record has its position. It's saved and reported, but not counted.
  invalid       | 'I'  // A field has a value that isn't allowed.
  over_quota    | 'Q'  // Its session or its position has too many records.
  try_later     | 'T'  // It may not have been saved, so send it again on a new connection.
  not_a_record  | '?'  // The frame doesn't begin with the marker.
}

pub fn encode(record: Record) -> List<u8> {
  Record { session, position, part } = record
  (reason, next_gateway) = encode_reason(part.reason)
  var frame: List<u8> = [marker[0], marker[1]]
  frame.put_be32(session.gateway)
  frame.put_be32(session.boot)
  frame.put_be32(session.number)
  frame.put_be32(u32(position))
  frame.put_be32(part.from.gateway)
  frame.put_be32(part.from.boot)
  frame.put_be64(u64(part.up))
  frame.put_be64(u64(part.down))
  frame.push(reason)
  frame.put_be32(next_gateway)
  frame
}

// Returns none unless the frame is exactly one valid record.
pub fn decode(frame: [u8]) -> Record? {
  if frame.size != frame_size or not frame.starts_with(marker) { return none }
  session = SessionId {
    gateway: try frame.be32(2),
    boot: try frame.be32(6),
    number: try frame.be32(10),
  }

  position = try Position.of(try frame.be32(14))
  part = Part {
    from: Node { gateway: try frame.be32(18), boot: try frame.be32(22) },
    up: try ByteCount.of(try frame.be64(26)),
    down: try ByteCount.of(try frame.be64(34)),
    reason: try decode_reason(frame[42], try frame.be32(43)),
  }

  if position == 1 and part.from != session.origin() { return none }
  Record { session, position, part }
}

fn encode_reason(reason: Reason) -> (u8, u32) {
  match reason {
    :time_limit => (1, 0)
    :volume_limit => (2, 0)
    :handover(to) => (3, to)
    :released => (4, 0)
    :dropped => (5, 0)
  }
}

fn decode_reason(code: u8, next_gateway: u32) -> Reason? {
  match (code, next_gateway) {
    (1, 0) => :time_limit
    (2, 0) => :volume_limit
    (3, to) => :handover(to)
    (4, 0) => :released
    (5, 0) => :dropped
    else => none
  }
}

// **The format.** A record is read just as it was written, with the boot numbers that tell one
// session from another.
pub proof fn reads_back(record: Record) { claim decode(encode(record)) == record }
