// A partial record, which is one gateway's account of one stretch of a session.
import json { Json }

// These limits keep a session's total within an Int. The first allows a record a minute for 69
// days.
pub const max_records_per_session = 100_000
pub const max_bytes_per_record = 10_000_000_000_000

// A session's records are numbered from 1, and the count carries on through handovers.
pub type Position = Int where 1 <= it <= 0xffff_ffff
pub type ByteCount = Int where 0 <= it <= max_bytes_per_record

// One run of a gateway, from a start to the next restart.
pub data Node { gateway: u32, boot: u32 }

// A session's number only means something within the run of the gateway that gave it out, so that
// run is part of its identity. It keeps this identity wherever it's handed over.
pub data SessionId { gateway: u32, boot: u32, number: u32 }
pub SessionId is Ordered, Json

pub fn SessionId.origin(self) -> Node { Node { gateway: @gateway, boot: @boot } }

// Why a gateway closed a record.
pub type Reason =
  | time_limit         // The session goes on at the same gateway.
  | volume_limit       // So it does here.
  | handover(to: u32)  // It goes on at that gateway.
  | released           // It ended normally.
  | dropped            // It ended abnormally, as when the signal is lost.

pub fn Reason.ends_session(self) -> Bool { self is :released | :dropped }

// What a record says about its position in a session.
pub data Part { from: Node, up: ByteCount, down: ByteCount, reason: Reason }

// Only the run of the gateway that opened a session can report its beginning. So a restarted
// gateway can't begin a session under its older identity.
pub data Record { session: SessionId, position: Position, part: Part }
  where position > 1 or part.from == session.origin()
