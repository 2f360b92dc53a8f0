import codec

// Session 9 of gateway 1's boot 7. Its record 3 comes from gateway 2's boot 8, and hands over to 4.
fn sample() -> List<u8> {
  fields = "d501 00000001 00000007 00000009 00000003 00000002 00000008"
    + " 0000000000000100 0000000000010000 03 00000004"
  codec.from_hex(fields.replace(" ", "")) else panic("it's hex")
}

fn sample_with(at: Size, bytes: [u8]) -> List<u8> {
  frame = sample()
  concat([frame[..at], bytes, frame[at + bytes.size..]])
}

test "each field is where README.md says" {
  expect decode(sample()) == Record {
    session: SessionId { gateway: 1, boot: 7, number: 9 },
    position: 3,
    part: Part { from: Node { gateway: 2, boot: 8 }, up: 256, down: 65_536, reason: :handover(4) },
  }

  reasons = [1, 2, 4, 5].map(code => decode(sample_with(42, [u8(code), 0, 0, 0, 0]))?.part.reason)
  expect reasons == [some(:time_limit), some(:volume_limit), some(:released), some(:dropped)]
}

test "a frame with a value that isn't allowed is refused" {
  expect decode(sample_with(1, [2])) is none   // Another version.
  expect decode(sample_with(17, [0])) is none  // Position 0.
  expect decode(sample_with(17, [1])) is none  // A beginning from another gateway.
  expect decode(sample_with(42, [6])) is none  // An unknown reason.
  expect decode(sample_with(42, [4])) is none  // A next gateway, but no handover.
  expect decode(sample()[..46]) is none
}

test "a restarted gateway can't begin a session of its older run" {
  expect decode(sample_with(17, [1, 0, 0, 0, 1, 0, 0, 0, 7])) is not none
  expect decode(sample_with(17, [1, 0, 0, 0, 1, 0, 0, 0, 8])) is none
}

test "a byte count may be ten terabytes and no more" {
  at = each(26, 34)
  expect decode(sample_with(at, u64(10_000_000_000_000).be_bytes())) is not none
  expect decode(sample_with(at, u64(10_000_000_000_001).be_bytes())) is none
  expect decode(sample_with(at, u64.max_value().be_bytes())) is none
}

test "a damaged frame is refused, or is the one encoding of another record" (at: u8, byte: u8) {
  frame = sample_with(Int(at) % frame_size, [byte])
  if decode(frame) is some(found) { expect encode(found) == frame }
}
