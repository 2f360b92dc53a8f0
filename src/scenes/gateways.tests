// What a gateway is answered.
import tasks
import server/scenarios { checkpoint, power_loss, send_sigterm, set_disk_fault, start, write_bytes }
import ../record { SessionId }
import ../samples { at, part }
import ../wire
import ./helpers { send, send_bytes, with_server }

with scenarios

test "a record is accepted once, and a different one for its position is an overlap" {
  with_server(() => {
    (first, rival) = (at(2, part(1, 5, :time_limit)), at(2, part(2, 5, :time_limit)))
    expect send("a", [first, first, rival, rival]) == "ADOO"

    power_loss()
    start([])
    expect send("b", [rival, first]) == "OD"
  })
}

test "a record may arrive in pieces, and doesn't hold up the reply to the one before it" {
  with_server(() => {
    (first, second) = (at(1, part(1, 5, :time_limit)), at(2, part(1, 5, :released)))
    stream = wire.encode(first) + wire.encode(second)
    expect send_bytes("a", stream[..1]) == ""
    expect send_bytes("a", stream[1..60]) == "A"
    expect send_bytes("a", stream[60..]) == "A"
  })
}

test "an invalid record is skipped, but a frame without the marker ends the connection" {
  with_server(() => {
    (first, second) = (at(1, part(1, 5, :time_limit)), at(2, part(1, 5, :released)))
    var invalid = wire.encode(first)
    invalid[42] = 0
    stream = concat([invalid, wire.encode(first), "x".repeat(47), wire.encode(second)])
    reply = write_bytes("a", stream, 1s)
    expect reply.bytes() == "IA?"
    expect reply.is_closed()
    expect send("b", [first, second]) == "DA"
  })
}

test "a gateway is answered even if its numbers spell STUN's magic cookie" {
  with_server(() => {
    id = SessionId { gateway: 0x2112, boot: 0xa442_0000, number: 1 }
    expect send("a", [at(1, part(id.gateway, 5, :released, id.boot), of: id)]) == "A"
  })
}

// How HTTP, HTTP/2, TLS and STUN begin. A web page can make a browser send these to any port.
const other_protocols: List<List<u8>> = [
  concat(["GET / HTTP/1.1\r\n"]),
  concat(["PRI * HTTP/2.0\r\n"]),
  [0x16, 0x03, 0x01, 0x02, 0x00, 0x01],
  [0x00, 0x01, 0x00, 0x00, 0x21, 0x12, 0xa4, 0x42],
]

test "only the marker decides whether a connection's first frame is taken for a record" {
  opening = each(other_protocols)
  with_server(() => {
    sample = wire.encode(at(2, part(1, 5, :time_limit)))
    for start_at in 0..=sample.size - opening.size {
      overlaid = concat([sample[..start_at], opening, sample[start_at + opening.size..]])
      frame = concat([wire.marker, overlaid[wire.marker.size..]])
      reply = send_bytes("gateway-{start_at}", frame)
      expect if wire.decode(frame) is none { reply == "I" } else { reply is "A" | "O" }
    }

    // A record that's carried inside another protocol is never saved.
    carried = wire.encode(at(3, part(1, 5, :time_limit)))
    expect write_bytes("browser", opening + carried, 1s).is_closed()
    expect send_bytes("a", carried) == "A"
  })
}

test "a position keeps a hundred rivals" {
  with_server(() => {
    claims = List.filled_by(102, bytes => at(1, part(1, bytes, :time_limit)))
    expect send("a", claims) == "A" + "O".repeat(100) + "Q"
    expect send("a", [claims[0], claims[100], claims[101]]) == "DOQ"
  })
}

test "a record that can't be saved isn't acknowledged" {
  with_server(() => {
    record = at(1, part(1, 5, :released))
    set_disk_fault(:full)
    expect send("a", [record]) == "T"
    set_disk_fault(:ok)
    expect send("b", [record]) == "A"
  })
}

test "when gateways claim a position at once, just one is accepted" {
  with_server(() => {
    replies = simulate(only: [], () => {
      tasks.map_index(3, i => send("gateway-{i}", [at(2, part(u32(i), 5, :time_limit))]))
    })

    expect replies.sorted() == ["A", "O", "O"]
  })
}

test "a shutdown doesn't wait for an idle gateway" {
  with_server(() => {
    expect send("a", [at(1, part(1, 5, :released))]) == "A"
    since = checkpoint()
    send_sigterm()
    expect since.exit_codes() == [0]
    expect checkpoint().at - since.at < 1000
  })
}
