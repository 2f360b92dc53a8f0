// These tests run the real main on a simulated network, disk and clock.
import tasks
import server/scenarios { checkpoint, power_loss, send_sigterm, set_disk_fault, start, write_bytes }
import ./record { Record }
import ./samples { at, part }
import ./wire

with scenarios

fn with_server(scenario: fn()) {
  scenarios.run(main, settings: ["--gateways", "127.0.0.1:8090"], scenario)
}

// Sends bytes on the named connection, which stays open, and returns what arrives within a second.
fn send_bytes(connection: Str, bytes: [u8]) -> Text {
  write_bytes(connection, bytes, 1s).bytes().utf8_lossy()
}

fn send(connection: Str, records: [Record]) -> Text {
  send_bytes(connection, records.flat_map(record => wire.encode(record)))
}

// ## Gateways

test "a record is accepted once, and a different one for its position is an overlap" {
  with_server(() => {
    (first, rival) = (at(2, part(1, 5, :time_limit)), at(2, part(2, 5, :time_limit)))
    expect send("a", [first, first, rival, rival]) == "ADOO"

    power_loss()
    start([])
    expect send("b", [rival, first]) == "OD"
  })
}

test "a record may arrive in pieces, and doesn't hold up the reply to the one before it" {
  with_server(() => {
    (first, second) = (at(1, part(1, 5, :time_limit)), at(2, part(1, 5, :released)))
    stream = wire.encode(first) + wire.encode(second)
    expect send_bytes("a", stream[..1]) == ""
    expect send_bytes("a", stream[1..60]) == "A"
    expect send_bytes("a", stream[60..]) == "A"
  })
}

test "an invalid record is skipped, but a frame without the marker ends the connection" {
  with_server(() => {
    (first, second) = (at(1, part(1, 5, :time_limit)), at(2, part(1, 5, :released)))
    var invalid = wire.encode(first)
    invalid[42] = 0
    stream = concat([invalid, wire.encode(first), "x".repeat(47), wire.encode(second)])
    reply = write_bytes("a", stream, 1s)
    expect reply.bytes() == "IA?"
    expect reply.is_closed()
    expect send("b", [first, second]) == "DA"
  })
}

test "a position keeps a hundred rivals" {
  with_server(() => {
    claims = List.filled_by(102, bytes => at(1, part(1, bytes, :time_limit)))
    expect send("a", claims) == "A" + "O".repeat(100) + "Q"
    expect send("a", [claims[0], claims[100], claims[101]]) == "DOQ"
  })
}

test "a record that can't be saved isn't acknowledged" {
  with_server(() => {
    record = at(1, part(1, 5, :released))
    set_disk_fault(:full)
    expect send("a", [record]) == "T"
    set_disk_fault(:ok)
    expect send("b", [record]) == "A"
  })
}

test "when gateways claim a position at once, just one is accepted" {
  with_server(() => {
    replies = simulate(only: [], () => {
      tasks.map_index(3, i => send("gateway-{i}", [at(2, part(u32(i), 5, :time_limit))]))
    })

    expect replies.sorted() == ["A", "O", "O"]
  })
}

test "a shutdown doesn't wait for an idle gateway" {
  with_server(() => {
    expect send("a", [at(1, part(1, 5, :released))]) == "A"
    since = checkpoint()
    send_sigterm()
    expect since.exit_codes() == [0]
    expect checkpoint().at - since.at < 1000
  })
}
