// How long each port lets a connection be idle, and how long a line it takes.
import server/scenarios { connect_to, write_bytes }
import ../samples { at, part }
import ./helpers { ask, LinePort, lone_record, send, send_bytes, sleep_until, with_operators }

with scenarios

// Whether the connection is still open. Nothing more may have come on it.
fn is_open(connection: Str) -> Bool {
  heard = write_bytes(connection, [], 100ms)
  expect heard.bytes().is_empty()
  not heard.is_closed()
}

test "five idle minutes close a reader's and an operator's connection, but not a gateway's" {
  with_operators("1h", () => {
    connections = ["gateway", "reader", "operator"]
    connect_to("reader", LinePort.readers.number)
    connect_to("operator", LinePort.operators.number)
    expect send("gateway", [lone_record]) == "A"
    expect send_bytes("reader", "collect 0\n") == "end 0\n"
    expect send_bytes("operator", "disputes\n") == "end\n"

    began = Clock.monotonic()
    sleep_until(began, 4m + 50s)
    expect connections.map(name => is_open(name)) == [true, true, true]
    sleep_until(began, 5m + 10s)
    expect connections.map(name => is_open(name)) == [true, false, false]
    expect send("gateway", [at(2, part(1, 5, :time_limit))]) == "A"
  })
}

test "an operator may send a longer line than a reader, and each is refused past its own limit" {
  with_operators("1h", () => {
    expect ask(:readers, "collect " + "0".repeat(50)) == "end 0\n"
    expect ask(:readers, "collect " + "0".repeat(70)) == "error bad_request\n"
    expect ask(:operators, "show 1 1 " + "0".repeat(110)) == "error no_such_session\n"
    expect ask(:operators, "show 1 1 " + "0".repeat(130)) == "error bad_request\n"
  })
}
