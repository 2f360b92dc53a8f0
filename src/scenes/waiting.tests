// How long a session waits, while nothing goes wrong with the collector's time.
import tasks
import server/scenarios { kill, move_clock, set_disk_fault, start, wait, write_bytes }
import ../samples { at, part, session, session_numbered }
import ../wire
import ./helpers { ask, collect_all, send, summaries, with_operators, with_options }

with scenarios

test "the wait is an hour by default" {
  with_options([], () => {
    expect send("a", [at(1, part(1, 1, :time_limit))]) == "A"
    wait(59m)
    wait(58s)
    expect collect_all().is_empty()
    wait(3s)
    expect collect_all().map(report => report.session) == [session]
  })
}

test "with a long wait, no session is abandoned for a minute after a start, but whole ones close" {
  with_options([], () => {
    whole = session_numbered(8)
    expect send("a", [at(1, part(1, 1, :time_limit))]) == "A"
    kill()
    move_clock(2h)
    start([])
    expect send("b", [at(1, part(1, 2, :released), of: whole)]) == "A"
    wait(58s)
    expect collect_all().map(report => report.session) == [whole]
    wait(3s)
    expect collect_all().map(report => report.session) == [whole, session]
  })
}

test "an unfinished session that's settled just after a start waits for gateways to reconnect" {
  with_operators("5s", () => {
    id = session_numbered(1)
    expect send("a", [5, 6].map(up => at(1, part(1, up, :time_limit), of: id))) == "AO"
    wait(8s)
    kill()
    start([])
    expect ask(:operators, "settle 1 1 1 1 2 of 2") == "ok\n"
    wait(3s)
    expect ask(:readers, "collect 1") == "end 1\n"
    wait(5s)
    expect summaries() == ["revision 1 incomplete 5 +5", "revision 2 incomplete 6 +1"]
  })
}

test "a silent session is abandoned even if whole ones have kept coming ever since the start" {
  with_options(["--wait", "3s"], () => {
    expect send("a", [at(1, part(1, 1, :time_limit))]) == "A"

    // Another session becomes whole while each sweep is being saved, so no sweep finds nothing.
    set_disk_fault(:slow(300ms))
    pages = tasks.map_index(4, gateway => {
      _ = tasks.sleep(200ms * gateway)
      for i in 0..12 {
        id = session_numbered(100 * (gateway + 1) + i)
        frame = wire.encode(at(1, part(1, 1, :released), of: id))
        expect write_bytes("gateway-{gateway}", frame, 5s).bytes() == "A"
      }

      ask(:readers, "collect 0", "reader-{gateway}")
    })

    expect pages.all(page => page.contains(`"is_complete":false`))
  })
}
