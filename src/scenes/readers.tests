// What a reader collects. nonempty.tests has the readers that skip empty reports.
import json
import tasks
import server/scenarios { power_loss, start, wait }
import ../samples { at, part, session_numbered }
import ../report { Report }
import ./helpers { ask, collect_all, send, with_server }

with scenarios

test "a reader gets a whole session, with its gaps and overlaps" {
  with_server(() => {
    expect send("a", [at(1, part(1, 5, :handover(2))), at(3, part(1, 9, :time_limit))]) == "AA"
    expect send("b", [at(3, part(2, 7, :released))]) == "O"
    wait(8s)
    expect ask(:readers, "collect 0") == "end 0\n"

    wait(3s)
    reply = ask(:readers, "collect 0")
    closed_at = json.decode<Report>(reply.cut('\n').0).closed_at
    expect reply
      == [
        `{"report":1,"session":{"gateway":1,"boot":1,"number":7},"revision":1,`,
        "\"closed_at\":\"{closed_at}\",",
        `"added_up":14,"added_down":140,"usage":{"is_complete":false,"up":14,"down":140,"portions":[`,
        `{"from":{"gateway":1,"boot":1},"first":1,"last":1,"up":5,"down":50,"reason":{"handover":2}},`,
        `{"from":{"gateway":1,"boot":1},"first":3,"last":3,"up":9,"down":90,"reason":"time_limit"}],`,
        `"gaps":[{"kind":"records","after":1,"before":3},{"kind":"end","after":3,"before":null}],`,
        `"overlaps":[{"position":3,`,
        `"accepted":{"from":{"gateway":1,"boot":1},"up":9,"down":90,"reason":"time_limit"},`,
        `"rivals":[{"from":{"gateway":2,"boot":1},"up":7,"down":70,"reason":"released"}]}]}}`,
        "\nend 1\n",
      ].join("")
    expect ask(:readers, "collect 1") == "end 1\n"
  })
}

test "each reader gets every report, a page at a time, and the same ones after a restart" {
  with_server(() => {
    sessions = List.filled_by(300, session_numbered)
    expect send("a", sessions.map(id => at(1, part(1, 5, :released), of: id))) == "A".repeat(300)
    wait(2s)
    expect not ask(:readers, "collect 0").ends_with("end 300\n")
    (first, second) = tasks.all(() => collect_all("billing"), () => collect_all("audit"))
    expect first == second and first.map(report => report.session).sorted() == sessions

    power_loss()
    start([])
    expect collect_all() == first
  })
}

test "a bad request is refused" {
  with_server(() => {
    expect ask(:readers, "collect 1\ncollect 0") == "error no_such_report\nend 0\n"
    for line in [
      "",
      "collect",
      "collect -1",
      "collect 0 0",
      "collect 0 ",
      "collect nonempty",
      "collect  nonempty",
      "collect -1 nonempty",
      "collect 0nonempty",
      "collect 0  nonempty",
      "collect 0\tnonempty",
      "collect 0 empty",
      "collect 1 empty",
      "collect 0 NONEMPTY",
      "collect 0 nonempty ",
      "collect 0 nonempty 1",
      "collect 0 nonempty nonempty",
      "collect " + "9".repeat(30),
      "x".repeat(99),
    ] {
      expect ask(:readers, "{line}\ncollect 0") == "error bad_request\n"
    }
  })
}
