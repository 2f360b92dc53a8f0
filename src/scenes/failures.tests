// Crashes, power failures and bad disks.
import tasks
import server/scenarios { kill, move_clock, power_loss, set_disk_fault, start, wait }
import ../samples { at, part, session, session_numbered }
import ./helpers { ask, collect_all, expect_abandoned, lone_record, send, with_server }

with scenarios

test "after an outage, gateways have time to finish their sessions before any is abandoned" {
  with_server(() => {
    unlucky = session_numbered(8)
    beginning = part(1, 1, :time_limit)
    expect send("a", [at(1, beginning), at(1, beginning, of: unlucky)]) == "AA"
    kill()
    move_clock(2h)
    start([])
    wait(5s)
    expect send("b", [at(2, part(1, 2, :released))]) == "A"
    wait(7s)
    expect collect_all().map(report => (report.session, report.usage.is_complete))
      == [(session, true), (unlucky, false)]
  })
}

test "a session that falls due while the disk is full is reported once there's room" {
  with_server(() => {
    expect send("a", [lone_record]) == "A"
    set_disk_fault(:full)
    wait(15s)
    expect collect_all().is_empty()
    set_disk_fault(:ok)
    wait(5s)
    expect_abandoned(collect_all())
  })
}

test "a session isn't abandoned because a full disk turned its last record away" {
  with_server(() => {
    last = at(2, part(1, 2, :released))
    expect send("a", [at(1, part(1, 1, :time_limit))]) == "A"
    set_disk_fault(:full)
    wait(15s)
    expect send("a", [last]) == "T"
    set_disk_fault(:ok)
    wait(5s)
    expect send("b", [last]) == "A"
    wait(2s)
    expect collect_all().map(report => report.usage.is_complete) == [true]
  })
}

type Outage = crash | power_cut | full_disk | failing_disk

test "after any outage, a gateway that kept trying finishes its session, and a silent one doesn't" {
  (outage, tries) = (each(Outage.all), each(1, 2, 5))
  with_server(() => {
    silent = session_numbered(8)
    (beginning, last) = (part(1, 1, :time_limit), at(2, part(1, 2, :released)))
    wait(10s)  // The grace after a start is over.
    expect send("a", [at(1, beginning), at(1, beginning, of: silent)]) == "AA"
    match outage {
      :crash => kill()
      :power_cut => power_loss()
      :full_disk => set_disk_fault(:full)
      :failing_disk => set_disk_fault(:error)
    }

    // The gateway tries every 6 s, which is well within the wait.
    for i in 0..tries {
      wait(6s)
      expect send("try-{i}", [last]) is "" | "T"
    }

    set_disk_fault(:ok)
    if not scenarios.program_is_running() { start([]) }
    wait(6s)
    expect send("b", [last]) is "A" | "D"
    wait(6s)
    expect collect_all().map(report => (report.session, report.usage.is_complete))
      == [(session, true), (silent, false)]
  })
}

// This runs many times, each with a different fault inside `simulate`: a crash, a power loss, a
// full disk or a failed sync, at each write and sync in turn.
test "whatever fails, an acknowledged record is kept, and every byte is reported once" {
  with_server(() => {
    records = [at(1, part(1, 1, :handover(2))), at(2, part(2, 2, :released))]
    replies = simulate(() => {
      sent = tasks.map_index(2, i => send("gateway-{i}", [records[i]]))
      wait(2s)  // The session is closed in this time.
      sent
    })

    for i, reply in replies {
      again = send("retry", [records[i]])
      expect again == "D" or (again == "A" and reply != "A")
    }

    wait(2s)
    reports = collect_all()
    expect reports.sum(report => report.added_up) == 3
    expect reports.last() is some(latest) and latest.usage.is_complete and latest.usage.up == 3
  })
}

test "whatever fails, a report that a reader has seen keeps its number and its words" {
  with_server(() => {
    whole = part(1, 5, :released)
    (first, second) = (at(1, whole), at(1, whole, of: session_numbered(6)))
    expect send("a", [first]) == "A"

    // A reader keeps asking while the first session is closed and the second arrives.
    (_, pages) = simulate(
      () => tasks.all(
        () => send("b", [second]),
        () => List.filled_by(12, _ => ask(:readers, "collect 0")),
      )
    )

    expect send("retry", [second]) is "A" | "D"
    wait(2s)
    expect collect_all().map(report => report.session) == [first.session, second.session]
    published = ask(:readers, "collect 0")
    for page in pages {
      if page.starts_with("\{") { expect published.starts_with(page.cut_text("\nend").0) }
    }
  })
}
