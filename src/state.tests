import ./samples { at, part, session, session_numbered, summary }

const wait = 100s

fn second(n: Int) -> Moment { Moment.from_seconds(n) }

// What the machine's clock says, which has no bearing on any wait.
const date = Moment.epoch()

fn State.receive_all(edit self, records: [Record], time: Int) -> Text {
  records.map(record => "{Char(@receive(record, second(time)).code)}").join("")
}

// Closes all that's due, and returns the new reports.
fn State.sweep(edit self, time: Int) -> List<Report> {
  seen = @report_count
  while @close_due(second(time), wait, date) > 0 {}
  @reports.all().after(seen).values()
}

test "a session is closed as soon as it has all its records, in whatever order" {
  var state = State {}
  expect state.receive_all([at(3, part(2, 4, :released)), at(1, part(1, 1, :time_limit))], 0)
    == "AA"
  expect state.sweep(0).is_empty()
  expect state.receive_all([at(2, part(1, 2, :handover(2)))], 0) == "A"
  expect state.sweep(0).map(summary) == ["revision 1 complete 7 +7"]
  expect state.sweep(1_000).is_empty()
}

test "the wait runs from a session's latest new record, and a repeat doesn't extend it" {
  var state = State {}
  _ = state.receive_all([at(1, part(1, 1, :time_limit))], 0)
  _ = state.receive_all([at(2, part(1, 2, :time_limit))], 99)
  expect state.receive_all([at(2, part(1, 2, :time_limit))], 150) == "D"
  expect state.sweep(198).is_empty()
  expect state.sweep(199).map(summary) == ["revision 1 incomplete 3 +3"]
}

test "a wait of any length is kept to the microsecond" {
  silence = each(1us, 1500us, 1h)
  var state = State {}
  _ = state.receive_all([at(1, part(1, 1, :time_limit))], 50)
  expect state.close_due(second(50) + silence - 1us, silence, date) == 0
  expect state.close_due(second(50) + silence, silence, date) == 1
}

test "no session is abandoned by a clock that's set back, or if the wait is endless" {
  var state = State {}
  _ = state.receive_all([at(1, part(1, 1, :time_limit))], 1_000)
  expect state.sweep(0).is_empty()
  expect state.close_due(second(2_000_000_000), Duration.from_seconds(Int.max_value()), date) == 0
  expect state.close_due(second(2_000_000_000), none, date) == 0
}

test "a session that was heard in the future gets the whole wait again, and no other does" {
  var state = State {}
  for time in [10, 50, 9_000] {
    id = session_numbered(time)
    _ = state.receive_all([at(1, part(1, 1, :time_limit), of: id)], time)
  }

  expect [0, 1].map(_ => state.restart_future_waits(second(50))) == [1, 0]
  expect [109, 110, 149, 150].map(time => state.sweep(time).size) == [0, 1, 0, 2]
}

test "a late record makes a new revision, which adds only its own bytes" {
  var state = State {}
  _ = state.receive_all([at(1, part(1, 1, :time_limit))], 0)
  expect state.sweep(100).map(summary) == ["revision 1 incomplete 1 +1"]
  expect state.receive_all([at(1, part(1, 1, :time_limit)), at(2, part(1, 2, :dropped))], 500)
    == "DA"
  expect state.sweep(500).map(summary) == ["revision 2 complete 3 +2"]

  expect state.receive_all([at(2, part(2, 50, :dropped))], 600) == "O"
  expect state.sweep(699).is_empty()
  expect state.sweep(700).map(summary) == ["revision 3 complete 3 +0"]

  expect state.receive_all([at(3, part(1, 4, :released))], 800) == "A"
  expect state.sweep(899).is_empty()
  expect state.sweep(900).map(summary) == ["revision 4 incomplete 7 +4"]
}

test "a number that's reused after a restart is another session, at every gateway it reaches" {
  var state = State {}
  reused = SessionId { ..session, boot: 2 }
  records = [
    at(1, part(1, 1, :handover(2))),
    at(2, part(2, 20, :released), of: reused),
    at(1, part(1, 10, :handover(2), boot: 2), of: reused),
  ]
  expect state.receive_all(records, 0) == "AAA"
  expect state.sweep(0).map(report => (report.session, report.usage.up)) == [(reused, 30)]
  expect state.sweep(100).map(report => (report.session, report.usage.up)) == [(session, 1)]
}

test "a sweep does a limited amount of work, and later ones do the rest" {
  var state = State {}
  for number in 0..sessions_per_sweep + 1 {
    record = at(1, part(1, 1, :released), of: session_numbered(number))
    _ = state.receive(record, second(0))
  }

  expect [0, 1, 2].map(_ => state.close_due(second(0), none, date)) == [sessions_per_sweep, 1, 0]
}

test "a sweep stops after a large session, and the next one goes on" {
  var state = State {}
  _ = state.receive_all(
    List.filled_by(records_per_sweep, i => at(i + 1, part(1, 1, :time_limit))),
    0,
  )
  _ = state.receive_all([at(1, part(1, 1, :time_limit), of: session_numbered(8))], 1)
  expect [0, 1, 2].map(_ => state.close_due(second(101), wait, date)) == [1, 1, 0]
}

test "a settlement uses none of a session's room" {
  var state = State {}
  _ = state.receive_all([at(1, part(1, 1, :released)), at(1, part(1, 9, :released))], 0)
  expect state.settle(Settlement { session, position: 1, choice: 2, claim_count: 2 }) == :ok
  expect state.sessions.get(session)?.record_count() == 2
}

// Returns whether the rules allow this edit to a State with one closed session, which has a rival.
fn is_allowed(make_edit: fn(edit State)) -> Bool {
  var before = State {}
  _ = before.receive_all([at(1, part(1, 1, :released)), at(1, part(1, 9, :released))], 0)
  _ = before.sweep(0)

  var after = copy before, tx = saved_state.fake_tx("", Moment.epoch())
  make_edit(edit after)
  saved_state.run_rules(before, after, edit tx)
  tx.broken_rule is none
}

test "the store refuses to change an accepted part or a published report" {
  expect is_allowed(state => { _ = state.receive_all([at(1, part(1, 2, :released))], 0) })
  expect not is_allowed(state => state.slots.put((session, 1), Slot(part(1, 2, :released))))
  expect not is_allowed(state => state.slots.remove((session, 1)))
  expect not is_allowed(state => state.reports.remove(1))
  expect not is_allowed(state => {
    _ = state.reports.update(1, it => { it.added_up = 0 })
  })
}

test "the store refuses to drop or replace a rival" {
  var slot = Slot(part(1, 1, :released))
  expect not is_allowed(state => state.slots.put((session, 1), slot))
  _ = slot.offer(part(1, 8, :released))
  expect not is_allowed(state => state.slots.put((session, 1), slot))
}

test "the store lets another claim count only by a settlement, which can't renumber or add one" {
  (first, second) = (part(1, 1, :released), part(1, 9, :released))
  var slot = Slot(first)
  _ = slot.offer(second)
  slot.choose(2)
  expect is_allowed(state => state.slots.put((session, 1), slot))

  _ = slot.offer(part(1, 8, :released))
  expect not is_allowed(state => state.slots.put((session, 1), slot))
  slot.choose(3)
  expect not is_allowed(state => state.slots.put((session, 1), slot))

  var renumbered = Slot(second)
  _ = renumbered.offer(first)
  renumbered.choose(each(1, 2))
  expect not is_allowed(state => state.slots.put((session, 1), renumbered))
}

test "the store refuses to skip a report's number, or to take one back" {
  expect is_allowed(state => {
    _ = state.receive_all([at(2, part(1, 2, :released))], 0)
    expect state.sweep(100).size == 1
  })

  expect not is_allowed(state => { state.report_count -= 1 })
  expect not is_allowed(state => { state.report_count += 1 })
  expect not is_allowed(state => {
    state.report_count += 1
    _ = state.receive_all([at(2, part(1, 2, :released))], 0)
    _ = state.sweep(100)
  })
}
