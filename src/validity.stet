// How the tables agree with each other. It's true of a new store, and `State.rules` has every
// change prove that it stays true. None of this runs.
part of state

spec fn State.is_valid(self) -> Bool {
  @numbers_reports() and @adds_up() and @leaves_nothing_unreported() and @counts_parts()
}

pub proof fn new_state_is_valid() { claim State {}.is_valid() }

// ## Numbers

// There's a report for each number from 1 to `report_count`, and for no other.
pub spec fn State.numbers_reports(self) -> Bool {
  @report_count >= 0 and every number: Int {
    (@reports.row(number) is not none) == (1 <= number <= @report_count)
      and (@report_sizes.row(number) is not none) == (1 <= number <= @report_count)
  }
}

// ## Added bytes

// Whether this is the last report of its session.
spec fn State.is_latest(self, number: Int, id: SessionId) -> Bool {
  every later: Int { later <= number or @reports.row(later)?.session != id }
}

spec fn State.revision_count(self, id: SessionId) -> Int {
  @reports.sum(report => if report.session == id { 1 } else { 0 })
}

spec fn State.total_added_up(self, id: SessionId) -> Int {
  @reports.sum(report => if report.session == id { report.added_up } else { 0 })
}

spec fn State.total_added_down(self, id: SessionId) -> Int {
  @reports.sum(report => if report.session == id { report.added_down } else { 0 })
}

spec fn State.reported(self, id: SessionId) -> Reported {
  @sessions.row(id)?.latest_report else Reported { revision: 0, up: 0, down: 0 }
}

spec fn State.remembers_totals(self, id: SessionId) -> Bool {
  @reported(id).revision == @revision_count(id)
    and @reported(id).up == @total_added_up(id)
    and @reported(id).down == @total_added_down(id)
}

spec fn State.remembers_latest(self, number: Int) -> Bool {
  report = @reports.row(number) else return true
  reported = @reported(report.session)
  not @is_latest(number, report.session)
    or (reported.revision == report.revision
      and reported.up == report.usage.up
      and reported.down == report.usage.down)
}

// What a session remembers having reported is both its latest report and the sum of them all.
spec fn State.adds_up(self) -> Bool {
  (every id: SessionId { @remembers_totals(id) })
    and every number: Int { @remembers_latest(number) }
}

// A reader who adds up a session's reports gets the same bytes as one who keeps just the latest.
pub proof fn added_bytes_make_the_latest_usage(state: State, number: Int) {
  require state.is_valid()

  claim if state.reports.row(number) is some(report) and state.is_latest(number, report.session) {
    state.total_added_up(report.session) == report.usage.up
      and state.total_added_down(report.session) == report.usage.down
      and state.revision_count(report.session) == report.revision
  }
}

// ## Nothing is left unreported

spec fn State.tracks_saved_sessions(self) -> Bool {
  every place: (SessionId, Position) {
    @slots.row(place) is none or @sessions.row(place.0) is not none
  }
}

spec fn State.is_closed(self, id: SessionId) -> Bool { @sessions.row(id)?.status == :closed }

spec fn State.is_current_if_closed(self, number: Int) -> Bool {
  report = @reports.row(number) else return true
  id = report.session
  not (@is_closed(id) and @is_latest(number, id)) or is_usage_of(report.usage, id, @slots)
}

// A saved record's session is either still open, or has a latest report that accounts for all of
// its records.
spec fn State.leaves_nothing_unreported(self) -> Bool {
  @tracks_saved_sessions()
    and (every id: SessionId {
      @reported(id).revision >= if @is_closed(id) { 1 } else { 0 }
    })
    and every number: Int { @is_current_if_closed(number) }
}

// A record of one session doesn't put another's report out of date.
proof fn usage_ignores_other_sessions(usage: Usage, id: SessionId, before: Slots, after: Slots) {
  about is_usage_of(usage, id, before), is_usage_of(usage, id, after)
  claim if is_usage_of(usage, id, before) and every position: Position {
    identical(after.row((id, position)), before.row((id, position)))
  } {
    is_usage_of(usage, id, after)
  }
}

// ## Ready sessions

spec fn has_part(slots: Slots, id: SessionId, number: Int) -> Bool {
  Position.of(number) is some(position) and slots.row((id, position)) is not none
}

// How many of a session's positions up to `last` have a part.
spec fn parts_through(slots: Slots, id: SessionId, last: Int) -> Int {
  claim 0 <= result <= max(last, 0)

  if last <= 0 { return 0 }
  parts_through(slots, id, last - 1) + if has_part(slots, id, last) { 1 } else { 0 }
}

spec fn ends_at(slots: Slots, id: SessionId, position: Position) -> Bool {
  slots.row((id, position)) is some(slot) and slot.accepted.reason is :released | :dropped
}

// Whether this is the lowest position that ends the session, or none because no position does.
spec fn is_first_end(slots: Slots, id: SessionId, first: Position?) -> Bool {
  (if first is some(end) { ends_at(slots, id, end) } else { true }) and every position: Position {
    if ends_at(slots, id, position) { first is some(end) and end <= position }
  }
}

// Whether the session needn't wait, because it has every position up to its first end and none
// after.
spec fn runs_to_its_end(slots: Slots, id: SessionId) -> Bool {
  opaque
  any end: Position {
    is_first_end(slots, id, end)
      and every position: Position { (slots.row((id, position)) is not none) == (position <= end) }
  }
}

// Whether a session's progress is true to its saved parts.
spec fn describes(progress: Progress, id: SessionId, slots: Slots) -> Bool {
  opaque

  last = progress.highest_position()
  progress.part_count == parts_through(slots, id, last)
    and (every position: Position { position <= last or slots.row((id, position)) is none })
    and has_part(slots, id, last)
    and is_first_end(slots, id, progress.first_end)
    and (progress.status is not :ready
      or (progress.part_count == last and progress.first_end is some(end) and end == last))
}

spec fn State.counts_parts(self) -> Bool {
  every id: SessionId {
    if @sessions.row(id) is some(progress) { describes(progress, id, @slots) }
  }
}

proof fn count_after_put(
  before: Slots,
  after: Slots,
  place: (SessionId, Position),
  id: SessionId,
  last: Int,
) {
  require after.differs_only_at(before, place), after.row(place) is not none

  spec is_added = id == place.0 and place.1 <= last and before.row(place) is none
  claim parts_through(after, id, last)
    == parts_through(before, id, last) + if is_added { 1 } else { 0 }

  if last > 0 { count_after_put(before, after, place, id, last - 1) }
}

proof fn count_past_the_last(slots: Slots, id: SessionId, last: Int, further: Int) {
  decreases further - last
  require last <= further
  require every position: Position { position <= last or slots.row((id, position)) is none }

  claim parts_through(slots, id, further) == parts_through(slots, id, last)

  if further > last { count_past_the_last(slots, id, last, further - 1) }
}

proof fn full_count_has_no_hole(slots: Slots, id: SessionId, last: Int) {
  require parts_through(slots, id, last) == last

  claim every number in 1..=last { has_part(slots, id, number) }

  if last > 0 { full_count_has_no_hole(slots, id, last - 1) }
}

proof fn ready_session_runs_to_its_end(progress: Progress, id: SessionId, slots: Slots) {
  about describes(progress, id, slots), runs_to_its_end(slots, id)
  claim if describes(progress, id, slots) and progress.status is :ready {
    runs_to_its_end(slots, id)
  }

  if describes(progress, id, slots)
      and progress.status is :ready
      and progress.first_end is some(end) {
    full_count_has_no_hole(slots, id, end)
  }
}

proof fn no_hole_makes_full_count(slots: Slots, id: SessionId, last: Int) {
  claim if 0 <= last <= 0xffff_ffff
      and every position: Position { position > last or slots.row((id, position)) is not none } {
    parts_through(slots, id, last) == last
  }

  if last > 0 { no_hole_makes_full_count(slots, id, last - 1) }
}

proof fn whole_session_has_full_count(progress: Progress, id: SessionId, slots: Slots) {
  spec last = progress.highest_position()
  claim if describes(progress, id, slots) {
    (progress.part_count == last and progress.first_end is some(first) and first == last)
      == runs_to_its_end(slots, id)
  }

  // A session with no hole has a full count, and one with a full count has no hole.
  no_hole_makes_full_count(slots, id, last)
  if describes(progress, id, slots)
      and progress.part_count == last
      and progress.first_end is some(end)
      and end == last {
    full_count_has_no_hole(slots, id, end)
  }
}
