// What an operator sees of the stored data, and their choice among a position's claims.
part of state

// ## Disputes

const disputes_per_page = 100

// `counted` is the number of the claim that counts meanwhile.
pub data Dispute { session: SessionId, position: Position, counted: Int, claims: List<Part> }
pub Dispute is Json

// Returns a page of disputes, from the first or from just after a place, which needn't exist.
pub fn State.disputes(self, after: (SessionId, u32)?) -> List<Dispute> {
  var rows = @slots.all_by(it => it.place)
  if after is some(place) { rows = rows.after(place) }
  rows.limit(disputes_per_page).to_list().map(((key, slot)) => {
    Dispute { session: key.0, position: key.1, counted: slot.counted, claims: slot.claims() }
  })
}

// ## A session as it stands

// `revision` is the latest that was published, or 0, and `usage` is what a report would have now.
pub data Preview { session: SessionId, is_open: Bool, revision: Int, usage: Usage }
pub Preview is Json

pub fn State.preview(self, id: SessionId) -> Preview? {
  claim (result is none) == (@sessions.row(id) is none)
  claim if result is some(shown) {
    shown.session == id
      and shown.is_open != @is_closed(id)
      and is_usage_of(shown.usage, id, @slots)
      and (shown.revision == @revision_count(id) or not @is_valid())
  }

  progress = try @sessions.get(id)
  Preview {
    session: id,
    is_open: progress.status is not :closed,
    revision: progress.latest_report.revision,
    usage: @usage_of(id),
  }
}

pub fn State.record_count(self, id: SessionId) -> Int { @sessions.get(id)?.record_count() else 0 }

// ## Settlements

// It chooses claim number `choice`, of the `claim_count` that the operator saw.
pub data Settlement { session: SessionId, position: u32, choice: u32, claim_count: u32 }

pub table Verdict | line: Str {
  ok              | "ok\n"
  no_such_session | "error no_such_session\n"
  no_overlap      | "error no_overlap\n"
  changed         | "error changed\n"
  no_such_claim   | "error no_such_claim\n"
}

spec fn State.slot_for(self, settlement: Settlement) -> Slot? {
  position = Position.of(settlement.position) else return none
  @slots.row((settlement.session, position))
}

spec fn State.verdict_on(self, settlement: Settlement) -> Verdict {
  claim_count = if @slot_for(settlement) is some(slot) { slot.rivals.size + 1 } else { 0 }
  if @sessions.row(settlement.session) is none { return :no_such_session }
  if claim_count < 2 { return :no_overlap }
  if claim_count != settlement.claim_count { return :changed }
  if 1 <= settlement.choice <= claim_count { :ok } else { :no_such_claim }
}

spec fn State.is_in_force(self, settlement: Settlement) -> Bool {
  @slot_for(settlement) is some(slot) and slot.is_settled and slot.counted == settlement.choice
}

pub fn State.settle(edit self, settlement: Settlement) -> Verdict {
  claim result == (old self).verdict_on(settlement)

  // **The choice.** The claim that had the chosen number is the one that counts.
  claim if result is :ok {
    @is_in_force(settlement)
      and (old self).slot_for(settlement) is some(held)
      and @slot_for(settlement) is some(settled)
      and settled.accepted == held.numbered(settlement.choice)
      and settled.has_claims_of(held)
      and settled.rivals.size == held.rivals.size
  }

  // **No harm.** No record is lost, altered or invented, and nothing else is touched.
  claim every record: Record { @has_saved(record) == (old self).has_saved(record) }
  claim every place: (SessionId, Position) {
    (place.0 == settlement.session and place.1 == settlement.position)
      or identical(@slots.row(place), (old @slots).row(place))
  }

  claim @sessions.differs_only_at(old @sessions, settlement.session)
  claim identical(@reports, old @reports) and @report_count == old @report_count

  // **Reporting.** A new settlement leaves its session open, with the wait and the room that it
  // had. One that's refused or repeated changes nothing.
  claim if result is :ok and not (old self).is_in_force(settlement) {
    (old @sessions).row(settlement.session) is some(earlier)
      and @sessions.row(settlement.session) is some(later)
      and later.status is not :closed
      and later.heard_at == earlier.heard_at
      and later.part_count == earlier.part_count
      and later.rival_count == earlier.rival_count
  } else {
    identical(self, old self)
  }

  // It's then marked to be closed without waiting exactly when its first end is its last position,
  // and none is missing.
  claim if (old self).is_valid() and result is :ok and not (old self).is_in_force(settlement) {
    (@sessions.row(settlement.session)?.status == :ready)
      == runs_to_its_end(@slots, settlement.session)
  }

  claim if (old self).is_valid() { @is_valid() }

  id = settlement.session
  var progress = @sessions.get(id) else return :no_such_session
  position = Position.of(settlement.position) else return :no_overlap
  var slot = @slots.get((id, position)) else return :no_overlap
  if slot.claim_count() < 2 { return :no_overlap }
  if slot.claim_count() != settlement.claim_count { return :changed }
  if not (1 <= settlement.choice <= slot.claim_count()) { return :no_such_claim }
  if slot.is_settled and slot.counted == settlement.choice { return :ok }

  slot.choose(settlement.choice)
  @slots.put((id, position), slot)

  // The session's later slots are only read if it has just lost its first end.
  var first_end = progress.first_end
  if slot.accepted.reason.ends_session() {
    first_end = min(first_end else position, position)
  } else if first_end == position {
    first_end = @next_end(id, position)
  }

  progress.settle(first_end)
  @sessions.put(id, progress)

  // The session has as many parts as it had.
  prove if (old self).is_valid() { @counts_parts() } by {
    count_after_put(old @slots, @slots, (id, position), id, progress.highest_position())
  }

  proof whole_session_has_full_count(progress, id, @slots)
  :ok
}

// Returns the first position after this one that ends the session.
fn State.next_end(self, id: SessionId, after: Position) -> Position? {
  claim if result is some(end) { end > after and ends_at(@slots, id, end) }
  claim every position: Position {
    if position > after and ends_at(@slots, id, position) {
      result is some(end) and end <= position
    }
  }

  later = @slots.all().under(id).after((id, after))

  // The walk has this session's later slots, and no others.
  prove every key: (SessionId, Position) {
    later.rows_left().has(key) == (key.0 == id and key.1 > after and @slots.row(key) is not none)
  } by {
    keys_are_in_position_order(id, after, key.1)
  }

  for row in later {
    invariant every position: Position {
      if position > after and ends_at(@slots, id, position) {
        _rest.rows_left().has((id, position))
      }
    }

    if row.value().accepted.reason.ends_session() { return row.key().1 }
  }

  none
}

// A walk starts after a `Prefix`, which the store compares with its keys. Within a session, that
// comes to comparing positions.
proof fn keys_are_in_position_order(id: SessionId, position: Position, other: Position) {
  claim prefix_of(id, position).follows((id, other)) == (other < position)
  claim prefix_of(id, position).covers((id, other)) == (other == position)
}

// A tuple only becomes a `Prefix` where one is expected, so the claims above need this to make one.
spec fn prefix_of(id: SessionId, position: Position) -> store.Prefix<(SessionId, Position)> {
  (id, position)
}
