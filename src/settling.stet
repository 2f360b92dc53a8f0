// What an operator sees of the stored data, and their choice among a position's claims.
part of state

// ## Disputes

const disputes_per_page = 100

// `counted` is the number of the claim that counts meanwhile.
pub data Dispute { session: SessionId, position: Position, counted: Int, claims: List<Part> }
pub Dispute is Json

// Returns a page of disputes, from the first or from just after a place, which needn't exist.
pub fn State.disputes(self, after: (SessionId, u32)?) -> List<Dispute> {
  var rows = @slots.all_by(it => it.place)
  if after is some(place) { rows = rows.after(place) }
  rows.limit(disputes_per_page).to_list().map(((key, slot)) => {
    Dispute { session: key.0, position: key.1, counted: slot.counted, claims: slot.claims() }
  })
}

// ## A session as it stands

// `revision` is the latest that was published, or 0, and `usage` is what a report would have now.
pub data Preview { session: SessionId, is_open: Bool, revision: Int, usage: Usage }
pub Preview is Json

pub fn State.preview(self, id: SessionId) -> Preview? {
  claim (result is none) == (@sessions.row(id) is none)
  claim if result is some(shown) {
    shown.session == id
      and shown.is_open != @is_closed(id)
      and is_usage_of(shown.usage, id, @slots)
      and (shown.revision == @revision_count(id) or not @is_valid())
  }

  progress = try @sessions.get(id)
  Preview {
    session: id,
    is_open: progress.status is not :closed,
    revision: progress.latest_report.revision,
    usage: @usage_of(id),
  }
}

pub fn State.record_count(self, id: SessionId) -> Int { @sessions.get(id)?.record_count() else 0 }

// ## Settlements

// It chooses claim number `choice`, of the `claim_count` that the operator saw.
pub data Settlement { session: SessionId, position: u32, choice: u32, claim_count: u32 }

pub table Verdict | line: Str {
  ok              | "ok\n"
  no_such_session | "error no_such_session\n"
  no_overlap      | "error no_overlap\n"
  changed         | "error changed\n"
  no_such_claim   | "error no_such_claim\n"
}

pub fn State.settle(edit self, settlement: Settlement) -> Verdict {
  id = settlement.session
  var progress = @sessions.get(id) else return :no_such_session
  position = Position.of(settlement.position) else return :no_overlap
  var slot = @slots.get((id, position)) else return :no_overlap
  if slot.claim_count() < 2 { return :no_overlap }
  if slot.claim_count() != settlement.claim_count { return :changed }
  if not (1 <= settlement.choice <= slot.claim_count()) { return :no_such_claim }
  if slot.is_settled and slot.counted == settlement.choice { return :ok }

  slot.choose(settlement.choice)
  @slots.put((id, position), slot)

  // The session's other slots are only read if it has just lost its first end.
  var first_end = progress.first_end
  if slot.accepted.reason.ends_session() {
    first_end = min(first_end else position, position)
  } else if first_end == position {
    first_end = @first_end_of(id)
  }

  progress.settle(first_end)
  @sessions.put(id, progress)
  :ok
}

fn State.first_end_of(self, id: SessionId) -> Position? {
  for row in @slots.all().under(id) {
    if row.value().accepted.reason.ends_session() { return row.key().1 }
  }

  none
}
