// A session's usage as its saved slots now stand, for a report or for an operator.
part of state

// Whether these are all of the session's saved slots, in order and each once, and no other's.
spec fn are_pieces_of(pieces: [Piece], id: SessionId, slots: Slots) -> Bool {
  is_in_order = every i in 1..pieces.size { pieces[i - 1].position < pieces[i].position }
  are_saved = every piece in pieces {
    slots.row((id, piece.position)) is some(slot)
      and slot.accepted == piece.accepted
      and slot.rivals == piece.rivals
      and slot.is_settled == piece.is_settled
  }

  has_all = every position: Position {
    if slots.row((id, position)) is not none {
      any piece in pieces { piece.position == position }
    }
  }

  is_in_order and are_saved and has_all
}

spec fn is_usage_of(usage: Usage, id: SessionId, slots: Slots) -> Bool {
  opaque
  any pieces: List<Piece> {
    are_pieces_of(pieces, id, slots) and usage.accounts_for(pieces)
  }
}

fn State.usage_of(self, id: SessionId) -> Usage {
  claim is_usage_of(result, id, @slots)

  stitch.stitch(@pieces_of(id))
}

fn State.pieces_of(self, id: SessionId) -> List<Piece> {
  claim are_pieces_of(result, id, @slots)

  rows = @slots.all().under(id).to_list()

  // The rows are this session's alone, are in order, and leave none of its slots out.
  prove every row in rows { row.0.0 == id }
  prove every row in rows { identical(@slots.row(row.0), some(row.1)) }
  prove every i in 1..rows.size { rows[i - 1].0 < rows[i].0 }
  prove every i in 1..rows.size { rows[i - 1].0.1 < rows[i].0.1 }
  prove every position: Position {
    if @slots.row((id, position)) is not none {
      any row in rows { row.0 == (id, position) }
    }
  }

  rows.map(((key, slot)) => Piece {
    position: key.1,
    accepted: slot.accepted,
    rivals: slot.rivals,
    is_settled: slot.is_settled,
  })
}
