// Joins a session's parts, and says what's missing from them and what's claimed twice.
import json { Json }
import ./record { max_records_per_session, Node, Part, Position, Reason }

// The part that was accepted for a position, and any others that were claimed for it.
pub data Piece {
  position: Position,
  accepted: Part,
  rivals: List<Part> = [],
  is_settled: Bool = false,
}

// `"settled":false` mustn't be written, or reports from before there were settlements would change.
pub Piece is Json {
  is_settled as "settled"
  omits_defaults = true
}

// An unbroken run of records from one gateway.
pub data Portion { from: Node, first: Position, last: Position, up: Int, down: Int, reason: Reason }
pub Portion is Json

pub type GapKind =
  | beginning  // The first records are missing.
  | records    // Some in the middle are.
  | handover   // The next record isn't from the gateway that this one said would carry on.
  | restart    // The gateway restarted between the two, so it may have lost some usage.
  | past_end   // This record ends the session, but there's another after it.
  | end        // The last record doesn't end the session.

// A gap lies between two accepted records, or on one side of the first or the last.
pub data Gap { kind: GapKind, after: Position?, before: Position? }
pub Gap is Json { writes_null = true }

pub data Usage {
  is_complete: Bool,
  up: Int,
  down: Int,
  portions: List<Portion>,
  gaps: List<Gap>,
  overlaps: List<Piece>,
}

pub fn Usage.item_count(self) -> Int {
  @portions.size + @gaps.size + @overlaps.sum(overlap => 1 + overlap.rivals.size)
}

// ## What the claims mean

// The next record is from the same run of the same gateway, or from another gateway that was handed
// over to.
spec fn leads_to(earlier: Piece, later: Piece) -> Bool {
  (from, next) = (earlier.accepted.from, later.accepted.from)
  later.position == earlier.position + 1 and match earlier.accepted.reason {
    :time_limit | :volume_limit => next == from
    :handover(to) => if to == from.gateway { next == from } else { next.gateway == to }
    :released | :dropped => false
  }
}

spec fn is_whole(pieces: [Piece]) -> Bool {
  pieces.size > 0
    and pieces[0].position == 1
    and pieces[pieces.size - 1].accepted.reason is :released | :dropped
    and every i in 1..pieces.size { leads_to(pieces[i - 1], pieces[i]) }
}

// Whether something is missing just before `pieces[i]`, or after the last one if i is their number.
spec fn is_broken_at(pieces: [Piece], i: Int) -> Bool {
  if i < 0 or i > pieces.size or pieces.size == 0 { return false }
  if i == 0 { return pieces[0].position > 1 }
  if i == pieces.size {
    return pieces[i - 1].accepted.reason is not (:released | :dropped)
  }

  not leads_to(pieces[i - 1], pieces[i])
}

spec fn lies_at(gap: Gap, pieces: [Piece], i: Int) -> Bool {
  gap.after == pieces.get(i - 1)?.position and gap.before == pieces.get(i)?.position
}

spec fn lists_gaps(gaps: [Gap], pieces: [Piece]) -> Bool {
  (every i in 0..=pieces.size {
    if is_broken_at(pieces, i) {
      any gap in gaps { lies_at(gap, pieces, i) }
    }
  })
    and every gap in gaps {
      any i in 0..=pieces.size { is_broken_at(pieces, i) and lies_at(gap, pieces, i) }
    }
}

// All that a reader relies on in the usage of a session that has these pieces.
pub spec fn Usage.accounts_for(self, pieces: [Piece]) -> Bool {
  opaque

  // **Bytes.** A session's bytes are the sum of its accepted parts, and so are its portions' bytes.
  adds_up = @up == pieces.sum(piece => piece.accepted.up)
    and @down == pieces.sum(piece => piece.accepted.down)
    and @portions.sum(portion => portion.up) == @up
    and @portions.sum(portion => portion.down) == @down

  // **Completeness.** It's complete exactly when it has a beginning, an end and no gaps.
  has_right_verdict = @is_complete == is_whole(pieces) and @is_complete == @gaps.is_empty()

  // **Gaps.** Each place where something is missing is listed, and no other place is.
  names_gaps = lists_gaps(@gaps, pieces)

  // **Overlaps.** It lists each position that has a rival, and no others.
  names_overlaps = (every piece in pieces { @overlaps.has(piece) == (piece.rivals.size > 0) })
    and every overlap in @overlaps { pieces.has(overlap) }

  adds_up and has_right_verdict and names_gaps and names_overlaps
}

// ## Stitching

pub fn stitch(pieces: [Piece]) -> Usage {
  require 0 < pieces.size <= max_records_per_session
  require every i in 1..pieces.size { pieces[i - 1].position < pieces[i].position }

  claim result.accounts_for(pieces)

  // Nobody is told that a session is complete while a record is absent, or after it has ended
  // early.
  claim if result.is_complete {
    every i in 0..pieces.size { pieces[i].position == i + 1 }
  }

  claim if result.is_complete {
    every i in 0..pieces.size - 1 { pieces[i].accepted.reason is not (:released | :dropped) }
  }

  // Nor if a gateway restarted while it had the session, whatever its records give as reasons.
  claim if result.is_complete {
    every i in 1..pieces.size {
      (from, next) = (pieces[i - 1].accepted.from, pieces[i].accepted.from)
      next.gateway != from.gateway or next.boot == from.boot
    }
  }

  gaps = find_gaps(pieces)
  Usage {
    is_complete: gaps.is_empty(),
    up: pieces.sum(piece => piece.accepted.up),
    down: pieces.sum(piece => piece.accepted.down),
    portions: join_portions(pieces),
    gaps,
    overlaps: pieces.filter(piece => not piece.rivals.is_empty()),
  }
}

fn find_gaps(pieces: [Piece]) -> List<Gap> {
  require pieces.size > 0

  claim result.is_empty() == is_whole(pieces)
  claim lists_gaps(result, pieces)

  var gaps = List<Gap>()
  for i in 0..pieces.size + 1 {
    if gap_at(pieces, i) is some(gap) { gaps.push(gap) }
  }

  gaps
}

// Returns the gap just before `pieces[i]`, or after the last piece if i is their number.
fn gap_at(pieces: [Piece], i: Int) -> Gap? {
  require pieces.size > 0, 0 <= i <= pieces.size

  claim (result is not none) == is_broken_at(pieces, i)
  claim if result is some(gap) { lies_at(gap, pieces, i) }

  kind: GapKind? = if i == 0 {
    if pieces[0].position == 1 { none } else { :beginning }
  } else if i == pieces.size {
    if pieces[i - 1].accepted.reason.ends_session() { none } else { :end }
  } else {
    gap_between(pieces[i - 1], pieces[i])
  }

  Gap { kind: try kind, after: pieces.get(i - 1)?.position, before: pieces.get(i)?.position }
}

fn gap_between(earlier: Piece, later: Piece) -> GapKind? {
  claim (result is none) == leads_to(earlier, later)

  if later.position != earlier.position + 1 { return :records }
  (from, next) = (earlier.accepted.from, later.accepted.from)
  expected_gateway = match earlier.accepted.reason {
    :released | :dropped => return :past_end
    :handover(to) => to
    :time_limit | :volume_limit => from.gateway
  }

  if next.gateway != expected_gateway { return :handover }
  if next.gateway == from.gateway and next.boot != from.boot { :restart } else { none }
}

fn join_portions(pieces: [Piece]) -> List<Portion> {
  claim result.sum(portion => portion.up) == pieces.sum(piece => piece.accepted.up)
  claim result.sum(portion => portion.down) == pieces.sum(piece => piece.accepted.down)

  var portions = List<Portion>()
  for i, piece in pieces {
    Part { from, up, down, reason } = piece.accepted
    var portion = Portion { from, first: piece.position, last: piece.position, up, down, reason }
    if i > 0 and shares_portion(pieces[i - 1], piece) {
      so_far = portions.pop() else panic("the earlier piece is in a portion")
      portion.first = so_far.first
      portion.up += so_far.up
      portion.down += so_far.down
    }

    portions.push(portion)
  }

  portions
}

fn shares_portion(earlier: Piece, later: Piece) -> Bool {
  earlier.accepted.reason is not :handover(_) and gap_between(earlier, later) is none
}
