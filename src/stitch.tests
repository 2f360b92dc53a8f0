import ./samples { part }

fn piece(position: Position, gateway: u32, reason: Reason, boot: u32 = 1) -> Piece {
  Piece { position, accepted: part(gateway, position, reason, boot) }
}

fn gaps_of(pieces: [Piece]) -> List<Text> {
  stitch(pieces).gaps.map(gap => "{gap.kind.name} {gap.after else 0}-{gap.before else 0}")
}

// Each portion's gateway, first and last positions, and bytes up.
fn portions_of(pieces: [Piece]) -> List<Text> {
  stitch(pieces).portions.map(it => "{it.from.gateway}: {it.first}-{it.last} {it.up}")
}

test "a session is joined through its handovers, even back to where it began" {
  pieces = [
    piece(1, 1, :time_limit),
    piece(2, 1, :handover(2)),
    piece(3, 2, :volume_limit),
    piece(4, 2, :handover(1)),
    piece(5, 1, :dropped, boot: 2),
  ]
  usage = stitch(pieces)
  expect usage.is_complete and usage.up == 15 and usage.down == 150
  expect portions_of(pieces) == ["1: 1-2 3", "2: 3-4 7", "1: 5-5 5"]
  expect usage.portions.map(it => it.reason) == [:handover(2), :handover(1), :dropped]
}

test "one record can be a whole session" { expect stitch([piece(1, 1, :released)]).is_complete }

test "missing records are named, and split a portion" {
  pieces = [piece(3, 1, :time_limit), piece(4, 1, :time_limit), piece(7, 1, :handover(2))]
  expect gaps_of(pieces) == ["beginning 0-3", "records 4-7", "end 7-0"]
  expect portions_of(pieces) == ["1: 3-4 7", "1: 7-7 7"]
}

test "consecutive records that don't join up leave a gap" {
  expect gaps_of([piece(1, 1, :handover(2)), piece(2, 3, :released)]) == ["handover 1-2"]
  expect gaps_of([piece(1, 1, :handover(2)), piece(2, 1, :released)]) == ["handover 1-2"]
  expect gaps_of([piece(1, 1, :time_limit), piece(2, 2, :released)]) == ["handover 1-2"]
  expect gaps_of([piece(1, 1, :time_limit), piece(2, 1, :released, boot: 2)]) == ["restart 1-2"]
  expect gaps_of([piece(1, 1, :released), piece(2, 1, :released)]) == ["past_end 1-2"]
}

test "a gateway that hands over to itself can't hide its restart" {
  expect gaps_of([piece(1, 1, :handover(1)), piece(2, 1, :released)]).is_empty()
  expect gaps_of([piece(1, 1, :handover(1)), piece(2, 1, :released, boot: 2)]) == ["restart 1-2"]
}

test "a rival is listed but isn't counted, and doesn't make a gap" {
  disputed = Piece { ..piece(2, 2, :released), rivals: [part(1, 99, :time_limit)] }
  usage = stitch([piece(1, 1, :handover(2)), disputed])
  expect usage.is_complete and usage.up == 3 and usage.overlaps == [disputed]
}

test "the largest session's total fits" {
  most = Part { ..part(1, 0, :time_limit), up: record.max_bytes_per_record }
  pieces = List.filled_by(max_records_per_session, i => Piece { position: i + 1, accepted: most })
  expect stitch(pieces).up == 1_000_000_000_000_000_000
}
