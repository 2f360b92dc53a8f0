import ./samples { part }

test "claims keep their numbers, whichever are chosen and whenever a rival comes" {
  (first, second) = (each(1..4), each(1..5))
  parts = List.filled_by(4, bytes => part(1, bytes, :time_limit))
  var slot = Slot(parts[0])
  for rival in parts[1..3] { expect slot.offer(rival) == :new_rival }

  slot.choose(first)
  expect slot.offer(parts[first - 1]) == :duplicate
  expect slot.offer(parts[first % 3]) == :known_rival
  expect slot.is_settled

  expect slot.offer(parts[3]) == :new_rival
  expect not slot.is_settled and slot.accepted == parts[first - 1]

  slot.choose(second)
  expect slot.claims() == parts and slot.counted == second
  expect slot.accepted == parts[second - 1]
  expect slot.rivals == parts.filter(it => it != slot.accepted)
}
