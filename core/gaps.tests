// The proofs only say that no room is handed out twice, which handing out none would satisfy.

test "a gap is used again, a part at a time" {
  var gaps = Gaps.new()
  gaps.add(1000, 300)
  expect gaps.take_room(301) is none
  expect gaps.take_room(100) == 1000 and gaps.take_room(200) == 1100
  expect gaps.take_room(least_gap) is none
}

test "a small gap is forgotten" {
  var gaps = Gaps.new()
  gaps.add(0, least_gap - 1)
  expect gaps.take_room(1) is none
}
