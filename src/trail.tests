fn trail_of(directions: [Direction]) -> Trail {
  var trail = Trail()
  for direction in directions { trail.record(direction) }
  trail
}

test "a charge survives a roll between its diagonals" {
  trail = trail_of([:neutral, :up_back, :back, :down_back, :down_back])
  expect trail.charge(:back, 4) == 4
  expect trail.charge(:down, 4) == 2
  expect trail.charge(:down_back, 4) == 2
  expect trail.charge(:up, 4) == 0
}

test "one frame away starts a charge again" {
  expect trail_of([:back, :back, :down, :back]).charge(:back, 3) == 1
}

test "a charge outlasts the frames that are remembered" {
  var trail = trail_of(List.filled(100, Direction.back))
  trail.forget_before(99)
  expect trail.start == 99 and trail.direction(99) == :back
  expect trail.charge(:back, 99) == 100
}

test "a freeze can be longer than the trail" {
  var trail = Trail()
  for frame in 0..100 { trail.record(:neutral, is_frozen: 10 <= frame < 98) }
  trail.forget_before(95)
  expect trail.is_one_freeze(10, 97) and trail.is_one_freeze(97, 10)
  expect not trail.is_one_freeze(9, 97) and not trail.is_one_freeze(10, 98)
}
