test "a push brings up the face that was toward the pusher" {
  expect Direction.all.map(direction => Die().tipped(direction).top) == [2, 4, 5, 3]
}

test "a turn leaves the two faces on its axle where they were" {
  expect Die().tipped(:north).east == 3
  expect Die().tipped(:east).south == 2
}

test "a die can lie in four ways with each face up" {
  face = each(1..=6)
  expect orientations.size == 24
  expect orientations.count(die => die.top == face) == 4
}
