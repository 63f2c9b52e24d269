import ./samples { sample_scene, sample_spill }

fn played(budget: Size, moves: [Direction]) -> Freeze {
  var freeze = Freeze(sample_spill(), budget)
  for move in moves { _ = freeze.make(move) }
  freeze
}

test "a step and a turn each cost one moment, and the edge of the floor costs none" {
  expect played(5, [:west, :east, :north]).moments_left() == 3
}

test "nothing moves once the moments are spent" {
  expect played(2, [:east, :north, :north, :south]) == played(2, [:east, :north])
  expect played(0, [:north]).scene == sample_scene()
}

test "rewinding turns the dice back and refunds the moments" {
  var freeze = played(5, [:east, :north, :north])
  freeze.rewind_to(2)
  expect freeze == played(5, [:east, :north])
  freeze.rewind_to(0)
  expect freeze.scene == sample_scene() and freeze.moments_left() == 5
}

test "the dice land as they were left, and only a table that wanted them tips" {
  landing = played(9, [:east, :north, :east, :east]).land()
  expect landing.servings.map(serving => serving.faces) == [[2, 2], [2, 4], [1, 1, 1]]
  expect landing.servings.map(serving => serving.tip()) == [12, 12, 0]
  expect (landing.spent, landing.unused) == (4, 5)
  expect sample_spill().full_tips() == 40
}
