import ./samples { sample_scene }

fn tops_after(moves: [Direction]) -> List<Face>? {
  (try sample_scene().after_all(moves)).dice.map(hanging => hanging.die.top)
}

test "a step moves the waiter and turns nothing" {
  expect sample_scene().after(:south)?.waiter == Tile { x: 0, y: 2 }
  expect tops_after([:south]) == [1, 1, 1, 1, 1, 1, 1]
}

test "the waiter can't leave the floor" {
  expect sample_scene().after(:west) is none
  expect tops_after([:south, :west, :north]) is none
}

test "pushing the end of a row turns its neighbor, and goes no further" {
  expect tops_after([:north]) == [2, 2, 1, 1, 1, 1, 1]
  expect sample_scene().after(:north)?.waiter == Tile { x: 0, y: 1 }
}

test "pushing the middle of a row turns all three" {
  expect tops_after([:east, :north]) == [2, 2, 2, 1, 1, 1, 1]
}

test "a die on a diagonal isn't touching" {
  expect tops_after([:east, :east, :east]) == [1, 1, 1, 4, 1, 1, 1]
}

test "each table gets its own dice" {
  scene = sample_scene().after_all([:east, :north, :east, :east]) else panic("off the floor")
  expect Party.all.map(party => scene.tops(party)) == [[2, 2], [2, 4], [1, 1, 1]]
}

test "a scene needs seven dice, and a tile for each and for the waiter" {
  dice = sample_scene().dice
  free = Tile { x: 2, y: 2 }
  expect Scene.arrange(free, dice) is not none
  expect Scene.arrange(free, dice[1..]) is none
  expect Scene.arrange(free, dice[1..] + [dice[1]]) is none
  expect Scene.arrange(dice[3].tile, dice) is none
}

test "each pair that touches is listed once" {
  expect sample_scene().contacts().map(((first, second)) => (first.x, second.x)) == [(0, 1), (1, 2)]
}

test "each move has the scene that it's made from, until one leaves the floor" {
  start = sample_scene()
  stepped = start.after(:east) else panic("that tile is free")
  expect start.along([]).is_empty()
  expect start.along([:east, :north]) == [(start, :east), (stepped, :north)]
  expect start.along([:east, :west, :west, :east]).map(leg => leg.0) == [start, stepped, start]
}
