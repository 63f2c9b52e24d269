import ./floor { all_tiles }
import ./samples { sample_scene, scattered_scene }

fn choose(x: Int, y: Int) -> List<Direction>? { moves_for(sample_scene(), Tile { x, y }) }

test "the waiter walks around the dice, by the shortest way" {
  expect choose(0, 1) == []
  expect choose(2, 1) == [:east, :east]
  expect choose(3, 0)?.size == 8
}

test "a die beside the waiter is tipped, and he only walks up to any other" {
  expect choose(0, 0) == [:north]
  expect choose(3, 1) == [:east, :east]
}

test "a tile that the dice shut off can't be reached" { expect choose(4, 4) is none }

test "a walk ends where it should, and bumps no die" {
  scene = sample_scene()
  expect walks(scene).size == all_tiles.size - 8
  for tile, steps in walks(scene) {
    expect scene.after_all(steps) == Scene.arrange(tile, scene.dice)
  }
}

// A slow model, which spreads out from the waiter a ring of free tiles at a time.
fn fewest_moves(scene: Scene, chosen: Tile) -> Int? {
  if scene.waiter.touches(chosen) { return 1 }
  free = all_tiles.filter(tile => scene.dice.all(hanging => hanging.tile != tile))
  goals = free.filter(tile => if free.has(chosen) { tile == chosen } else { tile.touches(chosen) })
  var ring: List<Tile> = [scene.waiter]
  for count in 0..free.size {
    if ring.any(tile => goals.has(tile)) { return count }
    ring = free.filter(tile => ring.any(other => other.touches(tile)))
  }

  none
}

test "in any room, a walk is found if there is one, and is the shortest" (seed: Int) {
  scene = scattered_scene(seed)
  for tile in all_tiles {
    expect moves_for(scene, tile)?.size == fewest_moves(scene, tile)
  }
}
