// The shortest walks between the hanging dice.
import ./floor { Direction, Tile }
import ./scene { Scene }

// The steps to each tile that the waiter can reach, with the nearest tiles first.
pub fn walks(scene: Scene) -> Map<Tile, List<Direction>> {
  var found = Map<Tile, List<Direction>>()
  var frontier = Deque<(Tile, List<Direction>)>()
  frontier.push_back((scene.waiter, []))
  while frontier.pop_front() is some((tile, steps)) {
    if found.has(tile) or scene.die_at(tile) is not none { continue }
    for step in Direction.all {
      if tile.toward(step) is some(next) { frontier.push_back((next, steps + [step])) }
    }

    found[tile] = steps
  }

  found
}

// What choosing a tile asks the waiter to do. He walks to a free tile, tips a die that's beside
// him, and walks up to one that isn't. It's none if the dice bar his way.
pub fn moves_for(scene: Scene, chosen: Tile) -> List<Direction>? {
  if Direction.all.first_where(move => scene.waiter.toward(move) == chosen) is some(move) {
    return [move]
  }

  has_die = scene.die_at(chosen) is not none
  for tile, steps in walks(scene) {
    if tile == chosen or (has_die and tile.touches(chosen)) { return steps }
  }

  none
}
