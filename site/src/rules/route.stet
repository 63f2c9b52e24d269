// The shortest walks between the hanging dice.
import ./floor { Direction, Tile }
import ./scene { Scene, first_then_rest, replayed, turns_in }

// These moves take the waiter to that tile, and every one of them is a step onto a free tile.
pub spec fn is_walk(scene: Scene, steps: [Direction], end: Tile) -> Bool {
  last = steps.last() else return end == scene.waiter
  scene.dice.all(hanging => hanging.tile != end)
    and end.toward(last.opposite()) is some(previous)
    and is_walk(scene, steps[..steps.size - 1], previous)
}

pub proof fn walk_turns_no_die(scene: Scene, steps: [Direction], tile: Tile) {
  about is_walk
  claim if is_walk(scene, steps, tile) {
    replayed(scene, steps) is some(end) and end.waiter == tile and end.dice == scene.dice
  }

  if steps.last() is some(last) and tile.toward(last.opposite()) is some(previous) {
    walk_turns_no_die(scene, steps[..steps.size - 1], previous)
  }
}

// A walk in front of some moves changes neither their turns nor where they end.
pub proof fn walk_then_rest(scene: Scene, steps: [Direction], tile: Tile, rest: [Direction]) {
  claim if is_walk(scene, steps, tile) and replayed(scene, steps) is some(end) {
    replayed(scene, steps + rest) == replayed(end, rest)
      and turns_in(scene, steps + rest) == turns_in(end, rest)
  }

  if steps.last() is some(last) and tile.toward(last.opposite()) is some(previous) {
    earlier = steps[..steps.size - 1]
    walk_then_rest(scene, earlier, previous, [last] + rest)
    if replayed(scene, earlier) is some(before) and before.after(last) is some(end) {
      first_then_rest(before, end, [last] + rest)
    }
  }
}

// The steps to each tile that the waiter can reach, with the nearest tiles first.
pub fn walks(scene: Scene) -> Map<Tile, List<Direction>> {
  claim every tile, steps in result { is_walk(scene, steps, tile) }

  var found = Map<Tile, List<Direction>>()
  var frontier = Deque<(Tile, List<Direction>)>()
  frontier.push_back((scene.waiter, []))
  while frontier.pop_front() is some((tile, steps)) {
    invariant every end, walk in found { is_walk(scene, walk, end) }
    invariant every (end, walk) in frontier {
      scene.die_at(end) is not none or is_walk(scene, walk, end)
    }

    if found.has(tile) or scene.die_at(tile) is not none { continue }
    for step in Direction.all {
      if tile.toward(step) is some(next) { frontier.push_back((next, steps + [step])) }
    }

    found[tile] = steps
  }

  found
}

// What choosing a tile asks the waiter to do. He walks to a free tile, tips a die that's beside
// him, and walks up to one that isn't. It's none if the dice bar his way.
pub fn moves_for(scene: Scene, chosen: Tile) -> List<Direction>? {
  claim if scene.waiter.touches(chosen) {
    result is some([move]) and scene.waiter.toward(move) == chosen
  }

  claim if not scene.waiter.touches(chosen) and result is some(steps) {
    scene.after_all(steps) is some(end)
      and is_walk(scene, steps, end.waiter)
      and end.dice == scene.dice
      and (if scene.die_at(chosen) is none {
        end.waiter == chosen
      } else {
        end.waiter.touches(chosen)
      })
  }

  if Direction.all.first_where(move => scene.waiter.toward(move) == chosen) is some(move) {
    return [move]
  }

  has_die = scene.die_at(chosen) is not none
  for tile, steps in walks(scene) {
    if tile == chosen or (has_die and tile.touches(chosen)) { return steps }
  }

  none
}
