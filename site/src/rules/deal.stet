// Makes up spills at random, until one takes exactly its course's par.
import random { Rng }
import ./course { Course, clusters_in, shares_in }
import ./die { orientations }
import ./floor { Direction, Tile, all_tiles }
import ./order { Order }
import ./scene { Hanging, Party, Scene, dice_count, replayed }
import ./search
import ./spill { Spill }

// This is at least twice what any evening needs. slow/every_evening.stet deals them all, so run it
// after any change to dealing or to the search.
table max_drafts(course: Course) -> Size {
  :drinks             => 64_000
  :soup               => 2_600
  :fish               => 1_200
  :roast or :salad    => 750
  :cheese or :dessert => 350
}

// The same evening and course always give the same spill.
pub fn deal(evening: Int, course: Course) -> Spill {
  claim terminates
  claim result.tips(result.start) == 0 and can_be_served_in(result, course.par)
  claim wants_different_things(result) and is_in_plain_view(result.start)

  var rng = random.stream(evening, Int(course))
  for _ in 0..max_drafts(course) {
    if draft(edit rng, course) is some(spill) and is_worth_playing(spill, course.par) {
      return spill
    }
  }

  panic("every evening from 1 to 9999 has been dealt within the limit")
}

spec fn can_be_served_in(spill: Spill, par: Size) -> Bool {
  any moves: List<Direction> {
    moves.size == par
      and replayed(spill.start, moves) is some(end)
      and every serving in spill.servings(end) { serving.is_wanted() }
  }
}

// No two tables ask for the same thing, in the words that the player sees.
spec fn wants_different_things(spill: Spill) -> Bool {
  every first in spill.servings(spill.start) {
    every second in spill.servings(spill.start) {
      first.party == second.party
        or first.order.title(first.faces.size) != second.order.title(second.faces.size)
    }
  }
}

// No die hangs straight behind another, where its faces would be covered.
spec fn is_in_plain_view(scene: Scene) -> Bool {
  every back in scene.dice {
    every front in scene.dice { not is_behind(back.tile, front.tile) }
  }
}

spec fn are_in_plain_view(tiles: [Tile]) -> Bool {
  every back in tiles {
    every front in tiles { not is_behind(back, front) }
  }
}

spec fn is_behind(back: Tile, front: Tile) -> Bool {
  front.x == back.x + 1 and front.y == back.y + 1
}

// The tables want different things, none starts with its order, and serving all of them takes just
// `par` moves.
fn is_worth_playing(spill: Spill, par: Size) -> Bool {
  claim if result {
    wants_different_things(spill) and can_be_served_in(spill, par)
  }

  wishes = spill.servings(spill.start).map(serving => serving.order.title(serving.faces.size))
  if wishes[0] == wishes[1] or wishes[0] == wishes[2] or wishes[1] == wishes[2] { return false }
  if spill.tips(spill.start) > 0 { return false }
  moves = search.best_plan(spill, spill.start, par).moves
  moves.size == par
    and spill.start.after_all(moves) is some(end)
    and spill.servings(end).all(serving => serving.is_wanted())
}

fn draft(edit rng: Rng, course: Course) -> Spill? {
  claim if result is some(spill) { is_in_plain_view(spill.start) }

  var tiles = try scatter(edit rng, clusters_in(course))
  var shares = shares_in(course)
  rng.shuffle(edit tiles)
  rng.shuffle(edit shares)

  var dice = List<Hanging>()
  var orders = [Order.odds; 3]
  spec scattered = tiles
  for i, party in Party.all {
    invariant every tile in tiles { scattered.has(tile) }
    invariant every hanging in dice { scattered.has(hanging.tile) }

    orders[i] = try rng.choice(menu(edit rng, course, shares[i]))
    for _ in 0..shares[i] {
      dice.push(Hanging { tile: try tiles.pop(), party, die: try rng.choice(orientations) })
    }
  }

  waiter =
    try rng.choice(all_tiles.filter(tile => dice.all(hanging => not hides(tile, hanging.tile))))
  Spill { start: try Scene.arrange(waiter, dice), orders }
}

// What a table that's waiting for this many dice might ask for.
fn menu(edit rng: Rng, course: Course, dice: Size) -> List<Order> {
  match dice {
    1 => [:total(rng.between(1, 6))]
    2 => [:alike, :total(rng.between(4, 10))]
    3 if course is :drinks | :soup => [:odds, :evens, :run]
    3 => [:run, :alike, :total(rng.between(7, 14))]
    4 => [:two_pairs, :run, :alike, :odds, :evens]
    else => [:full_house, :run]
  }
}

// Tiles for the seven dice, in clusters of these sizes. It's none if they run out of room.
fn scatter(edit rng: Rng, clusters: [Size]) -> List<Tile>? {
  claim if result is some(tiles) { are_in_plain_view(tiles) }

  var placed = List<Tile>()
  for size in clusters + List.filled(dice_count - clusters.sum(), Size(1)) {
    invariant are_in_plain_view(placed)

    var cluster = List<Tile>()
    for _ in 0..size {
      invariant are_in_plain_view(placed + cluster)

      cluster.push(try rng.choice(all_tiles.filter(tile => can_join(tile, cluster, placed))))
    }

    placed.append(cluster)
  }

  placed
}

fn can_join(tile: Tile, cluster: [Tile], others: [Tile]) -> Bool {
  (cluster.is_empty() or cluster.any(member => member.touches(tile)))
    and not cluster.any(member => hides(tile, member))
    and not others.any(other => hides(tile, other) or other.touches(tile))
}

// Whether these are one tile, or one is straight behind the other as the room is drawn. Dice there
// would overlap, and would seem to touch.
fn hides(tile: Tile, other: Tile) -> Bool {
  tile.x - other.x == tile.y - other.y and (tile.x - other.x).abs() <= 1
}
