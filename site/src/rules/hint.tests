import ./course { Course }
import ./deal { deal }
import ./order { Order }
import ./samples { sample_scene, sample_spill, scattered_scene, spelled }
import ./spill { Spill }

test "a hint does as much as the budget allows" {
  expect suggest(Freeze(sample_spill(), 0)).as_hint() is none
  expect suggest(Freeze(sample_spill(), 2)).as_hint() == Hint { moves: [:north], served: 1 }

  // The jade table is further off than the ruby one, and tips more.
  expect suggest(Freeze(sample_spill(), 3)).as_hint()
    == Hint { moves: [:east, :south, :south], served: 1 }
  expect suggest(Freeze(sample_spill(), 4)).as_hint()
    == Hint { moves: [:north, :east, :south, :south], served: 2 }
  expect suggest(Freeze(sample_spill(), 500)).as_hint()?.served == 3
}

test "a hint counts the moments that were already spent" {
  var freeze = Freeze(sample_spill(), 5)
  expect freeze.make(:south) and freeze.make(:north)
  expect suggest(freeze).as_hint()?.served == 1
}

test "there's no hint once every table is served" {
  var freeze = Freeze(sample_spill(), 20)
  hint = suggest(freeze).as_hint() else panic("no hint")
  for move in hint.moves { expect freeze.make(move) }
  expect freeze.spill.tips(freeze.scene) == 40
  expect suggest(freeze).as_hint() is none
}

// A slow model of the search, which tries every sequence of moves on real scenes.
fn most_tips(spill: Spill, scene: Scene, limit: Int) -> Int {
  var most = spill.tips(scene)
  if limit == 0 { return most }
  for move in Direction.all {
    if scene.after(move) is some(next) { most = max(most, most_tips(spill, next, limit - 1)) }
  }

  most
}

type SmallBudget = Int where 0 <= it <= 6

fn expect_the_best_hint(spill: Spill, left: SmallBudget) {
  most = most_tips(spill, spill.start, left)
  if suggest(Freeze(spill, left)).as_hint() is some(hint) {
    expect spill.start.after_all(hint.moves).map(end => spill.tips(end)) == most
    expect most_tips(spill, spill.start, hint.moves.size - 1) < most
  } else {
    expect spill.tips(spill.start) == most
  }
}

test "a hint earns the most that any moves could, in the fewest" (
  orders: [Order; 3],
  wander: List<Direction>,
  left: SmallBudget,
) {
  var start = sample_scene()
  for move in wander { start = start.after(move) else continue }
  expect_the_best_hint(Spill { start, orders }, left)
}

test "a hint is the best wherever the dice hang" (seed: Int, left: SmallBudget) {
  start = scattered_scene(seed)
  expect_the_best_hint(Spill { start, orders: [:alike, :total(9), :run] }, left)
}

test "a hint is the best in each course, whose tables wait for one to five dice" {
  expect_the_best_hint(deal(each(1..=3), each(Course.all)), 6)
}

// How many different scenes these many moves, or fewer, can lead to.
fn scenes_within(start: Scene, limit: Size) -> Size {
  var scenes = Set.of([start])
  for _ in 0..limit {
    for scene in copy scenes {
      for next in Direction.all.filter_map(move => scene.after(move)) { scenes.add(next) }
    }
  }

  scenes.size
}

type FewPositions = Int where 1 <= it <= 300

const drinks = deal(1, :drinks)

test "a plan is the best there is, unless the search says that it stopped at its limit" (
  seed: Int,
  left: SmallBudget,
  positions: FewPositions,
) {
  for spill in [drinks, Spill { start: scattered_scene(seed), orders: [:alike, :total(9), :run] }] {
    plan = search.best_plan(spill, spill.start, left, positions: positions)
    tips = spill.tips(spill.start.after_all(plan.moves) else panic("the plan leaves the floor"))
    if plan.is_cut_short {
      expect tips < spill.full_tips() and scenes_within(spill.start, left) >= positions
    } else {
      expect tips == most_tips(spill, spill.start, left)
    }
  }
}

// What becomes of a hint in the sample room, after these moves.
fn rerouted(hinted: Str, made: Str) -> Hint? {
  now = sample_scene().after_all(spelled(made)) else panic("these moves leave the floor")
  Hint { moves: spelled(hinted), served: 2, is_cut_short: true }.rerouted(sample_scene(), now)
}

test "a rerouted hint walks to its next turn, and is otherwise as it was" {
  (hinted, made, expected) = each(
    ("ness", "e", "wness"),
    ("ness", "se", "nwness"),
    ("essnn", "s", "esnn"),
    ("essnn", "se", "snn"),
    ("essnn", "sn", "essnn"),
    ("essnn", "sssee", "nnwsnn"),
  )
  expect rerouted(hinted, made) == Hint { moves: spelled(expected), served: 2, is_cut_short: true }
}

test "a hint isn't rerouted if a die has turned, or if it turns none" {
  expect rerouted("ess", "n") is none and rerouted("es", "s") is none
}
