// The search proposes a hint, and the rules decide whether it may be shown.
import json { Json }
import ./floor { Direction }
import ./freeze { Freeze }
import ./route { moves_for, walk_then_rest }
import ./scene { Scene, first_then_rest, replayed, turns_in }
import ./search { Plan }
import ./stakes { Stakes }

// `served` is the number of tables that have their orders once the moves are made. If the search
// was cut short, there may be a better plan.
pub data Hint { moves: List<Direction>, served: Size, is_cut_short: Bool = false }
pub Hint is Json

pub type Advice = hint(Hint) | nothing_better(is_cut_short: Bool)

pub fn Advice.as_hint(self) -> Hint? {
  if self is :hint(hint) { hint } else { none }
}

// The hint fits the moments that are left, stays on the floor, and serves as many tables as it
// says.
pub spec fn Hint.is_true_of(self, freeze: Freeze) -> Bool {
  1 <= @moves.size <= freeze.budget - freeze.moves.size
    and freeze.scene.after_all(@moves) is some(end)
    and @served == freeze.spill.servings(end).count(serving => serving.is_wanted())
}

// The hint would be true, if only there were enough moments left for it.
pub spec fn Hint.is_too_long_for(self, freeze: Freeze) -> Bool {
  @moves.size > freeze.budget - freeze.moves.size
    and freeze.scene.after_all(@moves) is some(end)
    and @served == freeze.spill.servings(end).count(serving => serving.is_wanted())
}

pub fn suggest(freeze: Freeze, stakes: Stakes = :tips) -> Advice {
  // A hint fits the moments that are left.
  claim if result is :hint(hint) { 1 <= hint.moves.size <= freeze.budget - freeze.moves.size }

  // Whoever follows it stays on the floor, ends with orders that are worth more, and gains by it.
  claim if result is :hint(hint) {
    freeze.scene.after_all(hint.moves) is some(end)
      and freeze.spill.tips(end) > freeze.spill.tips(freeze.scene)
      and stakes.is_gain(freeze.spill.tips(freeze.scene), freeze.spill.tips(end), hint.moves.size)
  }

  // It serves as many tables as it says.
  claim if result is :hint(hint) and freeze.scene.after_all(hint.moves) is some(end) {
    hint.served == freeze.spill.servings(end).count(serving => serving.is_wanted())
  }

  Plan { moves, is_cut_short } =
    search.best_plan(freeze.spill, freeze.scene, freeze.moments_left(), stakes: stakes)
  if 1 <= moves.size <= freeze.moments_left()
      and freeze.scene.after_all(moves) is some(end)
      and stakes.is_gain(freeze.spill.tips(freeze.scene), freeze.spill.tips(end), moves.size) {
    served = freeze.spill.servings(end).count(serving => serving.is_wanted())
    :hint(Hint { moves, served, is_cut_short })
  } else {
    :nothing_better(is_cut_short)
  }
}

// The rest of the hint. It's none if this move finishes it, or strays from it.
pub fn Hint.after(self, move: Direction) -> Hint? {
  if @moves.size < 2 or @moves[0] != move { return none }
  Hint { ..self, moves: @moves[1..] }
}

// What was `hint` in one scene is `kept` in another. It makes the same turns, ends on the same
// faces and keeps its warning. It has only gone if it had no turn to make.
pub spec fn is_kept(hint: Hint?, was: Scene, kept: Hint?, now: Scene) -> Bool {
  match (hint, kept) {
    (some(before), some(after)) => turns_in(now, after.moves) == turns_in(was, before.moves)
      and replayed(now, after.moves) == replayed(was, before.moves)
      and after.served == before.served
      and after.is_cut_short == before.is_cut_short
    (some(before), none) => turns_in(was, before.moves).is_empty()
    (none, _) => kept is none
  }
}

// The hint that was meant for one scene, once a move or an undo has led to another. It walks to the
// tile from which its next turn is made, as a click would, and goes on as before. It's none if a
// die has turned.
pub fn Hint.rerouted(self, was: Scene, now: Scene) -> Hint? {
  claim if now.dice == was.dice { is_kept(self, was, result, now) } else { result is none }
  claim if result is some(kept) { kept.moves.size >= 1 }

  if now.dice != was.dice { return none }
  var scene = copy was
  for made, move in @moves {
    invariant scene.dice == was.dice and replayed(scene, @moves[made..]) == replayed(was, @moves)
    invariant turns_in(scene, @moves[made..]) == turns_in(was, @moves)

    if scene.pushed_by(move) is not none {
      walk = moves_for(now, scene.waiter) else panic("a step can be retraced")
      proof walk_then_rest(now, walk, scene.waiter, @moves[made..])
      return Hint { ..self, moves: walk + @moves[made..] }
    }

    next = scene.after(move) else panic("a hint stays on the floor")
    proof first_then_rest(scene, next, @moves[made..])
    scene = next
  }

  // Only a forged hint has no turn.
  none
}
