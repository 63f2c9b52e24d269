// The moves that the waiter is trying, and the hint that's kept in step with them. The game and a
// practice are both played through this, so it's the only place that says how a hint is kept.
import json { Json }
import ./floor { Direction }
import ./freeze { Freeze }
import ./hint { Advice, Hint, is_kept, suggest }
import ./scene { first_then_rest, stays_on_floor, turns_in }
import ./stakes { Stakes }

// There's at most one hint. A save has it under either of two names, and `keeping` chooses which.
pub type Attempt {
  pub readonly freeze: Freeze,
  // What remains of the hint that the player is following.
  pub readonly hint: Hint? = none,
  // A hint that the waiter has strayed too far from to follow with the moments that he has left.
  pub readonly withheld: Hint? = none,
}
  // A hint fits the budget and tells the truth for as long as it's on offer, and not just when it's
  // given.
  claim if @hint is some(hint) { hint.is_true_of(@freeze) }
  claim if @withheld is some(hint) { hint.is_too_long_for(@freeze) and @hint is none }
  claim every method {
    @freeze.spill == old @freeze.spill and @freeze.budget == old @freeze.budget
  }

pub Attempt is Json

pub fn Attempt.new(take freeze: Freeze) -> Attempt { Attempt { freeze } }

// A hint is withheld while it doesn't fit, since an undo may make it fit again.
fn keeping(take freeze: Freeze, take kept: Hint?) -> Attempt {
  proved require if kept is some(hint) { hint.is_true_of(freeze) or hint.is_too_long_for(freeze) }

  if kept is some(hint) and hint.moves.size > freeze.moments_left() {
    Attempt { freeze, withheld: kept }
  } else {
    Attempt { freeze, hint: kept }
  }
}

// The hint, whether it's on offer or withheld.
pub fn Attempt.kept(self) -> Hint? {
  // The claims below rely on this as much as the code does.
  claim if @hint is not none { result == @hint }
  claim if @hint is none { result == @withheld }

  @hint else @withheld
}

pub spec fn keeps_hint(was: Attempt, now: Attempt) -> Bool {
  is_kept(was.kept(), was.freeze.scene, now.kept(), now.freeze.scene)
}

// A hint stays on offer while it's followed, and leads to the same end. Any step keeps it, and a
// turn that it didn't suggest ends it.
pub spec fn hint_follows_move(was: Attempt, move: Direction, now: Attempt) -> Bool {
  is_step = was.freeze.scene.pushed_by(move) is none
  (if was.hint is some(hint) and hint.moves.size > 1 and hint.moves[0] == move {
    now.hint is some(rest) and rest.moves == hint.moves[1..]
  })
    and (if now.hint is some(rest) {
      was.kept() is some(hint)
        and now.freeze.scene.after_all(rest.moves) == was.freeze.scene.after_all(hint.moves)
    })
    and (if is_step { keeps_hint(was, now) })
    and (if not is_step and was.hint?.moves[0] != move { now.kept() is none })
}

// Undoing a step keeps the hint, and undoing a turn ends it.
pub spec fn hint_follows_undo(was: Attempt, move: Direction, now: Attempt) -> Bool {
  if now.freeze.scene.pushed_by(move) is none { keeps_hint(was, now) } else { now.kept() is none }
}

// Returns false if there's no moment left, or the move would leave the floor.
pub fn Attempt.make(edit self, move: Direction) -> Bool {
  claim if result { hint_follows_move(old self, move, self) } else { identical(self, old self) }

  var next = copy @freeze
  if not next.make(move) { return false }
  proof first_then_rest(@freeze.scene, next.scene, @hint?.moves else [])
  kept = @hint?.after(move) else @kept()?.rerouted(@freeze.scene, next.scene)
  self = keeping(next, kept)
  true
}

// Makes all of these moves, or else none of them, and returns false.
pub fn Attempt.make_all(edit self, moves: [Direction]) -> Bool {
  spec was = old @freeze
  spec only_steps = turns_in(was.scene, moves).is_empty()
  claim result == (moves.size <= was.moments_left() and was.scene.after_all(moves) is not none)
  claim if not result or moves.is_empty() { identical(self, old self) }
  claim if result {
    was.scene.after_all(moves) == @freeze.scene and @freeze.moves == was.moves + moves
  }

  claim if only_steps { keeps_hint(old self, self) }
  claim if old @kept() is none { @kept() is none }

  if moves.size > @freeze.moments_left() or @freeze.scene.after_all(moves) is none { return false }
  for made, move in moves {
    invariant @freeze.spill == was.spill and @freeze.budget == was.budget
    invariant @freeze.moves == was.moves + moves[..made]
    invariant was.scene.after_all(moves[..made]) == @freeze.scene
    invariant if only_steps {
      turns_in(@freeze.scene, moves[made..]).is_empty() and keeps_hint(old self, self)
    }

    proof stays_on_floor(was.scene, moves, made + 1)
    _ = @make(move)
  }

  true
}

// Takes back the last move, and returns it.
pub fn Attempt.undo(edit self) -> Direction? {
  claim if result is some(move) { hint_follows_undo(old self, move, self) }

  last = try @freeze.moves.last()
  var earlier = copy @freeze
  earlier.rewind_to(@freeze.moves.size - 1)

  // A turn always changes a die, so only an undone step leaves the dice as they were.
  prove earlier.scene.after(last) == @freeze.scene
  prove (earlier.scene.pushed_by(last) is none) == (earlier.scene.dice == @freeze.scene.dice)
  kept = @kept()?.rerouted(@freeze.scene, earlier.scene)
  self = keeping(earlier, kept)
  last
}

// A fresh hint replaces the one that's kept, which stays if there's none.
pub fn Attempt.ask_for_hint(edit self, stakes: Stakes = :tips) -> Advice {
  advice = suggest(@freeze, stakes: stakes)
  if advice is :hint(hint) { self = keeping(@freeze, hint) }
  advice
}

pub fn Attempt.end_hint(edit self) { self = Attempt(@freeze) }
