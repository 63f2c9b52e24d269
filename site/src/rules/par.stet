// The way to par that's nearest to what the player did, and where the two part.
import ./floor { Direction }
import ./freeze { Freeze }
import ./search

// A way to serve every table in exactly `par` moves, which begins with as many of the played moves
// as any such way can. Every spill that was dealt has one, but a forged one may not.
pub fn nearest_par(played: Freeze, par: Size) -> Freeze? {
  claim if result is some(way) {
    way.spill == played.spill
      and way.budget == played.budget
      and way.moves.size == par
      and way.serves_everyone()
  }

  for kept in reverse 0..=min(played.moves.size, par) {
    var way = copy played
    way.rewind_to(kept)

    // Par keeps this search shallow, so it never has to give up.
    plan = search.best_plan(way.spill, way.scene, par - kept, positions: Size.largest())
    for move in plan.moves { _ = way.make(move) }
    if way.moves.size == par and way.serves_everyone() { return way }
  }

  none
}

// Moves are numbered from 1.
pub type Verdict = at_par | stopped_short(moves: Int) | left_par(move: Int)

pub fn judge(yours: [Direction], par: [Direction]) -> Verdict {
  claim match result {
    :at_par => yours == par
    :stopped_short(moves) =>
      moves >= 1 and yours.size + moves == par.size and yours == par[..yours.size]
    :left_par(move) => 1 <= move <= min(yours.size, par.size + 1)
      and yours[..move - 1] == par[..move - 1]
      and par.get(move - 1) != yours[move - 1]
  }

  for i, move in yours {
    if par.get(i) != move { return :left_par(i + 1) }
  }

  if yours.size == par.size { :at_par } else { :stopped_short(par.size - yours.size) }
}
