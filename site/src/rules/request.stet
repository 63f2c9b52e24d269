// All that the player can ask of an evening. The page has no other way to change one.
import ./attempt { keeps_hint }
import ./evening { Evening, EveningNumber, counts_own_tips, keeps_what_landed }
import ./floor { Direction, Tile }
import ./freeze { Freeze, most_ready_along }
import ./hint { suggest }
import ./route { is_walk, moves_for, walk_then_rest }
import ./scene { replayed }

pub type Request = move(Direction) | go_to(Tile) | undo | hint | resume_time | next_course

pub type Outcome =
  | moved(List<Direction>)
  | undone(Direction)
  | done
  | refused
  | barred
  | too_far(moments: Size)
  | nothing_better(is_cut_short: Bool)

pub fn answer(edit evening: Evening, request: Request) -> Outcome {
  spec was = old evening
  spec advice = suggest(was.freeze(), stakes: was.stakes())
  claim keeps_what_landed(was, evening)
  claim if result is :refused | :barred | :too_far(_) | :nothing_better(_) {
    identical(evening, was)
  }

  // A request is only refused for one of these reasons.
  claim (result == :refused) == match request {
    :move(move) =>
      was.has_landed or was.freeze().moments_left() == 0 or was.freeze().scene.after(move) is none
    :go_to(_) | :hint => was.has_landed
    :undo => was.has_landed or was.freeze().moves.is_empty()
    :resume_time => false
    :next_course => not was.has_landed or was.course == :dessert
  }

  // Any other request does just what was asked, unless it's a walk that's barred or too long, or
  // there's no hint to give.
  claim match (request, result) {
    (:move(move), :moved(moves)) =>
      moves == [move] and evening.freeze().moves == was.freeze().moves + moves
    (:go_to(tile), :moved(moves)) => moves_for(was.freeze().scene, tile) == moves
      and evening.freeze().moves == was.freeze().moves + moves
    (:go_to(tile), :barred) => moves_for(was.freeze().scene, tile) is none
    (:go_to(tile), :too_far(moments)) =>
      moves_for(was.freeze().scene, tile)?.size == moments and moments > was.freeze().moments_left()
    (:undo, :undone(move)) => evening.freeze().moves + [move] == was.freeze().moves
    (:hint, :done) =>
      evening.freeze() == was.freeze() and advice is :hint(hint) and evening.attempt().hint == hint
    (:hint, :nothing_better(is_cut_short)) => advice == :nothing_better(is_cut_short)
    (:resume_time, :done) => evening.freeze() == was.freeze() and evening.has_landed
    (:next_course, :done) =>
      evening.freeze().moves.is_empty() and Int(evening.course) == Int(was.course) + 1
    else => result == :refused
  }

  // Dice only land when time is resumed, and then just as they were left.
  claim evening.bills()
    == if request == :resume_time and not was.has_landed {
      was.bills() + [was.bill()]
    } else {
      was.bills()
    }

  // Nobody pays for a hint that they didn't ask for.
  claim if evening.is_hinted and not was.is_hinted { request == :hint and result == :done }

  // Own tips start at nothing, and are the most that has been ready until a hint fixes them.
  claim if evening.course == was.course {
    counts_own_tips(was, evening)
  } else {
    evening.own_tips() == 0
  }

  // A step, a walk or an undo that takes the waiter to another tile keeps his hint, and changes
  // neither his own tips nor the fee.
  claim if evening.course == was.course
      and evening.freeze().scene.waiter != was.freeze().scene.waiter {
    keeps_hint(was.attempt(), evening.attempt())
      and evening.own_tips() == was.own_tips()
      and evening.bill().fee() == was.bill().fee()
  }

  match request {
    :move(move) => if evening.make(move) { :moved([move]) } else { :refused }
    :go_to(tile) => go_to(edit evening, tile)
    :undo => if evening.undo() is some(move) { :undone(move) } else { :refused }
    :hint => match evening.ask_for_hint() {
      some(:hint(_)) => :done
      some(:nothing_better(is_cut_short)) => :nothing_better(is_cut_short)
      none => :refused
    }
    :resume_time => {
      evening.resume_time()
      :done
    }
    :next_course => if evening.next_course() { :done } else { :refused }
  }
}

// Starts an evening in place of this one. `given_up` is the one that the player has agreed to lose,
// if any. Returns false if they have to be asked first.
pub fn start_over(edit evening: Evening, number: EveningNumber, given_up: Evening?) -> Bool {
  spec was = old evening
  spec is_finished = was.course == :dessert and was.has_landed
  spec is_untouched = was.course == :drinks
    and was.freeze().moves.is_empty()
    and not (was.is_hinted or was.has_landed)

  // An evening in progress is only replaced if the player has given it up, just as it now stands.
  claim result == (is_untouched or is_finished or given_up == was)
  claim if result { evening == Evening(number) } else { identical(evening, was) }

  if evening.is_in_progress() and given_up != evening { return false }
  evening = Evening(number)
  true
}

fn go_to(edit evening: Evening, tile: Tile) -> Outcome {
  spec was = old evening.freeze()

  // A walk is taken whole or not at all, so a click can't strand the waiter halfway.
  claim if result is :moved(moves) {
    moves_for(was.scene, tile) == moves and evening.freeze().moves == was.moves + moves
  } else {
    identical(evening, old evening)
  }

  // It's taken whenever it's found and can be paid for.
  claim if not evening.has_landed and moves_for(was.scene, tile) is some(moves) {
    (result is :moved(_)) == (moves.size <= was.moments_left())
  }

  // Unless the click is on a die beside him, no die turns, and he ends on that tile or beside its
  // die.
  claim if result is :moved(_)
      and not (was.scene.waiter.touches(tile) and was.scene.die_at(tile) is not none) {
    evening.freeze().scene.dice == was.scene.dice
      and (if was.scene.die_at(tile) is none {
        evening.freeze().scene.waiter == tile
      } else {
        evening.freeze().scene.waiter.touches(tile)
      })
  }

  claim counts_own_tips(old evening, evening)
  claim if evening.freeze().scene.waiter != was.scene.waiter {
    keeps_hint(old evening.attempt(), evening.attempt())
  }

  if evening.has_landed { return :refused }
  moves = moves_for(evening.freeze().scene, tile) else return :barred
  proof walk_readies_nothing(was, moves, was.scene.after_all(moves)?.waiter else tile)
  proof walk_then_rest(was.scene, moves, was.scene.after_all(moves)?.waiter else tile, [])
  if evening.make_all(moves) { :moved(moves) } else { :too_far(moves.size) }
}

// A walk turns no die, so no more is ready along the way than was at its start.
proof fn walk_readies_nothing(freeze: Freeze, steps: [Direction], tile: Tile) {
  claim if is_walk(freeze.scene, steps, tile) {
    replayed(freeze.spill.start, freeze.moves + steps) is some(end)
      and end.waiter == tile
      and end.dice == freeze.scene.dice
      and most_ready_along(freeze.spill, freeze.moves + steps)
        == most_ready_along(freeze.spill, freeze.moves)
  }

  if steps.last() is some(last) and tile.toward(last.opposite()) is some(previous) {
    walk_readies_nothing(freeze, steps[..steps.size - 1], previous)
  }
}
