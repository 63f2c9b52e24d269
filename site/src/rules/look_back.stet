// A second look at a course that has landed. It works on its own copy, and never on the evening.
import ./attempt { Attempt, keeps_hint }
import ./course { Course }
import ./evening { Evening }
import ./floor { Direction, Tile }
import ./freeze { Freeze }
import ./hint { suggest }
import ./par { Verdict, judge, nearest_par }
import ./request { Outcome, Request }
import ./route { moves_for, walk_then_rest }

pub table Track | title: Str {
  yours         | "Yours"
  par           | "Par"
  practice      | "Practice"
}

// Each track is kept as the freeze that it ends in.
pub type LookBack {
  pub readonly course: Course,
  // The moments that were added to the course's own, to make up par.
  pub readonly lent: Size,
  pub readonly yours: Freeze,
  pub readonly par: Freeze,
  pub readonly practice: Freeze? = none,
  pub readonly track: Track = :yours,
  pub readonly shown: Attempt,
}
  // Par serves all three tables in exactly par.
  claim @par.moves.size == @course.par
  claim every serving in @par.spill.servings(@par.scene) { serving.is_wanted() }
  // Every track is played in the same room, within the same moments.
  claim is_same_room(@par, @yours) and is_same_room(@shown.freeze, @yours)
  claim if @practice is some(practice) { is_same_room(practice, @yours) }
  // What's shown is a place on the chosen track.
  claim match @track {
    :yours => leads_to(@shown.freeze, @yours)
    :par => leads_to(@shown.freeze, @par)
    :practice => @practice is some(practice) and leads_to(@shown.freeze, practice)
  }
  // There's only a hint in practice.
  claim if @shown.kept() is not none { @track == :practice }
  // Whatever is done here, Yours and Par stay as they were.
  claim every method {
    @course == old @course and @lent == old @lent and @yours == old @yours and @par == old @par
  }

spec fn is_same_room(first: Freeze, second: Freeze) -> Bool {
  first.spill == second.spill and first.budget == second.budget
}

spec fn leads_to(place: Freeze, end: Freeze) -> Bool {
  place.moves.size <= end.moves.size and place.moves == end.moves[..place.moves.size]
}

// Only a forged save has a spill with no par.
pub type CannotLookBack = not_landed | moves_not_saved | no_par

pub fn LookBack.new(evening: Evening, course: Course) -> LookBack {
  // Only a landed course can be looked back at.
  claim if succeeds {
    Int(course) < Int(evening.course) or (course == evening.course and evening.has_landed)
  }

  // Yours is the moves that stood, and ends on exactly the faces that landed. It has the moments
  // that the course began with, or else just enough for par.
  claim if succeeds {
    evening.bills().get(Int(course)) is some(bill)
      and bill.course == result.course
      and bill.played is some(played)
      and result.yours.spill == played.spill
      and result.yours.moves == played.moves
      and result.yours.spill.servings(result.yours.scene) == bill.landing.servings
      and result.yours.budget == max(played.budget, course.par)
      and result.yours.budget == played.budget + result.lent
  }

  claim if succeeds {
    result.course == course and result.track == :yours and result.shown.freeze.moves.is_empty()
  }

  bills = evening.bills()
  bill = bills.get(Int(course)) else fail CannotLookBack.not_landed
  played = bill.played else fail CannotLookBack.moves_not_saved
  yours = played.topped_up_to(course.par)
  LookBack {
    course,
    lent: yours.budget - played.budget,
    par: nearest_par(yours, course.par) else fail CannotLookBack.no_par,
    shown: Attempt(Freeze(yours.spill, yours.budget)),
    yours,
  }
}

pub fn LookBack.verdict(self) -> Verdict { judge(@yours.moves, @par.moves) }

// The end of the track that's shown.
pub fn LookBack.end(self) -> Freeze {
  match @track {
    :yours => @yours
    :par => @par
    :practice => @practice else panic("a practice is only shown once it has begun")
  }
}

pub fn LookBack.is_at_end(self) -> Bool { @shown.freeze.moves.size == @end().moves.size }

pub fn LookBack.has(self, track: Track) -> Bool { track != :practice or @practice is not none }

// Yours and Par are shown from their start, and a practice is taken up after its last move.
pub fn LookBack.choose(edit self, track: Track) {
  if not @has(track) { return }
  @track = track
  if track == :practice and @practice is some(practice) {
    @shown = Attempt(practice)
  } else {
    @shown = Attempt(Freeze(@yours.spill, @yours.budget))
  }
}

// Shows the room just after this many of the track's moves. Returns false if there's no such place.
pub fn LookBack.seek(edit self, count: Int) -> Bool {
  claim result == (0 <= count <= old @end().moves.size) and @end() == old @end()
  claim if result {
    @shown.freeze.moves == @end().moves[..count]
  } else {
    identical(self, old self)
  }

  var place = @end()
  if not (0 <= count <= place.moves.size) { return false }
  place.rewind_to(count)
  @shown = Attempt(place)
  true
}

// Takes a request as the game does, except that hints are free and time never resumes.
pub fn LookBack.answer(edit self, request: Request) -> Outcome {
  spec was = old @shown.freeze
  claim if result is :refused | :barred | :too_far(_) | :nothing_better(_) {
    identical(self, old self)
  }

  // A request is only refused for one of these reasons.
  claim (result == :refused) == match request {
    :move(move) => was.moments_left() == 0 or was.scene.after(move) is none
    :go_to(_) | :hint => false
    :undo => was.moves.is_empty()
    :resume_time | :next_course => true
  }

  claim match (request, result) {
    (:move(move), :moved(moves)) => moves == [move] and @shown.freeze.moves == was.moves + moves
    (:go_to(tile), :moved(moves)) =>
      moves_for(was.scene, tile) == moves and @shown.freeze.moves == was.moves + moves
    (:go_to(tile), :barred) => moves_for(was.scene, tile) is none
    (:go_to(tile), :too_far(moments)) =>
      moves_for(was.scene, tile)?.size == moments and moments > was.moments_left()
    (:undo, :undone(move)) => @shown.freeze.moves + [move] == was.moves and @track == old @track
    (:hint, :done) => @shown.freeze == was and suggest(was) is :hint(hint) and @shown.hint == hint
    (:hint, :nothing_better(is_cut_short)) => suggest(was) == :nothing_better(is_cut_short)
    else => result == :refused
  }

  // A move or a hint starts a practice from the position shown, in place of any earlier one.
  claim if result == :done or @shown.freeze.moves.size > was.moves.size {
    @track == :practice and @practice == @shown.freeze
  }

  // A step, a walk or an undo that takes the waiter to another tile keeps his hint.
  claim if @shown.freeze.scene.waiter != was.scene.waiter { keeps_hint(old @shown, @shown) }

  match request {
    :move(move) => if @make_all([move]) { :moved([move]) } else { :refused }
    :go_to(tile) => @go_to(tile)
    :undo => @undo()
    :hint => @ask_for_hint()
    :resume_time | :next_course => :refused
  }
}

// A walk to the waiter's own tile has no moves, and starts no practice.
fn LookBack.make_all(edit self, moves: [Direction]) -> Bool {
  if not @shown.make_all(moves) { return false }
  if not moves.is_empty() { (@track, @practice) = (:practice, @shown.freeze) }
  true
}

fn LookBack.go_to(edit self, tile: Tile) -> Outcome {
  spec scene = @shown.freeze.scene
  moves = moves_for(@shown.freeze.scene, tile) else return :barred
  proof walk_then_rest(scene, moves, scene.after_all(moves)?.waiter else tile, [])
  if @make_all(moves) { :moved(moves) } else { :too_far(moves.size) }
}

// On Yours and Par, this is only a step back.
fn LookBack.undo(edit self) -> Outcome {
  last = @shown.undo() else return :refused
  if @track == :practice { @practice = @shown.freeze }
  :undone(last)
}

fn LookBack.ask_for_hint(edit self) -> Outcome {
  if @shown.ask_for_hint() is :nothing_better(is_cut_short) { return :nothing_better(is_cut_short) }
  (@track, @practice) = (:practice, @shown.freeze)
  :done
}
