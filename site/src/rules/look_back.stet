// A second look at a course that has landed. It works on its own copy, and never on the evening.
import ./course { Course }
import ./evening { Evening }
import ./freeze { Freeze }
import ./par { Verdict, judge, nearest_par }

pub table Track | title: Str {
  yours         | "Yours"
  par           | "Par"
}

// Each track is kept as the freeze that it ends in.
pub type LookBack {
  pub readonly course: Course,
  // The moments that were added to the course's own, to make up par.
  pub readonly lent: Size,
  pub readonly yours: Freeze,
  pub readonly par: Freeze,
  pub readonly track: Track = :yours,
  pub readonly shown: Freeze,
}
  // Par serves all three tables in exactly par.
  claim @par.moves.size == @course.par
  claim every serving in @par.spill.servings(@par.scene) { serving.is_wanted() }
  // Every track is played in the same room, within the same moments.
  claim is_same_room(@par, @yours) and is_same_room(@shown, @yours)
  // Whatever is done here, Yours and Par stay as they were.
  claim every method {
    @course == old @course and @lent == old @lent and @yours == old @yours and @par == old @par
  }

spec fn is_same_room(first: Freeze, second: Freeze) -> Bool {
  first.spill == second.spill and first.budget == second.budget
}

// Only a forged save has a spill with no par.
pub type CannotLookBack = not_landed | moves_not_saved | no_par

pub fn LookBack.new(evening: Evening, course: Course) -> LookBack {
  // Only a landed course can be looked back at.
  claim if succeeds {
    Int(course) < Int(evening.course) or (course == evening.course and evening.has_landed)
  }

  // Yours is the moves that stood, and ends on exactly the faces that landed. It has the moments
  // that the course began with, or else just enough for par.
  claim if succeeds {
    evening.bills().get(Int(course)) is some(bill)
      and bill.course == result.course
      and bill.played is some(played)
      and result.yours.spill == played.spill
      and result.yours.moves == played.moves
      and result.yours.spill.servings(result.yours.scene) == bill.landing.servings
      and result.yours.budget == max(played.budget, course.par)
      and result.yours.budget == played.budget + result.lent
  }

  claim if succeeds {
    result.course == course and result.track == :yours and result.shown.moves.is_empty()
  }

  bills = evening.bills()
  bill = bills.get(Int(course)) else fail CannotLookBack.not_landed
  played = bill.played else fail CannotLookBack.moves_not_saved
  yours = played.topped_up_to(course.par)
  LookBack {
    course,
    lent: yours.budget - played.budget,
    par: nearest_par(yours, course.par) else fail CannotLookBack.no_par,
    shown: Freeze(yours.spill, yours.budget),
    yours,
  }
}

pub fn LookBack.verdict(self) -> Verdict { judge(@yours.moves, @par.moves) }

// The end of the track that's shown.
pub fn LookBack.end(self) -> Freeze {
  match @track {
    :yours => @yours
    :par => @par
  }
}

pub fn LookBack.is_at_end(self) -> Bool { @shown.moves.size == @end().moves.size }

pub fn LookBack.choose(edit self, track: Track) {
  @track = track
  @shown.rewind_to(0)
}

// Shows the room just after this many of the track's moves. Returns false if there's no such place.
pub fn LookBack.seek(edit self, count: Int) -> Bool {
  claim result == (0 <= count <= old @end().moves.size) and @end() == old @end()
  claim if result { @shown.moves == @end().moves[..count] } else { identical(self, old self) }

  var place = @end()
  if not (0 <= count <= place.moves.size) { return false }
  place.rewind_to(count)
  @shown = place
  true
}
