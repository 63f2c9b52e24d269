// A whole game: seven spills, with the unused moments of each carried over to the next.
import format { Flat }
import json { Json }
import ./attempt { Attempt, hint_follows_move, hint_follows_undo, keeps_hint }
import ./bill { Bill, Dollars }
import ./course { Course }
import ./deal { deal }
import ./floor { Direction }
import ./freeze { Freeze }
import ./hint { Advice, suggest }
import ./scene { turns_in }
import ./stakes { Stakes }

pub const last_evening = 9999

pub type EveningNumber = Int where 1 <= it <= last_evening, "Choose a number from 1 to 9999."

pub type Evening {
  pub readonly number: EveningNumber,
  pub readonly course: Course,
  // A save has the attempt's fields among the evening's own.
  in_play: Flat<Attempt>,
  pub readonly is_hinted: Bool = false,
  pub readonly has_landed: Bool = false,
  // The own tips as of the last undo or hint, after which the moves alone can't tell them.
  noted_tips: Dollars = 0,
  pub readonly earlier: List<Bill> = [],
}
  claim @earlier.size == Int(@course)
  claim every i, bill in @earlier { Int(bill.course) == i }
  // There's only a hint if the course counts as hinted, and while time is frozen.
  claim if @in_play.value.kept() is not none { @is_hinted and not @has_landed }
  // Every moment that has been given out was spent on an earlier course, or is in the budget now.
  claim @in_play.value.freeze.budget
    == @course.allowance + @earlier.sum(bill => bill.course.allowance - bill.landing.spent)
  claim every method { keeps_what_landed(old self, self) }

pub Evening is Json

pub fn Evening.attempt(self) -> read Attempt { @in_play.value }

pub fn Evening.freeze(self) -> read Freeze { @in_play.value.freeze }

// Dice that have landed stay as they are, on the tables and then in the bills.
pub spec fn keeps_what_landed(was: Evening, now: Evening) -> Bool {
  now.number == was.number
    and now.bills().size >= was.bills().size
    and now.bills()[..was.bills().size] == was.bills()
    and (if was.has_landed and now.course == was.course {
      now.freeze() == was.freeze()
    } else {
      true
    })
}

// Whether these are the same spill, with the same budget and bills, and differ only in the moves
// that the waiter has tried there.
spec fn is_same_spill(was: Evening, now: Evening) -> Bool {
  now.course == was.course
    and now.freeze().spill == was.freeze().spill
    and now.freeze().budget == was.freeze().budget
    and now.is_hinted == was.is_hinted
    and now.has_landed == was.has_landed
    and now.earlier == was.earlier
}

// Within a course, own tips rise to whatever is ready until a hint fixes them, and never fall.
pub spec fn counts_own_tips(was: Evening, now: Evening) -> Bool {
  ready = now.freeze().spill.tips(now.freeze().scene)
  now.own_tips() == if was.is_hinted { was.own_tips() } else { max(was.own_tips(), ready) }
}

// Whether this course's tray has only just been spilled.
spec fn is_freshly_spilled(evening: Evening) -> Bool {
  evening.freeze().spill == deal(evening.number, evening.course)
    and evening.freeze().moves.is_empty()
    and evening.attempt().kept() is none
    and not evening.is_hinted
    and evening.own_tips() == 0
    and not evening.has_landed
}

pub fn Evening.new(number: EveningNumber) -> Evening {
  claim result.number == number and result.course == :drinks and is_freshly_spilled(result)

  Evening {
    number,
    course: :drinks,
    in_play: Flat(Attempt(Freeze(deal(number, :drinks), Course.drinks.allowance))),
  }
}

// Returns false if the move isn't allowed.
pub fn Evening.make(edit self, move: Direction) -> Bool {
  // Any move that stays on the floor is allowed, while time is frozen and there's a moment left.
  claim result
    == (not old @has_landed
      and old @freeze().moves.size < old @freeze().budget
      and old @freeze().scene.waiter.toward(move) is not none)
  claim if not result { identical(self, old self) }
  claim if result { old @freeze().scene.after(move) == @freeze().scene }
  claim if result {
    @freeze().moves == old @freeze().moves + [move] and is_same_spill(old self, self)
  }

  claim @freeze().moments_left() == old @freeze().moments_left() - (if result { 1 } else { 0 })

  claim counts_own_tips(old self, self)
  claim if result { hint_follows_move(old @attempt(), move, @attempt()) }

  not @has_landed and @in_play.value.make(move)
}

// Makes all of these moves, or else none of them, and returns false.
pub fn Evening.make_all(edit self, moves: [Direction]) -> Bool {
  spec end = (old @freeze().scene).after_all(moves)
  claim result
    == (not old @has_landed and moves.size <= old @freeze().moments_left() and end is not none)
  claim if not result { identical(self, old self) }
  claim if result {
    end == @freeze().scene
      and @freeze().moves == old @freeze().moves + moves
      and is_same_spill(old self, self)
      and @noted_tips == old @noted_tips
  }

  claim if turns_in(old @freeze().scene, moves).is_empty() {
    keeps_hint(old @attempt(), @attempt())
  }

  not @has_landed and @in_play.value.make_all(moves)
}

// Takes back the last move, and returns it.
pub fn Evening.undo(edit self) -> Direction? {
  claim (result is none) == (old @has_landed or old @freeze().moves.is_empty())
  claim if result is none { identical(self, old self) }
  claim if result is some(move) {
    @freeze().moves + [move] == old @freeze().moves and is_same_spill(old self, self)
  }

  // It refunds one moment, and making the move again would put everything back.
  claim if result is some(move) {
    @freeze().moments_left() == old @freeze().moments_left() + 1
      and @freeze().scene.after(move) == old @freeze().scene
  }

  claim counts_own_tips(old self, self)
  claim if result is some(move) { hint_follows_undo(old @attempt(), move, @attempt()) }

  if @has_landed or @freeze().moves.is_empty() { return none }
  @noted_tips = @own_tips()
  @in_play.value.undo()
}

// The moments that are left after the dessert are paid for, so there a hint has to be worth them.
pub fn Evening.stakes(self) -> Stakes {
  if @course == :dessert { :takings(@own_tips()) } else { :tips }
}

// Returns none if the dice have landed.
pub fn Evening.ask_for_hint(edit self) -> Advice? {
  // Asking costs no moments, and costs no tips unless there's a hint.
  claim @freeze() == old @freeze() and @is_hinted == (old @is_hinted or result is some(:hint(_)))
  claim if result is not some(:hint(_)) { identical(self, old self) }
  claim @course == old @course and @has_landed == old @has_landed
  claim counts_own_tips(old self, self)

  // Whatever the maître d' can suggest is offered, and leads to orders that are worth more.
  claim if @has_landed {
    result is none
  } else {
    result == suggest(@freeze(), stakes: old @stakes())
  }

  claim if result is some(:hint(hint)) {
    @attempt().hint == hint
      and @freeze().scene.after_all(hint.moves) is some(end)
      and @freeze().spill.tips(end) > @freeze().spill.tips(@freeze().scene)
  }

  if @has_landed { return none }
  (own_tips, stakes) = (@own_tips(), @stakes())
  advice = @in_play.value.ask_for_hint(stakes: stakes)
  if advice is :hint(_) {
    @noted_tips = own_tips
    @is_hinted = true
  }

  advice
}

pub fn Evening.resume_time(edit self) {
  spec without_hint = Flat(Attempt(old @freeze()))
  claim identical(self, Evening { ..old self, has_landed: true, in_play: without_hint })

  @in_play.value.end_hint()
  @has_landed = true
}

// Returns false while the dice are in the air, and after the last course.
pub fn Evening.next_course(edit self) -> Bool {
  claim result == (old @has_landed and old @course != :dessert)
  claim if result {
    @freeze().moments_left() == old @freeze().moments_left() + @course.allowance
  }

  claim if result {
    Int(@course) == Int(old @course) + 1 and is_freshly_spilled(self)
  }

  claim @bills() == old @bills()
  claim if not result { identical(self, old self) }

  if not @has_landed { return false }
  course = Course.all.get(Int(@course) + 1) else return false
  freeze = Freeze(deal(@number, course), @freeze().moments_left() + course.allowance)
  self = Evening {
    number: @number,
    course,
    in_play: Flat(Attempt(freeze)),
    earlier: @earlier + [@bill()],
  }

  true
}

// The most that the player had ready at one time before this course's first hint, even if those
// moves were then undone.
pub fn Evening.own_tips(self) -> Dollars {
  if @is_hinted { @noted_tips } else { max(@noted_tips, @freeze().most_ready()) }
}

// The bill for this course, as the dice lie now.
pub fn Evening.bill(self) -> Bill {
  claim result.landing == @freeze().land() and result.played == @freeze()
  claim result.course == @course and result.is_hinted == @is_hinted
  claim result.own_tips == @own_tips()

  Bill(@course, @freeze(), @is_hinted, @own_tips())
}

// The bills for the courses that have landed.
pub fn Evening.bills(self) -> List<Bill> {
  claim result.size == Int(@course) + (if @has_landed { 1 } else { 0 })
  claim if @has_landed { result.last() == @bill() }

  if @has_landed { @earlier + [@bill()] } else { @earlier }
}

pub fn Evening.is_over(self) -> Bool { @has_landed and @course == :dessert }

pub fn Evening.is_in_progress(self) -> Bool {
  not @is_over() and (not @freeze().moves.is_empty() or @is_hinted or not @bills().is_empty())
}
