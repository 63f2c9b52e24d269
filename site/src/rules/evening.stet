// A whole game: seven spills, with the unused moments of each carried over to the next.
import json { Json }
import ./course { Course }
import ./deal { deal }
import ./floor { Direction }
import ./freeze { Freeze, Landing }
import ./hint { Hint, suggest }

pub type EveningNumber = Int where 1 <= it <= 9999, "Choose a number from 1 to 9999."

// How a course turned out.
pub data Bill { key course: Course, landing: Landing, is_hinted: Bool }
pub Bill is Json

// The maître d' keeps half of the tips for a course that he helped with.
pub fn Bill.tips(self) -> Int {
  left_on_tables = @landing.servings.sum(serving => serving.tip())
  if @is_hinted { left_on_tables / 2 } else { left_on_tables }
}

pub fn Bill.served(self) -> Size { @landing.servings.count(serving => serving.is_wanted()) }

pub type Evening {
  pub readonly number: EveningNumber,
  pub readonly course: Course,
  pub readonly freeze: Freeze,
  // What remains of the hint that the player is following.
  pub readonly hint: Hint? = none,
  pub readonly is_hinted: Bool = false,
  pub readonly has_landed: Bool = false,
  earlier: List<Bill> = [],
}
  claim @earlier.size == Int(@course)
  // A hint fits the budget for as long as it's on offer, and not just when it's given.
  claim if @hint is some(hint) { 1 <= hint.moves.size <= @freeze.budget - @freeze.moves.size }
  // Every moment that has been given out was spent on an earlier course, or is in the budget now.
  claim @freeze.budget
    == @course.allowance + @earlier.sum(bill => bill.course.allowance - bill.landing.spent)

pub Evening is Json

pub fn Evening.new(number: EveningNumber) -> Evening {
  Evening {
    number,
    course: :drinks,
    freeze: Freeze(deal(number, :drinks), Course.drinks.allowance),
  }
}

// Returns false if the move isn't allowed.
pub fn Evening.make(edit self, move: Direction) -> Bool {
  claim if old @has_landed { identical(self, old self) }
  claim if result { old @freeze.scene.after(move) == @freeze.scene }
  claim @freeze.moments_left() == old @freeze.moments_left() - (if result { 1 } else { 0 })

  if @has_landed or not @freeze.make(move) { return false }
  @hint = @hint?.after(move)
  true
}

// Takes back the last move, and returns it.
pub fn Evening.undo(edit self) -> Direction? {
  claim if old @has_landed { identical(self, old self) }

  if @has_landed { return none }
  last = try @freeze.moves.last()
  @freeze.rewind_to(@freeze.moves.size - 1)
  @hint = none
  last
}

// Returns false if there's nothing better to suggest.
pub fn Evening.ask_for_hint(edit self) -> Bool {
  // Asking costs no moments, and costs no tips unless there's an answer.
  claim @freeze == old @freeze and @is_hinted == (old @is_hinted or result)

  if @has_landed { return false }
  @hint = suggest(@freeze) else return false
  @is_hinted = true
  true
}

pub fn Evening.resume_time(edit self) {
  claim identical(self, Evening { ..old self, has_landed: true, hint: none })

  @has_landed = true
  @hint = none
}

// Returns false while the dice are in the air, and after the last course.
pub fn Evening.next_course(edit self) -> Bool {
  claim result == (old @has_landed and old @course != :dessert)
  claim if result {
    @freeze.moments_left() == old @freeze.moments_left() + @course.allowance
  }

  claim if not result { identical(self, old self) }

  if not @has_landed { return false }
  course = Course.all.get(Int(@course) + 1) else return false
  freeze = Freeze(deal(@number, course), @freeze.moments_left() + course.allowance)
  self = Evening { number: @number, course, freeze, earlier: @earlier + [@bill()] }
  true
}

// The bill for this course, as the dice lie now.
pub fn Evening.bill(self) -> Bill {
  claim result.landing == @freeze.land()

  Bill { course: @course, landing: @freeze.land(), is_hinted: @is_hinted }
}

// The bills for the courses that have landed.
pub fn Evening.bills(self) -> List<Bill> {
  if @has_landed { @earlier + [@bill()] } else { @earlier }
}

pub fn Evening.carried_over(self) -> Int { @freeze.budget - @course.allowance }

pub fn Evening.is_over(self) -> Bool { @has_landed and @course == :dessert }

pub fn Evening.tips(self) -> Int { @bills().sum(bill => bill.tips()) }

// At closing time, each moment that's left is worth a dollar.
pub fn Evening.takings(self) -> Int {
  @tips() + (if @is_over() { @freeze.moments_left() } else { 0 })
}

// The tips that were earned, as a percentage of those that the guests offered, rounded down.
pub fn Evening.percent_earned(self) -> Int {
  offered = @bills().sum(bill => bill.landing.servings.sum(serving => serving.offer()))
  if offered == 0 { 0 } else { 100 * @tips() / offered }
}
