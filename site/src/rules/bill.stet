// What a course pays once its dice have landed, and the maître d's fee if it had a hint.
import json { Json }
import ./course { Course }
import ./freeze { Freeze, Landing }
import ./scene { Party, dice_count }

pub type Dollars = Int where it >= 0

// How a course turned out.
pub type Bill {
  pub readonly key course: Course,
  pub readonly landing: Landing,
  pub readonly is_hinted: Bool,
  // A bill that was saved before own tips were counted has none, so a hint halves all of it.
  pub readonly own_tips: Dollars = 0,
  // The spill and the moves that led to the landing. The game's first version didn't save them.
  pub readonly played: Freeze? = none,
}
  // Seven dice landed, on the three tables.
  claim @landing.servings.map(serving => serving.party) == Party.all
  claim @landing.servings.sum(serving => serving.faces.size) == dice_count
  // They show the faces that the waiter's moves left on top.
  claim if @played is some(freeze) { @landing == freeze.land() }

pub Bill is Json

pub fn Bill.new(course: Course, played: Freeze, is_hinted: Bool, own_tips: Dollars) -> Bill {
  Bill { course, landing: played.land(), is_hinted, own_tips, played }
}

// What a hinted course pays, if this much lands.
pub fn after_fee(landed: Int, own_tips: Int) -> Int {
  if landed > own_tips { (landed + own_tips) / 2 } else { landed }
}

// What the course pays the waiter.
pub fn Bill.tips(self) -> Int {
  spec landed =
    @landing.servings.filter(serving => serving.is_wanted()).sum(serving => serving.offer())

  // A waiter who took no hint keeps all that his tables offered for the orders that they got.
  claim if not @is_hinted { result == landed }

  // One who took a hint keeps half of anything above his own tips.
  claim if @is_hinted and landed > @own_tips { result == @own_tips + (landed - @own_tips) / 2 }

  // A hint never takes tips that he found alone, and never adds to what landed.
  claim min(landed, @own_tips) <= result <= landed

  left = @left_on_tables()
  if @is_hinted { after_fee(left, @own_tips) } else { left }
}

// What the maître d' keeps.
pub fn Bill.fee(self) -> Int { @left_on_tables() - @tips() }

fn Bill.left_on_tables(self) -> Int { @landing.servings.sum(serving => serving.tip()) }

pub fn Bill.served(self) -> Size { @landing.servings.count(serving => serving.is_wanted()) }
