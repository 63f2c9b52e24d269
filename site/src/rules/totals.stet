// What an evening's bills add up to.
import ./evening { Evening }

pub fn tips(evening: Evening) -> Int { evening.bills().sum(bill => bill.tips()) }

// At closing time, each moment that's left is worth a dollar.
pub fn takings(evening: Evening) -> Int {
  tips(evening) + (if evening.is_over() { evening.freeze().moments_left() } else { 0 })
}

// The tips that were earned, as a percentage of those that the guests offered, rounded down.
pub fn percent_earned(evening: Evening) -> Int {
  offered = evening.bills().sum(bill => bill.landing.servings.sum(serving => serving.offer()))
  if offered == 0 { 0 } else { 100 * tips(evening) / offered }
}
