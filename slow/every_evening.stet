// Deals every course of every evening that a player can choose, and panics if one isn't found
// within `max_drafts`. It takes about five minutes on four cores, so the gate doesn't run it.
//
//     stet build slow/every_evening.stet -o tmp/every_evening && tmp/every_evening
import parallel
import /site/src/rules/course { Course }
import /site/src/rules/deal { deal }
import /site/src/rules/evening { last_evening }

fn main() {
  for course in Course.all {
    spills = parallel.filled_by(last_evening, i => deal(i + 1, course))
    Console.print("{course.title}: {spills.size} dealt, {Set.of(spills).size} different")
  }
}
