// An evening has seven courses, and the tray is spilled once in each.
import json { Json }

// `par` is the fewest moves that serve every table, and `allowance` is the moments that the course
// adds to the budget. The last two give less than they take, so the waiter has to save for them.
pub table Course | title: Str | par: Size | allowance: Size {
  drinks         | "Drinks"   | 4         | 8
  soup           | "Soup"     | 6         | 9
  fish           | "Fish"     | 7         | 10
  roast          | "Roast"    | 8         | 10
  salad          | "Salad"    | 9         | 10
  cheese         | "Cheese"   | 10        | 9
  dessert        | "Dessert"  | 12        | 9
}

pub Course is Json

// A waiter who plays at par can afford every course.
claim every course: Course {
  Course.all[..Int(course) + 1].sum(served => served.allowance - served.par) >= 0
}

// How many dice hang in each cluster. The rest touch nothing.
pub table clusters_in(course: Course) -> List<Size> {
  :drinks  => [2]
  :soup    => [2, 2]
  :fish    => [3]
  :roast   => [3, 2]
  :salad   => [2, 2, 2]
  :cheese  => [3, 3]
  :dessert => [4, 2]
}

// How many dice fall toward each of the three tables.
pub table shares_in(course: Course) -> [Size; 3] {
  :drinks           => [1, 3, 3]
  :roast or :cheese => [1, 2, 4]
  :dessert          => [1, 1, 5]
  else              => [2, 2, 3]
}
