import ./freeze { Freeze }
import ./hint { suggest }

test "every table can be served in par, and not in less" {
  course = each(Course.all)
  spill = deal(each(1..=12), course)
  expect spill.tips(spill.start) == 0
  expect suggest(Freeze(spill, course.par))?.served == 3
  expect suggest(Freeze(spill, course.par - 1))?.served != 3
}

test "a spill has its course's clusters, and no die is straight behind another" {
  (course, contacts) = each((Course.drinks, 1), (Course.salad, 3), (Course.dessert, 4))
  tiles = deal(each(1..=5), course).start.dice.map(hanging => hanging.tile)
  expect tiles.sum(tile => tiles.count(other => other.touches(tile))) == 2 * contacts
  for tile in tiles {
    expect not tiles.any(other => (other.x, other.y) == (tile.x + 1, tile.y + 1))
  }
}

test "an evening's number decides its spills" {
  expect deal(7, :fish) == deal(7, :fish)
  expect deal(7, :fish) != deal(8, :fish)
}

test "no two tables ask for the same thing" {
  spill = deal(each(1..=12), each(Course.all))
  titles = spill.servings(spill.start).map(serving => serving.order.title(serving.faces.size))
  expect Set.of(titles).size == 3
}
