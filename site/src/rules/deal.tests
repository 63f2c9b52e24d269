import codec
import json
import sha256
import ./freeze { Freeze }
import ./hint { suggest }

test "every table can be served in par, and not in less" {
  course = each(Course.all)
  spill = deal(each(1..=12), course)
  expect spill.tips(spill.start) == 0
  expect suggest(Freeze(spill, course.par)).as_hint()?.served == 3
  expect suggest(Freeze(spill, course.par - 1)).as_hint()?.served != 3
}

// The test above asks the search that dealt the spill. This one tries every move on real scenes.
test "par is the first move on which any scene serves all three tables" {
  set_time_limit(120s)
  course = each(Course.all)
  spill = deal(each(1, 777, 9999), course)
  var scenes = Set.of([spill.start])
  for made in 1..=course.par {
    var reached = Set<Scene>()
    for scene in scenes {
      for next in Direction.all.filter_map(move => scene.after(move)) { reached.add(next) }
    }

    scenes = reached
    expect scenes.any(scene => spill.servings(scene).all(serving => serving.is_wanted()))
      == (made == course.par)
  }
}

test "a spill has its course's clusters, and no die is straight behind another" {
  (course, contacts) = each((Course.drinks, 1), (Course.salad, 3), (Course.dessert, 4))
  tiles = deal(each(1..=5), course).start.dice.map(hanging => hanging.tile)
  expect tiles.sum(tile => tiles.count(other => other.touches(tile))) == 2 * contacts
  for tile in tiles {
    expect not tiles.any(other => (other.x, other.y) == (tile.x + 1, tile.y + 1))
  }
}

test "an evening's number decides its spills" {
  expect deal(7, :fish) == deal(7, :fish)
  expect deal(7, :fish) != deal(8, :fish)
}

test "no two tables ask for the same thing" {
  spill = deal(each(1..=12), each(Course.all))
  titles = spill.servings(spill.start).map(serving => serving.order.title(serving.faces.size))
  expect Set.of(titles).size == 3
}

test "a table of two dice and a table of three don't ask for the same total" {
  (evening, course) = each((30, Course.fish), (132, Course.salad))
  totals = deal(evening, course).orders.filter(order => order is :total(_))
  expect Set.of(totals).size == totals.size
}

// If this fails, shared evenings and records have changed, and slow/every_evening.stet has to be
// run again.
test "evenings keep their spills from one version to the next" {
  spills = [1, 2, 5000, 9999].flat_map(evening => Course.all.map(course => deal(evening, course)))
  expect codec.hex(sha256.sha256(spills.map(spill => json.encode(spill)).join("")))
    == "ca9ccde9d73e333713291ee297b26293bb48f05bbae6e6fd04bd07ad2cfb400d"
}

test "the evening that needs the most drafts for each course is dealt within the limit" {
  set_time_limit(120s)
  course = each(Course.all)
  evening = [5428, 5617, 8032, 1356, 6834, 5110, 9364][Int(course)]
  expect suggest(Freeze(deal(evening, course), course.par)).as_hint()?.served == 3
}
