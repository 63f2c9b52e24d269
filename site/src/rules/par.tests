import ./course { Course }
import ./deal { deal }
import ./samples { spelled }
import ./scene { Scene }
import ./spill { Spill }

fn played(spill: Spill, moves: [Direction]) -> Freeze {
  var freeze = Freeze(spill, 65)
  for move in moves { _ = freeze.make(move) }
  freeze
}

const drinks = deal(1, :drinks)

test "Par follows the player for as long as it can, and the verdict says how far that is" {
  (yours, par, verdict) = each(
    ("eesnww", "eeww", Verdict.left_par(3)),
    ("ww", "wwee", Verdict.stopped_short(2)),
    ("ewew", "ewew", Verdict.at_par),
    ("eewws", "eeww", Verdict.left_par(5)),
    ("s", "eeww", Verdict.left_par(1)),
    ("", "eeww", Verdict.stopped_short(4)),
  )
  expect nearest_par(played(drinks, spelled(yours)), 4)?.moves == spelled(par)
  expect judge(spelled(yours), spelled(par)) == verdict
}

test "a spill that can't be served in par has no Par" {
  expect nearest_par(played(drinks, spelled("eeww")), 3) is none
}

// A slow model, which lists every way to serve all three tables in `par` moves, on real scenes.
fn every_way(spill: Spill, par: Size) -> List<List<Direction>> {
  var ways = Map<Scene, List<List<Direction>>>()
  ways[spill.start] = [[]]
  for _ in 0..par {
    var longer = Map<Scene, List<List<Direction>>>()
    for scene, leading in ways {
      for move in Direction.all {
        next = scene.after(move) else continue
        longer.get_or_insert(next, []).append(leading.map(moves => moves + [move]))
      }
    }

    ways = longer
  }

  ways.retain((scene, _) => spill.tips(scene) == spill.full_tips())
  ways.values().flat_map(leading => leading)
}

fn shared(first: [Direction], second: [Direction]) -> Int {
  var count = 0
  while count < first.size and second.get(count) == first[count] { count += 1 }
  count
}

test "wherever the player strays from a way to par, no way shares more of their moves than Par" {
  set_time_limit(120s)
  course = each(Course.drinks, :soup, :fish, :roast)
  spill = deal(each(1, 90, 9999), course)
  ways = every_way(spill, course.par)
  followed = ways.last() else panic("every spill can be served in par")
  for kept in 0..=course.par {
    for stray in Direction.all {
      yours = played(spill, followed[..kept] + [stray] + followed[kept..])
      par = nearest_par(yours, course.par) else panic("no Par was found")
      expect ways.has(par.moves)
      expect ways.map(way => shared(way, yours.moves)).max() == shared(par.moves, yours.moves)
    }
  }
}

test "a dessert that's stopped anywhere on a way to par is short by the rest of it" {
  set_time_limit(120s)
  (dessert, way) = (deal(1, :dessert), spelled("wneeewwwnwww"))
  for kept in 0..12 {
    par = nearest_par(played(dessert, way[..kept]), 12) else panic("no Par was found")
    expect judge(way[..kept], par.moves) == :stopped_short(12 - kept)
  }
}
