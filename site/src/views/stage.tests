// What's painted on the canvas, at rest and while it moves.
import test_tabs { css, wait }
import ../helpers { moments, open_after, open_game, play }
import ../picture/seating { landed_size, table_of }
import ../picture/space { Spot, up }
import ../pixels { click_on, color_of, die_d, painted_faces }

with test_tabs

test "the canvas shows three faces of a die, before and after it's clicked" {
  tab = open_game()
  expect painted_faces(tab, die_d) == [3, 6, 5]
  click_on(tab, die_d)
  wait(1s)
  expect painted_faces(tab, die_d) == [5, 6, 4]
  expect moments(tab) == "7 moments left"
}

test "neither a touching die nor the waiter hides a pip" {
  tab = open_game()
  for key in ["right", "right", "down"] { tab.press(key) }
  wait(3s)
  expect painted_faces(tab, Spot { x: 2.0, z: 0.56 }) == [5, 3, 6]
  expect painted_faces(tab, die_d) == [3, 6, 5]
}

test "a die is painted on its table as it was left, and is still there after a reload" {
  tab = open_game()
  for key in ["left", "left", "t"] { tab.press(key) }
  wait(5s)
  on_table = table_of(:gold) + up * (landed_size / 2.0)
  expect painted_faces(tab, on_table, size: landed_size) == [4, 6, 2]
  tab.reload()
  wait(500ms)
  expect painted_faces(tab, on_table, size: landed_size) == [4, 6, 2]
}

test "a turn's animation starts from the die as it was before that turn" {
  tab = open_game()
  tab.press("left")
  wait(1s)
  tab.press("left")
  expect painted_faces(tab, die_d) == [5, 6, 4]
  wait(1s)
  expect painted_faces(tab, die_d) == [4, 6, 2]
}

test "with reduced motion, a die turns at once" {
  tab = open_game()
  tab.set_reduced_motion(true)
  tab.press("left")
  expect painted_faces(tab, die_d) == [5, 6, 4]
}

test "a look back's steps are animated both ways, unless motion is reduced" {
  is_still = each(false, true)
  tab = open_after("wt")
  tab.set_reduced_motion(is_still)
  tab.press("l")
  for (key, before, after) in [(".", 3, 5), (",", 5, 3)] {
    tab.press(key)
    expect painted_faces(tab, die_d)[0] == if is_still { after } else { before }
    wait(1s)
    expect painted_faces(tab, die_d)[0] == after
  }
}

test "a table's bubble takes its color once its order is ready" {
  tab = open_game()
  bubble = table_of(:gold) + up * 2.13
  expect color_of(tab, bubble).b == 240
  play(tab, "ww")
  expect color_of(tab, bubble).b < 100
}

test "a look back's room is sepia, where the game's is blue" {
  tab = open_after("ee ")
  carpet = tab.color_at(css("canvas"), 20.0, 600.0)
  tab.press("l")
  faded = tab.color_at(css("canvas"), 20.0, 600.0)
  expect carpet.b > carpet.r and faded.b < faded.r
}
