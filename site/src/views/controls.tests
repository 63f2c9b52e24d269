import test_tabs { BoundingBox, BrowserTab, css, wait }
import ../helpers { moments, open_game, play, spelling }

with test_tabs

fn tools(tab: BrowserTab) -> List<BoundingBox> { tab.bounding_boxes(css(".tools button")) }

test "a second click on the left end of Hint is still on Hint" {
  set_time_limit(120s)
  (width, height) = each((1280, 800), (844, 390), (375, 667))
  tab = open_game()
  tab.resize(width, height)
  places = tools(tab)
  play(tab, "ee")
  hint = tools(tab)[2]
  tab.point_at(css("main"), hint.x + 4.0, hint.y + hint.height / 2.0)
  for _ in 0..2 {
    tab.pointer_down()
    tab.pointer_up()
    wait(2s)
  }

  expect spelling(tab) == "ww" and moments(tab) == "6 moments left"
  expect hint == places[2] and tools(tab) == places
}
