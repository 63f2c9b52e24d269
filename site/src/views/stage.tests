import test_tabs { BoundingBox, BrowserTab, css, wait }
import ../helpers {
  all_spent_on_cheese, hard_dessert_of_90, land, moments, open_after, open_game, play, reload_with,
}

with test_tabs

fn is_within(box: BoundingBox, width: Int, height: Int) -> Bool {
  box.x >= 0.0
    and box.y >= 0.0
    and box.x + box.width <= F64(width)
    and box.y + box.height <= F64(height)
}

// The camera fits the whole floor into the canvas, so it's enough that all of that shows.
fn expect_all_to_show(tab: BrowserTab, width: Int, height: Int) {
  parts =
    "canvas, .coach, .moments, .orders li, :is(header, .banner, .deck, .tools, .onward) button"
  for box in tab.bounding_boxes(css(parts)) { expect is_within(box, width, height) }
  expect is_within(tab.bounding_box(css("aside")), width, height)
  expect tab.bounding_box(css("canvas")).height >= 220.0
  expect tab.count(css(".tools button")) == 3 and not tab.overflows_horizontally(css("html"))
}

test "on a phone, either way up, the game shows without scrolling" {
  set_time_limit(120s)
  (width, height) = each((844, 390), (375, 667))
  tab = open_game()
  tab.resize(width, height)
  room = tab.bounding_box(css("canvas"))
  for key in ["right", "right", "h"] {
    tab.press(key)
    expect_all_to_show(tab, width, height)
    expect tab.is_visible("Resume time") and tab.bounding_box(css("canvas")) == room
  }

  tab.press("t")
  wait(4s)
  expect tab.is_visible("Look back")
  expect_all_to_show(tab, width, height)

  reload_with(tab, "nonsense")
  expect_all_to_show(tab, width, height)
}

test "so does a look back, in which each of Par's moves can be reached" {
  set_time_limit(120s)
  (width, height) = each((844, 390), (375, 667))
  tab = open_after("{all_spent_on_cheese}t")
  tab.resize(width, height)
  for control in ["Cheese", "Hint (free)", "Dessert", "Par"] {
    tab.click(control)
    expect_all_to_show(tab, width, height)
  }

  for move in 1..=12 {
    tab.click(css("#move-{move} button"))
    expect moments(tab).starts_with("{12 - move} moment")
  }

  expect_all_to_show(tab, width, height)

  // The list scrolls to keep up with the steps.
  tab.click("Cheese")
  for _ in 0..30 { tab.press(".") }
  expect tab.bounding_box(css("#move-30")).overlaps(tab.bounding_box(css(".track")))
}

test "so does the longest hint, in the game and in practice" {
  set_time_limit(180s)
  tab = open_after(hard_dessert_of_90, number: 90)
  for is_practice in [false, true] {
    if is_practice {
      land(tab, is_giving_up: true)
      tab.press("l")
      play(tab, "ee")
    }

    tab.press("h")
    expect tab.has_text(css(".coach"), "There may be a better plan")
    for (width, height) in [(844, 390), (375, 667)] {
      tab.resize(width, height)
      expect_all_to_show(tab, width, height)
    }
  }
}
