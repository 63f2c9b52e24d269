// The page on small screens, and the buttons that have to stay put on any screen.
import test_tabs { BoundingBox, BrowserTab, css, open_blank_tab, wait }
import ./helpers {
  all_spent_on_cheese, hard_dessert_of_90, hint_moves, land, moments, open_after, open_game, play,
  reload_with, saved_after, six_courses_at_par,
}

with test_tabs

fn is_within(box: BoundingBox, width: Int, height: Int) -> Bool {
  box.x >= 0.0
    and box.y >= 0.0
    and box.x + box.width <= F64(width)
    and box.y + box.height <= F64(height)
}

// The camera fits the whole floor into the canvas, so it's enough that all of that shows.
fn expect_all_to_show(tab: BrowserTab, width: Int, height: Int) {
  parts =
    "canvas, .coach, .moments, .orders li, :is(header, .banner, .deck, .tools, .onward) button"
  for box in tab.bounding_boxes(css(parts)) { expect is_within(box, width, height) }
  expect is_within(tab.bounding_box(css("aside")), width, height)
  expect tab.bounding_box(css("canvas")).height >= 220.0
  expect tab.count(css(".tools button")) == 3 and not tab.overflows_horizontally(css("html"))
}

test "on a phone, either way up, the game shows without scrolling" {
  set_time_limit(120s)
  (width, height) = each((844, 390), (375, 667))
  tab = open_game()
  tab.resize(width, height)
  room = tab.bounding_box(css("canvas"))
  for key in ["right", "right", "h"] {
    tab.press(key)
    expect_all_to_show(tab, width, height)
    expect tab.is_visible("Resume time") and tab.bounding_box(css("canvas")) == room
  }

  tab.press("t")
  wait(4s)
  expect tab.is_visible("Look back")
  expect_all_to_show(tab, width, height)

  reload_with(tab, "nonsense")
  expect_all_to_show(tab, width, height)
}

test "on a phone, a look back shows without scrolling, and each of Par's moves can be reached" {
  set_time_limit(120s)
  (width, height) = each((844, 390), (375, 667))
  tab = open_after("{all_spent_on_cheese}t")
  tab.resize(width, height)
  for control in ["Cheese", "Hint (free)", "Dessert", "Par"] {
    tab.click(control)
    expect_all_to_show(tab, width, height)
  }

  for move in 1..=12 {
    tab.click(css("#move-{move} button"))
    expect moments(tab).starts_with("{12 - move} moment")
  }

  expect_all_to_show(tab, width, height)

  // The list scrolls to keep up with the steps.
  tab.click("Cheese")
  for _ in 0..30 { tab.press(".") }
  expect tab.bounding_box(css("#move-30")).overlaps(tab.bounding_box(css(".track")))
}

test "on a phone, the longest hint shows without scrolling, in the game and in practice" {
  set_time_limit(180s)
  tab = open_after(hard_dessert_of_90, number: 90)
  for is_practice in [false, true] {
    if is_practice {
      land(tab, is_giving_up: true)
      tab.press("l")
      play(tab, "ee")
    }

    tab.press("h")
    expect tab.has_text(css(".coach"), "There may be a better plan")
    for (width, height) in [(844, 390), (375, 667)] {
      tab.resize(width, height)
      expect_all_to_show(tab, width, height)
    }
  }
}

test "the page doesn't scroll sideways on a narrow phone" {
  tab = open_game()
  tab.resize(each(320, 390), 800)
  expect not tab.overflows_horizontally(css("html"))
  for key in ["right", "right", "h"] {
    tab.press(key)
    expect not tab.overflows_horizontally(css("html"))
  }
}

fn tools(tab: BrowserTab) -> List<BoundingBox> { tab.bounding_boxes(css(".tools button")) }

test "a second click on the left end of Hint is still on Hint" {
  set_time_limit(120s)
  (width, height) = each((1280, 800), (844, 390), (375, 667))
  tab = open_game()
  tab.resize(width, height)
  places = tools(tab)
  play(tab, "ee")
  hint = tools(tab)[2]
  tab.point_at(css("main"), hint.x + 4.0, hint.y + hint.height / 2.0)
  for _ in 0..2 {
    tab.pointer_down()
    tab.pointer_up()
    wait(2s)
  }

  expect hint_moves(tab) == "ww" and moments(tab) == "6 moments left"
  expect hint == places[2] and tools(tab) == places
}

// Phones either way up, a tablet, and windows that are too short for the whole panel.
const screens: List<(Int, Int)> = [
  (1280, 800), (844, 390), (375, 667), (320, 568), (360, 740), (390, 844), (768, 1024), (1280, 630),
  (900, 540),
]

// Where the three buttons are on each screen. All that they say has to show inside them.
fn tools_on_each_screen(tab: BrowserTab) -> List<List<BoundingBox>> {
  screens.map(((width, height)) => {
    tab.resize(width, height)
    places = tools(tab)
    if tab.count(css(".tools small")) > 0 {
      price = tab.bounding_box(css(".tools small"))
      expect places[2].x <= price.x and price.x + price.width <= places[2].x + places[2].width
    }

    expect not tab.overflows_horizontally(css(".tools .hint"))
    places
  })
}

test "on any screen, Undo, Rewind and Hint stay put through a course, whatever else is said" {
  set_time_limit(180s)
  tab = open_game()
  tab.set_reduced_motion(true)

  // These bring a notice, a price, a hint and its pay, a withheld hint and a landing. In the
  // dessert there's a warning too, and in a look back there's a third track.
  (saved, opening, stages) = each(
    ("nonsense", "", ["ee", "h", "snsns", "t"]),
    (saved_after(six_courses_at_par(90), number: 90), "", ["eeh", "nnnnwww", "h", "t"]),
    (saved_after("eeww "), "l", ["sss", "h", "ns", "z"]),
  )
  reload_with(tab, saved)
  wait(2s)
  if opening != "" { tab.press(opening) }
  places = tools_on_each_screen(tab)
  for keys in stages {
    play(tab, keys)
    wait(3s)
    for i, moved_to in tools_on_each_screen(tab) {
      expect (screens[i], moved_to) == (screens[i], places[i])
    }
  }
}

test "Undo, Rewind and Hint stay put as dice land on a touch screen, whose buttons are taller" {
  set_time_limit(120s)
  tab = open_blank_tab()
  tab.add_touch_screen()
  tab.visit("/")
  tab.set_frame_rate(5)
  wait(2s)
  places = tools_on_each_screen(tab)
  play(tab, "ee")
  for key in ["h", "t"] {
    tab.press(key)
    wait(4s)
    expect tools_on_each_screen(tab) == places
  }
}
