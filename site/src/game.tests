import test_tabs { BrowserTab, css, wait }
import ./helpers { described, moments, open_game, play }

with test_tabs

fn finish_course(tab: BrowserTab, moves: Str) {
  play(tab, moves)
  tab.press("t")
  wait(8s)
  tab.press("n")
  wait(2s)
}

test "a whole evening ends with a receipt that adds up" {
  set_time_limit(180s)
  tab = open_game()

  // The first course misses the gold table, and the second takes a hint.
  finish_course(tab, "ee")
  tab.press("h")
  for moves in ["esewse", "ssswnwn", "swswnwnw", "enwswswns", "ennnweesss", "wneeewwwnwww"] {
    finish_course(tab, moves)
  }

  expect tab.texts(css(".receipt td")).chunks(4).map(row => row.join(", ")) == [
    "Drinks, 2 of 3, 2 (4), $36",
    "Soup (hint), 3 of 3, 6 (6), $20",
    "Fish, 3 of 3, 7 (7), $52",
    "Roast, 3 of 3, 8 (8), $46",
    "Salad, 3 of 3, 9 (9), $44",
    "Cheese, 3 of 3, 10 (10), $42",
    "Dessert, 3 of 3, 12 (12), $54",
  ]
  expect tab.texts(css(".receipt dd")) == ["$294", "$11", "$305"]
  expect tab.is_visible("Head Waiter")
  tab.click("Next evening")
  expect tab.is_visible("Evening 2")
    and tab.is_visible("Tips $0")
    and moments(tab) == "8 moments left"
}

test "another evening is chosen by a number, and a wrong or canceled one changes nothing" {
  tab = open_game()
  start = described(tab)
  play(tab, "s")
  tab.click("Evening 1")
  for wrong in ["", "0", "10000", "z"] {
    tab.type("Number", wrong)
    expect tab.is_disabled("Start")
  }

  tab.click("Cancel")
  expect moments(tab) == "7 moments left"
  tab.click("Evening 1")
  tab.type("Number", "42")
  tab.click("Start")
  expect tab.is_visible("Evening 42")
    and moments(tab) == "8 moments left"
    and described(tab) != start
}
