// Steps, turns and undos, by the buttons and the keys.
import test_tabs { css }
import ./helpers { described, moments, offers, open_game }

with test_tabs

test "a step moves the waiter and costs a moment, and a wall costs nothing" {
  tab = open_game()
  expect tab.is_disabled("Step north")
  tab.press("up")
  expect moments(tab) == "8 moments left"
  tab.click("Step south")
  expect described(tab)[0] == "The waiter is at column 2, row 2."
  expect moments(tab) == "7 moments left"
}

test "a turn brings up the face that its button showed, and turns the touching die too" {
  tab = open_game()
  before = described(tab)
  expect tab.attribute(css(".go-east .face"), "aria-label") == "6"
  tab.click("Tip G east")
  expect described(tab).filter(line => not before.has(line)) == [
    "Ruby die A is at column 4, row 1: 5 on top, 1 south, 3 east.",
    "Jade die G is at column 3, row 1: 6 on top, 3 south, 2 east.",
  ]
}

test "the waiter stops when the moments run out, and Undo and Rewind give them back" {
  tab = open_game()
  start = described(tab)
  expect tab.is_disabled("Undo") and tab.is_disabled("Rewind")
  for key in ["left", "right", "down", "right", "down", "right", "up", "up"] { tab.press(key) }
  stuck = described(tab)
  expect stuck[0] == "The waiter is at column 4, row 2."
  tab.press("left")
  expect described(tab) == stuck
    and moments(tab) == "0 moments left"
    and tab.is_disabled("Step west")
  tab.press("z")
  expect moments(tab) == "1 moment left"
  tab.click("Rewind")
  expect described(tab) == start and moments(tab) == "8 moments left"
}

test "an order is marked as ready only while its dice show it" {
  tab = open_game()
  expect tab.texts(css(".orders h2"))
    == ["Ruby table: A run of 3", "Gold table: A single 4", "Jade table: All odd"]
  expect offers(tab) == ["$20", "$8", "$16"]
  tab.click("Tip G east")
  tab.click("Tip G east")
  expect offers(tab) == ["Ready, $20", "$8", "Ready, $16"]
  expect tab.count(css(".orders .party-ruby circle")) == 4 + 5 + 6
  tab.click("Tip G east")
  expect offers(tab) == ["$20", "$8", "Ready, $16"]
}
