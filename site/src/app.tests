import test_tabs { css, wait }
import ./helpers { coach, described, moments, offers, open_game, reload_with }
import ./rules/samples { half_fee_hinted_save, half_fee_unhinted_save }

with test_tabs

test "a step moves the waiter and costs a moment, and a wall costs nothing" {
  tab = open_game()
  expect tab.is_disabled("Step north")
  tab.press("up")
  expect moments(tab) == "8 moments left"
  tab.click("Step south")
  expect described(tab)[0] == "The waiter is at column 2, row 2."
  expect moments(tab) == "7 moments left"
}

test "a turn brings up the face that its button showed, and turns the touching die too" {
  tab = open_game()
  before = described(tab)
  expect tab.attribute(css(".go-east .face"), "aria-label") == "6"
  tab.click("Tip G east")
  expect described(tab).filter(line => not before.has(line)) == [
    "Ruby die A is at column 4, row 1: 5 on top, 1 south, 3 east.",
    "Jade die G is at column 3, row 1: 6 on top, 3 south, 2 east.",
  ]
}

test "the waiter stops when the moments run out, and Undo and Rewind give them back" {
  tab = open_game()
  start = described(tab)
  expect tab.is_disabled("Undo") and tab.is_disabled("Rewind")
  for key in ["left", "right", "down", "right", "down", "right", "up", "up"] { tab.press(key) }
  stuck = described(tab)
  expect stuck[0] == "The waiter is at column 4, row 2."
  tab.press("left")
  expect described(tab) == stuck
    and moments(tab) == "0 moments left"
    and tab.is_disabled("Step west")
  tab.press("z")
  expect moments(tab) == "1 moment left"
  tab.click("Rewind")
  expect described(tab) == start and moments(tab) == "8 moments left"
}

test "an order is marked as ready only while its dice show it" {
  tab = open_game()
  expect tab.texts(css(".orders h2"))
    == ["Ruby table: A run of 3", "Gold table: A single 4", "Jade table: All odd"]
  expect offers(tab) == ["$20", "$8", "$16"]
  tab.click("Tip G east")
  tab.click("Tip G east")
  expect offers(tab) == ["Ready, $20", "$8", "Ready, $16"]
  expect tab.count(css(".orders .party-ruby circle")) == 4 + 5 + 6
  tab.click("Tip G east")
  expect offers(tab) == ["$20", "$8", "Ready, $16"]
}

test "served tables tip once the dice land, and the unused moments carry over" {
  tab = open_game()
  tab.press("right")
  tab.press("right")
  tab.click("Resume time")
  expect tab.is_visible("Tips $0")
  wait(4s)
  expect tab.is_visible("Tips $36") and tab.count(css(".courses .served")) == 2
  expect coach(tab)
    == "You served 2 of 3 tables, and earned $36. You carry 6 moments over to the next spill."
  tab.click("Next course")
  expect moments(tab) == "15 moments left" and tab.is_visible("6 carried over · Par 6")
  expect tab.count(css(".beads .lit")) == 15 and tab.count(css(".beads .carried")) == 6
  expect tab.texts(css("[aria-current=step]")) == ["Soup"]
}

test "falling dice can't be touched, and a double click skips nothing" {
  tab = open_game()
  tab.press("left")
  tab.press("left")
  left_as = described(tab)
  tab.double_click("Resume time")
  for key in ["left", "z", "r", "n", "t"] { tab.press(key) }
  wait(4s)
  expect described(tab) == left_as and tab.is_visible("Tips $8")
  tab.double_click("Next course")
  wait(2s)
  expect tab.texts(css("[aria-current=step]")) == ["Soup"]
  expect tab.is_visible("Resume time") and not tab.is_visible("Let the dice fall?")
}

test "the page asks before it lets a course go with no table served" {
  tab = open_game()
  tab.press("t")
  expect tab.is_visible("Let the dice fall?")
  tab.click("Cancel")
  expect tab.is_enabled("Step south")
  tab.press("t")
  tab.click("Let them fall")
  wait(3s)
  expect coach(tab).starts_with("You served 0 of 3 tables, and earned $0. You carry 8 moments")
}

test "games that were saved under the old fee still open" {
  tab = open_game()
  reload_with(tab, half_fee_hinted_save)
  expect tab.is_visible("Tips $22")
  reload_with(tab, half_fee_unhinted_save)
  expect offers(tab) == ["$20", "$8", "Ready, $16"] and tab.is_visible("Hint (½ above $36)")
}

test "the sound stays muted after a reload" {
  tab = open_game()
  tab.click("Mute")
  tab.reload()
  expect tab.is_visible("Unmute")
}

test "keys don't play the game while the help is open" {
  tab = open_game()
  tab.press("?")
  expect tab.is_visible("Mind the neighbors.") and tab.is_visible("Keep your hint.")
  expect tab.has_text(css(".help"), "only gives a hint that takes home more than resuming time")
  tab.press("down")
  tab.click("Back to the dice")
  expect moments(tab) == "8 moments left"
  tab.press("down")
  expect moments(tab) == "7 moments left"
}

test "the page fits a phone" {
  tab = open_game()
  tab.resize(each(320, 390), 800)
  expect not tab.overflows_horizontally(css("html"))
  for key in ["right", "right", "h"] {
    tab.press(key)
    expect not tab.overflows_horizontally(css("html"))
  }
}

test "random clicks and keys don't break the page" {
  set_time_limit(120s)
  open_game().run_random_steps(60)
}
