// Resuming time, and going on to the next course.
import test_tabs { css, wait }
import ./helpers { coach, described, land, moments, offers, open_game, play }

with test_tabs

test "README.md's example serves the drinks in four moves, and earns $44" {
  tab = open_game()
  expect moments(tab) == "8 moments left"
  play(tab, "ee")
  expect offers(tab) == ["Ready, $20", "$8", "Ready, $16"]
  play(tab, "ww")
  expect offers(tab) == ["Ready, $20", "Ready, $8", "Ready, $16"]
  land(tab)
  expect coach(tab)
    == "You served 3 of 3 tables, and earned $44. You carry 4 moments over to the next spill."
  tab.press("n")
  expect tab.texts(css("[aria-current=step]")) == ["Soup"] and moments(tab) == "13 moments left"
}

test "served tables tip once the dice land, and the unused moments carry over" {
  tab = open_game()
  tab.press("right")
  tab.press("right")
  tab.click("Resume time")
  expect tab.is_visible("Tips $0")
  wait(4s)
  expect tab.is_visible("Tips $36") and tab.count(css(".courses .served")) == 2
  expect coach(tab)
    == "You served 2 of 3 tables, and earned $36. You carry 6 moments over to the next spill."
  tab.click("Next course")
  expect moments(tab) == "15 moments left" and tab.is_visible("6 carried over · Par 6")
  expect tab.count(css(".beads .lit")) == 15 and tab.count(css(".beads .carried")) == 6
  expect tab.texts(css("[aria-current=step]")) == ["Soup"]
}

test "falling dice can't be touched, and a double click skips nothing" {
  tab = open_game()
  tab.press("left")
  tab.press("left")
  left_as = described(tab)
  tab.double_click("Resume time")
  for key in ["left", "z", "r", "n", "t"] { tab.press(key) }
  wait(4s)
  expect described(tab) == left_as and tab.is_visible("Tips $8")
  tab.double_click("Next course")
  wait(2s)
  expect tab.texts(css("[aria-current=step]")) == ["Soup"]
  expect tab.is_visible("Resume time") and not tab.is_visible("Let the dice fall?")
}

test "the page asks before it lets a course go with no table served" {
  tab = open_game()
  tab.press("t")
  expect tab.is_visible("Let the dice fall?")
  tab.click("Cancel")
  expect tab.is_enabled("Step south")
  tab.press("t")
  tab.click("Let them fall")
  wait(3s)
  expect coach(tab).starts_with("You served 0 of 3 tables, and earned $0. You carry 8 moments")
}
