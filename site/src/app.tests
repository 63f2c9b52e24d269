// The page as a whole: its sound, its help, and whatever a player might do to it.
import test_tabs { css }
import ./helpers { moments, open_game }

with test_tabs

test "the sound stays muted after a reload" {
  tab = open_game()
  tab.click("Mute")
  tab.reload()
  expect tab.is_visible("Unmute")
}

test "keys don't play the game while the help is open" {
  tab = open_game()
  tab.press("?")
  expect tab.is_visible("Mind the neighbors.") and tab.is_visible("Keep your hint.")
  expect tab.has_text(css(".help"), "only gives a hint that takes home more than resuming time")
  tab.press("down")
  tab.click("Back to the dice")
  expect moments(tab) == "8 moments left"
  tab.press("down")
  expect moments(tab) == "7 moments left"
}

test "random clicks and keys don't break the page" {
  set_time_limit(120s)
  open_game().run_random_steps(60)
}
