// Several tabs share one game, and one that hasn't heard of another's moves only catches up.
import test_tabs { css, wait }
import ./helpers {
  described, moments, open_after, open_game, play, saved_after, store_save, stored_save,
}

with test_tabs

test "two tabs play one game, and a stale question doesn't drop the other's dice" {
  (first, second) = (open_game(), open_game())
  first.press("t")
  play(second, "ss")
  first.click("Let them fall")
  play(first, "n")
  expect moments(second) == "5 moments left" and described(first) == described(second)
}

test "a tab that's behind doesn't drop the dice of a course that it hasn't shown" {
  tab = open_game()
  play(tab, "ee")
  store_save(tab, saved_after("ee "), is_heard: false)
  tab.press("t")
  wait(5s)
  expect moments(tab) == "15 moments left" and tab.is_visible("Resume time")
}

test "a tab that's behind doesn't close the evening after its first course" {
  tab = open_after("eet")
  store_save(tab, saved_after("ee "), is_heard: false)
  tab.click("Next course")
  expect moments(tab) == "15 moments left" and not tab.is_visible(css(".receipt"))
}

test "whatever a tab that's behind is asked to do, it only catches up" {
  set_time_limit(180s)
  tab = open_game()
  newest = saved_after(each("ees", "ee "))
  store_save(tab, newest)
  caught_up = tab.screen()
  for control in [
    "Step south", "Undo", "Rewind", "Hint (½ above $36)", "Resume time", "Next course",
  ] {
    seen = saved_after(if control == "Next course" { "eet" } else { "ee" })
    store_save(tab, seen)
    store_save(tab, newest, is_heard: false)
    tab.click(control)
    wait(1s)
    expect stored_save(tab) == newest
    expect tab.screen() == caught_up
  }
}
