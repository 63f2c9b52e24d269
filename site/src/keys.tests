// Keys that are held down.
import test_tabs { css }
import ./helpers {
  coach, hard_dessert_of_90, hint_moves, hold, moments, open_after, open_game, play, saved_after,
  store_save,
}

with test_tabs

// The first search takes over a second, so one for each repeat would run far past the time limit.
test "holding H in a hard dessert takes no longer than a press, and holding it again asks afresh" {
  set_time_limit(90s)
  tab = open_after(hard_dessert_of_90, number: 90)
  hold(tab, "h", repeats: 150)
  expect hint_moves(tab) == "nnnnwww" and coach(tab).contains("There may be a better plan")
  play(tab, "w")
  expect hint_moves(tab) == "nennnwww"
  hold(tab, "h", repeats: 30)
  expect coach(tab).contains("3 of 3 tables")
}

test "no key that makes no move holds up the page by being held, even on the Hint button" {
  set_time_limit(60s)
  tab = open_game()
  dessert = saved_after(hard_dessert_of_90, number: 90)
  for key in ["h", "enter", "space", "n", "l", "p", "escape"] {
    store_save(tab, dessert)
    tab.focus(css(".tools .hint"))
    hold(tab, key, repeats: 60)
    expect hint_moves(tab) == if key is "h" | "enter" | "space" { "nnnnwww" } else { "" }
  }
}

test "a held H asks once, in the game and in practice, whether or not there's a hint" {
  (is_practice, moves, first_hint) =
    each((false, "ee", "ww"), (true, "ee", "ww"), (false, "eesnsns", ""), (true, "eesnsns", ""))
  tab = open_game()
  if is_practice {
    store_save(tab, saved_after("t"))
    tab.press("l")
  }

  play(tab, moves)
  tab.key_down("h")
  expect hint_moves(tab) == first_hint

  // Asking from here would bring a hint.
  tab.click("Rewind")
  tab.key_repeat("h")
  expect hint_moves(tab) == ""
  tab.key_up("h")
  tab.press("h")
  expect hint_moves(tab) == "eeww"
}

test "held arrows, Z, comma and period repeat" {
  tab = open_game()
  hold(tab, "left", repeats: 5)
  expect moments(tab) == "2 moments left"
  hold(tab, "z", repeats: 1)
  expect moments(tab) == "4 moments left"
  store_save(tab, saved_after("eeww "))
  tab.press("l")
  hold(tab, ".", repeats: 3)
  expect moments(tab) == "4 moments left"
  hold(tab, ",", repeats: 2)
  expect moments(tab) == "7 moments left"
}
