// Hints in a look back, which are free, and are kept apart from the game's.
import test_tabs { css, wait }
import ../helpers {
  chosen, coach, hint_moves, listed, looked_at, moments, open_after, open_game, play, stored_save,
}

with test_tabs

test "hints in a look back are free, and T and N do nothing there" {
  tab = open_after("eesnsns es")
  (soup, saved) = (tab.screen(), stored_save(tab))
  expect tab.texts(css(".courses button")) == ["Drinks"]
  tab.click("Drinks")
  tab.click(css("#move-7 button"))
  tab.click("Hint (free)")
  expect coach(tab) == "The maître d’ sees nothing better in 1 moment." and chosen(tab) == "Yours"
  tab.click(css("#move-3 button"))
  tab.click("Hint (free)")
  expect hint_moves(tab) == "nww" and chosen(tab) == "Practice"
  play(tab, "nww")
  practice = tab.screen()
  for key in ["t", "n"] { tab.press(key) }
  expect tab.screen() == practice and coach(tab) == "All three orders took 6 moments, and par is 4."
  tab.press("escape")
  expect moments(tab) == "8 moments left" and tab.is_visible("Tips $36")
  expect tab.is_visible("Hint (½ tips)") and tab.screen() == soup
  expect stored_save(tab) == saved and tab.stored_keys(:local) == ["evening"]
}

test "steps keep a hint in practice, but going along a track or choosing one ends it" {
  tab = open_after("eet")
  saved = stored_save(tab)
  tab.press("l")
  for control in [
    css("button", text: "Practice"),
    css("#move-1 button"),
    css("[aria-label='Step back']"),
  ] {
    tab.click("Yours")
    tab.click(css("#move-2 button"))
    tab.press("h")
    play(tab, "s")
    expect listed(tab).size == 3 and hint_moves(tab) == "nww"
    tab.press("z")
    expect hint_moves(tab) == "ww" and chosen(tab) == "Practice"
    tab.click(control)
    expect hint_moves(tab) == ""
  }

  expect stored_save(tab) == saved
}

test "the game's hint waits behind a look back, which a reload or another tab's move ends" {
  tab = open_after("eesnsns es")
  tab.press("h")
  tab.click("Drinks")
  expect hint_moves(tab) == "" and not tab.is_visible(css(".pay")) and tab.is_enabled("Hint (free)")
  for key in ["right", "r", "left"] { tab.press(key) }
  expect listed(tab) == ["1 Tip D"]
  tab.reload()
  expect looked_at(tab) == "" and moments(tab) == "8 moments left"
  expect hint_moves(tab) == "ewse" and tab.is_visible(css(".pay"))

  tab.press("l")
  other = open_game()
  for key in ["l", "left", "escape"] { other.press(key) }
  expect looked_at(tab) == "Drinks" and chosen(tab) == "Yours"
  tab.press("p")
  play(other, "e")
  wait(1s)
  expect looked_at(tab) == "" and moments(tab) == "7 moments left"
}
