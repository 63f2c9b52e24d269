// What's saved, and what the page does with a save that's old, damaged or can't be written.
import test_tabs { css, wait }
import ./helpers {
  choose_evening, coach, described, finish_course, moments, offers, open_game, play, reload_with,
  saved_after, store_save, stored_save,
}
import ./rules/samples { half_fee_hinted_save, half_fee_unhinted_save }

with test_tabs

test "a reload keeps the moves, the hint and its fee" {
  tab = open_game()
  finish_course(tab, "ee")
  tab.press("h")
  play(tab, "es")
  before = tab.screen()
  tab.reload()
  wait(2s)
  expect tab.screen() == before
  tab.click("Rewind")
  expect moments(tab) == "15 moments left"
}

test "games that were saved under the old fee still open" {
  tab = open_game()
  reload_with(tab, half_fee_hinted_save)
  expect tab.is_visible("Tips $22")
  reload_with(tab, half_fee_unhinted_save)
  expect offers(tab) == ["$20", "$8", "Ready, $16"] and tab.is_visible("Hint (½ above $36)")
}

test "a saved game that breaks the rules is ignored" {
  tab = open_game()
  play(tab, "s")
  text = stored_save(tab)
  (honest, forged) = each(
    (`"bottom":4`, `"bottom":3`),
    (`"budget":8`, `"budget":80`),
    (`"moves":["south"]`, `"moves":[]`),
  )
  expect text.contains(honest)
  reload_with(tab, text.replace(honest, forged))
  expect moments(tab) == "8 moments left"
    and described(tab)[0] == "The waiter is at column 2, row 1."
}

test "a saved game whose hint isn't true is ignored" {
  tab = open_game()
  tab.press("h")
  expect tab.is_visible(css(".coach ol"))
  text = stored_save(tab)
  (honest, forged) = each(
    (`["east","east","west","west"]`, `["north","north"]`),
    (`["east","east","west","west"]`, `["east","east"]`),
  )
  expect text.contains(honest)
  reload_with(tab, text.replace(honest, forged))
  expect not tab.is_visible(css(".coach ol")) and tab.is_visible("Hint (½ tips)")
}

test "a saved game whose bill has extra dice is ignored" {
  tab = open_game()
  finish_course(tab, "ee")
  expect tab.is_visible("Tips $36")
  text = stored_save(tab)
  reload_with(tab, text.replace(`"faces":[3]`, `"faces":[1,1,1,1]`))
  expect tab.is_visible("Tips $0")
}

const unread_notice = "Your saved game couldn't be read, so this is a new evening."

test "the player is told that a save couldn't be read, until the first move" {
  tab = open_game()
  expect coach(tab).starts_with("You tripped") and not tab.is_visible(unread_notice)
  reload_with(tab, "nonsense")
  expect tab.is_visible("Evening 1") and coach(tab).starts_with(unread_notice)
  play(tab, "s")
  expect not tab.is_visible(unread_notice)
  tab.press("z")
  expect not tab.is_visible(unread_notice)
  tab.reload()
  expect not tab.is_visible(unread_notice)
}

test "however a save is damaged, the notice outlasts all that isn't a move" {
  set_time_limit(180s)
  tab = open_game()
  honest = saved_after("ee ")
  damaged: List<Text> = [
    "",
    "null",
    `{}`,
    honest.first_bytes(999),
    honest.replace(`"budget":15`, `"budget":16`),
  ]
  for text in damaged {
    reload_with(tab, text)
    wait(2s)
    for key in ["up", "z", "h", "t"] {
      tab.press(key)
      expect coach(tab).starts_with(unread_notice)
    }

    tab.click("Let them fall")
    wait(2s)
    tab.press("n")
    expect coach(tab).starts_with(unread_notice) and moments(tab) == "17 moments left"
    play(tab, "s")
    expect not tab.is_visible(unread_notice)
  }
}

test "a save that's damaged while the page is open doesn't end its evening" {
  tab = open_game()
  play(tab, "ee")
  store_save(tab, "nonsense", is_heard: each(true, false))
  expect moments(tab) == "6 moments left" and not tab.is_visible(unread_notice)
  choose_evening(tab, 42)
  tab.click("Keep playing")
  play(tab, "s")
  tab.reload()
  expect moments(tab) == "5 moments left"
}

test "the game can be played when nothing can be saved" {
  tab = open_game()
  tab.set_storage_full(true)
  finish_course(tab, "eeww")
  expect tab.is_visible("Tips $44") and moments(tab) == "13 moments left"
}

test "moves that are made while storage is full are saved once there's room" {
  tab = open_game()
  play(tab, "e")
  tab.set_storage_full(true)
  play(tab, "eww")
  tab.set_storage_full(false)
  play(tab, "s")
  tab.reload()
  expect moments(tab) == "3 moments left"
}
