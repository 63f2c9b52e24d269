// Keeping a hint through steps and undos, and withholding it while it doesn't fit.
import json
import test_tabs { css }
import ../helpers {
  coach, hard_dessert_of_90, hint_labels, hint_moves, land, moments, open_after, open_game, play,
  reload_with, saved_after, store_save, stored_save,
}
import ../picture/space { Spot, center_of }
import ../pixels { click_on }
import ../rules/evening { Evening }
import ../rules/floor { all_tiles }
import ../rules/samples { withheld_hint_save }

with test_tabs

test "after a wrong step the hint shows the way back, and pays as it would have" {
  tab = open_after("ee")
  tab.press("h")
  expect hint_moves(tab) == "ww"
  if each(true, false) { play(tab, "s") } else { tab.click("Step south") }
  expect hint_moves(tab) == "nww" and moments(tab) == "5 moments left"
  expect coach(tab).starts_with("“Psst. You can serve 3 of 3 tables, in 3 moments.”")
  expect tab.is_visible("Resuming now would pay $36, after a fee of $0.")
  play(tab, "nww")
  land(tab)
  expect tab.is_visible("This course pays $40, after a fee of $4.")
  expect coach(tab).contains("You carry 2 moments over")
}

test "undoing a step keeps the hint, but undoing a turn ends it, as does another turn" {
  tab = open_after("ee")
  tab.press("h")
  play(tab, "s")
  tab.press("z")
  expect hint_moves(tab) == "ww" and moments(tab) == "6 moments left"
  tab.press(each("z", "right"))
  expect hint_moves(tab) == ""
}

test "a step along another way that's just as short keeps the hint" {
  tab = open_after("eeww ")
  tab.press("h")
  expect hint_moves(tab) == "esewse" and moments(tab) == "13 moments left"
  play(tab, "s")
  expect hint_moves(tab) == "eewse" and moments(tab) == "12 moments left"
  play(tab, "eewse")
  expect coach(tab) == "Every order is ready. Resume time!" and moments(tab) == "7 moments left"
}

test "a kept hint still warns that there may be a better plan" {
  set_time_limit(120s)
  tab = open_after(hard_dessert_of_90, number: 90)
  tab.press("h")
  expect moments(tab) == "19 moments left"
  expect coach(tab).contains("2 of 3 tables, in 7 moments. There may be a better plan")
  play(tab, "w")
  expect hint_moves(tab) == "nennnwww"
  expect coach(tab).contains("2 of 3 tables, in 8 moments. There may be a better plan")
}

test "a click's whole walk keeps the hint, and so does rewinding it" {
  tab = open_after("eeww h")
  click_on(tab, Spot { x: 4.0, y: 1.0 })
  expect hint_moves(tab) == "wwsewse"
  expect moments(tab) == "10 moments left"
  tab.click("Rewind")
  expect hint_moves(tab) == "esewse"
  expect moments(tab) == "13 moments left"
}

test "a walk that's refused doesn't take away the hint" {
  tab = open_game()
  play(tab, "snsn")
  tab.press("h")
  click_on(tab, Spot { x: 4.0, y: 2.0 })
  expect coach(tab).starts_with("That takes 5 moments, and you have 4.")
  expect hint_labels(tab) == ["Tip G", "Tip G", "Tip D", "Tip D"]
}

test "wherever the player clicks, the moves that are listed are those of the hint on offer" {
  set_time_limit(180s)
  tab = open_game()
  short_of_time = saved_after("snsnh")
  for tile in all_tiles {
    store_save(tab, short_of_time)
    click_on(tab, center_of(tile))
    played = json.decode<Evening>(stored_save(tab))
    expect tab.count(css(".coach li")) == (played.attempt().hint?.moves.size else 0)
  }
}

const too_few =
  "Too few moments are left for the hint. Undo your steps to bring it back, or ask again."

test "a hint is withheld while it doesn't fit, even over a reload, and Undo brings it back" {
  tab = open_after("snsn")
  tab.press("h")
  play(tab, "s")
  tab.reload()
  expect coach(tab) == too_few and moments(tab) == "3 moments left"
  play(tab, "nsn")
  expect coach(tab) == "You're out of moments. Undo some moves, or resume time as things are."
  for _ in 0..3 { tab.press("z") }
  expect coach(tab) == too_few
  tab.press("z")
  expect hint_moves(tab) == "eeww" and moments(tab) == "4 moments left"
}

test "a hint that an earlier version saved as withheld is still withheld, until Undo" {
  tab = open_game()
  reload_with(tab, withheld_hint_save)
  expect coach(tab) == too_few and moments(tab) == "3 moments left"
  tab.click("Undo")
  expect hint_moves(tab) == "eeww" and moments(tab) == "4 moments left"
}

test "a withheld hint is kept if asking again finds nothing" {
  tab = open_after("eesnsn")
  tab.press("h")
  play(tab, "s")
  tab.press("h")
  expect coach(tab) == "The maître d’ sees nothing better in 1 moment."
  tab.press("z")
  expect hint_moves(tab) == "ww"
}

test "asking while a hint is withheld gives a fresh one that fits what's left" {
  tab = open_game()
  tab.press("h")
  for key in ["down", "up", "down", "up"] { tab.press(key) }
  expect hint_labels(tab) == ["Tip G", "Tip G", "Tip D", "Tip D"]
  tab.press("down")
  expect hint_labels(tab) == []
  tab.press("h")
  expect coach(tab).contains("2 of 3 tables, in 3 moments")
  tab.press("z")
  expect hint_labels(tab) == ["Tip G", "Tip G"]
}

test "a hint is withheld in practice, and neither the game nor a practice shows the other's" {
  set_time_limit(120s)
  tab = open_after("eesnsn ")
  tab.press("h")
  play(tab, "wewewe")
  expect coach(tab) == too_few
  tab.press("l")
  expect coach(tab) == "You left par at move 3."
  for control in ["Undo", "Step back"] {
    tab.click("Yours")
    tab.click(css("#move-6 button"))
    tab.press("h")
    play(tab, "s")
    expect coach(tab) == too_few
    tab.click(control)
    expect hint_moves(tab) == (if control == "Undo" { "ww" } else { "" }) and coach(tab) != too_few
  }

  tab.press("escape")
  expect coach(tab) == too_few
}
