import test_tabs { css }
import ../helpers {
  coach, finish_course, hard_dessert_of_90, hint_moves, land, moments, open_after, open_game, play,
  reload_with, six_courses_at_par, sums, taken_home,
}
import ../rules/samples { withheld_hint_save }

with test_tabs

test "after a wrong step the hint shows the way back, and pays as it would have" {
  tab = open_after("ee")
  tab.press("h")
  expect hint_moves(tab) == "ww"
  if each(true, false) { play(tab, "s") } else { tab.click("Step south") }
  expect hint_moves(tab) == "nww" and moments(tab) == "5 moments left"
  expect coach(tab).starts_with("“Psst. You can serve 3 of 3 tables, in 3 moments.”")
  expect tab.is_visible("Resuming now would pay $36, after a fee of $0.")
  play(tab, "nww")
  land(tab)
  expect tab.is_visible("This course pays $40, after a fee of $4.")
  expect coach(tab).contains("You carry 2 moments over")
}

test "undoing a step keeps the hint, but undoing a turn ends it, as does another turn" {
  tab = open_after("ee")
  tab.press("h")
  play(tab, "s")
  tab.press("z")
  expect hint_moves(tab) == "ww" and moments(tab) == "6 moments left"
  tab.press(each("z", "right"))
  expect hint_moves(tab) == ""
}

test "another way that's just as short keeps the hint" {
  tab = open_after("eeww ")
  tab.press("h")
  expect hint_moves(tab) == "esewse" and moments(tab) == "13 moments left"
  play(tab, "s")
  expect hint_moves(tab) == "eewse" and moments(tab) == "12 moments left"
  play(tab, "eewse")
  expect coach(tab) == "Every order is ready. Resume time!" and moments(tab) == "7 moments left"
}

const too_few =
  "Too few moments are left for the hint. Undo your steps to bring it back, or ask again."

test "a hint is withheld while it doesn't fit, even over a reload, and Undo brings it back" {
  tab = open_after("snsn")
  tab.press("h")
  play(tab, "s")
  tab.reload()
  expect coach(tab) == too_few and moments(tab) == "3 moments left"
  play(tab, "nsn")
  expect coach(tab) == "You're out of moments. Undo some moves, or resume time as things are."
  for _ in 0..3 { tab.press("z") }
  expect coach(tab) == too_few
  tab.press("z")
  expect hint_moves(tab) == "eeww" and moments(tab) == "4 moments left"
}

test "a withheld hint is kept if asking again finds nothing" {
  tab = open_after("eesnsn")
  tab.press("h")
  play(tab, "s")
  tab.press("h")
  expect coach(tab) == "The maître d’ sees nothing better in 1 moment."
  tab.press("z")
  expect hint_moves(tab) == "ww"
}

test "a hint is withheld in practice too, and neither the game nor a practice shows the other's" {
  set_time_limit(120s)
  tab = open_after("eesnsn ")
  tab.press("h")
  play(tab, "wewewe")
  expect coach(tab) == too_few
  tab.press("l")
  expect coach(tab) == "You left par at move 3."
  for control in ["Undo", "Step back"] {
    tab.click("Yours")
    tab.click(css("#move-6 button"))
    tab.press("h")
    play(tab, "s")
    expect coach(tab) == too_few
    tab.click(control)
    expect hint_moves(tab) == (if control == "Undo" { "ww" } else { "" }) and coach(tab) != too_few
  }

  tab.press("escape")
  expect coach(tab) == too_few
}

test "asking again replaces the hint with a fresh one, for no further fee" {
  tab = open_after("eeww esewse ssswnwn ")
  tab.press("h")
  expect hint_moves(tab) == "swswnwnw" and moments(tab) == "20 moments left"
  play(tab, "ws")
  expect hint_moves(tab) == "neswswnwnw" and moments(tab) == "18 moments left"
  if each(true, false) { tab.press("h") } else { tab.click("Hint") }
  expect hint_moves(tab) == "eeewnww" and moments(tab) == "18 moments left"

  // The roast offers $46, and own tips are still $0.
  play(tab, "eeewnww")
  expect tab.is_visible("Resuming now would pay $23, after a fee of $23.")
}

test "a kept hint still warns that there may be a better plan" {
  set_time_limit(120s)
  tab = open_after(hard_dessert_of_90, number: 90)
  tab.press("h")
  expect moments(tab) == "19 moments left"
  expect coach(tab).contains("2 of 3 tables, in 7 moments. There may be a better plan")
  play(tab, "w")
  expect hint_moves(tab) == "nennnwww"
  expect coach(tab).contains("2 of 3 tables, in 8 moments. There may be a better plan")
}

const not_worth_it = "The maître d’ sees nothing worth the moments, and asks no fee."

test "there's no hint in the dessert if its moments cost more than it adds, except in practice" {
  set_time_limit(120s)
  tab = open_after("{six_courses_at_par(1)}wnnnwwwww")
  tab.press("h")
  expect hint_moves(tab) == "" and moments(tab) == "12 moments left"
  expect coach(tab) == not_worth_it and tab.is_visible("Hint (½ above $46)")
  finish_course(tab, "")
  expect taken_home(tab) == "$326"
  tab.click(css(".receipt button", text: "Dessert"))
  tab.click(css("#move-9 button"))
  tab.press("h")
  expect hint_moves(tab) == "eennnseee" and coach(tab).contains("3 of 3 tables")
}

test "nor is there one that only breaks even" {
  set_time_limit(120s)
  tab = open_after("{six_courses_at_par(4)}sswnwwss", number: 4)
  tab.press("h")
  expect hint_moves(tab) == "" and coach(tab) == not_worth_it
  finish_course(tab, "")
  expect taken_home(tab) == "$345"
}

test "steps keep a dessert's hint once it no longer pays, and asking again doesn't end it" {
  set_time_limit(120s)
  tab = open_after("{six_courses_at_par(10)}neeeeeese", number: 10)
  tab.press("h")
  play(tab, "n")
  expect hint_moves(tab) == "swwn"
  tab.press("h")
  expect coach(tab).starts_with("The maître d’ sees nothing worth the moments.")
  expect hint_moves(tab) == "swwn"
}

test "a dessert's hint is the best of those that pay for their moments, if only by a dollar" {
  set_time_limit(120s)
  (number, moves, hint, served, takings) = each(
    (6, "seess", "nne", 2, 319),
    (10, "neeeeeese", "wwn", 2, 321),
    (1, "", "wneeewwwnwww", 3, 304),
  )
  tab = open_after("{six_courses_at_par(number)}{moves}", number: number)
  tab.press("h")
  expect hint_moves(tab) == hint and coach(tab).contains("{served} of 3 tables")
  finish_course(tab, hint)
  expect taken_home(tab) == "${takings}"
}

test "a hint that an earlier version saved as withheld is still withheld, until Undo" {
  tab = open_game()
  reload_with(tab, withheld_hint_save)
  expect coach(tab) == too_few and moments(tab) == "3 moments left"
  tab.click("Undo")
  expect hint_moves(tab) == "eeww" and moments(tab) == "4 moments left"
}

test "a dessert's hint is priced and paid by the own tips from before a rewind" {
  set_time_limit(120s)
  tab = open_after(six_courses_at_par(1))
  play(tab, "wnnnwwwww")
  tab.click("Rewind")
  tab.click("Hint (½ above $46)")
  expect hint_moves(tab) == "wneeewwwnwww"
  play(tab, "wneeewwwnwww")
  expect tab.is_visible("Resuming now would pay $50, after a fee of $4.")
  finish_course(tab, "")
  expect sums(tab)[..3] == ["$318", "$9", "$327"]
}
