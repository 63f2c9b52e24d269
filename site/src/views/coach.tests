import test_tabs { BrowserTab, css, wait }
import ../helpers {
  coach, moments, open_game, play, requests_for, saved_after, six_courses_at_par, spelling,
}
import ../rules/evening { EveningNumber }

with test_tabs

// Opens the game in the last of these courses, and takes a hint.
fn open_hinted(courses: Str, number: EveningNumber = 1) -> BrowserTab {
  tab = open_game()
  tab.store(:local, "evening", saved_after(requests_for(courses), number: number))
  tab.press("h")
  tab
}

test "after a wrong step the hint shows the way back, and pays as it would have" {
  tab = open_hinted("ee")
  expect spelling(tab) == "ww"
  if each(true, false) { play(tab, "s") } else { tab.click("Step south") }
  expect spelling(tab) == "nww" and moments(tab) == "5 moments left"
  expect coach(tab).starts_with("“Psst. You can serve 3 of 3 tables, in 3 moments.”")
  expect tab.is_visible("Resuming now would pay $36, after a fee of $0.")
  play(tab, "nww")
  tab.press("t")
  wait(8s)
  expect tab.is_visible("This course pays $40, after a fee of $4.")
  expect coach(tab).contains("You carry 2 moments over")
}

test "undoing a step keeps the hint, but undoing a turn ends it, as does another turn" {
  tab = open_hinted("ee")
  play(tab, "s")
  tab.press("z")
  expect spelling(tab) == "ww" and moments(tab) == "6 moments left"
  tab.press(each("z", "right"))
  expect spelling(tab) == ""
}

test "another way that's just as short keeps the hint" {
  tab = open_hinted("eeww ")
  expect spelling(tab) == "esewse" and moments(tab) == "13 moments left"
  play(tab, "s")
  expect spelling(tab) == "eewse" and moments(tab) == "12 moments left"
  play(tab, "eewse")
  expect coach(tab) == "Every order is ready. Resume time!" and moments(tab) == "7 moments left"
}

const too_few =
  "Too few moments are left for the hint. Undo your steps to bring it back, or ask again."

test "a hint is withheld while it doesn't fit, even over a reload, and Undo brings it back" {
  tab = open_hinted("snsn")
  play(tab, "s")
  tab.reload()
  expect coach(tab) == too_few and moments(tab) == "3 moments left"
  play(tab, "nsn")
  expect coach(tab) == "You're out of moments. Undo some moves, or resume time as things are."
  for _ in 0..3 { tab.press("z") }
  expect coach(tab) == too_few
  tab.press("z")
  expect spelling(tab) == "eeww" and moments(tab) == "4 moments left"
}

test "a withheld hint is kept if asking again finds nothing" {
  tab = open_hinted("eesnsn")
  play(tab, "s")
  tab.press("h")
  expect coach(tab) == "The maître d’ sees nothing better in 1 moment."
  tab.press("z")
  expect spelling(tab) == "ww"
}

test "a hint is withheld in practice too, and neither the game nor a practice shows the other's" {
  set_time_limit(120s)
  tab = open_hinted("eesnsn ")
  play(tab, "wewewe")
  expect coach(tab) == too_few
  tab.press("l")
  expect coach(tab) == "You left par at move 3."
  for control in ["Undo", "Step back"] {
    tab.click("Yours")
    tab.click(css("#move-6 button"))
    tab.press("h")
    play(tab, "s")
    expect coach(tab) == too_few
    tab.click(control)
    expect spelling(tab) == (if control == "Undo" { "ww" } else { "" }) and coach(tab) != too_few
  }

  tab.press("escape")
  expect coach(tab) == too_few
}

test "asking again replaces the hint with a fresh one, for no further fee" {
  tab = open_hinted("eeww esewse ssswnwn ")
  expect spelling(tab) == "swswnwnw" and moments(tab) == "20 moments left"
  play(tab, "ws")
  expect spelling(tab) == "neswswnwnw" and moments(tab) == "18 moments left"
  if each(true, false) { tab.press("h") } else { tab.click("Hint") }
  expect spelling(tab) == "eeewnww" and moments(tab) == "18 moments left"

  // The roast offers $46, and own tips are still $0.
  play(tab, "eeewnww")
  expect tab.is_visible("Resuming now would pay $23, after a fee of $23.")
}

test "a kept hint still warns that there may be a better plan" {
  set_time_limit(120s)
  tab = open_hinted("{six_courses_at_par} ee", number: 90)
  expect moments(tab) == "19 moments left"
  expect coach(tab).contains("2 of 3 tables, in 7 moments. There may be a better plan")
  play(tab, "w")
  expect spelling(tab) == "nennnwww"
  expect coach(tab).contains("2 of 3 tables, in 8 moments. There may be a better plan")
}

// Six courses at par, after which the dessert begins.
table before_dessert(number: EveningNumber) -> Str {
  1    => "eeww esewse ssswnwn swswnwnw enwswswns ennnweesss "
  4    => "wsse wnnnes eswwsss eseeeswn nnessneee snensswsww "
  6    => "nnww wwsses esssess nwwwwnww nswssesen ssesssnenw "
  10   => "ewse nwwsse nnwsess wssesnes wwnnweeee seeessenss "
  else => panic("this evening hasn't been worked out")
}

// Resumes time in the dessert, and reads the receipt.
fn take_home(tab: BrowserTab) -> Text {
  tab.press("t")
  wait(8s)
  tab.click("Count your tips")
  tab.texts(css(".receipt .total dd")).join("")
}

const not_worth_it = "The maître d’ sees nothing worth the moments, and asks no fee."

test "there's no hint in the dessert if its moments cost more than it adds, except in practice" {
  set_time_limit(120s)
  tab = open_hinted("{before_dessert(1)}wnnnwwwww")
  expect spelling(tab) == "" and moments(tab) == "12 moments left"
  expect coach(tab) == not_worth_it and tab.is_visible("Hint (½ above $46)")
  expect take_home(tab) == "$326"
  tab.click(css(".receipt button", text: "Dessert"))
  tab.click(css("#move-9 button"))
  tab.press("h")
  expect spelling(tab) == "eennnseee" and coach(tab).contains("3 of 3 tables")
}

test "nor is there one that only breaks even" {
  set_time_limit(120s)
  tab = open_hinted("{before_dessert(4)}sswnwwss", number: 4)
  expect spelling(tab) == "" and coach(tab) == not_worth_it
  expect take_home(tab) == "$345"
}

test "steps keep a dessert's hint once it no longer pays, and asking again doesn't end it" {
  set_time_limit(120s)
  tab = open_hinted("{before_dessert(10)}neeeeeese", number: 10)
  play(tab, "n")
  expect spelling(tab) == "swwn"
  tab.press("h")
  expect coach(tab).starts_with("The maître d’ sees nothing worth the moments.")
  expect spelling(tab) == "swwn"
}

test "a dessert's hint is the best of those that pay for their moments, if only by a dollar" {
  set_time_limit(120s)
  (number, moves, hint, served, takings) = each(
    (6, "seess", "nne", 2, 319),
    (10, "neeeeeese", "wwn", 2, 321),
    (1, "", "wneeewwwnwww", 3, 304),
  )
  tab = open_hinted("{before_dessert(number)}{moves}", number: number)
  expect spelling(tab) == hint and coach(tab).contains("{served} of 3 tables")
  play(tab, hint)
  expect take_home(tab) == "${takings}"
}

// This was saved in evening 1's drinks, after south, north, south, north, a hint and south.
const withheld_hint_save: Str = embed "../rules/golden/withheld_hint.json"

test "a hint that an earlier version saved as withheld is still withheld, until Undo" {
  tab = open_game()
  tab.store(:local, "evening", withheld_hint_save)
  tab.reload()
  expect coach(tab) == too_few and moments(tab) == "3 moments left"
  tab.click("Undo")
  expect spelling(tab) == "eeww" and moments(tab) == "4 moments left"
}

test "a dessert's hint is priced and paid by the own tips from before a rewind" {
  set_time_limit(120s)
  tab = open_game()
  tab.store(:local, "evening", saved_after(requests_for(before_dessert(1))))
  play(tab, "wnnnwwwww")
  tab.click("Rewind")
  tab.click("Hint (½ above $46)")
  expect spelling(tab) == "wneeewwwnwww"
  play(tab, "wneeewwwnwww")
  expect tab.is_visible("Resuming now would pay $50, after a fee of $4.")
  expect take_home(tab) == "$327"
  expect tab.texts(css(".receipt dd"))[..3] == ["$318", "$9", "$327"]
}
