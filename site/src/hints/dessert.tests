// In the dessert, a hint has to be worth its moments.
import test_tabs { css }
import ../helpers {
  coach, finish_course, hint_moves, moments, open_after, play, six_courses_at_par, sums, taken_home,
}

with test_tabs

const not_worth_it = "The maître d’ sees nothing worth the moments, and asks no fee."

test "there's no hint in the dessert if its moments cost more than it adds, except in practice" {
  set_time_limit(120s)
  tab = open_after("{six_courses_at_par(1)}wnnnwwwww")
  tab.press("h")
  expect hint_moves(tab) == "" and moments(tab) == "12 moments left"
  expect coach(tab) == not_worth_it and tab.is_visible("Hint (½ above $46)")
  finish_course(tab, "")
  expect taken_home(tab) == "$326"
  tab.click(css(".receipt button", text: "Dessert"))
  tab.click(css("#move-9 button"))
  tab.press("h")
  expect hint_moves(tab) == "eennnseee" and coach(tab).contains("3 of 3 tables")
}

test "there's no hint in the dessert if it would only break even" {
  set_time_limit(120s)
  tab = open_after("{six_courses_at_par(4)}sswnwwss", number: 4)
  tab.press("h")
  expect hint_moves(tab) == "" and coach(tab) == not_worth_it
  finish_course(tab, "")
  expect taken_home(tab) == "$345"
}

test "steps keep a dessert's hint once it no longer pays, and asking again doesn't end it" {
  set_time_limit(120s)
  tab = open_after("{six_courses_at_par(10)}neeeeeese", number: 10)
  tab.press("h")
  play(tab, "n")
  expect hint_moves(tab) == "swwn"
  tab.press("h")
  expect coach(tab).starts_with("The maître d’ sees nothing worth the moments.")
  expect hint_moves(tab) == "swwn"
}

test "a dessert's hint is the best of those that pay for their moments, if only by a dollar" {
  set_time_limit(120s)
  (number, moves, hint, served, takings) = each(
    (6, "seess", "nne", 2, 319),
    (10, "neeeeeese", "wwn", 2, 321),
    (1, "", "wneeewwwnwww", 3, 304),
  )
  tab = open_after("{six_courses_at_par(number)}{moves}", number: number)
  tab.press("h")
  expect hint_moves(tab) == hint and coach(tab).contains("{served} of 3 tables")
  finish_course(tab, hint)
  expect taken_home(tab) == "${takings}"
}

test "a dessert's hint is priced and paid by the own tips from before a rewind" {
  set_time_limit(120s)
  tab = open_after(six_courses_at_par(1))
  play(tab, "wnnnwwwww")
  tab.click("Rewind")
  tab.click("Hint (½ above $46)")
  expect hint_moves(tab) == "wneeewwwnwww"
  play(tab, "wneeewwwnwww")
  expect tab.is_visible("Resuming now would pay $50, after a fee of $4.")
  finish_course(tab, "")
  expect sums(tab)[..3] == ["$318", "$9", "$327"]
}
