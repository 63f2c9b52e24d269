// Asking for a hint: what the maître d' says, and what it costs.
import test_tabs { BrowserTab, css, wait }
import ../helpers {
  coach, hard_dessert_of_90, hint_labels, hint_moves, land, moments, open_after, open_game, play,
  six_courses_untouched,
}
import ../picture/space { Spot }
import ../pixels { click_on }

with test_tabs

test "a hint counts down as it's followed, does what it promised, and costs half the tips" {
  tab = open_game()
  tab.click("Hint (½ tips)")
  expect coach(tab).contains("3 of 3 tables, in 4 moments")
  expect hint_labels(tab) == ["Tip G", "Tip G", "Tip D", "Tip D"]
  for key in ["right", "right", "left"] { tab.press(key) }
  expect hint_labels(tab) == ["Tip D"]
  tab.press("left")
  expect coach(tab) == "Every order is ready. Resume time!" and tab.is_disabled("Hint")
  tab.press("t")
  wait(5s)
  expect tab.is_visible("Tips $22")
}

fn pay(tab: BrowserTab) -> Text { tab.texts(css(".pay")).join("") }

test "the Hint button gives its price, and then the page shows the pay and the fee" {
  tab = open_game()
  play(tab, "ee")
  expect pay(tab) == ""
  tab.click("Hint (½ above $36)")
  expect pay(tab) == "Resuming now would pay $36, after a fee of $0."
  play(tab, "ww")
  expect pay(tab) == "Resuming now would pay $40, after a fee of $4."
  land(tab)
  expect tab.is_visible("Tips $40") and pay(tab) == "This course pays $40, after a fee of $4."
  expect coach(tab).contains("earned $40 after paying for the hint.")
}

test "a hint that isn't used costs nothing" {
  tab = open_game()
  play(tab, "ee")
  tab.press("h")
  land(tab)
  expect tab.is_visible("Tips $36") and coach(tab).contains("earned $36.")
}

test "own tips outlast a rewind and a reload, but not the course" {
  (moves, paid) = each(("eeww", 40), ("ww", 8))
  tab = open_game()
  play(tab, "ee")
  tab.click("Rewind")
  tab.reload()
  wait(2s)
  tab.click("Hint (½ above $36)")
  play(tab, moves)
  land(tab)
  expect tab.is_visible("Tips ${paid}")
  tab.click("Next course")
  expect tab.is_visible("Hint (½ tips)") and pay(tab) == ""
}

test "what's found after the first hint isn't the player's own" {
  tab = open_game()
  tab.press("h")
  play(tab, "ees")
  tab.click("Hint")
  play(tab, "nww")
  land(tab)
  expect tab.is_visible("Tips $22")
}

test "asking again replaces a hint with a fresh one, for no further fee" {
  tab = open_after("eeww esewse ssswnwn ")
  tab.press("h")
  expect hint_moves(tab) == "swswnwnw" and moments(tab) == "20 moments left"
  play(tab, "ws")
  expect hint_moves(tab) == "neswswnwnw" and moments(tab) == "18 moments left"
  if each(true, false) { tab.press("h") } else { tab.click("Hint") }
  expect hint_moves(tab) == "eeewnww" and moments(tab) == "18 moments left"

  // The roast offers $46, and own tips are still $0.
  play(tab, "eeewnww")
  expect tab.is_visible("Resuming now would pay $23, after a fee of $23.")
}

test "asking again clears a refusal, even if the fresh hint is the same" {
  tab = open_game()
  play(tab, "snsn")
  tab.press("h")
  click_on(tab, Spot { x: 4.0, y: 2.0 })
  expect coach(tab).starts_with("That takes 5 moments")
  tab.click("Hint")
  expect coach(tab).starts_with("“Psst. You can serve 3 of 3 tables, in 4 moments.”")
}

test "when nothing better fits, there's no hint and no fee" {
  tab = open_game()
  for key in ["right", "right", "down", "up", "down", "up", "down"] { tab.press(key) }
  tab.press("h")
  expect coach(tab) == "The maître d’ sees nothing better in 1 moment, and asks no fee."
  expect tab.is_visible("Hint (½ above $36)")
  land(tab)
  expect tab.is_visible("Tips $36")
}

test "the maître d' doesn't say that he asks no fee in a course that has had a hint" {
  tab = open_game()
  tab.press("h")
  play(tab, "eesnsns")
  tab.press("h")
  expect coach(tab) == "The maître d’ sees nothing better in 1 moment."
}

const doubt = "There may be a better plan, so it's worth rewinding and asking again."

test "a hint says that there may be a better plan, if the search gave up" {
  set_time_limit(120s)
  tab = open_after(hard_dessert_of_90, number: 90)
  tab.press("h")
  expect coach(tab).starts_with("“Psst. You can serve 2 of 3 tables, in 7 moments. {doubt}”")
  play(tab, "n")
  tab.reload()
  expect coach(tab).starts_with("“Psst. You can serve 2 of 3 tables, in 6 moments. {doubt}”")
  tab.click("Rewind")
  tab.press("h")
  expect coach(tab).starts_with("“Psst. You can serve 3 of 3 tables, in 12 moments.”")
}

test "the maître d' warns of a better plan if he gave up before he saw any gain" {
  set_time_limit(120s)
  tab = open_after("{six_courses_untouched}eennnnwww", number: 90)
  tab.press("h")

  // In the game he has tried every plan that's short enough to pay, but practice has no such limit.
  expect coach(tab) == "The maître d’ sees nothing worth the moments, and asks no fee."
  land(tab)
  tab.press("l")
  tab.click(css("#move-9 button"))
  tab.press("h")
  expect coach(tab) == "The maître d’ sees nothing better in 56 moments. {doubt}"
}
