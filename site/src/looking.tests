// Opening and leaving a look back, going along its tracks, and practice.
import json
import test_tabs { BrowserTab, css, wait }
import ./helpers {
  all_spent_on_cheese, chosen, coach, described, hint_moves, hold, listed, looked_at, moments,
  open_after, open_game, play, reload_with, six_courses_at_par, store_save, stored_save, sums,
}
import ./rules/evening { Evening }
import ./rules/samples { first_version_save }

with test_tabs

fn ready(tab: BrowserTab) -> Int { tab.count(css(".orders .met")) }

test "L does nothing until the dice are seen to land, and then opens the start of Yours" {
  tab = open_game()
  start = described(tab)
  play(tab, "eesnww")
  for key in ["l", "t", "l"] {
    tab.press(key)
    expect looked_at(tab) == "" and not tab.is_visible("Look back")
    expect tab.count(css(".courses button")) == 0
  }

  wait(8s)
  tab.press("l")
  expect looked_at(tab) == "Drinks" and described(tab) == start
  expect moments(tab) == "8 moments left" and ready(tab) == 0
  expect coach(tab) == "You left par at move 3."
}

test "the Look back button gives a verdict, and going back leaves the landing as it was" {
  (moves, verdict) = each(
    ("ww", "You stopped 2 moves short, on the way to par."),
    ("wwe", "You stopped 1 move short, on the way to par."),
    ("ewew", "You played at par."),
    ("eewws", "You left par at move 5."),
  )
  tab = open_after("{moves}t")
  landing = tab.screen()
  tab.click("Look back")
  tab.press("n")
  expect coach(tab) == verdict and not tab.is_visible("Next course")
  tab.double_click("Back to the evening")
  expect tab.screen() == landing
}

test "a look back has its own course's orders, moments and par" {
  tab = open_after("ee es ")
  tab.click("Soup")
  expect moments(tab) == "15 moments left" and tab.is_visible("6 carried over · Par 6")
  tab.click("Drinks")
  expect tab.is_visible("Par 4") and tab.count(css(".beads i")) == 8
  expect tab.texts(css(".orders h2"))[1] == "Gold table: A single 4"
  tab.press("l")
  expect looked_at(tab) == "Soup"
}

test "an earlier course can be opened while the next tray flies, and shows none of that" {
  tab = open_after("eet")
  tab.press("l")
  still = tab.color_at(css("canvas"), 20.0, 600.0)
  for key in ["escape", "n", "l"] { tab.press(key) }
  expect looked_at(tab) == "Drinks" and tab.color_at(css("canvas"), 20.0, 600.0) == still
}

test "starting an evening ends a look back, but declining to doesn't" {
  tab = open_after("ee ")
  tab.press("l")
  for (answer, course) in [("Keep playing", "Drinks"), ("Give it up", "")] {
    tab.click("Evening 1")
    tab.press("enter")
    tab.click(answer)
    expect looked_at(tab) == course
  }

  tab.press("l")
  expect looked_at(tab) == "" and tab.is_disabled("Resume time")
}

test "Escape closes the help, and leaves the look back under it" {
  tab = open_after("eet")
  for key in ["l", "?"] { tab.press(key) }
  expect tab.is_visible("Look back.") and tab.is_visible("Practice.")
  tab.press("escape")
  expect looked_at(tab) == "Drinks" and not tab.is_visible(css("dialog"))
}

const no_moves = "Drinks can't be looked back at, since its moves weren't saved."

test "a course that was saved without its moves says so, and the game goes on" {
  tab = open_game()
  reload_with(tab, first_version_save)
  wait(2s)
  if each(true, false) { tab.click("Drinks") } else { tab.press("l") }
  expect coach(tab).starts_with(no_moves) and looked_at(tab) == ""
  play(tab, "sewse")
  tab.press("t")
  tab.press("l")
  wait(8s)
  expect coach(tab).starts_with("You served 3 of 3")
  tab.press("l")
  expect looked_at(tab) == "Soup" and coach(tab) == "You played at par."
  tab.click("Drinks")
  expect looked_at(tab) == "Soup" and coach(tab) == no_moves
}

test "the receipt itself says if a course that's chosen on it was saved without its moves" {
  var evening = json.decode<Evening>(first_version_save)
  while not evening.is_over() {
    evening.resume_time()
    _ = evening.next_course()
  }

  tab = open_game()
  store_save(tab, json.encode(evening))
  tab.resize(844, 390)
  tab.click("Count your tips")
  tab.click(css(".receipt button", text: "Drinks"))
  expect tab.has_text(css(".receipt .note"), no_moves) and looked_at(tab) == ""
  expect 0.0 < tab.bounding_box(css(".receipt .note")).y < 300.0
}

test "a course whose save was forged so that it has no Par says so, and the game goes on" {
  tab = open_after("eet")
  honest = stored_save(tab)
  reload_with(tab, honest.replace(`{"total":4}`, `{"total":7}`))
  tab.press("l")
  expect looked_at(tab) == ""
  expect coach(tab) == "Drinks can't be looked back at, since its save is damaged."
  tab.press("n")
  expect tab.texts(css("[aria-current=step]")) == ["Soup"] and moments(tab) == "15 moments left"
}

test "a dessert that began short of par is lent the rest, and the receipt doesn't pay for that" {
  tab = open_after(all_spent_on_cheese)
  tab.press("t")
  tab.click("Let them fall")
  wait(4s)
  tab.click("Count your tips")
  before = sums(tab)
  records = tab.stored(:local, "records")
  expect before == ["$0", "$9", "$9", "$9"]
  tab.click(css(".receipt button", text: "Dessert"))
  expect looked_at(tab) == "Dessert" and not tab.is_visible(css(".receipt"))
  expect moments(tab) == "12 moments left" and tab.is_visible("3 lent · Par 12")
  expect coach(tab) == "You stopped 12 moves short, on the way to par."
  expect listed(tab) == ["No moves"] and tab.is_disabled("Play")
  tab.click("Par")
  tab.click("Play")
  wait(11s)
  expect ready(tab) == 3 and moments(tab) == "0 moments left"
  tab.press("escape")
  expect sums(tab) == before and tab.stored(:local, "records") == records

  // One that's opened from the game doesn't return to the receipt.
  for key in ["escape", "l", "escape"] { tab.press(key) }
  expect looked_at(tab) == "" and not tab.is_visible(css(".receipt"))
}

test "the whole of a receipt's row opens its course" {
  tab = open_after("{all_spent_on_cheese}t")
  tab.click("Count your tips")
  wait(1s)
  receipt = tab.bounding_box(css(".receipt"))
  row = tab.bounding_box(css(".receipt tr", showing: "Fish"))
  tab.point_at(css(".receipt"), row.x + row.width - 20.0 - receipt.x, row.y + 10.0 - receipt.y)
  tab.pointer_down()
  tab.pointer_up()
  expect looked_at(tab) == "Fish"
  tab.click("Back to the evening")
  expect tab.is_visible(css(".receipt"))
}

test "Escape returns to the receipt, even after going from one look back to another" {
  tab = open_after("{six_courses_at_par(1)}t")
  tab.click("Count your tips")
  tab.click(css(".receipt button", text: "Soup"))
  expect looked_at(tab) == "Soup"
  tab.click("Fish")
  expect looked_at(tab) == "Fish" and not tab.is_visible(css(".receipt"))
  tab.press("escape")
  expect looked_at(tab) == "" and tab.is_visible(css(".receipt"))
}

test "a track's moves are listed, and the room follows each step and jump" {
  tab = open_after("eesnwwt")
  landed = described(tab)
  tab.press("l")
  expect chosen(tab) == "Yours" and tab.is_disabled("Step back")
  expect listed(tab) == ["1 Tip G", "2 Tip G", "3 Step left par", "4 Step", "5 Tip D", "6 Tip D"]
  tab.press(",")
  tab.double_click("Step forward")
  expect moments(tab) == "6 moments left" and ready(tab) == 2
  expect tab.texts(css(".track [aria-current=true]")) == ["2 Tip G"]
  for _ in 0..5 { tab.press(".") }
  expect described(tab) == landed and moments(tab) == "2 moments left"
  expect tab.count(css(".orders circle")) == 15 + 4 + 11 and tab.is_disabled("Step forward")
  tab.click("Step back")
  tab.press(",")
  expect moments(tab) == "4 moments left" and ready(tab) == 2

  tab.click("Par")
  expect listed(tab) == ["1 Tip G", "2 Tip G", "3 Tip D", "4 Tip D"]
  expect moments(tab) == "8 moments left" and ready(tab) == 0
  tab.click(css("#move-4 button"))
  expect moments(tab) == "4 moments left" and ready(tab) == 3
  expect coach(tab) == "You left par at move 3."
}

test "Rewind goes back to the start of Yours, and starts no practice" {
  tab = open_after("eesnwwt")
  tab.press("l")
  tab.click(css("#move-4 button"))
  expect moments(tab) == "4 moments left"
  tab.press("r")
  expect chosen(tab) == "Yours" and tab.is_disabled("Step back")
  expect moments(tab) == "8 moments left" and listed(tab).size == 6
  expect tab.texts(css(".deck .segmented button")) == ["Yours", "Par"]
}

test "a track plays through, can be paused, and starts over from its end" {
  tab = open_after("eesnwwt")
  tab.set_reduced_motion(each(false, true))
  tab.press("l")
  tab.click("Play")
  wait(1500ms)
  tab.click("Pause")
  wait(3s)
  expect moments(tab) == "6 moments left"
  tab.press("p")
  wait(4s)
  expect moments(tab) == "2 moments left"
  tab.click("Play")
  expect moments(tab) == "8 moments left" and tab.is_visible("Pause")
}

test "choosing a track, stepping, or leaving the course stops a track that's playing" {
  tab = open_after("eesnww esewse ")
  for control in ["Par", "Step forward", "Drinks", "Back to the evening"] {
    for key in ["l", "p"] { tab.press(key) }
    tab.click(control)
    shown = tab.screen()
    wait(2s)
    expect tab.screen() == shown and not tab.is_visible("Pause")
  }
}

test "opening the course that's open lets its track play on" {
  tab = open_after("eesnwwt")
  for key in ["l", "p", "l"] { tab.press(key) }
  tab.click("Drinks")
  wait(6s)
  expect moments(tab) == "2 moments left"
}

test "a look back's keys do nothing in the game" {
  tab = open_after("ee es")
  soup = tab.screen()
  for key in [",", ".", "p", "escape"] { tab.press(key) }
  wait(2s)
  expect tab.screen() == soup
}

test "a move starts a practice from the position shown, and leaves Yours and the evening alone" {
  tab = open_after("eesnwwt")
  tab.press("l")
  expect not tab.is_visible("Practice")
  tab.click(css("#move-2 button"))
  play(tab, "ww")
  expect chosen(tab) == "Practice"
    and coach(tab) == "All three orders took 4 moments, and par is 4."
  for _ in 0..3 { tab.press("z") }
  expect listed(tab) == ["1 Tip G"] and moments(tab) == "7 moments left"
  tab.click("Yours")
  expect listed(tab).size == 6
  tab.click("Practice")
  play(tab, "snewsnw")
  expect coach(tab) == "All three orders took 8 moments, and par is 4."
  tab.press("z")
  play(tab, "s")
  expect coach(tab) == "You're out of moments. Undo some moves, and try another way."
  tab.click("Back to the evening")
  tab.click("Next course")
  expect moments(tab) == "11 moments left"
}

test "a move or a hint pauses a track that's playing" {
  (key, left) = each(("down", 6), ("h", 7))
  tab = open_after("eesnwwt")
  tab.press("l")
  tab.click("Par")
  tab.press("p")
  wait(500ms)
  tab.press(key)
  wait(2s)
  expect chosen(tab) == "Practice" and moments(tab) == "{left} moments left"
  expect tab.is_visible("Play")
}

test "opening the course that's open keeps its practice and its hint" {
  tab = open_after("eewwt")
  tab.press("l")
  play(tab, "sss")
  tab.press("h")
  hint = hint_moves(tab)
  for is_by_key in [true, false] {
    if is_by_key { tab.press("l") } else { tab.click("Drinks") }
    expect chosen(tab) == "Practice" and listed(tab).size == 3 and moments(tab) == "5 moments left"
    expect hint_moves(tab) == hint and not hint.is_empty()
  }
}

// Finding Par again for each repeat would run far past the time limit.
test "holding L in one of the hardest desserts takes no longer than a press" {
  set_time_limit(60s)
  courses = "wwwn eenenn wwnnees wssesnes seeenseee wwswssenen nswwwwsewwseee"
  tab = open_after("{courses}t", number: 2166)
  hold(tab, "l", repeats: 300)
  expect looked_at(tab) == "Dessert" and chosen(tab) == "Yours"
}

test "random clicks and keys don't break a look back" {
  set_time_limit(120s)
  tab = open_after("eesnww es ssswn")
  tab.press("l")
  tab.run_random_steps(60)
}
