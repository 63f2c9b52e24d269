import test_tabs { css, wait }
import ./helpers {
  choose_evening, coach, described, finish_course, moments, open_after, open_game, play,
  reload_with, saved_after, six_courses_at_par, six_courses_untouched, store_save, stored_save,
  sums,
}

with test_tabs

test "a whole evening ends with a receipt that adds up" {
  set_time_limit(180s)
  tab = open_game()
  tab.store(:local, "records", `{"takings": [[1, 200], [2, 400]]}`)

  // The first course misses the gold table, and the second takes a hint.
  finish_course(tab, "ee")
  tab.press("h")
  for moves in ["esewse", "ssswnwn", "swswnwnw", "enwswswns", "ennnweesss", "wneeewwwnwww"] {
    finish_course(tab, moves)
  }

  expect tab.texts(css(".receipt td")).chunks(4).map(row => row.join(", ")) == [
    "Drinks, 2 of 3, 2 (4), $36",
    "Soup (hint), 3 of 3, 6 (6), $20",
    "Fish, 3 of 3, 7 (7), $52",
    "Roast, 3 of 3, 8 (8), $46",
    "Salad, 3 of 3, 9 (9), $44",
    "Cheese, 3 of 3, 10 (10), $42",
    "Dessert, 3 of 3, 12 (12), $54",
  ]
  expect sums(tab) == ["$294", "$11", "$305", "$305"]
  expect tab.is_visible("Head Waiter")
  tab.resize(360, 740)
  wait(1s)
  expect tab.bounding_boxes(css(".receipt td")).all(cell => cell.x + cell.width < 360.0)
  tab.click("Next evening")
  expect tab.is_visible("Evening 2")
    and tab.is_visible("Tips $0")
    and moments(tab) == "8 moments left"
}

test "the receipt, the rank and the best takings all count own tips in full" {
  set_time_limit(180s)
  tab = open_game()

  // The evening offers $322. Earning $132 is just enough for this rank, and $114 wouldn't be.
  play(tab, "ee")
  tab.press("h")
  for moves in ["ww", "esewse", "ssswnwn"] { finish_course(tab, moves) }
  for _ in 0..4 { finish_course(tab, "", is_giving_up: true) }

  expect tab.texts(css(".receipt td"))[..4] == ["Drinks (hint)", "3 of 3", "4 (4)", "$40"]
  expect sums(tab) == ["$132", "$48", "$180", "$180"]
  expect tab.is_visible("Promising Trainee")
}

test "another evening is chosen by a number, and a wrong or canceled one changes nothing" {
  tab = open_game()
  start = described(tab)
  play(tab, "s")
  tab.click("Evening 1")
  for wrong in ["", "0", "10000", "z"] {
    tab.type("Number", wrong)
    expect tab.is_disabled("Start")
  }

  tab.click("Cancel")
  expect moments(tab) == "7 moments left"
  tab.click("Evening 1")
  tab.type("Number", "42")
  tab.click("Start")
  tab.click("Give it up")
  expect tab.is_visible("Evening 42")
    and moments(tab) == "8 moments left"
    and described(tab) != start
}

test "starting an evening asks before it ends one in progress, and Enter and Escape keep that" {
  set_time_limit(120s)
  tab = open_game()
  finish_course(tab, "eeww")
  soup = tab.screen()
  for key in ["enter", "escape"] {
    tab.click("Evening 1")
    tab.press("enter")
    expect tab.is_visible("Give up evening 1?")
    expect tab.is_visible("It isn't finished. You'd lose it, and its $44 in tips so far.")
    tab.press(key)
    expect tab.screen() == soup and tab.is_visible("Tips $44") and tab.is_focused("Evening 1")
  }

  choose_evening(tab, 42)
  tab.click("Give it up")
  expect tab.is_visible("Evening 42") and moments(tab) == "8 moments left"
  choose_evening(tab, 7)
  expect tab.is_visible("Evening 7") and not tab.is_visible(css("dialog"))
}

test "a worse evening leaves the best one on record, and can be played again" {
  set_time_limit(180s)
  tab = open_game()
  tab.store(:local, "records", `{"takings": [[1, 200]]}`)
  for _ in 0..7 { finish_course(tab, "", is_giving_up: true) }

  expect sums(tab) == ["$0", "$65", "$65", "$200"]
  expect tab.is_visible("Outwitted by the Cat")
  other = open_game()
  other.click("Count your tips")
  tab.double_click("Play it again")
  expect not other.is_visible(css(".receipt"))
  expect tab.is_visible("Evening 1") and moments(tab) == "8 moments left"
}

test "a reload keeps the moves, the hint and its fee" {
  tab = open_game()
  finish_course(tab, "ee")
  tab.press("h")
  play(tab, "es")
  before = tab.screen()
  tab.reload()
  wait(2s)
  expect tab.screen() == before
  tab.click("Rewind")
  expect moments(tab) == "15 moments left"
}

test "a saved game that breaks the rules is ignored" {
  tab = open_game()
  play(tab, "s")
  text = stored_save(tab)
  (honest, forged) = each(
    (`"bottom":4`, `"bottom":3`),
    (`"budget":8`, `"budget":80`),
    (`"moves":["south"]`, `"moves":[]`),
  )
  expect text.contains(honest)
  reload_with(tab, text.replace(honest, forged))
  expect moments(tab) == "8 moments left"
    and described(tab)[0] == "The waiter is at column 2, row 1."
}

const unread_notice = "Your saved game couldn't be read, so this is a new evening."

test "the player is told that a save couldn't be read, until the first move" {
  tab = open_game()
  expect coach(tab).starts_with("You tripped") and not tab.is_visible(unread_notice)
  reload_with(tab, "nonsense")
  expect tab.is_visible("Evening 1") and coach(tab).starts_with(unread_notice)
  play(tab, "s")
  expect not tab.is_visible(unread_notice)
  tab.press("z")
  expect not tab.is_visible(unread_notice)
  tab.reload()
  expect not tab.is_visible(unread_notice)
}

test "however a save is damaged, the notice outlasts all that isn't a move" {
  set_time_limit(180s)
  tab = open_game()
  honest = saved_after("ee ")
  damaged: List<Text> = [
    "",
    "null",
    `{}`,
    honest.first_bytes(999),
    honest.replace(`"budget":15`, `"budget":16`),
  ]
  for text in damaged {
    reload_with(tab, text)
    wait(2s)
    for key in ["up", "z", "h", "t"] {
      tab.press(key)
      expect coach(tab).starts_with(unread_notice)
    }

    tab.click("Let them fall")
    wait(2s)
    tab.press("n")
    expect coach(tab).starts_with(unread_notice) and moments(tab) == "17 moments left"
    play(tab, "s")
    expect not tab.is_visible(unread_notice)
  }
}

test "a save that's damaged while the page is open doesn't end its evening" {
  tab = open_game()
  play(tab, "ee")
  store_save(tab, "nonsense", is_heard: each(true, false))
  expect moments(tab) == "6 moments left" and not tab.is_visible(unread_notice)
  choose_evening(tab, 42)
  tab.click("Keep playing")
  play(tab, "s")
  tab.reload()
  expect moments(tab) == "5 moments left"
}

test "a saved game whose hint isn't true is ignored" {
  tab = open_game()
  tab.press("h")
  expect tab.is_visible(css(".coach ol"))
  text = stored_save(tab)
  (honest, forged) = each(
    (`["east","east","west","west"]`, `["north","north"]`),
    (`["east","east","west","west"]`, `["east","east"]`),
  )
  expect text.contains(honest)
  reload_with(tab, text.replace(honest, forged))
  expect not tab.is_visible(css(".coach ol")) and tab.is_visible("Hint (½ tips)")
}

test "a saved game whose bill has extra dice is ignored" {
  tab = open_game()
  finish_course(tab, "ee")
  expect tab.is_visible("Tips $36")
  text = stored_save(tab)
  reload_with(tab, text.replace(`"faces":[3]`, `"faces":[1,1,1,1]`))
  expect tab.is_visible("Tips $0")
}

test "two tabs play one game, and a stale question doesn't drop the other's dice" {
  (first, second) = (open_game(), open_game())
  first.press("t")
  play(second, "ss")
  first.click("Let them fall")
  play(first, "n")
  expect moments(second) == "5 moments left" and described(first) == described(second)
}

test "a tab that's behind doesn't drop the dice of a course that it hasn't shown" {
  tab = open_game()
  play(tab, "ee")
  store_save(tab, saved_after("ee "), is_heard: false)
  tab.press("t")
  wait(5s)
  expect moments(tab) == "15 moments left" and tab.is_visible("Resume time")
}

test "a tab that's behind doesn't close the evening after its first course" {
  tab = open_after("eet")
  store_save(tab, saved_after("ee "), is_heard: false)
  tab.click("Next course")
  expect moments(tab) == "15 moments left" and not tab.is_visible(css(".receipt"))
}

test "whatever a tab that's behind is asked to do, it only catches up" {
  set_time_limit(180s)
  tab = open_game()
  newest = saved_after(each("ees", "ee "))
  store_save(tab, newest)
  caught_up = tab.screen()
  for control in [
    "Step south", "Undo", "Rewind", "Hint (½ above $36)", "Resume time", "Next course",
  ] {
    seen = saved_after(if control == "Next course" { "eet" } else { "ee" })
    store_save(tab, seen)
    store_save(tab, newest, is_heard: false)
    tab.click(control)
    wait(1s)
    expect stored_save(tab) == newest
    expect tab.screen() == caught_up
  }
}

const at_dessert = "ee{six_courses_untouched}"
const at_closing_time = "{at_dessert}t"

test "every way to start an evening asks if one is in progress, even in a tab that's behind" {
  set_time_limit(180s)
  (seen, control) =
    each(("", "Start"), (at_closing_time, "Play it again"), (at_closing_time, "Next evening"))
  in_progress: List<(Text, Int)> = [
    ("s", 0),
    ("hsz", 0),
    ("t", 0),
    ("eet", 36),
    ("ee ", 36),
    (at_dessert, 36),
  ]
  tab = open_game()
  stale = saved_after(seen)
  for (script, tips) in in_progress {
    store_save(tab, stale)
    if control != "Start" { tab.click("Count your tips") }
    newest = saved_after(script)
    store_save(tab, newest, is_heard: false)
    if control == "Start" { choose_evening(tab, 42) } else { tab.click(control) }
    expect stored_save(tab) == newest
    expect tab.is_visible("Give up evening 1?") and tab.has_text(css("dialog"), "its ${tips} in")
    tab.press("enter")
    expect stored_save(tab) == newest and not tab.is_visible(css("dialog"))
  }
}

test "an untouched or finished evening is replaced with no question" {
  tab = open_after(each("eezz", at_closing_time))
  choose_evening(tab, 42)
  expect tab.is_visible("Evening 42") and not tab.is_visible(css("dialog"))
}

test "a double click on Start doesn't answer the question, and full storage doesn't skip it" {
  tab = open_game()
  tab.set_storage_full(each(false, true))
  play(tab, "s")
  tab.click("Evening 1")
  tab.double_click("Start")
  expect tab.is_visible("Give up evening 1?")
  wait(1s)
  tab.click("Give it up")
  expect moments(tab) == "8 moments left" and not tab.is_visible(css("dialog"))
}

test "agreeing to lose an evening doesn't cover what another tab has played since" {
  tab = open_game()
  play(tab, "s")
  choose_evening(tab, 42)
  newest = saved_after("h", number: 7)
  store_save(tab, newest, is_heard: each(true, false))
  tab.click("Give it up")
  expect stored_save(tab) == newest and tab.is_visible("Give up evening 7?")
  wait(1s)
  tab.click("Give it up")
  expect tab.is_visible("Evening 42")
}

test "the game can be played when nothing can be saved" {
  tab = open_game()
  tab.set_storage_full(true)
  finish_course(tab, "eeww")
  expect tab.is_visible("Tips $44") and moments(tab) == "13 moments left"
}

test "moves that are made while storage is full are saved once there's room" {
  tab = open_game()
  play(tab, "e")
  tab.set_storage_full(true)
  play(tab, "eww")
  tab.set_storage_full(false)
  play(tab, "s")
  tab.reload()
  expect moments(tab) == "3 moments left"
}

test "evening 9999 at par earns the top rank, and the next evening is the first" {
  set_time_limit(180s)
  tab = open_game()
  choose_evening(tab, 9999)
  wait(2s)
  for moves in [
    "nnww", "enenee", "nwwnnnn", "esswsese", "nwsnwwnnn", "wseeswswnw", "nwwseessewws",
  ] {
    finish_course(tab, moves)
  }

  expect tab.is_visible("Master of the Frozen Second")
  expect sums(tab) == ["$310", "$9", "$319", "$319"]
  tab.click("Next evening")
  expect tab.is_visible("Evening 1") and not tab.is_visible(css("dialog"))
  expect moments(tab) == "8 moments left"
}

test "damaged best takings start afresh, with no notice" {
  set_time_limit(120s)
  tab = open_after(six_courses_at_par(1))
  dessert = tab.screen()
  tab.store(:local, "records", "nonsense")
  tab.reload()
  wait(2s)
  expect tab.screen() == dessert and not tab.is_visible(css(".notice"))
  finish_course(tab, "", is_giving_up: true)
  expect tab.is_visible("A Safe Pair of Hands")
  expect sums(tab) == ["$268", "$21", "$289", "$289"]
}
