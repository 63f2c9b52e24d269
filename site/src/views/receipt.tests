// The end of an evening: its sums, its rank and the best takings.
import test_tabs { css, wait }
import ../helpers {
  choose_evening, finish_course, moments, open_after, open_game, play, six_courses_at_par, sums,
}

with test_tabs

test "a whole evening ends with a receipt that adds up" {
  set_time_limit(180s)
  tab = open_game()
  tab.store(:local, "records", `{"takings": [[1, 200], [2, 400]]}`)

  // The first course misses the gold table, and the second takes a hint.
  finish_course(tab, "ee")
  tab.press("h")
  for moves in ["esewse", "ssswnwn", "swswnwnw", "enwswswns", "ennnweesss", "wneeewwwnwww"] {
    finish_course(tab, moves)
  }

  expect tab.texts(css(".receipt td")).chunks(4).map(row => row.join(", ")) == [
    "Drinks, 2 of 3, 2 (4), $36",
    "Soup (hint), 3 of 3, 6 (6), $20",
    "Fish, 3 of 3, 7 (7), $52",
    "Roast, 3 of 3, 8 (8), $46",
    "Salad, 3 of 3, 9 (9), $44",
    "Cheese, 3 of 3, 10 (10), $42",
    "Dessert, 3 of 3, 12 (12), $54",
  ]
  expect sums(tab) == ["$294", "$11", "$305", "$305"]
  expect tab.is_visible("Head Waiter")
  tab.resize(360, 740)
  wait(1s)
  expect tab.bounding_boxes(css(".receipt td")).all(cell => cell.x + cell.width < 360.0)
  tab.click("Next evening")
  expect tab.is_visible("Evening 2")
    and tab.is_visible("Tips $0")
    and moments(tab) == "8 moments left"
}

test "the receipt, the rank and the best takings all count own tips in full" {
  set_time_limit(180s)
  tab = open_game()

  // The evening offers $322. Earning $132 is just enough for this rank, and $114 wouldn't be.
  play(tab, "ee")
  tab.press("h")
  for moves in ["ww", "esewse", "ssswnwn"] { finish_course(tab, moves) }
  for _ in 0..4 { finish_course(tab, "", is_giving_up: true) }

  expect tab.texts(css(".receipt td"))[..4] == ["Drinks (hint)", "3 of 3", "4 (4)", "$40"]
  expect sums(tab) == ["$132", "$48", "$180", "$180"]
  expect tab.is_visible("Promising Trainee")
}

test "a worse evening leaves the best one on record, and can be played again" {
  set_time_limit(180s)
  tab = open_game()
  tab.store(:local, "records", `{"takings": [[1, 200]]}`)
  for _ in 0..7 { finish_course(tab, "", is_giving_up: true) }

  expect sums(tab) == ["$0", "$65", "$65", "$200"]
  expect tab.is_visible("Outwitted by the Cat")
  other = open_game()
  other.click("Count your tips")
  tab.double_click("Play it again")
  expect not other.is_visible(css(".receipt"))
  expect tab.is_visible("Evening 1") and moments(tab) == "8 moments left"
}

test "evening 9999 at par earns the top rank, and the next evening is the first" {
  set_time_limit(180s)
  tab = open_game()
  choose_evening(tab, 9999)
  wait(2s)
  for moves in [
    "nnww", "enenee", "nwwnnnn", "esswsese", "nwsnwwnnn", "wseeswswnw", "nwwseessewws",
  ] {
    finish_course(tab, moves)
  }

  expect tab.is_visible("Master of the Frozen Second")
  expect sums(tab) == ["$310", "$9", "$319", "$319"]
  tab.click("Next evening")
  expect tab.is_visible("Evening 1") and not tab.is_visible(css("dialog"))
  expect moments(tab) == "8 moments left"
}

test "damaged best takings start afresh, with no notice" {
  set_time_limit(120s)
  tab = open_after(six_courses_at_par(1))
  dessert = tab.screen()
  tab.store(:local, "records", "nonsense")
  tab.reload()
  wait(2s)
  expect tab.screen() == dessert and not tab.is_visible(css(".notice"))
  finish_course(tab, "", is_giving_up: true)
  expect tab.is_visible("A Safe Pair of Hands")
  expect sums(tab) == ["$268", "$21", "$289", "$289"]
}
