import test_tabs { BrowserTab, css, wait }
import ./helpers { coach, described, moments, open_game, play, requests_for, saved_after }

with test_tabs

// Opens the game in the last of these courses, which is still frozen.
fn open_during(courses: Str) -> BrowserTab {
  tab = open_game()
  tab.store(:local, "evening", saved_after(requests_for(courses)))
  tab
}

// Opens the game just after the last of these courses has landed.
fn open_after(courses: Str) -> BrowserTab {
  tab = open_game()
  tab.store(:local, "evening", saved_after(requests_for(courses) + [:resume_time]))
  tab
}

// The course that's being looked back at, or "" if there's none.
fn looked_at(tab: BrowserTab) -> Text { tab.texts(css(".banner strong")).join("") }

fn ready(tab: BrowserTab) -> Int { tab.count(css(".orders .met")) }

test "L does nothing until the dice are seen to land, and then opens the start of Yours" {
  tab = open_game()
  start = described(tab)
  play(tab, "eesnww")
  for key in ["l", "t", "l"] {
    tab.press(key)
    expect looked_at(tab) == "" and not tab.is_visible("Look back")
    expect tab.count(css(".courses button")) == 0
  }

  wait(8s)
  tab.press("l")
  expect looked_at(tab) == "Drinks" and described(tab) == start
  expect moments(tab) == "8 moments left" and ready(tab) == 0
  expect coach(tab) == "You left par at move 3."
}

test "the Look back button gives a verdict, and going back leaves the landing as it was" {
  (moves, verdict) = each(
    ("ww", "You stopped 2 moves short, on the way to par."),
    ("wwe", "You stopped 1 move short, on the way to par."),
    ("ewew", "You played at par."),
    ("eewws", "You left par at move 5."),
  )
  tab = open_after(moves)
  landing = tab.screen()
  tab.click("Look back")
  tab.press("n")
  expect coach(tab) == verdict and not tab.is_visible("Next course")
  tab.double_click("Back to the evening")
  expect tab.screen() == landing
}

test "a look back's room is sepia, where the game's is blue" {
  tab = open_during("ee ")
  carpet = tab.color_at(css("canvas"), 20.0, 600.0)
  tab.press("l")
  faded = tab.color_at(css("canvas"), 20.0, 600.0)
  expect carpet.b > carpet.r and faded.b < faded.r
}

test "a look back has its own course's orders, moments and par" {
  tab = open_during("ee es ")
  tab.click("Soup")
  expect moments(tab) == "15 moments left" and tab.is_visible("6 carried over · Par 6")
  tab.click("Drinks")
  expect tab.is_visible("Par 4") and tab.count(css(".beads i")) == 8
  expect tab.texts(css(".orders h2"))[1] == "Gold table: A single 4"
  tab.press("l")
  expect looked_at(tab) == "Soup"
}

test "an earlier course can be opened while the next tray flies, and shows none of that" {
  tab = open_after("ee")
  tab.press("l")
  still = tab.color_at(css("canvas"), 20.0, 600.0)
  for key in ["escape", "n", "l"] { tab.press(key) }
  expect looked_at(tab) == "Drinks" and tab.color_at(css("canvas"), 20.0, 600.0) == still
}

test "starting an evening ends a look back, but declining to doesn't" {
  tab = open_during("ee ")
  tab.press("l")
  for (answer, course) in [("Keep playing", "Drinks"), ("Give it up", "")] {
    tab.click("Evening 1")
    tab.press("enter")
    tab.click(answer)
    expect looked_at(tab) == course
  }

  tab.press("l")
  expect looked_at(tab) == "" and tab.is_disabled("Resume time")
}

test "Escape closes the help, and leaves the look back under it" {
  tab = open_after("ee")
  for key in ["l", "?", "escape"] { tab.press(key) }
  expect looked_at(tab) == "Drinks" and not tab.is_visible(css("dialog"))
}

const first_version_save: Str = embed "rules/golden/first_version.json"
const no_moves = "Drinks can't be looked back at, since its moves weren't saved."

test "a course that was saved without its moves says so, and the game goes on" {
  tab = open_game()
  tab.store(:local, "evening", first_version_save)
  tab.reload()
  wait(2s)
  if each(true, false) { tab.click("Drinks") } else { tab.press("l") }
  expect coach(tab).starts_with(no_moves) and looked_at(tab) == ""
  play(tab, "sewse")
  tab.press("t")
  tab.press("l")
  wait(8s)
  expect coach(tab).starts_with("You served 3 of 3")
  tab.press("l")
  expect looked_at(tab) == "Soup" and coach(tab) == "You played at par."
  tab.click("Drinks")
  expect looked_at(tab) == "Soup" and coach(tab) == no_moves
}
