// Starting an evening, and the question that comes first if one is in progress.
import test_tabs { css, wait }
import ../helpers {
  choose_evening, described, finish_course, moments, open_after, open_game, play, saved_after,
  six_courses_untouched, store_save, stored_save,
}

with test_tabs

test "another evening is chosen by a number, and a wrong or canceled one changes nothing" {
  tab = open_game()
  start = described(tab)
  play(tab, "s")
  tab.click("Evening 1")
  for wrong in ["", "0", "10000", "z"] {
    tab.type("Number", wrong)
    expect tab.is_disabled("Start")
  }

  tab.click("Cancel")
  expect moments(tab) == "7 moments left"
  tab.click("Evening 1")
  tab.type("Number", "42")
  tab.click("Start")
  tab.click("Give it up")
  expect tab.is_visible("Evening 42")
    and moments(tab) == "8 moments left"
    and described(tab) != start
}

test "starting an evening asks before it ends one in progress, and Enter and Escape keep that" {
  set_time_limit(120s)
  tab = open_game()
  finish_course(tab, "eeww")
  soup = tab.screen()
  for key in ["enter", "escape"] {
    tab.click("Evening 1")
    tab.press("enter")
    expect tab.is_visible("Give up evening 1?")
    expect tab.is_visible("It isn't finished. You'd lose it, and its $44 in tips so far.")
    tab.press(key)
    expect tab.screen() == soup and tab.is_visible("Tips $44") and tab.is_focused("Evening 1")
  }

  choose_evening(tab, 42)
  tab.click("Give it up")
  expect tab.is_visible("Evening 42") and moments(tab) == "8 moments left"
  choose_evening(tab, 7)
  expect tab.is_visible("Evening 7") and not tab.is_visible(css("dialog"))
}

const at_dessert = "ee{six_courses_untouched}"
const at_closing_time = "{at_dessert}t"

test "every way to start an evening asks if one is in progress, even in a tab that's behind" {
  set_time_limit(180s)
  (seen, control) =
    each(("", "Start"), (at_closing_time, "Play it again"), (at_closing_time, "Next evening"))
  in_progress: List<(Text, Int)> = [
    ("s", 0),
    ("hsz", 0),
    ("t", 0),
    ("eet", 36),
    ("ee ", 36),
    (at_dessert, 36),
  ]
  tab = open_game()
  stale = saved_after(seen)
  for (script, tips) in in_progress {
    store_save(tab, stale)
    if control != "Start" { tab.click("Count your tips") }
    newest = saved_after(script)
    store_save(tab, newest, is_heard: false)
    if control == "Start" { choose_evening(tab, 42) } else { tab.click(control) }
    expect stored_save(tab) == newest
    expect tab.is_visible("Give up evening 1?") and tab.has_text(css("dialog"), "its ${tips} in")
    tab.press("enter")
    expect stored_save(tab) == newest and not tab.is_visible(css("dialog"))
  }
}

test "an untouched or finished evening is replaced with no question" {
  tab = open_after(each("eezz", at_closing_time))
  choose_evening(tab, 42)
  expect tab.is_visible("Evening 42") and not tab.is_visible(css("dialog"))
}

test "a double click on Start doesn't answer the question, and full storage doesn't skip it" {
  tab = open_game()
  tab.set_storage_full(each(false, true))
  play(tab, "s")
  tab.click("Evening 1")
  tab.double_click("Start")
  expect tab.is_visible("Give up evening 1?")
  wait(1s)
  tab.click("Give it up")
  expect moments(tab) == "8 moments left" and not tab.is_visible(css("dialog"))
}

test "agreeing to lose an evening doesn't cover what another tab has played since" {
  tab = open_game()
  play(tab, "s")
  choose_evening(tab, 42)
  newest = saved_after("h", number: 7)
  store_save(tab, newest, is_heard: each(true, false))
  tab.click("Give it up")
  expect stored_save(tab) == newest and tab.is_visible("Give up evening 7?")
  wait(1s)
  tab.click("Give it up")
  expect tab.is_visible("Evening 42")
}
