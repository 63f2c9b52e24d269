// Pointing at the room, and clicking or tapping it.
import json
import test_tabs { BrowserTab, TestColor, css, wait }
import ./helpers {
  coach, described, moments, open_after, open_game, play, reload_with, saved_after,
  six_courses_untouched, store_save, stored_save,
}
import ./picture/pose { hanging_spot }
import ./picture/space { Spot }
import ./pixels { aim_at, click_on, color_of, die_d, pixel_of, tagged_face }
import ./rules/evening { Evening }
import ./rules/freeze { Freeze }

with test_tabs

test "with reduced motion, the first click is taken at once" {
  tab = open_game()
  tab.set_reduced_motion(true)
  reload_with(tab, "nonsense")
  expect tab.is_visible("Evening 1") and coach(tab).contains("couldn't be read")
  click_on(tab, Spot { x: 1.0, y: 1.0 })
  expect described(tab)[0] == "The waiter is at column 2, row 2."
  expect moments(tab) == "7 moments left" and not coach(tab).contains("couldn't be read")
}

type WayToSpill = reload | next_course | chooser | receipt

// Each button is double clicked, which must do no more than a click. This returns the new spill.
fn spill_by(tab: BrowserTab, way: WayToSpill) -> Freeze {
  store_save(tab, saved_after(match way {
    :reload => ""
    :next_course | :chooser => "t"
    :receipt => "{six_courses_untouched}t"
  }))

  match way {
    :reload => tab.reload()
    :next_course => tab.double_click("Next course")
    :chooser => {
      tab.click("Evening 1")
      tab.press("enter")
      tab.double_click("Give it up")
    }
    :receipt => {
      tab.click("Count your tips")
      tab.double_click("Play it again")
    }
  }

  json.decode<Evening>(stored_save(tab)).freeze()
}

test "however a tray is spilled, the room answers the pointer just when it looks still" {
  set_time_limit(180s)
  is_still = each(true, false)
  tab = open_game()
  tab.set_reduced_motion(is_still)
  for way in WayToSpill.all {
    spilled = spill_by(tab, way)
    expect spilled.moves.is_empty() and not tab.is_visible(css("dialog"))

    move = if way == :next_course { Direction.north } else { Direction.west }
    hanging = spilled.scene.dice[spilled.scene.pushed_by(move) else panic("a die hangs there")]
    spot = hanging_spot(hanging.tile)
    click_on(tab, spot)
    expect moments(tab) == "{spilled.budget - (if is_still { 1 } else { 0 })} moments left"
    if is_still {
      expect tagged_face(tab, spot) == hanging.die.tipped(move).tipped(move).top
    }
  }
}

test "pointing at a die shows the face that would come up" {
  tab = open_game()
  aim_at(tab, die_d)
  expect tagged_face(tab, die_d) == 5 and moments(tab) == "8 moments left"
}

test "a click walks to a tile, or up to a far die without tipping it" {
  tab = open_game()
  dice = described(tab)[1..]
  click_on(tab, Spot { x: 2.0, y: 2.0 })
  expect described(tab)[0] == "The waiter is at column 3, row 3."
    and moments(tab) == "5 moments left"
  click_on(tab, Spot { x: 2.0, y: 4.0, z: 0.56 })
  expect described(tab)[0] == "The waiter is at column 3, row 4." and described(tab)[1..] == dice
}

test "a walk that's too long is shown in red, and isn't begun" {
  tab = open_game()
  for _ in 0..4 { tab.press("left") }
  wait(3s)
  click_on(tab, Spot { x: 4.0, y: 2.0 })
  expect coach(tab) == "That takes 5 moments, and you have 4." and moments(tab) == "4 moments left"
  expect color_of(tab, Spot { x: 4.11, y: 1.89 }) == TestColor { r: 255, g: 135, b: 149, a: 255 }
  tab.press("z")
  expect coach(tab).starts_with("You tripped")
  click_on(tab, Spot { x: 4.0, y: 2.0 })
  expect moments(tab) == "0 moments left"
}

test "a click on a tile that the dice shut off is refused, and the line says so until a move" {
  tab = open_after("eeww ")
  introduction = coach(tab)
  click_on(tab, Spot { x: 4.0, y: 3.0 })
  expect coach(tab) == "The dice are in the way." and moments(tab) == "13 moments left"
  play(tab, "w")
  expect coach(tab) == introduction and introduction.starts_with("The cat again.")
}

test "the room of a look back answers the pointer, though the evening's dice have landed" {
  tab = open_after("t")
  tab.press("l")
  aim_at(tab, die_d)
  expect tagged_face(tab, die_d) == 5
  click_on(tab, die_d)
  click_on(tab, Spot { x: 4.0, y: 2.0 })
  expect moments(tab) == "2 moments left"
  click_on(tab, Spot { x: 1.0, y: 1.0 })
  expect coach(tab) == "That takes 4 moments, and you have 2."
}

test "a finger can tip a die, and a touch that's interrupted does nothing" {
  tab = open_game()
  pixel = pixel_of(tab, die_d)
  tab.finger_down(css("canvas"), pixel.x, pixel.y)
  tab.cancel_touch()
  expect moments(tab) == "8 moments left"
  tab.finger_down(css("canvas"), pixel.x, pixel.y)
  tab.finger_up()
  expect moments(tab) == "7 moments left"
}
