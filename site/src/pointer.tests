import json
import test_tabs { BrowserTab, TestColor, css, wait }
import ./helpers {
  coach, described, evening_after, hard_dessert_of_90, hint_labels, hint_moves, moments, open_after,
  open_game, play, reload_with, saved_after, six_courses_untouched, store_save, stored_save,
}
import ./picture/pose { hanging_spot }
import ./picture/seating { landed_size, table_of }
import ./picture/space { Spot, center_of, up }
import ./rules/evening { Evening }
import ./rules/floor { all_tiles }
import ./rules/freeze { Freeze }

with test_tabs

fn pixel_of(tab: BrowserTab, spot: Spot) -> Point {
  box = tab.bounding_box(css("canvas"))
  camera = Camera.fitting(box.width, box.height)
  camera.origin + spot.seen() * camera.zoom
}

fn aim_at(tab: BrowserTab, spot: Spot) {
  pixel = pixel_of(tab, spot)
  tab.point_at(css("canvas"), pixel.x, pixel.y)
}

fn click_on(tab: BrowserTab, spot: Spot) {
  aim_at(tab, spot)
  tab.pointer_down()
  tab.pointer_up()
}

fn color_of(tab: BrowserTab, spot: Spot) -> TestColor {
  pixel = pixel_of(tab, spot)
  tab.color_at(css("canvas"), pixel.x, pixel.y)
}

// Counts the dark pips that are painted on a die's top, south and east faces.
fn painted_faces(tab: BrowserTab, center: Spot, size: F64 = 0.59) -> List<Int> {
  axes = [Spot { z: size }, Spot { y: size }, Spot { x: size }]
  grid = [-0.24, 0.0, 0.24]
  List.filled_by(3, i => grid.sum(row => grid.count(column => {
    color_of(tab, center + axes[i] / 2.0 + axes[(i + 1) % 3] * row + axes[(i + 2) % 3] * column).g
      < 80
  })))
}

// Counts the dark pips on the upright tag over a die. The offsets are the pips' spacing.
fn tagged_face(tab: BrowserTab, center: Spot) -> Int {
  (middle, sideways, upward) = (center + up * 0.974, Spot { x: 0.062, y: -0.062 }, up * 0.114)
  grid = [-1.0, 0.0, 1.0]
  grid.sum(
    row => grid.count(column => color_of(tab, middle + sideways * column + upward * row).g < 80)
  )
}

const die_d = Spot { z: 0.56 }

test "the canvas shows three faces of a die, before and after it's clicked" {
  tab = open_game()
  expect painted_faces(tab, die_d) == [3, 6, 5]
  click_on(tab, die_d)
  wait(1s)
  expect painted_faces(tab, die_d) == [5, 6, 4]
  expect moments(tab) == "7 moments left"
}

test "neither a touching die nor the waiter hides a pip" {
  tab = open_game()
  for key in ["right", "right", "down"] { tab.press(key) }
  wait(3s)
  expect painted_faces(tab, Spot { x: 2.0, z: 0.56 }) == [5, 3, 6]
  expect painted_faces(tab, die_d) == [3, 6, 5]
}

test "a die is painted on its table as it was left, and is still there after a reload" {
  tab = open_game()
  for key in ["left", "left", "t"] { tab.press(key) }
  wait(5s)
  on_table = table_of(:gold) + up * (landed_size / 2.0)
  expect painted_faces(tab, on_table, size: landed_size) == [4, 6, 2]
  tab.reload()
  wait(500ms)
  expect painted_faces(tab, on_table, size: landed_size) == [4, 6, 2]
}

test "a turn's animation starts from the die as it was before that turn" {
  tab = open_game()
  tab.press("left")
  wait(1s)
  tab.press("left")
  expect painted_faces(tab, die_d) == [5, 6, 4]
  wait(1s)
  expect painted_faces(tab, die_d) == [4, 6, 2]
}

test "with reduced motion, a die turns at once" {
  tab = open_game()
  tab.set_reduced_motion(true)
  tab.press("left")
  expect painted_faces(tab, die_d) == [5, 6, 4]
}

test "a look back's steps are animated both ways, unless motion is reduced" {
  is_still = each(false, true)
  tab = open_after("wt")
  tab.set_reduced_motion(is_still)
  tab.press("l")
  for (key, before, after) in [(".", 3, 5), (",", 5, 3)] {
    tab.press(key)
    expect painted_faces(tab, die_d)[0] == if is_still { after } else { before }
    wait(1s)
    expect painted_faces(tab, die_d)[0] == after
  }
}

test "with reduced motion, the first click is taken at once" {
  tab = open_game()
  tab.set_reduced_motion(true)
  reload_with(tab, "nonsense")
  expect tab.is_visible("Evening 1") and coach(tab).contains("couldn't be read")
  click_on(tab, Spot { x: 1.0, y: 1.0 })
  expect described(tab)[0] == "The waiter is at column 2, row 2."
  expect moments(tab) == "7 moments left" and not coach(tab).contains("couldn't be read")
}

type WayToSpill = reload | next_course | chooser | receipt

// Each button is double clicked, which must do no more than a click. This returns the new spill.
fn spill_by(tab: BrowserTab, way: WayToSpill) -> Freeze {
  store_save(tab, saved_after(match way {
    :reload => ""
    :next_course | :chooser => "t"
    :receipt => "{six_courses_untouched}t"
  }))

  match way {
    :reload => tab.reload()
    :next_course => tab.double_click("Next course")
    :chooser => {
      tab.click("Evening 1")
      tab.press("enter")
      tab.double_click("Give it up")
    }
    :receipt => {
      tab.click("Count your tips")
      tab.double_click("Play it again")
    }
  }

  json.decode<Evening>(stored_save(tab)).freeze()
}

test "however a tray is spilled, the room answers the pointer just when it looks still" {
  set_time_limit(180s)
  is_still = each(true, false)
  tab = open_game()
  tab.set_reduced_motion(is_still)
  for way in WayToSpill.all {
    spilled = spill_by(tab, way)
    expect spilled.moves.is_empty() and not tab.is_visible(css("dialog"))

    move = if way == :next_course { Direction.north } else { Direction.west }
    hanging = spilled.scene.dice[spilled.scene.pushed_by(move) else panic("a die hangs there")]
    spot = hanging_spot(hanging.tile)
    click_on(tab, spot)
    expect moments(tab) == "{spilled.budget - (if is_still { 1 } else { 0 })} moments left"
    if is_still {
      expect tagged_face(tab, spot) == hanging.die.tipped(move).tipped(move).top
    }
  }
}

test "pointing at a die shows the face that would come up" {
  tab = open_game()
  aim_at(tab, die_d)
  expect tagged_face(tab, die_d) == 5 and moments(tab) == "8 moments left"
}

test "a hint's walk and first turn are painted, and its list shows each face to come" {
  tab = open_game()
  play(tab, "ees")
  tab.press("h")
  wait(3s)
  expect hint_labels(tab) == ["Step", "Tip D", "Tip D"]
  expect tab.count(css(".coach li circle")) == 5 + 4
  expect color_of(tab, Spot { x: 1.11, y: -0.11 }) == TestColor { r: 201, g: 237, b: 255, a: 255 }
  expect tagged_face(tab, die_d) == 5
}

// Whether a pale oval shows this far above the middle of a tile, with a dark number across it.
fn has_number(tab: BrowserTab, tile: Spot, lift: F64, half_height: F64 = 0.16) -> Bool {
  (middle, sideways) = (tile + up * lift, Spot { x: 0.01, y: -0.01 })
  pale = TestColor { r: 201, g: 237, b: 255, a: 255 }
  around = [sideways * 11.0, sideways * -11.0, up * half_height, up * -half_height]
  around.all(offset => color_of(tab, middle + offset) == pale)
    and [-2.0, -1.0, 0.0, 1.0, 2.0].any(step => color_of(tab, middle + sideways * step).g < 80)
}

test "a trail's numbers can be read behind the waiter and behind dice" {
  set_time_limit(120s)
  tab = open_after("{six_courses_untouched}h")
  expect has_number(tab, Spot { x: 3.0, y: 4.0 }, 0.0)
  expect has_number(tab, Spot { x: 3.0, y: 3.0 }, 0.295)

  store_save(tab, saved_after("{hard_dessert_of_90}h", number: 90))
  expect moments(tab) == "19 moments left"
  expect has_number(tab, Spot { x: 1.0, y: 3.0 }, 0.295)
  expect has_number(tab, Spot { x: 1.0, y: 2.0 }, 0.295)
  expect painted_faces(tab, Spot { x: 2.0, y: 4.0, z: 0.56 }) == [3, 1, 2]
  expect painted_faces(tab, Spot { x: 2.0, y: 3.0, z: 0.56 }) == [5, 4, 1]
}

test "where the ways back tie, the hint and its trail take a click's, and a reload keeps that" {
  set_time_limit(120s)
  tab = open_after("eeww h")
  play(tab, "w")
  for _ in 0..2 {
    wait(3s)
    expect hint_moves(tab) == "eesewse"
    expect has_number(tab, Spot { x: 1.0, y: 1.0 }, 0.0)
    expect has_number(tab, Spot { x: 2.0, y: 1.0 }, 0.04, half_height: 0.115)
    expect has_number(tab, Spot { x: 2.0, y: 2.0 }, 0.0)
    tab.reload()
  }
}

// The trail's 1 is squeezed in just above die D, and covers its top corner.
const number_over_die = "eeww hese"

test "a click or a tap on the lower half of a trail's number walks there, and previews no turn" {
  is_phone = each(false, true)
  tab = open_after(number_over_die)
  dice = described(tab)[1..]
  if is_phone {
    tab.resize(375, 667)
    foot = pixel_of(tab, Spot { x: 1.0, y: 2.0, z: -0.04 })
    tab.finger_down(css("canvas"), foot.x, foot.y)
    tab.finger_up()
  } else {
    tab.resize(1280, 800)
    tab.point_at(css("main"), 392.0, 468.0)
    expect has_number(tab, Spot { x: 1.0, y: 2.0 }, 0.04, half_height: 0.115)
    tab.pointer_down()
    tab.pointer_up()
  }

  expect described(tab)[1..] == dice
    and moments(tab) == "9 moments left"
    and hint_moves(tab) == "se"
}

test "a click on the die that's under that number still tips it" {
  tab = open_after(number_over_die)
  before = described(tab)
  click_on(tab, Spot { x: 2.0, y: 3.0, z: 0.855 })
  expect described(tab)[0] == before[0] and described(tab)[4] != before[4]
  expect moments(tab) == "9 moments left" and hint_moves(tab) == ""
}

test "a click's whole walk keeps the hint, and so does rewinding it" {
  tab = open_after("eeww h")
  click_on(tab, Spot { x: 4.0, y: 1.0 })
  expect hint_moves(tab) == "wwsewse"
  expect moments(tab) == "10 moments left"
  tab.click("Rewind")
  expect hint_moves(tab) == "esewse"
  expect moments(tab) == "13 moments left"
}

test "pointing at a die shows what a click would do, though the hint tips it another way" {
  tab = open_after("{six_courses_untouched}h")
  (die_a, die_c) = (Spot { x: 4.0, y: 3.0, z: 0.56 }, Spot { x: 4.0, y: 2.0, z: 0.56 })
  expect tagged_face(tab, die_c) == 5
  aim_at(tab, die_a)
  expect tagged_face(tab, die_c) == 6
  click_on(tab, die_a)
  expect described(tab)[3].starts_with("Jade die C is at column 5, row 3: 6 on top")
}

test "at each stage of a hint, pointing at a die in reach tags every face that it would bring up" {
  set_time_limit(180s)
  tab = open_game()
  var played = evening_after(each("", six_courses_untouched) + "h")
  while played.attempt().hint?.moves[0] is some(suggested) {
    store_save(tab, json.encode(played))
    room = copy played.freeze().scene
    for move in Direction.all {
      pushed = room.pushed_by(move) else continue
      aim_at(tab, hanging_spot(room.dice[pushed].tile))
      for i, hanging in (room.after(move) else panic("a die is on the floor")).dice {
        if hanging == room.dice[i] { continue }

        // A ruby die is dark wherever it has no pip.
        dark = tagged_face(tab, hanging_spot(hanging.tile))
        expect hanging.die.top == if hanging.party == :ruby { 9 - dark } else { dark }
      }
    }

    expect played.make(suggested)
  }
}

test "once a hinted turn is clicked, the picture goes on to the hint's next move" {
  tab = open_game()
  tab.press("h")
  for _ in 0..2 { click_on(tab, Spot { x: 2.0, z: 0.56 }) }
  wait(2s)
  expect tagged_face(tab, die_d) == 5
}

test "a table's bubble takes its color once its order is ready" {
  tab = open_game()
  bubble = table_of(:gold) + up * 2.13
  expect color_of(tab, bubble).b == 240
  play(tab, "ww")
  expect color_of(tab, bubble).b < 100
}

test "a click walks to a tile, or up to a far die without tipping it" {
  tab = open_game()
  dice = described(tab)[1..]
  click_on(tab, Spot { x: 2.0, y: 2.0 })
  expect described(tab)[0] == "The waiter is at column 3, row 3."
    and moments(tab) == "5 moments left"
  click_on(tab, Spot { x: 2.0, y: 4.0, z: 0.56 })
  expect described(tab)[0] == "The waiter is at column 3, row 4." and described(tab)[1..] == dice
}

test "a walk that's too long is shown in red, and isn't begun" {
  tab = open_game()
  for _ in 0..4 { tab.press("left") }
  wait(3s)
  click_on(tab, Spot { x: 4.0, y: 2.0 })
  expect coach(tab) == "That takes 5 moments, and you have 4." and moments(tab) == "4 moments left"
  expect color_of(tab, Spot { x: 4.11, y: 1.89 }) == TestColor { r: 255, g: 135, b: 149, a: 255 }
  tab.press("z")
  expect coach(tab).starts_with("You tripped")
  click_on(tab, Spot { x: 4.0, y: 2.0 })
  expect moments(tab) == "0 moments left"
}

test "a walk that's refused doesn't take away the hint" {
  tab = open_game()
  play(tab, "snsn")
  tab.press("h")
  click_on(tab, Spot { x: 4.0, y: 2.0 })
  expect coach(tab).starts_with("That takes 5 moments, and you have 4.")
  expect hint_labels(tab) == ["Tip G", "Tip G", "Tip D", "Tip D"]
}

test "asking again clears a refusal, even if the fresh hint is the same" {
  tab = open_game()
  play(tab, "snsn")
  tab.press("h")
  click_on(tab, Spot { x: 4.0, y: 2.0 })
  expect coach(tab).starts_with("That takes 5 moments")
  tab.click("Hint")
  expect coach(tab).starts_with("“Psst. You can serve 3 of 3 tables, in 4 moments.”")
}

test "wherever the player clicks, the moves that are listed are those of the hint on offer" {
  set_time_limit(180s)
  tab = open_game()
  short_of_time = saved_after("snsnh")
  for tile in all_tiles {
    store_save(tab, short_of_time)
    click_on(tab, center_of(tile))
    played = json.decode<Evening>(stored_save(tab))
    expect tab.count(css(".coach li")) == (played.attempt().hint?.moves.size else 0)
  }
}

test "the room of a look back answers the pointer, though the evening's dice have landed" {
  tab = open_after("t")
  tab.press("l")
  aim_at(tab, die_d)
  expect tagged_face(tab, die_d) == 5
  click_on(tab, die_d)
  click_on(tab, Spot { x: 4.0, y: 2.0 })
  expect moments(tab) == "2 moments left"
  click_on(tab, Spot { x: 1.0, y: 1.0 })
  expect coach(tab) == "That takes 4 moments, and you have 2."
}

test "a finger can tip a die, and a touch that's interrupted does nothing" {
  tab = open_game()
  pixel = pixel_of(tab, die_d)
  tab.finger_down(css("canvas"), pixel.x, pixel.y)
  tab.cancel_touch()
  expect moments(tab) == "8 moments left"
  tab.finger_down(css("canvas"), pixel.x, pixel.y)
  tab.finger_up()
  expect moments(tab) == "7 moments left"
}

test "a click on a tile that the dice shut off is refused, and the line says so until a move" {
  tab = open_after("eeww ")
  introduction = coach(tab)
  click_on(tab, Spot { x: 4.0, y: 3.0 })
  expect coach(tab) == "The dice are in the way." and moments(tab) == "13 moments left"
  play(tab, "w")
  expect coach(tab) == introduction and introduction.starts_with("The cat again.")
}
