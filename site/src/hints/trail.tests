// A hint on the canvas: its numbered trail, the tags on its dice, and clicks on them.
import json
import test_tabs { BrowserTab, TestColor, css, wait }
import ../helpers {
  described, evening_after, hard_dessert_of_90, hint_labels, hint_moves, moments, open_after,
  open_game, play, saved_after, six_courses_untouched, store_save,
}
import ../picture/pose { hanging_spot }
import ../picture/space { Spot, up }
import ../pixels { aim_at, click_on, color_of, die_d, painted_faces, pixel_of, tagged_face }
import ../rules/floor { Direction }

with test_tabs

test "a hint's walk and first turn are painted, and its list shows each face to come" {
  tab = open_game()
  play(tab, "ees")
  tab.press("h")
  wait(3s)
  expect hint_labels(tab) == ["Step", "Tip D", "Tip D"]
  expect tab.count(css(".coach li circle")) == 5 + 4
  expect color_of(tab, Spot { x: 1.11, y: -0.11 }) == TestColor { r: 201, g: 237, b: 255, a: 255 }
  expect tagged_face(tab, die_d) == 5
}

// Whether a pale oval shows this far above the middle of a tile, with a dark number across it.
fn has_number(tab: BrowserTab, tile: Spot, lift: F64, half_height: F64 = 0.16) -> Bool {
  (middle, sideways) = (tile + up * lift, Spot { x: 0.01, y: -0.01 })
  pale = TestColor { r: 201, g: 237, b: 255, a: 255 }
  around = [sideways * 11.0, sideways * -11.0, up * half_height, up * -half_height]
  around.all(offset => color_of(tab, middle + offset) == pale)
    and [-2.0, -1.0, 0.0, 1.0, 2.0].any(step => color_of(tab, middle + sideways * step).g < 80)
}

test "a trail's numbers can be read behind the waiter and behind dice" {
  set_time_limit(120s)
  tab = open_after("{six_courses_untouched}h")
  expect has_number(tab, Spot { x: 3.0, y: 4.0 }, 0.0)
  expect has_number(tab, Spot { x: 3.0, y: 3.0 }, 0.295)

  store_save(tab, saved_after("{hard_dessert_of_90}h", number: 90))
  expect moments(tab) == "19 moments left"
  expect has_number(tab, Spot { x: 1.0, y: 3.0 }, 0.295)
  expect has_number(tab, Spot { x: 1.0, y: 2.0 }, 0.295)
  expect painted_faces(tab, Spot { x: 2.0, y: 4.0, z: 0.56 }) == [3, 1, 2]
  expect painted_faces(tab, Spot { x: 2.0, y: 3.0, z: 0.56 }) == [5, 4, 1]
}

test "where the ways back tie, the hint and its trail take a click's, and a reload keeps that" {
  set_time_limit(120s)
  tab = open_after("eeww h")
  play(tab, "w")
  for _ in 0..2 {
    wait(3s)
    expect hint_moves(tab) == "eesewse"
    expect has_number(tab, Spot { x: 1.0, y: 1.0 }, 0.0)
    expect has_number(tab, Spot { x: 2.0, y: 1.0 }, 0.04, half_height: 0.115)
    expect has_number(tab, Spot { x: 2.0, y: 2.0 }, 0.0)
    tab.reload()
  }
}

// The trail's 1 is squeezed in just above die D, and covers its top corner.
const number_over_die = "eeww hese"

test "a click or a tap on the lower half of a trail's number walks there, and previews no turn" {
  is_phone = each(false, true)
  tab = open_after(number_over_die)
  dice = described(tab)[1..]
  if is_phone {
    tab.resize(375, 667)
    foot = pixel_of(tab, Spot { x: 1.0, y: 2.0, z: -0.04 })
    tab.finger_down(css("canvas"), foot.x, foot.y)
    tab.finger_up()
  } else {
    tab.resize(1280, 800)
    tab.point_at(css("main"), 392.0, 468.0)
    expect has_number(tab, Spot { x: 1.0, y: 2.0 }, 0.04, half_height: 0.115)
    tab.pointer_down()
    tab.pointer_up()
  }

  expect described(tab)[1..] == dice
    and moments(tab) == "9 moments left"
    and hint_moves(tab) == "se"
}

test "a click on a die that a trail's number overlaps still tips it" {
  tab = open_after(number_over_die)
  before = described(tab)
  click_on(tab, Spot { x: 2.0, y: 3.0, z: 0.855 })
  expect described(tab)[0] == before[0] and described(tab)[4] != before[4]
  expect moments(tab) == "9 moments left" and hint_moves(tab) == ""
}

test "pointing at a die shows what a click would do, though the hint tips it another way" {
  tab = open_after("{six_courses_untouched}h")
  (die_a, die_c) = (Spot { x: 4.0, y: 3.0, z: 0.56 }, Spot { x: 4.0, y: 2.0, z: 0.56 })
  expect tagged_face(tab, die_c) == 5
  aim_at(tab, die_a)
  expect tagged_face(tab, die_c) == 6
  click_on(tab, die_a)
  expect described(tab)[3].starts_with("Jade die C is at column 5, row 3: 6 on top")
}

test "at each stage of a hint, pointing at a die in reach tags every face that it would bring up" {
  set_time_limit(180s)
  tab = open_game()
  var played = evening_after(each("", six_courses_untouched) + "h")
  while played.attempt().hint?.moves[0] is some(suggested) {
    store_save(tab, json.encode(played))
    room = copy played.freeze().scene
    for move in Direction.all {
      pushed = room.pushed_by(move) else continue
      aim_at(tab, hanging_spot(room.dice[pushed].tile))
      for i, hanging in (room.after(move) else panic("a die is on the floor")).dice {
        if hanging == room.dice[i] { continue }

        // A ruby die is dark wherever it has no pip.
        dark = tagged_face(tab, hanging_spot(hanging.tile))
        expect hanging.die.top == if hanging.party == :ruby { 9 - dark } else { dark }
      }
    }

    expect played.make(suggested)
  }
}

test "once a hinted turn is clicked, the picture goes on to the hint's next move" {
  tab = open_game()
  tab.press("h")
  for _ in 0..2 { click_on(tab, Spot { x: 2.0, z: 0.56 }) }
  wait(2s)
  expect tagged_face(tab, die_d) == 5
}
