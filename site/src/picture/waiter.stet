// Paints the waiter, with his feet at the origin. He's drawn facing right, and mirrored to face
// left.
import browser
import ./brush { Brush }
import ./frame { Stance }
import ./space { Point, heading }

const jacket = "#fbf7ee"
const sleeve = "#d9d5d3"
const black = "#14121c"
const skin = "#f0b992"

pub fn draw_waiter(brush: Brush, stance: Stance) {
  ahead = heading(stance.facing).seen()
  brush.at(stance.spot.seen(), () => {
    brush.oval("rgb(8 8 24 / 0.35)", 0, 2, 24, 13)
    brush.pen.scale(ahead.x.sign(), 1)
    draw_legs(brush, stance.stride)
    brush.pen.translate(14.0 * stance.reach, -34.0 - 3.0 * stance.stride.abs())
    brush.pen.rotate(0.2 * stance.reach)

    // His hands go up to a die that's beyond him, and down to one that's nearer.
    push = Point { x: 34.0, y: if ahead.y < 0.0 { -44.0 } else { 0.0 } }
    draw_arm(brush, 13.0, push, stance)
    draw_jacket(brush)
    draw_head(brush)
    draw_arm(brush, -13.0, push, stance)
  })
}

fn draw_legs(brush: Brush, stride: F64) {
  for side in [-1.0, 1.0] {
    foot = side * (6.0 + 11.0 * stride)
    brush.line("#262336", 10, [(side * 5.5, -36), (foot, -4)])
    brush.oval(black, foot + 3.0, 0, 9, 4.5)
  }
}

fn draw_jacket(brush: Brush) {
  brush.shape(sleeve, [(-14, -8), (-19, 14), (-4, 2)])
  brush.box(jacket, -15, -38, 30, 41, corner: 9)
  brush.shape("#262336", [(-6, -38), (10, -38), (7, 3), (-3, 3)])
  brush.shape("white", [(-4, -38), (8, -38), (2, -17)])
  brush.shape("#d92645", [(-5, -37), (9, -29), (9, -37), (-5, -29)])
  for y in [-12.0, -5.0] { brush.dot("#e8bf6a", 2, y, 1.5) }
}

fn draw_arm(brush: Brush, shoulder: F64, push: Point, stance: Stance) {
  hanging = Point { x: shoulder * (1.5 - 0.6 * stance.stride), y: -6.0 }
  hand = hanging + (push + Point { x: shoulder / 2.0 } - hanging) * stance.reach
  brush.line(sleeve, 8, [(shoulder, -31), (hand.x, hand.y)])
  brush.dot("white", hand.x, hand.y, 5)
}

fn draw_head(brush: Brush) {
  brush.dot(black, -1, -54, 15)
  brush.oval(skin, 2, -50, 13, 13.5)
  brush.oval(black, 1, -63, 13, 6)
  brush.dot(skin, -11, -50, 3.5)
  for x in [0.0, 9.0] {
    brush.dot(black, x, -52, 1.7)
    brush.oval(black, x, -44.5, 5, 2.2)
  }

  brush.dot("#df9a75", 5, -47.5, 2.8)
}
