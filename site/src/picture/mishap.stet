// The rest of the accident, which freezes along with the dice: the cat, the tray and some wine.
import browser
import ./brush { Brush }
import ./frame { touchdown }
import ./space { Point }

const shadow = "rgb(8 8 24 / 0.3)"
const fur = "#e8913a"
const stripe = "#b35f1d"
const wine = "#e0405f"

// `time` is the room's own, as in a Frame.
pub fn draw_mishap(brush: Brush, time: F64) {
  flight = min(time / touchdown, 1.0)

  // Everything is at the top of its arc when time stops.
  height = max(1.0 - flight * flight, 0.0)
  brush.at(Point { x: -300.0 - 35.0 * flight, y: 385.0 + 15.0 * flight }, () => {
    brush.oval(shadow, 0, 0, 46, 14)
    brush.pen.translate(0, -30.0 - 42.0 * height)
    draw_cat(brush, height)
  })

  brush.at(Point { x: 255.0 + 20.0 * flight, y: 385.0 + 10.0 * flight }, () => {
    brush.oval(shadow, 0, 3, 50, 20)
    brush.pen.translate(0, -52.0 * height)
    brush.pen.rotate(0.6 * (flight - 1.0))
    draw_tray(brush)
  })

  brush.at(Point { x: 345.0 + 15.0 * flight, y: 365.0 }, () => draw_wine(brush, flight, height))
}

// The cat faces left, and is stretched out by `leap`, from 0 to 1.
fn draw_cat(brush: Brush, leap: F64) {
  brush.pen.rotate(0.15 * leap)
  brush.line(fur, 7, [(28, -4), (42, -12), (48, -26), (46.0 + 12.0 * leap, -40)])
  for (hip, color) in [(-14.0, stripe), (16.0, stripe), (-22.0, fur), (24.0, fur)] {
    paw = (hip * (1.0 + 1.2 * leap), 28.0 - 0.5 * hip.abs() * leap)
    brush.line(color, 8, [(hip, 4), paw])
    brush.dot("#fff3e0", paw.0, paw.1, 4.5)
  }

  brush.oval(fur, 0, 0, 33, 15)
  for x in [-8.0, 3.0, 14.0] { brush.line(stripe, 4, [(x, -12), (x + 1.0, -3)]) }

  brush.pen.translate(-36, -14)
  brush.oval(fur, 0, 0, 17, 14.5)
  for side in [-1.0, 1.0] {
    brush.shape(fur, [(side * 16.0, -4), (side * 15.0, -24), (side * 2.0, -12)])
    brush.oval("#f4ffc9", side * 7.0, -2, 4.2, 2.0 + 2.6 * leap)
    brush.oval("#24161c", side * 7.0, -2, 1.5, 2.0 + 1.6 * leap)
    brush.line("#fff3e0", 1, [(side * 25.0, 2), (side * 9.0, 6), (side * 24.0, 10)])
  }

  brush.shape("#a8384a", [(-2.5, 4), (2.5, 4), (0, 7.5)])
}

fn draw_tray(brush: Brush) {
  brush.oval("#7d8496", 0, 4, 54, 27)
  brush.oval("#e9edf5", 0, 0, 54, 27)
  brush.oval("#b4bccd", 0, 1, 45, 21)
  brush.line("#e9edf5", 5, [(-20, 11), (2, -12)])
  brush.line("#e9edf5", 2, [(-6, 11), (14, -10)])
}

fn draw_wine(brush: Brush, flight: F64, height: F64) {
  if flight == 1.0 { brush.oval("#8f1d38", 32, 4, 30, 13) }
  for drop in 0..6 {
    along = F64(drop) / 5.0
    lift = 96.0 + 60.0 * along * (1.2 - along)
    brush.dot(wine, 24.0 + 38.0 * along, -lift * height, (6.0 - 4.0 * along) * height)
  }

  brush.pen.translate(0, -6.0 - 66.0 * height)
  brush.pen.rotate(0.7 + 0.8 * flight)
  brush.line("#dfe8f2", 2.5, [(0, 0), (0, 18), (-8, 19), (8, 19)])
  brush.shape("rgb(223 232 242 / 0.6)", [(-10, -26), (10, -26), (12, -8), (0, 2), (-12, -8)])
}
