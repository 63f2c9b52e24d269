// Paints the tables, and the two guests who sit behind each.
import browser
import math { pi }
import ../rules/scene { Party }
import ./brush { Brush }
import ./cube { color_of }
import ./seating { table_of, table_radius }
import ./space { Point, across, down }

pub type Mood = startled | delighted | let_down

type Hairdo = bun | bald | curls | bob | top_hat | cropped
data Guest { skin: Str, hair: Str, clothes: Str, hairdo: Hairdo }

const guests = [
  Guest { skin: "#f3c9a8", hair: "#d8d5de", clothes: "#7d3f98", hairdo: :bun },
  Guest { skin: "#e9b48f", hair: "#b9b4b0", clothes: "#35507d", hairdo: :bald },
  Guest { skin: "#a8704a", hair: "#1d1418", clothes: "#e0772f", hairdo: :curls },
  Guest { skin: "#f1c39d", hair: "#4a2c1c", clothes: "#3c3850", hairdo: :top_hat },
  Guest { skin: "#c98f62", hair: "#20171a", clothes: "#b9a585", hairdo: :cropped },
  Guest { skin: "#f6d3b5", hair: "#b8482a", clothes: "#2a7f8f", hairdo: :bob },
]

const ink = "#24161c"

// Delighted guests hop in their seats as `reaction` runs from 0 to 1.
pub fn draw_guests(brush: Brush, party: Party, mood: Mood, reaction: F64) {
  for seat, side in [-1.0, 1.0] {
    guest = guests[2 * Int(party) + seat]
    brush.at(table_of(party).seen() + Point { x: side * 76.0, y: -22.0 }, () => {
      brush.pen.scale(-side, 1)
      draw_chair(brush)
      if mood == :delighted {
        brush.pen.translate(0, -14.0 * (3.0 * pi * reaction).sin().abs())
      }

      draw_guest(brush, guest, mood)
    })
  }
}

fn draw_chair(brush: Brush) {
  for x in [-22.0, 12.0] { brush.line("#2b1611", 5, [(x, -10), (x, 34)]) }
  brush.box("#c99a4b", -28, -52, 44, 62, corner: 14)
  brush.box("#6d1c2b", -25, -49, 38, 58, corner: 12)
}

// Where a guest's right elbow and hand are.
table arm_for(mood: Mood) -> (Point, Point) {
  :startled  => (Point { x: 27, y: -28 }, Point { x: 26, y: -50 })
  :delighted => (Point { x: 26, y: -50 }, Point { x: 32, y: -74 })
  :let_down  => (Point { x: 21, y: -16 }, Point { x: 18, y: 0 })
}

fn draw_guest(brush: Brush, guest: Guest, mood: Mood) {
  (elbow, hand) = arm_for(mood)
  for side in [-1.0, 1.0] {
    arm = [(side * 14.0, -32.0), (side * elbow.x, elbow.y), (side * hand.x, hand.y)]
    brush.line(guest.clothes, 9, arm)
    brush.dot(guest.skin, side * hand.x, hand.y, 5.5)
  }

  brush.box(guest.clothes, -18, -41, 36, 50, corner: 12)
  brush.shape("#fffaf0", [(-6, -41), (8, -41), (1, -27)])
  brush.at(Point { x: 1.0, y: -55.0 }, () => {
    draw_head(brush, guest)
    draw_expression(brush, mood)
  })
}

fn draw_head(brush: Brush, guest: Guest) {
  match guest.hairdo {
    :bun => brush.dot(guest.hair, -3, -21, 9)
    :bald => brush.oval(guest.hair, 0, 0, 19, 8)
    :curls => for i in 0..8 {
      brush.dot(guest.hair, 16.0 * (F64(i) / 2.0).cos(), -2.0 - 16.0 * (F64(i) / 2.0).sin(), 9)
    }
    :bob => brush.box(guest.hair, -20, -18, 40, 34, corner: 15)
    :top_hat | :cropped => {}
  }

  brush.oval(guest.skin, 0, 0, 15, 16)
  if guest.hairdo != :bald { brush.oval(guest.hair, -1, -12, 14, 6.5) }
  if guest.hairdo == :top_hat {
    brush.box(ink, -13, -40, 25, 27, corner: 3)
    brush.box("#b8323f", -13, -21, 25, 5)
    brush.oval(ink, 0, -13, 21, 4)
  }
}

fn draw_expression(brush: Brush, mood: Mood) {
  for x in [-4.0, 7.0] {
    match mood {
      :startled => {
        brush.dot("white", x, -1, 3.8)
        brush.dot(ink, x + 0.8, -0.5, 1.8)
      }
      :delighted => brush.line(ink, 1.8, [(x - 3.0, 0), (x, -2.5), (x + 3.0, 0)])
      :let_down => brush.line(ink, 2, [(x - 2.5, 0), (x + 2.5, 0)])
    }
  }

  match mood {
    :startled => brush.oval(ink, 2, 8.5, 3, 4)
    :delighted => brush.shape("#7a1f2b", [(-5, 5), (9, 5), (6, 11), (2, 12.5), (-2, 11)])
    :let_down => brush.line(ink, 1.8, [(-3, 10), (0, 7.5), (4, 7.5), (7, 10)])
  }
}

pub fn draw_table(brush: Brush, party: Party) {
  skirt = color_of(party, if party == :ruby { -0.5 } else { -0.8 })
  (wide, deep) = (across * table_radius * 2.0.sqrt(), down * table_radius * 2.0.sqrt())
  brush.at(table_of(party).seen(), () => {
    brush.oval("rgb(8 8 24 / 0.35)", 0, 36, wide, deep)
    brush.oval(skirt, 0, 28, wide, deep)
    brush.box(skirt, -wide, 0, 2.0 * wide, 28)
    for pleat in 1..12 {
      angle = pi * F64(pleat) / 12.0
      (x, y) = (wide * angle.cos(), deep * angle.sin())
      brush.line("rgb(8 8 24 / 0.16)", 3, [(x, y), (x, y + 26.0)])
    }

    brush.oval(color_of(party, 0.6), 0, 0, wide, deep)
    brush.oval("#f7f1e4", 0, 0, wide - 9.0, deep - 6.0)
  })
}
