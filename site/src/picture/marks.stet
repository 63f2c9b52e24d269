// Marks that help the player read the room.
import ../rules/scene { Scene, letter }
import ./brush { Brush }
import ./pose { hanging_spot }
import ./space { Point, center_of }

const ice = "#c9edff"
const night = "#111629"

// A pale band on the floor joins the dice that touch.
pub fn draw_bonds(brush: Brush, scene: Scene) {
  for (first, second) in scene.contacts() {
    gap = (center_of(second) - center_of(first)) * 100.0
    brush.flat(center_of(first), () => brush.line("#9fcbe8", 84, [(0, 0), (gap.x, gap.y)]))
  }
}

// A glint shows where they meet.
pub fn draw_glints(brush: Brush, scene: Scene) {
  for (first, second) in scene.contacts() {
    brush.at(hanging_spot(first).part_way_to(hanging_spot(second), 0.5).seen(), () => {
      brush.glow("255 255 255", 0.8, 0, 0, 15)
      brush.shape("white", [
        (0, -17), (3, -3), (12, 0), (3, 3), (0, 17), (-3, 3), (-12, 0), (-3, -3),
      ])
    })
  }
}

pub fn draw_letters(brush: Brush, scene: Scene) {
  for i, hanging in scene.dice {
    brush.at(center_of(hanging.tile).seen() + Point { y: 19.0 }, () => {
      brush.dot(night, 0, 0, 13)
      brush.write(ice, 18, letter(i), 0, 0)
    })
  }
}
