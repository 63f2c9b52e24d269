// Marks that help the player read the room.
import browser
import ../rules/scene { Scene, letter }
import ./aim { Badge, Preview, badge_on }
import ./brush { Brush }
import ./cube { draw_face }
import ./pose { hanging_spot }
import ./space { Point, center_of }

const ice = "#c9edff"
const night = "#111629"

// A pale band on the floor joins the dice that touch.
pub fn draw_bonds(brush: Brush, scene: Scene) {
  for (first, second) in scene.contacts() {
    gap = (center_of(second) - center_of(first)) * 100.0
    brush.flat(center_of(first), () => brush.line("#9fcbe8", 84, [(0, 0), (gap.x, gap.y)]))
  }
}

// A glint shows where they meet.
pub fn draw_glints(brush: Brush, scene: Scene) {
  for (first, second) in scene.contacts() {
    brush.at(hanging_spot(first).part_way_to(hanging_spot(second), 0.5).seen(), () => {
      brush.shape("white", [(0, -10), (2, -2), (7, 0), (2, 2), (0, 10), (-2, 2), (-7, 0), (-2, -2)])
    })
  }
}

pub fn draw_letters(brush: Brush, scene: Scene) {
  for i, hanging in scene.dice {
    brush.at(center_of(hanging.tile).seen() + Point { y: 19.0 }, () => {
      brush.dot(night, 0, 0, 13)
      brush.write(ice, 18, letter(i), 0, 0)
    })
  }
}

// Each step is numbered on its tile, in red if there's no moment left for it.
pub fn draw_trail(brush: Brush, scene: Scene, preview: Preview, moments: Int) {
  for i, tile in preview.trail {
    Badge { center, radius } = badge_on(tile, scene, preview)
    brush.oval(if i < moments { ice } else { "#ff8795" }, center.x, center.y, radius.x, radius.y)
    brush.write(night, radius.y + 9.0, "{i + 1}", center.x, center.y)
  }
}

// The floor lights up under each die that's about to turn.
pub fn draw_turning_tiles(brush: Brush, preview: Preview) {
  for hanging in preview.turned {
    brush.flat(
      center_of(hanging.tile),
      () => brush.box("rgb(255 255 255 / 0.5)", -48, -48, 96, 96, corner: 6),
    )
  }
}

// A tag over each die that's about to turn shows the face that will come up.
pub fn draw_coming_faces(brush: Brush, preview: Preview) {
  for hanging in preview.turned {
    brush.at(hanging_spot(hanging.tile).seen() + Point { y: -76.0 }, () => {
      brush.box("white", -21, -21, 42, 42, corner: 9)
      brush.shape("white", [(-8, 20), (0, 29), (8, 20)])
      brush.pen.scale(0.37, 0.37)
      draw_face(brush, hanging.party, hanging.die.top, 0.9)
    })
  }
}
