// Paints a die in any pose.
import browser
import ../rules/die { Face }
import ../rules/scene { Party }
import ./brush { Brush }
import ./pose { Facet, Pose, pips_of }
import ./space { Spot }

const toward_lamp = Spot { x: 0.1, y: 0.45, z: 0.89 }

// A party's color, where a `light` of 1 is fully lit and 0 is in shade.
pub fn color_of(party: Party, light: F64) -> Text {
  match party {
    :ruby => "hsl(352 78% {34.0 + 24.0 * light}%)"
    :gold => "hsl({36.0 + 10.0 * light} 94% {48.0 + 22.0 * light}%)"
    :jade => "hsl(156 56% {42.0 + 26.0 * light}%)"
  }
}

pub fn ink_of(party: Party) -> Str {
  if party == :ruby { "#fffaf0" } else { "#1b1a26" }
}

pub fn draw_die(brush: Brush, pose: Pose) {
  facets = pose.visible_facets()
  for facet in facets { draw_edges(brush, pose, facet) }
  for facet in facets { draw_facet(brush, pose, facet) }
}

// A thick, round line around a slightly smaller cube makes the die's worn edges.
fn draw_edges(brush: Brush, pose: Pose, facet: Facet) {
  corners = [(-1.0, -1.0), (1.0, -1.0), (1.0, 1.0), (-1.0, 1.0), (-1.0, -1.0)].map(
    ((row, column)) => {
      offset = facet.normal + facet.rows * row + facet.columns * column
      corner = (pose.center + offset * (0.43 * pose.size)).seen()
      (corner.x, corner.y)
    }
  )
  color = color_of(pose.party, 1.3)
  brush.shape(color, corners)
  brush.stroke(color, 20.0 * pose.size)
}

fn draw_facet(brush: Brush, pose: Pose, facet: Facet) {
  rows = facet.rows.seen() * (pose.size / 100.0)
  columns = facet.columns.seen() * (pose.size / 100.0)
  brush.at((pose.center + facet.normal * (pose.size / 2.0)).seen(), () => {
    brush.pen.transform(rows.x, rows.y, columns.x, columns.y, 0, 0)
    draw_face(brush, pose.party, facet.face, max(facet.normal.dot(toward_lamp), 0.0))
  })
}

// One face, about 100 units wide, around the origin.
pub fn draw_face(brush: Brush, party: Party, face: Face, light: F64) {
  brush.box(color_of(party, light), -48, -48, 96, 96, corner: 14)
  for (row, column) in pips_of(face) {
    brush.dot(ink_of(party), F64(row) * 24.0, F64(column) * 24.0, if face == 1 { 14 } else { 9.5 })
  }
}

pub fn draw_shadow(brush: Brush, pose: Pose) {
  width = 100.0 * pose.size
  brush.flat(Spot { ..pose.center, z: 0.0 }, () => {
    brush.box("rgb(8 8 24 / 0.4)", -width / 2.0, -width / 2.0, width, width, corner: 14)
  })
}
