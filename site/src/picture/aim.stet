// What the pointer is on, and a preview of what some moves would do.
import ../rules/floor { Direction, Tile }
import ../rules/scene { Hanging, Scene }
import ./pose { Pose }
import ./space { Point }

// A die hangs above its tile, and so in front of others. Pointing at it means its own tile.
pub fn tile_under(scene: Scene, point: Point) -> Tile? {
  struck = scene.dice.filter(hanging => is_inside(point, Pose.at_rest(hanging).outline()))
  nearest = struck.max_by(hanging => hanging.tile.x + hanging.tile.y) else return point.tile()
  nearest.tile
}

// The outline has to be convex, and to run clockwise.
fn is_inside(point: Point, outline: [Point]) -> Bool {
  every i, corner in outline {
    (edge, offset) = (outline[(i + 1) % outline.size] - corner, point - corner)
    edge.x * offset.y >= edge.y * offset.x
  }
}

// The tiles that the waiter would step on, and the dice that he'd turn, as they'd be afterward.
pub data Preview { trail: List<Tile> = [], turned: List<Hanging> = [] }

// Follows the moves as far as the first turn, since more than that would clutter the picture.
pub fn Preview.new(take scene: Scene, moves: [Direction]) -> Preview {
  var preview = Preview {}
  for move in moves {
    pushed = scene.pushed_by(move)
    scene = scene.after(move) else break
    if pushed is some(die) {
      preview.turned = scene.dice.filter(hanging => hanging.turns_with(scene.dice[die].tile))
      break
    }

    preview.trail.push(scene.waiter)
  }

  preview
}
