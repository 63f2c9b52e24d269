// What the pointer is on, and a preview of what some moves would do.
import ../rules/floor { Direction, Tile }
import ../rules/route { moves_for }
import ../rules/scene { Hanging, Scene }
import ./pose { Pose }
import ./space { Point, center_of }

// A die hangs above its tile, and so in front of others. Pointing at it means its own tile. The
// numbers of the hint's trail are painted over the dice, so they come first.
pub fn tile_under(scene: Scene, hinted: Preview, point: Point) -> Tile? {
  numbered = hinted.trail.first_where(tile => badge_on(tile, scene, hinted).covers(point))
  if numbered is some(tile) { return tile }
  struck = scene.dice.filter(hanging => is_inside(point, Pose.at_rest(hanging).outline()))
  nearest = struck.max_by(hanging => hanging.tile.x + hanging.tile.y) else return point.tile()
  nearest.tile
}

// The outline has to be convex, and to run clockwise.
fn is_inside(point: Point, outline: [Point]) -> Bool {
  every i, corner in outline {
    (edge, offset) = (outline[(i + 1) % outline.size] - corner, point - corner)
    edge.x * offset.y >= edge.y * offset.x
  }
}

// The tiles that the waiter would step on, and the dice that he'd turn, as they'd be afterward.
pub data Preview { trail: List<Tile> = [], turned: List<Hanging> = [] }

// Follows the moves as far as the first turn, since more than that would clutter the picture.
pub fn Preview.new(take scene: Scene, moves: [Direction]) -> Preview {
  claim every tile in result.trail { (old scene).die_at(tile) is none }

  var preview = Preview {}
  for move in moves {
    invariant scene.dice == old scene.dice

    pushed = scene.pushed_by(move)
    scene = scene.after(move) else break
    if pushed is some(die) {
      preview.turned = scene.dice.filter(hanging => hanging.turns_with(scene.dice[die].tile))
      break
    }

    preview.trail.push(scene.waiter)
  }

  preview
}

// The oval that a step's number is written on.
pub data Badge { center: Point, radius: Point = Point { x: 24.0, y: 16.0 } }

fn Badge.covers(self, point: Point) -> Bool {
  ((point.x - @center.x) / @radius.x).hypot((point.y - @center.y) / @radius.y) <= 1.0
}

// Whatever is on the tile in front reaches up to the middle of this one, so the badge moves back.
// If a tag has that place too, it squeezes between the tag's pips and those of the die.
pub fn badge_on(tile: Tile, scene: Scene, preview: Preview) -> Badge {
  middle = center_of(tile).seen()
  front = tile.toward(:south)?.toward(:east) else return Badge { center: middle }
  if preview.turned.any(hanging => hanging.tile == front) {
    Badge { center: middle + Point { y: -3.0 }, radius: Point { x: 20.0, y: 11.0 } }
  } else if front == scene.waiter or scene.die_at(front) is not none {
    Badge { center: middle + Point { y: -23.0 } }
  } else {
    Badge { center: middle }
  }
}

// A click on a number of the hint's trail walks to a numbered tile, and turns no die.
pub proof fn a_number_turns_no_die(scene: Scene, hint: [Direction], point: Point) {
  spec hinted = Preview(scene, hint)
  claim if hinted.trail.any(tile => badge_on(tile, scene, hinted).covers(point)) {
    tile_under(scene, hinted, point) is some(tile)
      and hinted.trail.has(tile)
      and (if moves_for(scene, tile) is some(walk) { scene.after_all(walk)?.dice == scene.dice })
  }
}
