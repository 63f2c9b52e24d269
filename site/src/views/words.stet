// The game's state, put into words.
import ../rules/floor { Tile }
import ../rules/scene { Scene, letter }

fn place(tile: Tile) -> Text { "column {tile.x + 1}, row {tile.y + 1}" }

// What the canvas shows, for someone who can't see it.
pub fn describe(scene: Scene) -> List<Text> {
  var lines: List<Text> = ["The waiter is at {place(scene.waiter)}."]
  for i, hanging in scene.dice {
    faces = "{hanging.die.top} on top, {hanging.die.south} south, {hanging.die.east} east"
    lines.push("{hanging.party.title} die {letter(i)} is at {place(hanging.tile)}: {faces}.")
  }

  lines
}
