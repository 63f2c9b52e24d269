// The game that's being played on this page, and all that the player can do to it.
import ./picture/frame { Frame }
import ./rules/evening { Evening }
import ./rules/floor { Direction }

pub var tonight = Evening(1)
var facing = Direction.east

pub live scene = @tonight.freeze.scene
pub live moments_left = @tonight.freeze.moments_left()
pub live servings = @tonight.bill().landing.servings
pub live picture = Frame.still(@scene, @facing)

pub live can_move = @moments_left > 0
pub live can_undo = not @tonight.freeze.moves.is_empty()

pub fn make(move: Direction) {
  if @tonight.make(move) { @facing = move }
}

pub fn undo() { _ = @tonight.undo() }

pub fn rewind() {
  while @can_undo { undo() }
}
