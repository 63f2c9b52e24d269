// The game that's being played on this page, and all that the player can do to it.
import ./motion
import ./picture/frame { Frame }
import ./rules/evening { Evening }
import ./rules/floor { Direction }

pub var tonight = Evening(1)
var facing = Direction.east

pub live scene = @tonight.freeze.scene
pub live moments_left = @tonight.freeze.moments_left()
pub live servings = @tonight.bill().landing.servings
pub live picture = motion.current else Frame.still(@scene, @facing)

pub live can_move = @moments_left > 0
pub live can_undo = not @tonight.freeze.moves.is_empty()

pub fn make(move: Direction) {
  before = copy @scene
  if not @tonight.make(move) { return }
  @facing = move
  motion.play(before, :move(move))
}

pub fn undo() {
  move = @tonight.undo() else return
  @facing = move
  motion.play(@scene, :undo(move))
}

pub fn rewind() {
  while @can_undo { undo() }
}
