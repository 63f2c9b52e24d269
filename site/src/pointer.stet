// The tile that the player is pointing at, on the canvas or through a move's button.
import ./motion
import ./picture/aim { Preview, tile_under }
import ./picture/space { Camera, Point }
import ./rules/floor { Direction }
import ./rules/route
import ./shown

type Target = point(Point) | button(Direction) | nothing

var target = Target.nothing

live aimed_moves: List<Direction> = match @target {
  :point(point) => moves_at(point) else []
  :button(move) => [move]
  :nothing => []
}

pub live is_aiming = shown.can_move and not @aimed_moves.is_empty()

live aimed = Preview(shown.scene, @aimed_moves)
live hinted = Preview(shown.scene, shown.hint?.moves else [])

// A preview waits until the picture has caught up with the game. Unless a click would turn a die,
// it shows the hint, if there is one, so that the trail stays put while the player points along it.
pub live preview = match shown.hint {
  _ if motion.is_moving or not shown.can_move => Preview {}
  some(_) if @aimed.turned.is_empty() => @hinted
  else => @aimed
}

// A mouse that's resting on the die that it has just tipped shouldn't hide the hint's next move.
task make_way_for_hint {
  restart on shown.hint

  if shown.hint is not none { leave() }
}

fn moves_at(point: Point) -> List<Direction>? {
  route.moves_for(shown.scene, try tile_under(shown.scene, @hinted, point))
}

fn point_of(event: PointerEvent) -> Point {
  Camera.fitting(event.width, event.height).point_at(Point { x: event.x, y: event.y })
}

pub fn hover(event: PointerEvent) { @target = :point(point_of(event)) }

pub fn hover_button(move: Direction) { @target = :button(move) }

pub fn leave() { @target = :nothing }

pub fn click(event: PointerEvent) {
  if tile_under(shown.scene, @hinted, point_of(event)) is some(tile) { shown.go_to(tile) }
}
