// Paints one whole frame, from the back of the room to the front.
import browser
import ./brush { Brush }
import ./cube { draw_die, draw_shadow }
import ./frame { Frame }
import ./room { draw_room }
import ./space { Camera, Spot }
import ./waiter { draw_waiter }

// Gives the canvas as many pixels as it covers on the screen, and fits the room into it.
pub fn brush_for(canvas: HTMLCanvasElement) -> Brush? {
  pen = try canvas.get_context("2d")
  width = (F64(canvas.client_width) * window.device_pixel_ratio).to_int_clamped(1)
  height = (F64(canvas.client_height) * window.device_pixel_ratio).to_int_clamped(1)
  if canvas.width != width { canvas.width = width }
  if canvas.height != height { canvas.height = height }
  camera = Camera.fitting(F64(width), F64(height))
  pen.set_transform(camera.zoom, 0, 0, camera.zoom, camera.origin.x, camera.origin.y)
  Brush { pen }
}

pub fn paint(brush: Brush, frame: Frame) {
  draw_room(brush)
  for pose in frame.dice { draw_shadow(brush, pose) }
  draw_cast(brush, frame)
}

fn nearness(spot: Spot) -> F64 { spot.x + spot.y }

fn draw_cast(brush: Brush, frame: Frame) {
  dice = frame.dice.sorted_by(pose => nearness(pose.center))
  behind = dice.count(pose => nearness(pose.center) <= nearness(frame.waiter.spot))
  for pose in dice[..behind] { draw_die(brush, pose) }
  draw_waiter(brush, frame.waiter)

  // Dice show through the waiter, so that he never hides a face.
  brush.faded(0.55, () => for pose in dice[..behind] { draw_die(brush, pose) })
  for pose in dice[behind..] { draw_die(brush, pose) }
}
