// Paints one whole frame, from the back of the room to the front.
import browser
import ../rules/scene { Scene }
import ./brush { Brush }
import ./cube { draw_die, draw_shadow }
import ./pose { Pose }
import ./room { draw_room }
import ./space { Camera, toward_viewer }

// The size is in the screen's own pixels.
pub fn paint(canvas: HTMLCanvasElement, width: Int, height: Int, scene: Scene) {
  pen = canvas.get_context("2d") else return
  if canvas.width != width { canvas.width = width }
  if canvas.height != height { canvas.height = height }
  camera = Camera.fitting(F64(width), F64(height))
  pen.set_transform(camera.zoom, 0, 0, camera.zoom, camera.origin.x, camera.origin.y)

  brush = Brush { pen }
  draw_room(brush)
  dice = scene.dice.map(Pose.at_rest).sorted_by(pose => pose.center.dot(toward_viewer))
  for pose in dice { draw_shadow(brush, pose) }
  for pose in dice { draw_die(brush, pose) }
}
