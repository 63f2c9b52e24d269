// Paints one whole frame, from the back of the room to the front.
import browser
import ../rules/freeze { Freeze }
import ../rules/spill { Serving }
import ./aim { Preview }
import ./brush { Brush }
import ./bubbles { draw_bubble }
import ./coins { draw_coins }
import ./cube { draw_die, draw_shadow }
import ./frame { Frame }
import ./guests { Mood, draw_guests, draw_table }
import ./marks
import ./mishap { draw_mishap }
import ./room { draw_room }
import ./space { Camera, Spot }
import ./waiter { draw_waiter }

const blue = "#33558a"
const sepia = "#7a6a52"

// Gives the canvas as many pixels as it covers on the screen, and fits the room into it.
pub fn brush_for(canvas: HTMLCanvasElement) -> Brush? {
  pen = try canvas.get_context("2d")
  width = (F64(canvas.client_width) * window.device_pixel_ratio).to_int_clamped(1)
  height = (F64(canvas.client_height) * window.device_pixel_ratio).to_int_clamped(1)
  if canvas.width != width { canvas.width = width }
  if canvas.height != height { canvas.height = height }
  camera = Camera.fitting(F64(width), F64(height))
  pen.set_transform(camera.zoom, 0, 0, camera.zoom, camera.origin.x, camera.origin.y)
  Brush { pen }
}

pub fn paint(brush: Brush, frame: Frame, freeze: Freeze, preview: Preview, is_past: Bool) {
  servings = freeze.land().servings
  draw_room(brush)
  for serving in servings {
    draw_guests(brush, serving.party, mood_of(serving, frame), frame.reaction)
  }

  draw_mishap(brush, frame.time)
  draw_frost(brush, frame.frost(), if is_past { sepia } else { blue })
  for serving in servings {
    draw_table(brush, serving.party)
    draw_bubble(brush, serving, frame.reaction)
  }

  if frame.is_frozen() {
    draw_marked_cast(brush, frame, freeze, preview)
  } else {
    brush.faded(1.0 - 1.8 * frame.time, () => for pose in frame.dice { draw_shadow(brush, pose) })
    draw_cast(brush, frame)
    for serving in servings { draw_coins(brush, serving, frame) }
  }
}

fn draw_marked_cast(brush: Brush, frame: Frame, freeze: Freeze, preview: Preview) {
  marks.draw_bonds(brush, freeze.scene)
  marks.draw_turning_tiles(brush, preview)
  for pose in frame.dice { draw_shadow(brush, pose) }
  marks.draw_letters(brush, freeze.scene)
  draw_cast(brush, frame)
  marks.draw_glints(brush, freeze.scene)
  marks.draw_coming_faces(brush, preview)
  marks.draw_trail(brush, freeze.scene, preview, freeze.moments_left())
}

fn mood_of(serving: Serving, frame: Frame) -> Mood {
  if frame.reaction == 0.0 {
    :startled
  } else if serving.is_wanted() {
    :delighted
  } else {
    :let_down
  }
}

// Tints all that has been painted so far, so that only what matters keeps its color.
fn draw_frost(brush: Brush, frost: F64, tint: Str) {
  brush.faded(0.85 * frost, () => {
    brush.pen.reset_transform()
    brush.pen.global_composite_operation = :color
    brush.box(tint, 0, 0, F64(brush.pen.canvas.width), F64(brush.pen.canvas.height))
  })
}

fn nearness(spot: Spot) -> F64 { spot.x + spot.y }

// Where the waiter is in front of a die he's only a ghost, so that he never hides a face.
fn draw_cast(brush: Brush, frame: Frame) {
  draw_waiter(brush, frame.waiter)
  for pose in frame.dice.sorted_by(die => nearness(die.center)) {
    draw_die(brush, pose)
    if nearness(pose.center) < nearness(frame.waiter.spot) {
      brush.within(pose.outline(), () => brush.faded(0.4, () => draw_waiter(brush, frame.waiter)))
    }
  }
}
