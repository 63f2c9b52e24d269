// Short ways to paint the shapes that everything else is made of.
import browser
import math { tau }
import ./space { Point, Spot, across, down }

pub data Brush { pen: CanvasRenderingContext2D }

// Paints with the origin moved to `point`, and then puts the pen back as it was.
pub fn Brush.at(self, point: Point, paint: fn()) {
  @pen.save()
  @pen.translate(point.x, point.y)
  paint()
  @pen.restore()
}

// Paints on the level surface around `spot`, where a tile is 100 units long.
pub fn Brush.flat(self, spot: Spot, paint: fn()) {
  @at(spot.seen(), () => {
    @pen.transform(across / 100.0, down / 100.0, -across / 100.0, down / 100.0, 0, 0)
    paint()
  })
}

pub fn Brush.faded(self, opacity: F64, paint: fn()) {
  if opacity <= 0.0 { return }
  @at(Point {}, () => {
    @pen.global_alpha = @pen.global_alpha * min(opacity, 1.0)
    paint()
  })
}

pub fn Brush.oval(self, color: Str, x: F64, y: F64, radius_x: F64, radius_y: F64) {
  @pen.begin_path()
  @pen.ellipse(x, y, radius_x, radius_y, 0, 0, tau)
  @fill(color)
}

pub fn Brush.dot(self, color: Str, x: F64, y: F64, radius: F64) {
  @oval(color, x, y, radius, radius)
}

pub fn Brush.box(self, color: Str, x: F64, y: F64, width: F64, height: F64, corner: F64 = 0.0) {
  @pen.begin_path()
  @pen.round_rect(x, y, width, height, corner)
  @fill(color)
}

pub fn Brush.shape(self, color: Str, corners: [(F64, F64)]) {
  @trace(corners)
  @fill(color)
}

pub fn Brush.line(self, color: Str, width: F64, points: [(F64, F64)]) {
  @trace(points)
  @stroke(color, width)
}

// A pool of light or shade, which fades from its middle. `rgb` is three numbers, as in "255 200 0".
pub fn Brush.glow(self, rgb: Str, opacity: F64, x: F64, y: F64, radius: F64) {
  gradient = @pen.create_radial_gradient(x, y, 0, x, y, radius)
  gradient.add_color_stop(0, "rgb({rgb} / {opacity})")
  gradient.add_color_stop(1, "rgb({rgb} / 0)")
  @pen.fill_style = gradient
  @pen.fill_rect(x - radius, y - radius, 2.0 * radius, 2.0 * radius)
}

// Bold text, centered on the point.
pub fn Brush.write(self, color: Str, size: F64, text: Str, x: F64, y: F64) {
  @pen.font = "bold {size}px Helvetica, Arial, sans-serif"
  @pen.text_align = :center
  @pen.fill_style = color
  @pen.fill_text(text, x, y + 0.35 * size)
}

pub fn Brush.within(self, outline: [Point], paint: fn()) {
  @at(Point {}, () => {
    @trace(outline.map(corner => (corner.x, corner.y)))
    @pen.clip()
    paint()
  })
}

pub fn Brush.fill(self, color: Str) {
  @pen.fill_style = color
  @pen.fill()
}

pub fn Brush.stroke(self, color: Str, width: F64) {
  @pen.stroke_style = color
  @pen.line_width = width
  @pen.line_cap = :round
  @pen.line_join = :round
  @pen.stroke()
}

fn Brush.trace(self, points: [(F64, F64)]) {
  @pen.begin_path()
  for (x, y) in points { @pen.line_to(x, y) }
}
