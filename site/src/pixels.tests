// Points at the canvas, and reads back what's painted on it, for the page's tests.
import test_tabs { BrowserTab, TestColor, css }
import ./picture/space { Camera, Point, Spot, up }

pub fn pixel_of(tab: BrowserTab, spot: Spot) -> Point {
  box = tab.bounding_box(css("canvas"))
  camera = Camera.fitting(box.width, box.height)
  camera.origin + spot.seen() * camera.zoom
}

pub fn aim_at(tab: BrowserTab, spot: Spot) {
  pixel = pixel_of(tab, spot)
  tab.point_at(css("canvas"), pixel.x, pixel.y)
}

pub fn click_on(tab: BrowserTab, spot: Spot) {
  aim_at(tab, spot)
  tab.pointer_down()
  tab.pointer_up()
}

pub fn color_of(tab: BrowserTab, spot: Spot) -> TestColor {
  pixel = pixel_of(tab, spot)
  tab.color_at(css("canvas"), pixel.x, pixel.y)
}

// Counts the dark pips that are painted on a die's top, south and east faces.
pub fn painted_faces(tab: BrowserTab, center: Spot, size: F64 = 0.59) -> List<Int> {
  axes = [Spot { z: size }, Spot { y: size }, Spot { x: size }]
  grid = [-0.24, 0.0, 0.24]
  List.filled_by(3, i => grid.sum(row => grid.count(column => {
    color_of(tab, center + axes[i] / 2.0 + axes[(i + 1) % 3] * row + axes[(i + 2) % 3] * column).g
      < 80
  })))
}

// Counts the dark pips on the upright tag over a die. The offsets are the pips' spacing.
pub fn tagged_face(tab: BrowserTab, center: Spot) -> Int {
  (middle, sideways, upward) = (center + up * 0.974, Spot { x: 0.062, y: -0.062 }, up * 0.114)
  grid = [-1.0, 0.0, 1.0]
  grid.sum(
    row => grid.count(column => color_of(tab, middle + sideways * column + upward * row).g < 80)
  )
}

pub const die_d = Spot { z: 0.56 }
