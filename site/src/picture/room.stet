// The restaurant itself: its carpet, its tiled floor and its walls.
import browser
import ../rules/floor { all_tiles }
import ./brush { Brush }
import ./space { Spot, across, center_of, down }

const far_corner = Spot { x: -2.75, y: -2.75 }
const brass = "#c99a4b"

pub fn draw_room(brush: Brush) {
  draw_carpet(brush)
  draw_tiles(brush)
  for side in [-1.0, 1.0] {
    brush.at(far_corner.seen(), () => {
      brush.pen.transform(side, down / across, 0, 1, 0, 0)
      draw_wall(brush)
    })
  }
}

fn draw_carpet(brush: Brush) {
  brush.flat(far_corner, () => {
    brush.box("#3d1522", 0, 0, 4000, 4000)
    for row in 0..14 {
      for column in 0..14 {
        brush.box("#562330", F64(row) * 100.0 + 18.0, F64(column) * 100.0 + 18.0, 14, 14)
      }
    }

    brush.glow("255 170 90", 0.3, 400, 400, 620)
  })
}

fn draw_tiles(brush: Brush) {
  brush.flat(Spot {}, () => {
    brush.box(brass, -60, -60, 520, 520, corner: 12)
    brush.box("#2e1a14", -56, -56, 512, 512, corner: 9)
  })

  for tile in all_tiles {
    color = if (tile.x + tile.y) % 2 == 0 { "#8f6039" } else { "#764a2c" }
    brush.flat(center_of(tile), () => brush.box(color, -48.5, -48.5, 97, 97, corner: 4))
  }
}

// A wall, as if seen from the front, with the far corner of the room at the origin.
fn draw_wall(brush: Brush) {
  brush.box("#6b3f2b", -0.5, -2000, 3000, 2000)
  brush.box("#382018", -0.5, -64, 3000, 64)
  brush.box(brass, -0.5, -67, 3000, 3)
  for panel in 0..16 {
    brush.box("#472a1e", F64(panel) * 60.0 + 8.0, -54, 48, 42, corner: 3)
  }

  for bay in 0..4 {
    x = 190.0 + F64(bay) * 240.0
    draw_window(brush, x)
    draw_sconce(brush, x + 120.0)
  }
}

fn draw_window(brush: Brush, x: F64) {
  brush.box(brass, x - 44.0, -254, 88, 170, corner: 5)
  brush.box("#141a38", x - 40.0, -250, 80, 162, corner: 3)
  for i, height in [46.0, 74.0, 34.0, 60.0] {
    left = x - 40.0 + F64(i) * 20.0
    brush.box("#29315c", left, -88.0 - height, 19, height)
    brush.box("#ffd98a", left + 7.0, -80.0 - height, 4, 6)
  }

  brush.line(brass, 2, [(x, -250), (x, -88)])
  brush.line(brass, 2, [(x - 40.0, -190), (x + 40.0, -190)])
  for side in [-1.0, 1.0] {
    brush.shape("#8e2335", [
      (x + side * 56.0, -262),
      (x + side * 8.0, -262),
      (x + side * 28.0, -190),
      (x + side * 46.0, -150),
      (x + side * 38.0, -76),
      (x + side * 56.0, -76),
    ])
  }
}

fn draw_sconce(brush: Brush, x: F64) {
  brush.glow("255 205 120", 0.55, x, -196, 80)
  brush.line(brass, 4, [(x, -186), (x, -162)])
  brush.shape("#fff0c4", [(x - 8.0, -210), (x + 8.0, -210), (x + 14.0, -184), (x - 14.0, -184)])
}
