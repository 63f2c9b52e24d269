// The room's three dimensions, and the isometric view that flattens them.
import ../rules/floor { Coordinate, Direction, Tile }

// A place or a direction in the room, measured in tiles, with z pointing up.
pub data Spot { x: F64 = 0.0, y: F64 = 0.0, z: F64 = 0.0 }
pub Spot is vector

// A place in the picture. The origin is the middle of the farthest tile, and y points down.
pub data Point { x: F64 = 0.0, y: F64 = 0.0 }
pub Point is vector

// How far one tile's length goes in the picture.
pub const across = 72.0
pub const down = 46.0
const rise = 78.0

pub const up = Spot { z: 1.0 }
pub const toward_viewer = Spot { x: 1.0, y: 1.0, z: 2.0 * down / rise }

pub fn center_of(tile: Tile) -> Spot { Spot { x: F64(tile.x), y: F64(tile.y) } }

pub fn heading(direction: Direction) -> Spot { Spot { x: F64(direction.dx), y: F64(direction.dy) } }

pub fn Spot.seen(self) -> Point {
  Point { x: (@x - @y) * across, y: (@x + @y) * down - @z * rise }
}

pub fn Spot.dot(self, other: Spot) -> F64 { @x * other.x + @y * other.y + @z * other.z }

pub fn Spot.cross(self, other: Spot) -> Spot {
  Spot {
    x: @y * other.z - @z * other.y,
    y: @z * other.x - @x * other.z,
    z: @x * other.y - @y * other.x,
  }
}

// Rodrigues' formula. The axis has to have a length of one.
pub fn Spot.rotated(self, axis: Spot, angle: F64) -> Spot {
  self * angle.cos()
    + axis.cross(self) * angle.sin()
    + axis * (axis.dot(self) * (1.0 - angle.cos()))
}

pub fn Spot.part_way_to(self, goal: Spot, share: F64) -> Spot { self + (goal - self) * share }

// The tile of the floor that's drawn at this point.
pub fn Point.tile(self) -> Tile? {
  x = try ((@y / down + @x / across) / 2.0).round().to_int()
  y = try ((@y / down - @x / across) / 2.0).round().to_int()
  Tile { x: try Coordinate.of(x), y: try Coordinate.of(y) }
}

// The part of the picture that always has to show. The room goes on past it, to fill the canvas.
const view_width = 850.0
const view_top = -335.0
const view_bottom = 430.0

pub data Camera { origin: Point, zoom: F64 }

pub fn Camera.fitting(width: F64, height: F64) -> Camera {
  zoom = min(width / view_width, height / (view_bottom - view_top))
  Camera {
    origin: Point { x: width / 2.0, y: (height - (view_top + view_bottom) * zoom) / 2.0 },
    zoom,
  }
}

pub fn Camera.point_at(self, pixel: Point) -> Point { (pixel - @origin) / @zoom }
