// The open floor in the middle of the restaurant, which is a square of tiles.
import json { Json }

pub const floor_size = 5

pub type Coordinate = Int where 0 <= it < floor_size

// x grows toward the east, and y toward the south.
pub data Tile { x: Coordinate, y: Coordinate }
pub Tile is Json

pub table Direction | dx: Int | dy: Int {
  north             | 0       | -1
  east              | 1       | 0
  south             | 0       | 1
  west              | -1      | 0
}

pub Direction is Json

pub fn Direction.opposite(self) -> Direction {
  claim result.dx == -@dx and result.dy == -@dy

  match self {
    :north => :south
    :east => :west
    :south => :north
    :west => :east
  }
}

pub const all_tiles: List<Tile> =
  List.filled_by(floor_size * floor_size, i => Tile { x: i % floor_size, y: i / floor_size })

// Its position in `all_tiles`.
pub fn Tile.index(self) -> Int { @y * floor_size + @x }

// The next tile in that direction, or none at the edge of the floor.
pub fn Tile.toward(self, direction: Direction) -> Tile? {
  claim if result is some(next) { next.x == @x + direction.dx and next.y == @y + direction.dy }
  claim (result is not none)
    == (0 <= @x + direction.dx < floor_size and 0 <= @y + direction.dy < floor_size)

  Tile { x: try Coordinate.of(@x + direction.dx), y: try Coordinate.of(@y + direction.dy) }
}

// Tiles that only share a corner don't touch.
pub fn Tile.touches(self, other: Tile) -> Bool {
  claim result == any direction: Direction { @toward(direction) == other }

  (@x - other.x).abs() + (@y - other.y).abs() == 1
}
