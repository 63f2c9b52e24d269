// A die as a solid in the room, and which of its faces can be seen.
import ../rules/die { Die, Face }
import ../rules/floor { Direction, Tile }
import ../rules/scene { Hanging, Party }
import ./space { Point, Spot, center_of, heading, toward_viewer, up }

// At this size, dice over neighboring tiles meet in the picture without hiding each other's pips.
pub const hanging_size = 0.59

pub fn hanging_spot(tile: Tile) -> Spot { center_of(tile) + up * 0.56 }

// A die, turned by `angle` about `axis` from the way that it lies.
pub data Pose {
  die: Die,
  party: Party,
  center: Spot,
  size: F64 = hanging_size,
  axis: Spot = up,
  angle: F64 = 0.0,
}

pub fn Pose.at_rest(hanging: Hanging) -> Pose {
  Pose { die: hanging.die, party: hanging.party, center: hanging_spot(hanging.tile) }
}

// The hexagon that a die covers in the picture when it's square to the room, clockwise from the
// top.
pub fn Pose.outline(self) -> List<Point> {
  [(-1, -1, 1), (1, -1, 1), (1, -1, -1), (1, 1, -1), (-1, 1, -1), (-1, 1, 1)].map(((x, y, z)) => {
    (@center + Spot { x: F64(x), y: F64(y), z: F64(z) } * (@size / 2.0)).seen()
  })
}

// One face, with the way that it looks and the ways that its rows and columns of pips run.
pub data Facet { face: Face, normal: Spot, rows: Spot, columns: Spot }

// Pips are laid out along the die's own axes, so that a slanting two or three turns with the die.
pub fn Pose.visible_facets(self) -> List<Facet> {
  axes = [@normal_of(1), @normal_of(2), @normal_of(3)]
  List.filled_by(3, i => {
    (rows, columns) = (axes[(i + 1) % 3], axes[(i + 2) % 3])
    if axes[i].dot(toward_viewer) > 0.0 {
      Facet { face: i + 1, normal: axes[i], rows, columns }
    } else {
      Facet { face: 6 - i, normal: -axes[i], rows, columns }
    }
  })
}

fn Pose.normal_of(self, face: Face) -> Spot {
  side = Direction.all.first_where(direction => @die.side(direction) == face)
  normal = side.map(heading) else (if face == @die.top { up } else { -up })
  normal.rotated(@axis, @angle)
}

// Where a face's pips are, in a grid that runs from -1 to 1.
pub table pips_of(face: Face) -> List<(Int, Int)> {
  1 => [(0, 0)]
  2 => [(-1, 1), (1, -1)]
  3 => [(-1, 1), (0, 0), (1, -1)]
  4 => [(-1, -1), (-1, 1), (1, -1), (1, 1)]
  5 => [(-1, -1), (-1, 1), (0, 0), (1, -1), (1, 1)]
  6 => [(-1, -1), (-1, 0), (-1, 1), (1, -1), (1, 0), (1, 1)]
}

claim every face in 1..=6 { pips_of(face).size == face }
