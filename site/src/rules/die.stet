// A die, and what a quarter turn does to it.
import json { Json }
import ./floor { Direction }

pub type Face = Int where 1 <= it <= 6

pub type Die {
  pub readonly top: Face,
  pub readonly bottom: Face,
  pub readonly north: Face,
  pub readonly south: Face,
  pub readonly east: Face,
  pub readonly west: Face,
}
  // Opposite faces total seven.
  claim @top + @bottom == 7 and @north + @south == 7 and @east + @west == 7
  // It's always the same cube, and never its mirror image.
  claim is_corner(@top, @south, @east)
    or is_corner(@south, @east, @top)
    or is_corner(@east, @top, @south)

pub Die is Json

// The eight corners of a Western die, each read counterclockwise from its one or its six.
fn is_corner(first: Face, second: Face, third: Face) -> Bool {
  match (first, second, third) {
    (1, 2, 3) | (1, 3, 5) | (1, 5, 4) | (1, 4, 2) => true
    (6, 3, 2) | (6, 5, 3) | (6, 4, 5) | (6, 2, 4) => true
    else => false
  }
}

pub fn Die.new() -> Die {
  Die { top: 1, bottom: 6, south: 2, north: 5, east: 3, west: 4 }
}

// The face that looks in this direction.
pub fn Die.side(self, direction: Direction) -> Face {
  match direction {
    :north => @north
    :east => @east
    :south => @south
    :west => @west
  }
}

// The die after a quarter turn in which its top falls in this direction.
pub fn Die.tipped(self, direction: Direction) -> Die {
  // The face that was toward whoever pushed it comes up.
  claim result.top == @side(direction.opposite()) and result.side(direction) == @top

  match direction {
    :north => Die { ..self, top: @south, north: @top, bottom: @north, south: @bottom }
    :south => Die { ..self, top: @north, south: @top, bottom: @south, north: @bottom }
    :east => Die { ..self, top: @west, east: @top, bottom: @east, west: @bottom }
    :west => Die { ..self, top: @east, west: @top, bottom: @west, east: @bottom }
  }
}

pub proof fn has_every_number(die: Die, face: Face) {
  claim [die.top, die.bottom, die.north, die.south, die.east, die.west].has(face)
}

pub proof fn turns_like_a_solid(die: Die, direction: Direction) {
  claim die.tipped(direction).tipped(direction.opposite()) == die
  claim die.tipped(direction).tipped(direction).tipped(direction).tipped(direction) == die
}

// The 24 ways that a die can lie.
pub const orientations: List<Die> = find_orientations()

fn find_orientations() -> List<Die> {
  var found: List<Die> = [Die()], next = 0
  while next < found.size {
    for direction in Direction.all {
      die = found[next].tipped(direction)
      if not found.has(die) { found.push(die) }
    }

    next += 1
  }

  found
}
