// Where the tables stand, and where dice come to rest on them.
import math { pi, tau }
import ../rules/scene { Party, Scene }
import ./space { Spot, up }

pub const table_radius = 0.85
const table_height = 0.45

// The middle of a table's top.
pub table table_of(party: Party) -> Spot {
  :ruby => Spot { x: -1.5, y: 2.7, z: table_height }
  :gold => Spot { x: -1.25, y: -1.25, z: table_height }
  :jade => Spot { x: 2.7, y: -1.5, z: table_height }
}

// Dice loom large while time is frozen, and are this size on the tray and on a table.
pub const landed_size = 0.34

// The middle of this die once it has landed. A table's dice lie in a ring, starting on the left.
pub fn resting_spot(scene: Scene, die: Size) -> Spot {
  party = scene.dice[die].party
  count = scene.dice.count(hanging => hanging.party == party)
  place = scene.dice[..die].count(hanging => hanging.party == party)
  radius = if count == 1 { 0.0 } else { 0.3 + 0.05 * F64(count) }
  angle = 0.75 * pi + tau * F64(place) / F64(count)
  table_of(party) + Spot { x: radius, z: landed_size / 2.0 }.rotated(up, angle)
}
