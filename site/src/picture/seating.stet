// Where the tables stand, and where dice come to rest on them.
import ../rules/scene { Party }
import ./space { Spot }

pub const table_radius = 0.85
const table_height = 0.45

// The middle of a table's top.
pub table table_of(party: Party) -> Spot {
  :ruby => Spot { x: -1.5, y: 2.7, z: table_height }
  :gold => Spot { x: -1.25, y: -1.25, z: table_height }
  :jade => Spot { x: 2.7, y: -1.5, z: table_height }
}
