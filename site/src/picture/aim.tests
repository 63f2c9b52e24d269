import ../rules/samples { sample_scene }
import ./pose { hanging_spot }
import ./space { up }

test "pointing at a die's top picks that die, and not the floor behind it" {
  tile = each(sample_scene().dice).tile
  expect tile_under(sample_scene(), Preview {}, (hanging_spot(tile) + up * 0.29).seen()) == tile
}

test "pointing at the floor picks a tile, and at the carpet picks nothing" {
  tile = Tile { x: 2, y: 1 }
  expect tile_under(sample_scene(), Preview {}, center_of(tile).seen() + Point { x: 20.0, y: 20.0 })
    == tile
  expect tile_under(sample_scene(), Preview {}, Point { x: -300.0, y: 400.0 }) is none
}

test "a preview shows the walk and the first turn" {
  preview = Preview(sample_scene(), [:east, :north, :north, :south])
  expect preview.trail == [Tile { x: 1, y: 1 }]
  expect preview.turned.map(hanging => (hanging.tile.x, hanging.die.top))
    == [(0, 2), (1, 2), (2, 2)]
}
