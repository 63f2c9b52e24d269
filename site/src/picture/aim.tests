import math { tau }
import ../rules/floor { all_tiles }
import ../rules/samples { sample_scene, scattered_scene }
import ./pose { hanging_spot }
import ./space { up }

test "pointing at a die's top picks that die, and not the floor behind it" {
  tile = each(sample_scene().dice).tile
  expect tile_under(sample_scene(), Preview {}, (hanging_spot(tile) + up * 0.29).seen()) == tile
}

test "pointing at the floor picks a tile, and at the carpet picks nothing" {
  tile = Tile { x: 2, y: 1 }
  expect tile_under(sample_scene(), Preview {}, center_of(tile).seen() + Point { x: 20.0, y: 20.0 })
    == tile
  expect tile_under(sample_scene(), Preview {}, Point { x: -300.0, y: 400.0 }) is none
}

test "a preview shows the walk and the first turn" {
  preview = Preview(sample_scene(), [:east, :north, :north, :south])
  expect preview.trail == [Tile { x: 1, y: 1 }]
  expect preview.turned.map(hanging => (hanging.tile.x, hanging.die.top))
    == [(0, 2), (1, 2), (2, 2)]
}

// Points around the rim of every place where a die, or its tag, could have a pip.
fn pip_rims(hanging: Hanging, is_tagged: Bool) -> List<Point> {
  pose = Pose.at_rest(hanging)
  var points = List<Point>()
  for place in 0..9 {
    radius = if place == 4 { 0.14 } else { 0.095 }
    for turn in 0..8 {
      x = 0.24 * F64(place % 3 - 1) + radius * (tau * F64(turn) / 8.0).cos()
      y = 0.24 * F64(place / 3 - 1) + radius * (tau * F64(turn) / 8.0).sin()
      for facet in pose.visible_facets() {
        offset = facet.normal / 2.0 + facet.rows * x + facet.columns * y
        points.push((pose.center + offset * pose.size).seen())
      }

      if is_tagged {
        points.push(pose.center.seen() + Point { x: 37.0 * x, y: 37.0 * y - 76.0 })
      }
    }
  }

  points
}

test "in any room, a step's number is on its own tile, and covers no pip" (
  seed: Int,
  is_tagged: Bool,
) {
  scene = scattered_scene(seed)
  preview = Preview { turned: scene.dice.filter(_ => is_tagged) }
  rims = scene.dice.flat_map(hanging => pip_rims(hanging, is_tagged))
  for tile in all_tiles.filter(tile => scene.die_at(tile) is none) {
    Badge { center, radius } = badge_on(tile, scene, preview)
    expect center.tile() == tile
    expect rims.all(
      rim => ((rim.x - center.x) / radius.x).hypot((rim.y - center.y) / radius.y) > 1.0
    )
  }
}

test "in any room, all of a step's oval picks its tile, and each pip still picks a die" (
  seed: Int,
  is_tagged: Bool,
) {
  scene = scattered_scene(seed)
  trail = all_tiles.filter(tile => scene.die_at(tile) is none and tile != scene.waiter)
  preview = Preview { trail, turned: scene.dice.filter(_ => is_tagged) }
  for tile in trail {
    Badge { center, radius } = badge_on(tile, scene, preview)
    for turn in 0..16 {
      angle = tau * F64(turn) / 16.0
      for reach in [0.0, 0.5, 0.999] {
        point = center + Point { x: radius.x * angle.cos(), y: radius.y * angle.sin() } * reach
        expect tile_under(scene, preview, point) == tile
      }
    }

    if moves_for(scene, tile) is some(walk) { expect scene.after_all(walk)?.dice == scene.dice }
  }

  // The rim of a pip may be on the outline of a die in front, so this doesn't say which die.
  for rim in scene.dice.flat_map(hanging => pip_rims(hanging, false)) {
    expect tile_under(scene, preview, rim) is some(tile) and scene.die_at(tile) is not none
  }
}
