import ../rules/die { orientations }

test "a hanging die shows its top, its south face and its east face" {
  die = each(orientations)
  facets = Pose { die, party: :ruby, center: Spot {} }.visible_facets()
  seen = [up, heading(:south), heading(:east)].filter_map(
    normal => facets.first_where(facet => facet.normal == normal)?.face
  )
  expect seen == [die.top, die.south, die.east]
}
