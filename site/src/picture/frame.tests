import ../rules/samples { sample_scene }

// Whether two poses would be painted alike, down to the slant of their pips.
fn look_alike(first: Pose, second: Pose) -> Bool {
  (facets, others) = (first.visible_facets(), second.visible_facets())
  is_near(first.center, second.center) and every i, facet in facets {
    facet.face == others[i].face
      and is_near(facet.normal, others[i].normal)
      and is_near(facet.rows, others[i].rows)
  }
}

fn is_near(first: Spot, second: Spot) -> Bool { (first - second).dot(first - second) < 1e-9 }

fn shows(frame: Frame, scene: Scene) -> Bool {
  is_near(frame.waiter.spot, center_of(scene.waiter))
    and every i, hanging in scene.dice { look_alike(frame.dice[i], Pose.at_rest(hanging)) }
}

test "a move's animation runs from the old scene to the one that the rules give, and an undo's runs back" {
  scene = sample_scene().after_all(
    each<List<Direction>>([], [:east, :east], [:east, :south], [:east, :east, :south, :south])
  ) else panic("off the floor")
  move = each(Direction.all)
  next = scene.after(move) else return
  (forward, backward) = (Beat { scene, act: :move(move) }, Beat { scene, act: :undo(move) })
  expect shows(Frame.during(forward, 0.0), scene) and shows(Frame.during(forward, 1.0), next)
  expect shows(Frame.during(backward, 0.0), next) and shows(Frame.during(backward, 1.0), scene)
  expect not shows(Frame.during(forward, 0.5), next)
}
