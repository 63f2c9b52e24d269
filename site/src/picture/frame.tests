import ../rules/samples { sample_scene }
import ./seating { table_of, table_radius }

// Whether two poses would be painted alike, down to the slant of their pips.
fn look_alike(first: Pose, second: Pose) -> Bool {
  (facets, others) = (first.visible_facets(), second.visible_facets())
  is_near(first.center, second.center) and every i, facet in facets {
    facet.face == others[i].face
      and is_near(facet.normal, others[i].normal)
      and is_near(facet.rows, others[i].rows)
  }
}

fn is_near(first: Spot, second: Spot) -> Bool { (first - second).dot(first - second) < 1e-9 }

fn shows(frame: Frame, scene: Scene) -> Bool {
  is_near(frame.waiter.spot, center_of(scene.waiter))
    and every i, hanging in scene.dice { look_alike(frame.dice[i], Pose.at_rest(hanging)) }
}

test "a move's animation runs from the old scene to the one that the rules give, and an undo's runs back" {
  scene = sample_scene().after_all(
    each<List<Direction>>([], [:east, :east], [:east, :south], [:east, :east, :south, :south])
  ) else panic("off the floor")
  move = each(Direction.all)
  next = scene.after(move) else return
  (forward, backward) = (Beat { scene, act: :move(move) }, Beat { scene, act: :undo(move) })
  expect shows(Frame.during(forward, 0.0), scene) and shows(Frame.during(forward, 1.0), next)
  expect shows(Frame.during(backward, 0.0), next) and shows(Frame.during(backward, 1.0), scene)
  expect not shows(Frame.during(forward, 0.5), next)
}

test "a throw ends with the dice where they hang" {
  expect shows(Frame.during(Beat { scene: sample_scene(), act: :throw }, 1.0), sample_scene())
}

test "a falling die keeps its top face up all the way to its own table" (wander: List<Direction>) {
  var scene = sample_scene()
  for move in wander { scene = scene.after(move) else continue }
  for i, hanging in scene.dice {
    for tenth in 0..=10 {
      pose = Frame.during(Beat { scene, act: :fall }, F64(tenth) / 10.0).dice[i]
      expect pose.visible_facets().first_where(facet => is_near(facet.normal, up))?.face
        == hanging.die.top
    }

    offset = Frame.landed(scene).dice[i].center - table_of(hanging.party)
    expect offset.x.hypot(offset.y) + landed_size < table_radius
  }
}
