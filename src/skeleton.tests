import ./model { identity, is_near, matrix }

fn joint(name: Str, parent: Str? = none, rest: Angles = Angles {}) -> Joint {
  Joint { name, parent, order: :xyz, rest }
}

fn Skeleton.world_angles(self, name: Str) -> Angles {
  position = @position_of(name) else panic("{name} is a joint")
  euler.from_rotation(@world_rest(position), :xyz)
}

test "joints keep their order, and may come before their parents" {
  arm = Skeleton([
    joint("hand", "elbow", Angles { z: 30.0 }),
    joint("shoulder", rest: Angles { x: 10.0 }),
    joint("elbow", "shoulder", Angles { y: 20.0 }),
    joint("prop"),
  ])

  expect arm.joints().map(each => each.name) == ["hand", "shoulder", "elbow", "prop"]
  expect arm.position_of("elbow") == 2 and arm.position_of("foot") is none
  expect arm.rest_pose()[2] == Angles { y: 20.0 }
  expect is_near(arm.world_angles("hand"), Angles { x: 10.0, y: 20.0, z: 30.0 })
  expect is_near(arm.world_angles("elbow"), Angles { x: 10.0, y: 20.0 })
  expect is_near(arm.world_angles("prop"), Angles {})
}

test "a joint faces as it and the joints above it are posed" {
  arm = Skeleton([joint("hand", "elbow"), joint("shoulder"), joint("elbow", "shoulder")])
  expect arm.parents == [2, none, 1] and arm.top_down == [1, 2, 0]
  facings = arm.facings([Angles { z: 30.0 }, Angles { x: 10.0 }, Angles { y: 20.0 }])
  expect is_near(euler.from_rotation(facings[0], :xyz), Angles { x: 10.0, y: 20.0, z: 30.0 })
}

expect Skeleton([]).joints().is_empty()

test "joints that aren't a tree are refused" {
  expect Skeleton([joint("hip"), joint("hip")]) fails :duplicate_name("hip")
  expect Skeleton([joint("hip"), joint("knee", "thigh")]) fails :unknown_parent("knee")
  expect Skeleton([joint("hip", "hip")]) fails :own_ancestor("hip")
}

test "a duplicate name is blamed first, then an unknown parent, and then a loop" {
  joints = [joint("a", "b"), joint("b", "a"), joint("c", "x"), joint("a")]
  expect Skeleton(joints) fails :duplicate_name("a")
  expect Skeleton(joints[..3]) fails :unknown_parent("c")
  expect Skeleton(joints[..2]) fails :own_ancestor("a")
}

test "the joint that's blamed for a loop is in the loop" {
  joints = [joint("toe", "a"), joint("a", "b"), joint("b", "a"), joint("hip")]
  expect Skeleton(joints) fails :own_ancestor("a" | "b")
}

// Returns the joint and its ancestors. In a loop, it stops after going round at least once.
fn lineage(joints: [Joint], name: Str) -> List<Joint> {
  var line = List<Joint>(), next: Text? = name
  while line.size <= joints.size and joints.first_where(each => each.name == next) is some(found) {
    line.push(found)
    next = found.parent
  }

  line
}

test "every way to link four joints gives the right rests, or blames a joint that's at fault" {
  choices: List<Text?> = [none, "0", "1", "2", "3", "stranger"]
  for code in 0..6.pow(4) {
    joints = List.filled_by(4, at => Joint {
      name: "{at}",
      parent: choices[code / 6.pow(at) % 6],
      order: Order.all[at],
      rest: Angles { x: 10.0 + F64(at), y: 25.0 * F64(at), z: -40.0 },
    })

    skeleton = Skeleton(joints) catch error {
      expect match error {
        :unknown_parent(name) => lineage(joints, name)[0].parent == "stranger"
        :own_ancestor(name) => lineage(joints, name).count(each => each.name == name) > 1
        :duplicate_name(_) | :invalid_rest(_) => false
      }

      continue
    }

    expect skeleton.top_down.sorted() == [0, 1, 2, 3]
    facings = skeleton.facings(skeleton.rest_pose())
    for at, each in joints {
      line = lineage(joints, each.name)
      expect line.last()?.parent is none
      var world = identity
      for link in reverse line { world = world.times(matrix(link.rest, link.order)) }
      expect matrix(skeleton.world_angles(each.name), :xyz).degrees_from(world) < 1e-9
      expect matrix(euler.from_rotation(facings[at], :xyz), :xyz).degrees_from(world) < 1e-9
    }
  }
}

test "a rest rotation has to be made of angles" {
  rest = Angles { y: each(F64.nan(), F64.infinity(), -2e9) }
  expect Skeleton([joint("hip", rest: rest)]) fails :invalid_rest("hip")
}

test "a chain can be deeper than the stack" {
  depth = 100_000
  var joints = List.filled_by(depth, i => joint("{i}", "{i + 1}", Angles { x: 0.001 }))
  joints.push(joint("{depth}"))
  expect Skeleton(joints).world_angles("0").x.is_near(100.0, 1e-6)
}
