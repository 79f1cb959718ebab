import ./model { is_near }

fn joint(name: Str, parent: Str? = none, rest: Angles = Angles {}) -> Joint {
  Joint { name, parent, order: :xyz, rest }
}

fn Skeleton.world_angles(self, name: Str) -> Angles {
  position = @position_of(name) else panic("{name} is a joint")
  euler.from_rotation(@world_rest(position), :xyz)
}

test "joints keep their order, and may come before their parents" {
  arm = Skeleton([
    joint("hand", "elbow", Angles { z: 30.0 }),
    joint("shoulder", rest: Angles { x: 10.0 }),
    joint("elbow", "shoulder", Angles { y: 20.0 }),
    joint("prop"),
  ])

  expect arm.joints().map(each => each.name) == ["hand", "shoulder", "elbow", "prop"]
  expect arm.position_of("elbow") == 2 and arm.position_of("foot") is none
  expect arm.rest_pose()[2] == Angles { y: 20.0 }
  expect is_near(arm.world_angles("hand"), Angles { x: 10.0, y: 20.0, z: 30.0 })
  expect is_near(arm.world_angles("elbow"), Angles { x: 10.0, y: 20.0 })
  expect is_near(arm.world_angles("prop"), Angles {})
}

expect Skeleton([]).joints().is_empty()

test "joints that aren't a tree are refused" {
  expect Skeleton([joint("hip"), joint("hip")]) fails :duplicate_name("hip")
  expect Skeleton([joint("hip"), joint("knee", "thigh")]) fails :unknown_parent("knee")
  expect Skeleton([joint("hip", "hip")]) fails :own_ancestor("hip")
}

test "the joint that's blamed for a loop is in the loop" {
  joints = [joint("toe", "a"), joint("a", "b"), joint("b", "a"), joint("hip")]
  expect Skeleton(joints) fails :own_ancestor("a" | "b")
}

test "a rest rotation has to be made of angles" {
  rest = Angles { y: each(F64.nan(), F64.infinity(), -2e9) }
  expect Skeleton([joint("hip", rest: rest)]) fails :invalid_rest("hip")
}

test "a chain can be deeper than the stack" {
  depth = 100_000
  var joints = List.filled_by(depth, i => joint("{i}", "{i + 1}", Angles { x: 0.001 }))
  joints.push(joint("{depth}"))
  expect Skeleton(joints).world_angles("0").x.is_near(100.0, 1e-6)
}
