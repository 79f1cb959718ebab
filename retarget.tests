import ./src/model { is_near, matrix }
import ./tests/cases { by_plain, carry, carry_one, hits_of, lone, poses_of }

fn rig(names: [Str]) -> Skeleton { Skeleton(names.map(name => Joint { name, order: :xyz })) }

test "a rotation is rewritten in the target's order" {
  written = carry_one(lone(:xyz), lone(:yxz), Angles { x: 90.0, z: 30.0 })
  expect is_near(written, Angles { x: 90.0, y: -30.0 })
}

test "the source's rest pose gives the target's" {
  (from, to) = (Angles { x: 10.0, y: 20.0, z: 30.0 }, Angles { x: -170.0, y: 100.0, z: 400.0 })
  expect is_near(carry_one(lone(each(Order.all), from), lone(each(Order.all), to), from), to)
}

test "a joint whose parent is turned at rest bends about the same line in the world" {
  // The thigh's quarter turn about z makes the world's x the knee's -y.
  target = Skeleton([
    Joint { name: "thigh", order: :xyz, rest: Angles { z: 90.0 } },
    Joint { name: "shin", parent: "thigh", order: :xyz },
  ])

  clip = transfer(lone(:zxy), target, [("joint", "shin")], [[Angles { x: 40.0 }]])
  expect clip.frames[0][0] == Angles { z: 90.0 }
  expect is_near(clip.frames[0][1], Angles { y: -40.0 })
}

test "the target's limits apply, and the source's don't" {
  stiff = lone(:xyz, limits: Limits { x: Range(0.0, 30.0) })
  expect is_near(carry_one(lone(:zxy), stiff, Angles { x: 50.0 }), Angles { x: 30.0 })
  expect is_near(carry_one(stiff, lone(:zxy), Angles { x: 50.0 }), Angles { x: 50.0 })
}

test "a spin carries on from one frame to the next" {
  poses = List.filled_by(100, i => Angles { y: 10.0 * F64(i) })
  clip = carry(lone(:yxz), lone(:xyz), poses)
  expect is_near(clip.frames[99][0], Angles { y: 990.0 })
}

test "a clip that's sent in pieces can get other angles, since each call starts from rest" {
  poses = [Angles { x: 170.0 }, Angles { x: 190.0 }]
  (whole, piece) = (carry(lone(:zyx), lone(), poses), carry(lone(:zyx), lone(), poses[1..]))
  expect poses_of(whole) == poses and hits_of(whole) == []
  expect poses_of(piece) == [Angles { x: -170.0 }] and hits_of(piece) == []
}

test "hips with only a pitch limit can face backward and turn a cartwheel" {
  hips = lone(:yxz, limits: Limits { x: Range(-60.0, 60.0) })
  poses = List.filled_by(13, i => Angles { y: 170.0, z: 30.0 * F64(i) })
  clip = carry(lone(:yzx), hips, poses)
  expect clip.hits == []
  for number, pose in poses { expect is_near(clip.frames[number][0], pose) }
}

test "a knee that rests turned on its middle axis doesn't bend backward" {
  rest = Angles { y: 60.0 }
  knee = lone(:xyz, rest, Limits { x: Range(0.0, 150.0) })
  clip = carry(lone(:zxy), knee, [Angles { x: -40.0 }])
  expect is_near(clip.frames[0][0], rest)
  expect hits_of(clip) == ["0 joint [x]"]
}

test "a shoulder with one limit reaches a turned-over pose by a second limit, or by a lead-in" {
  (twist, pose) = (Limits { x: Range(0.0, 60.0) }, Angles { x: 40.0, y: 100.0, z: 100.0 })

  // Its rest is another spelling of 0, so its angles aren't just copied.
  source = lone(:xyz, Angles { x: 180.0, y: 180.0, z: 180.0 })
  shoulder = lone(:xyz, limits: twist)
  expect not is_near(carry_one(source, shoulder, pose), pose)

  wide = lone(:xyz, limits: Limits { ..twist, y: Range(-179.0, 179.0) })
  expect is_near(carry_one(source, wide, pose), pose)

  poses = [Angles { y: 40.0, z: 40.0 }, Angles { y: 80.0, z: 80.0 }, pose]
  expect is_near(carry(source, shoulder, poses).frames[2][0], pose)
}

test "a knee bends backward if its other limits are very wide, but not if they're narrow or off" {
  (bend, backward) = (Range(0.0, 150.0), Angles { x: -40.0 })
  wide = lone(:xyz, limits: Limits { x: bend, y: Range(-170.0, 170.0), z: Range(-170.0, 170.0) })
  clip = carry(lone(:zxy), wide, [backward])
  expect matrix(clip.frames[0][0], :xyz).degrees_from(matrix(backward, :xyz)) < 15.0
  expect hits_of(clip) == ["0 joint [y, z]"]

  play = each(none, some(Range(-30.0, 30.0)))
  knee = lone(:xyz, limits: Limits { x: bend, y: play, z: play })
  expect is_near(carry_one(lone(:zxy), knee, backward), Angles {})
}

test "a pose that's a hair from one that the joint can reach stays close to it" {
  limits = Limits { x: Range(0.0, 90.0), y: Range(-90.0, 120.0), z: Range(-150.0, 45.0) }
  pose = Angles { x: 90.0, y: -89.99, z: 134.0 }
  expect matrix(pose, :xyz).degrees_from(matrix(Angles { y: -90.0, z: 44.0 }, :xyz)) < 0.02

  written = carry_one(lone(:xyz), lone(:xyz, limits: limits), pose)
  expect matrix(written, :xyz).degrees_from(matrix(pose, :xyz)) < 0.1
}

test "a clip or a skeleton can be empty" {
  expect carry(lone(:xyz), lone(:zxy), []).frames.is_empty()
  expect transfer(rig([]), lone(:zxy), [], [[]]).frames == [[Angles {}]]
}

test "a frame needs three angles for each source joint" {
  (pair, good) = (rig(["a", "b"]), Angles {})
  expect transfer(pair, pair, [], [[good, good], [good]]) fails FrameError.wrong_size(1, 1, 2)
  bad = Angles { z: each(F64.nan(), F64.infinity(), 2e9) }
  expect transfer(pair, pair, [], [[good, bad]]) fails FrameError.invalid_angle(0, "b")
  expect transfer(pair, pair, [], [[good, good], [bad, good]]) fails FrameError.invalid_angle(
    1,
    "a",
  )
}

// The other tests are measured by these, so they wouldn't notice one being loosened.
expect tolerance == 0.0001 and max_angle == 1e9

test "the largest angles are still converted within the tolerance" {
  (from, to) = (each(Order.all), each(Order.all))
  huge = Angles { x: max_angle, y: -max_angle, z: max_angle }  // 280 degrees past a whole turn
  written = carry_one(lone(from), lone(to, Angles { x: max_angle - 280.0 }), huge)
  exact = matrix(Angles { x: 280.0, y: -280.0, z: 280.0 }, from)
  expect matrix(written, to).degrees_from(exact) < tolerance
}

expect matching_names(rig(["a", "b", "c"]), rig(["c", "d", "a"])) == [("c", "c"), ("a", "a")]

test "the report says which joints follow a source, and which sources are left out" {
  report = transfer(rig(["a", "b", "c"]), rig(["x", "y"]), [("b", "y")], []).report
  expect report.joints == [
    JointReport { name: "x", motion: :at_rest },
    JointReport { name: "y", motion: :follows("b") },
  ]

  expect report.unused_sources == ["a", "c"] and report.hits == []
}

test "the report has each joint and frame that hit a limit" {
  limits = Limits { x: Range(-20.0, 20.0), y: Range(-20.0, 20.0), z: Range(-20.0, 20.0) }
  target = Skeleton([
    Joint { name: "a", order: :xyz, limits },
    Joint { name: "b", parent: "a", order: :xyz, limits },
  ])

  (inside, wide) = (Angles { x: 5.0 }, Angles { x: 30.0, y: 10.0, z: -45.0 })
  frames: List<Frame> = [[inside, wide], [inside, inside], [Angles { y: 21.0 }, wide]]
  clip = by_plain(rig(["a", "b"]), target, [("b", "b"), ("a", "a")], frames)
  expect hits_of(clip) == ["0 b [x, z]", "2 a [y]", "2 b [x, z]"]
  expect is_near(clip.hits[0].wanted, wide)
}

test "reaching a limit isn't a hit, but passing it by the tolerance is" {
  target = lone(:zxy, limits: Limits { x: Range(0.0, 33.3) })
  clip = carry(lone(:xyz), target, [33.3, 0.0, 33.3 + tolerance].map(x => Angles { x }))
  expect hits_of(clip) == ["2 joint [x]"]
}

test "identical skeletons give back the very same angles" {
  arm = Skeleton([
    Joint { name: "a", order: each(Order.all), rest: Angles { x: 12.3, y: -45.6, z: 7.0 } },
    Joint { name: "b", parent: "a", order: :zxy, rest: Angles { y: 90.0 } },
  ])

  frames: List<Frame> = [
    [Angles { x: 725.0, y: 170.0, z: -0.1 }, Angles { x: 90.0, y: 33.0, z: 44.0 }],
    [Angles { x: -max_angle }, Angles { x: 179.0, y: 179.0, z: 179.0 }],
  ]

  clip = transfer(arm, arm, matching_names(arm, arm), frames)
  expect clip.frames == frames and clip.report.hits == []
}

test "identical skeletons still keep to their limits" {
  knee = lone(:zxy, limits: Limits { x: Range(0.0, 150.0) })
  frames: List<Frame> = [[Angles { x: -10.0 }], [Angles { x: 400.0 }]]
  clip = transfer(knee, knee, matching_names(knee, knee), frames)
  expect is_near(clip.frames[0][0], Angles {}) and is_near(clip.frames[1][0], Angles { x: 40.0 })
  expect clip.report.hits.map(hit => hit.frame) == [0]
}

test "between identical skeletons, a knee with one limit doesn't bend backward" {
  knee = lone(each(Order.all), limits: Limits { x: Range(0.0, 150.0) })
  expect carry_one(knee, knee, Angles { x: -40.0 }) == Angles {}
  expect carry_one(knee, knee, Angles { x: 175.0 }) == Angles { x: 150.0 }
}

test "between identical skeletons, a free axis doesn't jump as another leaves its limit" {
  knee = lone(:zxy, limits: Limits { x: Range(0.0, 150.0) })
  frames: List<Frame> = [[Angles { x: -1.0, y: 200.0 }], [Angles { x: 1.0, y: 200.0 }]]
  clip = transfer(knee, knee, matching_names(knee, knee), frames)
  expect clip.frames == [[Angles { y: 200.0 }], [Angles { x: 1.0, y: 200.0 }]]
}

test "between identical skeletons, a pose that passes a limit by floating-point error comes back" {
  shoulder = lone(:xyz, limits: Limits { x: Range(0.0, 60.0) })
  pose = Angles { x: 60.000001, y: 100.0, z: 100.0 }
  clip = transfer(shoulder, shoulder, matching_names(shoulder, shoulder), [[pose]])
  expect clip.report.hits == []
  expect clip.frames == [[Angles { ..pose, x: 60.0 }]]
}

test "between identical skeletons, a bend that's written turned over is respelled to fit" {
  knee = lone(:zxy, limits: Limits { x: Range(0.0, 150.0), z: Range(-5.0, 5.0) })
  frames: List<Frame> = [
    [Angles { x: 80.0, y: 720.0 }],
    [Angles { x: 90.0, y: 680.0, z: 40.0 }],
    [Angles { x: 80.0, y: each(180.0, -180.0), z: 180.0 }],
  ]

  clip = transfer(knee, knee, matching_names(knee, knee), frames)
  expect clip.report.hits == []
  expect is_near(clip.frames[1][0], Angles { x: 90.0, y: 720.0 })
  expect is_near(clip.frames[2][0], Angles { x: 100.0, y: 720.0 })
}

test "joints that look alike are still converted if their parents rest differently" {
  target = Skeleton([
    Joint { name: "thigh", order: :xyz, rest: Angles { z: 180.0 } },
    Joint { name: "knee", parent: "thigh", order: :xyz },
  ])

  clip = transfer(lone(:xyz), target, [("joint", "knee")], [[Angles { x: 40.0 }]])
  expect is_near(clip.frames[0][1], Angles { x: -40.0 })
}

test "joints that rest alike in the world are still converted if their own rests differ" {
  source = Skeleton([
    Joint { name: "thigh", order: :xyz, rest: Angles { z: 90.0 } },
    Joint { name: "knee", parent: "thigh", order: :xyz },
  ])

  frames: List<Frame> = [[Angles { z: 90.0 }, Angles { z: 40.0 }]]
  clip = transfer(source, lone(:xyz, Angles { z: 90.0 }), [("knee", "joint")], frames)
  expect is_near(clip.frames[0][0], Angles { z: 130.0 })
}

test "angles are copied between joints that rest the same way, even in different skeletons" {
  rest = Angles { x: 12.3, z: -7.0 }
  target = Skeleton([
    Joint { name: "prop", order: :yzx, rest: Angles { y: 50.0 } },
    Joint { name: "shin", order: :zxy, rest, limits: Limits { y: Range(0.0, 180.0) } },
  ])

  written = Angles { x: 725.0, y: 170.0, z: -0.1 }
  expect transfer(lone(:zxy, rest), target, [("joint", "shin")], [[written]]).frames[0][1]
    == written
}

test "an error's message says where the fault is" {
  expect "{FrameError.wrong_size(7, 1, 2)}" == "frame 7 has 1 rotation, and should have 2"
  expect "{FrameError.invalid_angle(7, "hip")}".starts_with("in frame 7, an angle of hip ")
  expect "{NameMapError.unknown_target("hip")}" == "the target skeleton has no joint named hip"
  expect "{SkeletonError.unknown_parent("hip")}" == "the parent of hip isn't in the skeleton"
  expect "{InvalidRange { low: 9.0, high: 1.5 }}".starts_with("9 to 1.5 isn't a range")
}
