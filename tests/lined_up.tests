// Tries the lined-up transfer on small rigs, whose answers are known.
import retarget {
  Angles, Frame, FrameError, Joint, Limits, NameMapError, PinError, Range, Skeleton, Stance,
  StanceError, matching_names, tolerance, transfer, transfer_lined_up,
}
import ./cases {
  Outcome, by_lining_up, by_plain, chain, frame_of, hits_of, joint, plain_chain, rounded, wanted_of,
  xyz,
}

fn bend(x: F64) -> Angles { Angles { x } }

test "a stance on either skeleton lines up a T-pose with an A-pose" {
  actor = plain_chain(["arm", "forearm"])
  robot = chain([joint("arm", Angles { z: -45.0 }), joint("forearm")])
  names = matching_names(actor, robot)
  frames: List<Frame> = [[Angles { z: -80.0 }, Angles { y: -60.0 }]]

  raised = by_lining_up(actor, robot, names, frames, target_stance: [("arm", Angles {})])
  expect frame_of(raised) == frames[0] and hits_of(raised) == []

  lowered = by_lining_up(actor, robot, names, frames, source_stance: [("arm", Angles { z: -45.0 })])
  expect frame_of(lowered) == frames[0] and hits_of(lowered) == []

  as_built = by_lining_up(actor, robot, names, frames)
  expect frame_of(as_built) == [Angles { z: -125.0 }, xyz(50.768, -37.761, 18.435)]
  expect frame_of(as_built) == frame_of(by_plain(actor, robot, names, frames))
}

// Moves an arm to one that hangs from an unmapped collar, and can't be raised level.
fn move_arm(
  frames: [Frame],
  source_stance: Stance = [],
  target_stance: Stance = [],
  pins: [Text] = [],
) -> Outcome {
  locked = Range(0.0, 0.0)
  limits = Limits { x: locked, y: locked, z: Range(-90.0, -5.0) }
  target = chain([joint("collar"), joint("arm", Angles { z: -45.0 }, limits)])
  by_lining_up(
    plain_chain(["arm"]),
    target,
    [("arm", "arm")],
    frames,
    source_stance,
    target_stance,
    pins,
  )
}

test "an unmapped joint stays at rest though the stance moves it" {
  clip = move_arm([[Angles { z: -30.0 }], [Angles {}]], target_stance: [
    ("collar", Angles { z: 10.0 }),
    ("arm", Angles { z: -10.0 }),
  ])

  expect frame_of(clip, 0) == [Angles {}, Angles { z: -30.0 }]
  expect frame_of(clip, 1) == [Angles {}, Angles { z: -5.0 }]
  expect hits_of(clip) == ["1 arm [z]"] and wanted_of(clip) == [Angles {}]
  expect clip.joints.map(each => each.motion) == [:at_rest, :follows("arm")]
}

test "a stance may be outside the limits" {
  clip = move_arm([[Angles { z: -30.0 }]], target_stance: [("arm", Angles { z: 20.0 })])
  expect frame_of(clip) == [Angles {}, Angles { z: -10.0 }] and hits_of(clip) == []
}

test "the first frame is spelled from rest, and not from the stance" {
  source = chain([Joint { name: "hips", order: :zyx }])  // In another order, it isn't copied.
  target = chain([joint("hips", bend(360.0))])
  clip = by_lining_up(source, target, [("hips", "hips")], [[bend(10.0)]], target_stance: [
    ("hips", bend(-720.0)),
  ])
  expect frame_of(clip) == [bend(370.0)]
}

test "a bad stance is refused, with its side and the joint" {
  expect move_arm([], source_stance: [("collar", Angles {})]) fails StanceError.unknown_joint(
    :source,
    "collar",
  )
  expect move_arm([], target_stance: [("tail", Angles {})]) fails StanceError.unknown_joint(
    :target,
    "tail",
  )

  bad: Stance = [("arm", Angles { y: each(F64.nan(), F64.infinity(), -2e9) })]
  expect move_arm([], source_stance: bad) fails StanceError.invalid_angle(:source, "arm")
  expect move_arm([], target_stance: bad) fails StanceError.invalid_angle(:target, "arm")

  torn: Stance = [("arm", Angles {}), ("arm", Angles { z: each(1.0, 360.0) })]
  expect move_arm([], source_stance: torn) fails StanceError.two_poses(:source, "arm")
  expect move_arm([], target_stance: torn) fails StanceError.two_poses(:target, "arm")
}

test "a stance's error says which stance and which joint" {
  expect "{StanceError.unknown_joint(:source, "hip")}"
    == "the source stance names hip, which isn't in its skeleton"
  expect "{StanceError.invalid_angle(:target, "hip")}".starts_with(
    "in the target stance, an angle of hip "
  )
  expect "{StanceError.two_poses(:target, "hip")}"
    == "the target stance gives hip two different sets of angles"
}

test "exact repeats in a stance or the pins are harmless" {
  twice: Stance = [("arm", Angles { z: -10.0 }), ("arm", Angles { z: -10.0 })]
  clip = move_arm([[Angles { z: -30.0 }]], target_stance: twice, pins: ["arm", "arm"])
  expect frame_of(clip) == [Angles {}, Angles { z: -40.0 }] and hits_of(clip) == []
}

fn long_spine() -> Skeleton { plain_chain(["s1", "s2", "s3", "s4", "s5", "head", "hat"]) }

fn short_spine() -> Skeleton { plain_chain(["low", "high", "head"]) }

const spine_names: List<(Text, Text)> = [("s1", "low"), ("s5", "high"), ("head", "head")]

fn bow() -> Frame { List.filled(5, bend(15.0)) + List.filled(2, Angles {}) }

test "the motion of unmapped spine joints is carried to the joints below" {
  var twist = List.filled(7, Angles {})
  (twist[1], twist[4]) = (Angles { y: 30.0 }, bend(20.0))
  clip = by_lining_up(long_spine(), short_spine(), spine_names, [bow(), twist])
  expect frame_of(clip, 0) == [bend(15.0), bend(60.0), Angles {}]
  expect frame_of(clip, 1) == [Angles {}, xyz(22.796, 28.024, -11.17), Angles {}]
  expect hits_of(clip) == []
}

test "the report tells carried source joints from unused ones" {
  report = transfer_lined_up(long_spine(), short_spine(), spine_names, []).report
  expect report.carried_sources == ["s2", "s3", "s4"] and report.unused_sources == ["hat"]
  expect report.joints.map(each => each.motion)
    == [:follows("s1"), :follows("s5"), :follows("head")]
}

test "carried joints are in the skeleton's order, and a branch beside them is unused" {
  source = Skeleton([
    Joint { ..joint("chest"), parent: "hips" },
    Joint { ..joint("tail"), parent: "hips" },
    Joint { ..joint("head"), parent: "chest" },
    joint("hips"),
    joint("prop"),
  ])

  report = transfer_lined_up(source, short_spine(), [("head", "head")], []).report
  expect report.carried_sources == ["chest", "hips"] and report.unused_sources == ["tail", "prop"]
}

test "the plain transfer still leaves out the unmapped spine joints" {
  clip = transfer(long_spine(), short_spine(), spine_names, [bow()])
  expect rounded(clip.frames[0][1]) == bend(15.0)
  expect clip.report.unused_sources == ["s2", "s3", "s4", "hat"]
}

test "a source that drives a joint and its child bends them once" {
  (source, target) = (plain_chain(["spine"]), plain_chain(["low", "high"]))
  names: List<(Text, Text)> = [("spine", "low"), ("spine", "high")]
  clip = by_lining_up(source, target, names, [[bend(30.0)]])
  expect frame_of(clip) == [bend(30.0), Angles {}] and hits_of(clip) == []

  plain = by_plain(source, target, names, [[bend(30.0)]])
  expect frame_of(plain) == [bend(30.0), bend(30.0)]
}

// Its children come before their parents.
fn leg() -> Skeleton {
  locked = Range(0.0, 0.0)
  Skeleton([
    Joint { ..joint("toe"), parent: "foot" },
    Joint { ..joint("foot", limits: Limits { x: Range(-30.0, 30.0) }), parent: "knee" },
    joint("knee", limits: Limits { x: Range(0.0, 100.0), y: locked, z: locked }),
  ])
}

fn kneel(knee: Angles) -> Frame { [bend(5.0), bend(-10.0), knee] }

fn move_leg(frames: [Frame], pins: [Text] = [], stance: Stance = []) -> Outcome {
  by_lining_up(leg(), leg(), matching_names(leg(), leg()), frames, stance, stance, pins)
}

test "the joints below a clamped one keep their shape" {
  clip = move_leg([kneel(bend(120.0))])
  expect frame_of(clip) == [bend(5.0), bend(-10.0), bend(100.0)]
  expect hits_of(clip) == ["0 knee [x]"]
}

test "a pinned foot makes up for a clamped knee" {
  clip = move_leg([kneel(bend(120.0)), kneel(xyz(60.0, 0.0, 10.0))], ["foot"])
  expect frame_of(clip, 0) == [bend(5.0), bend(10.0), bend(100.0)]
  expect frame_of(clip, 1) == [bend(5.0), xyz(-9.851, -1.728, 9.851), bend(60.0)]
  expect hits_of(clip) == ["0 knee [x]", "1 knee [z]"]
}

test "a pinned foot has a hit if making up takes it past its own limit" {
  clip = move_leg([kneel(bend(150.0))], ["foot"])
  expect frame_of(clip) == [bend(5.0), bend(30.0), bend(100.0)]
  expect hits_of(clip) == ["0 foot [x]", "0 knee [x]"]
  expect wanted_of(clip)[0] == bend(40.0)
}

test "a pinned foot has no hit if making up brings it within its own limit" {
  clip = move_leg([[bend(5.0), bend(-45.0), bend(120.0)]], ["foot"])
  expect frame_of(clip) == [bend(5.0), bend(-25.0), bend(100.0)] and hits_of(clip) == ["0 knee [x]"]
}

test "a pinned toe makes up for whatever the foot hasn't" {
  frames = [kneel(bend(120.0)), kneel(bend(150.0))]
  expect move_leg(frames, ["toe"]).frames.map(pose => rounded(pose[0]).x) == [25.0, 55.0]
  expect move_leg(frames, ["toe", "foot"]).frames.map(pose => rounded(pose[0]).x) == [5.0, 15.0]
}

test "a pin makes up for a hit that's above an unmapped joint" {
  names: List<(Text, Text)> = [("knee", "knee"), ("toe", "toe")]
  clip = by_lining_up(leg(), leg(), names, [kneel(bend(120.0))], pins: ["toe"])
  expect frame_of(clip) == [bend(15.0), Angles {}, bend(100.0)]
}

fn wound_pose(knee: F64) -> Frame {
  [xyz(400.0, 100.0, -200.0), xyz(10.0, 370.0, 0.0), bend(knee)]
}

test "between identical skeletons with equal stances, a frame comes back exactly" {
  pins: List<Text> = if each(true, false) { ["foot"] } else { [] }
  frames = [wound_pose(150.0), wound_pose(50.0)]
  clip = move_leg(frames[1..], pins, [("foot", xyz(50.0, 20.0, 30.0))])
  expect clip.frames == [wound_pose(50.0)] and hits_of(clip) == []

  // A hit in the frame before leaves nothing behind.
  expect move_leg(frames, pins, [("foot", xyz(50.0, 20.0, 30.0))]).frames[1] == wound_pose(50.0)
}

test "stances are equal if they give each joint the same angles, however they're listed" {
  one: Stance = [("foot", xyz(0.0, 0.0, 200.0)), ("knee", xyz(0.0, 300.0, 0.0))]
  other: Stance = [
    ("toe", Angles {}),
    ("knee", xyz(-0.0, 300.0, -0.0)),
    ("foot", xyz(-0.0, -0.0, 200.0)),
  ]
  clip = by_lining_up(leg(), leg(), matching_names(leg(), leg()), [wound_pose(50.0)], one, other)
  expect clip.frames == [wound_pose(50.0)]
}

test "a joint is still copied below a hit, unless it's pinned" {
  frames = [wound_pose(110.0)]
  expect move_leg(frames).frames == [wound_pose(100.0)]
  expect frame_of(move_leg(frames, ["foot"])) == [frames[0][0], xyz(20.0, 10.0, 0.0), bend(100.0)]
}

test "a pinned joint is copied below one that has already made up for a hit" {
  frames = [wound_pose(110.0)]
  expect move_leg(frames, ["toe", "foot"]).frames[0][0] == frames[0][0]
}

test "a stance that's off by just the tolerance still counts" {
  hips = plain_chain(["hips"])
  nudge: Stance = [("hips", bend(tolerance))]
  clip = by_lining_up(hips, hips, [("hips", "hips")], [[bend(20.0)]], target_stance: nudge)
  expect clip.frames[0][0].x.is_near(20.0 + tolerance, 1e-9)
}

test "a pinned joint doesn't make up for clamping that's too slight to be a hit" {
  clip = move_leg([wound_pose(100.000001)], ["foot"])
  expect clip.frames == [wound_pose(100.0)] and hits_of(clip) == []
}

test "joints that are alike aren't copied if a stance or a parent sets them apart" {
  (pair, frame) = (plain_chain(["a", "b"]), [bend(20.0), bend(390.0)])
  names = matching_names(pair, pair)
  raised = by_lining_up(pair, pair, names, [frame], target_stance: [("b", bend(5.0))])
  expect frame_of(raised) == [bend(20.0), bend(35.0)]

  // Here b faces alike in both stances, and its parent doesn't.
  bent: Stance = [("a", bend(180.0)), ("b", bend(-180.0))]
  expect frame_of(by_lining_up(pair, pair, names, [frame], target_stance: bent))
    == [bend(-160.0), bend(-150.0)]
  expect frame_of(by_lining_up(pair, pair, [("b", "b")], [frame])) == [Angles {}, bend(50.0)]
}

test "a joint is copied though its parent's rest is spelled in another order" {
  (rest, child) = (xyz(-182.48777969575923, 360.0, 180.0), xyz(45.0, 235.8739191285748, -270.0))
  knee = Joint { name: "knee", order: :xzy, rest: child }
  source = chain([Joint { name: "hip", order: :yxz, rest }, knee])
  target = chain([Joint { name: "hip", order: :xzy, rest }, knee])
  (names, frame) = (matching_names(source, target), [rest, xyz(725.0, 170.0, -0.1)])
  expect transfer(source, target, names, [frame]).frames[0][1] == frame[1]
  expect by_lining_up(source, target, names, [frame]).frames[0][1] == frame[1]
}

test "a joint is copied below an unmapped one that changes nothing" {
  target = plain_chain(["root", "hips", "spacer", "chest"])
  source = plain_chain(["hips", "chest"])
  clip = by_lining_up(source, target, matching_names(source, target), [[bend(400.0), bend(-350.0)]])
  expect clip.frames == [[Angles {}, bend(400.0), Angles {}, bend(-350.0)]]
}

test "a pin on an unknown or unmapped joint is refused" {
  expect move_arm([], pins: ["arm", "tail"]) fails PinError.unknown_joint("tail")
  expect move_arm([], pins: ["collar"]) fails PinError.unmapped_joint("collar")
  expect "{PinError.unknown_joint("tail")}".starts_with("there's a pin on tail, which isn't in ")
  expect "{PinError.unmapped_joint("collar")}" == "there's a pin on collar, which isn't mapped"
}

test "a clip or a skeleton can be empty" {
  expect by_lining_up(leg(), leg(), [], []).frames.is_empty()
  expect by_lining_up(Skeleton([]), plain_chain(["a"]), [], [[]]).frames == [[Angles {}]]
  expect by_lining_up(plain_chain(["a"]), Skeleton([]), [], [[bend(9.0)]]).frames[0].is_empty()
}

test "a name map or a frame that the plain transfer refuses is refused" {
  expect by_lining_up(leg(), leg(), [("toe", "tail")], []) fails NameMapError.unknown_target("tail")

  stiff = chain([joint("knee", limits: Limits { x: Range(2.0, 160.0) })])
  expect by_lining_up(leg(), stiff, [], []) fails NameMapError.rest_outside_limits("knee")
  expect by_lining_up(leg(), leg(), [], [[bend(0.0)]]) fails FrameError.wrong_size(0, 1, 3)
  expect by_lining_up(
    leg(),
    leg(),
    [],
    [kneel(bend(0.0)), kneel(bend(F64.nan()))],
  ) fails FrameError.invalid_angle(1, "knee")
}

test "the name map is checked first, and then the stances, the pins and the frames" {
  rig = plain_chain(["a"])
  var names: List<(Text, Text)> = [("a", "b")]
  frames: List<Frame> = [[Angles {}, Angles {}]]
  p: Stance = [("p", Angles {})]
  q: Stance = [("q", Angles {})]
  expect by_lining_up(rig, rig, names, frames, p, q, ["r"]) fails NameMapError.unknown_target("b")

  names = [("a", "a")]
  expect by_lining_up(rig, rig, names, frames, p, q, ["r"]) fails StanceError.unknown_joint(_, "p")
  expect by_lining_up(rig, rig, names, frames, [], q, ["r"]) fails StanceError.unknown_joint(_, "q")
  expect by_lining_up(rig, rig, names, frames, [], [], ["r"]) fails PinError.unknown_joint("r")
  expect by_lining_up(rig, rig, names, frames) fails FrameError.wrong_size(0, 2, 1)
}
