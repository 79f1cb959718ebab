// Tries the lined-up transfer on small rigs, whose answers are known.
import retarget {
  Angles, Frame, FrameError, Joint, Limits, LinedUpClip, NameMapError, Range, Skeleton,
  matching_names, transfer, transfer_lined_up,
}

fn xyz(x: F64, y: F64, z: F64) -> Angles { Angles { x, y, z } }

fn bend(x: F64) -> Angles { Angles { x } }

fn joint(name: Str, rest: Angles = Angles {}, limits: Limits = Limits {}) -> Joint {
  Joint { name, order: :xyz, rest, limits }
}

// Makes each joint the child of the one before.
fn chain(joints: [Joint]) -> Skeleton {
  Skeleton(List.filled_by(joints.size, at => Joint {
    ..joints[at],
    parent: joints.get(at - 1)?.name,
  }))
}

fn plain_chain(names: [Str]) -> Skeleton { chain(names.map(name => joint(name))) }

fn rounded(angles: Angles) -> Angles {
  Angles { x, y, z } = angles
  xyz((x * 1e3).round() / 1e3, (y * 1e3).round() / 1e3, (z * 1e3).round() / 1e3)
}

// Returns one frame's angles, to three places.
fn pose_of(clip: LinedUpClip, number: Size = 0) -> List<Angles> { clip.frames[number].map(rounded) }

fn hits_of(clip: LinedUpClip) -> List<Text> {
  clip.report.hits.map(hit => "{hit.frame} {hit.joint} {hit.axes}")
}

fn long_spine() -> Skeleton { plain_chain(["s1", "s2", "s3", "s4", "s5", "head", "hat"]) }

fn short_spine() -> Skeleton { plain_chain(["low", "high", "head"]) }

const spine_names: List<(Text, Text)> = [("s1", "low"), ("s5", "high"), ("head", "head")]

fn bow() -> Frame { List.filled(5, bend(15.0)) + List.filled(2, Angles {}) }

test "the motion of unmapped spine joints is carried to the joints below" {
  var twist = List.filled(7, Angles {})
  (twist[1], twist[4]) = (Angles { y: 30.0 }, bend(20.0))
  clip = transfer_lined_up(long_spine(), short_spine(), spine_names, [bow(), twist])
  expect pose_of(clip, 0) == [bend(15.0), bend(60.0), Angles {}]
  expect pose_of(clip, 1) == [Angles {}, xyz(22.796, 28.024, -11.17), Angles {}]
  expect hits_of(clip) == []
}

test "the report tells carried source joints from unused ones" {
  report = transfer_lined_up(long_spine(), short_spine(), spine_names, []).report
  expect report.carried_sources == ["s2", "s3", "s4"] and report.unused_sources == ["hat"]
  expect report.joints.map(each => each.motion)
    == [:follows("s1"), :follows("s5"), :follows("head")]
}

test "carried joints are in the skeleton's order, and a branch beside them is unused" {
  source = Skeleton([
    Joint { ..joint("chest"), parent: "hips" },
    Joint { ..joint("tail"), parent: "hips" },
    Joint { ..joint("head"), parent: "chest" },
    joint("hips"),
    joint("prop"),
  ])

  report = transfer_lined_up(source, short_spine(), [("head", "head")], []).report
  expect report.carried_sources == ["chest", "hips"] and report.unused_sources == ["tail", "prop"]
}

test "the plain transfer still leaves out the unmapped spine joints" {
  clip = transfer(long_spine(), short_spine(), spine_names, [bow()])
  expect rounded(clip.frames[0][1]) == bend(15.0)
  expect clip.report.unused_sources == ["s2", "s3", "s4", "hat"]
}

test "a source that drives a joint and its child bends them once" {
  (source, target) = (plain_chain(["spine"]), plain_chain(["low", "high"]))
  names: List<(Text, Text)> = [("spine", "low"), ("spine", "high")]
  clip = transfer_lined_up(source, target, names, [[bend(30.0)]])
  expect pose_of(clip) == [bend(30.0), Angles {}] and hits_of(clip) == []

  plain = transfer(source, target, names, [[bend(30.0)]])
  expect plain.frames[0].map(rounded) == [bend(30.0), bend(30.0)]
}

// Its children come before their parents.
fn leg() -> Skeleton {
  locked = Range(0.0, 0.0)
  Skeleton([
    Joint { ..joint("toe"), parent: "foot" },
    Joint { ..joint("foot", limits: Limits { x: Range(-30.0, 30.0) }), parent: "knee" },
    joint("knee", limits: Limits { x: Range(0.0, 100.0), y: locked, z: locked }),
  ])
}

fn kneel(knee: Angles) -> Frame { [bend(5.0), bend(-10.0), knee] }

test "the joints below a clamped one keep their shape" {
  clip = transfer_lined_up(leg(), leg(), matching_names(leg(), leg()), [kneel(bend(120.0))])
  expect pose_of(clip) == [bend(5.0), bend(-10.0), bend(100.0)]
  expect hits_of(clip) == ["0 knee [x]"]
}

test "a clip or a skeleton can be empty" {
  expect transfer_lined_up(leg(), leg(), [], []).frames.is_empty()
  expect transfer_lined_up(Skeleton([]), plain_chain(["a"]), [], [[]]).frames == [[Angles {}]]
  expect transfer_lined_up(plain_chain(["a"]), Skeleton([]), [], [[bend(9.0)]]).frames[0].is_empty()
}

test "a name map or a frame that the plain transfer refuses is refused" {
  expect transfer_lined_up(leg(), leg(), [("toe", "tail")], []) fails NameMapError.unknown_target(
    "tail"
  )

  stiff = chain([joint("knee", limits: Limits { x: Range(2.0, 160.0) })])
  expect transfer_lined_up(leg(), stiff, [], []) fails NameMapError.rest_outside_limits("knee")
  expect transfer_lined_up(leg(), leg(), [], [[bend(0.0)]]) fails FrameError.wrong_size(0, 1, 3)
  expect transfer_lined_up(
    leg(),
    leg(),
    [],
    [kneel(bend(0.0)), kneel(bend(F64.nan()))],
  ) fails FrameError.invalid_angle(1, "knee")
}
