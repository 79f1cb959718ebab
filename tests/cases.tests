// Small rigs for the tests, and a way to run both transfers on them and read the answer.
import retarget {
  Angles, Frame, Joint, JointReport, LimitHit, Limits, Order, Places, Skeleton, Stance,
  matching_names, transfer, transfer_lined_up,
}

pub fn xyz(x: F64, y: F64, z: F64) -> Angles { Angles { x, y, z } }

pub fn joint(name: Str, rest: Angles = Angles {}, limits: Limits = Limits {}) -> Joint {
  Joint { name, order: :xyz, rest, limits }
}

pub fn lone(order: Order = :xyz, rest: Angles = Angles {}, limits: Limits = Limits {}) -> Skeleton {
  Skeleton([Joint { name: "joint", order, rest, limits }])
}

// Makes each joint the child of the one before.
pub fn chain(joints: [Joint]) -> Skeleton {
  Skeleton(List.filled_by(joints.size, at => Joint {
    ..joints[at],
    parent: joints.get(at - 1)?.name,
  }))
}

pub fn plain_chain(names: [Str]) -> Skeleton { chain(names.map(name => joint(name))) }

// The parts of a clip that both transfers have.
pub data Outcome { frames: List<Frame>, joints: List<JointReport>, hits: List<LimitHit> }

pub fn by_plain(
  source: Skeleton,
  target: Skeleton,
  names: [(Text, Text)],
  frames: [Frame],
  places: Places? = none,
) -> Outcome {
  clip = transfer(source, target, names, frames, places)
  Outcome { frames: clip.frames, joints: clip.report.joints, hits: clip.report.hits }
}

pub fn by_lining_up(
  source: Skeleton,
  target: Skeleton,
  names: [(Text, Text)],
  frames: [Frame],
  source_stance: Stance = [],
  target_stance: Stance = [],
  pins: [Text] = [],
  places: Places? = none,
) -> Outcome {
  clip =
    transfer_lined_up(source, target, names, frames, source_stance, target_stance, pins, places)
  Outcome { frames: clip.frames, joints: clip.report.joints, hits: clip.report.hits }
}

// Maps like names, and returns the outcome of one transfer. The test is run again with the other.
pub fn by_each_transfer(
  source: Skeleton,
  target: Skeleton,
  frames: [Frame],
  places: Places? = none,
) -> Outcome {
  names = matching_names(source, target)
  if each(true, false) { return by_plain(source, target, names, frames, places) }
  by_lining_up(source, target, names, frames, places: places)
}

// The same, for skeletons of one joint.
pub fn carry(source: Skeleton, target: Skeleton, poses: [Angles]) -> Outcome {
  by_each_transfer(source, target, poses.map(pose => List.filled(1, pose)))
}

// The same, for one pose.
pub fn carry_one(source: Skeleton, target: Skeleton, pose: Angles) -> Angles {
  carry(source, target, [pose]).frames[0][0]
}

// Rounds to three places.
pub fn rounded(angles: Angles) -> Angles {
  Angles { x, y, z } = angles
  xyz((x * 1e3).round() / 1e3, (y * 1e3).round() / 1e3, (z * 1e3).round() / 1e3)
}

// Returns each joint's angles in one frame, to three places.
pub fn frame_of(clip: Outcome, number: Size = 0) -> Frame { clip.frames[number].map(rounded) }

// Returns one joint's angles in each frame, to three places.
pub fn poses_of(clip: Outcome, at: Size = 0) -> List<Angles> {
  clip.frames.map(frame => rounded(frame[at]))
}

// Returns each hit's frame, joint and axes, as in "0 knee [x]".
pub fn hits_of(clip: Outcome) -> List<Text> {
  clip.hits.map(hit => "{hit.frame} {hit.joint} {hit.axes}")
}

// Returns each hit's wanted angles, to three places.
pub fn wanted_of(clip: Outcome) -> List<Angles> { clip.hits.map(hit => rounded(hit.wanted)) }
