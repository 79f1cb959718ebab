// Small rigs for the tests, and a way to run both transfers on them and read the answer.
import retarget {
  Angles, Clip, Frame, Joint, Limits, Order, Skeleton, matching_names, transfer, transfer_lined_up,
}

pub fn xyz(x: F64, y: F64, z: F64) -> Angles { Angles { x, y, z } }

pub fn lone(order: Order = :xyz, rest: Angles = Angles {}, limits: Limits = Limits {}) -> Skeleton {
  Skeleton([Joint { name: "joint", order, rest, limits }])
}

// Maps like names, and returns the clip of one transfer. The test is run again with the other.
pub fn by_each_transfer(source: Skeleton, target: Skeleton, frames: [Frame]) -> Clip {
  names = matching_names(source, target)
  var clip = transfer(source, target, names, frames)
  if each(false, true) {
    lined_up = transfer_lined_up(source, target, names, frames)
    (clip.frames, clip.report.hits) = (lined_up.frames, lined_up.report.hits)
  }

  clip
}

// The same, for skeletons of one joint.
pub fn carry(source: Skeleton, target: Skeleton, poses: [Angles]) -> Clip {
  by_each_transfer(source, target, poses.map(pose => List.filled(1, pose)))
}

fn rounded(angles: Angles) -> Angles {
  Angles { x, y, z } = angles
  xyz((x * 1e3).round() / 1e3, (y * 1e3).round() / 1e3, (z * 1e3).round() / 1e3)
}

// Returns one joint's angles in each frame, to three places.
pub fn poses_of(clip: Clip, at: Size = 0) -> List<Angles> {
  clip.frames.map(frame => rounded(frame[at]))
}

pub fn hits_of(clip: Clip) -> List<Text> { clip.report.hits.map(hit => "{hit.frame} {hit.axes}") }

// Returns each hit's wanted angles, to three places.
pub fn wanted_of(clip: Clip) -> List<Angles> { clip.report.hits.map(hit => rounded(hit.wanted)) }
