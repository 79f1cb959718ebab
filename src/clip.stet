// Checks a clip's frames and rounds them, for both transfers.

part of retarget

fn check_frame(source: Skeleton, number: Size, frame: Frame) fails FrameError {
  claim succeeds == is_frame_of(source, frame)

  joints = source.joints()
  if frame.size != joints.size { fail :wrong_size(number, frame.size, joints.size) }
  if frame.find_where(angles => not limits.are_angles(angles)) is some(at) {
    fail :invalid_angle(number, joints[at].name)
  }
}

// This runs on a finished clip, so that no frame or joint is worked out from rounded angles.
fn round_frames(target: Skeleton, joints: [JointReport], places: Places, edit frames: List<Frame>) {
  proved require joints.size == target.joints().size
  proved require every pose in frames { keeps_to_limits(target, pose) }

  claim every pose in frames { keeps_to_limits(target, pose) }
  claim are_rounded_frames(joints, places, old frames, frames)

  for edit pose in frames { round_pose(target, joints, places, edit pose) }
}

fn round_pose(target: Skeleton, joints: [JointReport], places: Places, edit pose: Frame) {
  proved require joints.size == target.joints().size and keeps_to_limits(target, pose)

  claim keeps_to_limits(target, pose) and is_rounded_pose(joints, places, old pose, pose)

  for to, joint in target.joints() {
    if joints[to].motion is :follows(_) {
      pose[to] = rounding.round_angles(pose[to], joint.limits, places)
    }
  }
}

// The claims above are written in these terms.

spec fn is_frame_of(source: Skeleton, frame: [Angles]) -> Bool {
  frame.size == source.joints().size and every angles in frame { limits.are_angles(angles) }
}

// Without `places`, the frames are just as they were.
spec fn are_rounded_frames(
  joints: [JointReport],
  maybe_places: Places?,
  before: [Frame],
  after: [Frame],
) -> Bool {
  places = maybe_places else return identical(after, before)
  after.size == before.size
    and every number, pose in after { is_rounded_pose(joints, places, before[number], pose) }
}

spec fn is_rounded_pose(
  joints: [JointReport],
  places: Places,
  before: [Angles],
  after: [Angles],
) -> Bool {
  after.size == before.size == joints.size and every to, joint in joints {
    match joint.motion {
      :follows(_) => rounding.are_rounded(before[to], after[to], places)
      :at_rest => identical(after[to], before[to])
    }
  }
}
