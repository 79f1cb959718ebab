// Goes through a clip a frame at a time, and rounds it, for both transfers.

part of retarget

// How a transfer fits the target's joints to a frame. A plain plan has an item for each of them.
type Plan = plain(List<Mapping?>) | lined_up(LineUp)

// Returns the target's frames, and the limits that it hit.
fn pose_clip(
  source: Skeleton,
  target: Skeleton,
  plan: Plan,
  frames: [Frame],
) -> (List<Frame>, List<LimitHit>) fails FrameError {
  proved require plan.is_for(source.joints().size, target)
  claim succeeds == are_frames_of(source, frames)
  claim if succeeds {
    result.0.size == frames.size and are_posed(target, plan, frames, result.0, result.1)
  }

  var poses = List<Frame>(), hits = List<LimitHit>()
  rest_pose = target.rest_pose()
  for number, frame in frames {
    invariant poses.size == number and are_frames_of(source, frames[..number])
    invariant are_posed(target, plan, frames, poses, hits)

    check_frame(source, number, frame)
    poses.push(pose_frame(target, plan, number, frame, poses.last() else rest_pose, edit hits))
  }

  (poses, hits)
}

// Returns the target's pose for one source frame, and adds the limits that it hits to `hits`.
fn pose_frame(
  target: Skeleton,
  plan: Plan,
  number: Size,
  frame: Frame,
  previous: Frame,
  edit hits: List<LimitHit>,
) -> Frame {
  proved require plan.is_for(frame.size, target)
  proved require are_unmapped_at_rest(target, plan, previous)
  proved require every hit in hits { hit.frame < number }
  proved require are_in_order(target, hits)

  claim is_pose_for(target, plan, result)
  claim extends(hits, old hits) and are_in_order(target, hits)
  claim every hit in hits[(old hits).size..] {
    hit.frame == number and is_real_and_mapped(target, plan, hit)
  }

  claim are_reported(hits, number, target.joints(), plan, frame, previous, result)

  // Lining up works from the roots down, so it fits all of a frame's joints first.
  fits: List<Fit?> = if plan is :lined_up(line_up) {
    line_up.fit_frame(frame, previous)
  } else {
    []
  }

  var pose = copy previous  // The unmapped joints stay as they are, at rest.
  for to, joint in target.joints() {
    invariant are_unmapped_at_rest(target, plan, pose)
    invariant every done in 0..to { target.joints()[done].limits.allows(pose[done]) }
    invariant extends(hits, old hits) and are_in_order(target, hits)
    invariant every hit in hits[(old hits).size..] {
      hit.frame == number and is_real_and_mapped(target, plan, hit) and place(target, hit) < to
    }

    invariant are_reported(hits, number, target.joints()[..to], plan, frame, previous, pose)

    Fit { angles, wanted } = match plan {
      :plain(mappings) => {
        mapping = mappings[to] else continue
        fit_joint(joint, mapping, frame[mapping.from], previous[to])
      }
      :lined_up(_) => fits[to] else continue
    }

    pose[to] = angles
    axes = Gimbal.of(joint).hit_axes(wanted)
    if not axes.is_empty() {
      hits.push(LimitHit { frame: number, joint: joint.name, axes, wanted })
    }
  }

  pose
}

fn check_frame(source: Skeleton, number: Size, frame: Frame) fails FrameError {
  claim succeeds == is_frame_of(source, frame)

  joints = source.joints()
  if frame.size != joints.size { fail :wrong_size(number, frame.size, joints.size) }
  if frame.find_where(angles => not limits.are_angles(angles)) is some(at) {
    fail :invalid_angle(number, joints[at].name)
  }
}

// This runs on a finished clip, so that no frame or joint is worked out from rounded angles.
fn round_frames(target: Skeleton, joints: [JointReport], places: Places, edit frames: List<Frame>) {
  proved require joints.size == target.joints().size
  proved require every pose in frames { keeps_to_limits(target, pose) }

  claim every pose in frames { keeps_to_limits(target, pose) }
  claim are_rounded_frames(joints, places, old frames, frames)

  for edit pose in frames { round_pose(target, joints, places, edit pose) }
}

fn round_pose(target: Skeleton, joints: [JointReport], places: Places, edit pose: Frame) {
  proved require joints.size == target.joints().size and keeps_to_limits(target, pose)

  claim keeps_to_limits(target, pose) and is_rounded_pose(joints, places, old pose, pose)

  for to, joint in target.joints() {
    if joints[to].motion is :follows(_) {
      pose[to] = rounding.round_angles(pose[to], joint.limits, places)
    }
  }
}

// The claims above, and the transfers', are written in these terms.

spec fn is_valid_input(
  source: Skeleton,
  target: Skeleton,
  names: [(Text, Text)],
  frames: [Frame],
) -> Bool {
  name_map.is_valid(source, target, names) and are_frames_of(source, frames)
}

spec fn are_frames_of(source: Skeleton, frames: [Frame]) -> Bool {
  every frame in frames { is_frame_of(source, frame) }
}

spec fn is_frame_of(source: Skeleton, frame: [Angles]) -> Bool {
  frame.size == source.joints().size and every angles in frame { limits.are_angles(angles) }
}

// What both transfers promise of their frames and report: there's a pose for each frame, no joint
// is ever outside its limits, and the report tells the truth about the joints and the hits.
spec fn is_sound(
  target: Skeleton,
  names: [(Text, Text)],
  frame_count: Int,
  poses: [Frame],
  joints: [JointReport],
  hits: [LimitHit],
) -> Bool {
  poses.size == frame_count
    and (every pose in poses { keeps_to_limits(target, pose) })
    and are_joints_reported(target, names, poses, joints)
    and are_real_hits(target, names, frame_count, hits)
}

// The plan is for frames of this size and this target, whose unmapped joints rest within limits.
spec fn Plan.is_for(self, frame_size: Int, target: Skeleton) -> Bool {
  has_shape = match self {
    :plain(mappings) => mappings.size == target.joints().size and every each in mappings {
      if each is some(mapping) { mapping.from < frame_size }
    }
    :lined_up(line_up) =>
      line_up.source.joints().size == frame_size and identical(line_up.target, target)
  }

  has_shape
    and every to, joint in target.joints() { @is_mapped(to) or joint.limits.allows(joint.rest) }
}

spec fn Plan.is_mapped(self, to: Int) -> Bool {
  match self {
    :plain(mappings) => 0 <= to < mappings.size and mappings[to] is not none
    :lined_up(line_up) => line_up.is_mapped(to)
  }
}

// The angles that the joint at `to` would have if it weren't clamped, or none if it isn't mapped.
spec fn Plan.wanted(self, joint: Joint, to: Int, frame: [Angles], previous: [Angles]) -> Angles? {
  match self {
    :plain(mappings) => {
      mapping = try (try mappings.get(to))
      wanted_angles(joint, mapping, try frame.get(mapping.from), try previous.get(to))
    }
    :lined_up(line_up) => (try line_up.fit_frame(frame, previous).get(to))?.wanted
  }
}

// These are the plan's poses and hits for the first frames, or for all of them.
spec fn are_posed(
  target: Skeleton,
  plan: Plan,
  frames: [Frame],
  poses: [Frame],
  hits: [LimitHit],
) -> Bool {
  poses.size <= frames.size
    and (every pose in poses { is_pose_for(target, plan, pose) })
    and (every hit in hits {
      hit.frame < poses.size and is_real_and_mapped(target, plan, hit)
    })
    and are_in_order(target, hits)
    and every number, pose in poses {
      previous = if number == 0 { target.rest_pose() } else { poses[number - 1] }
      are_reported(hits, number, target.joints(), plan, frames[number], previous, pose)
    }
}

spec fn is_pose_for(target: Skeleton, plan: Plan, pose: [Angles]) -> Bool {
  keeps_to_limits(target, pose) and are_unmapped_at_rest(target, plan, pose)
}

spec fn are_unmapped_at_rest(target: Skeleton, plan: Plan, pose: [Angles]) -> Bool {
  pose.size == target.joints().size
    and every to, joint in target.joints() { plan.is_mapped(to) or identical(pose[to], joint.rest) }
}

spec fn is_real_and_mapped(target: Skeleton, plan: Plan, hit: LimitHit) -> Bool {
  is_real(target, hit) and plan.is_mapped(place(target, hit))
}

// `is_reported` holds for each of these joints that's mapped, in one frame.
spec fn are_reported(
  hits: [LimitHit],
  number: Int,
  joints: [Joint],
  plan: Plan,
  frame: [Angles],
  previous: [Angles],
  pose: [Angles],
) -> Bool {
  joints.size <= pose.size and every to, joint in joints {
    if plan.is_mapped(to) {
      plan.wanted(joint, to, frame, previous) is some(wanted)
        and is_reported(hits, number, joint, wanted, pose[to])
    }
  }
}

// Without `places`, the frames are just as they were.
spec fn are_rounded_frames(
  joints: [JointReport],
  maybe_places: Places?,
  before: [Frame],
  after: [Frame],
) -> Bool {
  places = maybe_places else return identical(after, before)
  after.size == before.size
    and every number, pose in after { is_rounded_pose(joints, places, before[number], pose) }
}

spec fn is_rounded_pose(
  joints: [JointReport],
  places: Places,
  before: [Angles],
  after: [Angles],
) -> Bool {
  after.size == before.size == joints.size and every to, joint in joints {
    match joint.motion {
      :follows(_) => rounding.are_rounded(before[to], after[to], places)
      :at_rest => identical(after[to], before[to])
    }
  }
}
