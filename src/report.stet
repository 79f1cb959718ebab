// Writes the parts of the report that both transfers have.

part of retarget

fn report_joints(source: Skeleton, target: Skeleton, sources: [Size?]) -> List<JointReport> {
  proved require sources.size == target.joints().size
  proved require every each in sources {
    if each is some(from) { from < source.joints().size }
  }

  List.filled_by(sources.size, to => JointReport {
    name: target.joints()[to].name,
    motion: if sources[to] is some(from) { :follows(source.joints()[from].name) } else { :at_rest },
  })
}

// The transfers' claims about the report are written in these terms.

// The report says what the name map gave each joint, and a joint with no source stays at rest.
spec fn are_joints_reported(
  target: Skeleton,
  names: [(Text, Text)],
  poses: [Frame],
  joints: [JointReport],
) -> Bool {
  joints.size == target.joints().size and every to, joint in target.joints() {
    joints[to].name == joint.name and match joints[to].motion {
      :follows(name) => names.has((name, joint.name))
      :at_rest => not is_mapped_by(names, joint.name)
        and every pose in poses { to < pose.size and identical(pose[to], joint.rest) }
    }
  }
}

// Every hit is on a mapped joint in one of the frames, and lists just the axes that it passed.
// They're in order of frame and then of joint, so none is listed twice.
spec fn are_real_hits(
  target: Skeleton,
  names: [(Text, Text)],
  frame_count: Int,
  hits: [LimitHit],
) -> Bool {
  are_in_order(target, hits) and every hit in hits {
    hit.frame < frame_count and is_real(target, hit) and is_mapped_by(names, hit.joint)
  }
}

spec fn is_mapped_by(names: [(Text, Text)], target_joint: Text) -> Bool {
  any pair in names { pair.1 == target_joint }
}

// If the wanted angles pass a limit by more than floating-point error, a hit holds them. Otherwise
// the joint has no hit in this frame, and it has those angles, trimmed to its limits.
spec fn is_reported(
  hits: [LimitHit],
  number: Int,
  joint: Joint,
  wanted: Angles,
  angles: Angles,
) -> Bool {
  if fit.passed_axes(joint.limits, wanted).is_empty() {
    fit.is_trimmed(joint.limits, wanted, angles)
      and every hit in hits { hit.frame != number or hit.joint != joint.name }
  } else {
    any hit in hits {
      hit.frame == number and hit.joint == joint.name and identical(hit.wanted, wanted)
    }
  }
}

// The hit names a target joint, and the one or more axes on which it wanted to pass its limits.
spec fn is_real(target: Skeleton, hit: LimitHit) -> Bool {
  at = target.position_of(hit.joint) else return false
  not hit.axes.is_empty() and hit.axes == fit.passed_axes(target.joints()[at].limits, hit.wanted)
}

spec fn extends(hits: [LimitHit], earlier: [LimitHit]) -> Bool {
  earlier.size <= hits.size and every at, hit in earlier { identical(hits[at], hit) }
}

spec fn place(target: Skeleton, hit: LimitHit) -> Int { target.position_of(hit.joint) else -1 }

spec fn are_in_order(target: Skeleton, hits: [LimitHit]) -> Bool {
  every at in 1..hits.size {
    hits[at - 1].frame < hits[at].frame
      or (hits[at - 1].frame == hits[at].frame
        and place(target, hits[at - 1]) < place(target, hits[at]))
  }
}
