// Writes the parts of the report that both transfers have.

part of retarget

fn report_joints(source: Skeleton, target: Skeleton, sources: [Size?]) -> List<JointReport> {
  proved require sources.size == target.joints().size
  proved require every each in sources {
    if each is some(from) { from < source.joints().size }
  }

  List.filled_by(sources.size, to => JointReport {
    name: target.joints()[to].name,
    motion: if sources[to] is some(from) { :follows(source.joints()[from].name) } else { :at_rest },
  })
}

// The claims above are written in these terms.

// If the wanted angles pass a limit by more than floating-point error, a hit holds them. Otherwise
// the joint has no hit in this frame, and it has those angles, trimmed to its limits.
spec fn is_reported(
  hits: [LimitHit],
  number: Int,
  joint: Joint,
  wanted: Angles,
  angles: Angles,
) -> Bool {
  if fit.passed_axes(joint.limits, wanted).is_empty() {
    fit.is_trimmed(joint.limits, wanted, angles)
      and every hit in hits { hit.frame != number or hit.joint != joint.name }
  } else {
    any hit in hits {
      hit.frame == number and hit.joint == joint.name and identical(hit.wanted, wanted)
    }
  }
}

// The hit names a target joint, and the one or more axes on which it wanted to pass its limits.
spec fn is_real(target: Skeleton, hit: LimitHit) -> Bool {
  at = target.position_of(hit.joint) else return false
  not hit.axes.is_empty() and hit.axes == fit.passed_axes(target.joints()[at].limits, hit.wanted)
}

spec fn extends(hits: [LimitHit], earlier: [LimitHit]) -> Bool {
  earlier.size <= hits.size and every at, hit in earlier { identical(hits[at], hit) }
}

spec fn place(target: Skeleton, hit: LimitHit) -> Int { target.position_of(hit.joint) else -1 }

spec fn are_in_order(target: Skeleton, hits: [LimitHit]) -> Bool {
  every at in 1..hits.size {
    hits[at - 1].frame < hits[at].frame
      or (hits[at - 1].frame == hits[at].frame
        and place(target, hits[at - 1]) < place(target, hits[at]))
  }
}
