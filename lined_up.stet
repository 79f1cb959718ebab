// Moves a clip between two characters that are built differently, by how their joints face in the
// world.

part of retarget

// Retargets frames so that each mapped joint has the same turn as its source. A joint's turn is its
// rotation about the world's axes since its skeleton's stance, including that of the joints above
// it. The two stances should pose the skeletons alike. `pins` names mapped target joints that make
// up for clamping above them. `places` rounds the mapped joints' angles, within their limits.
pub fn transfer_lined_up(
  source: Skeleton,
  target: Skeleton,
  names: [(Text, Text)],
  frames: [Frame],
  source_stance: Stance = [],
  target_stance: Stance = [],
  pins: [Text] = [],
  places: Places? = none,
) -> LinedUpClip fails NameMapError | StanceError | PinError | FrameError {
  // Valid input is never refused, and no joint is ever outside its limits, even by rounding.
  claim succeeds
    == (is_valid_input(source, target, names, frames)
      and is_valid_line_up(source, target, names, source_stance, target_stance, pins))
  claim if succeeds {
    every pose in result.frames { keeps_to_limits(target, pose) }
  }

  // Rounding never changes the report, and moves only mapped joints, by less than a unit.
  claim if succeeds {
    unrounded =
      transfer_lined_up_unrounded(source, target, names, frames, source_stance, target_stance, pins)
    identical(result.report, unrounded.report)
      and are_rounded_frames(result.report.joints, places, unrounded.frames, result.frames)
  }

  var clip =
    transfer_lined_up_unrounded(source, target, names, frames, source_stance, target_stance, pins)
  if places is some(asked) {
    round_frames(target, clip.report.joints, asked, edit clip.frames)
  }

  clip
}

// This is all that `transfer_lined_up` does if it isn't asked to round.
fn transfer_lined_up_unrounded(
  source: Skeleton,
  target: Skeleton,
  names: [(Text, Text)],
  frames: [Frame],
  source_stance: Stance,
  target_stance: Stance,
  pins: [Text],
) -> LinedUpClip fails NameMapError | StanceError | PinError | FrameError {
  claim succeeds
    == (is_valid_input(source, target, names, frames)
      and is_valid_line_up(source, target, names, source_stance, target_stance, pins))
  claim if succeeds {
    is_sound(target, names, frames.size, result.frames, result.report.joints, result.report.hits)
  }

  // An unmapped source joint is carried if it has a mapped or carried child, and otherwise unused.
  claim if succeeds {
    are_split(source, names, result.report.carried_sources, result.report.unused_sources)
  }

  // A joint gets the angles that it wants, or else there's a hit to say so.
  claim if succeeds {
    every number, frame in frames {
      previous = if number == 0 { target.rest_pose() } else { result.frames[number - 1] }
      mapped = name_map.resolve(source, target, names)
      plan = plan_line_up(source, target, mapped, source_stance, target_stance, pins)
      pose = result.frames[number]
      are_reported(result.report.hits, number, target.joints(), plan, frame, previous, pose)
    }
  }

  // From a skeleton and stance to the same, a frame that's within the limits comes back exactly.
  claim if succeeds and is_same_rig(source, target, names, source_stance, target_stance) {
    every number, frame in frames {
      if keeps_to_limits(target, frame) {
        identical(result.frames[number], frame)
          and every hit in result.report.hits { hit.frame != number }
      }
    }
  }

  sources = name_map.resolve(source, target, names)
  plan = plan_line_up(source, target, sources, source_stance, target_stance, pins)
  prove if is_same_rig(source, target, names, source_stance, target_stance) {
    plan is :lined_up(line_up) and line_up.copies_every_joint()
  }

  (poses, hits) = pose_clip(source, target, plan, frames)

  // No joint of an exact copy has a hit, and every hit is some joint's, so its frame has none.
  prove if is_same_rig(source, target, names, source_stance, target_stance) {
    every number, frame in frames {
      if keeps_to_limits(target, frame) {
        every to, joint in target.joints() {
          is_reported(hits, number, joint, frame[to], poses[number][to])
            and fit.passed_axes(joint.limits, frame[to]).is_empty()
        }
      }
    }
  }

  prove every hit in hits {
    at = place(target, hit)
    0 <= at < target.joints().size and target.joints()[at].name == hit.joint
  }

  (carried, unused) = split_unmapped(source, names)
  report = LinedUpReport {
    joints: report_joints(source, target, sources),
    carried_sources: carried,
    unused_sources: unused,
    hits,
  }

  LinedUpClip { frames: poses, report }
}

fn plan_line_up(
  source: Skeleton,
  target: Skeleton,
  sources: [Size?],
  source_stance: Stance,
  target_stance: Stance,
  pins: [Text],
) -> Plan fails StanceError | PinError {
  proved require sources.size == target.joints().size
  proved require every each in sources {
    if each is some(from) { from < source.joints().size }
  }

  source_pose = stance.resolve(source, :source, source_stance)
  target_pose = stance.resolve(target, :target, target_stance)
  pinned = pin.resolve(target, sources, pins)
  :lined_up(LineUp(source, target, sources, pinned, source_pose, target_pose))
}

// Returns the names of the carried source joints, and then of the unused ones.
fn split_unmapped(source: Skeleton, names: [(Text, Text)]) -> (List<Text>, List<Text>) {
  claim are_split(source, names, result.0, result.1)

  used = Set.of(names.map(pair => pair.0))
  is_mapped = source.joints().map(joint => used.has(joint.name))
  prove every at, joint in source.joints() {
    is_mapped[at] == any pair in names { pair.0 == joint.name }
  }

  is_above = skeleton.are_above(source, is_mapped)
  var carried = List<Text>(), unused = List<Text>()
  for from, joint in source.joints() {
    invariant every name: Text {
      carried.has(name)
        == (source.position_of(name) is some(at)
          and at < from
          and not is_mapped[at]
          and is_above[at])
    }

    invariant every name: Text {
      unused.has(name)
        == (source.position_of(name) is some(at)
          and at < from
          and not is_mapped[at]
          and not is_above[at])
    }

    if is_mapped[from] { continue }
    if is_above[from] { carried.push(joint.name) } else { unused.push(joint.name) }
  }

  prove every at, joint in source.joints() {
    carried.has(joint.name) == (not is_mapped[at] and is_above[at])
  }

  (carried, unused)
}

// The claims above are written in these terms, and in those of clip.stet and report.stet.

// Both stances are valid, and each pin is on a mapped joint.
spec fn is_valid_line_up(
  source: Skeleton,
  target: Skeleton,
  names: [(Text, Text)],
  source_stance: Stance,
  target_stance: Stance,
  pins: [Text],
) -> Bool {
  stance.is_valid(source, source_stance)
    and stance.is_valid(target, target_stance)
    and every name in pins { is_mapped_by(names, name) }
}

spec fn are_split(
  source: Skeleton,
  names: [(Text, Text)],
  carried: [Text],
  unused: [Text],
) -> Bool {
  every name: Text {
    is_unmapped = source.position_of(name) is not none and every pair in names { pair.0 != name }
    has_follower = any child in source.joints() {
      child.parent == name
        and (carried.has(child.name) or any pair in names { pair.0 == child.name })
    }

    carried.has(name) == (is_unmapped and has_follower)
      and unused.has(name) == (is_unmapped and not has_follower)
  }
}

// Both sides are one skeleton in one stance, and each joint is mapped to itself.
spec fn is_same_rig(
  source: Skeleton,
  target: Skeleton,
  names: [(Text, Text)],
  source_stance: Stance,
  target_stance: Stance,
) -> Bool {
  identical(source, target)
    and identical(source_stance, target_stance)
    and every joint in target.joints() { names.has((joint.name, joint.name)) }
}
