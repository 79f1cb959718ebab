// Moves a clip between two rigs of the same build, each joint on its own.

part of retarget

// Retargets frames of the source skeleton to the target skeleton. Each pair in `names` is a source
// joint and then a target joint that follows it. The other target joints stay at rest.
// `places` rounds the mapped joints' angles, within their limits.
pub fn transfer(
  source: Skeleton,
  target: Skeleton,
  names: [(Text, Text)],
  frames: [Frame],
  places: Places? = none,
) -> Clip fails NameMapError | FrameError {
  // Valid input is never refused, and no joint is ever outside its limits, even by rounding.
  claim succeeds
    == (name_map.is_valid(source, target, names)
      and every frame in frames { is_frame_of(source, frame) })
  claim if succeeds {
    every pose in result.frames { keeps_to_limits(target, pose) }
  }

  // Rounding never changes the report, and moves only mapped joints, by less than a unit.
  claim if succeeds {
    unrounded = transfer_unrounded(source, target, names, frames)
    identical(result.report, unrounded.report)
      and are_rounded_frames(result.report.joints, places, unrounded.frames, result.frames)
  }

  var clip = transfer_unrounded(source, target, names, frames)
  if places is some(asked) {
    round_frames(target, clip.report.joints, asked, edit clip.frames)
  }

  clip
}

// This is all that `transfer` does if it isn't asked to round.
fn transfer_unrounded(
  source: Skeleton,
  target: Skeleton,
  names: [(Text, Text)],
  frames: [Frame],
) -> Clip fails NameMapError | FrameError {
  // Valid input is never refused, and gives a frame for each frame.
  claim succeeds
    == (name_map.is_valid(source, target, names)
      and every frame in frames { is_frame_of(source, frame) })
  claim if succeeds { result.frames.size == frames.size }

  // No joint is ever outside its limits.
  claim if succeeds {
    every pose in result.frames { keeps_to_limits(target, pose) }
  }

  // The report says what the name map gave each joint, and a joint with no source stays at rest.
  claim if succeeds {
    result.report.joints.size == target.joints().size and every to, joint in target.joints() {
      result.report.joints[to].name == joint.name and match result.report.joints[to].motion {
        :follows(name) => names.has((name, joint.name))
        :at_rest => (every pair in names { pair.1 != joint.name })
          and every pose in result.frames { identical(pose[to], joint.rest) }
      }
    }
  }

  // The unused sources are the source joints that the name map leaves out.
  claim if succeeds {
    every name: Text {
      result.report.unused_sources.has(name)
        == (source.position_of(name) is not none and every pair in names { pair.0 != name })
    }
  }

  // Every hit is on a mapped joint in one of the frames, and lists just the axes that it passed.
  claim if succeeds {
    every hit in result.report.hits {
      hit.frame < frames.size and is_real(target, hit) and any pair in names { pair.1 == hit.joint }
    }
  }

  // The hits are in order of frame and then of joint, so none is listed twice.
  claim if succeeds { are_in_order(target, result.report.hits) }

  // A mapped joint gets the angles that its own source asks for, or else there's a hit to say so.
  claim if succeeds {
    every number, frame in frames {
      every to, joint in target.joints() {
        every from, leader in source.joints() {
          if names.has((leader.name, joint.name)) {
            previous = if number == 0 { joint.rest } else { result.frames[number - 1][to] }
            wanted = wanted_angles(joint, Mapping(source, from, target, to), frame[from], previous)
            is_reported(result.report.hits, number, joint, wanted, result.frames[number][to])
          }
        }
      }
    }
  }

  // Between like joints, angles within the limits come back exactly.
  claim if succeeds {
    every number, frame in frames {
      every to, joint in target.joints() {
        every from, leader in source.joints() {
          if names.has((leader.name, joint.name))
              and Mapping(source, from, target, to).is_alike
              and joint.limits.allows(frame[from]) {
            identical(result.frames[number][to], frame[from])
          }
        }
      }
    }
  }

  // Between skeletons of the same joints, angles within the limits come back exactly, with no hit.
  claim if succeeds and identical(source.joints(), target.joints()) {
    every number, frame in frames {
      every at, joint in target.joints() {
        if names.has((joint.name, joint.name)) and joint.limits.allows(frame[at]) {
          identical(result.frames[number][at], frame[at])
            and every hit in result.report.hits { hit.frame != number or hit.joint != joint.name }
        }
      }
    }
  }

  // Angles that pass the limits only by floating-point error come back too, trimmed to the limits.
  claim if succeeds and identical(source.joints(), target.joints()) {
    every number, frame in frames {
      every at, joint in target.joints() {
        if names.has((joint.name, joint.name))
            and fit.passed_axes(joint.limits, frame[at]).is_empty() {
          is_reported(result.report.hits, number, joint, frame[at], result.frames[number][at])
        }
      }
    }
  }

  sources = name_map.resolve(source, target, names)
  mappings =
    List.filled_by(sources.size, to => sources[to].map(from => Mapping(source, from, target, to)))

  var output = List<Frame>(), hits = List<LimitHit>()
  rest_pose = target.rest_pose()
  for number, frame in frames {
    invariant output.size == number
    invariant every done in 0..number {
      is_frame_of(source, frames[done])
        and is_pose_for(target, mappings, frames[done], output[done])
    }

    invariant every hit in hits {
      hit.frame < number and is_real_and_mapped(target, mappings, hit)
    }

    invariant are_in_order(target, hits)
    invariant every done in 0..number {
      before = if done == 0 { rest_pose } else { output[done - 1] }
      are_reported(hits, done, target.joints(), mappings, frames[done], before, output[done])
    }

    check_frame(source, number, frame)
    previous = output.last() else rest_pose
    output.push(pose_frame(target, mappings, number, frame, previous, edit hits))
  }

  report = Report {
    joints: report_joints(source, target, sources),
    unused_sources: unused_sources(source, sources),
    hits,
  }

  Clip { frames: output, report }
}

// Returns the target's pose for one source frame, and adds the limits that it hits to `hits`.
fn pose_frame(
  target: Skeleton,
  mappings: [Mapping?],
  number: Size,
  frame: Frame,
  previous: Frame,
  edit hits: List<LimitHit>,
) -> Frame {
  proved require mappings.size == previous.size == target.joints().size
  proved require every each in mappings {
    if each is some(mapping) { mapping.from < frame.size }
  }

  proved require every hit in hits { hit.frame < number }
  proved require are_in_order(target, hits)

  claim is_pose_for(target, mappings, frame, result)
  claim extends(hits, old hits)
  claim every hit in hits[(old hits).size..] {
    hit.frame == number and is_real_and_mapped(target, mappings, hit)
  }

  claim are_in_order(target, hits)
  claim are_reported(hits, number, target.joints(), mappings, frame, previous, result)

  var pose = target.rest_pose()
  for to, joint in target.joints() {
    invariant every done in 0..to {
      is_posed(target.joints()[done], mappings[done], frame, pose[done])
    }

    invariant extends(hits, old hits)
    invariant every hit in hits[(old hits).size..] {
      hit.frame == number and is_real_and_mapped(target, mappings, hit) and place(target, hit) < to
    }

    invariant are_in_order(target, hits)
    invariant are_reported(hits, number, target.joints()[..to], mappings, frame, previous, pose)

    mapping = mappings[to] else continue
    given = frame[mapping.from]
    gimbal = Gimbal.of(joint)
    Fit { angles, wanted } = if mapping.is_alike {
      gimbal.fit_written(given, previous[to])
    } else {
      gimbal.fit(mapping.rotation(given), previous[to])
    }

    pose[to] = angles
    axes = gimbal.hit_axes(wanted)
    if not axes.is_empty() {
      hits.push(LimitHit { frame: number, joint: joint.name, axes, wanted })
    }
  }

  pose
}

fn unused_sources(source: Skeleton, sources: [Size?]) -> List<Text> {
  claim every name: Text {
    result.has(name) == (source.position_of(name) is some(from) and not sources.has(from))
  }

  used = Set.of(sources.filter_map(from => from))
  var unused = List<Text>()
  for from, joint in source.joints() {
    invariant every name: Text {
      unused.has(name) == (source.position_of(name) is some(at) and at < from and not used.has(at))
    }

    if not used.has(from) { unused.push(joint.name) }
  }

  unused
}

// The claims above are written in these terms.

spec fn is_pose_for(
  target: Skeleton,
  mappings: [Mapping?],
  frame: [Angles],
  pose: [Angles],
) -> Bool {
  pose.size == mappings.size == target.joints().size
    and every at, joint in target.joints() { is_posed(joint, mappings[at], frame, pose[at]) }
}

spec fn is_posed(joint: Joint, maybe_mapping: Mapping?, frame: [Angles], angles: Angles) -> Bool {
  mapping = maybe_mapping else return identical(angles, joint.rest)
  given = frame.get(mapping.from) else return false
  joint.limits.allows(angles)
    and if mapping.is_alike and joint.limits.allows(given) { identical(angles, given) }
}

// What a joint's angles would be if they weren't clamped. This arithmetic is only tested.
spec fn wanted_angles(joint: Joint, mapping: Mapping, given: Angles, previous: Angles) -> Angles {
  gimbal = Gimbal.of(joint)
  if mapping.is_alike { return gimbal.fit_written(given, previous).wanted }
  gimbal.fit(mapping.rotation(given), previous).wanted
}

// `is_reported` holds for each of these joints that's mapped, in one frame.
spec fn are_reported(
  hits: [LimitHit],
  number: Int,
  joints: [Joint],
  mappings: [Mapping?],
  frame: [Angles],
  previous: [Angles],
  pose: [Angles],
) -> Bool {
  joints.size <= pose.size
    and pose.size == mappings.size == previous.size
    and every at, joint in joints {
      if mappings[at] is some(mapping) {
        mapping.from < frame.size
          and is_reported(
            hits,
            number,
            joint,
            wanted_angles(joint, mapping, frame[mapping.from], previous[at]),
            pose[at],
          )
      }
    }
}

spec fn is_real_and_mapped(target: Skeleton, mappings: [Mapping?], hit: LimitHit) -> Bool {
  at = target.position_of(hit.joint) else return false
  is_real(target, hit) and at < mappings.size and mappings[at] is not none
}
