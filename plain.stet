// Moves a clip between two rigs of the same build, each joint on its own.

part of retarget

// Retargets frames of the source skeleton to the target skeleton. Each pair in `names` is a source
// joint and then a target joint that follows it. The other target joints stay at rest.
// `places` rounds the mapped joints' angles, within their limits.
pub fn transfer(
  source: Skeleton,
  target: Skeleton,
  names: [(Text, Text)],
  frames: [Frame],
  places: Places? = none,
) -> Clip fails NameMapError | FrameError {
  // Valid input is never refused, and no joint is ever outside its limits, even by rounding.
  claim succeeds
    == (name_map.is_valid(source, target, names)
      and every frame in frames { is_frame_of(source, frame) })
  claim if succeeds {
    every pose in result.frames { keeps_to_limits(target, pose) }
  }

  // Rounding never changes the report, and moves only mapped joints, by less than a unit.
  claim if succeeds {
    unrounded = transfer_unrounded(source, target, names, frames)
    identical(result.report, unrounded.report)
      and are_rounded_frames(result.report.joints, places, unrounded.frames, result.frames)
  }

  var clip = transfer_unrounded(source, target, names, frames)
  if places is some(asked) {
    round_frames(target, clip.report.joints, asked, edit clip.frames)
  }

  clip
}

// This is all that `transfer` does if it isn't asked to round.
fn transfer_unrounded(
  source: Skeleton,
  target: Skeleton,
  names: [(Text, Text)],
  frames: [Frame],
) -> Clip fails NameMapError | FrameError {
  // Valid input is never refused, and gives a frame for each frame.
  claim succeeds
    == (name_map.is_valid(source, target, names)
      and every frame in frames { is_frame_of(source, frame) })
  claim if succeeds { result.frames.size == frames.size }

  // No joint is ever outside its limits.
  claim if succeeds {
    every pose in result.frames { keeps_to_limits(target, pose) }
  }

  // The report says what the name map gave each joint, and a joint with no source stays at rest.
  claim if succeeds {
    result.report.joints.size == target.joints().size and every to, joint in target.joints() {
      result.report.joints[to].name == joint.name and match result.report.joints[to].motion {
        :follows(name) => names.has((name, joint.name))
        :at_rest => (every pair in names { pair.1 != joint.name })
          and every pose in result.frames { identical(pose[to], joint.rest) }
      }
    }
  }

  // The unused sources are the source joints that the name map leaves out.
  claim if succeeds {
    every name: Text {
      result.report.unused_sources.has(name)
        == (source.position_of(name) is not none and every pair in names { pair.0 != name })
    }
  }

  // Every hit is on a mapped joint in one of the frames, and lists just the axes that it passed.
  claim if succeeds {
    every hit in result.report.hits {
      hit.frame < frames.size and is_real(target, hit) and any pair in names { pair.1 == hit.joint }
    }
  }

  // The hits are in order of frame and then of joint, so none is listed twice.
  claim if succeeds { are_in_order(target, result.report.hits) }

  // A mapped joint gets the angles that its own source asks for, or else there's a hit to say so.
  claim if succeeds {
    every number, frame in frames {
      every to, joint in target.joints() {
        every from, leader in source.joints() {
          if names.has((leader.name, joint.name)) {
            previous = if number == 0 { joint.rest } else { result.frames[number - 1][to] }
            wanted = wanted_angles(joint, Mapping(source, from, target, to), frame[from], previous)
            is_reported(result.report.hits, number, joint, wanted, result.frames[number][to])
          }
        }
      }
    }
  }

  // Between like joints, angles within the limits come back exactly.
  claim if succeeds {
    every number, frame in frames {
      every to, joint in target.joints() {
        every from, leader in source.joints() {
          if names.has((leader.name, joint.name))
              and Mapping(source, from, target, to).is_alike
              and joint.limits.allows(frame[from]) {
            identical(result.frames[number][to], frame[from])
          }
        }
      }
    }
  }

  // Between skeletons of the same joints, angles within the limits come back exactly, with no hit.
  claim if succeeds and identical(source.joints(), target.joints()) {
    every number, frame in frames {
      every at, joint in target.joints() {
        if names.has((joint.name, joint.name)) and joint.limits.allows(frame[at]) {
          identical(result.frames[number][at], frame[at])
            and every hit in result.report.hits { hit.frame != number or hit.joint != joint.name }
        }
      }
    }
  }

  // Angles that pass the limits only by floating-point error come back too, trimmed to the limits.
  claim if succeeds and identical(source.joints(), target.joints()) {
    every number, frame in frames {
      every at, joint in target.joints() {
        if names.has((joint.name, joint.name))
            and fit.passed_axes(joint.limits, frame[at]).is_empty() {
          is_reported(result.report.hits, number, joint, frame[at], result.frames[number][at])
        }
      }
    }
  }

  sources = name_map.resolve(source, target, names)
  mappings =
    List.filled_by(sources.size, to => sources[to].map(from => Mapping(source, from, target, to)))

  (poses, hits) = pose_clip(source, target, :plain(mappings), frames)
  report = Report {
    joints: report_joints(source, target, sources),
    unused_sources: unused_sources(source, sources),
    hits,
  }

  Clip { frames: poses, report }
}

// Returns what a mapped joint wants, and what its limits leave of that.
fn fit_joint(joint: Joint, mapping: Mapping, given: Angles, previous: Angles) -> Fit {
  claim fit.is_fitted(joint.limits, result)
  claim identical(result.wanted, wanted_angles(joint, mapping, given, previous))

  gimbal = Gimbal.of(joint)
  if mapping.is_alike { return gimbal.fit_written(given, previous) }
  gimbal.fit(mapping.rotation(given), previous)
}

fn unused_sources(source: Skeleton, sources: [Size?]) -> List<Text> {
  claim every name: Text {
    result.has(name) == (source.position_of(name) is some(from) and not sources.has(from))
  }

  used = Set.of(sources.filter_map(from => from))
  var unused = List<Text>()
  for from, joint in source.joints() {
    invariant every name: Text {
      unused.has(name) == (source.position_of(name) is some(at) and at < from and not used.has(at))
    }

    if not used.has(from) { unused.push(joint.name) }
  }

  unused
}

// The claims above are written in these terms.

// What a joint's angles would be if they weren't clamped. This arithmetic is only tested.
spec fn wanted_angles(joint: Joint, mapping: Mapping, given: Angles, previous: Angles) -> Angles {
  gimbal = Gimbal.of(joint)
  if mapping.is_alike { return gimbal.fit_written(given, previous).wanted }
  gimbal.fit(mapping.rotation(given), previous).wanted
}
