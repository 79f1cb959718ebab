// Moves a clip between two rigs of the same build, each joint on its own.

part of retarget

// Retargets frames of the source skeleton to the target skeleton. Each pair in `names` is a source
// joint and then a target joint that follows it. The other target joints stay at rest.
// `places` rounds the mapped joints' angles, within their limits.
pub fn transfer(
  source: Skeleton,
  target: Skeleton,
  names: [(Text, Text)],
  frames: [Frame],
  places: Places? = none,
) -> Clip fails NameMapError | FrameError {
  // Valid input is never refused, and no joint is ever outside its limits, even by rounding.
  claim succeeds == is_valid_input(source, target, names, frames)
  claim if succeeds {
    every pose in result.frames { keeps_to_limits(target, pose) }
  }

  // Rounding never changes the report, and moves only mapped joints, by less than a unit.
  claim if succeeds {
    unrounded = transfer_unrounded(source, target, names, frames)
    identical(result.report, unrounded.report)
      and are_rounded_frames(result.report.joints, places, unrounded.frames, result.frames)
  }

  var clip = transfer_unrounded(source, target, names, frames)
  if places is some(asked) {
    round_frames(target, clip.report.joints, asked, edit clip.frames)
  }

  clip
}

// This is all that `transfer` does if it isn't asked to round.
fn transfer_unrounded(
  source: Skeleton,
  target: Skeleton,
  names: [(Text, Text)],
  frames: [Frame],
) -> Clip fails NameMapError | FrameError {
  claim succeeds == is_valid_input(source, target, names, frames)
  claim if succeeds {
    is_sound(target, names, frames.size, result.frames, result.report.joints, result.report.hits)
  }

  // The unused sources are the source joints that the name map leaves out.
  claim if succeeds {
    every name: Text {
      result.report.unused_sources.has(name)
        == (source.position_of(name) is not none and every pair in names { pair.0 != name })
    }
  }

  // A mapped joint gets the angles that its own source asks for, or else there's a hit to say so.
  claim if succeeds {
    every number, frame in frames {
      every to, joint in target.joints() {
        every from, leader in source.joints() {
          if names.has((leader.name, joint.name)) {
            previous = if number == 0 { joint.rest } else { result.frames[number - 1][to] }
            wanted = wanted_angles(joint, Mapping(source, from, target, to), frame[from], previous)
            is_reported(result.report.hits, number, joint, wanted, result.frames[number][to])
          }
        }
      }
    }
  }

  // Between like joints, angles within the limits come back exactly, with no hit. So do those that
  // pass them only by floating-point error, once they're trimmed. `Mapping.new` claims that in
  // skeletons of the same joints, each is like itself.
  claim if succeeds {
    every number, frame in frames {
      every to, joint in target.joints() {
        every from, leader in source.joints() {
          if names.has((leader.name, joint.name))
              and Mapping(source, from, target, to).is_alike
              and fit.passed_axes(joint.limits, frame[from]).is_empty() {
            is_reported(result.report.hits, number, joint, frame[from], result.frames[number][to])
          }
        }
      }
    }
  }

  sources = name_map.resolve(source, target, names)
  mappings =
    List.filled_by(sources.size, to => sources[to].map(from => Mapping(source, from, target, to)))

  (poses, hits) = pose_clip(source, target, :plain(mappings), frames)
  report = Report {
    joints: report_joints(source, target, sources),
    unused_sources: unused_sources(source, sources),
    hits,
  }

  Clip { frames: poses, report }
}

// Returns what a mapped joint wants, and what its limits leave of that.
fn fit_joint(joint: Joint, mapping: Mapping, given: Angles, previous: Angles) -> Fit {
  claim fit.is_fitted(joint.limits, result)
  claim identical(result.wanted, wanted_angles(joint, mapping, given, previous))

  gimbal = Gimbal.of(joint)
  if mapping.is_alike { return gimbal.fit_written(given, previous) }
  gimbal.fit(mapping.rotation(given), previous)
}

fn unused_sources(source: Skeleton, sources: [Size?]) -> List<Text> {
  claim every name: Text {
    result.has(name) == (source.position_of(name) is some(from) and not sources.has(from))
  }

  used = Set.of(sources.filter_map(from => from))
  var unused = List<Text>()
  for from, joint in source.joints() {
    invariant every name: Text {
      unused.has(name) == (source.position_of(name) is some(at) and at < from and not used.has(at))
    }

    if not used.has(from) { unused.push(joint.name) }
  }

  unused
}

// The claims above are written in these terms.

// What a joint's angles would be if they weren't clamped. This arithmetic is only tested.
spec fn wanted_angles(joint: Joint, mapping: Mapping, given: Angles, previous: Angles) -> Angles {
  gimbal = Gimbal.of(joint)
  if mapping.is_alike { return gimbal.fit_written(given, previous).wanted }
  gimbal.fit(mapping.rotation(given), previous).wanted
}
