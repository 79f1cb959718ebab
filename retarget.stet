// Moves a motion clip from one skeleton to another, whose joints may have other names, rest
// rotations, Euler orders and limits. All angles are in degrees.
//
//     clip = retarget.transfer(actor, robot, [("LeftLeg", "knee_l")], frames)

pub module

part lined_up

must only panic explicitly

import ./src/euler
import ./src/fit { Fit, Gimbal }
import ./src/limits
import ./src/line_up { LineUp }
import ./src/mapping { Mapping }
import ./src/name_map
import ./src/pin
import ./src/places as rounding
import ./src/skeleton
import ./src/stance

pub type Angles = euler.Angles
pub type Axis = euler.Axis
pub type Order = euler.Order
pub type InvalidRange = limits.InvalidRange
pub type Limits = limits.Limits
pub type Range = limits.Range
pub type Joint = skeleton.Joint
pub type Skeleton = skeleton.Skeleton
pub type SkeletonError = skeleton.SkeletonError
pub type NameMapError = name_map.NameMapError
pub type Side = stance.Side
pub type StanceError = stance.StanceError
pub type PinError = pin.PinError
pub type Places = rounding.Places
pub type InvalidPlaces = rounding.InvalidPlaces

// The most degrees that an angle or a limit may have, either way.
pub const max_angle = limits.max_angle

// Unless a hit is reported, a joint's rotation is within this many degrees of the exact one, before
// any rounding that was asked for.
pub const tolerance = 1e-4

// Each joint's rotation from its parent, with its rest rotation included, in the order of the
// skeleton's joints. Reports and errors count frames from 0.
pub type Frame = List<Angles>

pub data Clip { frames: List<Frame>, report: Report }

pub data Report {
  // One for each target joint, in the skeleton's order.
  joints: List<JointReport>,
  // The source joints that no target joint follows. Their motion is left out.
  unused_sources: List<Text>,
  // In order of frame, and then of joint.
  hits: List<LimitHit>,
}

pub data JointReport { name: Text, motion: Motion }

pub type Motion = follows(source: Text) | at_rest

// A target joint that was clamped in a frame. `wanted` spells the rotation that it would have had
// without limits, and `axes` says which of those angles were out of range.
pub data LimitHit { frame: Size, joint: Text, axes: List<Axis>, wanted: Angles }

pub type FrameError =
  | wrong_size(frame: Size, size: Size, expected: Size)
  | invalid_angle(frame: Size, joint: Text)

pub FrameError is Shown {
  fn text(self) -> Text {
    match self {
      :wrong_size(frame, size, expected) =>
        "frame {frame} has {size.with_noun("rotation", "rotations")}, and should have {expected}"
      :invalid_angle(frame, joint) =>
        "in frame {frame}, an angle of {joint} isn't a number within max_angle of 0"
    }
  }
}

// Retargets frames of the source skeleton to the target skeleton. Each pair in `names` is a source
// joint and then a target joint that follows it. The other target joints stay at rest.
// `places` rounds the mapped joints' angles, within their limits.
pub fn transfer(
  source: Skeleton,
  target: Skeleton,
  names: [(Text, Text)],
  frames: [Frame],
  places: Places? = none,
) -> Clip fails NameMapError | FrameError {
  // Valid input is never refused, and no joint is ever outside its limits, even by rounding.
  claim succeeds
    == (name_map.is_valid(source, target, names)
      and every frame in frames { is_frame_of(source, frame) })
  claim if succeeds {
    every pose in result.frames { keeps_to_limits(target, pose) }
  }

  // Rounding never changes the report, and moves only mapped joints, by less than a unit.
  claim if succeeds {
    unrounded = transfer_unrounded(source, target, names, frames)
    identical(result.report, unrounded.report)
      and are_rounded_frames(result.report.joints, places, unrounded.frames, result.frames)
  }

  var clip = transfer_unrounded(source, target, names, frames)
  if places is some(asked) {
    round_frames(target, clip.report.joints, asked, edit clip.frames)
  }

  clip
}

// This is all that `transfer` does if it isn't asked to round.
fn transfer_unrounded(
  source: Skeleton,
  target: Skeleton,
  names: [(Text, Text)],
  frames: [Frame],
) -> Clip fails NameMapError | FrameError {
  // Valid input is never refused, and gives a frame for each frame.
  claim succeeds
    == (name_map.is_valid(source, target, names)
      and every frame in frames { is_frame_of(source, frame) })
  claim if succeeds { result.frames.size == frames.size }

  // No joint is ever outside its limits.
  claim if succeeds {
    every pose in result.frames { keeps_to_limits(target, pose) }
  }

  // The report says what the name map gave each joint, and a joint with no source stays at rest.
  claim if succeeds {
    result.report.joints.size == target.joints().size and every to, joint in target.joints() {
      result.report.joints[to].name == joint.name and match result.report.joints[to].motion {
        :follows(name) => names.has((name, joint.name))
        :at_rest => (every pair in names { pair.1 != joint.name })
          and every pose in result.frames { identical(pose[to], joint.rest) }
      }
    }
  }

  // The unused sources are the source joints that the name map leaves out.
  claim if succeeds {
    every name: Text {
      result.report.unused_sources.has(name)
        == (source.position_of(name) is not none and every pair in names { pair.0 != name })
    }
  }

  // Every hit is on a mapped joint in one of the frames, and lists just the axes that it passed.
  claim if succeeds {
    every hit in result.report.hits {
      hit.frame < frames.size and is_real(target, hit) and any pair in names { pair.1 == hit.joint }
    }
  }

  // The hits are in order of frame and then of joint, so none is listed twice.
  claim if succeeds { are_in_order(target, result.report.hits) }

  // A mapped joint gets the angles that its own source asks for, or else there's a hit to say so.
  claim if succeeds {
    every number, frame in frames {
      every to, joint in target.joints() {
        every from, leader in source.joints() {
          if names.has((leader.name, joint.name)) {
            previous = if number == 0 { joint.rest } else { result.frames[number - 1][to] }
            wanted = wanted_angles(joint, Mapping(source, from, target, to), frame[from], previous)
            is_reported(result.report.hits, number, joint, wanted, result.frames[number][to])
          }
        }
      }
    }
  }

  // Between like joints, angles within the limits come back exactly.
  claim if succeeds {
    every number, frame in frames {
      every to, joint in target.joints() {
        every from, leader in source.joints() {
          if names.has((leader.name, joint.name))
              and Mapping(source, from, target, to).is_alike
              and joint.limits.allows(frame[from]) {
            identical(result.frames[number][to], frame[from])
          }
        }
      }
    }
  }

  // Between skeletons of the same joints, angles within the limits come back exactly, with no hit.
  claim if succeeds and identical(source.joints(), target.joints()) {
    every number, frame in frames {
      every at, joint in target.joints() {
        if names.has((joint.name, joint.name)) and joint.limits.allows(frame[at]) {
          identical(result.frames[number][at], frame[at])
            and every hit in result.report.hits { hit.frame != number or hit.joint != joint.name }
        }
      }
    }
  }

  // Angles that pass the limits only by floating-point error come back too, trimmed to the limits.
  claim if succeeds and identical(source.joints(), target.joints()) {
    every number, frame in frames {
      every at, joint in target.joints() {
        if names.has((joint.name, joint.name))
            and fit.passed_axes(joint.limits, frame[at]).is_empty() {
          is_reported(result.report.hits, number, joint, frame[at], result.frames[number][at])
        }
      }
    }
  }

  sources = name_map.resolve(source, target, names)
  mappings =
    List.filled_by(sources.size, to => sources[to].map(from => Mapping(source, from, target, to)))

  var output = List<Frame>(), hits = List<LimitHit>()
  rest_pose = target.rest_pose()
  for number, frame in frames {
    invariant output.size == number
    invariant every done in 0..number {
      is_frame_of(source, frames[done])
        and is_pose_for(target, mappings, frames[done], output[done])
    }

    invariant every hit in hits {
      hit.frame < number and is_real_and_mapped(target, mappings, hit)
    }

    invariant are_in_order(target, hits)
    invariant every done in 0..number {
      before = if done == 0 { rest_pose } else { output[done - 1] }
      are_reported(hits, done, target.joints(), mappings, frames[done], before, output[done])
    }

    check_frame(source, number, frame)
    previous = output.last() else rest_pose
    output.push(pose_frame(target, mappings, number, frame, previous, edit hits))
  }

  report = Report {
    joints: report_joints(source, target, sources),
    unused_sources: unused_sources(source, sources),
    hits,
  }

  Clip { frames: output, report }
}

// Returns a name map that pairs the joints that have the same name in both skeletons.
pub fn matching_names(source: Skeleton, target: Skeleton) -> List<(Text, Text)> {
  claim every pair: (Text, Text) {
    result.has(pair)
      == (pair.0 == pair.1
        and source.position_of(pair.0) is not none
        and target.position_of(pair.0) is not none)
  }

  shared_joints = target.joints().filter(joint => source.position_of(joint.name) is not none)
  shared_joints.map(joint => (joint.name, joint.name))
}

// Returns the target's pose for one source frame, and adds the limits that it hits to `hits`.
fn pose_frame(
  target: Skeleton,
  mappings: [Mapping?],
  number: Size,
  frame: Frame,
  previous: Frame,
  edit hits: List<LimitHit>,
) -> Frame {
  proved require mappings.size == previous.size == target.joints().size
  proved require every each in mappings {
    if each is some(mapping) { mapping.from < frame.size }
  }

  proved require every hit in hits { hit.frame < number }
  proved require are_in_order(target, hits)

  claim is_pose_for(target, mappings, frame, result)
  claim extends(hits, old hits)
  claim every hit in hits[(old hits).size..] {
    hit.frame == number and is_real_and_mapped(target, mappings, hit)
  }

  claim are_in_order(target, hits)
  claim are_reported(hits, number, target.joints(), mappings, frame, previous, result)

  var pose = target.rest_pose()
  for to, joint in target.joints() {
    invariant every done in 0..to {
      is_posed(target.joints()[done], mappings[done], frame, pose[done])
    }

    invariant extends(hits, old hits)
    invariant every hit in hits[(old hits).size..] {
      hit.frame == number and is_real_and_mapped(target, mappings, hit) and place(target, hit) < to
    }

    invariant are_in_order(target, hits)
    invariant are_reported(hits, number, target.joints()[..to], mappings, frame, previous, pose)

    mapping = mappings[to] else continue
    given = frame[mapping.from]
    gimbal = Gimbal { order: joint.order, rest: joint.rest, limits: joint.limits }
    Fit { angles, wanted } = if mapping.is_alike {
      gimbal.fit_written(given, previous[to])
    } else {
      gimbal.fit(mapping.rotation(given), previous[to])
    }

    pose[to] = angles
    axes = gimbal.hit_axes(wanted)
    if not axes.is_empty() {
      hits.push(LimitHit { frame: number, joint: joint.name, axes, wanted })
    }
  }

  pose
}

// This runs on a finished clip, so that no frame or joint is worked out from rounded angles.
fn round_frames(target: Skeleton, joints: [JointReport], places: Places, edit frames: List<Frame>) {
  proved require joints.size == target.joints().size
  proved require every pose in frames { keeps_to_limits(target, pose) }

  claim every pose in frames { keeps_to_limits(target, pose) }
  claim are_rounded_frames(joints, places, old frames, frames)

  for edit pose in frames { round_pose(target, joints, places, edit pose) }
}

fn round_pose(target: Skeleton, joints: [JointReport], places: Places, edit pose: Frame) {
  proved require joints.size == target.joints().size and keeps_to_limits(target, pose)

  claim keeps_to_limits(target, pose) and is_rounded_pose(joints, places, old pose, pose)

  for to, joint in target.joints() {
    if joints[to].motion is :follows(_) {
      pose[to] = rounding.round_angles(pose[to], joint.limits, places)
    }
  }
}

fn check_frame(source: Skeleton, number: Size, frame: Frame) fails FrameError {
  claim succeeds == is_frame_of(source, frame)

  joints = source.joints()
  if frame.size != joints.size { fail :wrong_size(number, frame.size, joints.size) }
  if frame.find_where(angles => not limits.are_angles(angles)) is some(at) {
    fail :invalid_angle(number, joints[at].name)
  }
}

fn report_joints(source: Skeleton, target: Skeleton, sources: [Size?]) -> List<JointReport> {
  proved require sources.size == target.joints().size
  proved require every each in sources {
    if each is some(from) { from < source.joints().size }
  }

  List.filled_by(sources.size, to => JointReport {
    name: target.joints()[to].name,
    motion: if sources[to] is some(from) { :follows(source.joints()[from].name) } else { :at_rest },
  })
}

fn unused_sources(source: Skeleton, sources: [Size?]) -> List<Text> {
  claim every name: Text {
    result.has(name) == (source.position_of(name) is some(from) and not sources.has(from))
  }

  used = Set.of(sources.filter_map(from => from))
  var unused = List<Text>()
  for from, joint in source.joints() {
    invariant every name: Text {
      unused.has(name) == (source.position_of(name) is some(at) and at < from and not used.has(at))
    }

    if not used.has(from) { unused.push(joint.name) }
  }

  unused
}

// The claims above are written in these terms.

spec fn is_frame_of(source: Skeleton, frame: [Angles]) -> Bool {
  frame.size == source.joints().size and every angles in frame { limits.are_angles(angles) }
}

spec fn keeps_to_limits(target: Skeleton, pose: [Angles]) -> Bool {
  pose.size == target.joints().size
    and every at, joint in target.joints() { joint.limits.allows(pose[at]) }
}

// Without `places`, the frames are just as they were.
spec fn are_rounded_frames(
  joints: [JointReport],
  maybe_places: Places?,
  before: [Frame],
  after: [Frame],
) -> Bool {
  places = maybe_places else return identical(after, before)
  after.size == before.size
    and every number, pose in after { is_rounded_pose(joints, places, before[number], pose) }
}

spec fn is_rounded_pose(
  joints: [JointReport],
  places: Places,
  before: [Angles],
  after: [Angles],
) -> Bool {
  after.size == before.size == joints.size and every to, joint in joints {
    match joint.motion {
      :follows(_) => rounding.are_rounded(before[to], after[to], places)
      :at_rest => identical(after[to], before[to])
    }
  }
}

spec fn is_pose_for(
  target: Skeleton,
  mappings: [Mapping?],
  frame: [Angles],
  pose: [Angles],
) -> Bool {
  pose.size == mappings.size == target.joints().size
    and every at, joint in target.joints() { is_posed(joint, mappings[at], frame, pose[at]) }
}

spec fn is_posed(joint: Joint, maybe_mapping: Mapping?, frame: [Angles], angles: Angles) -> Bool {
  mapping = maybe_mapping else return identical(angles, joint.rest)
  given = frame.get(mapping.from) else return false
  joint.limits.allows(angles)
    and if mapping.is_alike and joint.limits.allows(given) { identical(angles, given) }
}

// What a joint's angles would be if they weren't clamped. This arithmetic is only tested.
spec fn wanted_angles(joint: Joint, mapping: Mapping, given: Angles, previous: Angles) -> Angles {
  gimbal = Gimbal { order: joint.order, rest: joint.rest, limits: joint.limits }
  if mapping.is_alike { return gimbal.fit_written(given, previous).wanted }
  gimbal.fit(mapping.rotation(given), previous).wanted
}

// If the wanted angles pass a limit by more than floating-point error, a hit holds them. Otherwise
// the joint has no hit in this frame, and it has those angles, trimmed to its limits.
spec fn is_reported(
  hits: [LimitHit],
  number: Int,
  joint: Joint,
  wanted: Angles,
  angles: Angles,
) -> Bool {
  if fit.passed_axes(joint.limits, wanted).is_empty() {
    fit.is_trimmed(joint.limits, wanted, angles)
      and every hit in hits { hit.frame != number or hit.joint != joint.name }
  } else {
    any hit in hits {
      hit.frame == number and hit.joint == joint.name and identical(hit.wanted, wanted)
    }
  }
}

// `is_reported` holds for each of these joints that's mapped, in one frame.
spec fn are_reported(
  hits: [LimitHit],
  number: Int,
  joints: [Joint],
  mappings: [Mapping?],
  frame: [Angles],
  previous: [Angles],
  pose: [Angles],
) -> Bool {
  joints.size <= pose.size
    and pose.size == mappings.size == previous.size
    and every at, joint in joints {
      if mappings[at] is some(mapping) {
        mapping.from < frame.size
          and is_reported(
            hits,
            number,
            joint,
            wanted_angles(joint, mapping, frame[mapping.from], previous[at]),
            pose[at],
          )
      }
    }
}

// The hit names a target joint, and the one or more axes on which it wanted to pass its limits.
spec fn is_real(target: Skeleton, hit: LimitHit) -> Bool {
  at = target.position_of(hit.joint) else return false
  not hit.axes.is_empty() and hit.axes == fit.passed_axes(target.joints()[at].limits, hit.wanted)
}

spec fn is_real_and_mapped(target: Skeleton, mappings: [Mapping?], hit: LimitHit) -> Bool {
  at = target.position_of(hit.joint) else return false
  is_real(target, hit) and at < mappings.size and mappings[at] is not none
}

spec fn extends(hits: [LimitHit], earlier: [LimitHit]) -> Bool {
  earlier.size <= hits.size and every at, hit in earlier { identical(hits[at], hit) }
}

spec fn place(target: Skeleton, hit: LimitHit) -> Int { target.position_of(hit.joint) else -1 }

spec fn are_in_order(target: Skeleton, hits: [LimitHit]) -> Bool {
  every at in 1..hits.size {
    hits[at - 1].frame < hits[at].frame
      or (hits[at - 1].frame == hits[at].frame
        and place(target, hits[at - 1]) < place(target, hits[at]))
  }
}
