// Moves a motion clip from one skeleton to another, whose joints may have other names, rest
// rotations, Euler orders and limits. All angles are in degrees.
//
//     clip = retarget.transfer(actor, robot, [("LeftLeg", "knee_l")], frames)

pub module

must only panic explicitly

import ./src/euler
import ./src/fit { Fit, Gimbal }
import ./src/limits
import ./src/mapping { Mapping }
import ./src/name_map
import ./src/skeleton

pub type Angles = euler.Angles
pub type Axis = euler.Axis
pub type Order = euler.Order
pub type InvalidRange = limits.InvalidRange
pub type Limits = limits.Limits
pub type Range = limits.Range
pub type Joint = skeleton.Joint
pub type Skeleton = skeleton.Skeleton
pub type SkeletonError = skeleton.SkeletonError
pub type NameMapError = name_map.NameMapError

// The most degrees that an angle or a limit may have, either way.
pub const max_angle = limits.max_angle

// Unless a hit is reported, a joint's rotation is within this many degrees of the exact one.
pub const tolerance = 1e-4

// Each joint's rotation from its parent, with its rest rotation included, in the order of the
// skeleton's joints. Reports and errors count frames from 0.
pub type Frame = List<Angles>

pub data Clip { frames: List<Frame>, report: Report }

pub data Report {
  // One for each target joint, in the skeleton's order.
  joints: List<JointReport>,
  // The source joints that no target joint follows. Their motion is left out.
  unused_sources: List<Text>,
  // In order of frame, and then of joint.
  hits: List<LimitHit>,
}

pub data JointReport { name: Text, motion: Motion }

pub type Motion = follows(source: Text) | at_rest

// A target joint that was clamped in a frame. `wanted` is what its angles would have been without
// limits, and `axes` says which of those were out of range.
pub data LimitHit { frame: Size, joint: Text, axes: List<Axis>, wanted: Angles }

pub type FrameError =
  | wrong_size(frame: Size, size: Size, expected: Size)
  | invalid_angle(frame: Size, joint: Text)

pub FrameError is Shown {
  fn text(self) -> Text {
    match self {
      :wrong_size(frame, size, expected) =>
        "frame {frame} has {size.with_noun("rotation", "rotations")}, and should have {expected}"
      :invalid_angle(frame, joint) =>
        "in frame {frame}, an angle of {joint} isn't a number within max_angle of 0"
    }
  }
}

// Retargets frames of the source skeleton to the target skeleton. Each pair in `names` is a source
// joint and then a target joint that follows it. The other target joints stay at rest.
pub fn transfer(source: Skeleton, target: Skeleton, names: [(Text, Text)], frames: [Frame]) -> Clip
    fails NameMapError | FrameError {
  sources = name_map.resolve(source, target, names)
  mappings =
    List.filled_by(sources.size, to => sources[to].map(from => Mapping(source, from, target, to)))

  var output = List<Frame>(), hits = List<LimitHit>(), pose = target.rest_pose()
  for number, frame in frames {
    check_frame(source, number, frame)
    for to, joint in target.joints() {
      mapping = mappings[to] else continue
      given = frame[mapping.from]
      if mapping.is_direct and joint.limits.allows(given) {
        // Nothing has to change, so the animator's own numbers are kept.
        pose[to] = given
        continue
      }

      gimbal = Gimbal { order: joint.order, rest: joint.rest, limits: joint.limits }
      Fit { angles, wanted } = gimbal.fit(mapping.rotation(given), pose[to])
      pose[to] = angles
      axes = gimbal.hit_axes(wanted)
      if not axes.is_empty() {
        hits.push(LimitHit { frame: number, joint: joint.name, axes, wanted })
      }
    }

    output.push(pose)
  }

  report = Report {
    joints: report_joints(source, target, sources),
    unused_sources: unused_sources(source, sources),
    hits,
  }

  Clip { frames: output, report }
}

// Returns a name map that pairs the joints that have the same name in both skeletons.
pub fn matching_names(source: Skeleton, target: Skeleton) -> List<(Text, Text)> {
  shared_joints = target.joints().filter(joint => source.position_of(joint.name) is not none)
  shared_joints.map(joint => (joint.name, joint.name))
}

fn check_frame(source: Skeleton, number: Size, frame: Frame) fails FrameError {
  joints = source.joints()
  if frame.size != joints.size { fail :wrong_size(number, frame.size, joints.size) }
  if frame.find_where(angles => not limits.are_angles(angles)) is some(at) {
    fail :invalid_angle(number, joints[at].name)
  }
}

fn report_joints(source: Skeleton, target: Skeleton, sources: [Size?]) -> List<JointReport> {
  proved require sources.size == target.joints().size
  proved require every each in sources {
    if each is some(from) { from < source.joints().size }
  }

  List.filled_by(sources.size, to => JointReport {
    name: target.joints()[to].name,
    motion: if sources[to] is some(from) { :follows(source.joints()[from].name) } else { :at_rest },
  })
}

fn unused_sources(source: Skeleton, sources: [Size?]) -> List<Text> {
  used = Set.of(sources.filter_map(from => from))
  var unused = List<Text>()
  for from, joint in source.joints() {
    if not used.has(from) { unused.push(joint.name) }
  }

  unused
}
