// Moves a motion clip from one skeleton to another, whose joints may have other names, rest
// rotations, Euler orders and limits. All angles are in degrees.
//
//     clip = retarget.transfer(actor, robot, [("LeftLeg", "knee_l")], frames)

pub module

// This file has the public types. The two transfers are in plain.stet and lined_up.stet, and what
// they share is in the other two parts.
part plain, lined_up, src/clip, src/report

must only panic explicitly

import ./src/euler
import ./src/fit { Fit, Gimbal }
import ./src/limits
import ./src/line_up { LineUp }
import ./src/mapping { Mapping }
import ./src/name_map
import ./src/pin
import ./src/places as rounding
import ./src/skeleton { keeps_to_limits }
import ./src/stance

pub type Angles = euler.Angles
pub type Axis = euler.Axis
pub type Order = euler.Order
pub type InvalidRange = limits.InvalidRange
pub type Limits = limits.Limits
pub type Range = limits.Range
pub type Joint = skeleton.Joint
pub type Skeleton = skeleton.Skeleton
pub type SkeletonError = skeleton.SkeletonError
pub type NameMapError = name_map.NameMapError
pub type Side = stance.Side
pub type StanceError = stance.StanceError
pub type PinError = pin.PinError
pub type Places = rounding.Places
pub type InvalidPlaces = rounding.InvalidPlaces

// The most degrees that an angle or a limit may have, either way.
pub const max_angle = limits.max_angle

// Unless a hit is reported, a joint's rotation is within this many degrees of the exact one, before
// any rounding that was asked for.
pub const tolerance = 1e-4

// Each joint's rotation from its parent, with its rest rotation included, in the order of the
// skeleton's joints. Reports and errors count frames from 0.
pub type Frame = List<Angles>

// Joint names with their angles, written as in a frame. Joints that it doesn't name stand at rest.
pub type Stance = List<(Text, Angles)>

pub data Clip { frames: List<Frame>, report: Report }

pub data Report {
  // One for each target joint, in the skeleton's order.
  joints: List<JointReport>,
  // The source joints that no target joint follows. Their motion is left out.
  unused_sources: List<Text>,
  // In order of frame, and then of joint.
  hits: List<LimitHit>,
}

pub data LinedUpClip { frames: List<Frame>, report: LinedUpReport }

pub data LinedUpReport {
  // One for each target joint, in the skeleton's order.
  joints: List<JointReport>,
  // The unmapped source joints that have a mapped joint somewhere below, in the skeleton's order.
  // Their motion is carried to it.
  carried_sources: List<Text>,
  // The other unmapped source joints. Their motion is left out.
  unused_sources: List<Text>,
  // In order of frame, and then of joint.
  hits: List<LimitHit>,
}

pub data JointReport { name: Text, motion: Motion }

pub type Motion = follows(source: Text) | at_rest

// A target joint that was clamped in a frame. `wanted` spells the rotation that it would have had
// without limits, and `axes` says which of those angles were out of range.
pub data LimitHit { frame: Size, joint: Text, axes: List<Axis>, wanted: Angles }

pub type FrameError =
  | wrong_size(frame: Size, size: Size, expected: Size)
  | invalid_angle(frame: Size, joint: Text)

pub FrameError is Shown {
  fn text(self) -> Text {
    match self {
      :wrong_size(frame, size, expected) =>
        "frame {frame} has {size.with_noun("rotation", "rotations")}, and should have {expected}"
      :invalid_angle(frame, joint) =>
        "in frame {frame}, an angle of {joint} isn't a number within max_angle of 0"
    }
  }
}

// Returns a name map that pairs the joints that have the same name in both skeletons.
pub fn matching_names(source: Skeleton, target: Skeleton) -> List<(Text, Text)> {
  claim every pair: (Text, Text) {
    result.has(pair)
      == (pair.0 == pair.1
        and source.position_of(pair.0) is not none
        and target.position_of(pair.0) is not none)
  }

  shared_joints = target.joints().filter(joint => source.position_of(joint.name) is not none)
  shared_joints.map(joint => (joint.name, joint.name))
}
