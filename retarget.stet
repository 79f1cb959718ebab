// Moves a motion clip from one skeleton to another, whose joints may have other names, rest
// rotations, Euler orders and limits. All angles are in degrees.

pub module

must only panic explicitly

import ./src/euler
import ./src/limits
import ./src/skeleton

pub type Angles = euler.Angles
pub type Axis = euler.Axis
pub type Order = euler.Order
pub type InvalidRange = limits.InvalidRange
pub type Limits = limits.Limits
pub type Range = limits.Range
pub type Joint = skeleton.Joint
pub type Skeleton = skeleton.Skeleton
pub type SkeletonError = skeleton.SkeletonError

// The most degrees that an angle or a limit may have, either way.
pub const max_angle = limits.max_angle
