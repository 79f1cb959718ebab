// Moves a motion clip from one skeleton to another, whose joints may have other names, rest
// rotations, Euler orders and limits. All angles are in degrees.

pub module

must not panic

import ./src/euler

pub type Angles = euler.Angles
pub type Axis = euler.Axis
pub type Order = euler.Order
