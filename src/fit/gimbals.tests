// Joints for the tests of fit.stet and its parts, both fixed and random.
import random { Rng }
import ../euler { Angles, Axis, Order }
import ../fit { Fit, Gimbal }
import ../limits { Limits, Range }
import ../skeleton { Joint }
import ../spelling_model { limit_count }

pub const rest = Angles {}

pub fn gimbal(order: Order, take limits: Limits) -> Gimbal { Gimbal { order, rest, limits } }

// Fits the rotation that these angles spell, as for a joint that isn't copied.
pub fn convert(joint: Gimbal, angles: Angles, previous: Angles = rest) -> Fit {
  joint.fit(euler.to_rotation(angles, joint.order), previous)
}

// The spelling model takes a Joint, so that it needs nothing from fit.stet.
pub fn as_joint(joint: Gimbal) -> Joint {
  Joint { name: "joint", order: joint.order, rest: joint.rest, limits: joint.limits }
}

// Bends about its middle axis, with a little play in the other two.
pub fn knee() -> Gimbal {
  gimbal(:zxy, Limits { x: Range(0.0, 150.0), y: Range(-30.0, 30.0), z: Range(-5.0, 5.0) })
}

// Its outer axes are limited to 10 and to 30 degrees either way, in whichever order.
pub fn shoulder(order: Order) -> Gimbal {
  reach = order.angles(10.0, 120.0, 30.0)
  (x, y, z) = (Range(-reach.x, reach.x), Range(-reach.y, reach.y), Range(-reach.z, reach.z))
  gimbal(order, Limits { x, y, z })
}

pub fn limit_on(axis: Axis, range: Range) -> Limits {
  match axis {
    :x => Limits { x: range }
    :y => Limits { y: range }
    :z => Limits { z: range }
  }
}

pub type Width = Int where 0 <= it <= 170

// An angle, in a range that reaches `below` under it and `above` over it.
pub data Placed { angle: i16, below: Width, above: Width }

pub fn Placed.range(self) -> Range { Range(F64(Int(@angle) - @below), F64(Int(@angle) + @above)) }

// Half of these are multiples of 30 degrees, so that ties, lock and the ends of ranges come up.
pub fn any_angle(edit rng: Rng) -> F64 {
  if rng.below(2) == 0 { 30.0 * F64(rng.below(17) - 8) } else { 480.0 * rng.float() - 240.0 }
}

pub fn any_angles(edit rng: Rng) -> Angles {
  Angles { x: any_angle(edit rng), y: any_angle(edit rng), z: any_angle(edit rng) }
}

pub fn any_range(edit rng: Rng) -> Range? {
  low = any_angle(edit rng)
  match rng.below(8) {
    0 | 1 => none
    2 => Range(low.round(), low.round() + [0.0, 359.0, 360.0 - 1e-9, 360.0, 500.0][rng.below(5)])
    3 => Range(90.0 - low.abs() / 2.0, 90.0 + low.abs() / 2.0)  // Its two spellings tie.
    else => Range(low, low + any_angle(edit rng).abs())
  }
}

pub fn any_gimbal(edit rng: Rng) -> Gimbal {
  limits = Limits { x: any_range(edit rng), y: any_range(edit rng), z: any_range(edit rng) }
  Gimbal { order: Order.all[rng.below(6)], rest: any_angles(edit rng), limits }
}

// Returns a joint that has a limit on this many axes.
pub fn any_gimbal_with(edit rng: Rng, count: Int) -> Gimbal {
  loop {
    joint = any_gimbal(edit rng)
    if limit_count(joint.limits) == count { return joint }
  }
}

// Returns any angle in the range, but hardly ever a round one.
fn any_angle_in(edit rng: Rng, limit: Range?) -> F64 {
  range = limit else Range(-240.0, 240.0)
  range.clamp(range.low + (range.high - range.low) * rng.float())
}

pub fn any_pose_in(edit rng: Rng, limits: Limits) -> Angles {
  Angles {
    x: any_angle_in(edit rng, limits.x),
    y: any_angle_in(edit rng, limits.y),
    z: any_angle_in(edit rng, limits.z),
  }
}

// Half of these are just outside the limits or beside gimbal lock, where small errors show.
pub fn any_request(edit rng: Rng, joint: Gimbal) -> Angles {
  pose = any_angles(edit rng)
  nudge = (rng.float() - 0.5) * 0.1.powi(rng.below(8) - 1)
  match rng.below(4) {
    0 => {
      Angles { x, y, z } = joint.limits.clamp(pose)
      Angles { x: x + nudge, y: y - nudge, z: z + nudge }
    }
    1 => {
      middle = 180.0 * F64(rng.below(2)) - 90.0 + nudge
      joint.order.angles(pose.about(joint.order.first), middle, pose.about(joint.order.last))
    }
    else => pose
  }
}
