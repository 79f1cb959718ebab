// Writes a rotation as Euler angles that keep to a joint's limits, in two steps.
//
// 1. It chooses the angles that spell the rotation, which are what the joint wants. That's in
//    spelling.stet, with gimbal_lock.stet for where the outer axes line up.
// 2. It clamps them. A joint with a hit takes the nearest pose (nearest.stet), unless it has a
//    limit on just one axis (one_limit.stet).
//
// Both steps add whole turns to angles, by winding.stet.

part fit/spelling, fit/gimbal_lock, fit/nearest, fit/one_limit, fit/winding

must only panic explicitly

import ./euler { Angles, Axis, Order, Rotation, degrees_apart, float_error, nearest_turn }
import ./limits { Limits, Range }
import ./skeleton { Joint }

// A range that's at least this wide counts as a full turn. The 1e-9 lets in one that's written as
// just `float_error` short, such as 152.3 to 512.29999, whose F64s are a hair closer than that.
const full_turn = 360.0 - float_error - 1e-9

// What the angles of one joint are measured by.
pub data Gimbal { order: Order, rest: Angles, limits: Limits }

pub fn Gimbal.of(joint: Joint) -> Gimbal {
  Gimbal { order: joint.order, rest: joint.rest, limits: joint.limits }
}

// `wanted` spells the rotation that was asked for, and `angles` is what the limits left of it.
pub data Fit { angles: Angles, wanted: Angles }

// Among spellings that suit the limits equally well, this takes the nearest to `previous`, so that
// curves don't jump between frames.
pub fn Gimbal.fit(self, rotation: Rotation, previous: Angles) -> Fit {
  claim is_fitted(@limits, result)

  plain = euler.from_rotation(rotation, @order)
  wanted = @spell(plain, previous)
  angles = if not @has_hit(wanted) {
    @limits.clamp(wanted)
  } else if @has_several_limits() {
    // Beside gimbal lock, `wanted` shifts a little with `previous`, which could flip a held pose.
    @nearest_pose(plain, previous, anchor: previous)
  } else {
    @clamp_one_limit(wanted, anchor: previous)
  }

  Fit { angles, wanted }
}

// Fits angles that are already written for this joint. The animator's own numbers are kept, unless
// another spelling suits the limits better, so that curves don't jump as a limit is reached.
pub fn Gimbal.fit_written(self, given: Angles, previous: Angles) -> Fit {
  claim is_fitted(@limits, result)
  claim if passed_axes(@limits, given).is_empty() { identical(result.wanted, given) }

  if not @has_hit(given) { return Fit { angles: @limits.clamp(given), wanted: given } }

  wanted = @respell(given, previous)
  angles = if not @has_hit(wanted) {
    @limits.clamp(wanted)
  } else if @has_several_limits() {
    @nearest_pose(given, previous, anchor: written_anchor(wanted, previous))
  } else {
    @clamp_one_limit(wanted, anchor: wanted)
  }

  Fit { angles, wanted }
}

fn Gimbal.has_several_limits(self) -> Bool { @free_axes().size < 2 }

fn Gimbal.free_axes(self) -> List<Axis> { Axis.all.filter(axis => is_free(@limits.about(axis))) }

pub fn Gimbal.has_hit(self, wanted: Angles) -> Bool {
  claim result == not passed_axes(@limits, wanted).is_empty()

  Axis.all.any(axis => overshoot(@limits.about(axis), wanted.about(axis)) > 0.0)
}

// Returns the axes on which these angles hit a limit.
pub fn Gimbal.hit_axes(self, wanted: Angles) -> List<Axis> {
  claim result == passed_axes(@limits, wanted)

  Axis.all.filter(axis => overshoot(@limits.about(axis), wanted.about(axis)) > 0.0)
}

// Returns how far an angle is outside its range, or 0 if that's only floating-point error.
fn overshoot(limit: Range?, angle: F64) -> F64 {
  claim (result > 0.0) == is_past(limit, angle)

  range = limit else return 0.0
  (under, over) = (range.low - angle, angle - range.high)
  if under > float_error { under } else if over > float_error { over } else { 0.0 }
}

// A range of a full turn rules nothing out.
fn is_free(limit: Range?) -> Bool {
  range = limit else return true
  range.high - range.low >= full_turn
}

// The claims above, and the transfers', are written in these terms.

// The angles are within the limits, and are the wanted ones unless those pass a limit.
pub spec fn is_fitted(bounds: Limits, fitted: Fit) -> Bool {
  bounds.allows(fitted.angles)
    and if passed_axes(bounds, fitted.wanted).is_empty() {
      is_trimmed(bounds, fitted.wanted, fitted.angles)
    }
}

// The axes on which an angle is more than 0.00001 degrees outside its range, in order.
pub spec fn passed_axes(bounds: Limits, angles: Angles) -> [Axis] {
  claim if bounds.allows(angles) { result.is_empty() }

  (if is_past(bounds.x, angles.x) { [Axis.x] } else { [] })
    + (if is_past(bounds.y, angles.y) { [Axis.y] } else { [] })
    + (if is_past(bounds.z, angles.z) { [Axis.z] } else { [] })
}

spec fn is_past(limit: Range?, angle: F64) -> Bool {
  limit is some(range) and (range.low - angle > 1e-5 or angle - range.high > 1e-5)
}

// Each angle is the one that was wanted, or else the end of its range that that one passed.
pub spec fn is_trimmed(bounds: Limits, wanted: Angles, angles: Angles) -> Bool {
  limits.is_clamped(bounds.x, wanted.x, angles.x)
    and limits.is_clamped(bounds.y, wanted.y, angles.y)
    and limits.is_clamped(bounds.z, wanted.z, angles.z)
}
