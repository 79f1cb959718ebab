// Writes a rotation as Euler angles that keep to a joint's limits.
//
// One rotation has many spellings in the same order. Any angle can gain a full turn, and (a, b, c)
// is also (a + 180, 180 - b, c + 180). Clamping the wrong spelling would wreck a pose that the
// joint can reach, such as a knee bent past 90 degrees on its middle axis, so one is chosen first.

must not panic

import ./euler { Angles, Axis, Order, Rotation }
import ./limits { Limits, Range }

// An angle that passes a limit by no more than this many degrees has only been rounded. It's still
// clamped, but that isn't a hit.
const rounding = 1e-5

// What the angles of one joint are measured by.
pub data Gimbal { order: Order, rest: Angles, limits: Limits }

// `wanted` spells the rotation that was asked for, and `angles` is what the limits left of it.
pub data Fit { angles: Angles, wanted: Angles }

// Among spellings that suit the limits equally well, this takes the nearest to `previous`, so that
// curves don't jump between frames.
pub fn Gimbal.fit(self, rotation: Rotation, previous: Angles) -> Fit {
  claim @limits.allows(result.angles)

  plain = euler.from_rotation(rotation, @order)
  wanted = @choose(@wind(plain, previous), @wind(@flip(plain), previous), previous)
  Fit { angles: @limits.clamp(wanted), wanted }
}

// Returns the axes on which these angles hit a limit.
pub fn Gimbal.hit_axes(self, wanted: Angles) -> List<Axis> {
  Axis.all.filter(axis => overshoot(@limits.about(axis), wanted.about(axis)) > 0.0)
}

// Returns the other spelling of the same rotation.
fn Gimbal.flip(self, angles: Angles) -> Angles {
  @order.angles(
    angles.about(@order.first) + 180.0,
    180.0 - angles.about(@order.middle),
    angles.about(@order.last) + 180.0,
  )
}

fn Gimbal.choose(self, a: Angles, b: Angles, previous: Angles) -> Angles {
  if @evades_limit(a) { return b }
  if @evades_limit(b) { return a }
  if @cost(b, previous) < @cost(a, previous) { b } else { a }
}

// A joint with a limit on just one axis could get around it by turning the other two over, and a
// knee would then bend backward with no hit. This is true of such a spelling.
fn Gimbal.evades_limit(self, angles: Angles) -> Bool {
  free = Axis.all.filter(axis => is_free(@limits.about(axis)))
  free.size == 2 and free.all(axis => is_turned_over(angles.about(axis), @rest.about(axis)))
}

// Compares by how far the angles pass their limits, and then by how far they've moved.
fn Gimbal.cost(self, angles: Angles, previous: Angles) -> (F64, F64) {
  var outside = 0.0, moved = 0.0
  for axis in Axis.all {
    outside += overshoot(@limits.about(axis), angles.about(axis))
    moved += (angles.about(axis) - previous.about(axis)).abs()
  }

  (outside, moved)
}

fn Gimbal.wind(self, angles: Angles, previous: Angles) -> Angles {
  Angles {
    x: wind_angle(@limits.x, angles.x, previous.x),
    y: wind_angle(@limits.y, angles.y, previous.y),
    z: wind_angle(@limits.z, angles.z, previous.z),
  }
}

// Adds the whole turns that bring an angle nearest to its range, and then nearest to `previous`.
fn wind_angle(limit: Range?, angle: F64, previous: F64) -> F64 {
  goal = limits.clamp_to(limit, previous)
  near = nearest_turn(angle, goal)
  other = if near > goal { near - 360.0 } else { near + 360.0 }
  if overshoot(limit, other) < overshoot(limit, near) { other } else { near }
}

fn nearest_turn(angle: F64, goal: F64) -> F64 { angle + 360.0 * ((goal - angle) / 360.0).round() }

// Returns how far an angle is outside its range, or 0 if that's only rounding.
fn overshoot(limit: Range?, angle: F64) -> F64 {
  degrees = (angle - limits.clamp_to(limit, angle)).abs()
  if degrees > rounding { degrees } else { 0.0 }
}

// A range of a full turn rules nothing out.
fn is_free(limit: Range?) -> Bool {
  range = limit else return true
  range.high - range.low >= 360.0
}

fn is_turned_over(angle: F64, rest: F64) -> Bool {
  (nearest_turn(angle, rest) - rest).abs() > 90.0 + rounding
}
