// Joint limits, and clamping to them.

must not panic

import ./euler { Angles, Axis }

// The most degrees that an angle or a limit may have, either way. Much beyond this, an F64 is too
// coarse to keep a rotation within the package's tolerance.
pub const max_angle = 1e9

// False for a NaN.
pub fn is_angle(degrees: F64) -> Bool { -max_angle <= degrees <= max_angle }

pub fn are_angles(angles: Angles) -> Bool {
  claim result == every axis: Axis { -1e9 <= angles.about(axis) <= 1e9 }

  is_angle(angles.x) and is_angle(angles.y) and is_angle(angles.z)
}

// The degrees that a joint may turn about one axis, including both ends. It may reach past 180, as
// in 150 to 210.
pub type Range { pub readonly low: F64, pub readonly high: F64 }
  claim -max_angle <= @low <= @high <= max_angle

pub data InvalidRange { low: F64, high: F64 }

pub InvalidRange is Shown {
  fn text(self) -> Text {
    "{@low} to {@high} isn't a range: it has to run from low to high, within max_angle of 0"
  }
}

pub fn Range.new(low: F64, high: F64) -> Range fails InvalidRange {
  claim succeeds == (-1e9 <= low <= high <= 1e9)
  claim if succeeds { result.low == low and result.high == high }

  if not (is_angle(low) and is_angle(high) and low <= high) { fail InvalidRange { low, high } }
  Range { low, high }
}

pub fn Range.has(self, angle: F64) -> Bool { @low <= angle <= @high }

// Returns the nearest number in the range. The result is inside even for a NaN, which gives `low`.
pub fn Range.clamp(self, angle: F64) -> F64 {
  claim @low <= result <= @high
  claim if @low <= angle <= @high { result == angle }
  claim if angle < @low { result == @low }
  claim if angle > @high { result == @high }

  if @has(angle) { angle } else if angle > @high { @high } else { @low }
}

// Limits on a joint's angles, as they're written in its own order with its rest rotation included.
// An axis with no range turns freely.
pub data Limits { x: Range? = none, y: Range? = none, z: Range? = none }

pub fn Limits.about(self, axis: Axis) -> Range? {
  match axis {
    :x => @x
    :y => @y
    :z => @z
  }
}

pub fn Limits.allows(self, angles: Angles) -> Bool {
  claim result
    == ((if @x is some(range) { range.low <= angles.x <= range.high })
      and (if @y is some(range) { range.low <= angles.y <= range.high })
      and (if @z is some(range) { range.low <= angles.z <= range.high }))

  Axis.all.all(axis => @about(axis)?.has(angles.about(axis)) else true)
}

// Clamps each angle to its own range.
pub fn Limits.clamp(self, angles: Angles) -> Angles {
  claim @allows(result)
  claim is_clamped(@x, angles.x, result.x)
    and is_clamped(@y, angles.y, result.y)
    and is_clamped(@z, angles.z, result.z)

  Angles { x: clamp_to(@x, angles.x), y: clamp_to(@y, angles.y), z: clamp_to(@z, angles.z) }
}

internal fn clamp_to(limit: Range?, angle: F64) -> F64 { limit?.clamp(angle) else angle }

// An angle that's free or in range is left alone, and any other goes to the end that it passed.
pub spec fn is_clamped(limit: Range?, before: F64, after: F64) -> Bool {
  range = limit else return identical(after, before)
  (if range.low <= before <= range.high { identical(after, before) })
    and (if before < range.low { after == range.low })
    and (if before > range.high { after == range.high })
}
