// Adds whole turns to angles, which leaves their rotation as it is.
//
// They're wound toward an anchor. That's the frame before for a converted joint, so that its curves
// don't jump, and mostly the written angles for a copied one. Which function to use depends on
// what the angles are:
// - `wind` is for a spelling, which may have to stay outside the limits.
// - `wind_and_clamp` is for a pose that has to end up within them.
// - `wind_if_nearer` is for an angle that's been clamped already.

part of fit

// A copied angle that clamping moves by up to this many degrees keeps the turns it was written
// with.
const max_shift = 135.0

fn Gimbal.wind(self, angles: Angles, anchor: Angles) -> Angles {
  Angles {
    x: wind_angle(@limits.x, angles.x, anchor.x),
    y: wind_angle(@limits.y, angles.y, anchor.y),
    z: wind_angle(@limits.z, angles.z, anchor.z),
  }
}

// Adds the whole turns that bring an angle nearest to its range, and then nearest to `anchor`.
fn wind_angle(limit: Range?, angle: F64, anchor: F64) -> F64 {
  goal = limits.clamp_to(limit, anchor)
  near = nearest_turn(angle, goal)
  other = if near > goal { near - 360.0 } else { near + 360.0 }
  is_better = angle_cost(limit, other, anchor).is_below(angle_cost(limit, near, anchor))
  if is_better { other } else { near }
}

fn Gimbal.wind_and_clamp(self, angles: Angles, anchor: Angles) -> Angles {
  Angles {
    x: wind_and_clamp_angle(@limits.x, angles.x, anchor.x),
    y: wind_and_clamp_angle(@limits.y, angles.y, anchor.y),
    z: wind_and_clamp_angle(@limits.z, angles.z, anchor.z),
  }
}

// An angle that has no room for a whole turn isn't wound, which could nudge it off its range's end.
fn wind_and_clamp_angle(limit: Range?, angle: F64, anchor: F64) -> F64 {
  if limit is some(range) and range.has(angle) and not is_free(limit) { return angle }
  limits.clamp_to(limit, wind_angle(limit, angle, anchor))
}

// On a tie the angle stays as it is, so that it doesn't part from the wanted angle for nothing.
fn wind_if_nearer(limit: Range?, angle: F64, anchor: F64) -> F64 {
  wound = wind_and_clamp_angle(limit, angle, anchor)
  if (wound - anchor).abs() < (angle - anchor).abs() - float_error { wound } else { angle }
}

// Returns what a copied joint's clamped angles are wound toward. It leans from the written angles
// to `previous`, so that an axis that's moved by about half a turn doesn't flip between its sides.
fn written_anchor(written: Angles, previous: Angles) -> Angles {
  lean(written, previous, 180.0 - max_shift)
}

// Moves each angle toward its goal, by no more than `most` degrees.
fn lean(from: Angles, goal: Angles, most: F64) -> Angles {
  Angles {
    x: goal.x.clamp(from.x - most, from.x + most),
    y: goal.y.clamp(from.y - most, from.y + most),
    z: goal.z.clamp(from.z - most, from.z + most),
  }
}
