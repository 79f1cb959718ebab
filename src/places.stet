// Rounds angles to a number of decimal places, without taking them outside their limits.

must not panic

import ./euler { Angles }
import ./limits { Limits, Range }

// How many decimal places to round angles to.
pub type Places { pub readonly count: Int }
  claim 0 <= @count <= 6

pub data InvalidPlaces { count: Int }

pub InvalidPlaces is Shown {
  fn text(self) -> Text {
    "angles can be rounded to 0 to 6 decimal places, and not to {@count}"
  }
}

pub fn Places.new(count: Int) -> Places fails InvalidPlaces {
  if not (0 <= count <= 6) { fail InvalidPlaces { count } }
  Places { count }
}

pub fn round_angles(angles: Angles, bounds: Limits, places: Places) -> Angles {
  scale = units_per_degree(places.count)
  Angles {
    x: round_angle(angles.x, bounds.x, scale),
    y: round_angle(angles.y, bounds.y, scale),
    z: round_angle(angles.z, bounds.z, scale),
  }
}

// A unit is one in the last place.
fn units_per_degree(count: Int) -> F64 { 10.0.powi(count) }

// If the nearest number is past a limit, this takes the one on the angle's other side. A narrow
// range may hold neither, and then the angle stays as it is.
fn round_angle(angle: F64, limit: Range?, scale: F64) -> F64 {
  units = (angle * scale).round()
  nearest = to_degrees(units, scale)
  if can_replace(nearest, angle, limit, scale) { return nearest }

  other = to_degrees(if nearest > angle { units - 1.0 } else { units + 1.0 }, scale)
  if can_replace(other, angle, limit, scale) { other } else { angle }
}

// Dividing gives the very F64 that the decimal is read as, and multiplying by 0.01 wouldn't.
fn to_degrees(units: F64, scale: F64) -> F64 {
  degrees = units / scale
  if degrees == 0.0 { 0.0 } else { degrees }  // This drops the sign of -0.
}

fn can_replace(rounded: F64, angle: F64, limit: Range?, scale: F64) -> Bool {
  (limit?.has(rounded) else true) and (rounded - angle).abs() < 1.0 / scale
}
