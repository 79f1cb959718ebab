// Rounds angles to a number of decimal places, without taking them outside their limits.

must not panic

import ./euler { Angles }
import ./limits { Limits, Range }

// How many decimal places to round angles to.
pub type Places { pub readonly count: Int }
  claim 0 <= @count <= 6

pub data InvalidPlaces { count: Int }

pub InvalidPlaces is Shown {
  fn text(self) -> Text {
    "angles can be rounded to 0 to 6 decimal places, and not to {@count}"
  }
}

pub fn Places.new(count: Int) -> Places fails InvalidPlaces {
  claim if 0 <= count <= 6 {
    succeeds and result.count == count
  } else {
    fails InvalidPlaces { count }
  }

  if not (0 <= count <= 6) { fail InvalidPlaces { count } }
  Places { count }
}

pub fn round_angles(angles: Angles, bounds: Limits, places: Places) -> Angles {
  proved require bounds.allows(angles)
  claim bounds.allows(result)
  claim are_rounded(angles, result, places)

  Angles {
    x: round_angle(angles.x, bounds.x, places),
    y: round_angle(angles.y, bounds.y, places),
    z: round_angle(angles.z, bounds.z, places),
  }
}

// A unit is one in the last place.
const units_per_degree = [1.0, 1e1, 1e2, 1e3, 1e4, 1e5, 1e6]

// If the nearest number is past a limit, this takes the one on the angle's other side. A narrow
// range may hold neither, and then the angle stays as it is.
fn round_angle(angle: F64, limit: Range?, places: Places) -> F64 {
  proved require if limit is some(range) { range.has(angle) }
  claim if limit is some(range) { range.has(result) }
  claim is_rounded(angle, result, places)

  scale = units_per_degree[places.count]
  units = (angle * scale).round()
  nearest = to_degrees(units, scale)
  prove if identical(angle, -0.0) {
    identical(nearest, 0.0) and can_replace(nearest, angle, limit, scale)
  } by {
    cases places.count
  }

  if can_replace(nearest, angle, limit, scale) { return nearest }

  other = to_degrees(if nearest > angle { units - 1.0 } else { units + 1.0 }, scale)
  if can_replace(other, angle, limit, scale) { other } else { angle }
}

// Dividing gives the very F64 that the decimal is read as, and multiplying by 0.01 wouldn't.
fn to_degrees(units: F64, scale: F64) -> F64 {
  degrees = units / scale
  if degrees == 0.0 { 0.0 } else { degrees }  // This drops the sign of -0.
}

fn can_replace(rounded: F64, angle: F64, limit: Range?, scale: F64) -> Bool {
  (limit?.has(rounded) else true) and (rounded - angle).abs() < 1.0 / scale
}

// The claims above are written in these terms.

pub spec fn are_rounded(before: Angles, after: Angles, places: Places) -> Bool {
  is_rounded(before.x, after.x, places)
    and is_rounded(before.y, after.y, places)
    and is_rounded(before.z, after.z, places)
}

// The angle has moved by less than one unit of the last place, if at all, and isn't -0.
spec fn is_rounded(before: F64, after: F64, places: Places) -> Bool {
  unit = [1.0, 0.1, 0.01, 0.001, 0.0001, 0.00001, 0.000001][places.count]
  (identical(after, before) or (after - before).abs() < unit) and not identical(after, -0.0)
}
