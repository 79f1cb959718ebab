// A plain model of which angles should spell a rotation, written from NOTES.md. It lists the
// candidates and tries each, and calls nothing in fit.stet.
import ./euler { Angles, Axis }
import ./limits { Limits, Range }
import ./model { matrix }
import ./skeleton { Joint }

// Amounts that are this close are equal. It's well under the package's `float_error`.
const noise = 1e-7

// Returns a spelling of the same rotation that the joint should have taken in place of `chosen`.
pub fn better_spelling(joint: Joint, chosen: Angles, previous: Angles) -> Angles? {
  for rival in rivals(joint, chosen, previous) {
    wound = best_windings(joint.limits, rival, previous)
    gain = total_outside(joint.limits, chosen) - total_outside(joint.limits, wound)
    is_nearer = distance(wound, previous) < distance(chosen, previous) - 1e-4
    if gain > 1e-4 or (gain > -noise and is_nearer) { return wound }
  }

  none
}

// Returns a spelling that suits the limits and `previous` as well as `chosen` does, and is nearer
// to what was written.
pub fn spelling_nearer_to(
  joint: Joint,
  written: Angles,
  chosen: Angles,
  previous: Angles,
) -> Angles? {
  for rival in rivals(joint, chosen, previous) {
    Angles { x, y, z } = best_windings(joint.limits, rival, previous)
    for way in 0..27 {
      turns = [way % 3, way / 3 % 3, way / 9].map(side => 360.0 * F64(side - 1))
      wound = Angles { x: x + turns[0], y: y + turns[1], z: z + turns[2] }
      if distance(wound, previous) < distance(chosen, previous) + noise
          and total_outside(joint.limits, wound) < total_outside(joint.limits, chosen) + noise
          and distance(wound, written) < distance(chosen, written) - 1e-4 {
        return wound
      }
    }
  }

  none
}

// True if some other spelling of these angles passes the limits by less than they do.
pub fn has_spelling_further_in(joint: Joint, angles: Angles) -> Bool {
  [angles, other_spelling(joint, angles)].any(spelling => {
    wound = best_windings(joint.limits, spelling, angles)
    total_outside(joint.limits, wound) < total_outside(joint.limits, angles) - 1e-5
  })
}

// True if the joint has a limit on just one axis, and these angles get around it.
pub fn is_evasion(joint: Joint, angles: Angles, previous: Angles) -> Bool {
  [limited] = Axis.all.filter(axis => is_limited(joint.limits.about(axis))) else return false
  free = Axis.all.filter(axis => axis != limited)
  if is_locked(joint, angles) or not free.all(axis => is_turned_over(joint, axis, angles)) {
    return false
  }

  is_smooth = free.all(axis => cos(angles.about(axis) - previous.about(axis)) > cos(45.0) - 1e-6)
  was_over = free.all(axis => is_turned_over(joint, axis, previous))
  is_near_lock = cos(angles.about(joint.order.middle)).abs() < cos(45.0) - 1e-6
  not is_smooth or (limited == joint.order.middle and is_near_lock and not was_over)
}

pub fn limit_count(limits: Limits) -> Int { Axis.all.count(axis => is_limited(limits.about(axis))) }

// Widths are read to 9 places, since 152.3 to 512.29999 isn't exactly 359.99999 as F64s.
fn is_limited(limit: Range?) -> Bool {
  limit is some(range) and ((range.high - range.low) * 1e9).round() < 359_999_990_000.0
}

fn is_turned_over(joint: Joint, axis: Axis, angles: Angles) -> Bool {
  (angle, rest) = (angles.about(axis), joint.rest.about(axis))
  if axis != joint.order.middle { return cos(angle - rest) < -1e-6 }
  (cos(angle) < -1e-7 and cos(rest) > 1e-7) or (cos(angle) > 1e-7 and cos(rest) < -1e-7)
}

fn cos(degrees: F64) -> F64 { degrees.to_radians().cos() }

pub fn outside(limit: Range?, angle: F64) -> F64 {
  range = limit else return 0.0
  max(0.0, max(range.low - angle, angle - range.high))
}

fn is_locked(joint: Joint, angles: Angles) -> Bool {
  cos(angles.about(joint.order.middle)).abs() < 1e-7
}

fn other_spelling(joint: Joint, angles: Angles) -> Angles {
  order = joint.order
  (first, middle, last) =
    (angles.about(order.first), angles.about(order.middle), angles.about(order.last))
  order.angles(first + 180.0, 180.0 - middle, last + 180.0)
}

// Returns the spellings that the joint may use, leaving out whole turns. In gimbal lock there's no
// end to them, so this lists one for each 5 degrees.
fn rivals(joint: Joint, angles: Angles, previous: Angles) -> List<Angles> {
  order = joint.order
  (first, middle, last) =
    (angles.about(order.first), angles.about(order.middle), angles.about(order.last))
  if not is_locked(joint, angles) {
    both: List<Angles> = [angles, other_spelling(joint, angles)]
    return both.filter(spelling => not is_evasion(joint, spelling, previous))
  }

  opposed = order.angles(first + 90.0, middle, last - 90.0)
  sign = if matrix(opposed, order).degrees_from(matrix(angles, order)) < 1.0 { -5.0 } else { 5.0 }
  List.filled_by(72, i => order.angles(first + 5.0 * F64(i), middle, last + sign * F64(i)))
}

pub fn best_windings(limits: Limits, angles: Angles, previous: Angles) -> Angles {
  Angles {
    x: best_winding(limits.x, angles.x, previous.x),
    y: best_winding(limits.y, angles.y, previous.y),
    z: best_winding(limits.z, angles.z, previous.z),
  }
}

// Tries three whole turns either way.
fn best_winding(limit: Range?, angle: F64, previous: F64) -> F64 {
  var best = angle
  for turns in -3..=3 {
    wound = angle + 360.0 * F64(turns)
    gain = outside(limit, best) - outside(limit, wound)
    is_nearer = (wound - previous).abs() < (best - previous).abs()
    if gain > noise or (gain > -noise and is_nearer) { best = wound }
  }

  best
}

pub fn total_outside(limits: Limits, angles: Angles) -> F64 {
  outside(limits.x, angles.x) + outside(limits.y, angles.y) + outside(limits.z, angles.z)
}

pub fn distance(a: Angles, b: Angles) -> F64 {
  (a.x - b.x).abs() + (a.y - b.y).abs() + (a.z - b.z).abs()
}
