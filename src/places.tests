import random

fn rounded(count: Int, angle: F64, limit: Range? = none) -> F64 {
  round_angles(Angles { x: angle }, Limits { x: limit }, Places(count)).x
}

test "only 0 to 6 places are accepted, and the error gives the number" {
  good = each(0..=6)
  expect Places(good).count == good

  bad = each(-1, 7, Int.min_value(), Int.max_value())
  refused = Places(bad) catch e {
    expect e.count == bad and "{e}".ends_with("and not to {bad}")
    return
  }

  panic("{refused.count} places were accepted")
}

test "an angle goes to the nearest number, and a half goes away from zero" {
  sign = each(1.0, -1.0)
  expect rounded(0, sign * 2.5) == sign * 3.0 and rounded(2, sign * 0.125) == sign * 0.13
  expect rounded(0, sign * 0.49999999999999994) == 0.0
  expect rounded(6, sign * 999999999.0078125) == sign * 999999999.007813
  expect rounded(each(0..=6), sign * 29.999999999999996) == sign * 30.0
}

test "a rounded zero is never negative" {
  expect rounded(each(0..=6), each(-0.0, -1e-300, -4e-7)).bits() == 0
  expect rounded(0, -0.7, Range(-0.7, 5.0)).bits() == 0
  expect rounded(0, -0.0, Range(-0.0, -0.0)).bits() == 0
}

test "an angle goes the other way if the nearest number is past its limit" {
  expect rounded(0, 120.5, Range(0.0, 120.5)) == 120.0
  expect rounded(0, -120.6, Range(-120.75, 0.0)) == -120.0
  expect rounded(1, 10.04, Range(10.01, 20.0)) == 10.1
  expect rounded(2, 29.999999999999996, Range(0.0, 29.999999999999996)) == 29.99
  expect rounded(0, 400.5, Range(-400.5, 400.5)) == 400.0
}

test "an angle can be rounded to the very end of its range" {
  expect rounded(1, 0.29, Range(0.1, 0.3)) == 0.3 and rounded(1, 0.11, Range(0.1, 0.3)) == 0.1
}

test "an angle stays as it is if its range has no number with that many places" {
  angle = each(0.2, 0.3125, 0.4)
  expect rounded(0, angle, Range(0.2, 0.4)) == angle
  expect rounded(1, 22.25, Range(22.25, 22.25)) == 22.25
}

test "an angle stays as it is if the next number in its range is a whole unit away" {
  expect rounded(each(0..=6), 1e-30, Range(1e-30, 5.0)) == 1e-30
}

test "each axis is rounded within its own range" {
  bounds = Limits { x: Range(0.0, 1.6), y: Range(2.4, 9.0), z: Range(3.2, 3.4) }
  expect round_angles(Angles { x: 1.6, y: 2.4, z: 3.3 }, bounds, Places(0))
    == Angles { x: 1.0, y: 3.0, z: 3.3 }
}

// `to_fixed` rounds exactly, with no floating-point arithmetic.
fn printed(count: Int, angle: F64) -> F64 {
  angle.to_fixed(count).to_float() else panic("it's a number")
}

test "an angle of any size is rounded as it would be printed" (seed: Int) {
  var rng = random.new(seed)
  count = rng.below(7)

  // A joint that keeps spinning can pass `max_angle`.
  angle = (2.0 * rng.float() - 1.0) * 10.0.powi(rng.below(20) - 7)
  beside = [angle.nextafter(-F64.infinity()), angle, angle.nextafter(F64.infinity())]
  answer = rounded(count, angle)
  expect beside.any(near => answer == printed(count, near))
  expect (answer - angle).abs() < 1.0 / 10.0.powi(count)
}
