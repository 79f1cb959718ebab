import random { Rng }
import ./fit/gimbals { Placed, any_gimbal, any_pose_in, convert, gimbal, knee, shoulder }
import ./model { is_near, matrix }
import ./spelling_model { distance }

test "a hit holds the wanted angles, and only the axes that pass a limit" {
  fit = convert(knee(), Angles { x: 170.0, y: 10.0, z: -20.0 })
  expect is_near(fit.wanted, Angles { x: 170.0, y: 10.0, z: -20.0 })
  expect knee().hit_axes(fit.wanted) == [:x, :z]
}

test "a pose within the limits is kept, with no hit" (x: Placed, y: Placed, z: Placed, last: i16) {
  joint = gimbal(each(Order.all), Limits { x: x.range(), y: y.range(), z: z.range() })
  angles = Angles { x: F64(x.angle), y: F64(y.angle), z: F64(z.angle) }
  fit = convert(joint, angles, Angles { x: F64(last), y: -F64(last), z: 0.0 })
  expect joint.hit_axes(fit.wanted) == []
  expect matrix(fit.angles, joint.order).degrees_from(matrix(angles, joint.order)) < 1e-4
}

test "passing a limit by floating-point error is clamped, with no hit and no other axis moved" {
  (joint, middle, side) = (shoulder(:xyz), each(0.0, 82.5), each(1.0, -1.0))
  fit = convert(joint, Angles { x: side * 10.000009, y: middle })
  expect joint.hit_axes(fit.wanted) == []
  expect is_near(fit.angles, Angles { x: side * 10.0, y: middle })
  expect joint.hit_axes(convert(joint, Angles { x: side * 10.000011, y: middle }).wanted) == [:x]
}

// Returns a range of a full turn, and one that's short of it by up to 0.00001 degrees.
fn any_full_turns(edit rng: Rng) -> (Range, Range) {
  low = F64(rng.below(7200) - 5400) / 10.0
  short = match rng.below(3) {
    0 => Range(low.to_radians().to_degrees(), (low + 360.0).to_radians().to_degrees())
    1 => Range(low, low + 359.99999)
    else => Range(low + 5e-6 * rng.float(), low + 360.0 - 5e-6 * rng.float())
  }

  (Range(low, low + 360.000001), short)
}

test "a range that's a hair short of a full turn acts as one, and is still kept to" (seed: Int) {
  var rng = random.new(seed)
  for _ in 0..20 {
    var full = any_gimbal(edit rng), short = copy full
    if rng.below(3) > 0 { (full.limits.x, short.limits.x) = any_full_turns(edit rng) }
    if rng.below(3) > 0 { (full.limits.y, short.limits.y) = any_full_turns(edit rng) }
    if rng.below(3) > 0 { (full.limits.z, short.limits.z) = any_full_turns(edit rng) }

    // These aren't round, so no tie can fall another way.
    (pose, previous) = (any_pose_in(edit rng, Limits {}), any_pose_in(edit rng, Limits {}))
    for (expected, fit) in [
      (convert(full, pose, previous), convert(short, pose, previous)),
      (full.fit_written(pose, previous), short.fit_written(pose, previous)),
    ] {
      expect short.hit_axes(fit.wanted) == full.hit_axes(expected.wanted)
      expect short.limits.allows(fit.angles)
      expect matrix(fit.angles, full.order).degrees_from(matrix(expected.angles, full.order)) < 1e-4
      expect distance(fit.angles, previous).is_near(distance(expected.angles, previous), 1e-4)

      // From outside the limits, a move in gimbal lock may be shared unevenly (see NOTES.md).
      may_be_uneven =
        full.degrees_from_lock(expected.angles) < 1e-4 and not full.limits.allows(previous)
      expect may_be_uneven or distance(fit.angles, expected.angles) < 1e-4
    }
  }
}
