import random
import ./gimbals { any_angle, any_angles, any_gimbal_with, convert, gimbal, limit_on, rest }
import ../model { is_near, matrix }

test "an angle goes to the end that's nearer around the circle" {
  joint = gimbal(:xyz, Limits { x: Range(0.0, 150.0) })
  expect convert(joint, Angles { x: -170.0 }).angles.x == 150.0
  expect convert(joint, Angles { x: 300.0 }).angles.x == 0.0
}

test "a joint with one limit doesn't get around it by turning over" {
  free = each(none, some(Range(-180.0, 180.0)))
  joint = gimbal(each(Order.all), Limits { x: Range(0.0, 150.0), y: free, z: free })
  expect is_near(convert(joint, Angles { x: -40.0 }).angles, Angles { x: 0.0 })
  expect is_near(convert(joint, Angles { x: 170.0 }).angles, Angles { x: 150.0 })
}

test "a joint with one limit may turn its other axes up to 90 degrees from rest, or one further" {
  rest_y = each(0.0, 170.0)
  limits = Limits { x: Range(0.0, 60.0) }
  joint = Gimbal { order: :yxz, rest: Angles { y: rest_y }, limits }
  (y, z) = each((89.0, -89.0), (90.0, 90.0), (170.0, 90.0), (-45.0, 135.0))
  pose = Angles { x: 40.0, y: rest_y + y, z }
  expect is_near(convert(joint, pose, joint.rest).angles, pose)

  over = convert(joint, Angles { x: 40.0, y: rest_y + 91.0, z: -91.0 }, joint.rest)
  expect is_near(over.angles, Angles { x: 60.0, y: rest_y - 89.0, z: 89.0 })
}

test "a joint with one limit may turn both other axes over by up to 45 degrees a frame" {
  joint = gimbal(:xyz, Limits { x: Range(0.0, 60.0) })
  pose = Angles { x: 40.0, y: 125.0, z: 125.0 }
  expect is_near(convert(joint, pose, Angles { y: 80.0, z: 80.0 }).angles, pose)
  (y, z) = each((79.0, 80.0), (80.0, 79.0))
  expect joint.hit_axes(convert(joint, pose, Angles { y, z }).wanted) == [:x]
}

test "a joint with only a middle limit may stay over near gimbal lock, but not go over there" {
  joint = gimbal(:yxz, Limits { x: Range(-80.0, 80.0) })
  (upright, over) = (Angles { y: 89.0, z: 89.0 }, Angles { y: 91.0, z: 91.0 })
  (level, steep) = (Angles { ..over, x: 45.0 }, Angles { ..over, x: 46.0 })
  expect is_near(convert(joint, level, upright).angles, level)
  expect is_near(convert(joint, steep, level).angles, steep)
  expect joint.hit_axes(convert(joint, steep, upright).wanted) == [:x]
}

// If this knee were followed around gimbal lock, it would come out on the far side with no hit.
test "a knee with one limit doesn't get around it by wobbling past gimbal lock" {
  (most, wobble, step) = (each(30.0, 90.0, 140.0), each(0.5, -5.0, 25.0), each(1, 10, 40))
  joint = gimbal(:zxy, Limits { x: Range(0.0, most) })
  var previous = rest
  for bend in 0..=175 / step {
    rotation = euler.to_rotation(Angles { x: F64(bend * step), z: wobble }, :xzy)
    previous = joint.fit(rotation, previous).angles
  }

  expect previous.x == most
}

test "a hinge with one limit stops at it, however it rests" (seed: Int) {
  var rng = random.new(seed)
  for _ in 0..40 {
    (order, axis) = (Order.all[rng.below(6)], Axis.all[rng.below(3)])
    resting = any_angles(edit rng)

    // Near gimbal lock, a free outer axis lines up with the hinge, and is meant to take over.
    if axis != order.middle and resting.about(order.middle).to_radians().cos().abs() < 0.26 {
      continue
    }

    at_rest = resting.about(axis)
    range = Range(at_rest - 100.0 * rng.float(), at_rest + 100.0 * rng.float())
    limits = limit_on(axis, range)
    joint = Gimbal { order, rest: resting, limits }

    past = 1.0 + 78.0 * rng.float()
    bend = if rng.below(2) == 0 { range.low - past } else { range.high + past }
    turns = Axis.all.map(other => if other == axis { bend } else { resting.about(other) })
    pose = Angles { x: turns[0], y: turns[1], z: turns[2] }
    fit = convert(joint, pose, resting)
    expect joint.hit_axes(fit.wanted) == [axis]
    expect matrix(fit.angles, order).degrees_from(matrix(limits.clamp(pose), order)) < 1e-4
  }
}

test "over 15 degrees from gimbal lock, a joint's one limit only clamps its own axis" (seed: Int) {
  var rng = random.new(seed)
  for _ in 0..40 {
    joint = any_gimbal_with(edit rng, 1)
    middle = 180.0 * F64(rng.below(2)) + 149.98 * rng.float() - 74.99
    pose = joint.order.angles(any_angle(edit rng), middle, any_angle(edit rng))
    fit = convert(joint, pose, any_angles(edit rng))
    expect fit.angles == joint.limits.clamp(fit.wanted)
  }
}

// Returns 1 if the outer axes turn the same way in gimbal lock, or -1 if they oppose each other.
fn alignment(order: Order, middle: F64) -> F64 {
  (first, last) = (order.angles(40.0, middle, 0.0), order.angles(0.0, middle, 40.0))
  if matrix(first, order).degrees_from(matrix(last, order)) < 1.0 { 1.0 } else { -1.0 }
}

test "near gimbal lock, a free outer axis takes a share of the one limit's overshoot, which fades" {
  (order, lock, side) = (each(Order.all), each(90.0, -90.0), each(1.0, -1.0))
  sign = alignment(order, lock)
  for (gap, share) in [(1.5, 0.99), (7.5, 0.75), (13.5, 0.19), (15.0, 0.0), (16.0, 0.0)] {
    middle = lock + side * gap
    resting = order.angles(0.0, middle, 0.0)
    on_first = Gimbal { order, rest: resting, limits: limit_on(order.first, Range(-10.0, 10.0)) }
    first_over = convert(on_first, order.angles(18.0, middle, 1.0), resting)
    expect is_near(first_over.angles, order.angles(10.0, middle, 1.0 + sign * share * 8.0))

    on_last = Gimbal { ..on_first, limits: limit_on(order.last, Range(-30.0, 30.0)) }
    last_over = convert(on_last, order.angles(1.0, middle, -36.0), resting)
    expect is_near(last_over.angles, order.angles(1.0 - sign * share * 6.0, middle, -30.0))
  }
}

test "near gimbal lock, an axis that passes the end of a full turn has nothing to give back" {
  joint = gimbal(:xyz, Limits { x: Range(-10.0, 10.0), z: Range(-180.0, 180.0) })
  fit = convert(joint, Angles { x: 30.0, y: 82.5, z: 170.0 })
  expect is_near(fit.angles, Angles { x: 10.0, y: 82.5, z: -175.0 })
}

test "near gimbal lock, sharing is never further from the pose than plain clamping" (seed: Int) {
  var rng = random.new(seed)
  for _ in 0..40 {
    joint = any_gimbal_with(edit rng, 1)
    (order, gap) = (joint.order, [0.0, 2.0, 30.0][rng.below(3)] * (rng.float() - 0.5))
    middle = 180.0 * F64(rng.below(2)) - 90.0 + gap
    pose = order.angles(any_angle(edit rng), middle, any_angle(edit rng))
    fit = convert(joint, pose, any_angles(edit rng))
    plain = joint.limits.clamp(fit.wanted)
    expect fit.angles.about(order.middle) == plain.about(order.middle)

    error = matrix(fit.angles, order).degrees_from(matrix(pose, order))
    expect error < matrix(plain, order).degrees_from(matrix(pose, order)) + 1e-4
  }
}
