import random
import ./gimbals {
  Placed, any_angle, any_angles, any_gimbal, as_joint, convert, gimbal, knee, rest, shoulder,
}
import ../model { is_near, matrix }
import ../spelling_model { better_spelling, spelling_nearer_to, total_outside }

test "a pose in or beside gimbal lock is kept, with no hit" (first: Placed, last: Placed) {
  order = each(Order.all)
  low = order.angles(first.range().low, -100.0, last.range().low)
  high = order.angles(first.range().high, 100.0, last.range().high)
  limits = Limits { x: Range(low.x, high.x), y: Range(low.y, high.y), z: Range(low.z, high.z) }
  joint = gimbal(order, limits)
  for middle in [90.0, -90.0] {
    for gap in [0.0, 1e-12, -1e-8, 0.9e-5, 1.1e-5, -1.1e-5, 1e-3] {
      angles = order.angles(F64(first.angle), middle + gap, F64(last.angle))
      fit = convert(joint, angles)
      expect joint.hit_axes(fit.wanted) == []
      expect matrix(fit.angles, order).degrees_from(matrix(angles, order)) < 1e-4
    }
  }
}

test "in gimbal lock, a turn that needs both ranges is split between them" {
  joint = gimbal(:xyz, Limits { x: Range(0.0, 150.0), z: Range(0.0, 150.0) })
  fit = convert(joint, Angles { x: 145.0, y: 90.0, z: 145.0 })
  expect joint.hit_axes(fit.wanted) == [] and (fit.angles.x + fit.angles.z).is_near(290.0, 1e-9)
}

test "in gimbal lock, a joint that holds still keeps the split that it had" {
  order = each(Order.all)
  held = order.angles(4.0, each(90.0, -90.0), -7.0)
  expect is_near(convert(shoulder(order), held, held).angles, held)
}

test "in gimbal lock, a turn that's more than both ranges is a hit" {
  joint = gimbal(:xyz, Limits { x: Range(-10.0, 10.0), z: Range(-20.0, 20.0) })
  fit = convert(joint, Angles { x: 50.0, y: 90.0 })
  expect joint.hit_axes(fit.wanted) != []
  expect is_near(fit.angles, Angles { x: 10.0, y: 90.0, z: 20.0 })
}

test "in gimbal lock, a copy is kept, or else respelled nearest to the frame before" (seed: Int) {
  var rng = random.new(seed)
  for _ in 0..20 {
    (joint, previous) = (any_gimbal(edit rng), any_angles(edit rng))
    lock = 180.0 * F64(rng.below(4)) - 270.0
    written = joint.order.angles(any_angle(edit rng), lock, any_angle(edit rng))
    wanted = joint.fit_written(written, previous).wanted
    expect matrix(wanted, joint.order).degrees_from(matrix(written, joint.order)) < 1e-6

    if total_outside(joint.limits, wanted) < total_outside(joint.limits, written) - 1e-5 {
      expect better_spelling(as_joint(joint), wanted, previous) == none
      expect spelling_nearer_to(as_joint(joint), written, wanted, previous) == none
    } else {
      expect is_near(wanted, written) and better_spelling(as_joint(joint), written, written) == none
    }
  }
}

// Clamping each axis by itself would throw this knee about 25 degrees off its course.
test "a knee that wobbles by a degree doesn't twitch as it passes gimbal lock" {
  wobble = each(Angles { y: 1.0 }, Angles { y: -1.0 }, Angles { y: 0.7, z: 0.7 })
  var previous = rest
  for tenths in 0..1400 {
    bend = euler.to_rotation(Angles { x: F64(tenths) / 10.0 }, :zxy)
    rotation = euler.to_rotation(wobble, :zxy).times(bend)
    previous = knee().fit(rotation, previous).angles
    asked = matrix(wobble, :zxy).times(matrix(Angles { x: F64(tenths) / 10.0 }, :zxy))
    expect matrix(previous, :zxy).degrees_from(asked) < 4.0
  }
}

test "a clamped joint doesn't jump on its way into gimbal lock and out again" {
  (order, lock) = (each(Order.all), each(90.0, -90.0))
  (first, last) = each((25.0, 0.0), (0.0, -45.0), (-25.0, 25.0), (25.0, 45.0))
  joint = shoulder(order)
  var previous = convert(joint, order.angles(first, lock - 25.0, last)).angles
  for quarters in -99..100 {
    angles = convert(joint, order.angles(first, lock + F64(quarters) / 4.0, last), previous).angles
    expect matrix(angles, order).degrees_from(matrix(previous, order)) < 1.0
    previous = angles
  }
}

test "no joint twitches when a pose that it can hold in gimbal lock wobbles" (seed: Int) {
  var rng = random.new(seed)
  for _ in 0..40 {
    var joint = any_gimbal(edit rng)
    order = joint.order
    lock = 180.0 * F64(rng.below(2)) - 90.0
    reach = Range(lock - 60.0 * F64(rng.below(3)), lock + 60.0 * F64(rng.below(3)))
    match order.middle {
      :x => joint.limits.x = reach
      :y => joint.limits.y = reach
      :z => joint.limits.z = reach
    }

    held = joint.limits.clamp(order.angles(any_angle(edit rng), lock, any_angle(edit rng)))
    wobble = Angles { x: rng.float() - 0.5, y: rng.float() - 0.5, z: rng.float() - 0.5 }
    fit = joint.fit(euler.to_rotation(held, order).times(euler.to_rotation(wobble, order)), held)
    asked = matrix(held, order).times(matrix(wobble, order))
    expect matrix(fit.angles, order).degrees_from(asked) < 5.0
  }
}
