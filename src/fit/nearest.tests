import random { Rng }
import ./gimbals { any_angles, any_gimbal_with, any_request, convert, gimbal, shoulder }
import ../model { is_near, matrix }
import ../nearest_model { grid, least_miss }
import ../spelling_model { best_windings, distance }

// True if the model finds no pose within the limits that's nearer by more than the tolerance.
fn Gimbal.is_nearest(self, angles: Angles, pose: Angles) -> Bool {
  asked = matrix(pose, @order)
  matrix(angles, @order).degrees_from(asked) < least_miss(@order, @limits, asked, angles) + 1e-4
}

test "near gimbal lock, overshoots that cancel leave the joint in the nearest pose" {
  pose = Angles { x: 40.0, y: 78.0, z: -58.0 }
  expect shoulder(:xyz).is_nearest(convert(shoulder(:xyz), pose).angles, pose)
}

test "a clamped joint ends nearer to the other spelling if that's the nearer pose" {
  joint =
    gimbal(:xyz, Limits { x: Range(-45.0, 150.0), y: Range(-20.0, 90.0), z: Range(-5.0, 5.0) })
  pose = Angles { x: 64.0, y: 74.0, z: -125.0 }
  fit = convert(joint, pose)
  expect is_near(fit.wanted, pose) and joint.is_nearest(fit.angles, pose)

  // The other spelling passes both outer limits by 10 degrees, in ways that nearly cancel.
  reach = Range(-100.0, 100.0)
  arm = gimbal(:xyz, Limits { x: reach, y: Range(-90.0, 90.0), z: reach })
  raised = Angles { x: 70.0, y: each(94.9, 95.1), z: -70.0 }
  expect convert(arm, raised).angles.y < 90.0
    and arm.is_nearest(convert(arm, raised).angles, raised)
}

test "near gimbal lock, an axis that takes a share keeps its whole turns" {
  (pose, previous) = (Angles { x: 30.0, y: 82.5, z: 5.0 }, Angles { z: 720.0 })
  fit = convert(gimbal(:xyz, Limits { x: Range(-10.0, 10.0) }), pose, previous)
  expect is_near(fit.angles, Angles { x: 10.0, y: 82.5, z: 740.0 })

  joint = gimbal(:xyz, Limits { x: Range(-10.0, 10.0), y: Range(0.0, 85.0) })
  nearest = convert(joint, pose, previous).angles
  expect joint.is_nearest(nearest, pose) and nearest.z.round() == 745.0
}

test "with two or three limits, no pose within them is nearer than the one that's taken" (
  seed: Int,
) {
  var rng = random.new(seed)
  for _ in 0..5 {
    joint = any_gimbal_with(edit rng, 2 + rng.below(2))
    (pose, previous) = (any_request(edit rng, joint), any_angles(edit rng))
    asked = matrix(pose, joint.order)
    (converted, copied) = (convert(joint, pose, previous), joint.fit_written(pose, previous))
    least = least_miss(joint.order, joint.limits, asked, hint: converted.angles)
    expect matrix(converted.angles, joint.order).degrees_from(asked) < least + 1e-4
    expect matrix(copied.angles, joint.order).degrees_from(asked) < least + 1e-4
  }
}

fn any_multiples(edit rng: Rng, step: F64) -> Angles {
  [x, y, z] = List.filled_by(3, _ => step * F64(rng.below(9) - 4)) else panic("there are three")
  Angles { x, y, z }
}

fn any_grid_range(edit rng: Rng) -> Range {
  low = 90.0 * F64(rng.below(5) - 2) - 30.0 * F64(rng.below(2))
  Range(low, low + 30.0 * F64(max(rng.below(14) - 2, 0)))
}

// With such round numbers, whole lines of poses are often equally near, and they cross the grid.
test "among equally near poses, none is nearer to the frame before" (seed: Int) {
  var rng = random.new(seed)
  for _ in 0..20 {
    order = Order.all[rng.below(6)]
    free = rng.below(5)
    open = [none, some(Range(-180.0, 180.0)), some(Range(-90.0, 360.0))][rng.below(3)]
    ranges = List.filled_by(3, at => if at == free { open } else { some(any_grid_range(edit rng)) })
    joint = gimbal(order, Limits { x: ranges[0], y: ranges[1], z: ranges[2] })
    (pose, previous) = (any_multiples(edit rng, 90.0), any_multiples(edit rng, 30.0))
    (asked, angles) = (matrix(pose, order), convert(joint, pose, previous).angles)
    miss = matrix(angles, order).degrees_from(asked)
    for rival in grid(joint.limits) {
      if matrix(rival, order).degrees_from(asked) > miss + 5e-6 { continue }
      wound = best_windings(joint.limits, rival, previous)
      expect distance(angles, previous) < distance(wound, previous) + 1e-4
    }
  }
}

test "a pose that's held past two or three limits doesn't flicker" (seed: Int) {
  var rng = random.new(seed)
  for _ in 0..20 {
    joint = any_gimbal_with(edit rng, 2 + rng.below(2))
    (pose, previous) = (any_request(edit rng, joint), any_angles(edit rng))
    (converted, copied) = (convert(joint, pose, previous), joint.fit_written(pose, previous))
    if joint.hit_axes(converted.wanted) == [] { continue }

    expect convert(joint, pose, converted.angles).angles == converted.angles
    expect joint.fit_written(pose, copied.angles).angles == copied.angles
  }
}

test "a pose that's held a hair from gimbal lock doesn't flip by half a turn" {
  joint = gimbal(:xyz, Limits { y: Range(-180.0, -174.0), z: Range(-25.0, 205.0) })
  pose = Angles { x: 150.0, y: -89.999992, z: 98.0 }
  first = convert(joint, pose, Angles { x: -90.0, y: 150.0, z: 150.0 }).angles
  expect convert(joint, pose, first).angles == first
}

test "the nearest pose keeps the whole turns of the frame before, or those written" (seed: Int) {
  var rng = random.new(seed)
  for _ in 0..20 {
    joint = any_gimbal_with(edit rng, 2)
    axis = Axis.all.first_where(axis => joint.limits.about(axis) is none) else continue
    pose = turn(any_request(edit rng, joint), axis, 360.0 * F64(rng.below(9) - 4))
    previous = turn(any_angles(edit rng), axis, 360.0 * F64(rng.below(9) - 4))
    (converted, copied) = (convert(joint, pose, previous), joint.fit_written(pose, previous))
    expect (converted.angles.about(axis) - previous.about(axis)).abs() < 180.0001

    (angle, written, before) =
      (copied.angles.about(axis), copied.wanted.about(axis), previous.about(axis))
    is_toward_previous = (angle - written) * (before - written) > 0.0
    expect (angle - written).abs() < if is_toward_previous { 225.0001 } else { 180.0001 }
  }
}
