import random
import ./gimbals { any_angles, any_gimbal_with, any_request, convert, gimbal, rest }
import ../model { is_near }
import ../spelling_model { best_windings, distance }

test "a range can reach past 180 degrees" {
  fit = convert(gimbal(:xyz, Limits { z: Range(150.0, 210.0) }), Angles { z: -160.0 })
  expect is_near(fit.angles, Angles { z: 200.0 })
}

test "a free joint spins through several turns without a jump" {
  joint = gimbal(each(Order.all), Limits {})
  var previous = rest
  for step in 0..150 {
    spun = Angles { x: 10.0, y: 7.0 * F64(step), z: -20.0 }
    previous = convert(joint, spun, previous).angles
    expect is_near(previous, spun)
  }
}

test "an angle that's opposite its range stays at the end where it was" {
  joint = gimbal(:xyz, Limits { x: Range(-10.3, 50.9) })
  end = each(-10.3, 50.9)
  for step in 0..50 {
    opposite = Angles { x: 200.3, y: 1.1 * F64(step), z: 7.0 }
    expect convert(joint, opposite, Angles { x: end }).angles.x == end
  }
}

test "an angle that's opposite a locked axis is spelled on the side of a rest that's outside it" {
  joint = gimbal(:xyz, Limits { z: Range(90.0, 90.0) })
  expect is_near(convert(joint, Angles { z: -90.0 }, Angles { z: -100.0 }).wanted, Angles {
    z: -90.0,
  })

  expect is_near(convert(joint, Angles { z: -90.0 }, Angles { z: 100.0 }).wanted, Angles {
    z: 270.0,
  })
}

test "however a converted joint is clamped, no whole turn is nearer to the frame before" (
  seed: Int,
) {
  var rng = random.new(seed)
  for _ in 0..40 {
    joint = any_gimbal_with(edit rng, rng.below(4))
    (pose, previous) = (any_request(edit rng, joint), any_angles(edit rng))
    angles = convert(joint, pose, previous).angles
    wound = best_windings(joint.limits, angles, previous)
    expect distance(angles, previous) < distance(wound, previous) + 1e-4
  }
}
