import random
import ./gimbals { any_angles, any_gimbal, any_pose_in, any_range, as_joint, convert, gimbal, knee }
import ../model { is_near, matrix }
import ../spelling_model { better_spelling, is_evasion }

test "a knee bends past 90 degrees on its middle axis" {
  bent = Angles { x: 130.0, y: 10.0, z: -3.0 }
  fit = convert(knee(), bent)
  expect is_near(fit.angles, bent) and knee().hit_axes(fit.wanted) == []
}

test "a joint with two limits may turn its free axis all the way over" {
  limits = Limits { x: Range(0.0, 60.0), y: each(Range(-20.0, 20.0), Range(-179.5, 179.5)) }
  pose = Angles { x: 40.0, y: 10.0, z: each(100.0, -175.0) }
  expect is_near(convert(gimbal(each(Order.all), limits), pose).angles, pose)
}

// Both spellings of each pose pass this elbow's limit equally, but for floating-point error.
test "an elbow that's held past its limit doesn't flip between two equal spellings" {
  elbow = gimbal(:zxy, Limits { x: Range(0.0, 180.0), y: Range(-175.0, 175.0) })
  straight = Angles { y: 20.0, z: 10.0 }
  for step in 1..60 {
    fit = convert(elbow, Angles { ..straight, x: -1.3 * F64(step) }, straight)
    expect is_near(fit.angles, straight)
  }
}

test "no spelling suits the limits better than the one that's chosen" (seed: Int) {
  var rng = random.new(seed)
  for _ in 0..40 {
    (joint, pose, previous) = (any_gimbal(edit rng), any_angles(edit rng), any_angles(edit rng))
    wanted = convert(joint, pose, previous).wanted
    expect matrix(wanted, joint.order).degrees_from(matrix(pose, joint.order)) < 1e-6

    expect not is_evasion(as_joint(joint), wanted, previous)
    expect better_spelling(as_joint(joint), wanted, previous) == none
  }
}

fn step_toward(from: Angles, goal: Angles) -> Angles {
  Angles {
    x: goal.x.clamp(from.x - 20.0, from.x + 20.0),
    y: goal.y.clamp(from.y - 20.0, from.y + 20.0),
    z: goal.z.clamp(from.z - 20.0, from.z + 20.0),
  }
}

test "smooth motion within the limits is followed, whichever axes have them" (seed: Int) {
  var rng = random.new(seed)
  for _ in 0..10 {
    order = Order.all[rng.below(6)]
    limits = Limits { x: any_range(edit rng), y: any_range(edit rng), z: any_range(edit rng) }
    joint = Gimbal { order, rest: any_pose_in(edit rng, limits), limits }
    goal = any_pose_in(edit rng, limits)

    // Near gimbal lock, a joint whose outer axes are free can't be told from a knee that wobbles.
    could_be_knee = [order.first, order.last].all(axis => is_free(limits.about(axis)))

    var pose = joint.rest, previous = joint.rest
    while pose != goal {
      pose = step_toward(pose, goal)
      from_lock = pose.about(order.middle).to_radians().cos().abs()
      if could_be_knee and from_lock < 0.71 { break }

      fit = convert(joint, pose, previous)
      expect joint.hit_axes(fit.wanted) == []
      expect matrix(fit.angles, order).degrees_from(matrix(pose, order)) < 1e-4

      // Only in gimbal lock may the outer axes split their turn in another way.
      expect from_lock < 1e-6
        or Axis.all.all(axis => fit.angles.about(axis).is_near(pose.about(axis), 1e-6))
      previous = fit.angles
    }
  }
}
