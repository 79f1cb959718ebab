// Tries the package on random skeletons, against forward kinematics with plain matrices.
import random { Rng }
import retarget { Angles, Axis, Joint, Limits, Order, Range, Skeleton, tolerance, transfer }
import ./cases { by_each_transfer }
import ./rigs { any_angles, any_frames, any_joints, keeps_to, rests, world }
import ../src/euler
import ../src/model { Matrix, matrix }
import ../src/spelling_model {
  better_spelling, has_spelling_further_in, limit_count, total_outside,
}

// Returns how a pose has turned a joint away from rest, as seen in the world.
fn world_turn(joints: [Joint], pose: [Angles], at: Size) -> Matrix {
  world(joints, pose, at).times(world(joints, rests(joints), at).inverse())
}

// The same, if only this joint leaves its rest pose.
fn lone_turn(joints: [Joint], at: Size, angles: Angles) -> Matrix {
  var pose = rests(joints)
  pose[at] = angles
  world_turn(joints, pose, at)
}

test "on trees of the same shape, every bone turns the same way in the world" (seed: Int) {
  var rng = random.new(seed)
  from = any_joints(edit rng, has_limits: false)
  to = from.map(joint => Joint {
    ..joint,
    order: Order.all[rng.below(6)],
    rest: any_angles(edit rng),
  })

  frames = any_frames(edit rng, from.size)
  clip = transfer(Skeleton(from), Skeleton(to), from.map(joint => (joint.name, joint.name)), frames)
  expect clip.report.hits == []
  for number, frame in frames {
    for at in 0..from.size {
      turn = world_turn(to, clip.frames[number], at)
      expect turn.degrees_from(world_turn(from, frame, at)) < tolerance
    }
  }
}

test "each joint stays at rest, turns as its source does, or is reported as a hit" (seed: Int) {
  var rng = random.new(seed)
  (from, to) = (any_joints(edit rng, has_limits: true), any_joints(edit rng, has_limits: true))

  // A joint whose pick is past the last source isn't mapped.
  picks = to.map(_ => rng.below(from.size + 1))
  var names = List<(Text, Text)>()
  for at, pick in picks {
    if pick < from.size { names.push(("{pick}", "{at}")) }
  }

  frames = any_frames(edit rng, from.size)
  clip = transfer(Skeleton(from), Skeleton(to), names, frames)
  for number, frame in frames {
    for at, joint in to {
      (angles, pick) = (clip.frames[number][at], picks[at])
      hits = clip.report.hits.filter(hit => hit.frame == number and hit.joint == joint.name)
      expect keeps_to(joint.limits, angles)
      if pick == from.size {
        expect clip.report.joints[at].motion == :at_rest and angles == joint.rest and hits == []
        continue
      }

      expect clip.report.joints[at].motion == :follows("{pick}")
      asked = lone_turn(from, pick, frame[pick])
      error = lone_turn(to, at, angles).degrees_from(asked)
      previous = if number == 0 { joint.rest } else { clip.frames[number - 1][at] }
      if hits is [hit] {
        expect error > 1e-9 and not keeps_to(joint.limits, hit.wanted)
        expect lone_turn(to, at, hit.wanted).degrees_from(asked) < tolerance
        expect better_spelling(joint, hit.wanted, previous) == none
      } else {
        expect hits == [] and error < tolerance
        is_copied = angles == frame[pick]
        expect is_copied or better_spelling(joint, angles, previous) == none
      }
    }
  }
}

test "a pose that's sent to another skeleton and back is unchanged, with no hit" (seed: Int) {
  var rng = random.new(seed)
  home = any_joints(edit rng, has_limits: false).map(joint => Joint {
    ..joint,
    limits: Limits { x: Range(-20.0, 170.0), y: Range(-135.0, 45.0), z: Range(90.0, 200.0) },
  })

  away = home.map(joint => Joint { name: joint.name, order: :yzx, rest: any_angles(edit rng) })
  names = home.map(joint => (joint.name, joint.name))
  frames =
    any_frames(edit rng, home.size).map(frame => frame.map(pose => home[0].limits.clamp(pose)))
  there = transfer(Skeleton(home), Skeleton(away), names, frames)
  back = transfer(Skeleton(away), Skeleton(home), names, there.frames)
  expect back.report.hits == []
  for number, frame in frames {
    for at, joint in home {
      returned = matrix(back.frames[number][at], joint.order)
      expect returned.degrees_from(matrix(frame[at], joint.order)) < tolerance
    }
  }
}

test "two skeletons of the same joints, in any order, give back the very same angles" (seed: Int) {
  var rng = random.new(seed)
  from = any_joints(edit rng, has_limits: true)
  var to = copy from
  if rng.below(2) == 0 { rng.shuffle(edit to) }

  frames = any_frames(edit rng, from.size).map(frame => {
    List.filled_by(from.size, at => from[at].limits.clamp(frame[at]))
  })

  (source, target) = (Skeleton(from), Skeleton(to))
  clip = transfer(source, target, retarget.matching_names(source, target), frames)
  expect clip.report.hits == []
  for number, frame in frames {
    for at, joint in to {
      expect clip.frames[number][at] == frame[joint.name.to_int() else panic("it's a position")]
    }
  }
}

fn map_angles(angles: Angles, f: fn(F64) -> F64) -> Angles {
  Angles { x: f(angles.x), y: f(angles.y), z: f(angles.z) }
}

// Adds whole turns, a few or a great many, and sometimes goes through radians.
fn any_rewinding(edit rng: Rng, angle: F64) -> F64 {
  wound = angle + 360.0 * F64((rng.below(5) - 2) * [1, 1, 1_000_000][rng.below(3)])
  if rng.below(2) == 0 { wound } else { wound.to_radians().to_degrees() }
}

// Returns a new parent for a joint, and the joint with what's left of its rest, in any order.
fn split_rest(edit rng: Rng, joint: Joint) -> (Joint, Joint) {
  (name, order) = ("above {joint.name}", Order.all[rng.below(6)])
  above = Joint { name, parent: joint.parent, order, rest: any_angles(edit rng) }
  whole = euler.to_rotation(joint.rest, joint.order)
  rest = euler.from_rotation(euler.to_rotation(above.rest, order).inverse().times(whole), order)
  (above, Joint { name: joint.name, parent: name, order, rest })
}

test "like joints give back the very same angles, however the rests above are written" (seed: Int) {
  var rng = random.new(seed)
  from = any_joints(edit rng, has_limits: true)
  var to = copy from, alike = List<Size>()
  for at, joint in from {
    if rng.below(3) == 0 {
      (above, below) = split_rest(edit rng, joint)
      to[at] = below
      to.push(above)
    } else {
      to[at].rest = map_angles(joint.rest, angle => any_rewinding(edit rng, angle))
      alike.push(at)
    }
  }

  frames = any_frames(edit rng, from.size).map(frame => {
    List.filled_by(from.size, at => from[at].limits.clamp(frame[at]))
  })

  clip = by_each_transfer(Skeleton(from), Skeleton(to), frames)
  expect clip.hits == []
  for number, frame in frames {
    for at in alike { expect clip.frames[number][at] == frame[at] }
  }
}

test "however slightly two rigs' rests differ, every bone turns the same way" (seed: Int) {
  var rng = random.new(seed)
  from = any_joints(edit rng, has_limits: false)
  most = 0.1.powi(2 + rng.below(6))
  to = from.map(joint => Joint {
    ..joint,
    rest: map_angles(joint.rest, angle => angle + most * (2.0 * rng.float() - 1.0)),
  })

  frames = any_frames(edit rng, from.size)
  clip = by_each_transfer(Skeleton(from), Skeleton(to), frames)
  for number, frame in frames {
    for at, angles in clip.frames[number] {
      expect lone_turn(to, at, angles).degrees_from(lone_turn(from, at, frame[at])) < tolerance
    }
  }
}

test "between the same joints, angles near a limit are only clamped, not respelled" (seed: Int) {
  var rng = random.new(seed)
  joints = any_joints(edit rng, has_limits: true)
  frames = any_frames(edit rng, joints.size).map(frame => {
    List.filled_by(joints.size, at => {
      Angles { x, y, z } = joints[at].limits.clamp(frame[at])
      nudge = [1e-6, -1e-6, 0.5, -0.5][rng.below(4)]
      Angles { x: x + nudge, y: y - nudge, z: z + nudge }
    })
  })

  rig = Skeleton(joints)
  clip = transfer(rig, rig, retarget.matching_names(rig, rig), frames)
  for number, frame in frames {
    for at, joint in joints {
      (given, angles) = (frame[at], clip.frames[number][at])
      plain = joint.limits.clamp(given)
      asked = matrix(given, joint.order)
      error = matrix(angles, joint.order).degrees_from(asked)
      if has_spelling_further_in(joint, given) {
        expect error < total_outside(joint.limits, given) + tolerance
        continue
      }

      expect error < matrix(plain, joint.order).degrees_from(asked) + tolerance

      // Near gimbal lock, each outer axis may take up the other's half degree. If its range is
      // about a full turn or more, that can carry it around to the other end.
      from_lock = given.about(joint.order.middle).to_radians().cos()
      is_near_lock = from_lock.abs() < 0.26

      // The nearest pose may be across gimbal lock, or anywhere along it. Elsewhere, the outer axes
      // can move about four times as far as the rotation does.
      takes_nearest = limit_count(joint.limits) >= 2 and total_outside(joint.limits, given) > 1e-5
      is_across = from_lock * angles.about(joint.order.middle).to_radians().cos() < 0.0
      if takes_nearest and (is_near_lock or is_across) { continue }

      most = if takes_nearest { 4.0 * error + 0.5 } else { 1.0 }
      for axis in Axis.all {
        moved = (angles.about(axis) - plain.about(axis)).abs()
        is_wide = joint.limits.about(axis) is some(range) and range.high - range.low > 358.0
        may_go_around = is_wide and (is_near_lock or takes_nearest)
        expect moved < most + tolerance or (may_go_around and moved.is_near(360.0, most + 1.0))
      }
    }
  }
}

// With so few rests and orders, two joints often match in some ways and not in others.
fn any_plain_leg() -> List<Joint> {
  (hip, knee) = (each(0.0, 90.0, -90.0), each(0.0, 90.0, -90.0))
  [
    Joint { name: "hip", order: :xyz, rest: Angles { z: hip } },
    Joint { name: "knee", parent: "hip", order: each(Order.xyz, :zxy), rest: Angles { z: knee } },
  ]
}

test "between legs that are partly alike, the knee turns as its source does" {
  (from, to) = (any_plain_leg(), any_plain_leg())
  bent = Angles { x: 40.0, y: -25.0, z: 10.0 }
  clip = transfer(Skeleton(from), Skeleton(to), [("knee", "knee")], [[Angles {}, bent]])
  expect lone_turn(to, 1, clip.frames[0][1]).degrees_from(lone_turn(from, 1, bent)) < tolerance
}
