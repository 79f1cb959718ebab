// Rounds clips on random skeletons, and compares them with the unrounded clips.
import random { Rng }
import retarget {
  Angles, Axis, Frame, Joint, JointReport, Places, Range, Skeleton, Stance, transfer,
  transfer_lined_up,
}
import ./rigs { any_angles, any_frames, any_joints, keeps_to }

data Job {
  source: Skeleton,
  target: Skeleton,
  names: List<(Text, Text)>,
  frames: List<Frame>,
  count: Int,
}

// Some ranges are only a unit or two wide, so they may hold no rounded number.
fn any_job(edit rng: Rng) -> Job {
  count = rng.below(7)
  from = any_joints(edit rng, has_limits: false)
  var to = any_joints(edit rng, has_limits: true), names = List<(Text, Text)>()
  for edit joint in to {
    if rng.below(3) == 0 {
      unit = 0.1.powi(count)
      joint.limits.x = Range(joint.rest.x - unit * rng.float(), joint.rest.x + unit * rng.float())
    }

    if rng.below(4) > 0 { names.push((from[rng.below(from.size)].name, joint.name)) }
  }

  frames = any_frames(edit rng, from.size)
  Job { source: Skeleton(from), target: Skeleton(to), names, frames, count }
}

// Returns the numbers in the range that have this many places and are less than a unit away.
fn choices(angle: F64, limit: Range?, count: Int) -> List<F64> {
  digits = angle.to_fixed(count).replace(".", "").to_int() else panic("it's a number")
  [digits - 1, digits, digits + 1]
    .map(each => F64.from_decimal(each, -count))
    .filter(number => (number - angle).abs() < F64.from_decimal(1, -count))
    .filter(number => limit?.has(number) else true)
}

fn check_angle(rounded: F64, exact: F64, limit: Range?, count: Int) {
  numbers = choices(exact, limit, count)
  expect if numbers.is_empty() { rounded == exact } else { numbers.has(rounded) }
  expect numbers.all(number => (rounded - exact).abs() <= (number - exact).abs() + 1e-12)
  expect rounded != 0.0 or rounded.bits() == 0
}

fn Job.check(self, joints: [JointReport], rounded: [Frame], exact: [Frame]) {
  expect rounded.size == exact.size
  for number, pose in rounded {
    for to, joint in @target.joints() {
      expect keeps_to(joint.limits, pose[to])
      if joints[to].motion is :at_rest {
        expect pose[to] == joint.rest
        continue
      }

      for axis in Axis.all {
        unrounded = exact[number][to].about(axis)
        check_angle(pose[to].about(axis), unrounded, joint.limits.about(axis), @count)
      }
    }
  }
}

test "a plain clip's angles go to the nearest numbers within the limits" (seed: Int) {
  var rng = random.new(seed)
  job = any_job(edit rng)
  exact = transfer(job.source, job.target, job.names, job.frames)
  rounded = transfer(job.source, job.target, job.names, job.frames, Places(job.count))
  expect rounded.report == exact.report
  job.check(exact.report.joints, rounded.frames, exact.frames)
}

test "so do a lined-up clip's, with any stance and pins" (seed: Int) {
  var rng = random.new(seed)
  job = any_job(edit rng)
  Job { source, target, names, frames, count } = job
  stance: Stance = [("0", any_angles(edit rng))]
  pins = names.map(pair => pair.1).filter(_ => rng.below(2) == 0)
  exact = transfer_lined_up(source, target, names, frames, stance, [], pins)
  rounded = transfer_lined_up(source, target, names, frames, stance, [], pins, Places(count))
  expect rounded.report == exact.report
  job.check(exact.report.joints, rounded.frames, exact.frames)
}
