// Tries the lined-up transfer on random skeletons, against a plain model with matrices.
import random { Rng }
import retarget {
  Angles, Frame, Joint, Limits, LinedUpClip, Order, Skeleton, Stance, matching_names, tolerance,
  transfer_lined_up,
}
import ./cases { by_lining_up, by_plain, hits_of }
import ./rigs { any_angles, any_frames, any_joints, keeps_to, parent_world, world }
import ../src/model { Matrix, identity, matrix }
import ../src/nearest_model { least_miss }
import ../src/spelling_model { better_spelling, distance, limit_count }

data Rig { joints: List<Joint>, stance: Stance }

// The joints are in any order, under one root or more. About half have limits. In a plain rig, they
// have one order and mostly rest at 0, so that two such rigs are partly alike.
fn any_rig(edit rng: Rng, is_plain: Bool) -> Rig {
  var joints = any_joints(edit rng, has_limits: true), stance = Stance()
  for edit joint in joints {
    if rng.below(2) == 0 { joint.limits = Limits {} }
    if rng.below(8) == 0 { joint.parent = none }
    if is_plain {
      (joint.order, joint.rest) = (:xyz, joint.limits.clamp(Angles {}))
    }

    if rng.below(if is_plain { 8 } else { 2 }) == 0 {
      stance.push((joint.name, any_angles(edit rng)))
    }
  }

  rng.shuffle(edit joints)
  Rig { joints, stance }
}

fn Rig.parent(self, at: Size) -> Size? {
  @joints.find_where(joint => joint.name == @joints[at].parent)
}

// Returns the joint's name and those of all the joints above it.
fn Rig.lineage(self, at: Size) -> List<Text> {
  (if @parent(at) is some(parent) { @lineage(parent) } else { [] }) + [@joints[at].name]
}

fn Rig.stance_world(self, at: Size) -> Matrix {
  pose =
    @joints.map(joint => @stance.first_where(entry => entry.0 == joint.name)?.1 else joint.rest)
  world(@joints, pose, at)
}

fn Rig.turn(self, pose: [Angles], at: Size) -> Matrix {
  world(@joints, pose, at).times(@stance_world(at).inverse())
}

// `sources` has the position of each target joint's source.
data Job { source: Rig, target: Rig, sources: List<Int?>, pins: List<Text>, frames: List<Frame> }

fn any_job(seed: Int) -> Job {
  var rng = random.new(seed)
  is_plain = rng.below(2) == 0
  (source, target) = (any_rig(edit rng, is_plain), any_rig(edit rng, is_plain))
  var sources = List<Int?>(), pins = List<Text>()
  for joint in target.joints {
    is_mapped = rng.below(4) > 0
    sources.push(if is_mapped { rng.below(source.joints.size) } else { none })
    if is_mapped and rng.below(3) == 0 { pins.push(joint.name) }
  }

  frames = any_frames(edit rng, source.joints.size)
  Job { source, target, sources, pins, frames }
}

fn Job.run(self) -> LinedUpClip {
  var names = List<(Text, Text)>()
  for to, joint in @target.joints {
    if @sources[to] is some(from) { names.push((@source.joints[from].name, joint.name)) }
  }

  (source, target) = (Skeleton(@source.joints), Skeleton(@target.joints))
  transfer_lined_up(source, target, names, @frames, @source.stance, @target.stance, @pins)
}

// Returns how a target joint would face if no joint had limits. The world is above a root.
fn Job.free_world(self, frame: Frame, joint: Size?) -> Matrix {
  to = joint else return identity
  if @sources[to] is some(from) {
    return @source.turn(frame, from).times(@target.stance_world(to))
  }

  Joint { rest, order, .. } = @target.joints[to]
  @free_world(frame, @target.parent(to)).times(matrix(rest, order))
}

test "a mapped joint meets its aim, unless it or an unpinned joint's ancestor has a hit" (
  seed: Int,
) {
  job = any_job(seed)
  clip = job.run()
  for number, pose in clip.frames {
    hit_joints = clip.report.hits.filter(hit => hit.frame == number).map(hit => hit.joint)
    for to, joint in job.target.joints {
      expect keeps_to(joint.limits, pose[to])
      from = job.sources[to] else continue
      lineage = job.target.lineage(to)
      is_excused = if job.pins.has(joint.name) {
        hit_joints.has(joint.name)
      } else {
        lineage.any(name => hit_joints.has(name))
      }

      error = job.target.turn(pose, to).degrees_from(job.source.turn(job.frames[number], from))
      expect is_excused or error < tolerance * F64(lineage.size)
    }
  }
}

test "each joint stays at rest, gets the rotation that it wants, or has a hit" (seed: Int) {
  job = any_job(seed)
  clip = job.run()
  for number, frame in job.frames {
    pose = clip.frames[number]
    for to, joint in job.target.joints {
      hits = clip.report.hits.filter(hit => hit.frame == number and hit.joint == joint.name)
      from = job.sources[to] else {
        expect pose[to] == joint.rest and hits == []
        continue
      }

      base = if job.pins.has(joint.name) {
        parent_world(job.target.joints, pose, to)
      } else {
        job.free_world(frame, job.target.parent(to))
      }

      asked = base.inverse().times(job.free_world(frame, to))
      error = matrix(pose[to], joint.order).degrees_from(asked)
      previous = if number == 0 { joint.rest } else { clip.frames[number - 1][to] }
      spelling = hits.first()?.wanted else pose[to]
      expect matrix(spelling, joint.order).degrees_from(asked) < tolerance
      may_be_copied = matrix(frame[from], joint.order).degrees_from(asked) < tolerance
      expect may_be_copied or better_spelling(joint, spelling, previous) == none
      if hits.is_empty() { continue }

      expect hits.size == 1 and error > 1e-9 and not keeps_to(joint.limits, spelling)

      // The search is slow, so it's only run on one frame.
      if number == 1 and limit_count(joint.limits) >= 2 {
        expect error < least_miss(joint.order, joint.limits, asked, pose[to]) + tolerance
      }
    }
  }
}

test "an unmapped source joint is carried if a mapped one is below it, and else unused" (
  seed: Int,
) {
  job = any_job(seed)
  above = job.sources.filter_map(from => from).flat_map(from => job.source.lineage(from))
  var carried = List<Text>(), unused = List<Text>()
  for from, joint in job.source.joints {
    if job.sources.has(from) { continue }
    if above.has(joint.name) { carried.push(joint.name) } else { unused.push(joint.name) }
  }

  report = job.run().report
  expect report.carried_sources == carried and report.unused_sources == unused
}

test "the same joints and stance, in any order, give back the very same angles" (seed: Int) {
  var rng = random.new(seed)
  source = any_rig(edit rng, is_plain: false)
  var target = copy source
  rng.shuffle(edit target.joints)
  rng.shuffle(edit target.stance)
  sources = target.joints.map(joint => source.joints.find_where(other => other.name == joint.name))
  pins = target.joints.map(joint => joint.name).filter(_ => rng.below(2) == 0)

  // Every other frame is wholly within the limits.
  var frames = any_frames(edit rng, source.joints.size)
  for number in 1..frames.size by 2 {
    for at, joint in source.joints { frames[number][at] = joint.limits.clamp(frames[number][at]) }
  }

  clip = Job { source, target, sources, pins, frames }.run()
  expect clip.report.hits.all(hit => hit.frame % 2 == 0)
  for number in 1..frames.size by 2 {
    expect clip.frames[number]
      == sources.map(from => frames[number][from else panic("it's mapped")])
  }
}

test "on trees of one shape with no stances or pins, the two transfers agree" (seed: Int) {
  var rng = random.new(seed)
  from = any_joints(edit rng, has_limits: true)

  // Some joints stay as they are, so that their angles are copied.
  to = from.map(joint => match rng.below(4) {
    0 => Joint { ..joint, order: Order.all[rng.below(6)] }
    1 => Joint { ..joint, rest: any_angles(edit rng) }
    else => joint
  })

  // These have no round angles, at which a tie between spellings could fall either way.
  frames = any_frames(edit rng, from.size).map(frame => frame.map(angles => Angles {
    x: angles.x + rng.float(),
    y: angles.y + rng.float(),
    z: angles.z + rng.float(),
  }))

  (source, target) = (Skeleton(from), Skeleton(to))
  plain = by_plain(source, target, matching_names(source, target), frames)
  lined_up = by_lining_up(source, target, matching_names(source, target), frames)
  expect hits_of(lined_up) == hits_of(plain)
  for number, pose in plain.frames {
    for at, angles in pose {
      expect distance(lined_up.frames[number][at], angles) < tolerance
    }
  }
}
