// Random skeletons and frames for the tests, and forward kinematics with plain matrices.
import random { Rng }
import retarget { Angles, Frame, Joint, Limits, Order, Range }
import ../src/model { Matrix, identity, matrix }

// Half of these are multiples of 45 degrees, so that gimbal lock and the ends of ranges come up.
fn any_angle(edit rng: Rng) -> F64 {
  if rng.below(2) == 0 { 45.0 * F64(rng.below(17) - 8) } else { 720.0 * rng.float() - 360.0 }
}

pub fn any_angles(edit rng: Rng) -> Angles {
  Angles { x: any_angle(edit rng), y: any_angle(edit rng), z: any_angle(edit rng) }
}

fn any_range(edit rng: Rng, rest: F64) -> Range? {
  if rng.below(4) == 0 { return none }
  Range(rest - any_angle(edit rng).abs() / 2.0, rest + any_angle(edit rng).abs() / 2.0)
}

// Each joint is named by its position, and its parent comes before it.
pub fn any_joints(edit rng: Rng, has_limits: Bool) -> List<Joint> {
  List.filled_by(1 + rng.below(6), at => {
    rest = any_angles(edit rng)
    var joint = Joint { name: "{at}", order: Order.all[rng.below(6)], rest }
    if at > 0 { joint.parent = "{rng.below(at)}" }
    if has_limits {
      joint.limits.x = any_range(edit rng, rest.x)
      joint.limits.y = any_range(edit rng, rest.y)
      joint.limits.z = any_range(edit rng, rest.z)
    }

    joint
  })
}

pub fn any_frames(edit rng: Rng, size: Size) -> List<Frame> {
  List.filled_by(8, _ => List.filled_by(size, _ => any_angles(edit rng)))
}

pub fn parent_world(joints: [Joint], pose: [Angles], at: Size) -> Matrix {
  parent = joints.find_where(joint => joint.name == joints[at].parent) else return identity
  world(joints, pose, parent)
}

pub fn world(joints: [Joint], pose: [Angles], at: Size) -> Matrix {
  parent_world(joints, pose, at).times(matrix(pose[at], joints[at].order))
}

pub fn rests(joints: [Joint]) -> List<Angles> { joints.map(joint => joint.rest) }

fn is_inside(limit: Range?, angle: F64) -> Bool {
  range = limit else return true
  range.low <= angle <= range.high
}

pub fn keeps_to(limits: Limits, angles: Angles) -> Bool {
  is_inside(limits.x, angles.x) and is_inside(limits.y, angles.y) and is_inside(limits.z, angles.z)
}
