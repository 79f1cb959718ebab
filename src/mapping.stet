// Carries one source joint's rotation over to one target joint.

must not panic

import ./euler { Angles, Axis, Order, Rotation, degrees_apart, float_error }
import ./skeleton { Skeleton }

// All that doesn't change between frames is multiplied out into `before` and `after`.
pub type Mapping {
  pub readonly from: Size,
  // True if the joints have the same order and rest the same way, so that the source's angles mean
  // the same thing on the target.
  pub readonly is_alike: Bool,
  source_order: Order,
  before: Rotation,
  after: Rotation,
}

// `from` and `to` are the joints' positions in their skeletons.
pub fn Mapping.new(source: Skeleton, from: Size, target: Skeleton, to: Size) -> Mapping {
  require from < source.joints().size, to < target.joints().size
  claim result.from == from
  claim if identical(source.joints(), target.joints()) and from == to { result.is_alike }

  // Angles are copied between like joints, and never where they'd mean different things.
  claim result.is_alike
    == (source.joints()[from].order == target.joints()[to].order
      and (every axis: Axis {
        is_same_angle(source.joints()[from].rest.about(axis), target.joints()[to].rest.about(axis))
      })
      and face_alike(source.world_rest(from), target.world_rest(to)))

  (source_joint, target_joint) = (source.joints()[from], target.joints()[to])

  // This takes the source joint's axes to the target joint's, with both skeletons at rest.
  reframe = target.world_rest(to).inverse().times(source.world_rest(from))

  // target = target rest * reframe * (source rest^-1 * source) * reframe^-1
  before = target_joint.rest_rotation().times(reframe).times(source_joint.rest_rotation().inverse())

  // The joints' own rests are compared as angles, since limits are written for one spelling.
  is_alike = source_joint.order == target_joint.order
    and Axis.all.all(
      axis => is_same_angle(source_joint.rest.about(axis), target_joint.rest.about(axis))
    )
    and face_alike(source.world_rest(from), target.world_rest(to))

  Mapping { from, is_alike, source_order: source_joint.order, before, after: reframe.inverse() }
}

// Returns the target joint's rotation from its parent, given the source joint's.
pub fn Mapping.rotation(self, source_angles: Angles) -> Rotation {
  @before.times(euler.to_rotation(source_angles, @source_order)).times(@after)
}

// True if two angles differ only by whole turns and floating-point error.
fn is_same_angle(a: F64, b: F64) -> Bool { a == b or degrees_apart(a, b) <= float_error }

// True if two rotations differ only by floating-point error.
internal fn face_alike(a: Rotation, b: Rotation) -> Bool {
  // The bits are compared too, so that a rotation is proved like itself without any arithmetic.
  a.parts.map(part => part.bits()) == b.parts.map(part => part.bits())
    or a.inverse().times(b).to_rotation_vector().length().to_degrees() <= float_error
}
