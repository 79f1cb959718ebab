// Carries one source joint's rotation over to one target joint.

must not panic

import ./euler { Angles, Order, Rotation }
import ./skeleton { Skeleton }

// All that doesn't change between frames is multiplied out into `before` and `after`.
pub type Mapping {
  pub readonly from: Size,
  // True if the joints have the same order and rest the same way, so that the source's angles mean
  // the same thing on the target.
  pub readonly is_direct: Bool,
  source_order: Order,
  before: Rotation,
  after: Rotation,
}

// `from` and `to` are the joints' positions in their skeletons.
pub fn Mapping.new(source: Skeleton, from: Size, target: Skeleton, to: Size) -> Mapping {
  require from < source.joints().size, to < target.joints().size
  claim result.from == from
  claim if identical(source.joints(), target.joints()) and from == to { result.is_direct }

  // Angles are never copied between joints on which they'd mean different things.
  claim if result.is_direct {
    source.joints()[from].order == target.joints()[to].order
      and source.joints()[from].rest == target.joints()[to].rest
      and every part in 0..4 {
        source.world_rest(from).parts[part].bits() == target.world_rest(to).parts[part].bits()
      }
  }

  (source_joint, target_joint) = (source.joints()[from], target.joints()[to])

  // This takes the source joint's axes to the target joint's, with both skeletons at rest.
  reframe = target.world_rest(to).inverse().times(source.world_rest(from))

  // target = target rest * reframe * (source rest^-1 * source) * reframe^-1
  before = target_joint.rest_rotation().times(reframe).times(source_joint.rest_rotation().inverse())

  is_direct = source_joint.order == target_joint.order
    and source_joint.rest == target_joint.rest
    and has_same_bits(source.world_rest(from), target.world_rest(to))

  Mapping { from, is_direct, source_order: source_joint.order, before, after: reframe.inverse() }
}

// Returns the target joint's rotation from its parent, given the source joint's.
pub fn Mapping.rotation(self, source_angles: Angles) -> Rotation {
  @before.times(euler.to_rotation(source_angles, @source_order)).times(@after)
}

// Unlike `==`, this is true of any rotation and itself, with no need to rule out a NaN.
internal fn has_same_bits(a: Rotation, b: Rotation) -> Bool {
  a.parts.map(part => part.bits()) == b.parts.map(part => part.bits())
}
