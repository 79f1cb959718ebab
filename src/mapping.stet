// Carries one source joint's rotation over to one target joint.

must not panic

import ./euler { Angles, Order, Rotation }
import ./skeleton { Skeleton }

// All that doesn't change between frames is multiplied out into `before` and `after`.
pub type Mapping { pub readonly from: Size, source_order: Order, before: Rotation, after: Rotation }

// `from` and `to` are the joints' positions in their skeletons.
pub fn Mapping.new(source: Skeleton, from: Size, target: Skeleton, to: Size) -> Mapping {
  require from < source.joints().size, to < target.joints().size

  (source_joint, target_joint) = (source.joints()[from], target.joints()[to])

  // This takes the source joint's axes to the target joint's, with both skeletons at rest.
  reframe = target.world_rest(to).inverse().times(source.world_rest(from))

  // target = target rest * reframe * (source rest^-1 * source) * reframe^-1
  before = target_joint.rest_rotation().times(reframe).times(source_joint.rest_rotation().inverse())
  Mapping { from, source_order: source_joint.order, before, after: reframe.inverse() }
}

// Returns the target joint's rotation from its parent, given the source joint's.
pub fn Mapping.rotation(self, source_angles: Angles) -> Rotation {
  @before.times(euler.to_rotation(source_angles, @source_order)).times(@after)
}
