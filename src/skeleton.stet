// A tree of joints, checked once so that retargeting can rely on it.

must only panic explicitly

import idmap { Groups, Id, IdMap, NamedIdMap }
import extra/space
import ./euler { Angles, Order, Rotation }
import ./limits { Limits }

// `rest` is the joint's rotation from its parent in the rest pose, written in `order`. A root has
// no parent.
pub data Joint {
  name: Text,
  parent: Text? = none,
  order: Order,
  rest: Angles = Angles {},
  limits: Limits = Limits {},
}

// Each case holds the name of the joint that's at fault.
pub type SkeletonError =
  | duplicate_name(Text)
  | unknown_parent(Text)
  | own_ancestor(Text)
  | invalid_rest(Text)

pub SkeletonError is Shown {
  fn text(self) -> Text {
    match self {
      :duplicate_name(joint) => "more than one joint is named {joint}"
      :unknown_parent(joint) => "the parent of {joint} isn't in the skeleton"
      :own_ancestor(joint) => "{joint} is its own ancestor"
      :invalid_rest(joint) => "a rest angle of {joint} isn't a number within max_angle of 0"
    }
  }
}

pub type Skeleton {
  internal readonly named: NamedIdMap<Text, Joint>,
  // Each joint's rest rotation from the world, in the order of the joints.
  world_rests: List<Rotation>,
}
  claim @world_rests.size == @named.by_id.values.size
  claim finds_by_name(@named)
  claim every joint in @named.by_id.values { limits.are_angles(joint.rest) }

// A name finds the joint that has it, and no other.
spec fn finds_by_name(named: NamedIdMap<Text, Joint>) -> Bool {
  (every name: Text {
    if named.find(name) is some(id) { named.has(id) and named.at(id).name == name }
  }) and every at, joint in named.by_id.values { named.find(joint.name) == named.by_id.id_at(at) }
}

// A joint may be listed before its parent, and there may be several roots.
pub fn Skeleton.new(joints: [Joint]) -> Skeleton fails SkeletonError {
  claim if succeeds { identical(result.joints(), joints) }

  var named = NamedIdMap<Text, Joint>.new()
  for position, joint in joints {
    invariant identical(named.by_id.values, joints[..position])
    invariant finds_by_name(named)
    invariant every added in named.by_id.values { limits.are_angles(added.rest) }

    if not limits.are_angles(joint.rest) { fail :invalid_rest(joint.name) }
    if named.add(joint.name, joint) is none { fail :duplicate_name(joint.name) }
  }

  world_rests = compose_rests(named.by_id, link_parents(named))
  Skeleton { named, world_rests }
}

// Returns the joints in the order that they were given, which is also the order of a frame.
pub fn Skeleton.joints(self) -> [Joint] { @named.by_id.values }

// Returns where the joint with this name is in a frame.
pub fn Skeleton.position_of(self, name: Str) -> Size? {
  claim if result is some(at) { at < @joints().size and @joints()[at].name == name }
  claim if result is none {
    every joint in @joints() { joint.name != name }
  }

  @named.by_id.position_of(try @named.find(name))
}

pub fn Skeleton.rest_pose(self) -> List<Angles> { @joints().map(joint => joint.rest) }

internal fn Skeleton.world_rest(self, position: Size) -> Rotation {
  require position < @joints().size

  @world_rests[position]
}

fn link_parents(named: NamedIdMap<Text, Joint>) -> Groups<Joint, Joint> fails SkeletonError {
  claim if succeeds { result.joins(named.by_id, named.by_id) }

  var parents = Groups<Joint, Joint>.new()
  for position, joint in named.by_id.values {
    name = joint.parent else continue
    parent = named.find(name) else fail :unknown_parent(joint.name)
    parents.put(parent, named.by_id.id_at(position))
  }

  parents
}

// Works out each joint's rest rotation from the world. It climbs to the nearest ancestor that's
// done and comes back down, with no recursion, so a chain can be any length.
fn compose_rests(joints: IdMap<Joint>, parents: Groups<Joint, Joint>) -> List<Rotation>
    fails SkeletonError {
  proved require parents.joins(joints, joints)
  claim if succeeds { result.size == joints.values.size }

  var world_rests = Map<Id<Joint>, Rotation>()
  joints.ids().map(id => {
    var chain = List<Id<Joint>>(), next = some(id)
    while next is some(ancestor) and not world_rests.has(ancestor) {
      invariant if next is some(link) { joints.has(link) }
      invariant every link in chain { joints.has(link) }
      decreases joints.values.size - chain.size

      // A chain with more links than there are joints has gone around a loop.
      if chain.size >= joints.size() { fail SkeletonError.own_ancestor(joints.at(ancestor).name) }
      chain.push(ancestor)
      next = parents.owner_of(ancestor)
    }

    var rotation: Rotation = space.Quat.identity()
    if next is some(done) { rotation = world_rests[done] }
    for link in reverse chain {
      rotation = rotation.times(joints.at(link).rest_rotation())
      world_rests[link] = rotation
    }

    rotation
  })
}

internal fn Joint.rest_rotation(self) -> Rotation { euler.to_rotation(@rest, @order) }
