// A tree of joints, checked once so that retargeting can rely on it.

must only panic explicitly

import idmap { Groups, Id, IdMap, NamedIdMap }
import extra/space
import ./euler { Angles, Order, Rotation }
import ./limits { Limits }

// `rest` is the joint's rotation from its parent in the rest pose, written in `order`. A root has
// no parent.
pub data Joint {
  name: Text,
  parent: Text? = none,
  order: Order,
  rest: Angles = Angles {},
  limits: Limits = Limits {},
}

// Each case holds the name of the joint that's at fault.
pub type SkeletonError =
  | duplicate_name(Text)
  | unknown_parent(Text)
  | own_ancestor(Text)
  | invalid_rest(Text)

pub SkeletonError is Shown {
  fn text(self) -> Text {
    match self {
      :duplicate_name(joint) => "more than one joint is named {joint}"
      :unknown_parent(joint) => "the parent of {joint} isn't in the skeleton"
      :own_ancestor(joint) => "{joint} is its own ancestor"
      :invalid_rest(joint) => "a rest angle of {joint} isn't a number within max_angle of 0"
    }
  }
}

pub type Skeleton {
  internal readonly named: NamedIdMap<Text, Joint>,
  // Each joint's rest rotation from the world, in the order of the joints.
  world_rests: List<Rotation>,
  // The position of each joint's parent.
  internal readonly parents: List<Size?>,
  // The joints' positions, with each parent before its children.
  internal readonly top_down: List<Size>,
}
  claim @world_rests.size == @named.by_id.values.size
  claim are_world_rests(@world_rests, @named.by_id.values)
  claim are_parents(@parents, @named.by_id.values)
  claim is_top_down(@top_down, @named.by_id.values)
  claim every at in 0..@parents.size { @top_down.has(at) }
  claim finds_by_name(@named)
  claim every joint in @named.by_id.values { limits.are_angles(joint.rest) }

// A name finds the joint that has it, and no other.
spec fn finds_by_name(named: NamedIdMap<Text, Joint>) -> Bool {
  (every name: Text {
    if named.find(name) is some(id) { named.has(id) and named.at(id).name == name }
  }) and every at, joint in named.by_id.values { named.find(joint.name) == named.by_id.id_at(at) }
}

// A joint may be listed before its parent, and there may be several roots.
pub fn Skeleton.new(joints: [Joint]) -> Skeleton fails SkeletonError {
  claim succeeds == is_valid(joints)
  claim if succeeds { identical(result.joints(), joints) }

  var named = NamedIdMap<Text, Joint>.new()
  for position, joint in joints {
    invariant identical(named.by_id.values, joints[..position])
    invariant finds_by_name(named)
    invariant every added in named.by_id.values { limits.are_angles(added.rest) }

    if not limits.are_angles(joint.rest) { fail :invalid_rest(joint.name) }
    if named.add(joint.name, joint) is none { fail :duplicate_name(joint.name) }
  }

  links = link_parents(named)
  (world_rests, top_down) = compose_rests(named.by_id, links)
  parents = List.filled_by(joints.size, at => {
    links.owner_of(named.by_id.id_at(at)).map(id => named.by_id.position_of(id))
  })

  Skeleton { named, world_rests, parents, top_down }
}

// Returns the joints in the order that they were given, which is also the order of a frame.
pub fn Skeleton.joints(self) -> [Joint] { @named.by_id.values }

// Returns where the joint with this name is in a frame.
pub fn Skeleton.position_of(self, name: Str) -> Size? {
  claim if result is some(at) { at < @joints().size and @joints()[at].name == name }
  claim if result is none {
    every joint in @joints() { joint.name != name }
  }

  @named.by_id.position_of(try @named.find(name))
}

pub fn Skeleton.rest_pose(self) -> List<Angles> { @joints().map(joint => joint.rest) }

internal fn Skeleton.world_rest(self, position: Size) -> Rotation {
  require position < @joints().size

  @world_rests[position]
}

// Returns how each joint faces in a pose, as its rotation from the world.
internal fn Skeleton.facings(self, pose: [Angles]) -> List<Rotation> {
  require pose.size == @joints().size
  claim result.size == pose.size

  var facings = List<Rotation>.filled(pose.size, space.Quat.identity())
  for at in @top_down {
    own = euler.to_rotation(pose[at], @joints()[at].order)
    facings[at] = if @parents[at] is some(parent) { facings[parent].times(own) } else { own }
  }

  facings
}

// Returns, for each joint, whether a marked joint is somewhere below it.
pub fn are_above(tree: Skeleton, marks: [Bool]) -> List<Bool> {
  require marks.size == tree.joints().size
  claim result.size == marks.size and every at, joint in tree.joints() {
    result[at] == any below, child in tree.joints() {
      child.parent == joint.name and (marks[below] or result[below])
    }
  }

  var above = List.filled(marks.size, false)
  for step, at in reverse tree.top_down {
    invariant every parent in 0..marks.size {
      if above[parent] {
        any below in 0..marks.size {
          tree.parents[below] == parent and (marks[below] or above[below])
        }
      }
    }

    invariant every below in 0..marks.size {
      if tree.parents[below] is some(parent) and (marks[below] or above[below]) {
        above[parent] or tree.top_down[..step].has(below)
      }
    }

    if tree.parents[at] is some(parent) and (marks[at] or above[at]) { above[parent] = true }
  }

  above
}

fn link_parents(named: NamedIdMap<Text, Joint>) -> Groups<Joint, Joint> fails SkeletonError {
  proved require finds_by_name(named)
  claim succeeds == has_every_parent(named.by_id.values)
  claim if succeeds { result.joins(named.by_id, named.by_id) }
  claim if succeeds { links_parents(result, named.by_id, named.by_id.values.size) }

  var parents = Groups<Joint, Joint>.new()
  for position, joint in named.by_id.values {
    name = joint.parent else continue
    parent = named.find(name) else fail :unknown_parent(joint.name)
    parents.put(parent, named.by_id.id_at(position))
  }

  parents
}

// Works out each joint's rest rotation from the world. It climbs to the nearest ancestor that's
// done and comes back down, with no recursion, so a chain can be any length. It also returns the
// joints' positions in the order that they were done.
fn compose_rests(
  joints: IdMap<Joint>,
  parents: Groups<Joint, Joint>,
) -> (List<Rotation>, List<Size>) fails SkeletonError {
  proved require parents.joins(joints, joints), links_parents(parents, joints, joints.values.size)
  claim succeeds == has_no_loop(joints.values)
  claim if succeeds {
    result.0.size == joints.values.size and are_world_rests(result.0, joints.values)
  }

  claim if succeeds {
    is_top_down(result.1, joints.values) and every at in 0..joints.values.size { result.1.has(at) }
  }

  spec all = joints.values
  var world_rests = Map<Id<Joint>, Rotation>(), in_order = List<Rotation>()
  var top_down = List<Size>()
  for position in 0..joints.size() {
    invariant in_order.size == position and are_world_rests(in_order, all)
    invariant are_done(joints, world_rests)
    invariant every at in 0..position { is_rooted(all, at, all.size) and top_down.has(at) }
    invariant is_top_down(top_down, all)
    invariant every done, _ in world_rests { top_down.has(joints.position_of(done)) }

    id = joints.id_at(position)
    var chain = List<Id<Joint>>(), next = some(id)
    while next is some(ancestor) and not world_rests.has(ancestor) {
      invariant if next is some(link) { joints.has(link) }
      invariant every link in chain { joints.has(link) }
      invariant (chain.first() else next) == id
      invariant every at, link in chain { parents.owner_of(link) == (chain.get(at + 1) else next) }
      invariant if is_rooted(all, position, all.size) and next is some(link) {
        is_rooted(all, joints.position_of(link), all.size - chain.size)
      }

      decreases joints.values.size - chain.size

      // A chain with more links than there are joints has gone around a loop.
      if chain.size >= joints.size() { fail SkeletonError.own_ancestor(joints.at(ancestor).name) }
      chain.push(ancestor)
      next = parents.owner_of(ancestor)
    }

    var rotation: Rotation = space.Quat.identity()
    if next is some(done) { rotation = world_rests[done] }
    for at, link in reverse chain {
      invariant are_done(joints, world_rests)
      invariant is_top_down(top_down, all)
      invariant every earlier in 0..position { top_down.has(earlier) }
      invariant every done, _ in world_rests { top_down.has(joints.position_of(done)) }
      invariant match chain.get(at) else next {
        some(done) => identical(world_rests.get(done), some(rotation))
        none => identical(rotation, space.Quat.identity())
      }

      rotation = rotation.times(joints.at(link).rest_rotation())
      world_rests[link] = rotation
      top_down.push(joints.position_of(link))
    }

    proof pigeonhole(world_rests.keys(), key => key, joints.ids())
    prove world_rests.size <= all.size
    prove world_rests.has(id)
    in_order.push(rotation)
  }

  (in_order, top_down)
}

internal fn Joint.rest_rotation(self) -> Rotation { euler.to_rotation(@rest, @order) }

// The claims above are written in these terms.

// The joints have their own names and real rest angles, and make up one or more trees.
pub spec fn is_valid(joints: [Joint]) -> Bool {
  (every at, joint in joints {
    limits.are_angles(joint.rest) and every other in joints[..at] { other.name != joint.name }
  })
    and has_every_parent(joints)
    and has_no_loop(joints)
}

spec fn has_every_parent(joints: [Joint]) -> Bool {
  every joint in joints { has_parent(joints, joint) }
}

spec fn has_parent(joints: [Joint], joint: Joint) -> Bool {
  joint.parent is none or parent_of(joints, joint) is not none
}

spec fn parent_of(joints: [Joint], joint: Joint) -> Int? {
  name = try joint.parent
  joints.find_where(other => other.name == name)
}

// From any joint, the way up to a root passes no more joints than there are.
spec fn has_no_loop(joints: [Joint]) -> Bool {
  every at in 0..joints.size { is_rooted(joints, at, joints.size) }
}

// The way up from this joint to a root has at most `most` joints on it, counting both ends.
spec fn is_rooted(joints: [Joint], at: Int, most: Int) -> Bool {
  if most <= 0 { return false }
  joint = joints.get(at) else return false
  parent = parent_of(joints, joint) else return true
  is_rooted(joints, parent, most - 1)
}

spec fn are_parents(parents: [Size?], joints: [Joint]) -> Bool {
  parents.size == joints.size
    and every at, joint in joints { parents[at] == parent_of(joints, joint) }
}

// These are joints' positions, and each comes after its parent's.
spec fn is_top_down(order: [Size], joints: [Joint]) -> Bool {
  every step, at in order {
    at < joints.size
      and if parent_of(joints, joints[at]) is some(parent) { order[..step].has(parent) }
  }
}

spec fn are_world_rests(rotations: [Rotation], joints: [Joint]) -> Bool {
  every at, rotation in rotations { identical(rotation, world_rest_of(joints, at, joints.size)) }
}

// The product of the rest rotations from a root down to this joint, if `is_rooted` holds.
spec fn world_rest_of(joints: [Joint], at: Int, most: Int) -> Rotation {
  origin: Rotation = space.Quat.identity()
  if most <= 0 { return origin }
  joint = joints.get(at) else return origin
  parent = parent_of(joints, joint) else return origin.times(joint.rest_rotation())
  world_rest_of(joints, parent, most - 1).times(joint.rest_rotation())
}

// The first `count` joints are linked to their parents, and the rest aren't linked yet.
spec fn links_parents(parents: Groups<Joint, Joint>, joints: IdMap<Joint>, count: Int) -> Bool {
  every at, joint in joints.values {
    if at < count and parent_of(joints.values, joint) is some(parent) {
      parents.owner_of(joints.id_at(at)) == joints.id_at(parent)
    } else {
      parents.owner_of(joints.id_at(at)) is none
    }
  }
}

// A joint is only done after its parent, so its way up passes no more joints than are done.
spec fn are_done(joints: IdMap<Joint>, world_rests: Map<Id<Joint>, Rotation>) -> Bool {
  every id, rotation in world_rests {
    joints.has(id)
      and is_rooted(joints.values, joints.position_of(id), world_rests.size)
      and identical(
        rotation,
        world_rest_of(joints.values, joints.position_of(id), world_rests.size),
      )
  }
}

proof fn stays_rooted(joints: [Joint], at: Int, most: Int, more: Int) {
  about is_rooted(joints, at, most), is_rooted(joints, at, more)
  claim if is_rooted(joints, at, most) and most <= more {
    is_rooted(joints, at, more)
      and identical(world_rest_of(joints, at, more), world_rest_of(joints, at, most))
  }

  if most > 0 and joints.get(at) is some(joint) and parent_of(joints, joint) is some(parent) {
    stays_rooted(joints, parent, most - 1, more - 1)
  }
}
