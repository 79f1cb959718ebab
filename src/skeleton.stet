// A tree of joints, checked once so that retargeting can rely on it.

must only panic explicitly

import idmap { NamedIdMap }
import extra/space
import ./euler { Angles, Order, Rotation }
import ./limits { Limits }

// `rest` is the joint's rotation from its parent in the rest pose, written in `order`. A root has
// no parent.
pub data Joint {
  name: Text,
  parent: Text? = none,
  order: Order,
  rest: Angles = Angles {},
  limits: Limits = Limits {},
}

// Each case holds the name of the joint that's at fault.
pub type SkeletonError =
  | duplicate_name(Text)
  | unknown_parent(Text)
  | own_ancestor(Text)
  | invalid_rest(Text)

pub SkeletonError is Shown {
  fn text(self) -> Text {
    match self {
      :duplicate_name(joint) => "more than one joint is named {joint}"
      :unknown_parent(joint) => "the parent of {joint} isn't in the skeleton"
      :own_ancestor(joint) => "{joint} is its own ancestor"
      :invalid_rest(joint) => "a rest angle of {joint} isn't a number within max_angle of 0"
    }
  }
}

pub type Skeleton {
  internal readonly named: NamedIdMap<Text, Joint>,
  // The position of each joint's parent.
  internal readonly parents: List<Size?>,
  // The joints' positions, with each parent before its children.
  internal readonly top_down: List<Size>,
  // How each joint faces in the rest pose.
  world_rests: List<Rotation>,
}
  claim are_parents(@parents, @named.by_id.values) and has_no_loop(@named.by_id.values)
  claim is_top_down(@top_down, @named.by_id.values)
  claim every at in 0..@parents.size { @top_down.has(at) }
  claim are_facings(@world_rests, @named.by_id.values, @named.by_id.values.map(joint => joint.rest))
  claim finds_by_name(@named)
  claim every joint in @named.by_id.values { limits.are_angles(joint.rest) }

// A name finds the joint that has it, and no other.
spec fn finds_by_name(named: NamedIdMap<Text, Joint>) -> Bool {
  (every name: Text {
    if named.find(name) is some(id) { named.has(id) and named.at(id).name == name }
  }) and every at, joint in named.by_id.values { named.find(joint.name) == named.by_id.id_at(at) }
}

// A joint may be listed before its parent, and there may be several roots.
pub fn Skeleton.new(joints: [Joint]) -> Skeleton fails SkeletonError {
  claim succeeds == is_valid(joints)
  claim if succeeds { identical(result.joints(), joints) }

  var named = NamedIdMap<Text, Joint>.new()
  for position, joint in joints {
    invariant identical(named.by_id.values, joints[..position])
    invariant finds_by_name(named)
    invariant every added in named.by_id.values { limits.are_angles(added.rest) }

    if not limits.are_angles(joint.rest) { fail :invalid_rest(joint.name) }
    if named.add(joint.name, joint) is none { fail :duplicate_name(joint.name) }
  }

  parents = find_parents(named)
  top_down = order_top_down(joints, parents)
  world_rests = find_facings(joints, parents, top_down, joints.map(joint => joint.rest))
  Skeleton { named, parents, top_down, world_rests }
}

// Returns the joints in the order that they were given, which is also the order of a frame.
pub fn Skeleton.joints(self) -> [Joint] { @named.by_id.values }

// Returns where the joint with this name is in a frame.
pub fn Skeleton.position_of(self, name: Str) -> Size? {
  claim if result is some(at) { at < @joints().size and @joints()[at].name == name }
  claim if result is none {
    every joint in @joints() { joint.name != name }
  }

  @named.by_id.position_of(try @named.find(name))
}

pub fn Skeleton.rest_pose(self) -> List<Angles> { @joints().map(joint => joint.rest) }

internal fn Skeleton.world_rest(self, position: Size) -> Rotation {
  require position < @joints().size

  @world_rests[position]
}

// Returns how each joint faces in a pose, as its rotation from the world.
internal fn Skeleton.facings(self, pose: [Angles]) -> List<Rotation> {
  require pose.size == @joints().size
  claim result.size == pose.size

  find_facings(@joints(), @parents, @top_down, pose)
}

// Returns, for each joint, whether a marked joint is somewhere below it.
pub fn are_above(tree: Skeleton, marks: [Bool]) -> List<Bool> {
  require marks.size == tree.joints().size
  claim result.size == marks.size and every at, joint in tree.joints() {
    result[at] == any below, child in tree.joints() {
      child.parent == joint.name and (marks[below] or result[below])
    }
  }

  var above = List.filled(marks.size, false)
  for step, at in reverse tree.top_down {
    invariant every parent in 0..marks.size {
      if above[parent] {
        any below in 0..marks.size {
          tree.parents[below] == parent and (marks[below] or above[below])
        }
      }
    }

    invariant every below in 0..marks.size {
      if tree.parents[below] is some(parent) and (marks[below] or above[below]) {
        above[parent] or tree.top_down[..step].has(below)
      }
    }

    if tree.parents[at] is some(parent) and (marks[at] or above[at]) { above[parent] = true }
  }

  above
}

fn find_parents(named: NamedIdMap<Text, Joint>) -> List<Size?> fails SkeletonError {
  proved require finds_by_name(named)
  claim succeeds == has_every_parent(named.by_id.values)
  claim if succeeds { are_parents(result, named.by_id.values) }

  var parents = List<Size?>.filled(named.by_id.size(), none)
  for at, joint in named.by_id.values {
    name = joint.parent else continue
    parent = named.find(name) else fail :unknown_parent(joint.name)
    parents[at] = named.by_id.position_of(parent)
  }

  parents
}

// Lists the joints' positions, with each parent before its children. From each joint, it climbs to
// the nearest ancestor that's listed and comes back down, so a chain of any length needs no stack.
fn order_top_down(joints: [Joint], parents: [Size?]) -> List<Size> fails SkeletonError {
  proved require are_parents(parents, joints)
  claim succeeds == has_no_loop(joints)
  claim if succeeds {
    is_top_down(result, joints) and every at in 0..joints.size { result.has(at) }
  }

  var top_down = List<Size>(), is_listed = List.filled(joints.size, false)
  for start in 0..joints.size {
    // Every joint so far is listed, and so has a way up to a root.
    invariant are_listed(joints, is_listed, top_down) and every at in 0..start { is_listed[at] }

    var chain = List<Size>(), next: Size? = start
    while next is some(at) and not is_listed[at] {
      invariant (chain.first() else next) == start
      invariant every step, link in chain { parents[link] == (chain.get(step + 1) else next) }
      invariant if is_rooted(joints, start, joints.size) and next is some(link) {
        is_rooted(joints, link, joints.size - chain.size)
      }

      decreases joints.size - chain.size

      // A chain with more links than there are joints has gone around a loop.
      if chain.size >= joints.size { fail SkeletonError.own_ancestor(joints[at].name) }
      chain.push(at)
      next = parents[at]
    }

    for step, at in reverse chain {
      invariant are_listed(joints, is_listed, top_down)
      invariant if (chain.get(step) else next) is some(above) { is_listed[above] }

      is_listed[at] = true
      top_down.push(at)
    }
  }

  top_down
}

fn find_facings(
  joints: [Joint],
  parents: [Size?],
  top_down: [Size],
  pose: [Angles],
) -> List<Rotation> {
  proved require are_parents(parents, joints), has_no_loop(joints), pose.size == joints.size
  proved require is_top_down(top_down, joints), every at in 0..joints.size { top_down.has(at) }
  claim are_facings(result, joints, pose)

  var facings = List<Rotation>.filled(pose.size, space.Quat.identity())
  for step, at in top_down {
    invariant every done in top_down[..step] {
      identical(facings[done], facing_of(joints, pose, done, joints.size))
    }

    own = euler.to_rotation(pose[at], joints[at].order)
    facings[at] = if parents[at] is some(parent) { facings[parent].times(own) } else { own }
  }

  facings
}

internal fn Joint.rest_rotation(self) -> Rotation { euler.to_rotation(@rest, @order) }

// The claims above, and the transfers', are written in these terms.

pub spec fn keeps_to_limits(rig: Skeleton, pose: [Angles]) -> Bool {
  pose.size == rig.joints().size
    and every at, joint in rig.joints() { joint.limits.allows(pose[at]) }
}

// The joints have their own names and real rest angles, and make up one or more trees.
pub spec fn is_valid(joints: [Joint]) -> Bool {
  (every at, joint in joints {
    limits.are_angles(joint.rest) and every other in joints[..at] { other.name != joint.name }
  })
    and has_every_parent(joints)
    and has_no_loop(joints)
}

spec fn has_every_parent(joints: [Joint]) -> Bool {
  every joint in joints { has_parent(joints, joint) }
}

spec fn has_parent(joints: [Joint], joint: Joint) -> Bool {
  joint.parent is none or parent_of(joints, joint) is not none
}

spec fn parent_of(joints: [Joint], joint: Joint) -> Int? {
  name = try joint.parent
  joints.find_where(other => other.name == name)
}

// From any joint, the way up to a root passes no more joints than there are.
spec fn has_no_loop(joints: [Joint]) -> Bool {
  every at in 0..joints.size { is_rooted(joints, at, joints.size) }
}

// The way up from this joint to a root has at most `most` joints on it, counting both ends.
spec fn is_rooted(joints: [Joint], at: Int, most: Int) -> Bool {
  if most <= 0 { return false }
  joint = joints.get(at) else return false
  parent = parent_of(joints, joint) else return true
  is_rooted(joints, parent, most - 1)
}

spec fn are_parents(parents: [Size?], joints: [Joint]) -> Bool {
  parents.size == joints.size
    and every at, joint in joints { parents[at] == parent_of(joints, joint) }
}

// These are joints' positions, and each comes after its parent's.
spec fn is_top_down(order: [Size], joints: [Joint]) -> Bool {
  every step, at in order {
    at < joints.size
      and if parent_of(joints, joints[at]) is some(parent) { order[..step].has(parent) }
  }
}

// The joints that are marked are those in the list. Each came after its parent, so its way up
// passes no more joints than are marked.
spec fn are_listed(joints: [Joint], is_listed: [Bool], top_down: [Size]) -> Bool {
  is_listed.size == joints.size and is_top_down(top_down, joints) and every at in 0..joints.size {
    is_listed[at] == top_down.has(at)
      and if is_listed[at] { is_rooted(joints, at, is_listed.count(mark => mark)) }
  }
}

spec fn are_facings(facings: [Rotation], joints: [Joint], pose: [Angles]) -> Bool {
  facings.size == joints.size
    and every at, facing in facings { identical(facing, facing_of(joints, pose, at, joints.size)) }
}

// The product of a pose's rotations from a root down to this joint, if `is_rooted` holds.
spec fn facing_of(joints: [Joint], pose: [Angles], at: Int, most: Int) -> Rotation {
  origin: Rotation = space.Quat.identity()
  if most <= 0 { return origin }
  joint = joints.get(at) else return origin
  angles = pose.get(at) else return origin
  own = euler.to_rotation(angles, joint.order)
  parent = parent_of(joints, joint) else return own
  facing_of(joints, pose, parent, most - 1).times(own)
}

proof fn stays_rooted(joints: [Joint], at: Int, most: Int, more: Int) {
  about is_rooted(joints, at, most), is_rooted(joints, at, more)
  claim if is_rooted(joints, at, most) and most <= more { is_rooted(joints, at, more) }

  if most > 0 and joints.get(at) is some(joint) and parent_of(joints, joint) is some(parent) {
    stays_rooted(joints, parent, most - 1, more - 1)
  }
}

proof fn keeps_facing(joints: [Joint], pose: [Angles], at: Int, most: Int, more: Int) {
  about facing_of(joints, pose, at, most), facing_of(joints, pose, at, more)
  claim if is_rooted(joints, at, most) and most <= more {
    identical(facing_of(joints, pose, at, more), facing_of(joints, pose, at, most))
  }

  if most > 0 and joints.get(at) is some(joint) and parent_of(joints, joint) is some(parent) {
    keeps_facing(joints, pose, parent, most - 1, more - 1)
  }
}
