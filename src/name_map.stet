// Links each target joint to the source joint that a name map gives it.

must not panic

import idmap { Groups, Id }
import ./skeleton { Joint, Skeleton }

pub type NameMapError =
  | unknown_source(Text)
  | unknown_target(Text)
  // This target joint was given two different sources.
  | two_sources(Text)
  // This target joint has no source, so it would stay in a rest pose that breaks its limits.
  | rest_outside_limits(Text)

pub NameMapError is Shown {
  fn text(self) -> Text {
    match self {
      :unknown_source(joint) => "the source skeleton has no joint named {joint}"
      :unknown_target(joint) => "the target skeleton has no joint named {joint}"
      :two_sources(joint) => "{joint} is mapped from more than one source joint"
      :rest_outside_limits(joint) => "{joint} isn't mapped, and its rest pose is outside its limits"
    }
  }
}

// Returns the position of each target joint's source, or none for a joint that stays at rest.
pub fn resolve(source: Skeleton, target: Skeleton, names: [(Text, Text)]) -> List<Size?>
    fails NameMapError {
  claim succeeds == is_valid(source, target, names)
  claim if succeeds {
    result.size == target.joints().size and every at, joint in target.joints() {
      match result[at] {
        some(from) =>
          from < source.joints().size and names.has((source.joints()[from].name, joint.name))
        none => joint.limits.allows(joint.rest) and every pair in names { pair.1 != joint.name }
      }
    }
  }

  links = link(source, target, names)
  var sources = List<Size?>()
  for at, joint in target.joints() {
    from = links.owner_of(target.named.by_id.id_at(at))
    if from is none and not joint.limits.allows(joint.rest) {
      fail :rest_outside_limits(joint.name)
    }

    sources.push(from.map(id => source.named.by_id.position_of(id)))
  }

  sources
}

// A source joint owns the group of target joints that follow it.
fn link(source: Skeleton, target: Skeleton, names: [(Text, Text)]) -> Groups<Joint, Joint>
    fails NameMapError {
  claim succeeds == is_linkable(source, target, names)
  claim if succeeds { result.joins(source.named.by_id, target.named.by_id) }
  claim if succeeds { links_are(result, source, target, names) }

  var links = Groups<Joint, Joint>.new()
  for at, (source_name, target_name) in names {
    invariant links.joins(source.named.by_id, target.named.by_id)
    invariant links_are(links, source, target, names[..at])
    invariant is_linkable(source, target, names[..at])

    from = source.named.find(source_name) else fail :unknown_source(source_name)
    to = target.named.find(target_name) else fail :unknown_target(target_name)
    if links.owner_of(to) is some(other) and other != from { fail :two_sources(target_name) }
    links.put(from, to)
  }

  links
}

// The names can be linked, and each target joint that they leave out rests within its limits.
pub spec fn is_valid(source: Skeleton, target: Skeleton, names: [(Text, Text)]) -> Bool {
  is_linkable(source, target, names) and every joint in target.joints() {
    joint.limits.allows(joint.rest) or any pair in names { pair.1 == joint.name }
  }
}

// Every name is a joint's, and no target joint has two sources.
spec fn is_linkable(source: Skeleton, target: Skeleton, names: [(Text, Text)]) -> Bool {
  every pair in names {
    source.position_of(pair.0) is not none
      and target.position_of(pair.1) is not none
      and every other in names {
        if other.1 == pair.1 { other.0 == pair.0 }
      }
  }
}

// Every link is a pair in the name map, and every pair is a link.
spec fn links_are(
  links: Groups<Joint, Joint>,
  source: Skeleton,
  target: Skeleton,
  names: [(Text, Text)],
) -> Bool {
  (every to: Id<Joint> {
    if links.owner_of(to) is some(from) {
      source.named.has(from)
        and target.named.has(to)
        and names.has((source.named.at(from).name, target.named.at(to).name))
    }
  })
    and every pair in names {
      target.named.find(pair.1) is some(to)
        and source.named.find(pair.0) is some(from)
        and links.owner_of(to) == from
    }
}
