// Reads the pins, which name the target joints that make up for clamping above them.

must not panic

import ./skeleton { Skeleton }

// Each case holds the name that was pinned.
pub type PinError = unknown_joint(Text) | unmapped_joint(Text)

pub PinError is Shown {
  fn text(self) -> Text {
    match self {
      :unknown_joint(joint) => "there's a pin on {joint}, which isn't in the target skeleton"
      :unmapped_joint(joint) => "there's a pin on {joint}, which isn't mapped"
    }
  }
}

// Returns whether each target joint is pinned. `sources` has the position of each one's source.
pub fn resolve(target: Skeleton, sources: [Size?], pins: [Text]) -> List<Bool> fails PinError {
  proved require sources.size == target.joints().size
  claim succeeds == every name in pins {
    target.position_of(name) is some(to) and sources[to] is not none
  }

  claim if succeeds {
    result.size == sources.size
      and every to, joint in target.joints() { result[to] == pins.has(joint.name) }
  }

  var pinned = List.filled(sources.size, false)
  for name in pins {
    to = target.position_of(name) else fail :unknown_joint(name)
    if sources[to] is none { fail :unmapped_joint(name) }
    pinned[to] = true
  }

  pinned
}
