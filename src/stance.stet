// Reads a stance, which poses a skeleton like the one that it's lined up with.

must not panic

import ./euler { Angles }
import ./limits
import ./skeleton { Skeleton }

pub type Side = source | target

// Each case says which skeleton's stance is at fault, and names the joint.
pub type StanceError =
  | unknown_joint(side: Side, joint: Text)
  | invalid_angle(side: Side, joint: Text)
  // This joint was given two different sets of angles.
  | two_poses(side: Side, joint: Text)

pub StanceError is Shown {
  fn text(self) -> Text {
    match self {
      :unknown_joint(side, joint) => "the {side} stance names {joint}, which isn't in its skeleton"
      :invalid_angle(side, joint) =>
        "in the {side} stance, an angle of {joint} isn't a number within max_angle of 0"
      :two_poses(side, joint) => "the {side} stance gives {joint} two different sets of angles"
    }
  }
}

// Returns each joint's angles in the stance. A joint that it doesn't name stands at rest.
pub fn resolve(rig: Skeleton, side: Side, stance: [(Text, Angles)]) -> List<Angles>
    fails StanceError {
  claim succeeds == is_valid(rig, stance)
  claim if succeeds {
    result.size == rig.joints().size and every at, joint in rig.joints() {
      identical(result[at], last_given(stance, joint.name) else joint.rest)
    }
  }

  var given = List<Angles?>.filled(rig.joints().size, none)
  for done, (name, angles) in stance {
    invariant given.size == rig.joints().size and is_valid(rig, stance[..done])
    invariant every entry in stance[..done] {
      rig.position_of(entry.0) is some(at) and given[at] == entry.1
    }

    invariant every at, joint in rig.joints() {
      identical(given[at], last_given(stance[..done], joint.name))
    }

    at = rig.position_of(name) else fail :unknown_joint(side, name)
    if not limits.are_angles(angles) { fail :invalid_angle(side, name) }
    if given[at] is some(other) and other != angles { fail :two_poses(side, name) }
    given[at] = angles
  }

  List.filled_by(given.size, at => given[at] else rig.joints()[at].rest)
}

// Every name is a joint's, every angle could be in a frame, and no joint has two sets of angles.
pub spec fn is_valid(rig: Skeleton, stance: [(Text, Angles)]) -> Bool {
  every entry in stance {
    rig.position_of(entry.0) is not none and limits.are_angles(entry.1) and every other in stance {
      if other.0 == entry.0 { other.1 == entry.1 }
    }
  }
}

spec fn last_given(stance: [(Text, Angles)], name: Text) -> Angles? {
  entry = try stance.last()
  if entry.0 == name { entry.1 } else { last_given(stance[..stance.size - 1], name) }
}
