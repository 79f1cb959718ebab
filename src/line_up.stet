// Poses a target skeleton so that each mapped joint has the same turn in the world as its source.

must only panic explicitly

import extra/space
import ./euler { Angles, Rotation }
import ./fit { Fit, Gimbal }
import ./skeleton { Skeleton }

// All that doesn't change between frames.
pub type LineUp {
  source: Skeleton,
  target: Skeleton,
  // How each source joint faces in its stance.
  source_stance: List<Rotation>,
  // These have an item for each target joint.
  sources: List<Size?>,
  pinned: List<Bool>,
  aims: List<Aim>,
}

// How a target joint would face if no joint had limits. It faces as `start` while the source is in
// its stance, and has the turn of the source joint `leader`. An unmapped joint has its parent's.
data Aim { leader: Size?, start: Rotation }

fn Aim.facing(self, turns: [Rotation]) -> Rotation {
  if @leader is some(from) { turns[from].times(@start) } else { @start }
}

// Above a root is the world, which never turns.
fn aim_above(aims: [Aim], parent: Size?) -> Aim {
  if parent is some(at) { aims[at] } else { Aim { leader: none, start: space.Quat.identity() } }
}

// `sources` has the position of each target joint's source. The poses are the skeletons' stances.
pub fn LineUp.new(
  source: Skeleton,
  target: Skeleton,
  sources: [Size?],
  pinned: [Bool],
  source_pose: [Angles],
  target_pose: [Angles],
) -> LineUp {
  (source_stance, target_stance) = (source.facings(source_pose), target.facings(target_pose))
  var aims =
    List.filled_by(sources.size, to => Aim { leader: sources[to], start: target_stance[to] })
  for to in target.top_down {
    if sources[to] is not none { continue }
    above = aim_above(aims, target.parents[to])
    aims[to] = Aim { ..above, start: above.start.times(target.joints()[to].rest_rotation()) }
  }

  LineUp { source, target, source_stance, sources, pinned, aims }
}

// Returns what each target joint wants in one frame, and what its limits leave of that.
pub fn LineUp.fit_frame(self, frame: [Angles], previous: [Angles]) -> List<Fit> {
  facings = @source.facings(frame)
  turns = List.filled_by(facings.size, from => facings[from].times(@source_stance[from].inverse()))

  var fits = @target.joints().map(joint => Fit { angles: joint.rest, wanted: joint.rest })

  // How each joint really faces, if a hit has put it off its aim. Rounding doesn't count.
  var strays = List<Rotation?>.filled(fits.size, none)
  for to in @target.top_down {
    (joint, parent) = (@target.joints()[to], @target.parents[to])
    stray_parent = if parent is some(at) { strays[at] } else { none }
    aimed_parent = aim_above(@aims, parent).facing(turns)
    real_parent = stray_parent else aimed_parent
    gimbal = Gimbal { order: joint.order, rest: joint.rest, limits: joint.limits }
    makes_up = @pinned[to] and stray_parent is not none
    if @sources[to] is not none {
      base = if makes_up { real_parent } else { aimed_parent }
      fits[to] = gimbal.fit(base.inverse().times(@aims[to].facing(turns)), previous[to])
    }

    has_hit = not gimbal.hit_axes(fits[to].wanted).is_empty()
    if has_hit or (stray_parent is not none and not makes_up) {
      strays[to] = real_parent.times(euler.to_rotation(fits[to].angles, joint.order))
    }
  }

  fits
}
