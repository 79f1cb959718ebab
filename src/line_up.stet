// Poses a target skeleton so that each mapped joint has the same turn in the world as its source.

must only panic explicitly

import extra/space
import ./euler { Angles, Rotation }
import ./fit { Fit, Gimbal }
import ./skeleton { Skeleton }

// All that doesn't change between frames.
pub type LineUp {
  source: Skeleton,
  target: Skeleton,
  // How each source joint faces in its stance.
  source_stance: List<Rotation>,
  // These have an item for each target joint.
  sources: List<Size?>,
  aims: List<Aim>,
}

// How a target joint would face if no joint had limits. It faces as `start` while the source is in
// its stance, and has the turn of the source joint `leader`. An unmapped joint has its parent's.
data Aim { leader: Size?, start: Rotation }

fn Aim.facing(self, turns: [Rotation]) -> Rotation {
  if @leader is some(from) { turns[from].times(@start) } else { @start }
}

// Above a root is the world, which never turns.
fn aim_above(aims: [Aim], parent: Size?) -> Aim {
  if parent is some(at) { aims[at] } else { Aim { leader: none, start: space.Quat.identity() } }
}

// `sources` has the position of each target joint's source. The poses are the skeletons' stances.
pub fn LineUp.new(
  source: Skeleton,
  target: Skeleton,
  sources: [Size?],
  source_pose: [Angles],
  target_pose: [Angles],
) -> LineUp {
  (source_stance, target_stance) = (source.facings(source_pose), target.facings(target_pose))
  var aims =
    List.filled_by(sources.size, to => Aim { leader: sources[to], start: target_stance[to] })
  for to in target.top_down {
    if sources[to] is not none { continue }
    above = aim_above(aims, target.parents[to])
    aims[to] = Aim { ..above, start: above.start.times(target.joints()[to].rest_rotation()) }
  }

  LineUp { source, target, source_stance, sources, aims }
}

// Returns what each target joint wants in one frame, and what its limits leave of that.
pub fn LineUp.fit_frame(self, frame: [Angles], previous: [Angles]) -> List<Fit> {
  facings = @source.facings(frame)
  turns = List.filled_by(facings.size, from => facings[from].times(@source_stance[from].inverse()))

  var fits = @target.joints().map(joint => Fit { angles: joint.rest, wanted: joint.rest })
  for to, joint in @target.joints() {
    if @sources[to] is none { continue }
    gimbal = Gimbal { order: joint.order, rest: joint.rest, limits: joint.limits }
    base = aim_above(@aims, @target.parents[to]).facing(turns)
    fits[to] = gimbal.fit(base.inverse().times(@aims[to].facing(turns)), previous[to])
  }

  fits
}
