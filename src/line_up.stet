// Poses a target skeleton so that each mapped joint has the same turn in the world as its source.

must only panic explicitly

import extra/space
import ./euler { Angles, Rotation }
import ./fit { Fit, Gimbal }
import ./mapping { Mapping }
import ./skeleton { Skeleton }

// Two ways of facing that are within this many degrees differ only by floating-point error.
const noise = 1e-9

// All that doesn't change between frames.
pub type LineUp {
  source: Skeleton,
  target: Skeleton,
  // How each source joint faces in its stance.
  source_stance: List<Rotation>,
  // These have an item for each target joint.
  links: List<Link?>,
  aims: List<Aim>,
}

// How a mapped joint follows its source. If it's direct, the source's angles spell what it wants.
data Link { from: Size, is_pinned: Bool, is_direct: Bool }

// How a target joint would face if no joint had limits. It faces as `start` while the source is in
// its stance, and has the turn of the source joint `leader`. An unmapped joint has its parent's.
data Aim { leader: Size?, start: Rotation }

fn Aim.facing(self, turns: [Rotation]) -> Rotation {
  if @leader is some(from) { turns[from].times(@start) } else { @start }
}

// True if this aim always faces as a source joint does, or as the world does if that's none.
fn Aim.moves_as(self, source_stance: [Rotation], joint: Size?) -> Bool {
  start: Rotation = if joint is some(from) { source_stance[from] } else { space.Quat.identity() }

  // The bits are compared too, so that equal stances are proved alike without any arithmetic.
  gap = start.inverse().times(@start).to_rotation_vector().length().to_degrees()
  @leader == joint and (gap < noise or mapping.has_same_bits(@start, start))
}

// Above a root is the world, which never turns.
fn aim_above(aims: [Aim], parent: Size?) -> Aim {
  if parent is some(at) { aims[at] } else { Aim { leader: none, start: space.Quat.identity() } }
}

// `sources` has the position of each target joint's source. The poses are the skeletons' stances.
pub fn LineUp.new(
  source: Skeleton,
  target: Skeleton,
  sources: [Size?],
  pinned: [Bool],
  source_pose: [Angles],
  target_pose: [Angles],
) -> LineUp {
  (source_stance, target_stance) = (source.facings(source_pose), target.facings(target_pose))
  var aims =
    List.filled_by(sources.size, to => Aim { leader: sources[to], start: target_stance[to] })
  for to in target.top_down {
    if sources[to] is not none { continue }
    above = aim_above(aims, target.parents[to])
    aims[to] = Aim { ..above, start: above.start.times(target.joints()[to].rest_rotation()) }
  }

  links = List.filled_by(sources.size, to => sources[to].map(from => {
    // If the joint and its parent move just as the source and its parent do, so does the rotation
    // between them. That's settled here and not in each frame, so curves don't change spelling.
    is_direct = Mapping(source, from, target, to).is_direct
      and aims[to].moves_as(source_stance, from)
      and aim_above(aims, target.parents[to]).moves_as(source_stance, source.parents[from])

    Link { from, is_pinned: pinned[to], is_direct }
  }))

  LineUp { source, target, source_stance, links, aims }
}

// Returns what each target joint wants in one frame, and what its limits leave of that.
pub fn LineUp.fit_frame(self, frame: [Angles], previous: [Angles]) -> List<Fit> {
  facings = @source.facings(frame)
  turns = List.filled_by(facings.size, from => facings[from].times(@source_stance[from].inverse()))

  var fits = @target.joints().map(joint => Fit { angles: joint.rest, wanted: joint.rest })

  // How each joint really faces, if a hit has put it off its aim. Rounding doesn't count.
  var strays = List<Rotation?>.filled(fits.size, none)
  for to in @target.top_down {
    (joint, parent) = (@target.joints()[to], @target.parents[to])
    stray_parent = if parent is some(at) { strays[at] } else { none }
    aimed_parent = aim_above(@aims, parent).facing(turns)
    real_parent = stray_parent else aimed_parent
    gimbal = Gimbal { order: joint.order, rest: joint.rest, limits: joint.limits }
    makes_up = stray_parent is not none and @links[to]?.is_pinned == true
    if @links[to] is some(link) {
      fits[to] = if link.is_direct and not makes_up {
        gimbal.fit_written(frame[link.from], previous[to])
      } else {
        base = if makes_up { real_parent } else { aimed_parent }
        gimbal.fit(base.inverse().times(@aims[to].facing(turns)), previous[to])
      }
    }

    has_hit = not gimbal.hit_axes(fits[to].wanted).is_empty()
    if has_hit or (stray_parent is not none and not makes_up) {
      strays[to] = real_parent.times(euler.to_rotation(fits[to].angles, joint.order))
    }
  }

  fits
}
