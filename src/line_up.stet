// Poses a target skeleton so that each mapped joint has the same turn in the world as its source.

must only panic explicitly

import extra/space
import ./euler { Angles, Rotation }
import ./fit { Fit, Gimbal }
import ./mapping { Mapping }
import ./skeleton { Skeleton, keeps_to_limits }

// All that doesn't change between frames.
pub type LineUp {
  pub readonly source: Skeleton,
  pub readonly target: Skeleton,
  // How each source joint faces in its stance.
  source_stance: List<Rotation>,
  // These have an item for each target joint.
  links: List<Link?>,
  aims: List<Aim>,
}
  claim @source_stance.size == @source.joints().size
  claim @links.size == @aims.size == @target.joints().size
  claim every each in @links {
    if each is some(link) { link.from < @source_stance.size }
  }
  claim every aim in @aims { aim.is_led_within(@source_stance.size) }

// How a mapped joint follows its source. It's copied if the source's angles always spell what it
// wants, which takes more than being alike.
data Link { from: Size, is_pinned: Bool, is_copied: Bool }

// How a target joint would face if no joint had limits. It faces as `start` while the source is in
// its stance, and has the turn of the source joint `leader`. An unmapped joint has its parent's.
data Aim { leader: Size?, start: Rotation }

fn Aim.facing(self, turns: [Rotation]) -> Rotation {
  proved require @is_led_within(turns.size)

  if @leader is some(from) { turns[from].times(@start) } else { @start }
}

// True if this aim always faces as a source joint does, or as the world does if that's none.
fn Aim.moves_as(self, source_stance: [Rotation], joint: Size?) -> Bool {
  proved require if joint is some(from) { from < source_stance.size }

  start: Rotation = if joint is some(from) { source_stance[from] } else { space.Quat.identity() }
  @leader == joint and mapping.face_alike(start, @start)
}

// Above a root is the world, which never turns.
fn aim_above(aims: [Aim], parent: Size?) -> Aim {
  proved require if parent is some(at) { at < aims.size }

  if parent is some(at) { aims[at] } else { Aim { leader: none, start: space.Quat.identity() } }
}

// `sources` has the position of each target joint's source. The poses are the skeletons' stances.
pub fn LineUp.new(
  source: Skeleton,
  target: Skeleton,
  sources: [Size?],
  pinned: [Bool],
  source_pose: [Angles],
  target_pose: [Angles],
) -> LineUp {
  proved require source_pose.size == source.joints().size
  proved require sources.size == pinned.size == target_pose.size == target.joints().size
  proved require every each in sources {
    if each is some(from) { from < source.joints().size }
  }

  claim identical(result.source, source) and identical(result.target, target)
  claim every to, from in sources { result.is_mapped(to) == (from is not none) }
  claim if identical(source, target)
      and identical(source_pose, target_pose)
      and (every to, from in sources { from == to }) {
    result.copies_every_joint()
  }

  (source_stance, target_stance) = (source.facings(source_pose), target.facings(target_pose))
  var aims =
    List.filled_by(sources.size, to => Aim { leader: sources[to], start: target_stance[to] })
  for to in target.top_down {
    invariant aims.size == sources.size
    invariant every aim in aims { aim.is_led_within(source_stance.size) }
    invariant every at, from in sources {
      if from is not none {
        identical(aims[at], Aim { leader: from, start: target_stance[at] })
      }
    }

    if sources[to] is not none { continue }
    above = aim_above(aims, target.parents[to])
    aims[to] = Aim { ..above, start: above.start.times(target.joints()[to].rest_rotation()) }
  }

  links = List.filled_by(sources.size, to => sources[to].map(from => {
    // If the joint and its parent move just as the source and its parent do, so does the rotation
    // between them. That's settled here and not in each frame, so curves don't change spelling.
    is_copied = Mapping(source, from, target, to).is_alike
      and aims[to].moves_as(source_stance, from)
      and aim_above(aims, target.parents[to]).moves_as(source_stance, source.parents[from])

    Link { from, is_pinned: pinned[to], is_copied }
  }))

  LineUp { source, target, source_stance, links, aims }
}

// Returns what each target joint wants in one frame, and what its limits leave of that. An
// unmapped joint has none.
pub fn LineUp.fit_frame(self, frame: [Angles], previous: [Angles]) -> List<Fit?> {
  require frame.size == @source.joints().size, previous.size == @target.joints().size
  claim are_fits(@target, result)
  claim every to, each in result { (each is not none) == @is_mapped(to) }
  claim if @copies_every_joint() and keeps_to_limits(@target, frame) {
    every to, each in result { is_copy(each, frame[to]) }
  }

  spec comes_back = @copies_every_joint() and keeps_to_limits(@target, frame)
  var turns = @source.facings(frame)
  for from, start in @source_stance { turns[from] = turns[from].times(start.inverse()) }

  var fits = List<Fit?>.filled(previous.size, none)

  // How each joint really faces, if a hit has put it off its aim. Slighter clamping doesn't count.
  var strays = List<Rotation?>.filled(fits.size, none)
  for step, to in @target.top_down {
    invariant fits.size == strays.size == previous.size
    invariant are_fits(@target, fits)
    invariant every at, each in fits { each is none or @is_mapped(at) }
    invariant every done in @target.top_down[..step] {
      fits[done] is not none or not @is_mapped(done)
    }

    invariant if comes_back {
      (every stray in strays { stray is none })
        and every done in @target.top_down[..step] { is_copy(fits[done], frame[done]) }
    }

    (joint, parent) = (@target.joints()[to], @target.parents[to])
    stray_parent = if parent is some(at) { strays[at] } else { none }
    aimed_parent = aim_above(@aims, parent).facing(turns)
    real_parent = stray_parent else aimed_parent
    gimbal = Gimbal.of(joint)
    makes_up = stray_parent is not none and @links[to]?.is_pinned == true
    if @links[to] is some(link) {
      fits[to] = if link.is_copied and not makes_up {
        gimbal.fit_written(frame[link.from], previous[to])
      } else {
        base = if makes_up { real_parent } else { aimed_parent }
        gimbal.fit(base.inverse().times(@aims[to].facing(turns)), previous[to])
      }
    }

    has_hit = fits[to] is some(fitted) and gimbal.has_hit(fitted.wanted)
    if has_hit or (stray_parent is not none and not makes_up) {
      strays[to] =
        real_parent.times(euler.to_rotation(fits[to]?.angles else joint.rest, joint.order))
    }
  }

  fits
}

// The claims above are written in these terms.

spec fn Aim.is_led_within(self, source_count: Int) -> Bool {
  if @leader is some(from) { from < source_count }
}

pub spec fn LineUp.is_mapped(self, to: Int) -> Bool {
  0 <= to < @links.size and @links[to] is not none
}

// Each joint is copied from the source joint that's in the same position.
pub spec fn LineUp.copies_every_joint(self) -> Bool {
  every to, each in @links { each is some(link) and link.is_copied and link.from == to }
}

// Each joint has a fit that keeps to its limits, or has none.
spec fn are_fits(rig: Skeleton, fits: [Fit?]) -> Bool {
  fits.size == rig.joints().size and every at, joint in rig.joints() {
    if fits[at] is some(fitted) { fit.is_fitted(joint.limits, fitted) }
  }
}

spec fn is_copy(each: Fit?, angles: Angles) -> Bool {
  each is some(fitted) and identical(fitted.angles, angles) and identical(fitted.wanted, angles)
}
