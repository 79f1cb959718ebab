// Moves a clip between two characters that are built differently, by how their joints face in the
// world.

part of retarget

// Joint names with their angles, written as in a frame. Joints that it doesn't name stand at rest.
pub type Stance = List<(Text, Angles)>

pub data LinedUpClip { frames: List<Frame>, report: LinedUpReport }

pub data LinedUpReport {
  // One for each target joint, in the skeleton's order.
  joints: List<JointReport>,
  // The unmapped source joints that have a mapped joint somewhere below, in the skeleton's order.
  // Their motion is carried to it.
  carried_sources: List<Text>,
  // The other unmapped source joints. Their motion is left out.
  unused_sources: List<Text>,
  // In order of frame, and then of joint.
  hits: List<LimitHit>,
}

// Retargets frames so that each mapped joint has the same turn as its source. A joint's turn is its
// rotation about the world's axes since its skeleton's stance, including that of the joints above
// it. The two stances should pose the skeletons alike. `pins` names mapped target joints that make
// up for clamping above them.
pub fn transfer_lined_up(
  source: Skeleton,
  target: Skeleton,
  names: [(Text, Text)],
  frames: [Frame],
  source_stance: Stance = [],
  target_stance: Stance = [],
  pins: [Text] = [],
) -> LinedUpClip fails NameMapError | StanceError | PinError | FrameError {
  sources = name_map.resolve(source, target, names)
  source_pose = stance.resolve(source, :source, source_stance)
  target_pose = stance.resolve(target, :target, target_stance)
  pinned = pin.resolve(target, sources, pins)
  plan = LineUp(source, target, sources, pinned, source_pose, target_pose)

  var output = List<Frame>(), hits = List<LimitHit>()
  rest_pose = target.rest_pose()
  for number, frame in frames {
    check_frame(source, number, frame)
    fits = plan.fit_frame(frame, output.last() else rest_pose)
    add_hits(target, number, fits, edit hits)
    output.push(fits.map(each => each.angles))
  }

  (carried, unused) = split_unmapped(source, sources)
  report = LinedUpReport {
    joints: report_joints(source, target, sources),
    carried_sources: carried,
    unused_sources: unused,
    hits,
  }

  LinedUpClip { frames: output, report }
}

fn add_hits(target: Skeleton, number: Size, fits: [Fit], edit hits: List<LimitHit>) {
  for to, joint in target.joints() {
    gimbal = Gimbal { order: joint.order, rest: joint.rest, limits: joint.limits }
    wanted = fits[to].wanted
    axes = gimbal.hit_axes(wanted)
    if not axes.is_empty() {
      hits.push(LimitHit { frame: number, joint: joint.name, axes, wanted })
    }
  }
}

// Returns the names of the carried source joints, and then of the unused ones.
fn split_unmapped(source: Skeleton, sources: [Size?]) -> (List<Text>, List<Text>) {
  used = Set.of(sources.filter_map(from => from))
  is_mapped = List.filled_by(source.joints().size, from => used.has(from))
  is_above = skeleton.are_above(source, is_mapped)
  var carried = List<Text>(), unused = List<Text>()
  for from, joint in source.joints() {
    if is_mapped[from] { continue }
    if is_above[from] { carried.push(joint.name) } else { unused.push(joint.name) }
  }

  (carried, unused)
}
