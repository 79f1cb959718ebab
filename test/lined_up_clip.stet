// Lines up a clip of the size that README.md quotes, and then a short one on very deep trees, which
// would take hours if time grew with their depth.
import retarget { Angles, Joint, Limits, Order, Range, Skeleton, Stance, tolerance }

// Each joint is listed before its parent, so the tip is first and the root is last.
fn chain(size: Size, order: Order, root_limits: Limits) -> Skeleton {
  Skeleton(List.filled_by(size, at => if at == size - 1 {
    Joint { name: "{at}", order, limits: root_limits }
  } else {
    Joint { name: "{at}", parent: "{at + 1}", order }
  }))
}

fn bend(number: Int) -> F64 { F64(number % 5) * 15.0 }

// Every source joint bends alike about x, and only every other one is mapped. The root is clamped
// in one frame of five, and the tip is pinned, so it has to make up for that from the far end.
fn check_chain(size: Size, frame_count: Size) {
  source = chain(size, :xyz, Limits {})
  target = chain(size, :xzy, Limits { x: Range(0.0, 50.0) })
  is_mapped = List.filled_by(size, at => at % 2 == 0 or at == size - 1)
  names = retarget.matching_names(source, target)
    .filter(pair => is_mapped[source.position_of(pair.0) else panic("it's a joint")])
  stance: Stance = source.joints().map(joint => (joint.name, Angles { x: 1.0 }))
  frames = List.filled_by(frame_count, number => List.filled(size, Angles { x: bend(number) }))

  clip = retarget.transfer_lined_up(source, target, names, frames, stance, stance, ["0"])
  if clip.report.hits.size != frame_count / 5 { panic("hits were miscounted") }
  if clip.report.carried_sources.size != size - names.size { panic("carried joints were missed") }
  for number, frame in clip.frames {
    clamped_off = max(bend(number) - 50.0, 0.0)
    for at, angles in frame {
      expected = if at == size - 1 {
        bend(number) - clamped_off
      } else if not is_mapped[at] {
        0.0
      } else {
        (if is_mapped[at + 1] { 1.0 } else { 2.0 }) * bend(number)
          + if at == 0 { clamped_off } else { 0.0 }
      }

      error = (angles.x - expected).abs() + angles.y.abs() + angles.z.abs()
      if not (error < tolerance) { panic("joint {at} is {error} degrees off in frame {number}") }
    }
  }
}

fn main() {
  check_chain(100, 100_000)
  check_chain(200_000, 5)
}
