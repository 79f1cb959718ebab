// Retargets a clip of the size that README.md quotes. Each joint spins without end about one axis
// and passes a limit on another now and then, so an error that built up over frames would show.
import retarget { Angles, Joint, Limits, Order, Range, Skeleton, tolerance }

const joint_count = 100
const frame_count = 100_000

fn rig(order: Order, limits: Limits) -> Skeleton {
  Skeleton(List.filled_by(joint_count, at => Joint { name: "{at}", order, limits }))
}

fn spin(number: Int) -> F64 { 7.0 * F64(number) }

fn bend(number: Int, at: Int) -> F64 {
  if (number + at) % 1000 == 0 { 60.0 } else { 20.0 }
}

fn main() {
  // With y at 0, XYZ and XZY spell a rotation with the same angles.
  source = rig(:xyz, Limits {})
  target = rig(:xzy, Limits { z: Range(-45.0, 45.0) })
  frames = List.filled_by(frame_count, number => {
    List.filled_by(joint_count, at => Angles { x: spin(number), z: bend(number, at) })
  })

  clip = retarget.transfer(source, target, retarget.matching_names(source, target), frames)
  if clip.report.hits.size != joint_count * frame_count / 1000 { panic("hits were miscounted") }
  for number, frame in clip.frames {
    for at, angles in frame {
      bent = min(bend(number, at), 45.0)
      error = (angles.x - spin(number)).abs() + angles.y.abs() + (angles.z - bent).abs()
      if not (error < tolerance) { panic("joint {at} is {error} degrees off in frame {number}") }
    }
  }
}
