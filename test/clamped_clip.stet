// Retargets a clip of the size that README.md quotes for clamped frames. Each joint is a knee with
// some play, whose source is out of line in every frame, and none of them may pop.
import retarget { Angles, Joint, Limits, Order, Range, Skeleton }

const joint_count = 100
const frame_count = 2_000

fn rig(order: Order, limits: Limits) -> Skeleton {
  Skeleton(List.filled_by(joint_count, at => Joint { name: "{at}", order, limits }))
}

// Goes from 0 to 140 degrees and back, a degree a frame.
fn bend(number: Int, at: Int) -> F64 { F64(((number + at) % 280 - 140).abs()) }

fn main() {
  play = Range(-5.0, 5.0)
  source = rig(:xyz, Limits {})
  target = rig(:zxy, Limits { x: Range(0.0, 150.0), y: play, z: play })
  frames = List.filled_by(frame_count, number => {
    List.filled_by(joint_count, at => Angles { x: bend(number, at), z: 10.0 })
  })

  clip = retarget.transfer(source, target, retarget.matching_names(source, target), frames)
  if clip.report.hits.size != joint_count * frame_count { panic("hits were miscounted") }
  for number, frame in clip.frames {
    for at, angles in frame {
      error = (angles.x - bend(number, at)).abs()
      if not (error < 2.0) { panic("joint {at} is {error} degrees off in frame {number}") }
    }
  }
}
