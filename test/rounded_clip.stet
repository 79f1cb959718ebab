// Rounds a long clip by both transfers. Each joint spins without end by a step that's no whole
// number of units, so rounding that built up over frames would show.
import retarget { Angles, Frame, Joint, Limits, Order, Places, Range, Skeleton }

const joint_count = 10
const frame_count = 100_000

fn rig(order: Order, limits: Limits) -> Skeleton {
  Skeleton(List.filled_by(joint_count, at => Joint { name: "{at}", order, limits }))
}

fn is_hit(number: Int) -> Bool { number % 1000 == 0 }

// The spin is 7.004 degrees a frame, so it's never near a half of a hundredth.
fn given(number: Int) -> Angles {
  Angles { x: 7.004 * F64(number), z: if is_hit(number) { 60.0 } else { 20.001 } }
}

fn check(frames: [Frame], hit_count: Int) {
  if frames.size != frame_count { panic("frames were miscounted") }
  if hit_count != joint_count * frame_count / 1000 { panic("hits were miscounted") }
  for number, frame in frames {
    hundredths = (7004 * number + 5) / 10
    expected = Angles { x: F64(hundredths) / 100.0, z: if is_hit(number) { 45.0 } else { 20.0 } }
    if frame.any(angles => angles != expected) { panic("frame {number} is off") }
  }
}

fn main() {
  // With y at 0, XYZ and XZY spell a rotation with the same angles.
  source = rig(:xyz, Limits {})
  target = rig(:xzy, Limits { z: Range(-45.0, 45.008) })
  names = retarget.matching_names(source, target)
  frames = List.filled_by(frame_count, number => List.filled(joint_count, given(number)))

  plain = retarget.transfer(source, target, names, frames, Places(2))
  check(plain.frames, plain.report.hits.size)

  lined_up = retarget.transfer_lined_up(source, target, names, frames, places: Places(2))
  check(lined_up.frames, lined_up.report.hits.size)
}
