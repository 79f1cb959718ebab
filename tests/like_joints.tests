// Tries which joints are alike, so that angles are copied between them and not converted.
import retarget { Angles, Frame, Joint, Limits, Range, Skeleton }
import ./cases { by_each_transfer, carry, hits_of, lone, poses_of, wanted_of, xyz }

fn body(hips: Angles, arm_limits: Limits = Limits {}) -> Skeleton {
  Skeleton([
    Joint { name: "hips", order: :xyz, rest: hips },
    Joint { name: "arm", parent: "hips", order: :xyz, limits: arm_limits },
  ])
}

test "an arm is copied however the rest of its hips is written" {
  (from, to) = each(
    (xyz(0.0, 180.0, 0.0), xyz(0.0, -180.0, 0.0)),
    (xyz(0.0, 180.0, 0.0), xyz(180.0, 0.0, 180.0)),
    (xyz(-90.0, 0.0, 0.0), xyz(270.0, 0.0, 0.0)),
  )

  arm = xyz(30.0, 150.0, 150.0)
  clip = by_each_transfer(body(from), body(to, Limits { x: Range(0.0, 60.0) }), [[from, arm]])
  expect clip.frames[0][1] == arm and hits_of(clip) == []
}

test "hips that rest at 180 and at -180 give back the whole frame" {
  target = body(Angles { y: -180.0 }, Limits { x: Range(0.0, 60.0) })
  frames: List<Frame> = [[Angles { y: 180.0 }, xyz(30.0, 150.0, 150.0)]]
  expect by_each_transfer(body(Angles { y: 180.0 }), target, frames).frames == frames
}

test "an arm is copied if two rests above it add up to the target's one" {
  source = Skeleton([
    Joint { name: "root", order: :xyz, rest: Angles { x: 10.0 } },
    Joint { name: "hips", parent: "root", order: :xyz, rest: Angles { x: 20.0 } },
    Joint { name: "arm", parent: "hips", order: :xyz },
  ])

  frame: Frame = [Angles { x: 10.0 }, Angles { x: 20.0 }, xyz(10.0, 20.0, 370.0)]
  clip = by_each_transfer(source, body(Angles { x: 30.0 }), [frame])
  expect clip.frames[0][1] == frame[2] and hits_of(clip) == []
}

test "a joint is copied if its own rest differs by whole turns, or by floating-point error" {
  z = each(-180.0, 900.0, 179.99999999999997, -180.000005)  // The last is from an F32's pi.
  pose = xyz(10.0, 120.0, 170.0)
  clip = carry(lone(rest: Angles { z: 180.0 }), lone(rest: Angles { z }), [pose])
  expect clip.frames == [[pose]] and hits_of(clip) == []
}

test "a joint whose own rest has another spelling is converted" {
  target = lone(rest: xyz(180.0, 0.0, 180.0), limits: Limits { x: Range(180.0, 330.0) })
  clip = carry(lone(rest: Angles { y: 180.0 }), target, [xyz(-40.0, 180.0, 0.0)])
  expect poses_of(clip) == [xyz(180.0, 0.0, 180.0)]
  expect hits_of(clip) == ["0 joint [x]"] and wanted_of(clip) == [xyz(140.0, 0.0, 180.0)]
}

test "an arm is converted if the rest of its hips really differs" {
  (y, arm) = each((180.01, xyz(9.998, 20.0, 10.002)), (180.00002, xyz(10.0, 20.0, 10.0)))
  hips = Angles { y: 180.0 }
  clip = by_each_transfer(body(hips), body(Angles { y }), [[hips, xyz(10.0, 20.0, 370.0)]])
  expect poses_of(clip, 1) == [arm] and hits_of(clip) == []
}
