// Tries ranges of about a full turn or more.
import retarget { Angles, Clip, Limits, Range }
import ./cases { carry, hits_of, lone, poses_of, xyz }

// Asks a knee to bend backward, by copying or by converting.
fn bend_backward(twist: Range) -> Clip {
  knee = lone(limits: Limits { x: Range(0.0, 150.0), z: twist })
  carry(lone(each(:xyz, :zyx)), knee, [Angles { x: -40.0 }])
}

test "a knee doesn't bend backward if its twist is a full turn but for floating-point error" {
  (twist, z) = each(
    (Range(-120.0, 240.0), 0.0),
    (Range(-119.99999999999999, 239.99999999999997), 0.0),
    (Range(152.3, 512.3), 360.0),
    (Range(152.3, 512.29999), 360.0),
  )

  clip = bend_backward(twist)
  expect poses_of(clip) == [Angles { z }] and hits_of(clip) == ["0 [x]"]
}

test "a narrower twist is a limit, and lets a knee bend backward with no hit" {
  clip = bend_backward(Range(0.0, each(359.9, 359.999989)))
  expect poses_of(clip) == [xyz(140.0, -180.0, 180.0)] and hits_of(clip) == []
}
