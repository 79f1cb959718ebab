// Holds the answers that README.md warns of, for a joint with a limit on just one axis.
import retarget { Angles, Limits, Range }
import ./cases { carry, hits_of, lone, poses_of, wanted_of, xyz }

test "a twisted joint with one limit can bend backward, with no hit" {
  clip = carry(lone(), lone(limits: Limits { x: Range(0.0, 150.0) }), [xyz(-40.0, 0.0, 100.0)])
  expect poses_of(clip) == [xyz(140.0, -180.0, -80.0)] and hits_of(clip) == []
}

test "one limit doesn't stop a joint that rests in gimbal lock" {
  rest = Angles { y: 90.0 }
  target = lone(:xyz, rest, Limits { x: Range(0.0, 150.0) })
  clip = carry(lone(:xyz, rest), target, [xyz(-40.0, 90.0, 0.0)])
  expect poses_of(clip) == [xyz(0.0, 90.0, -40.0)] and hits_of(clip) == []
}

test "a joint with one limit on its middle axis swings sideways as its source passes 90 degrees" {
  target = lone(limits: Limits { y: Range(0.0, 60.0) })
  clip = carry(lone(:xzy), target, [xyz(0.0, 89.0, 1.0), xyz(0.0, 91.0, 1.0)])
  expect poses_of(clip) == [xyz(-44.996, 60.0, 45.004), xyz(44.996, 60.0, -45.004)]
  expect hits_of(clip) == ["0 joint [y]", "1 joint [y]"]
  expect wanted_of(clip).map(wanted => wanted.y) == [88.586, 91.414]
}
