// Tries the pose that a clamped joint takes when it has limits on two or three axes.
import retarget { Angles, Limits, Order, Range }
import ./cases { Outcome, carry, hits_of, lone, poses_of, rounded, wanted_of, xyz }
import ../src/model { matrix }

// Moves poses between two joints that differ at most in their orders.
fn move_within(from: Order, to: Order, limits: Limits, poses: [Angles]) -> Outcome {
  carry(lone(from, limits: limits), lone(to, limits: limits), poses)
}

fn around_zero(degrees: F64) -> Range { Range(-degrees, degrees) }

fn knee(y: Range?, z: Range?) -> Limits { Limits { x: Range(0.0, 150.0), y, z } }

// Bends a degree a frame, while it's 10 degrees out of line.
fn crooked_bend(from: Int, to: Int) -> List<Angles> {
  List.filled_by(to - from + 1, at => xyz(F64(from + at), 0.0, 10.0))
}

test "a hinge follows a source that's out of line through 90 degrees" {
  clip = move_within(:xyz, :zxy, knee(around_zero(0.0), around_zero(0.0)), crooked_bend(89, 91))
  expect poses_of(clip) == [xyz(89.0, 0.0, 0.0), xyz(90.0, 0.0, 0.0), xyz(91.0, 0.0, 0.0)]
  expect hits_of(clip) == ["0 joint [y, z]", "1 joint [y, z]", "2 joint [y, z]"]
}

test "a knee's free axis doesn't swing as a source that's out of line passes 90 degrees" {
  clip = move_within(:xyz, :zxy, knee(around_zero(0.0), none), crooked_bend(89, 91))
  expect poses_of(clip) == [xyz(88.985, 0.0, 0.176), xyz(90.0, 0.0, 0.0), xyz(91.015, 0.0, -0.176)]
  expect hits_of(clip) == ["0 joint [y]", "1 joint [y]", "2 joint [y]"]
}

test "a knee with some play doesn't pop anywhere in its bend" {
  frames =
    move_within(:xyz, :zxy, knee(around_zero(5.0), around_zero(5.0)), crooked_bend(0, 140)).frames
  for number in 1..141 {
    expect matrix(frames[number][0], :zxy).degrees_from(matrix(frames[number - 1][0], :zxy)) <= 3.0
  }
}

test "a shoulder takes the nearest pose, though that moves axes that passed no limit" {
  limits = Limits { x: around_zero(70.0), y: Range(-110.0, 45.0), z: Range(-90.0, 80.0) }
  pose = xyz(-49.0, 79.0, 66.0)
  clip = move_within(:zyx, :xzy, limits, [pose])
  expect poses_of(clip) == [xyz(-70.0, 8.642, 80.0)]
  expect matrix(clip.frames[0][0], :xzy).degrees_from(matrix(pose, :zyx)).to_fixed(3) == "27.608"
  expect hits_of(clip) == ["0 joint [x]"]
  expect wanted_of(clip) == [xyz(-160.645, -79.711, 64.246)]
}

test "between identical skeletons, the nearest pose keeps a free axis's whole turns" {
  limits = Limits { x: around_zero(30.0), y: around_zero(80.0) }
  poses = [xyz(29.0, 0.0, 200.0), xyz(31.0, 0.0, 200.0), xyz(31.0, 30.0, 200.0)]
  clip = move_within(:xyz, :xyz, limits, poses)
  expect poses_of(clip) == [xyz(29.0, 0.0, 200.0), xyz(30.0, 0.0, 200.0), xyz(30.0, 30.004, 200.5)]
  expect hits_of(clip) == ["1 joint [x]", "2 joint [x]"]
}

test "a hinge that's asked for the opposite of its range stays at the end where it was" {
  limits = Limits { x: around_zero(30.0), y: around_zero(0.0), z: around_zero(0.0) }
  clip =
    move_within(:zxy, :xyz, limits, [-100.0, 180.0, 180.0, 100.0, 180.0].map(x => Angles { x }))
  expect poses_of(clip) == [-30.0, -30.0, -30.0, 30.0, 30.0].map(x => Angles { x })
  expect hits_of(clip)
    == ["0 joint [x]", "1 joint [x]", "2 joint [x]", "3 joint [x]", "4 joint [x]"]
}

test "a knee with one limit still stops at it, though it could reach the pose by turning over" {
  clip = move_within(:zxy, :xyz, knee(none, none), [Angles { x: -40.0 }])
  expect poses_of(clip) == [Angles {}] and hits_of(clip) == ["0 joint [x]"]
}

test "noise of a millionth of a degree doesn't flip a hinge between its ends" {
  limits = Limits { x: around_zero(30.0), y: around_zero(0.0), z: around_zero(0.0) }
  clip = move_within(:zxy, :xyz, limits, [100.0, 180.000001, 179.999999].map(x => Angles { x }))
  expect poses_of(clip) == List.filled(3, Angles { x: 30.0 })
}

test "a hinge stays where it was if all of its range is equally far" {
  hinge = knee(around_zero(0.0), around_zero(0.0))
  clip = move_within(:xyz, :zxy, hinge, [Angles { x: 40.0 }, Angles { y: 180.0 }])
  expect poses_of(clip) == [Angles { x: 40.0 }, Angles { x: 40.0 }]
}

test "if only the sum of two axes matters, they share its change since the frame before" {
  limits = Limits { x: around_zero(30.0), y: around_zero(80.0) }
  poses = [xyz(10.0, 70.0, 20.0), xyz(0.0, 90.0, 30.0), xyz(0.0, 90.0, 38.0), xyz(0.0, 90.0, 98.0)]
  expect poses_of(move_within(:xyz, :xyz, limits, poses))[1..]
    == [xyz(10.0, 80.0, 20.0), xyz(14.0, 80.0, 24.0), xyz(30.0, 80.0, 68.0)]
}

test "a joint that rests outside its limits may share its first move unevenly" {
  (rest, pose, play) = (xyz(-20.0, 90.0, 0.0), xyz(30.0, 80.0, 30.0), Range(0.0, 100.0))
  target = lone(:xyz, rest, Limits { x: play, y: Range(90.0, 90.0), z: play })
  clip = carry(lone(:xyz, rest), target, [pose])
  expect poses_of(clip) == [xyz(30.0, 90.0, 30.0)]
  expect hits_of(clip) == ["0 joint [y]"] and wanted_of(clip) == [pose]
}

// So close to the nearest pose, the frame before and the end of the range are almost as near.
test "a clamped joint that creeps away from the end of its range doesn't move in steps" {
  poses = List.filled_by(20, at => xyz(F64(at) / 1e3, 0.0, 10.0))
  clip = move_within(:xyz, :zxy, knee(around_zero(0.0), around_zero(0.0)), poses)
  expect poses_of(clip) == poses.map(pose => Angles { x: pose.x })
}

test "a copied axis keeps its whole turns from the first frame, even if it takes up a lot" {
  limits = Limits { x: around_zero(10.0), y: around_zero(90.0) }
  z = each(200.0, -520.0, 1e8)
  [pose] = poses_of(move_within(:xyz, :xyz, limits, [xyz(80.0, 89.0, z)])) else panic("one frame")
  expect pose.z.is_near(z + 70.0, 0.1)
}

test "a copied axis that's moved by about half a turn stays on the side of the frame before" {
  limits = Limits { x: around_zero(100.0), y: around_zero(90.0) }
  z = each(100.0, -260.0)
  poses = poses_of(move_within(:xyz, :xyz, limits, [xyz(-100.0, 85.0, z), xyz(70.0, 95.0, -70.0)]))
  expect poses[1].z.is_near(z, 0.1)
}

test "the nearest pose is as exact at the largest angles" {
  turns = each(1.0, -1.0) * 999_999_720.0
  limits = Limits {
    x: Range(turns - 70.0, turns + 70.0),
    y: Range(turns - 110.0, turns + 45.0),
    z: Range(turns - 90.0, turns + 80.0),
  }

  Angles { x, y, z } = move_within(:zyx, :xzy, limits, [xyz(turns - 49.0, 79.0, 66.0)]).frames[0][0]
  expect rounded(xyz(x - turns, y - turns, z - turns)) == xyz(-70.0, 8.642, 80.0)
}

test "a hinge stops exactly at the end of its range, even coming from the other end" {
  (low, high) = (-10.0 - 0.1 * F64(each(0..10)), 200.0 + 0.1 * F64(each(0..10)))
  limits = Limits { x: Range(low, high), y: around_zero(0.0), z: around_zero(0.0) }
  clip = move_within(:zxy, :xyz, limits, [-20.0, 210.0, -20.0].map(x => Angles { x }))
  expect clip.frames.map(frame => frame[0].x) == [low, high, low]
}
