// Tries how a joint's angles move from frame to frame, in and near gimbal lock.
import retarget { Angles, Limits, Range }
import ./cases { Outcome, carry, hits_of, lone, poses_of, wanted_of, xyz }

// Copies poses to a joint that bends about y, with some play in x.
fn copy_to_elbow(poses: [Angles], z: Range? = none) -> Outcome {
  carry(lone(), lone(limits: Limits { x: Range(-30.0, 30.0), y: Range(0.0, 150.0), z }), poses)
}

test "a copied bend that's written turned over doesn't spike in gimbal lock" {
  poses = [xyz(0.0, 89.0, 0.0), xyz(180.0, 90.0, 180.0), xyz(180.0, 89.0, 180.0)]
  clip = copy_to_elbow(poses, z: each(none, some(Range(-30.0, 30.0))))
  expect poses_of(clip) == [89.0, 90.0, 91.0].map(y => Angles { y }) and hits_of(clip) == []
}

test "a copied bend keeps its twist through gimbal lock" {
  clip = copy_to_elbow([xyz(0.0, 89.0, 100.0), xyz(100.0, 90.0, 0.0), xyz(180.0, 89.0, -80.0)])
  expect poses_of(clip) == [89.0, 90.0, 91.0].map(y => xyz(0.0, y, 100.0)) and hits_of(clip) == []
}

test "in gimbal lock, a copied joint's first frame is respelled nearest to rest" {
  clip = copy_to_elbow([xyz(180.0, 90.0, 180.0)])
  expect poses_of(clip) == [Angles { y: 90.0 }] and hits_of(clip) == []
}

test "among equally near splits, a copied joint takes the nearest to what was written" {
  there_and_back = copy_to_elbow([30.0, 35.0, 40.0, 35.0, 30.0].map(x => xyz(x, 90.0, 370.0)))
  expect poses_of(there_and_back)
    == [370.0, 375.0, 380.0, 375.0, 370.0].map(z => xyz(30.0, 90.0, z))

  back = copy_to_elbow([40.0, 35.0, 30.0].map(x => xyz(x, 90.0, 0.0)))
  expect poses_of(back) == [10.0, 5.0, 0.0].map(z => xyz(30.0, 90.0, z))
  expect hits_of(there_and_back) == [] and hits_of(back) == []
}

test "half a turn from the frame before, a respelled axis goes the way that it was written" {
  side = each(1.0, -1.0)
  target = lone(limits: Limits { x: Range(0.0, 0.0) })
  clip = carry(lone(), target, [xyz(side * 10.0, 90.0, side * 170.0)])
  expect poses_of(clip) == [xyz(0.0, 90.0, side * 180.0)] and hits_of(clip) == []
}

test "in gimbal lock, a copied joint is clamped as written if no spelling passes its limits less" {
  pose = xyz(50.0, 90.0, 380.0)
  clip = carry(lone(), lone(limits: Limits { y: Range(0.0, 80.0) }), [pose])
  expect poses_of(clip) == [Angles { ..pose, y: 80.0 }]
  expect hits_of(clip) == ["0 joint [y]"] and wanted_of(clip) == [pose]
}

test "near gimbal lock, a clamped joint's free axis goes the short way around" {
  target = lone(limits: Limits { x: Range(0.0, 60.0) })
  clip = carry(lone(:xzy), target, [xyz(209.0, 85.0, 0.0), xyz(211.0, 85.0, 0.0)])
  expect poses_of(clip) == [xyz(60.0, 85.0, 132.444), xyz(0.0, 85.0, 227.556)]
  expect hits_of(clip) == ["0 joint [x]", "1 joint [x]"]
  expect wanted_of(clip) == [xyz(209.0, 85.0, 0.0), xyz(-149.0, 85.0, 0.0)]
}

test "near gimbal lock, a copied joint's free axis keeps the turns that it was written with" {
  target = lone(limits: Limits { x: Range(0.0, 60.0) })
  clip = carry(lone(), target, [xyz(209.0, 85.0, 0.0), xyz(211.0, 85.0, 0.0)])
  expect poses_of(clip) == [xyz(60.0, 85.0, 132.444), xyz(0.0, 85.0, -132.444)]
}

test "near gimbal lock, a free axis that clamping doesn't move keeps the angle that it wanted" {
  target = lone(limits: Limits { y: Range(0.0, 80.0) })
  clip = carry(lone(:xzy), target, [xyz(each(180.0, -180.0), 85.0, 0.0)])
  expect poses_of(clip) == wanted_of(clip).map(wanted => Angles { ..wanted, y: 80.0 })
}
