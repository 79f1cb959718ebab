import random { Rng }
import ./model { is_near, matrix }
import ./nearest_model { grid, least_miss }
import ./skeleton { Joint }
import ./spelling_model {
  best_windings, better_spelling, distance, is_evasion, limit_count, spelling_nearer_to,
  total_outside,
}

const rest = Angles {}

fn gimbal(order: Order, take limits: Limits) -> Gimbal { Gimbal { order, rest, limits } }

fn Gimbal.pose(self, angles: Angles, previous: Angles = rest) -> Fit {
  @fit(euler.to_rotation(angles, @order), previous)
}

// Bends about its middle axis, with a little play in the other two.
fn knee() -> Gimbal {
  gimbal(:zxy, Limits { x: Range(0.0, 150.0), y: Range(-30.0, 30.0), z: Range(-5.0, 5.0) })
}

test "a knee bends past 90 degrees on its middle axis" {
  bent = Angles { x: 130.0, y: 10.0, z: -3.0 }
  fit = knee().pose(bent)
  expect is_near(fit.angles, bent) and knee().hit_axes(fit.wanted) == []
}

test "a hit holds the wanted angles, and only the axes that pass a limit" {
  fit = knee().pose(Angles { x: 170.0, y: 10.0, z: -20.0 })
  expect is_near(fit.wanted, Angles { x: 170.0, y: 10.0, z: -20.0 })
  expect knee().hit_axes(fit.wanted) == [:x, :z]
}

test "an angle goes to the end that's nearer around the circle" {
  joint = gimbal(:xyz, Limits { x: Range(0.0, 150.0) })
  expect joint.pose(Angles { x: -170.0 }).angles.x == 150.0
  expect joint.pose(Angles { x: 300.0 }).angles.x == 0.0
}

test "a range can reach past 180 degrees" {
  fit = gimbal(:xyz, Limits { z: Range(150.0, 210.0) }).pose(Angles { z: -160.0 })
  expect is_near(fit.angles, Angles { z: 200.0 })
}

test "a joint with one limit doesn't get around it by turning over" {
  free = each(none, some(Range(-180.0, 180.0)))
  joint = gimbal(each(Order.all), Limits { x: Range(0.0, 150.0), y: free, z: free })
  expect is_near(joint.pose(Angles { x: -40.0 }).angles, Angles { x: 0.0 })
  expect is_near(joint.pose(Angles { x: 170.0 }).angles, Angles { x: 150.0 })
}

test "a joint with one limit may turn its other axes up to 90 degrees from rest, or one further" {
  rest_y = each(0.0, 170.0)
  limits = Limits { x: Range(0.0, 60.0) }
  joint = Gimbal { order: :yxz, rest: Angles { y: rest_y }, limits }
  (y, z) = each((89.0, -89.0), (90.0, 90.0), (170.0, 90.0), (-45.0, 135.0))
  pose = Angles { x: 40.0, y: rest_y + y, z }
  expect is_near(joint.pose(pose, joint.rest).angles, pose)

  over = joint.pose(Angles { x: 40.0, y: rest_y + 91.0, z: -91.0 }, joint.rest)
  expect is_near(over.angles, Angles { x: 60.0, y: rest_y - 89.0, z: 89.0 })
}

test "a joint with one limit may turn both other axes over by up to 45 degrees a frame" {
  joint = gimbal(:xyz, Limits { x: Range(0.0, 60.0) })
  pose = Angles { x: 40.0, y: 125.0, z: 125.0 }
  expect is_near(joint.pose(pose, Angles { y: 80.0, z: 80.0 }).angles, pose)
  (y, z) = each((79.0, 80.0), (80.0, 79.0))
  expect joint.hit_axes(joint.pose(pose, Angles { y, z }).wanted) == [:x]
}

test "a joint with only a middle limit may stay over near gimbal lock, but not go over there" {
  joint = gimbal(:yxz, Limits { x: Range(-80.0, 80.0) })
  (upright, over) = (Angles { y: 89.0, z: 89.0 }, Angles { y: 91.0, z: 91.0 })
  (level, steep) = (Angles { ..over, x: 45.0 }, Angles { ..over, x: 46.0 })
  expect is_near(joint.pose(level, upright).angles, level)
  expect is_near(joint.pose(steep, level).angles, steep)
  expect joint.hit_axes(joint.pose(steep, upright).wanted) == [:x]
}

test "a joint with two limits may turn its free axis all the way over" {
  limits = Limits { x: Range(0.0, 60.0), y: each(Range(-20.0, 20.0), Range(-179.5, 179.5)) }
  pose = Angles { x: 40.0, y: 10.0, z: each(100.0, -175.0) }
  expect is_near(gimbal(each(Order.all), limits).pose(pose).angles, pose)
}

test "a free joint spins through several turns without a jump" {
  joint = gimbal(each(Order.all), Limits {})
  var previous = rest
  for step in 0..150 {
    spun = Angles { x: 10.0, y: 7.0 * F64(step), z: -20.0 }
    previous = joint.pose(spun, previous).angles
    expect is_near(previous, spun)
  }
}

// Both spellings of each pose pass this elbow's limit equally, but for floating-point error.
test "an elbow that's held past its limit doesn't flip between two equal spellings" {
  elbow = gimbal(:zxy, Limits { x: Range(0.0, 180.0), y: Range(-175.0, 175.0) })
  straight = Angles { y: 20.0, z: 10.0 }
  for step in 1..60 {
    fit = elbow.pose(Angles { ..straight, x: -1.3 * F64(step) }, straight)
    expect is_near(fit.angles, straight)
  }
}

test "an angle that's opposite its range stays at the end where it was" {
  joint = gimbal(:xyz, Limits { x: Range(-10.3, 50.9) })
  end = each(-10.3, 50.9)
  for step in 0..50 {
    opposite = Angles { x: 200.3, y: 1.1 * F64(step), z: 7.0 }
    expect joint.pose(opposite, Angles { x: end }).angles.x == end
  }
}

test "an angle that's opposite a locked axis is spelled on the side of a rest that's outside it" {
  joint = gimbal(:xyz, Limits { z: Range(90.0, 90.0) })
  expect is_near(joint.pose(Angles { z: -90.0 }, Angles { z: -100.0 }).wanted, Angles { z: -90.0 })
  expect is_near(joint.pose(Angles { z: -90.0 }, Angles { z: 100.0 }).wanted, Angles { z: 270.0 })
}

type Width = Int where 0 <= it <= 170

// An angle, in a range that reaches `below` under it and `above` over it.
data Placed { angle: i16, below: Width, above: Width }

fn Placed.range(self) -> Range { Range(F64(Int(@angle) - @below), F64(Int(@angle) + @above)) }

test "a pose within the limits is kept, with no hit" (x: Placed, y: Placed, z: Placed, last: i16) {
  joint = gimbal(each(Order.all), Limits { x: x.range(), y: y.range(), z: z.range() })
  angles = Angles { x: F64(x.angle), y: F64(y.angle), z: F64(z.angle) }
  fit = joint.pose(angles, Angles { x: F64(last), y: -F64(last), z: 0.0 })
  expect joint.hit_axes(fit.wanted) == []
  expect matrix(fit.angles, joint.order).degrees_from(matrix(angles, joint.order)) < 1e-4
}

test "a pose in or beside gimbal lock is kept, with no hit" (first: Placed, last: Placed) {
  order = each(Order.all)
  low = order.angles(first.range().low, -100.0, last.range().low)
  high = order.angles(first.range().high, 100.0, last.range().high)
  limits = Limits { x: Range(low.x, high.x), y: Range(low.y, high.y), z: Range(low.z, high.z) }
  joint = gimbal(order, limits)
  for middle in [90.0, -90.0] {
    for gap in [0.0, 1e-12, -1e-8, 0.9e-5, 1.1e-5, -1.1e-5, 1e-3] {
      angles = order.angles(F64(first.angle), middle + gap, F64(last.angle))
      fit = joint.pose(angles)
      expect joint.hit_axes(fit.wanted) == []
      expect matrix(fit.angles, order).degrees_from(matrix(angles, order)) < 1e-4
    }
  }
}

test "in gimbal lock, a turn that needs both ranges is split between them" {
  joint = gimbal(:xyz, Limits { x: Range(0.0, 150.0), z: Range(0.0, 150.0) })
  fit = joint.pose(Angles { x: 145.0, y: 90.0, z: 145.0 })
  expect joint.hit_axes(fit.wanted) == [] and (fit.angles.x + fit.angles.z).is_near(290.0, 1e-9)
}

test "in gimbal lock, a joint that holds still keeps the split that it had" {
  order = each(Order.all)
  held = order.angles(4.0, each(90.0, -90.0), -7.0)
  expect is_near(shoulder(order).pose(held, held).angles, held)
}

test "in gimbal lock, a turn that's more than both ranges is a hit" {
  joint = gimbal(:xyz, Limits { x: Range(-10.0, 10.0), z: Range(-20.0, 20.0) })
  fit = joint.pose(Angles { x: 50.0, y: 90.0 })
  expect joint.hit_axes(fit.wanted) != []
  expect is_near(fit.angles, Angles { x: 10.0, y: 90.0, z: 20.0 })
}

// Clamping each axis by itself would throw this knee about 25 degrees off its course.
test "a knee that wobbles by a degree doesn't twitch as it passes gimbal lock" {
  wobble = each(Angles { y: 1.0 }, Angles { y: -1.0 }, Angles { y: 0.7, z: 0.7 })
  var previous = rest
  for tenths in 0..1400 {
    bend = euler.to_rotation(Angles { x: F64(tenths) / 10.0 }, :zxy)
    rotation = euler.to_rotation(wobble, :zxy).times(bend)
    previous = knee().fit(rotation, previous).angles
    asked = matrix(wobble, :zxy).times(matrix(Angles { x: F64(tenths) / 10.0 }, :zxy))
    expect matrix(previous, :zxy).degrees_from(asked) < 4.0
  }
}

// Its outer axes are limited to 10 and to 30 degrees either way, in whichever order.
fn shoulder(order: Order) -> Gimbal {
  reach = order.angles(10.0, 120.0, 30.0)
  (x, y, z) = (Range(-reach.x, reach.x), Range(-reach.y, reach.y), Range(-reach.z, reach.z))
  gimbal(order, Limits { x, y, z })
}

// Returns 1 if the outer axes turn the same way in gimbal lock, or -1 if they oppose each other.
fn alignment(order: Order, middle: F64) -> F64 {
  (first, last) = (order.angles(40.0, middle, 0.0), order.angles(0.0, middle, 40.0))
  if matrix(first, order).degrees_from(matrix(last, order)) < 1.0 { 1.0 } else { -1.0 }
}

fn limit_on(axis: Axis, range: Range) -> Limits {
  match axis {
    :x => Limits { x: range }
    :y => Limits { y: range }
    :z => Limits { z: range }
  }
}

test "near gimbal lock, a free outer axis takes a share of the one limit's overshoot, which fades" {
  (order, lock, side) = (each(Order.all), each(90.0, -90.0), each(1.0, -1.0))
  sign = alignment(order, lock)
  for (gap, share) in [(1.5, 0.99), (7.5, 0.75), (13.5, 0.19), (15.0, 0.0), (16.0, 0.0)] {
    middle = lock + side * gap
    resting = order.angles(0.0, middle, 0.0)
    on_first = Gimbal { order, rest: resting, limits: limit_on(order.first, Range(-10.0, 10.0)) }
    first_over = on_first.pose(order.angles(18.0, middle, 1.0), resting)
    expect is_near(first_over.angles, order.angles(10.0, middle, 1.0 + sign * share * 8.0))

    on_last = Gimbal { ..on_first, limits: limit_on(order.last, Range(-30.0, 30.0)) }
    last_over = on_last.pose(order.angles(1.0, middle, -36.0), resting)
    expect is_near(last_over.angles, order.angles(1.0 - sign * share * 6.0, middle, -30.0))
  }
}

// True if the model finds no pose within the limits that's nearer by more than the tolerance.
fn Gimbal.is_nearest(self, angles: Angles, pose: Angles) -> Bool {
  asked = matrix(pose, @order)
  matrix(angles, @order).degrees_from(asked) < least_miss(@order, @limits, asked, angles) + 1e-4
}

test "near gimbal lock, overshoots that cancel leave the joint in the nearest pose" {
  pose = Angles { x: 40.0, y: 78.0, z: -58.0 }
  expect shoulder(:xyz).is_nearest(shoulder(:xyz).pose(pose).angles, pose)
}

test "a clamped joint ends nearer to the other spelling if that's the nearer pose" {
  joint =
    gimbal(:xyz, Limits { x: Range(-45.0, 150.0), y: Range(-20.0, 90.0), z: Range(-5.0, 5.0) })
  pose = Angles { x: 64.0, y: 74.0, z: -125.0 }
  fit = joint.pose(pose)
  expect is_near(fit.wanted, pose) and joint.is_nearest(fit.angles, pose)

  // The other spelling passes both outer limits by 10 degrees, in ways that nearly cancel.
  reach = Range(-100.0, 100.0)
  arm = gimbal(:xyz, Limits { x: reach, y: Range(-90.0, 90.0), z: reach })
  raised = Angles { x: 70.0, y: each(94.9, 95.1), z: -70.0 }
  expect arm.pose(raised).angles.y < 90.0 and arm.is_nearest(arm.pose(raised).angles, raised)
}

test "near gimbal lock, an axis that passes the end of a full turn has nothing to give back" {
  joint = gimbal(:xyz, Limits { x: Range(-10.0, 10.0), z: Range(-180.0, 180.0) })
  fit = joint.pose(Angles { x: 30.0, y: 82.5, z: 170.0 })
  expect is_near(fit.angles, Angles { x: 10.0, y: 82.5, z: -175.0 })
}

test "near gimbal lock, an axis that takes a share keeps its whole turns" {
  (pose, previous) = (Angles { x: 30.0, y: 82.5, z: 5.0 }, Angles { z: 720.0 })
  fit = gimbal(:xyz, Limits { x: Range(-10.0, 10.0) }).pose(pose, previous)
  expect is_near(fit.angles, Angles { x: 10.0, y: 82.5, z: 740.0 })

  joint = gimbal(:xyz, Limits { x: Range(-10.0, 10.0), y: Range(0.0, 85.0) })
  nearest = joint.pose(pose, previous).angles
  expect joint.is_nearest(nearest, pose) and nearest.z.round() == 745.0
}

test "passing a limit by floating-point error is clamped, with no hit and no other axis moved" {
  (joint, middle, side) = (shoulder(:xyz), each(0.0, 82.5), each(1.0, -1.0))
  fit = joint.pose(Angles { x: side * 10.000009, y: middle })
  expect joint.hit_axes(fit.wanted) == []
  expect is_near(fit.angles, Angles { x: side * 10.0, y: middle })
  expect joint.hit_axes(joint.pose(Angles { x: side * 10.000011, y: middle }).wanted) == [:x]
}

test "a clamped joint doesn't jump on its way into gimbal lock and out again" {
  (order, lock) = (each(Order.all), each(90.0, -90.0))
  (first, last) = each((25.0, 0.0), (0.0, -45.0), (-25.0, 25.0), (25.0, 45.0))
  joint = shoulder(order)
  var previous = joint.pose(order.angles(first, lock - 25.0, last)).angles
  for quarters in -99..100 {
    angles = joint.pose(order.angles(first, lock + F64(quarters) / 4.0, last), previous).angles
    expect matrix(angles, order).degrees_from(matrix(previous, order)) < 1.0
    previous = angles
  }
}

// Half of these are multiples of 30 degrees, so that ties, lock and the ends of ranges come up.
fn any_angle(edit rng: Rng) -> F64 {
  if rng.below(2) == 0 { 30.0 * F64(rng.below(17) - 8) } else { 480.0 * rng.float() - 240.0 }
}

fn any_angles(edit rng: Rng) -> Angles {
  Angles { x: any_angle(edit rng), y: any_angle(edit rng), z: any_angle(edit rng) }
}

fn any_range(edit rng: Rng) -> Range? {
  low = any_angle(edit rng)
  match rng.below(8) {
    0 | 1 => none
    2 => Range(low.round(), low.round() + [0.0, 359.0, 360.0 - 1e-9, 360.0, 500.0][rng.below(5)])
    3 => Range(90.0 - low.abs() / 2.0, 90.0 + low.abs() / 2.0)  // Its two spellings tie.
    else => Range(low, low + any_angle(edit rng).abs())
  }
}

fn any_gimbal(edit rng: Rng) -> Gimbal {
  limits = Limits { x: any_range(edit rng), y: any_range(edit rng), z: any_range(edit rng) }
  Gimbal { order: Order.all[rng.below(6)], rest: any_angles(edit rng), limits }
}

fn Gimbal.model(self) -> Joint {
  Joint { name: "joint", order: @order, rest: @rest, limits: @limits }
}

// Returns a joint that has a limit on this many axes.
fn any_gimbal_with(edit rng: Rng, count: Int) -> Gimbal {
  loop {
    joint = any_gimbal(edit rng)
    if limit_count(joint.limits) == count { return joint }
  }
}

test "no spelling suits the limits better than the one that's chosen" (seed: Int) {
  var rng = random.new(seed)
  for _ in 0..40 {
    (joint, pose, previous) = (any_gimbal(edit rng), any_angles(edit rng), any_angles(edit rng))
    wanted = joint.pose(pose, previous).wanted
    expect matrix(wanted, joint.order).degrees_from(matrix(pose, joint.order)) < 1e-6

    expect not is_evasion(joint.model(), wanted, previous)
    expect better_spelling(joint.model(), wanted, previous) == none
  }
}

test "in gimbal lock, a copy is kept, or else respelled nearest to the frame before" (seed: Int) {
  var rng = random.new(seed)
  for _ in 0..20 {
    (joint, previous) = (any_gimbal(edit rng), any_angles(edit rng))
    lock = 180.0 * F64(rng.below(4)) - 270.0
    written = joint.order.angles(any_angle(edit rng), lock, any_angle(edit rng))
    wanted = joint.fit_written(written, previous).wanted
    expect matrix(wanted, joint.order).degrees_from(matrix(written, joint.order)) < 1e-6

    if total_outside(joint.limits, wanted) < total_outside(joint.limits, written) - 1e-5 {
      expect better_spelling(joint.model(), wanted, previous) == none
      expect spelling_nearer_to(joint.model(), written, wanted, previous) == none
    } else {
      expect is_near(wanted, written) and better_spelling(joint.model(), written, written) == none
    }
  }
}

// Returns any angle in the range, but hardly ever a round one.
fn any_angle_in(edit rng: Rng, limit: Range?) -> F64 {
  range = limit else Range(-240.0, 240.0)
  range.clamp(range.low + (range.high - range.low) * rng.float())
}

fn any_pose_in(edit rng: Rng, limits: Limits) -> Angles {
  Angles {
    x: any_angle_in(edit rng, limits.x),
    y: any_angle_in(edit rng, limits.y),
    z: any_angle_in(edit rng, limits.z),
  }
}

fn step_toward(from: Angles, goal: Angles) -> Angles {
  Angles {
    x: goal.x.clamp(from.x - 20.0, from.x + 20.0),
    y: goal.y.clamp(from.y - 20.0, from.y + 20.0),
    z: goal.z.clamp(from.z - 20.0, from.z + 20.0),
  }
}

test "smooth motion within the limits is followed, whichever axes have them" (seed: Int) {
  var rng = random.new(seed)
  for _ in 0..10 {
    order = Order.all[rng.below(6)]
    limits = Limits { x: any_range(edit rng), y: any_range(edit rng), z: any_range(edit rng) }
    joint = Gimbal { order, rest: any_pose_in(edit rng, limits), limits }
    goal = any_pose_in(edit rng, limits)

    // Near gimbal lock, a joint whose outer axes are free can't be told from a knee that wobbles.
    could_be_knee = [order.first, order.last].all(axis => is_free(limits.about(axis)))

    var pose = joint.rest, previous = joint.rest
    while pose != goal {
      pose = step_toward(pose, goal)
      from_lock = pose.about(order.middle).to_radians().cos().abs()
      if could_be_knee and from_lock < 0.71 { break }

      fit = joint.pose(pose, previous)
      expect joint.hit_axes(fit.wanted) == []
      expect matrix(fit.angles, order).degrees_from(matrix(pose, order)) < 1e-4

      // Only in gimbal lock may the outer axes split their turn in another way.
      expect from_lock < 1e-6
        or Axis.all.all(axis => fit.angles.about(axis).is_near(pose.about(axis), 1e-6))
      previous = fit.angles
    }
  }
}

test "a hinge with one limit stops at it, however it rests" (seed: Int) {
  var rng = random.new(seed)
  for _ in 0..40 {
    (order, axis) = (Order.all[rng.below(6)], Axis.all[rng.below(3)])
    resting = any_angles(edit rng)

    // Near gimbal lock, a free outer axis lines up with the hinge, and is meant to take over.
    if axis != order.middle and resting.about(order.middle).to_radians().cos().abs() < 0.26 {
      continue
    }

    at_rest = resting.about(axis)
    range = Range(at_rest - 100.0 * rng.float(), at_rest + 100.0 * rng.float())
    limits = limit_on(axis, range)
    joint = Gimbal { order, rest: resting, limits }

    past = 1.0 + 78.0 * rng.float()
    bend = if rng.below(2) == 0 { range.low - past } else { range.high + past }
    turns = Axis.all.map(other => if other == axis { bend } else { resting.about(other) })
    pose = Angles { x: turns[0], y: turns[1], z: turns[2] }
    fit = joint.pose(pose, resting)
    expect joint.hit_axes(fit.wanted) == [axis]
    expect matrix(fit.angles, order).degrees_from(matrix(limits.clamp(pose), order)) < 1e-4
  }
}

// Returns a range of a full turn, and one that's short of it by up to 0.00001 degrees.
fn any_full_turns(edit rng: Rng) -> (Range, Range) {
  low = F64(rng.below(7200) - 5400) / 10.0
  short = match rng.below(3) {
    0 => Range(low.to_radians().to_degrees(), (low + 360.0).to_radians().to_degrees())
    1 => Range(low, low + 359.99999)
    else => Range(low + 5e-6 * rng.float(), low + 360.0 - 5e-6 * rng.float())
  }

  (Range(low, low + 360.000001), short)
}

test "a range that's a hair short of a full turn acts as one, and is still kept to" (seed: Int) {
  var rng = random.new(seed)
  for _ in 0..20 {
    var full = any_gimbal(edit rng), short = copy full
    if rng.below(3) > 0 { (full.limits.x, short.limits.x) = any_full_turns(edit rng) }
    if rng.below(3) > 0 { (full.limits.y, short.limits.y) = any_full_turns(edit rng) }
    if rng.below(3) > 0 { (full.limits.z, short.limits.z) = any_full_turns(edit rng) }

    // These aren't round, so no tie can fall another way.
    (pose, previous) = (any_pose_in(edit rng, Limits {}), any_pose_in(edit rng, Limits {}))
    for (expected, fit) in [
      (full.pose(pose, previous), short.pose(pose, previous)),
      (full.fit_written(pose, previous), short.fit_written(pose, previous)),
    ] {
      expect short.hit_axes(fit.wanted) == full.hit_axes(expected.wanted)
      expect short.limits.allows(fit.angles)
      expect matrix(fit.angles, full.order).degrees_from(matrix(expected.angles, full.order)) < 1e-4
      expect distance(fit.angles, previous).is_near(distance(expected.angles, previous), 1e-4)

      // From outside the limits, equally near splits of gimbal lock aren't settled (see NOTES.md).
      is_open = full.degrees_from_lock(expected.angles) < 1e-4 and not full.limits.allows(previous)
      expect is_open or distance(fit.angles, expected.angles) < 1e-4
    }
  }
}

// If this knee were followed around gimbal lock, it would come out on the far side with no hit.
test "a knee with one limit doesn't get around it by wobbling past gimbal lock" {
  (most, wobble, step) = (each(30.0, 90.0, 140.0), each(0.5, -5.0, 25.0), each(1, 10, 40))
  joint = gimbal(:zxy, Limits { x: Range(0.0, most) })
  var previous = rest
  for bend in 0..=175 / step {
    rotation = euler.to_rotation(Angles { x: F64(bend * step), z: wobble }, :xzy)
    previous = joint.fit(rotation, previous).angles
  }

  expect previous.x == most
}

test "over 15 degrees from gimbal lock, a joint's one limit only clamps its own axis" (seed: Int) {
  var rng = random.new(seed)
  for _ in 0..40 {
    joint = any_gimbal_with(edit rng, 1)
    middle = 180.0 * F64(rng.below(2)) + 149.98 * rng.float() - 74.99
    pose = joint.order.angles(any_angle(edit rng), middle, any_angle(edit rng))
    fit = joint.pose(pose, any_angles(edit rng))
    expect fit.angles == joint.limits.clamp(fit.wanted)
  }
}

test "near gimbal lock, sharing is never further from the pose than plain clamping" (seed: Int) {
  var rng = random.new(seed)
  for _ in 0..40 {
    joint = any_gimbal_with(edit rng, 1)
    (order, gap) = (joint.order, [0.0, 2.0, 30.0][rng.below(3)] * (rng.float() - 0.5))
    middle = 180.0 * F64(rng.below(2)) - 90.0 + gap
    pose = order.angles(any_angle(edit rng), middle, any_angle(edit rng))
    fit = joint.pose(pose, any_angles(edit rng))
    plain = joint.limits.clamp(fit.wanted)
    expect fit.angles.about(order.middle) == plain.about(order.middle)

    error = matrix(fit.angles, order).degrees_from(matrix(pose, order))
    expect error < matrix(plain, order).degrees_from(matrix(pose, order)) + 1e-4
  }
}

test "no joint twitches when a pose that it can hold in gimbal lock wobbles" (seed: Int) {
  var rng = random.new(seed)
  for _ in 0..40 {
    var joint = any_gimbal(edit rng)
    order = joint.order
    lock = 180.0 * F64(rng.below(2)) - 90.0
    reach = Range(lock - 60.0 * F64(rng.below(3)), lock + 60.0 * F64(rng.below(3)))
    match order.middle {
      :x => joint.limits.x = reach
      :y => joint.limits.y = reach
      :z => joint.limits.z = reach
    }

    held = joint.limits.clamp(order.angles(any_angle(edit rng), lock, any_angle(edit rng)))
    wobble = Angles { x: rng.float() - 0.5, y: rng.float() - 0.5, z: rng.float() - 0.5 }
    fit = joint.fit(euler.to_rotation(held, order).times(euler.to_rotation(wobble, order)), held)
    asked = matrix(held, order).times(matrix(wobble, order))
    expect matrix(fit.angles, order).degrees_from(asked) < 5.0
  }
}

// Half of these are just outside the limits or beside gimbal lock, where small errors show.
fn Gimbal.any_request(self, edit rng: Rng) -> Angles {
  pose = any_angles(edit rng)
  nudge = (rng.float() - 0.5) * 0.1.powi(rng.below(8) - 1)
  match rng.below(4) {
    0 => {
      Angles { x, y, z } = @limits.clamp(pose)
      Angles { x: x + nudge, y: y - nudge, z: z + nudge }
    }
    1 => {
      middle = 180.0 * F64(rng.below(2)) - 90.0 + nudge
      @order.angles(pose.about(@order.first), middle, pose.about(@order.last))
    }
    else => pose
  }
}

test "with two or three limits, no pose within them is nearer than the one that's taken" (
  seed: Int,
) {
  var rng = random.new(seed)
  for _ in 0..5 {
    joint = any_gimbal_with(edit rng, 2 + rng.below(2))
    (pose, previous) = (joint.any_request(edit rng), any_angles(edit rng))
    asked = matrix(pose, joint.order)
    (converted, copied) = (joint.pose(pose, previous), joint.fit_written(pose, previous))
    least = least_miss(joint.order, joint.limits, asked, hint: converted.angles)
    expect matrix(converted.angles, joint.order).degrees_from(asked) < least + 1e-4
    expect matrix(copied.angles, joint.order).degrees_from(asked) < least + 1e-4
  }
}

fn round_angles(edit rng: Rng, step: F64) -> Angles {
  [x, y, z] = List.filled_by(3, _ => step * F64(rng.below(9) - 4)) else panic("there are three")
  Angles { x, y, z }
}

fn round_range(edit rng: Rng) -> Range {
  low = 90.0 * F64(rng.below(5) - 2) - 30.0 * F64(rng.below(2))
  Range(low, low + 30.0 * F64(max(rng.below(14) - 2, 0)))
}

// With such round numbers, whole lines of poses are often equally near, and they cross the grid.
test "among equally near poses, none is nearer to the frame before" (seed: Int) {
  var rng = random.new(seed)
  for _ in 0..20 {
    order = Order.all[rng.below(6)]
    free = rng.below(5)
    open = [none, some(Range(-180.0, 180.0)), some(Range(-90.0, 360.0))][rng.below(3)]
    ranges = List.filled_by(3, at => if at == free { open } else { some(round_range(edit rng)) })
    joint = gimbal(order, Limits { x: ranges[0], y: ranges[1], z: ranges[2] })
    (pose, previous) = (round_angles(edit rng, 90.0), round_angles(edit rng, 30.0))
    (asked, angles) = (matrix(pose, order), joint.pose(pose, previous).angles)
    miss = matrix(angles, order).degrees_from(asked)
    for rival in grid(joint.limits) {
      if matrix(rival, order).degrees_from(asked) > miss + 5e-6 { continue }
      wound = best_windings(joint.limits, rival, previous)
      expect distance(angles, previous) < distance(wound, previous) + 1e-4
    }
  }
}

test "a pose that's held past two or three limits doesn't flicker" (seed: Int) {
  var rng = random.new(seed)
  for _ in 0..20 {
    joint = any_gimbal_with(edit rng, 2 + rng.below(2))
    (pose, previous) = (joint.any_request(edit rng), any_angles(edit rng))
    (converted, copied) = (joint.pose(pose, previous), joint.fit_written(pose, previous))
    if joint.hit_axes(converted.wanted) == [] { continue }

    expect joint.pose(pose, converted.angles).angles == converted.angles
    expect joint.fit_written(pose, copied.angles).angles == copied.angles
  }
}

test "a pose that's held a hair from gimbal lock doesn't flip by half a turn" {
  joint = gimbal(:xyz, Limits { y: Range(-180.0, -174.0), z: Range(-25.0, 205.0) })
  pose = Angles { x: 150.0, y: -89.999992, z: 98.0 }
  first = joint.pose(pose, Angles { x: -90.0, y: 150.0, z: 150.0 }).angles
  expect joint.pose(pose, first).angles == first
}

test "the nearest pose keeps the whole turns of the frame before, or those written" (seed: Int) {
  var rng = random.new(seed)
  for _ in 0..20 {
    joint = any_gimbal_with(edit rng, 2)
    axis = Axis.all.first_where(axis => joint.limits.about(axis) is none) else continue
    pose = turn(joint.any_request(edit rng), axis, 360.0 * F64(rng.below(9) - 4))
    previous = turn(any_angles(edit rng), axis, 360.0 * F64(rng.below(9) - 4))
    (converted, copied) = (joint.pose(pose, previous), joint.fit_written(pose, previous))
    expect (converted.angles.about(axis) - previous.about(axis)).abs() < 180.0001

    (angle, written, before) =
      (copied.angles.about(axis), copied.wanted.about(axis), previous.about(axis))
    is_toward_previous = (angle - written) * (before - written) > 0.0
    expect (angle - written).abs() < if is_toward_previous { 225.0001 } else { 180.0001 }
  }
}

test "however a converted joint is clamped, no whole turn is nearer to the frame before" (
  seed: Int,
) {
  var rng = random.new(seed)
  for _ in 0..40 {
    joint = any_gimbal_with(edit rng, rng.below(4))
    (pose, previous) = (joint.any_request(edit rng), any_angles(edit rng))
    angles = joint.pose(pose, previous).angles
    wound = best_windings(joint.limits, angles, previous)
    expect distance(angles, previous) < distance(wound, previous) + 1e-4
  }
}
