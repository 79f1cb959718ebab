import ./model { is_near, matrix }

const rest = Angles {}

fn gimbal(order: Order, take limits: Limits) -> Gimbal { Gimbal { order, rest, limits } }

fn Gimbal.pose(self, angles: Angles, previous: Angles = rest) -> Fit {
  @fit(euler.to_rotation(angles, @order), previous)
}

// Bends about its middle axis, with a little play in the other two.
fn knee() -> Gimbal {
  gimbal(:zxy, Limits { x: Range(0.0, 150.0), y: Range(-30.0, 30.0), z: Range(-5.0, 5.0) })
}

test "a knee bends past 90 degrees on its middle axis" {
  bent = Angles { x: 130.0, y: 10.0, z: -3.0 }
  fit = knee().pose(bent)
  expect is_near(fit.angles, bent) and knee().hit_axes(fit.wanted) == []
}

test "only the axes that pass a limit are clamped" {
  fit = knee().pose(Angles { x: 170.0, y: 10.0, z: -20.0 })
  expect is_near(fit.angles, Angles { x: 150.0, y: 10.0, z: -5.0 })
  expect is_near(fit.wanted, Angles { x: 170.0, y: 10.0, z: -20.0 })
  expect knee().hit_axes(fit.wanted) == [:x, :z]
}

test "an angle goes to the end that's nearer around the circle" {
  joint = gimbal(:xyz, Limits { x: Range(0.0, 150.0) })
  expect joint.pose(Angles { x: -170.0 }).angles.x == 150.0
  expect joint.pose(Angles { x: 300.0 }).angles.x == 0.0
}

test "a range can reach past 180 degrees" {
  fit = gimbal(:xyz, Limits { z: Range(150.0, 210.0) }).pose(Angles { z: -160.0 })
  expect is_near(fit.angles, Angles { z: 200.0 })
}

test "a joint with one limit doesn't get around it by turning over" {
  free = each(none, some(Range(-180.0, 180.0)))
  joint = gimbal(each(Order.all), Limits { x: Range(0.0, 150.0), y: free, z: free })
  expect is_near(joint.pose(Angles { x: -40.0 }).angles, Angles { x: 0.0 })
  expect is_near(joint.pose(Angles { x: 170.0 }).angles, Angles { x: 150.0 })
}

test "a free joint spins through several turns without a jump" {
  joint = gimbal(each(Order.all), Limits {})
  var previous = rest
  for step in 0..90 {
    spun = Angles { x: 10.0, y: 7.0 * F64(step), z: -20.0 }
    previous = joint.pose(spun, previous).angles
    expect is_near(previous, spun)
  }
}

type Width = Int where 0 <= it <= 170

// An angle, in a range that reaches `below` under it and `above` over it.
data Placed { angle: i16, below: Width, above: Width }

fn Placed.range(self) -> Range { Range(F64(Int(@angle) - @below), F64(Int(@angle) + @above)) }

test "a pose within the limits is kept, with no hit" (x: Placed, y: Placed, z: Placed, last: i16) {
  joint = gimbal(each(Order.all), Limits { x: x.range(), y: y.range(), z: z.range() })
  angles = Angles { x: F64(x.angle), y: F64(y.angle), z: F64(z.angle) }
  if angles.about(joint.order.middle).floor_mod(180.0) == 90.0 { return }
  fit = joint.pose(angles, Angles { x: F64(last), y: -F64(last), z: 0.0 })
  expect joint.hit_axes(fit.wanted) == []
  expect matrix(fit.angles, joint.order).degrees_from(matrix(angles, joint.order)) < 1e-4
}
