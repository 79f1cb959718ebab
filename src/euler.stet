// Euler orders and angles, and their conversion to and from quaternions.

must not panic

import extra/space

// A difference of up to this many degrees is only floating-point error. An angle that passes a
// limit by no more is still clamped, but that isn't a hit.
internal const float_error = 1e-5

pub type Rotation = space.Quat<F64>

pub type Axis = x | y | z

// The order of a joint's three turns. Each is about the joint's own axis, as the turns before it
// have left it, which is how BVH files list their channels. Blender and Maya name turns about fixed
// axes, so their XYZ is `:zyx` here.
pub table Order | first: Axis | middle: Axis | last: Axis | label: Str {
  xyz           | :x          | :y           | :z         | "XYZ"
  xzy           | :x          | :z           | :y         | "XZY"
  yxz           | :y          | :x           | :z         | "YXZ"
  yzx           | :y          | :z           | :x         | "YZX"
  zxy           | :z          | :x           | :y         | "ZXY"
  zyx           | :z          | :y           | :x         | "ZYX"
}

// Returns the order with a name such as "ZXY". Lower case is refused, because some libraries use it
// for turns about fixed axes, which is the opposite order.
pub fn Order.parse(name: Str) -> Order? {
  claim if result is some(order) { order.text() == name }
  claim every order: Order {
    if order.text() == name { result == order }
  }

  for order in Order.all {
    if order.label == name { return order }
  }

  none
}

pub Order is Shown {
  fn text(self) -> Text { @label }
}

// A rotation, as the degrees that it turns about each axis. The fields mean the same axes in every
// order.
pub data Angles { x: F64 = 0.0, y: F64 = 0.0, z: F64 = 0.0 }

pub fn Angles.about(self, axis: Axis) -> F64 {
  match axis {
    :x => @x
    :y => @y
    :z => @z
  }
}

// Builds angles from three turns that are listed in this order.
internal fn Order.angles(self, first: F64, middle: F64, last: F64) -> Angles {
  match self {
    :xyz => Angles { x: first, y: middle, z: last }
    :xzy => Angles { x: first, z: middle, y: last }
    :yxz => Angles { y: first, x: middle, z: last }
    :yzx => Angles { y: first, z: middle, x: last }
    :zxy => Angles { z: first, x: middle, y: last }
    :zyx => Angles { z: first, y: middle, x: last }
  }
}

pub fn to_rotation(angles: Angles, order: Order) -> Rotation {
  space.Quat.from_euler(
    space_order(order),
    angles.about(order.first).to_radians(),
    angles.about(order.middle).to_radians(),
    angles.about(order.last).to_radians(),
  )
}

// The middle angle is from -90 to 90, and the other two are from -180 to 180.
pub fn from_rotation(rotation: Rotation, order: Order) -> Angles {
  (first, middle, last) = rotation.to_euler(space_order(order))
  order.angles(first.to_degrees(), middle.to_degrees(), last.to_degrees())
}

// Returns the size of the shortest turn from one pose to the other.
pub fn degrees_between(a: Angles, b: Angles, order: Order) -> F64 {
  turn = to_rotation(a, order).inverse().times(to_rotation(b, order))
  turn.to_rotation_vector().length().to_degrees()
}

// Adds the whole turns that bring an angle nearest to `goal`.
internal fn nearest_turn(angle: F64, goal: F64) -> F64 {
  angle + 360.0 * ((goal - angle) / 360.0).round()
}

// Measures the short way around the circle.
internal fn degrees_apart(a: F64, b: F64) -> F64 { (nearest_turn(a, b) - b).abs() }

table space_order(order: Order) -> space.EulerOrder {
  :xyz => :xyz
  :xzy => :xzy
  :yxz => :yxz
  :yzx => :yzx
  :zxy => :zxy
  :zyx => :zyx
}
