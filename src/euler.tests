import ./model { is_near, matrix }

test "an order's name parses, and prints back the same" {
  name = each("XYZ", "XZY", "YXZ", "YZX", "ZXY", "ZYX")
  order = Order.parse(name) else panic("{name} is an order")
  expect "{order}" == name
  expect "{order.first}{order.middle}{order.last}".upper_ascii() == name
}

expect Order.parse(each("", "XY", "XYZX", "zxy", " ZXY", "XXY", "ZXZ")) is none

test "a turn moves the axes of the turns after it" {
  xyz = to_rotation(Angles { x: 90.0, z: 90.0 }, :xyz)
  expect is_near(from_rotation(xyz, :yxz), Angles { x: 90.0, y: -90.0 })
}

test "angles that are written in another order are the same rotation" (x: i16, y: i16, z: i16) {
  (from, to) = (each(Order.all), each(Order.all))
  angles = Angles { x: F64(x), y: F64(y), z: F64(z) }
  written = from_rotation(to_rotation(angles, from), to)
  expect matrix(written, to).degrees_from(matrix(angles, from)) < 1e-9
}

test "a conversion stays accurate on the way into gimbal lock" {
  order = each(Order.all)
  angles = order.angles(25.0, each(1.0, -1.0) * (90.0 - 0.1.powi(each(0..16))), -70.0)
  written = from_rotation(to_rotation(angles, order), order)
  expect matrix(written, order).degrees_from(matrix(angles, order)) < 1e-9
}

test "the degrees between two poses are those between their matrices" (x: i16, y: i16, z: i16) {
  order = each(Order.all)
  (a, b) = (Angles { x: F64(x), y: F64(y), z: 30.0 }, Angles { y: F64(x), z: F64(z) })
  expect degrees_between(a, b, order).is_near(matrix(a, order).degrees_from(matrix(b, order)), 1e-4)
}
