test "clamping gives the nearest end, or the angle itself" {
  knee = Range(0.0, 150.0)
  expect knee.clamp(-5.0) == 0.0 and knee.clamp(40.0) == 40.0 and knee.clamp(151.0) == 150.0
  expect knee.clamp(F64.infinity()) == 150.0 and knee.clamp(F64.nan()) == 0.0
}

test "a range of one angle locks an axis" {
  expect Range(5.0, 5.0).clamp(each(-90.0, 5.0, 90.0)) == 5.0
}

test "a range that's backward, or whose ends aren't angles, is refused" {
  expect Range(10.0, -10.0) fails InvalidRange { .. }
  expect Range(0.0, each(F64.nan(), F64.infinity(), 2e9)) fails InvalidRange { .. }
  expect Range(each(F64.nan(), -F64.infinity(), -2e9), 0.0) fails InvalidRange { .. }
}

test "limits clamp each axis by its own range, and leave a free one alone" {
  limits = Limits { x: Range(0.0, 150.0), z: Range(-10.0, 10.0) }
  wild = Angles { x: -20.0, y: 500.0, z: 30.0 }
  expect limits.clamp(wild) == Angles { x: 0.0, y: 500.0, z: 10.0 }
  expect not limits.allows(wild) and limits.allows(limits.clamp(wild))
}
