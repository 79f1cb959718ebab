import ./limits { Limits, Range }

fn rig(names: [Str]) -> Skeleton { Skeleton(names.map(name => Joint { name, order: :xyz })) }

test "each target joint gets its source's position, or none" {
  names: List<(Text, Text)> = [("b", "x"), ("a", "z")]
  expect resolve(rig(["a", "b"]), rig(["x", "y", "z"]), names) == [1, none, 0]
}

test "a source can drive several targets, and a pair can be repeated" {
  expect resolve(rig(["a"]), rig(["x", "y"]), [("a", "x"), ("a", "y"), ("a", "x")]) == [0, 0]
}

test "a name map that's misspelled or ambiguous is refused" {
  (source, target) = (rig(["a", "b"]), rig(["x"]))
  expect resolve(source, target, [("x", "a")]) fails :unknown_source("x")
  expect resolve(source, target, [("a", "X")]) fails :unknown_target("X")
  expect resolve(source, target, [("a", "x"), ("b", "x")]) fails :two_sources("x")
}

test "a joint that rests outside its limits has to be mapped" {
  target = Skeleton([Joint { name: "knee", order: :xyz, limits: Limits { x: Range(2.0, 160.0) } }])
  expect resolve(rig(["a"]), target, []) fails :rest_outside_limits("knee")
  expect resolve(rig(["a"]), target, [("a", "knee")]) == [0]
}
