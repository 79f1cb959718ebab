// Tries both transfers with rounding, on small rigs whose answers are known.
import retarget {
  Angles, Frame, InvalidPlaces, Joint, LimitHit, Limits, Places, Range, Skeleton, matching_names,
  transfer_lined_up,
}
import ./cases {
  Outcome, by_each_transfer, by_lining_up, by_plain, joint, lone, plain_chain, rounded, xyz,
}

fn bends(xs: [F64]) -> List<Frame> { xs.map(x => [Angles { x }]) }

// Moves one joint's frames by each transfer, and rounds them to `count` places.
fn round_to(count: Int, frames: [Frame], target: Skeleton = lone()) -> Outcome {
  by_each_transfer(lone(), target, frames, Places(count))
}

// Returns the frames of a clip that has no hits.
fn without_hits(clip: Outcome) -> List<Frame> {
  expect clip.hits == []
  clip.frames
}

test "angles are rounded only if that's asked for" {
  frames: List<Frame> = [[xyz(12.3456, -7.891, 370.26)]]
  expect without_hits(round_to(2, frames)) == [[xyz(12.35, -7.89, 370.26)]]
  expect without_hits(round_to(0, frames)) == [[xyz(12.0, -8.0, 370.0)]]
  expect without_hits(by_each_transfer(lone(), lone(), frames)) == frames
}

test "a half goes away from zero, and a zero isn't negative" {
  expect without_hits(round_to(0, [[xyz(2.5, -2.5, 0.5)]])) == [[xyz(3.0, -3.0, 1.0)]]

  frames = without_hits(round_to(2, [[xyz(0.125, -0.375, -0.004)]]))
  expect frames == [[xyz(0.13, -0.38, 0.0)]] and frames[0][0].z.to_fixed(2) == "0.00"
}

test "rounding doesn't build up from frame to frame" {
  expect without_hits(round_to(0, bends([0.4, 0.8, 1.2, 1.6]))) == bends([0.0, 1.0, 1.0, 2.0])
}

test "a frame is spelled nearest to the unrounded frame before" {
  // From 0.4, it's nearer to go on to 180.2. From a rounded 0, it would be nearer to go to -179.8.
  target = lone(:xzy)
  expect without_hits(round_to(0, bends([0.4, 180.2]), target)) == bends([0.0, 180.0])
}

test "each transfer rounds its own answer" {
  (source, target) = (plain_chain(["collar", "arm"]), plain_chain(["arm"]))
  frames: List<Frame> = [[xyz(0.0, 30.0, 0.0), xyz(20.0, 0.0, 0.0)]]
  lined_up = transfer_lined_up(source, target, [("arm", "arm")], frames, places: Places(1))
  expect lined_up.frames == [[xyz(22.8, 28.0, -11.2)]]
  expect lined_up.report.carried_sources == ["collar"] and lined_up.report.hits == []
  expect without_hits(by_plain(source, target, [("arm", "arm")], frames, Places(1)))
    == bends([20.0])
}

test "a hit's wanted angles aren't rounded" {
  clip = round_to(1, bends([45.678, 130.456]), lone(limits: Limits { x: Range(0.0, 120.0) }))
  expect clip.frames == bends([45.7, 120.0])
  expect clip.hits
    == [LimitHit { frame: 1, joint: "joint", axes: [:x], wanted: Angles { x: 130.456 } }]
}

test "a joint that stays at rest keeps its rest angles as they were written" {
  rest = xyz(10.26, 0.0, each(0.0, -0.0))
  target = Skeleton([joint("joint"), joint("tail", rest)])
  frames = without_hits(round_to(0, bends([10.26]), target))
  expect frames == [[Angles { x: 10.0 }, rest]] and frames[0][1].z.bits() == rest.z.bits()
}

test "a mapped joint is rounded even while it's in its rest pose" {
  target = lone(rest: Angles { x: 10.26 })
  expect without_hits(round_to(0, bends([0.0]), target)) == bends([10.0])
}

test "a pinned joint doesn't make up for rounding above it" {
  leg = plain_chain(["knee", "foot"])
  frames: List<Frame> = [[Angles { x: 60.4 }, Angles { x: 10.4 }]]
  clip = by_lining_up(leg, leg, matching_names(leg, leg), frames, pins: ["foot"], places: Places(0))
  expect clip.frames == [[Angles { x: 60.0 }, Angles { x: 10.0 }]] and clip.hits == []
}

test "a stance, a pin and rounding work together" {
  source = plain_chain(["collar", "arm", "hand"])
  target = Skeleton([
    Joint { name: "hand", parent: "arm", order: :zxy, limits: Limits { z: Range(-12.55, 12.55) } },
    joint("arm", Angles { z: -45.0 }, Limits { z: Range(-70.06, 30.0) }),
  ])

  frames: List<Frame> = [-70.0, -80.0].map(z => [Angles { z: -10.0 }, Angles { z }, Angles {}])
  clip = transfer_lined_up(
    source,
    target,
    matching_names(source, target),
    frames,
    target_stance: [("arm", Angles {})],
    pins: ["hand"],
    places: Places(1),
  )

  expect clip.frames
    == [[Angles { z: -9.9 }, Angles { z: -70.0 }], [Angles { z: -12.5 }, Angles { z: -70.0 }]]
  expect clip.report.hits.map(hit => LimitHit { ..hit, wanted: rounded(hit.wanted) }) == [
    LimitHit { frame: 0, joint: "arm", axes: [:z], wanted: Angles { z: -80.0 } },
    LimitHit { frame: 1, joint: "hand", axes: [:z], wanted: Angles { z: -19.94 } },
    LimitHit { frame: 1, joint: "arm", axes: [:z], wanted: Angles { z: -90.0 } },
  ]

  expect clip.report.carried_sources == ["collar"]
}

test "up to 6 places are accepted, and other numbers are refused even with no frames" {
  expect round_to(-1, []) fails InvalidPlaces { count: -1 }
  expect round_to(7, []) fails InvalidPlaces { count: 7 }
  expect without_hits(round_to(6, [])) == []
  expect without_hits(round_to(6, [[xyz(1.23456789, 0.0, -999999999.25)]]))
    == [[xyz(1.234568, 0.0, -999999999.25)]]
}

test "rounding doesn't take a joint outside its limits, and isn't a hit" {
  clip = round_to(0, bends([0.45, 120.55, 130.0]), lone(limits: Limits { x: Range(0.4, 120.6) }))
  expect clip.frames == bends([1.0, 120.0, 120.0])
  expect clip.hits
    == [LimitHit { frame: 2, joint: "joint", axes: [:x], wanted: Angles { x: 130.0 } }]
}

test "an axis whose range has no whole degree isn't rounded to one, though the others are" {
  clip = round_to(0, [[xyz(0.3, 1.3, 2.7)]], lone(limits: Limits { x: Range(0.2, 0.4) }))
  expect without_hits(clip) == [[xyz(0.3, 1.0, 3.0)]]
}
