// Tries both transfers with rounding, on small rigs whose answers are known.
import retarget {
  Angles, Clip, Frame, InvalidPlaces, Joint, LimitHit, Limits, Places, Range, Skeleton,
  matching_names, transfer, transfer_lined_up,
}

fn xyz(x: F64, y: F64, z: F64) -> Angles { Angles { x, y, z } }

fn bends(xs: [F64]) -> List<Frame> { xs.map(x => [Angles { x }]) }

fn arm(limits: Limits = Limits {}) -> Skeleton {
  Skeleton([Joint { name: "arm", order: :xyz, limits }])
}

fn pair(parent: Str, child: Str) -> Skeleton {
  Skeleton([Joint { name: parent, order: :xyz }, Joint { name: child, parent, order: :xyz }])
}

// Moves an arm's frames by both transfers, which have to agree, and rounds to `count` places.
fn move_arm(frames: [Frame], count: Int?, target: Skeleton = arm()) -> Clip {
  places: Places? = if count is some(asked) { Places(asked) } else { none }
  names = matching_names(arm(), target)
  plain = transfer(arm(), target, names, frames, places)
  lined_up = transfer_lined_up(arm(), target, names, frames, places: places)
  expect lined_up.frames == plain.frames and lined_up.report.hits == plain.report.hits
  plain
}

// Returns the frames of a clip that has no hits.
fn frames_of(clip: Clip) -> List<Frame> {
  expect clip.report.hits == []
  clip.frames
}

test "angles are rounded only if that's asked for" {
  frames: List<Frame> = [[xyz(12.3456, -7.891, 370.26)]]
  expect frames_of(move_arm(frames, 2)) == [[xyz(12.35, -7.89, 370.26)]]
  expect frames_of(move_arm(frames, 0)) == [[xyz(12.0, -8.0, 370.0)]]
  expect frames_of(move_arm(frames, none)) == frames
}

test "a half goes away from zero, and a zero isn't negative" {
  expect frames_of(move_arm([[xyz(2.5, -2.5, 0.5)]], 0)) == [[xyz(3.0, -3.0, 1.0)]]

  frames = frames_of(move_arm([[xyz(0.125, -0.375, -0.004)]], 2))
  expect frames == [[xyz(0.13, -0.38, 0.0)]] and frames[0][0].z.to_fixed(2) == "0.00"
}

test "rounding doesn't build up from frame to frame" {
  expect frames_of(move_arm(bends([0.4, 0.8, 1.2, 1.6]), 0)) == bends([0.0, 1.0, 1.0, 2.0])
}

test "a frame is spelled nearest to the unrounded frame before" {
  // From 0.4, it's nearer to go on to 180.2. From a rounded 0, it would be nearer to go to -179.8.
  target = Skeleton([Joint { name: "arm", order: :xzy }])
  expect frames_of(move_arm(bends([0.4, 180.2]), 0, target)) == bends([0.0, 180.0])
}

test "each transfer rounds its own answer" {
  source = pair("collar", "arm")
  frames: List<Frame> = [[xyz(0.0, 30.0, 0.0), xyz(20.0, 0.0, 0.0)]]
  lined_up = transfer_lined_up(source, arm(), [("arm", "arm")], frames, places: Places(1))
  expect lined_up.frames == [[xyz(22.8, 28.0, -11.2)]]
  expect lined_up.report.carried_sources == ["collar"] and lined_up.report.hits == []
  expect frames_of(transfer(source, arm(), [("arm", "arm")], frames, Places(1))) == bends([20.0])
}

test "a hit's wanted angles aren't rounded" {
  clip = move_arm(bends([45.678, 130.456]), 1, arm(Limits { x: Range(0.0, 120.0) }))
  expect clip.frames == bends([45.7, 120.0])
  expect clip.report.hits
    == [LimitHit { frame: 1, joint: "arm", axes: [:x], wanted: Angles { x: 130.456 } }]
}

test "a joint that stays at rest keeps its rest angles as they were written" {
  rest = xyz(10.26, 0.0, each(0.0, -0.0))
  target = Skeleton([Joint { name: "arm", order: :xyz }, Joint { name: "tail", order: :xyz, rest }])
  frames = frames_of(move_arm(bends([10.26]), 0, target))
  expect frames == [[Angles { x: 10.0 }, rest]] and frames[0][1].z.bits() == rest.z.bits()
}

test "a mapped joint is rounded even while it's in its rest pose" {
  target = Skeleton([Joint { name: "arm", order: :xyz, rest: Angles { x: 10.26 } }])
  expect frames_of(move_arm(bends([0.0]), 0, target)) == bends([10.0])
}

test "a pinned joint doesn't make up for rounding above it" {
  leg = pair("knee", "foot")
  frames: List<Frame> = [[Angles { x: 60.4 }, Angles { x: 10.4 }]]
  clip =
    transfer_lined_up(leg, leg, matching_names(leg, leg), frames, pins: ["foot"], places: Places(0))
  expect clip.frames == [[Angles { x: 60.0 }, Angles { x: 10.0 }]] and clip.report.hits == []
}

test "up to 6 places are accepted, and other numbers are refused even with no frames" {
  expect move_arm([], -1) fails InvalidPlaces { count: -1 }
  expect move_arm([], 7) fails InvalidPlaces { count: 7 }
  expect frames_of(move_arm([], 6)) == []
  expect frames_of(move_arm([[xyz(1.23456789, 0.0, -999999999.25)]], 6))
    == [[xyz(1.234568, 0.0, -999999999.25)]]
}

test "rounding doesn't take a joint outside its limits, and isn't a hit" {
  clip = move_arm(bends([0.45, 120.55, 130.0]), 0, arm(Limits { x: Range(0.4, 120.6) }))
  expect clip.frames == bends([1.0, 120.0, 120.0])
  expect clip.report.hits.map(hit => hit.frame) == [2]
}

test "an axis whose range has no whole degree isn't rounded to one, though the others are" {
  clip = move_arm([[xyz(0.3, 1.3, 2.7)]], 0, arm(Limits { x: Range(0.2, 0.4) }))
  expect frames_of(clip) == [[xyz(0.3, 1.0, 3.0)]]
}
