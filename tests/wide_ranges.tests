// Tries ranges of about a full turn or more.
import random { Rng }
import retarget { Angles, Axis, Limits, Range }
import ./cases { Outcome, carry, hits_of, lone, poses_of, xyz }

// Asks a knee to bend backward, by copying or by converting.
fn bend_backward(twist: Range) -> Outcome {
  knee = lone(limits: Limits { x: Range(0.0, 150.0), z: twist })
  carry(lone(each(:xyz, :zyx)), knee, [Angles { x: -40.0 }])
}

test "a knee doesn't bend backward if its twist is a full turn but for floating-point error" {
  (twist, z) = each(
    (Range(-120.0, 240.0), 0.0),
    (Range(-119.99999999999999, 239.99999999999997), 0.0),
    (Range(152.3, 512.3), 360.0),
    (Range(152.3, 512.29999), 360.0),
  )

  clip = bend_backward(twist)
  expect poses_of(clip) == [Angles { z }] and hits_of(clip) == ["0 joint [x]"]
}

test "a narrower twist is a limit, and lets a knee bend backward with no hit" {
  clip = bend_backward(Range(0.0, each(359.9, 359.999989)))
  expect poses_of(clip) == [xyz(140.0, -180.0, 180.0)] and hits_of(clip) == []
}

fn wrist() -> Limits { Limits { x: Range(-270.0, 270.0) } }

fn twists(xs: [F64]) -> List<Angles> { xs.map(x => Angles { x }) }

test "a joint that passes a wide limit keeps its rotation and unwinds, with no hit" {
  clip = carry(lone(), lone(limits: wrist()), twists([270.0, 271.0]))
  expect poses_of(clip) == twists([270.0, -89.0]) and hits_of(clip) == []
}

test "a joint that passes a wide limit may take its other spelling, with no hit" {
  reach = Range(-120.0, 120.0)
  target = lone(limits: Limits { x: reach, y: reach, z: reach })
  clip = carry(lone(), target, [xyz(100.0, 120.0, 100.0), xyz(100.0, 121.0, 100.0)])
  expect poses_of(clip)[1] == xyz(-80.0, 59.0, -80.0) and hits_of(clip) == []
}

test "smooth motion that starts far from rest can unwind, but not if it's led in from rest" {
  play = Range(-30.0, 30.0)
  target = lone(limits: Limits { ..wrist(), y: play, z: play })
  lowering = List.filled_by(112, at => 200.0 - F64(at))
  clip = carry(lone(:zyx), target, twists(lowering))
  expect poses_of(clip) == twists(List.filled_by(111, at => -160.0 - F64(at)) + [89.0])

  led_in = twists([50.0, 100.0, 150.0] + lowering)
  expect hits_of(clip) == [] and poses_of(carry(lone(:zyx), target, led_in)) == led_in
}

test "between like joints, a caller who clamps the frames first stops at a wide limit" {
  poses = twists([270.0, 271.0]).map(pose => wrist().clamp(pose))
  expect poses_of(carry(lone(), lone(limits: wrist()), poses)) == twists([270.0, 270.0])
}

// Returns a range that's at least 20 degrees short of a full turn, or none.
fn any_narrow_range(edit rng: Rng) -> Range? {
  low = -340.0 * rng.float()
  if rng.below(4) == 0 { none } else { Range(low, low + 340.0 - 100.0 * rng.float()) }
}

test "within the narrower limits that README.md advises, a jump comes with a hit" (seed: Int) {
  var rng = random.new(seed)
  limits = Limits {
    x: any_narrow_range(edit rng),
    y: Range(-80.0, 80.0),
    z: any_narrow_range(edit rng),
  }

  speed = xyz(20.0 * rng.float() - 10.0, 20.0 * rng.float() - 10.0, 20.0 * rng.float() - 10.0)
  poses = List.filled_by(100, at => xyz(speed.x * F64(at), speed.y * F64(at), speed.z * F64(at)))

  // The second rest is another spelling of the first, so its angles are converted.
  source = lone(rest: each(Angles {}, xyz(180.0, 180.0, 180.0)))
  clip = carry(source, lone(limits: limits), poses)
  for number in 1..poses.size {
    if clip.hits.any(hit => number - 1 <= hit.frame <= number) { continue }
    (before, after) = (clip.frames[number - 1][0], clip.frames[number][0])
    expect Axis.all.all(axis => (after.about(axis) - before.about(axis)).abs() < 10.0001)
  }
}
