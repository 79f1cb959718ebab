// Finds the pose within a joint's limits that's nearest to a rotation that it can't reach.
//
// That pose has at least one axis at an end of its range, and the others wherever they do best. So
// each way to hold axes at their ends is tried, and the one or two that are left are solved
// exactly.

part of fit

// If a wave in the overlap is lower than this, its poses are equally near, to about `float_error`.
const flat = 1e-7

// Among equally near poses, this takes the nearest to `previous`. An axis that has room for whole
// turns takes those that bring it nearest to `anchor`.
fn Gimbal.nearest_pose(self, asked: Angles, previous: Angles, anchor: Angles) -> Angles {
  claim @limits.allows(result)

  goal = euler.to_rotation(asked, @order)
  scored = @candidates(goal, @limits.clamp(previous)).map(angles => {
    pose = @wind_and_clamp(angles, anchor)
    (pose, euler.degrees_between(pose, asked, @order))
  })

  (nearest, least) = scored.min_by(((_, miss)) => miss) else panic("some axis has a range")
  var best = nearest
  for (pose, miss) in scored {
    if miss <= least + float_error
        and moves_less(pose, best, previous)
        and @is_settled(goal, pose) {
      best = pose
    }
  }

  @limits.clamp(best)
}

// Compares by the sum of the axes' moves, and then by how evenly the axes share it.
fn moves_less(a: Angles, b: Angles, previous: Angles) -> Bool {
  var gain = 0.0, squared_gain = 0.0
  for axis in Axis.all {
    (by_a, by_b) = (a.about(axis) - previous.about(axis), b.about(axis) - previous.about(axis))
    gain += by_b.abs() - by_a.abs()
    squared_gain += by_b * by_b - by_a * by_a
  }

  if gain.abs() <= float_error { squared_gain > 0.0 } else { gain > 0.0 }
}

// False if some axis could still turn toward the goal. The miss hardly grows beside the nearest
// pose, so if a pose there counted as its equal, slow motion would come out in steps.
fn Gimbal.is_settled(self, goal: Rotation, pose: Angles) -> Bool {
  Axis.all.all(axis => {
    angle = pose.about(axis)
    turned = limits.clamp_to(@limits.about(axis), angle + @best_turn(goal, pose, axis))
    (turned - angle).abs() <= float_error
  })
}

// Returns poses that include the nearest one, and its equal that's nearest to `start`. Their solved
// axes may be outside their ranges.
fn Gimbal.candidates(self, goal: Rotation, start: Angles) -> List<Angles> {
  var poses = List<Angles>()
  for x in holds(@limits.x) {
    for y in holds(@limits.y) {
      for z in holds(@limits.z) {
        pose = Angles { x: x else start.x, y: y else start.y, z: z else start.z }
        match Axis.all.filter(axis => [x, y, z][Int(axis)] is none) {
          [axis] => poses.push(turn(pose, axis, @best_turn(goal, pose, axis)))
          [a, b] => poses.append(@turn_pair(goal, pose, a, b))
          else => poses.push(pose)
        }
      }
    }
  }

  poses
}

// Lists the angles at which an axis can be held, after a none for leaving it to be solved.
fn holds(limit: Range?) -> List<F64?> {
  range = limit else return [none]
  [none, range.low, range.high]
}

// Returns the turn about one axis that brings a pose nearest to the goal.
fn Gimbal.best_turn(self, goal: Rotation, pose: Angles, axis: Axis) -> F64 {
  // After a turn of t, the overlap is `here * cos(t / 2) + opposite * sin(t / 2)`.
  (here, opposite) = (@overlap(goal, pose), @overlap(goal, turn(pose, axis, 180.0)))
  if here.hypot(opposite) < flat { return 0.0 }
  nearest_turn(2.0 * opposite.atan2(here).to_degrees(), 0.0)
}

// Turns two axes to where they bring a pose nearest to the goal.
fn Gimbal.turn_pair(self, goal: Rotation, pose: Angles, a: Axis, b: Axis) -> List<Angles> {
  // After turns of s and t, the overlap is a wave in (s + t) / 2 plus a wave in (s - t) / 2. Four
  // samples give both, and `together` and `apart` are where they peak.
  over = turn(pose, a, 180.0)
  (neither, only_b) = (@overlap(goal, pose), @overlap(goal, turn(pose, b, 180.0)))
  (only_a, both) = (@overlap(goal, over), @overlap(goal, turn(over, b, 180.0)))
  together = (only_a + only_b).atan2(neither - both).to_degrees()
  apart = (only_a - only_b).atan2(neither + both).to_degrees()
  var turns: List<(F64, F64)> = [(together + apart, together - apart)]

  // If a wave is flat, as in gimbal lock, a whole line of poses is equally near. The two axes then
  // share the turn that reaches that line, one way around the circle or the other.
  for way in [0.0, 180.0] {
    if (only_a - only_b).hypot(neither + both) < flat {
      turns.push((together + way, together + way))
    }

    if (only_a + only_b).hypot(neither - both) < flat { turns.push((apart + way, way - apart)) }
  }

  turns.map(((s, t)) => turn(turn(pose, a, s), b, t))
}

// Returns the cosine of half the turn from a pose to the goal. Either sign is as near.
fn Gimbal.overlap(self, goal: Rotation, pose: Angles) -> F64 {
  goal.inverse().times(euler.to_rotation(pose, @order)).parts[3]
}

fn turn(angles: Angles, axis: Axis, degrees: F64) -> Angles {
  match axis {
    :x => Angles { ..angles, x: angles.x + degrees }
    :y => Angles { ..angles, y: angles.y + degrees }
    :z => Angles { ..angles, z: angles.z + degrees }
  }
}
