// Finds the pose within a joint's limits that's nearest to a rotation that it can't reach.
//
// That pose has at least one axis at an end of its range, and the others wherever they do best. So
// each way to hold axes at their ends is tried, and the one or two that are left are solved
// exactly.

part of fit

// Among equally near poses, this takes the nearest to `previous`. An axis that has room for whole
// turns takes those that bring it nearest to `anchor`.
fn Gimbal.nearest_pose(self, wanted: Angles, previous: Angles, anchor: Angles) -> Angles {
  claim @limits.allows(result)

  goal = euler.to_rotation(wanted, @order)
  scored = @candidates(goal, @limits.clamp(previous)).map(angles => {
    pose = @bring_within(angles, anchor)
    (pose, euler.degrees_between(pose, wanted, @order))
  })

  (nearest, least) = scored.min_by(((_, miss)) => miss) else panic("some axis has a range")
  var best = nearest
  for (pose, miss) in scored {
    if miss <= least + rounding and @cost(pose, previous).is_below(@cost(best, previous)) {
      best = pose
    }
  }

  @limits.clamp(best)
}

// Returns poses that include the nearest one. Their solved axes may be outside their ranges.
fn Gimbal.candidates(self, goal: Rotation, start: Angles) -> List<Angles> {
  var poses = List<Angles>()
  for x in holds(@limits.x) {
    for y in holds(@limits.y) {
      for z in holds(@limits.z) {
        pose = Angles { x: x else start.x, y: y else start.y, z: z else start.z }
        match Axis.all.filter(axis => [x, y, z][Int(axis)] is none) {
          [] => poses.push(pose)
          [axis] => poses.push(turn(pose, axis, @best_turn(goal, pose, axis)))
          [a, b] => poses.push(@turn_pair(goal, pose, a, b))
          else => {}
        }
      }
    }
  }

  poses
}

// Lists the angles at which an axis can be held, after a none for leaving it to be solved.
fn holds(limit: Range?) -> List<F64?> {
  range = limit else return [none]
  [none, range.low, range.high]
}

// Returns the turn about one axis that brings a pose nearest to the goal.
fn Gimbal.best_turn(self, goal: Rotation, pose: Angles, axis: Axis) -> F64 {
  // After a turn of t, the overlap is `here * cos(t / 2) + opposite * sin(t / 2)`.
  (here, opposite) = (@overlap(goal, pose), @overlap(goal, turn(pose, axis, 180.0)))
  2.0 * opposite.atan2(here).to_degrees()
}

// Turns two axes to where they bring a pose nearest to the goal.
fn Gimbal.turn_pair(self, goal: Rotation, pose: Angles, a: Axis, b: Axis) -> Angles {
  // After turns of s and t, the overlap is a wave in (s + t) / 2 plus a wave in (s - t) / 2. Four
  // samples give both, and `together` and `apart` are where they peak.
  over = turn(pose, a, 180.0)
  (neither, only_b) = (@overlap(goal, pose), @overlap(goal, turn(pose, b, 180.0)))
  (only_a, both) = (@overlap(goal, over), @overlap(goal, turn(over, b, 180.0)))
  together = (only_a + only_b).atan2(neither - both).to_degrees()
  apart = (only_a - only_b).atan2(neither + both).to_degrees()
  turn(turn(pose, a, together + apart), b, together - apart)
}

// Returns the cosine of half the turn from a pose to the goal. Either sign is as near.
fn Gimbal.overlap(self, goal: Rotation, pose: Angles) -> F64 {
  goal.inverse().times(euler.to_rotation(pose, @order)).parts[3]
}

fn turn(angles: Angles, axis: Axis, degrees: F64) -> Angles {
  match axis {
    :x => Angles { ..angles, x: angles.x + degrees }
    :y => Angles { ..angles, y: angles.y + degrees }
    :z => Angles { ..angles, z: angles.z + degrees }
  }
}

fn Gimbal.bring_within(self, angles: Angles, anchor: Angles) -> Angles {
  Angles {
    x: bring_angle_within(@limits.x, angles.x, anchor.x),
    y: bring_angle_within(@limits.y, angles.y, anchor.y),
    z: bring_angle_within(@limits.z, angles.z, anchor.z),
  }
}

// An angle that has no room for a whole turn isn't wound, which could round it off its range's end.
fn bring_angle_within(limit: Range?, angle: F64, anchor: F64) -> F64 {
  if limit is some(range) and range.has(angle) and not is_free(limit) { return angle }
  limits.clamp_to(limit, wind_angle(limit, angle, anchor))
}
