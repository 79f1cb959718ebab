// Writes a rotation as Euler angles that keep to a joint's limits.
//
// One rotation has many spellings in the same order. Any angle can gain a full turn, and (a, b, c)
// is also (a + 180, 180 - b, c + 180). Clamping the wrong spelling would wreck a pose that the
// joint can reach, such as a knee bent past 90 degrees on its middle axis, so one is chosen first.

part nearest

must only panic explicitly

import ./euler { Angles, Axis, Order, Rotation, degrees_apart, float_error, nearest_turn }
import ./limits { Limits, Range }

// Within this many degrees of gimbal lock, the outer axes start to share their overshoot.
const lock_zone = 15.0

// A copied angle that clamping moves by up to this many degrees keeps the turns it was written
// with.
const max_shift = 135.0

// An axis that moves no more than this many degrees between two frames hasn't jumped.
const max_step = 45.0

// Within this many degrees of gimbal lock, a wobble may be what has turned the outer axes over.
const swing_zone = 45.0

// A range that's at least this wide counts as a full turn. The 1e-9 lets in one that's written as
// just `float_error` short, such as 152.3 to 512.29999, whose F64s are a hair closer than that.
const full_turn = 360.0 - float_error - 1e-9

// What the angles of one joint are measured by.
pub data Gimbal { order: Order, rest: Angles, limits: Limits }

// `wanted` spells the rotation that was asked for, and `angles` is what the limits left of it.
pub data Fit { angles: Angles, wanted: Angles }

// Among spellings that suit the limits equally well, this takes the nearest to `previous`, so that
// curves don't jump between frames.
pub fn Gimbal.fit(self, rotation: Rotation, previous: Angles) -> Fit {
  claim @limits.allows(result.angles)
  claim if passed_axes(@limits, result.wanted).is_empty() {
    is_trimmed(@limits, result.wanted, result.angles)
  }

  plain = euler.from_rotation(rotation, @order)
  wanted = if @degrees_from_lock(plain) <= float_error {
    @spell_locked(plain, previous)
  } else {
    @choose(@wind(plain, previous), @wind(@flip(plain), previous), previous)
  }

  if not @takes_nearest(wanted) {
    return Fit { angles: @clamp(wanted, anchor: previous), wanted }
  }

  // Beside gimbal lock, `wanted` shifts a little with `previous`, which could flip a held pose.
  Fit { angles: @nearest_pose(plain, previous, anchor: previous), wanted }
}

// Fits angles that are already written for this joint. The animator's own numbers are kept, unless
// another spelling suits the limits better, so that curves don't jump as a limit is reached.
pub fn Gimbal.fit_written(self, given: Angles, previous: Angles) -> Fit {
  claim @limits.allows(result.angles)
  claim if passed_axes(@limits, result.wanted).is_empty() {
    is_trimmed(@limits, result.wanted, result.angles)
  }

  claim if passed_axes(@limits, given).is_empty() { identical(result.wanted, given) }

  wanted = if @hit_axes(given).is_empty() { given } else { @respell(given, previous) }
  if not @takes_nearest(wanted) {
    return Fit { angles: @clamp(wanted, anchor: wanted), wanted }
  }

  Fit { angles: @nearest_pose(given, previous, anchor: written_anchor(wanted, previous)), wanted }
}

// Returns what a copied joint's clamped angles are wound toward. It leans from the written angles
// to `previous`, so that an axis that's moved by about half a turn doesn't flip between its sides.
fn written_anchor(written: Angles, previous: Angles) -> Angles {
  lean(written, previous, 180.0 - max_shift)
}

// Moves each angle toward its goal, by no more than `most` degrees.
fn lean(from: Angles, goal: Angles, most: F64) -> Angles {
  Angles {
    x: goal.x.clamp(from.x - most, from.x + most),
    y: goal.y.clamp(from.y - most, from.y + most),
    z: goal.z.clamp(from.z - most, from.z + most),
  }
}

fn Gimbal.respell(self, given: Angles, previous: Angles) -> Angles {
  if @degrees_from_lock(given) <= float_error { return @respell_locked(given, previous) }

  (kept, other) = (@wind(given, given), @wind(@flip(given), previous))
  gain = @cost(kept, previous).outside - @cost(other, previous).outside
  if gain > float_error and not @evades_limit(other, previous) { other } else { kept }
}

// A joint with just one limit doesn't take the nearest pose, which could be one that's turned over.
fn Gimbal.takes_nearest(self, wanted: Angles) -> Bool {
  not @hit_axes(wanted).is_empty() and @free_axes().size < 2
}

// A free axis that this moves takes the whole turns that bring it nearest to `anchor`.
fn Gimbal.clamp(self, wanted: Angles, anchor: Angles) -> Angles {
  claim @limits.allows(result)
  claim if passed_axes(@limits, wanted).is_empty() { is_trimmed(@limits, wanted, result) }

  @limits.clamp(@share_overshoot(wanted, anchor))
}

fn Gimbal.free_axes(self) -> List<Axis> { Axis.all.filter(axis => is_free(@limits.about(axis))) }

// Returns the axes on which these angles hit a limit.
pub fn Gimbal.hit_axes(self, wanted: Angles) -> List<Axis> {
  claim result == passed_axes(@limits, wanted)

  Axis.all.filter(axis => overshoot(@limits.about(axis), wanted.about(axis)) > 0.0)
}

// Returns the other spelling of the same rotation.
fn Gimbal.flip(self, angles: Angles) -> Angles {
  @order.angles(
    angles.about(@order.first) + 180.0,
    180.0 - angles.about(@order.middle),
    angles.about(@order.last) + 180.0,
  )
}

fn Gimbal.choose(self, a: Angles, b: Angles, previous: Angles) -> Angles {
  if @evades_limit(a, previous) { return b }
  if @evades_limit(b, previous) { return a }
  if @cost(b, previous).is_below(@cost(a, previous)) { b } else { a }
}

// A joint with a limit on just one axis could get around it by turning the other two over, and a
// knee would then bend backward with no hit. But hips in a cartwheel can have the very same angles,
// so they're told apart by whether the joint got there a step at a time.
fn Gimbal.evades_limit(self, angles: Angles, previous: Angles) -> Bool {
  free = @free_axes()
  if free.size != 2 or not @are_turned_over(free, angles) { return false }

  jumps = free.any(
    axis => degrees_apart(angles.about(axis), previous.about(axis)) > max_step + float_error
  )

  // A knee that wobbles past gimbal lock also swings its outer axes over a step at a time.
  may_swing = not free.has(@order.middle) and @degrees_from_lock(angles) < swing_zone - float_error
  jumps or (may_swing and not @are_turned_over(free, previous))
}

// True if the other spelling would leave each of these axes nearer to rest.
fn Gimbal.are_turned_over(self, axes: [Axis], angles: Angles) -> Bool {
  flipped = @flip(angles)
  axes.all(axis => {
    rest = @rest.about(axis)
    gain = degrees_apart(angles.about(axis), rest) - degrees_apart(flipped.about(axis), rest)
    gain > 2.0 * float_error
  })
}

// At a middle angle of 90 degrees, either way, the first and last axes line up (gimbal lock).
fn Gimbal.degrees_from_lock(self, angles: Angles) -> F64 {
  (angles.about(@order.middle).floor_mod(180.0) - 90.0).abs()
}

// In gimbal lock, the rotation depends only on `first + sign * last`. This returns that sign.
fn Gimbal.lock_sign(self, angles: Angles) -> F64 {
  is_cyclic = @order is :xyz | :yzx | :zxy
  is_up = angles.about(@order.middle).floor_mod(360.0) < 180.0
  if is_cyclic == is_up { 1.0 } else { -1.0 }
}

fn Gimbal.spell_locked(self, plain: Angles, previous: Angles) -> Angles {
  spellings = @splits(plain, [previous]).map(split => @wind(split, previous))
  var best = spellings.first() else panic("each axis has a stop")
  for angles in spellings {
    if @cost(angles, previous).is_below(@cost(best, previous)) { best = angles }
  }

  best
}

// Keeps `given` unless another spelling passes the limits less. Of those that pass them least, this
// takes the nearest to `previous`, and among equally near ones, the nearest to `given`.
fn Gimbal.respell_locked(self, given: Angles, previous: Angles) -> Angles {
  // This sends an axis that's half a turn from `previous` to the side where it was written.
  anchor = lean(previous, given, float_error / 2.0)
  written_cost = @cost(given, previous)
  var best = given, least = written_cost
  for split in @splits(given, [given, previous]) {
    angles = @wind(split, anchor)
    cost = @cost(angles, previous)
    is_better = if cost.is_tied_with(least) {
      @cost(angles, given).moved < @cost(best, given).moved - float_error
    } else {
      cost.is_below(least)
    }

    if is_better { (best, least) = (angles, cost) }
  }

  if written_cost.outside - least.outside > float_error { best } else { given }
}

// In gimbal lock, the outer axes can split their turn in any way. This returns the splits that put
// an axis where one of `poses` has it, or at an end of its range. Between those, every cost changes
// steadily, so the best split is among them. They still have to be wound.
fn Gimbal.splits(self, locked: Angles, poses: [Angles]) -> List<Angles> {
  sign = @lock_sign(locked)
  middle = locked.about(@order.middle)
  total = locked.about(@order.first) + sign * locked.about(@order.last)

  var splits = List<Angles>()
  splits.reserve(2 * (poses.size + 2))
  @visit_stops(
    @order.last,
    poses,
    last => splits.push(@order.angles(total - sign * last, middle, last)),
  )
  @visit_stops(
    @order.first,
    poses,
    first => splits.push(@order.angles(first, middle, sign * (total - first))),
  )
  splits
}

fn Gimbal.visit_stops(self, axis: Axis, poses: [Angles], visit: fn(F64)) {
  for pose in poses { visit(pose.about(axis)) }
  range = @limits.about(axis) else return
  for end in [range.low, range.high] { visit(end) }
}

// Near gimbal lock, a slight wobble swings the outer angles widely in ways that cancel. Clamping
// them apart would leave the difference as a twitch, so each takes up what the other has to drop.
// That fades out toward the edge of the zone, so that a joint doesn't jump as it enters.
fn Gimbal.share_overshoot(self, angles: Angles, anchor: Angles) -> Angles {
  distance = @degrees_from_lock(angles) / lock_zone
  if distance >= 1.0 or @hit_axes(angles).is_empty() { return angles }

  share = (1.0 - distance * distance) * @lock_sign(angles)
  (first_limit, last_limit) = (@limits.about(@order.first), @limits.about(@order.last))
  (first, last) = (angles.about(@order.first), angles.about(@order.last))
  new_last = take_up(last_limit, last, share * (first - limits.clamp_to(first_limit, first)))
  new_first = take_up(first_limit, first, share * (last - nearest_turn(new_last, last)))
  @order.angles(
    rewind(first_limit, new_first, anchor.about(@order.first)),
    angles.about(@order.middle),
    rewind(last_limit, new_last, anchor.about(@order.last)),
  )
}

// Turns an axis on from the angle that it wanted, as far as its limit lets it.
fn take_up(limit: Range?, wanted: F64, degrees: F64) -> F64 {
  limits.clamp_to(limit, wind_angle(limit, wanted + degrees, wanted))
}

// Adds the whole turns that bring an angle nearest to `anchor`, within its range. On a tie it stays
// as it is, so that it doesn't part from the wanted angle for nothing.
fn rewind(limit: Range?, angle: F64, anchor: F64) -> F64 {
  wound = bring_angle_within(limit, angle, anchor)
  if (wound - anchor).abs() < (angle - anchor).abs() - float_error { wound } else { angle }
}

// The degrees by which an angle, or all three, pass their limits, and by which they've moved.
data Cost { outside: F64, moved: F64 }

// Compares by `outside`, and then by `moved`. On a middle axis of 0 to 180, both spellings are
// equally far outside, and if floating-point error settled that, the joint would keep flipping.
fn Cost.is_below(self, other: Cost) -> Bool {
  is_tied = (@outside - other.outside).abs() <= float_error
  if is_tied { @moved < other.moved } else { @outside < other.outside }
}

fn Cost.is_tied_with(self, other: Cost) -> Bool {
  (@outside - other.outside).abs() <= float_error and (@moved - other.moved).abs() <= float_error
}

fn Gimbal.cost(self, angles: Angles, previous: Angles) -> Cost {
  var outside = 0.0, moved = 0.0
  for axis in Axis.all {
    part = angle_cost(@limits.about(axis), angles.about(axis), previous.about(axis))
    outside += part.outside
    moved += part.moved
  }

  Cost { outside, moved }
}

fn Gimbal.wind(self, angles: Angles, previous: Angles) -> Angles {
  Angles {
    x: wind_angle(@limits.x, angles.x, previous.x),
    y: wind_angle(@limits.y, angles.y, previous.y),
    z: wind_angle(@limits.z, angles.z, previous.z),
  }
}

// Adds the whole turns that bring an angle nearest to its range, and then nearest to `previous`.
fn wind_angle(limit: Range?, angle: F64, previous: F64) -> F64 {
  goal = limits.clamp_to(limit, previous)
  near = nearest_turn(angle, goal)
  other = if near > goal { near - 360.0 } else { near + 360.0 }
  is_better = angle_cost(limit, other, previous).is_below(angle_cost(limit, near, previous))
  if is_better { other } else { near }
}

fn angle_cost(limit: Range?, angle: F64, previous: F64) -> Cost {
  Cost { outside: overshoot(limit, angle), moved: (angle - previous).abs() }
}

// Returns how far an angle is outside its range, or 0 if that's only floating-point error.
fn overshoot(limit: Range?, angle: F64) -> F64 {
  claim (result > 0.0) == is_past(limit, angle)

  range = limit else return 0.0
  (under, over) = (range.low - angle, angle - range.high)
  if under > float_error { under } else if over > float_error { over } else { 0.0 }
}

// A range of a full turn rules nothing out.
fn is_free(limit: Range?) -> Bool {
  range = limit else return true
  range.high - range.low >= full_turn
}

// The axes on which an angle is more than 0.00001 degrees outside its range, in order.
pub spec fn passed_axes(bounds: Limits, angles: Angles) -> [Axis] {
  claim if bounds.allows(angles) { result.is_empty() }

  (if is_past(bounds.x, angles.x) { [Axis.x] } else { [] })
    + (if is_past(bounds.y, angles.y) { [Axis.y] } else { [] })
    + (if is_past(bounds.z, angles.z) { [Axis.z] } else { [] })
}

spec fn is_past(limit: Range?, angle: F64) -> Bool {
  limit is some(range) and (range.low - angle > 1e-5 or angle - range.high > 1e-5)
}

// Each angle is the one that was wanted, or else the end of its range that that one passed.
pub spec fn is_trimmed(bounds: Limits, wanted: Angles, angles: Angles) -> Bool {
  limits.is_clamped(bounds.x, wanted.x, angles.x)
    and limits.is_clamped(bounds.y, wanted.y, angles.y)
    and limits.is_clamped(bounds.z, wanted.z, angles.z)
}
