// Spells a rotation in gimbal lock, where the first and last axes turn about the same line, and so
// can split their turn in any way.

part of fit

// At a middle angle of 90 degrees, either way, the first and last axes line up (gimbal lock).
fn Gimbal.degrees_from_lock(self, angles: Angles) -> F64 {
  (angles.about(@order.middle).floor_mod(180.0) - 90.0).abs()
}

// In gimbal lock, the rotation depends only on `first + sign * last`. This returns that sign.
fn Gimbal.lock_sign(self, angles: Angles) -> F64 {
  is_cyclic = @order is :xyz | :yzx | :zxy
  is_up = angles.about(@order.middle).floor_mod(360.0) < 180.0
  if is_cyclic == is_up { 1.0 } else { -1.0 }
}

fn Gimbal.spell_locked(self, plain: Angles, previous: Angles) -> Angles {
  spellings = @splits(plain, [previous]).map(split => @wind(split, previous))
  var best = spellings.first() else panic("each axis has a stop")
  for angles in spellings {
    if @cost(angles, previous).is_below(@cost(best, previous)) { best = angles }
  }

  best
}

// Keeps `given` unless another spelling passes the limits less. Of those that pass them least, this
// takes the nearest to `previous`, and among equally near ones, the nearest to `given`.
fn Gimbal.respell_locked(self, given: Angles, previous: Angles) -> Angles {
  // This sends an axis that's half a turn from `previous` to the side where it was written.
  anchor = lean(previous, given, float_error / 2.0)
  written_cost = @cost(given, previous)
  var best = given, least = written_cost
  for split in @splits(given, [given, previous]) {
    angles = @wind(split, anchor)
    cost = @cost(angles, previous)
    is_better = if cost.is_tied_with(least) {
      @cost(angles, given).moved < @cost(best, given).moved - float_error
    } else {
      cost.is_below(least)
    }

    if is_better { (best, least) = (angles, cost) }
  }

  if written_cost.outside - least.outside > float_error { best } else { given }
}

// In gimbal lock, the outer axes can split their turn in any way. This returns the splits that put
// an axis where one of `poses` has it, or at an end of its range. Between those, every cost changes
// steadily, so the best split is among them. They still have to be wound.
fn Gimbal.splits(self, locked: Angles, poses: [Angles]) -> List<Angles> {
  sign = @lock_sign(locked)
  middle = locked.about(@order.middle)
  total = locked.about(@order.first) + sign * locked.about(@order.last)

  var splits = List<Angles>()
  splits.reserve(2 * (poses.size + 2))
  @visit_stops(
    @order.last,
    poses,
    last => splits.push(@order.angles(total - sign * last, middle, last)),
  )
  @visit_stops(
    @order.first,
    poses,
    first => splits.push(@order.angles(first, middle, sign * (total - first))),
  )
  splits
}

fn Gimbal.visit_stops(self, axis: Axis, poses: [Angles], visit: fn(F64)) {
  for pose in poses { visit(pose.about(axis)) }
  range = @limits.about(axis) else return
  for end in [range.low, range.high] { visit(end) }
}
