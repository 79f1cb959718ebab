// Spells a rotation in gimbal lock, where the first and last axes turn about the same line, and so
// can split their turn in any way.

part of fit

// At a middle angle of 90 degrees, either way, the first and last axes line up (gimbal lock).
fn Gimbal.degrees_from_lock(self, angles: Angles) -> F64 {
  (angles.about(@order.middle).floor_mod(180.0) - 90.0).abs()
}

fn Gimbal.is_locked(self, angles: Angles) -> Bool { @degrees_from_lock(angles) <= float_error }

// In gimbal lock, the rotation depends only on `first + sign * last`. This returns that sign.
fn Gimbal.lock_sign(self, angles: Angles) -> F64 {
  is_cyclic = @order is :xyz | :yzx | :zxy
  is_up = angles.about(@order.middle).floor_mod(360.0) < 180.0
  if is_cyclic == is_up { 1.0 } else { -1.0 }
}

// Returns the split that passes the limits least, and among equals, the nearest to `previous`. If
// the angles were `written` for this joint, they're a split too, and ties go to the nearest to
// them.
fn Gimbal.best_split(self, locked: Angles, previous: Angles, written: Angles?) -> Angles {
  // This sends an axis that's half a turn from `previous` to the side where it was written.
  anchor = if written is some(given) { lean(previous, given, float_error / 2.0) } else { previous }

  var best = written.map(given => (given, @cost(given, previous)))
  for split in @splits(locked, previous, written) {
    angles = @wind(split, anchor)
    cost = @cost(angles, previous)
    if best is some((leader, least)) {
      is_better = if written is some(given) and cost.is_tied_with(least) {
        @cost(angles, given).moved < @cost(leader, given).moved - float_error
      } else {
        cost.is_below(least)
      }

      if not is_better { continue }
    }

    best = (angles, cost)
  }

  best?.0 else panic("each axis has a stop")
}

// Returns the splits that put an outer axis at one of its stops. Between those, every cost changes
// steadily, so the best split is among them. They still have to be wound.
fn Gimbal.splits(self, locked: Angles, previous: Angles, written: Angles?) -> List<Angles> {
  sign = @lock_sign(locked)
  middle = locked.about(@order.middle)
  total = locked.about(@order.first) + sign * locked.about(@order.last)

  var splits = List<Angles>()
  splits.reserve(8)  // Each axis has up to four stops.
  @visit_stops(@order.last, previous, written, last => {
    splits.push(@order.angles(total - sign * last, middle, last))
  })

  @visit_stops(@order.first, previous, written, first => {
    splits.push(@order.angles(first, middle, sign * (total - first)))
  })

  splits
}

// An axis's stops are where it was written, where it was before, and the ends of its range.
fn Gimbal.visit_stops(self, axis: Axis, previous: Angles, written: Angles?, visit: fn(F64)) {
  if written is some(given) { visit(given.about(axis)) }
  visit(previous.about(axis))
  range = @limits.about(axis) else return
  for end in [range.low, range.high] { visit(end) }
}
