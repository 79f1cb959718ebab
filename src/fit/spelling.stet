// Chooses which angles spell a rotation.
//
// One rotation has many spellings in the same order. Any angle can gain a full turn, and (a, b, c)
// is also (a + 180, 180 - b, c + 180). Clamping the wrong spelling would wreck a pose that the
// joint can reach, such as a knee bent past 90 degrees on its middle axis, so one is chosen first.

part of fit

// Returns the spelling that passes the limits least, and among equals, the nearest to `previous`.
fn Gimbal.spell(self, plain: Angles, previous: Angles) -> Angles {
  if @is_locked(plain) { return @best_split(plain, previous, written: none) }

  (a, b) = (@wind(plain, anchor: previous), @wind(@flip(plain), anchor: previous))
  if @evades_limit(a, previous) { return b }
  if @evades_limit(b, previous) { return a }
  if @cost(b, previous).is_below(@cost(a, previous)) { b } else { a }
}

// Keeps the spelling that was written, unless another passes the limits less.
fn Gimbal.respell(self, given: Angles, previous: Angles) -> Angles {
  if @is_locked(given) {
    split = @best_split(given, previous, written: given)
    return if @passes_less(split, given) { split } else { given }
  }

  (kept, other) = (@wind(given, anchor: given), @wind(@flip(given), anchor: previous))
  if @passes_less(other, kept) and not @evades_limit(other, previous) { other } else { kept }
}

// True if `a` passes the limits less than `b` does, by more than floating-point error.
fn Gimbal.passes_less(self, a: Angles, b: Angles) -> Bool {
  @cost(b, anchor: a).outside - @cost(a, anchor: a).outside > float_error
}

// Returns the other spelling of the same rotation.
fn Gimbal.flip(self, angles: Angles) -> Angles {
  @order.angles(
    angles.about(@order.first) + 180.0,
    180.0 - angles.about(@order.middle),
    angles.about(@order.last) + 180.0,
  )
}

// The degrees by which an angle, or all three, pass their limits, and by which they've moved from
// an anchor.
data Cost { outside: F64, moved: F64 }

// Compares by `outside`, and then by `moved`. On a middle axis of 0 to 180, both spellings are
// equally far outside, and if floating-point error settled that, the joint would keep flipping.
fn Cost.is_below(self, other: Cost) -> Bool {
  if are_equal(@outside, other.outside) { @moved < other.moved } else { @outside < other.outside }
}

fn Cost.is_tied_with(self, other: Cost) -> Bool {
  are_equal(@outside, other.outside) and are_equal(@moved, other.moved)
}

// True if two numbers of degrees differ only by floating-point error.
fn are_equal(a: F64, b: F64) -> Bool { (a - b).abs() <= float_error }

fn Gimbal.cost(self, angles: Angles, anchor: Angles) -> Cost {
  var outside = 0.0, moved = 0.0
  for axis in Axis.all {
    part = angle_cost(@limits.about(axis), angles.about(axis), anchor.about(axis))
    outside += part.outside
    moved += part.moved
  }

  Cost { outside, moved }
}

fn angle_cost(limit: Range?, angle: F64, anchor: F64) -> Cost {
  Cost { outside: overshoot(limit, angle), moved: (angle - anchor).abs() }
}
