// A plain search for the pose within a joint's limits that's nearest to a rotation. It only tries
// poses and measures their matrices, and calls nothing in fit.stet.
import ./euler { Angles, Order }
import ./limits { Limits, Range }
import ./model { Matrix, matrix }

// Returns the fewest degrees from `asked` that it can find, by walking downhill from `hint` and
// from the best few poses of a grid.
pub fn least_miss(order: Order, limits: Limits, asked: Matrix, hint: Angles) -> F64 {
  var scored = grid(limits).map(pose => (matrix(pose, order).degrees_from(asked), pose))
  scored.sort_by(entry => entry.0)
  var least = walk_downhill(order, limits, asked, hint)
  for (_, start) in scored.first_items(3) {
    least = min(least, walk_downhill(order, limits, asked, start))
  }

  least
}

// Returns poses all over the limits.
pub fn grid(limits: Limits) -> List<Angles> {
  var poses = List<Angles>()
  for x in marks(limits.x) {
    for y in marks(limits.y) {
      for z in marks(limits.z) { poses.push(Angles { x, y, z }) }
    }
  }

  poses
}

// Returns angles that are at most 30 degrees apart, over a range or over one turn of it.
fn marks(limit: Range?) -> List<F64> {
  (low, width) = if limit is some(range) {
    (range.low, range.high - range.low)
  } else {
    (0.0, 360.0)
  }

  List.filled_by(1 + (width / 30.0).ceil().to_int_clamped(0, 12), at => {
    low + min(30.0 * F64(at), width)
  })
}

// Steps along the axes and the diagonals, and shortens its step whenever none of them is nearer.
fn walk_downhill(order: Order, limits: Limits, asked: Matrix, start: Angles) -> F64 {
  var pose = start, miss = matrix(start, order).degrees_from(asked), step = 16.0
  for _ in 0..60 {
    from = pose
    for way in 0..27 {
      lean = [way % 3, way / 3 % 3, way / 9].map(side => step * F64(side - 1))
      next = limits.clamp(Angles { x: from.x + lean[0], y: from.y + lean[1], z: from.z + lean[2] })
      next_miss = matrix(next, order).degrees_from(asked)
      if next_miss < miss { (pose, miss) = (next, next_miss) }
    }

    if pose == from { step /= 4.0 }
    if step < 1e-5 { break }
  }

  miss
}
