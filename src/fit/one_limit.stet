// The rules for a joint with a limit on just one axis, such as a knee whose twist is left free. It
// can reach almost any rotation by turning over, so it's kept from that and clamped on its axis.

part of fit

// An axis that moves no more than this many degrees between two frames hasn't jumped.
const max_step = 45.0

// Within this many degrees of gimbal lock, a wobble may be what has turned the outer axes over.
const swing_zone = 45.0

// Within this many degrees of gimbal lock, the outer axes start to share their overshoot.
const lock_zone = 15.0

// A joint with a limit on just one axis could get around it by turning the other two over, and a
// knee would then bend backward with no hit. But hips in a cartwheel can have the very same angles,
// so they're told apart by whether the joint got there a step at a time.
fn Gimbal.evades_limit(self, angles: Angles, previous: Angles) -> Bool {
  free = @free_axes()
  if free.size != 2 or not @are_turned_over(free, angles) { return false }

  jumps = free.any(
    axis => degrees_apart(angles.about(axis), previous.about(axis)) > max_step + float_error
  )

  // A knee that wobbles past gimbal lock also swings its outer axes over a step at a time.
  may_swing = not free.has(@order.middle) and @degrees_from_lock(angles) < swing_zone - float_error
  jumps or (may_swing and not @are_turned_over(free, previous))
}

// True if the other spelling would leave each of these axes nearer to rest.
fn Gimbal.are_turned_over(self, axes: [Axis], angles: Angles) -> Bool {
  flipped = @flip(angles)
  axes.all(axis => {
    rest = @rest.about(axis)
    gain = degrees_apart(angles.about(axis), rest) - degrees_apart(flipped.about(axis), rest)
    gain > 2.0 * float_error
  })
}

// Clamps a joint that has a hit. It doesn't take the nearest pose, which could be turned over. A
// free axis that this moves takes the whole turns that bring it nearest to `anchor`.
fn Gimbal.clamp_one_limit(self, wanted: Angles, anchor: Angles) -> Angles {
  claim @limits.allows(result)

  @limits.clamp(@share_overshoot(wanted, anchor))
}

// Near gimbal lock, a slight wobble swings the outer angles widely in ways that cancel. Clamping
// them apart would leave the difference as a twitch, so each takes up what the other has to drop.
// That fades out toward the edge of the zone, so that a joint doesn't jump as it enters.
fn Gimbal.share_overshoot(self, angles: Angles, anchor: Angles) -> Angles {
  distance = @degrees_from_lock(angles) / lock_zone
  if distance >= 1.0 { return angles }

  share = (1.0 - distance * distance) * @lock_sign(angles)
  (first_limit, last_limit) = (@limits.about(@order.first), @limits.about(@order.last))
  (first, last) = (angles.about(@order.first), angles.about(@order.last))
  new_last = take_up(last_limit, last, share * (first - limits.clamp_to(first_limit, first)))
  new_first = take_up(first_limit, first, share * (last - nearest_turn(new_last, last)))
  @order.angles(
    wind_if_nearer(first_limit, new_first, anchor.about(@order.first)),
    angles.about(@order.middle),
    wind_if_nearer(last_limit, new_last, anchor.about(@order.last)),
  )
}

// Turns an axis on from the angle that it wanted, as far as its limit lets it.
fn take_up(limit: Range?, wanted: F64, degrees: F64) -> F64 {
  limits.clamp_to(limit, wind_angle(limit, wanted + degrees, wanted))
}
