# Notes

## Rules that must always hold
1. No joint is ever posed outside its limits, even by rounding. Clamping an angle gives a value
   inside the range.
2. Every target joint either follows the source joint that I mapped to it or stays at its rest
   pose, and the report says which.
3. In the plain transfer, a mapped joint turns away from its rest pose as its source joint does,
   whatever their rest rotations and Euler orders are.
4. If a joint's own limit changed my motion, the report names the joint and the frame. It names no
   others.
5. Between identical skeletons, motion that's within the limits comes back as it went in. In a
   lined-up transfer, that takes equal stances, every joint mapped to itself and a frame that's
   wholly within the limits, which then comes back exactly, with or without pins.
6. An Euler order's name means one order, and that order prints as the same name.
7. If a joint with limits on two or three axes is clamped, no pose within its limits is nearer to
   what I asked for.
8. In a lined-up transfer, a mapped joint meets its aim unless it or a joint above it has a hit in
   that frame. A pinned joint meets it unless it has a hit itself. The tolerance is allowed once for
   each joint from the root down. The aim is to have the same turn as its source: the rotation about
   the world's axes from how a joint faces in its skeleton's stance to how it faces in the frame.
9. Rounding never changes the report.
10. However long the clip, each rounded angle differs from the unrounded answer by less than one
    unit of the last place.
11. Between like joints, angles within the limits come back exactly, however the rests above them
    are written. The lined-up transfer has further conditions, which are below.

If I ask for rounding, rules 3, 5, 7, 8 and 11 and the tolerance are about the angles before it.

## Other rules
- The tolerance that SPEC.md speaks of is 0.0001 degrees.
- Between identical skeletons, the limits win, and the hit is reported.
- A name map is refused if it leaves out a target joint that rests outside its own limits. A mapped
  joint may rest outside them.
- In the plain transfer, an unmapped source joint's motion is left out, and doesn't pass to its
  children. The report names the joint.
- A range counts as no limit if it's a full turn or more, or short of one by 0.00001 degrees or
  less. Angles still stay inside it. Any narrower range is a limit, so very wide limits on a knee's
  other axes can let it bend backward, even with no hit.
- A rotation can be spelled by several sets of angles. The one that passes the limits least is used,
  and among equals, the nearest to the frame before (or to the rest pose, in the first frame). Two
  that pass the limits by amounts within 0.00001 degrees of each other are equals.
- Passing a limit by 0.00001 degrees or less is floating-point error. It's clamped, but isn't
  reported.
- A joint with a limit on only one axis could get around it by turning both other axes over: an
  outer axis more than 90 degrees from rest, or the middle one to the far side of gimbal lock. That
  spelling is only chosen if neither has moved more than 45 degrees since the frame before, and
  otherwise the limit is hit, even in a clip's first frame. In gimbal lock, the first and last axes
  may still split their turn in any way.
- If that one limit is on the middle axis, the other two can't go over within 45 degrees of gimbal
  lock, where a knee's wobble would swing them. If they're over already, they can stay.
- If it's on an outer axis and the joint rests in gimbal lock, the limit doesn't stop a bend, since
  the other outer axis turns about the same line. Limit both.
- With one limit, an angle outside its range goes to the end that's nearer around the circle. Only
  that axis moves, except within 15 degrees of gimbal lock. There the first and last axes nearly
  line up, so the free one takes up some of what's clamped off the other: all of it in the lock,
  three quarters at 7.5 degrees, and none at 15.
- With limits on two or three axes, a joint that has a hit takes the pose within them that's the
  smallest turn from the wanted rotation, to within the tolerance. That may move an axis that passed
  no limit, even between identical skeletons. The hit still holds the wanted spelling and its axes.
- Among equally near poses, it takes the one whose angles are nearest to the frame before (or to the
  rest pose, in the first frame), by the sum of their differences. Two axes that could split a move
  in any way share it evenly, as far as their ranges let them. Poses whose turns from the wanted
  rotation differ by 0.00001 degrees or less are equals, unless an axis could still go nearer. A
  joint that rests outside its limits may share its first move unevenly, with the same rotation.
- An axis with room for whole turns takes those that bring it nearest to the frame before, even
  after clamping has moved it.
- Two joints are alike if they have the same order, their own rest angles are the same but for whole
  turns, and they face the same way in the world at rest. A difference of 0.00001 degrees or less is
  floating-point error, and doesn't count. A joint whose own rest has another spelling, as
  (180, 0, 180) for (0, 180, 0), is converted, since its limits are written for that spelling.
- Between like joints, angles that are within the limits are copied exactly as they were written.
  Others are clamped as they were written, unless another spelling passes the limits less. They keep
  the whole turns that they were written with, but an axis that the nearest pose moves by over 135
  degrees may go the other way around, toward the frame before.
- If a copied joint is respelled in gimbal lock, then of the spellings that pass the limits least,
  it takes the nearest to the frame before (or to the rest pose, in the first frame), whole turns
  included. Among equally near ones, it takes the nearest to what I wrote.
- Orders that repeat an axis, such as ZXZ, aren't accepted, since limits and angles are per axis.
- A name map may repeat a pair, but may not give one target joint two sources.

## Other rules of the lined-up transfer
- A joint that a stance doesn't name stands at rest. A stance may be outside the limits.
- An unmapped target joint stays at rest, even if the stance moves it.
- An unmapped source joint with a mapped joint somewhere below it is reported as carried, in the
  skeleton's order. Only the other unmapped ones are unused.
- A joint that isn't pinned wants the rotation from its parent that it would have if no joint had
  limits. A pinned one wants the rotation that meets its aim from where its parent really ended up.
  It makes up for hits above it, and not for rounding or for clamping that's too slight to be a hit.
- What a joint wants is spelled, clamped and reported by the rules above, which measure from rest
  and not from the stance.
- Like joints are only copied if the target always wants its source's own rotation. They and their
  parents have to face the same way, to within 0.00001 degrees, when the source is in its stance,
  and the nearest mapped joint above the target has to follow the source's parent (or, for a root,
  there's none). A pinned joint isn't copied while it makes up for a hit.
- A stance is refused if it names an unknown joint, has an angle that a frame couldn't have, or
  gives a joint two different sets of angles, even two that spell one rotation. A pin is refused on
  an unknown or unmapped joint. Exact repeats are harmless.

## Other rules of rounding
- Either transfer can round to 0 to 6 decimal places. Any other number is refused, with an error
  that gives the number.
- Each angle of a mapped joint goes to the nearest number with that many places, and an exact half
  goes away from zero. One that misses a half only by floating-point error may go either way.
- If that number is outside the joint's limits, the angle goes to the nearest one on its other side.
  If that would break rule 1 or 10, the angle isn't rounded. Rule 10 is judged by subtracting two
  F64s, so at a lower limit of 1e-20, which leaves a whole degree to 1, the angle stays at 1e-20.
- A call isn't refused if a range has no number with that many places, as 0.2 to 0.4 has no whole
  one. The limits win, the angle is left unrounded, and the report doesn't change.
- A rounded zero is never negative.
- A joint that stays at rest keeps its rest angles as I wrote them.
- Each frame is worked out from the unrounded frame before, so rounding doesn't build up.
- Rounding isn't a hit, even if a limit turns it around. A hit's wanted angles aren't rounded.
