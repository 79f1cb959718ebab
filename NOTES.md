# Notes

## Rules that must always hold
1. No joint is ever posed outside its limits, even by rounding. Clamping an angle gives a value
   inside the range.
2. Every target joint either follows the source joint that I mapped to it or stays at its rest
   pose, even if a stance moves it, and the report says which.
3. In the plain transfer, a mapped joint turns away from its rest pose as its source joint does,
   whatever their rest rotations and Euler orders are.
4. If a joint's own limit changed my motion, the report names the joint and the frame. It names no
   others.
5. Between like joints, as in identical skeletons, angles within the limits come back exactly,
   however the rests above them are written. The lined-up transfer has further conditions, under
   "Copying". They're met, with or without pins, by identical skeletons with equal stances, every
   joint mapped to itself and a frame that's wholly within the limits.
6. An Euler order's name means one order, and that order prints as the same name.
7. If a joint with limits on two or three axes is clamped, no pose within its limits is nearer to
   what I asked for, as the angle between two rotations and to within the tolerance.
8. In a lined-up transfer, a mapped joint meets its aim unless it or a joint above it has a hit in
   that frame. A pinned joint meets it unless it has a hit itself. The tolerance is allowed once for
   each joint from the root down. The aim is to have the same turn as its source: the rotation about
   the world's axes from how a joint faces in its skeleton's stance to how it faces in the frame.
9. Rounding never changes the report.
10. However long the clip, each rounded angle differs from the unrounded answer by less than one
    unit of the last place.

If I ask for rounding, rules 3, 5, 7 and 8 and the tolerance are about the angles before it.

## Other rules
In a clip's first frame, "the frame before" is the rest pose, and never the stance.

### Spelling and clamping
- A difference of 0.00001 degrees or less is floating-point error. An angle that passes a limit by
  no more is clamped with no hit. Nor does that much count in comparing how joints rest or face, how
  far two spellings pass the limits, or how near two poses are to the wanted rotation.
- A range counts as no limit if it's a full turn or more, or short of one only by that error. Angles
  still stay inside it.
- Of the sets of angles that spell a rotation, a joint wants the one that passes its limits least,
  and among equals, the nearest to the frame before.
- An axis with room for whole turns takes those that bring it nearest to the frame before, even
  after clamping has moved it. But a copied joint keeps the turns that it was written with, unless
  it's respelled, or the nearest pose moves an axis by over 135 degrees. That axis may go the other
  way around, toward the frame before.
- Among equally near poses, a clamped joint takes the one whose angles are nearest to the frame
  before, by the sum of their differences. A pose isn't an equal if an axis could still go nearer.
- Two axes that could split a move in any way share it evenly, as far as their ranges let them. A
  joint that rests outside its limits may share its first move unevenly, with the same rotation.

### A joint with one limit
- It may only take a spelling that turns both other axes over if neither has moved more than 45
  degrees since the frame before. Otherwise the limit is hit. An outer axis is over if it's more
  than 90 degrees from rest, and the middle one if it's on the far side of gimbal lock. In gimbal
  lock, the outer axes may still split their turn in any way.
- If the limit is on the middle axis, the other two can't go over within 45 degrees of gimbal lock.
  If they're over already, they can stay.
- An angle outside its range goes to the end that's nearer around the circle. Only that axis moves,
  except within 15 degrees of gimbal lock. There a free outer axis takes up some of what's clamped
  off the other: all of it in the lock, three quarters at 7.5 degrees, and none at 15.

### Copying
- Two joints are alike if they have the same order, their own rest angles are the same but for whole
  turns, and they face the same way in the world at rest. A rest with another spelling, as
  (180, 0, 180) for (0, 180, 0), isn't the same, since limits are written for one spelling.
- The plain transfer copies between like joints, and converts between others. The lined-up one also
  needs them and their parents to face the same way when the source is in its stance, and the
  nearest mapped joint above the target to follow the source's parent (or, for a root, there to be
  none). It doesn't copy a pinned joint while that makes up for a hit.
- Copied angles that pass a limit are clamped as they were written, with a hit even between
  identical skeletons, unless another spelling passes the limits less. In gimbal lock, the joint
  then takes the spelling that a converted one would, and among equals, the nearest to what I wrote.

### Name maps, stances and pins
- A mapped joint may rest outside its limits.
- A joint that isn't pinned wants the rotation from its parent that it would have if no joint had
  limits. A pinned one wants the rotation that meets its aim from where its parent really ended up.
  It makes up for hits above it, and not for rounding or for clamping that's too slight to be a hit.
- Carried source joints are listed in the skeleton's order.
- A stance is refused if it names an unknown joint, has an angle that a frame couldn't have, or
  gives a joint two different sets of angles, even two that spell one rotation. The error says which
  stance. A pin is refused on an unknown or unmapped joint.
- Exact repeats in a name map, a stance or the pins are harmless.

### Rounding
- An exact half goes away from zero. One that misses a half only because F64s are inexact may go
  either way.
- If the nearest number is outside the joint's limits, the angle goes to the nearest one on its
  other side. If that would break rule 1 or 10, the angle isn't rounded, and the call isn't refused.
  Rule 10 is judged by subtracting two F64s, so an angle at a lower limit of 1e-20 stays there.
- The error for a bad number of places gives that number.
