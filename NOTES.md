# Notes

## Open questions
- **Should a clamped joint take the nearest pose that it can reach?** SPEC.md clamps the angles, so
  it doesn't, and it can jump. Take a knee that's a hinge on its middle axis, whose source is 10
  degrees out of line. As the source bends from 89 to 91, the knee goes from 80 to 100, and if one
  outer axis is free, that swings by 81. The nearest pose would be smooth there, but would move
  axes that passed no limit.

## Rules that must always hold
1. No joint is ever posed outside its limits. Clamping an angle gives a value inside the range.
2. Every target joint either follows the source joint that I mapped to it or stays at its rest
   pose, and the report says which.
3. A mapped joint turns away from its rest pose as its source joint does, whatever their rest
   rotations and Euler orders are.
4. If a limit changed my motion, the report names the joint and the frame. It names no others.
5. Between identical skeletons, motion that's within the limits comes back as it went in.
6. An Euler order's name means one order, and that order prints as the same name.

## Other rules
- The tolerance that SPEC.md speaks of is 0.0001 degrees.
- Between identical skeletons, the limits win, and the hit is reported.
- A name map is refused if it leaves out a target joint that rests outside its own limits. A mapped
  joint may rest outside them.
- An unmapped source joint's motion is left out, and doesn't pass to its children. The report names
  the joint.
- Only a range of 360 degrees or more counts as no limit, so very wide limits on a knee's other axes
  can let it bend backward.
- An angle outside its range goes to the end that's nearer around the circle.
- A rotation can be spelled by several sets of angles. The one that passes the limits least is used,
  and among equals, the nearest to the frame before (or to the rest pose, in the first frame). Two
  that pass the limits by amounts within 0.00001 degrees of each other are equals.
- Passing a limit by 0.00001 degrees or less is rounding. It's clamped, but isn't reported.
- A joint with a limit on only one axis could get around it by turning both other axes over: an
  outer axis more than 90 degrees from rest, or the middle one to the far side of gimbal lock. That
  spelling is only chosen if neither has moved more than 45 degrees since the frame before, and
  otherwise the limit is hit, even in a clip's first frame. In gimbal lock, the first and last axes
  may still split their turn in any way.
- If that one limit is on the middle axis, the other two can't go over within 45 degrees of gimbal
  lock, where a knee's wobble would swing them. If they're over already, they can stay.
- If it's on an outer axis and the joint rests in gimbal lock, the limit doesn't stop a bend, since
  the other outer axis turns about the same line. Limit both.
- Each axis is clamped by itself, except within 15 degrees of gimbal lock. There the first and last
  axes nearly line up, so each takes up some of what's clamped off the other: all of it in the
  lock, three quarters at 7.5 degrees, and none at 15.
- If clamping leaves a joint 5 degrees or more from the wanted rotation, and clamping the other
  spelling leaves it less than half as far, it takes that pose. The hit is reported just the same.
- If two joints have the same order and rest rotation, from their parents and from the world, angles
  that are within the limits are copied exactly as they were written. Others are clamped as they
  were written, unless another spelling passes the limits less.
- Orders that repeat an axis, such as ZXZ, aren't accepted, since limits and angles are per axis.
- A name map may repeat a pair, but may not give one target joint two sources.
