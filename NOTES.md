# Notes

## Open questions
- **What if identical skeletons are given a rotation that's outside the limits?** SPEC.md says both
  that the output equals the input and that it's clamped. The limit wins, and the hit is reported.
- **What is "the stated tolerance"?** SPEC.md doesn't state one. It's 0.0001 degrees.
- **What if an unmapped target joint rests outside its own limits?** It can't both stay at rest and
  keep to its limits, so that name map is refused. A mapped joint may rest outside its limits.
- **Should an unmapped source joint's motion pass to its children?** SPEC.md maps one joint at a
  time, so it doesn't. That motion is left out, and the report names the joint.
- **May a joint with a limit on only one axis jump to a pose with both other axes turned over?**
  That's how a knee would bend backward with no hit, so it may only get there smoothly. But a
  shoulder with only a twist limit is then clamped if a clip starts in such a pose or cuts to one,
  as with x 40, y 100 and z 100 where x is from 0 to 60. It stays clamped until it leaves them.
- **Should a clamped joint take the nearest pose that it can reach?** SPEC.md clamps the angles, so
  it doesn't, and it can jump. Take a knee that's a hinge on its middle axis, whose source is 10
  degrees out of line. As the source bends from 89 to 91, the knee goes from 80 to 100, and if one
  outer axis is free, that swings by 81. The nearest pose would be smooth there, but would move
  axes that passed no limit.
- **Should wide limits count as none?** Only a full turn does. So a knee with x from 0 to 150, and y
  and z from -170 to 170, bends backward by turning over: x -40 gives x 140, y -170 and z -170, with
  a hit on y and z. Narrow limits on y and z stop it, and so do none.

## Rules that must always hold
1. No joint is ever posed outside its limits. Clamping an angle gives a value inside the range.
2. Every target joint either follows the source joint that I mapped to it or stays at its rest
   pose, and the report says which.
3. A mapped joint turns away from its rest pose as its source joint does, whatever their rest
   rotations and Euler orders are.
4. If a limit changed my motion, the report names the joint and the frame. It names no others.
5. Between identical skeletons, motion that's within the limits comes back as it went in.
6. An Euler order's name means one order, and that order prints as the same name.

## Other rules
- An angle outside its range goes to the end that's nearer around the circle.
- A rotation can be spelled by several sets of angles. The one that passes the limits least is used,
  and among equals, the nearest to the frame before (or to the rest pose, in the first frame). Two
  that pass the limits by amounts within 0.00001 degrees of each other are equals.
- Passing a limit by 0.00001 degrees or less is rounding. It's clamped, but isn't reported.
- A joint with a limit on only one axis could get around it by turning both other axes over: an
  outer axis more than 90 degrees from rest, or the middle one to the far side of gimbal lock. That
  spelling is only chosen if neither has moved more than 45 degrees since the frame before, and
  otherwise the limit is hit. A range of 360 degrees or more counts as no limit here. In gimbal
  lock, the first and last axes may still split their turn in any way.
- If that one limit is on the middle axis, the other two can't go over within 45 degrees of gimbal
  lock, where a knee's wobble would swing them. If they're over already, they can stay.
- If it's on an outer axis and the joint rests in gimbal lock, the limit doesn't stop a bend, since
  the other outer axis turns about the same line. Limit both.
- Each axis is clamped by itself, except within 15 degrees of gimbal lock. There the first and last
  axes nearly line up, so each takes up some of what's clamped off the other: all of it in the
  lock, three quarters at 7.5 degrees, and none at 15.
- If clamping leaves a joint 5 degrees or more from the wanted rotation, and clamping the other
  spelling leaves it less than half as far, it takes that pose. The hit is reported just the same.
- If two joints have the same order and rest rotation, from their parents and from the world, angles
  that are within the limits are copied exactly as they were written. Others are clamped as they
  were written, unless another spelling passes the limits less.
- Orders that repeat an axis, such as ZXZ, aren't accepted, since limits and angles are per axis.
- A name map may repeat a pair, but may not give one target joint two sources.
