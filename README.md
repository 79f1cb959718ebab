# retarget
This Stet package moves a motion clip from one skeleton to another, whose joints may have other
names, rest rotations and Euler orders. It keeps the result within the target's joint limits, and
reports each limit that was hit.

## The basics
- **A skeleton is a list of joints,** in any order and with any number of roots. A joint has a name,
  a parent, an Euler order, a rest rotation, and a range for each axis that's limited.
- **A frame has one rotation for each joint,** in the order that you listed them, and a clip is a
  list of frames. Each rotation is from the joint's parent and includes its rest rotation, and the
  limits apply to those same angles. If your clip stores offsets from rest, compose them first.
- **Angles are in degrees,** and right-handed. `Angles { x, y, z }` names the axes in every order.
- **The order ZXY turns about Z, then the new X, then the new Y,** as BVH files do. Blender and Maya
  name turns about fixed axes, so their XYZ is ZYX here. `Order.parse("ZXY")` reads an order's name
  in capitals, and `"{order}"` prints it. Orders that repeat an axis, such as ZXZ, aren't accepted.
- **A name map pairs each source joint with a target joint that follows it.** One source may drive
  several targets. `matching_names(source, target)` pairs the joints that have the same name.

## Moving a clip
Add the package to your program with `stet add PATH/TO/THIS/FOLDER anim/retarget`, and start this
example with `stet run`. There's a longer one in demo/main.stet.

```stet
import anim/retarget { Angles, Joint, Limits, Range, Skeleton }

fn main() {
  actor = Skeleton([
    Joint { name: "Hips", order: :zxy },
    Joint { name: "LeftLeg", parent: "Hips", order: :zxy },
  ])

  limits = Limits { x: Range(0.0, 120.0), y: Range(-5.0, 5.0), z: Range(-5.0, 5.0) }
  robot = Skeleton([
    Joint { name: "pelvis", order: :xyz },
    Joint { name: "knee", parent: "pelvis", order: :xyz, rest: Angles { x: 10.0 }, limits },
  ])

  names: List<(Text, Text)> = [("Hips", "pelvis"), ("LeftLeg", "knee")]
  clip = retarget.transfer(actor, robot, names, [
    [Angles {}, Angles { x: 45.0 }],
    [Angles {}, Angles { x: 130.0 }],
  ])

  for frame in clip.frames { Console.print(frame[1].x.to_fixed(1)) }  // 55.0, and then 120.0
  for hit in clip.report.hits { Console.print("{hit.joint}, frame {hit.frame}") }  // knee, frame 1
}
```
`transfer` turns each mapped joint from its rest pose by the same amount as its source, to within
`tolerance` (0.0001 degrees), and about the same line in the world with both skeletons at rest. So
they should rest alike and face the same way. Between like joints, which have the same order and
rest the same way, it copies angles that are within the limits exactly.

A joint that would pass one of the target's limits is clamped, and that's a *hit*. If it has limits
on two or three axes, it takes the nearest pose that it can reach, which may move an axis that
passed no limit. If it has one limit, it's clamped on that axis. The source's limits aren't used.

The report's `hits` give each such joint and frame, with the angles that it wanted and the axes that
passed. Its `joints` say which source each target joint follows, or that it stays at rest. Its
`unused_sources` are the unmapped source joints, whose motion is left out. Bad input fails with an
error that names the joint or the frame, as does an angle that's NaN or beyond `max_angle` (10^9).

A clip of 100 joints and 100,000 frames takes about 4 seconds on one core, with either transfer and
however deep the trees are. Finding a nearest pose adds about a second for every 100,000 hits.

## Characters that are built differently
Use `transfer_lined_up` if the skeletons rest differently, as in a T-pose and an A-pose, if one has
more joints in its spine, or if a foot should hold its direction though the knee is clamped. It
gives each mapped joint the same turn in the world as its source, counting all the joints above it.
It takes the same arguments as `transfer`, and these optional ones.
- **`source_stance` and `target_stance` pose the two skeletons alike,** and turns are measured from
  them. For example, `target_stance: [("arm", Angles {})]` raises an arm that rests lowered. A joint
  that a stance doesn't name stands at rest, and a stance may be outside the limits.
- **`pins` names target joints that make up for a hit above them,** as far as their own limits let
  them, as in `pins: ["foot"]`. A pin holds a joint's direction, and not its position. A joint that
  isn't pinned keeps its shape, as fingers do on a clamped wrist.

Its report also has `carried_sources`, which are the unmapped source joints with a mapped joint
somewhere below. Their motion is carried down to it, so they aren't listed as unused.

## Rounding
Pass `places: Places(2)` to either transfer to round each mapped joint's angles to the nearest
number with 2 decimal places, or with any count from 0 to 6. The limits still hold, so at a limit of
120.5 an angle goes to 120 and not 121. If a range has no such number, as 0.2 to 0.4 has no whole
one, the angle is left unrounded with no warning. So write limits with no more places than you ask
for. Rounding comes last, and the rest of this page is about the angles before it.

## Limits of the package
- **A joint with just one limit can get around it.** With x from 0 to 150, the twisted bend
  (-40, 0, 100) comes out as (140, -180, -80), which is still backward, with no hit. If the joint
  rests in gimbal lock, with its middle angle at 90, a limit on one outer axis doesn't stop it at
  all, so limit both. If the limit is on its middle axis, it can swing sideways as its source passes
  90 degrees, and smooth motion within that limit can be clamped.
- **Such a joint is clamped if it jumps to a pose with both other axes turned over.** With x from 0
  to 60, that happens to a clip that starts at (40, 100, 100). Lead into the pose from rest, or
  limit a second axis, even as widely as -179 to 179.
- **Very wide limits on a knee's other axes also let it bend backward,** with or without a hit. With
  x from 0 to 150 and z from 0 to 359.9, a bend of -40 comes out as (140, -180, 180). Taking those
  limits off is no sure cure, since that leaves one. Narrow them to the knee's real play.
- **A clip that's sent in pieces can get other answers,** since each call starts from rest. From a
  ZYX joint to an XYZ one, x of 170 and then 190 gives 190 in one call, and -170 in two.
- **Angles can jump with no hit, even if the motion is smooth,** because a rotation that the joint
  can reach is kept even if that takes other angles. With x from -270 to 270, the frames 270 and 271
  give 270 and -89. They can also jump near gimbal lock, in a clip that starts far from rest, and by
  a whole turn when a pinned joint starts or stops making up for a hit.
- **A clamped joint can jump between two poses that are about equally near.** A hinge from -30 to 30
  changes ends as its source passes 180.

**If you drive a robot,** compare every angle with the frame before, and the first frame with where
the robot is, and refuse or slow a step that's too large. Only that catches every jump. For fewer
jumps, lead into the clip from rest and send it in one call. If no angle moves by over 10 degrees a
frame, you can keep the middle axis within -80 to 80 and other ranges at most 340 degrees wide, so
that a joint only jumps in a frame with a hit or in the next. Between like joints, you can also stop
at a wide limit, with no hit, by passing the source's angles through the target's `limits.clamp`.

## What's proved
These hold for every call that returns.
- Clamping any number to a range gives a value inside it. An angle that's in range is left alone,
  and any other goes to the end that it passed.
- An order's name parses to that order, and a name that parses prints back the same.
- `Skeleton` accepts just the lists whose names differ, whose rest angles are within `max_angle`,
  whose parents are all listed and which have no loop. `matching_names` pairs just the shared names.
- A transfer fails on just the bad name maps, stances, pins and frames, and otherwise returns a
  frame for each frame. A name map is bad if it names an unknown joint, gives a target joint two
  sources, or leaves out a target joint that rests outside its own limits.
- Every angle is within its joint's limits, even after rounding. That's about the numbers, and not
  about how the pose looks.
- The report gives each target joint's source, or says that it's at rest, and then it has exactly
  its rest angles in every frame. It lists just the unmapped source joints as unused or carried.
- A mapped joint has a hit if, and only if, the angles that it wants pass a limit by more than
  0.00001 degrees. The hit holds those angles and just the axes that passed. With no hit, the joint
  has those angles, trimmed to its limits. Each hit is listed once, in order of frame and joint.
- In `transfer`, a joint that's found to be like its source gets the source's angles exactly, with
  no hit, if they're within its limits. In skeletons built from one list, each is found like itself.
- In `transfer_lined_up`, with one skeleton and stance on both sides and every joint mapped to
  itself, a frame that's wholly within the limits comes back exactly, with no hit.
- `Places` accepts just 0 to 6. Rounding doesn't change the report, and leaves no mapped joint with
  a negative zero. That it moves an angle by less than one unit of the last place, and not past a
  limit, is checked on every call, and an angle is left as it is if no rounded number passes.

## What's only tested
- That a joint wants the right rotation is tested on random skeletons against plain matrices. So
  it's only tested that a joint follows its source, and that stances and pins do their jobs.
- Which angles spell that rotation is tested against a model that tries the other spellings. So
  it's only tested that a pose which the joint can reach isn't reported as a hit.
- That a clamped joint takes the nearest pose is tested against a plain search. The choice among
  equally near poses, and the pose that a joint with one limit ends up in, are only tested too.
- That an angle is rounded at all, and to the nearest number, is tested against decimal printing.
- Which other joints are alike, which error a bad input gets, and the order of the unused and
  carried joints are only tested. The scripts in test/ run clips of the sizes that are given above.

To check a change, run `stet prove --thorough` and `stet test --thorough --scripts`. NOTES.md has
the finer rules, and retarget.stet says where the code is.
