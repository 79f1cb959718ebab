# retarget
Moves a motion clip from one skeleton to another whose joints have other names, rest rotations and
Euler orders. It keeps the result within the target's joint limits, and reports each limit that was
hit.

Add it to a Stet program with `stet add PATH/TO/THIS/FOLDER anim/retarget`.

```stet
import anim/retarget { Angles, Joint, Limits, Range, Skeleton }

fn main() {
  actor = Skeleton([
    Joint { name: "Hips", order: :zxy },
    Joint { name: "LeftLeg", parent: "Hips", order: :zxy },
  ])

  limits = Limits { x: Range(0.0, 120.0), y: Range(-5.0, 5.0), z: Range(-5.0, 5.0) }
  robot = Skeleton([
    Joint { name: "pelvis", order: :xyz },
    Joint { name: "knee", parent: "pelvis", order: :xyz, rest: Angles { x: 10.0 }, limits },
  ])

  names: List<(Text, Text)> = [("Hips", "pelvis"), ("LeftLeg", "knee")]
  clip = retarget.transfer(actor, robot, names, [
    [Angles {}, Angles { x: 45.0 }],
    [Angles {}, Angles { x: 130.0 }],
  ])

  for frame in clip.frames { Console.print(frame[1].x.to_fixed(1)) }  // 55.0, and then 120.0
  for hit in clip.report.hits { Console.print("{hit.joint}, frame {hit.frame}") }  // knee, frame 1
}
```
demo/main.stet is a longer example, with rigs whose axes point different ways.

| Call | What it does |
|-|-|
| `Skeleton(joints)` | Checks a tree of joints. They can come in any order, with any number of roots. |
| `transfer(source, target, names, frames)` | Returns the target's frames and a report. |
| `transfer_lined_up(source, target, names, frames)` | The same, for characters that are built differently. It also takes `source_stance`, `target_stance` and `pins`. |
| `Places(count)` | Pass it to either transfer as `places`, to round the angles. |
| `matching_names(source, target)` | Makes a name map of the joints that have the same name. |
| `Order.parse("ZXY")` | Reads one of the six orders, in capitals. `"{order}"` prints it. |
| `Range(low, high)` | Makes a limit for one axis. Its `clamp(angle)` returns a value inside it. |

The report has `joints` (which source each target joint follows, or that it stays at rest), `hits`
(each joint and frame that was clamped, with the axes and the angles that it wanted) and
`unused_sources`. A bad skeleton, name map or frame fails, with an error that names the joint or the
frame.

## Lining up characters that are built differently
**Use `transfer`** when the rigs have the same build and rest in a like stance, or when you want to
leave out the motion of unmapped source joints. It moves each joint on its own.

**Use `transfer_lined_up`** when they rest differently, as in a T-pose and an A-pose, when one has
more joints in its spine or neck, or when feet and heads should hold their direction though a joint
above is clamped. It goes by how each joint faces in the world.

```stet
import anim/retarget { Angles, Joint, Limits, Range, Skeleton }

fn main() {
  // The actor rests in a T-pose, and has a collar.
  actor = Skeleton([
    Joint { name: "collar", order: :xyz },
    Joint { name: "arm", parent: "collar", order: :xyz },
    Joint { name: "hand", parent: "arm", order: :xyz },
  ])

  // The robot rests in an A-pose, and can't drop its arm past 70 degrees.
  limits = Limits { z: Range(-70.0, 30.0) }
  robot = Skeleton([
    Joint { name: "arm", order: :xyz, rest: Angles { z: -45.0 }, limits },
    Joint { name: "hand", parent: "arm", order: :xyz },
  ])

  clip = retarget.transfer_lined_up(
    actor,
    robot,
    retarget.matching_names(actor, robot),
    [[Angles { z: -10.0 }, Angles { z: -70.0 }, Angles {}]],
    target_stance: [("arm", Angles {})],  // This raises the robot's arm to a T-pose.
    pins: ["hand"],
  )

  for angles in clip.frames[0] { Console.print(angles.z.to_fixed(1)) }  // -70.0, and then -10.0
  for hit in clip.report.hits { Console.print("{hit.joint}, frame {hit.frame}") }  // arm, frame 0
  Console.print(clip.report.carried_sources.join(", "))  // collar
}
```
- **Stances pose the two skeletons alike.** Give one for either or both. A stance lists joint names
  with angles, written as in a frame. Other joints stand at rest, and it may be outside the limits.
- **A mapped joint's aim is to have the same turn as its source.** A turn is the rotation about the
  world's axes from how a joint faces in the stance to how it faces in the frame, so it includes the
  motion of every joint above. The trees needn't have the same shape.
- **An unmapped target joint stays at rest,** even if the stance moves it.
- **A joint that isn't pinned keeps its shape** when one above it is clamped, as fingers do on a
  wrist. **A pinned joint makes up for that clamping,** as far as its own limits let it. Pins hold a
  joint's direction, and not its position.
- **A mapped joint meets its aim** unless it or a joint above it has a hit in that frame, and a
  pinned one unless it has a hit itself. Allow the tolerance once for each joint from the root down.
- **The report also has `carried_sources`,** the unmapped source joints with a mapped joint
  somewhere below. Its `unused_sources` are just the other unmapped ones.
- **A bad stance or pin fails** with a `StanceError`, which says which stance, or a `PinError`. Both
  name the joint. Exact repeats are harmless.

## Rounding
Give either transfer `places` to round its angles to a number of decimal places, for a text file or
for a robot that takes whole degrees.

```stet
import anim/retarget { Angles, Frame, Joint, Places, Skeleton }

fn main() {
  rig = Skeleton([Joint { name: "arm", order: :xyz }])
  names = retarget.matching_names(rig, rig)
  frames: List<Frame> = [[Angles { x: 12.3456, y: 29.999999999999996 }]]

  clip = retarget.transfer(rig, rig, names, frames, places: Places(2))
  Console.print("{clip.frames[0][0].x} {clip.frames[0][0].y}")  // 12.35 30

  whole = retarget.transfer_lined_up(rig, rig, names, frames, places: Places(0))
  Console.print("{whole.frames[0][0].x}")  // 12
}
```
- **`Places` takes 0 to 6.** Any other number fails with `InvalidPlaces`, which gives the number.
- **Each angle of a mapped joint goes to the nearest number with that many places.** An exact half
  goes away from zero, and one that misses a half only by floating-point error may go either way. A
  zero is never negative. A joint that stays at rest keeps its rest angles as you wrote them.
- **The limits still hold.** If the nearest number is past a limit, the angle goes the other way, so
  at a limit of 120.5 it's 120 to 0 places. If its range has no such number less than a unit away,
  as with 0.2 to 0.4, it isn't rounded, and neither an error nor the report says so. So write limits
  with no more places than you ask for.
- **Rounding comes last, and doesn't build up.** It isn't a hit, a hit's wanted angles aren't
  rounded, and a pinned joint doesn't make up for it. What this page says of the tolerance, aims,
  the nearest pose and exact copies is about the angles before rounding.

## Conventions
- **Angles are in degrees,** and right-handed. `Angles { x, y, z }` names the axes, whatever the
  order. An angle that's NaN or beyond `max_angle` (10^9) is refused.
- **ZXY turns about Z, then the new X, then the new Y,** as BVH files do. Blender and Maya name turns
  about fixed axes, so reverse their names: their XYZ is ZYX here.
- **A frame has one rotation for each joint,** in the order that you listed them. It's the rotation
  from the parent, with the rest rotation included, and limits apply to those same angles. If your
  clip stores offsets from rest, compose them with the rest rotations first.
- **In `transfer`, rest maps to rest.** A target joint turns from its rest pose by the same amount
  as its source, and about the same line in the world with both skeletons at rest. So both should
  face the same way, in a like stance. A T-pose's level arm becomes an A-pose's lowered one.
- **Between like joints, angles within the limits are copied exactly.** Joints are alike if they
  have the same order, their own rest angles are the same but for whole turns, and they face the
  same way in the world at rest, however the rests above them are written. Up to 0.00001 degrees is
  no difference. `transfer_lined_up` also needs their parents and stances to match (see NOTES.md).
- **A joint with limits on two or three axes is clamped to the nearest pose that it can reach,** as
  the angle between two rotations. That may move an axis that passed no limit. Among equally near
  poses, it takes the one whose angles are nearest to the frame before. A joint with one limit is
  clamped on that axis.
- **One source joint may drive several target joints.** The source's own limits aren't used.
- **The tolerance is 0.0001 degrees** (`tolerance`), as the angle between two rotations.

A clip of 100 joints and 100,000 frames takes about 4 seconds on one core, with either transfer and
however deep the trees are. Finding a nearest pose adds about a second for every 100,000 hits.

## Limits of the package
- **A joint's angles can jump with no hit, even if the motion is smooth.** A rotation that the joint
  can reach is kept, even if that takes other angles, since the input can't tell whether you'd
  rather stop at the limit. With x from -270 to 270, the frames 270 and 271 give 270 and -89. With
  every axis from -120 to 120, (100, 120, 100) and (100, 121, 100) end at (-80, 59, -80). Motion
  that stays within the limits can jump too, if it starts far from rest: on that first joint, a
  converted x that falls from 200 starts at -160, and goes from -270 to 89. And near gimbal lock, a
  small turn can swing the first and last angles widely. **If you drive a robot:**
  - Before you play a clip, compare each angle with the frame before, in every frame and not just
    those with hits. Compare the first frame with where the robot is. Refuse a step that's too large
    for it, or take it slowly. Only this catches every jump.
  - To have a joint stop with a hit, narrow its limits until no pose fits them in two ways. If no
    angle moves by over 10 degrees a frame, keep the middle axis within -80 to 80, and make no other
    range wider than 340 degrees. It can still jump in a frame that has a hit, or in the next.
  - Between like joints, you can stop at a wide limit by clamping the source's angles yourself, with
    the target's `limits.clamp(angles)`. That isn't reported as a hit.
  - Lead into the clip from rest over a few frames, and send it in one call, since each call starts
    from rest.
- **A clamped joint can jump when its source is far outside the limits,** between two poses that are
  about equally near. A hinge from -30 to 30 changes ends as its source passes 180. Its angles can
  also jump while its rotation hardly does, near gimbal lock or where the limits allow both ways to
  spell a pose.
- **A joint with a limit on one axis may only turn both other axes over smoothly,** by up to 45
  degrees a frame, since the input can't tell a jump to such a pose from a knee that bends backward.
  So an XYZ shoulder with only x limited, from 0 to 60, is clamped if a clip starts at (40, 100, 100)
  or cuts to it, and stays clamped until it leaves such poses. Give it a limit on a second axis,
  even one as wide as -179 to 179, or lead into the pose from rest over a few frames.
- **Only a range of a full turn counts as no limit,** so very wide limits on a knee's other axes can
  let it bend backward, **even with no hit at all.** With x from 0 to 150 and z from 0 to 359.9, a
  bend of -40 comes out as (140, -180, 180), and nothing is reported. With y and z from -170 to 170,
  it turns the knee over too, and the hit is on y and z. Narrow those two to the play that the knee
  really has, or take their limits off. A range that's short of a full turn by 0.00001 degrees or
  less, as one from radians can be, does count as a full turn, and angles still stay inside it.
- **Between like joints, a pinned one's angles can jump while its rotation doesn't.** They're copied
  as written, but while it makes up for a hit, they're spelled nearest to the frame before. So a
  foot that's written at 370 is near 10 if the clip starts with the knee clamped, until the knee is
  free.

## What's proved
These hold for every call that returns.

**Skeletons, ranges and names**
- Clamping any number to a range gives a value inside that range. An angle that's in range is left
  alone, and any other goes to the end that it passed.
- `Skeleton` accepts a list of joints if, and only if, their names differ, their rest angles are
  within `max_angle`, every parent is in the list and no joint is its own ancestor.
- `matching_names` pairs each name that both skeletons have with itself, and nothing else.
- A name that parses as an order prints back the same, and every order's name parses to that order.

**Both transfers, with or without rounding**
- A transfer fails on just the bad name maps, stances, pins and frames, and otherwise returns a
  frame for each frame. A name map is bad if it names an unknown joint, gives a target joint two
  sources, or leaves out a target joint that rests outside its own limits.
- Every angle of every frame is within its joint's limits. That's about the numbers, and not how the
  pose looks: an elbow with only x limited, from 0 to 150, can still bend backward as
  (140, -180, -80), with no hit.
- The report lists every target joint, with the source that the name map gives it or as at rest. One
  that's at rest has exactly its rest angles in every frame, whatever the stance.
- The source joints that the name map leaves out are listed as unused, and no others are. But
  `transfer_lined_up` lists one as carried instead if a mapped joint is somewhere below it.

**Hits and exact copies, before rounding**

A transfer first works out the angles that a mapped joint wants, and then applies its limits. That
it wants the right angles is only tested, except for the exact copies below. So it's only tested
that a joint follows its source, and that stances and pins do their jobs.
- A mapped joint has a hit in a frame if, and only if, the angles that it wants pass one of its
  limits by more than 0.00001 degrees. The hit holds those angles and just the axes that passed.
  With no hit, the joint has those angles, give or take that 0.00001 degrees.
- There are no other hits, none is listed twice, and they're in order of frame and then of joint.
- In `transfer`, a joint that's found to be like its source gets the source's angles exactly,
  whenever they're within its limits. Finding which joints are alike is only tested, but for the
  next case.
- In `transfer`, between skeletons built from the same list of joints, a joint that's mapped to
  itself gets its angles back exactly, with no hit, whenever they're within its limits. If they pass
  by 0.00001 degrees or less, they're only clamped by that much, and there's still no hit.
- In `transfer_lined_up`, with the same skeleton and stance on both sides and every joint mapped to
  itself, a frame that's wholly within the limits comes back exactly, with no hit, whatever is
  pinned.

**Rounding**
- `Places` accepts just 0 to 6, and its error has the number that it was given.
- The report is the very same as without rounding.
- However long the clip, each angle is less than one unit of the last place from the unrounded
  answer, and no angle of a mapped joint is a negative zero.

On every call, each rounded angle is checked against its limits and that one unit. If no rounded
number passes, the angle is left as it is. So the proofs don't show that any angle really gets
rounded. That's only tested.

## What's only tested
- **That an angle goes to the nearest number with that many places that its limits allow,** and
  which way a half goes. Random angles and rigs are compared with exact decimal printing.
- **The rotation arithmetic,** on random skeletons against forward kinematics with plain matrices.
  In `transfer`, a mapped joint turns as its source does, to within the tolerance, unless a hit is
  reported for that joint and frame, and a reported hit did change the rotation.
- **That a lined-up joint meets its aim,** and wants the right rotation when it's below a hit,
  pinned or not. The same matrices check that on random trees, name maps, stances and pins.
- **Which angles spell a rotation,** against a model that tries the other spellings. So it's only
  tested that a pose which the joint can reach isn't reported as a hit, and that a joint follows
  angles that start at its rest and move in small steps within its limits, outside gimbal lock.
  Other smooth motion can jump (see "Limits of the package"). NOTES.md gives the rules, with
  exceptions for a joint that has a limit on just one axis.
- **That a clamped joint with two or three limits takes the nearest pose,** on random joints against
  a plain search with matrices, which finds none that's nearer by more than the tolerance. The
  choice among equally near poses, and their whole turns, are only tested too. What's proved of
  that pose is just that it's within the limits.
- **Which pose a clamped joint with one limit ends up in,** beyond its being within that limit. That
  includes how the outer axes share their overshoot near gimbal lock.
- **Which joints are alike,** on random rigs whose rests are written in other ways or barely differ.
- That the same joints give back the same angles when they're listed in another order, or their
  stances are, and that carried and unused joints are in the skeleton's order.
- Which error a bad input gets, and which joint or frame it names.
- A clip of 100 joints and 100,000 frames, by test/long_clip.stet, and one with 200,000 hits, by
  test/clamped_clip.stet. test/lined_up_clip.stet lines up a clip of the first size, and a chain of
  200,000 joints, and test/rounded_clip.stet rounds 100,000 frames by both transfers.
