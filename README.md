# retarget
Moves a motion clip from one skeleton to another whose joints have other names, rest rotations and
Euler orders. It keeps the result within the target's joint limits, and reports each limit that was
hit.

Add it to a Stet program with `stet add PATH/TO/THIS/FOLDER anim/retarget`.

```stet
import anim/retarget { Angles, Joint, Limits, Range, Skeleton }

fn main() {
  actor = Skeleton([
    Joint { name: "Hips", order: :zxy },
    Joint { name: "LeftLeg", parent: "Hips", order: :zxy },
  ])

  limits = Limits { x: Range(0.0, 120.0), y: Range(-5.0, 5.0), z: Range(-5.0, 5.0) }
  robot = Skeleton([
    Joint { name: "pelvis", order: :xyz },
    Joint { name: "knee", parent: "pelvis", order: :xyz, rest: Angles { x: 10.0 }, limits },
  ])

  names: List<(Text, Text)> = [("Hips", "pelvis"), ("LeftLeg", "knee")]
  clip = retarget.transfer(actor, robot, names, [
    [Angles {}, Angles { x: 45.0 }],
    [Angles {}, Angles { x: 130.0 }],
  ])

  for frame in clip.frames { Console.print(frame[1].x.to_fixed(1)) }  // 55.0, and then 120.0
  for hit in clip.report.hits { Console.print("{hit.joint}, frame {hit.frame}") }  // knee, frame 1
}
```
demo/main.stet is a longer example, with rigs whose axes point different ways.

| Call | What it does |
|-|-|
| `Skeleton(joints)` | Checks a tree of joints. They can come in any order, with any number of roots. |
| `transfer(source, target, names, frames)` | Returns the target's frames and a report. |
| `matching_names(source, target)` | Makes a name map of the joints that have the same name. |
| `Order.parse("ZXY")` | Reads one of the six orders, in capitals. `"{order}"` prints it. |
| `Range(low, high)` | Makes a limit for one axis. Its `clamp(angle)` returns a value inside it. |

The report has `joints` (which source each target joint follows, or that it stays at rest), `hits`
(each joint and frame that was clamped, with the axes and the angles that it wanted) and
`unused_sources`. A bad skeleton, name map or frame fails, with an error that names the joint or the
frame.

## Conventions
- **Angles are in degrees,** and right-handed. `Angles { x, y, z }` names the axes, whatever the
  order. An angle that's NaN or beyond `max_angle` (10^9) is refused.
- **ZXY turns about Z, then the new X, then the new Y,** as BVH files do. Blender and Maya name turns
  about fixed axes, so reverse their names: their XYZ is ZYX here.
- **A frame has one rotation for each joint,** in the order that you listed them. It's the rotation
  from the parent, with the rest rotation included, and limits apply to those same angles. If your
  clip stores offsets from rest, compose them with the rest rotations first.
- **Rest maps to rest.** A target joint turns from its rest pose by the same amount as its source,
  and about the same line in the world with both skeletons at rest. So both should face the same
  way, in a like stance. A T-pose's level arm becomes an A-pose's lowered one.
- **A joint with limits on two or three axes is clamped to the nearest pose that it can reach,** as
  the angle between two rotations. That may move an axis that passed no limit. Among equally near
  poses, it takes the one whose angles are nearest to the frame before. A joint with one limit is
  clamped on that axis.
- **One source joint may drive several target joints.** The source's own limits aren't used.
- **The tolerance is 0.0001 degrees** (`tolerance`), as the angle between two rotations.

A clip of 100 joints and 100,000 frames takes about 4 seconds on one core. Finding a nearest pose
adds about a second for every 100,000 hits.

## Limits of the package
- **A clamped joint can still jump when its source is far outside the limits,** between two poses
  that are about equally near. A hinge from -30 to 30 changes ends as its source passes 180. Its
  angles can also jump while its rotation hardly does, near gimbal lock or where the limits allow
  both ways to spell a pose. So look over the frames that have hits.
- **A joint with a limit on one axis may only turn both other axes over smoothly,** by up to 45
  degrees a frame, since the input can't tell a jump to such a pose from a knee that bends backward.
  So an XYZ shoulder with only x limited, from 0 to 60, is clamped if a clip starts at (40, 100, 100)
  or cuts to it, and stays clamped until it leaves such poses. Give it a limit on a second axis,
  even one as wide as -179 to 179, or lead into the pose from rest over a few frames.
- **Only a range of a full turn counts as no limit,** so very wide limits on a knee's other axes can
  let it bend backward. With x from 0 to 150, and y and z from -170 to 170, a bend of -40 turns the
  knee over, and the hit is on y and z. Narrow those two to the play that the knee really has, or
  take their limits off.

## What's proved
These hold for every call that returns.
- Clamping any number to a range gives a value inside that range. An angle that's in range is left
  alone, and any other goes to the end that it passed.
- `Skeleton` accepts a list of joints if, and only if, their names differ, their rest angles are
  within `max_angle`, every parent is in the list and no joint is its own ancestor.
- `transfer` fails only on a bad name map or frame, and otherwise returns a frame for each frame.
- Every joint of every frame that `transfer` returns is within its limits.
- The report lists every target joint. It names the source that the name map gives the joint, or
  else says that it's at rest, and then the joint has exactly its rest angles in every frame. Its
  unused sources are the source joints that the name map leaves out.
- A mapped joint has a hit in a frame if, and only if, the angles that were worked out from its own
  source pass a limit by more than 0.00001 degrees. The hit holds those angles and just the axes
  that passed. With no hit, the joint has those angles, but for that much clamping. Working them out
  is only tested.
- There are no other hits, none is listed twice, and they're in order of frame and then of joint.
- If two skeletons were built from the same list of joints, and a joint is mapped to itself, its
  angles come back exactly, with no hit, in each frame where they're within its limits. If they pass
  by 0.00001 degrees or less, they're only clamped by that much, and there's still no hit.
- `matching_names` pairs each name that both skeletons have with itself, and nothing else.
- A name that parses as an order prints back the same, and every order's name parses to that order.

## What's only tested
- **The rotation arithmetic,** on random skeletons against forward kinematics with plain matrices.
  A mapped joint turns as its source does, to within the tolerance, unless a hit is reported for
  that joint and frame, and a reported hit did change the rotation.
- **Which angles spell a rotation,** against a model that tries the other spellings. So it's only
  tested that a pose which the joint can reach isn't reported as a hit, and that smooth motion
  within the limits gives smooth curves. NOTES.md gives the rules, with exceptions for a joint that
  has a limit on just one axis.
- **That a clamped joint with two or three limits takes the nearest pose,** on random joints against
  a plain search with matrices, which finds none that's nearer by more than the tolerance. The
  choice among equally near poses, and their whole turns, are only tested too. What's proved of
  that pose is just that it's within the limits.
- **Which pose a clamped joint with one limit ends up in,** beyond its being within that limit. That
  includes how the outer axes share their overshoot near gimbal lock.
- That the same joints give back the same angles when they're listed in another order.
- Which error a bad input gets, and which joint or frame it names.
- A clip of 100 joints and 100,000 frames, by test/long_clip.stet, and one with 200,000 hits, by
  test/clamped_clip.stet.
