# Reviews

## 2027-01-07, at 6419f3b
I called both transfers from a separate program, and compared them with a model of my own.
- 36,000 random pairs of rigs, with stances, pins, shuffled joints and many angles at or beside
  gimbal lock. Joints followed their sources, no nearer pose turned up for a sample of the clamped
  ones, and rounding to 0 to 6 places matched exact decimals and left the hits alone.
- 150,000 held poses, and over 30,000 short clips full of ties between spellings and nearest poses.
- Chains, stars and loops of 200,000 joints, and one source driving that many (under 3 seconds
  each), empty skeletons, negative zeros, and README.md's three examples.

Below, joints are XYZ, rest at 0 and have no limits unless it says so. Angles are (x, y, z), and
both transfers give the same answer.

### Bug: like joints aren't copied if the same rest rotation is written another way
- **Input.** Both skeletons are hips and its child arm, mapped by name. The source's hips rest at
  (0, 180, 0), and the target's at (0, -180, 0). The target's arm has x from 0 to 60. The one frame
  is hips (0, 180, 0), arm (30, 150, 150).
- **Right answer.** The arm gets (30, 150, 150), with no hit, as it does when both hips are written
  as 180. NOTES.md says that if two joints have the same order and rest rotation, from their parents
  and from the world, angles within the limits are copied exactly. These two arms do.
- **What it did.** The arm gets (0, 30, -30), which is 150 degrees from the pose that was asked for,
  with a hit on x that wants (-150, 30, -30).
- With no limits the rotation is right, but the numbers change with no warning: (10, 20, 370) comes
  back as about (10, 20, 10), and (10, 120, 170) as about (-170, 60, -10). The copy is also lost
  under hips at x of -90 and 270, and on a joint whose own rest is z of 180 and -180. The plain
  transfer loses it too under two parents at x of 10 and 20, against one at 30.

### For the owner to decide
These keep to NOTES.md, but could hurt a user. The first four are on joints with just one limit.
1. **A twisted elbow bends backward.** With x from 0 to 150, (-40, 0, 100) gives (140, -180, -80),
   the same backward bend, with no hit. And (-20, 0, 88) then (-20, 0, 90) give (0, 0, 88) then
   (150, -180, -90). So 2 degrees of twist snap it from straight to 30 degrees backward, which is
   more than its source asked for. README.md offers a single limit as a cure for backward knees.
2. **A knee that's limited on its middle axis swings sideways as its source passes 90.** From an XZY
   source to a target with y from 0 to 60, (0, 90, 1) then (0, 91, 1) give (-90, 60, 90) then about
   (45, 60, -45). That's a jump of 55 degrees for a step of 1. With y up to 80 it's still 18, though
   README.md only warns of jumps far outside the limits. Both frames have hits.
3. **Smooth motion within a middle limit is clamped.** Take a YXZ joint that isn't copied, with x
   from -80 to 80. Raise x to 60, and then y and z together, by 3 degrees a frame. From (60, 93, 93)
   on it has hits, and that frame gives (80, -87, -87), which is 40 degrees off. README.md's advice
   to lead into the pose from rest doesn't help here.
4. **Resting in gimbal lock, a limit stops nothing.** With rest (0, 90, 0) and x from 0 to 150,
   (-40, 90, 0) gives (0, 90, -40) with no hit. Only NOTES.md warns of it.
5. **Wide limits let a knee bend backward,** as README.md says. With x from 0 to 150, and y and z
   from -170 to 170, (-40, 0, 0) gives about (139, -170, 170). It has a hit.
6. **A limit that's off by floating-point error costs a whole unit when rounding.** With x from 0 to
   29.999999999999996, as a conversion from radians can give, 30 comes out as 29 to 0 places, and as
   29.99 to 2, with no hit.
7. **An angle can be left unrounded with no warning,** which is the open question in NOTES.md. To 0
   places, 0.3 stays 0.3 in a range of 0.2 to 0.4, and would go to a robot that takes whole degrees.
8. **A pinned joint's angles can jump by a whole turn.** With a knee limited to x from 0 to 50 and a
   pinned foot at 370, knee angles of 60 then 40 give the foot 20 then 370 (lined up only). The last
   ticket accepted this.
