# Reviews

## 2027-01-07, at 6419f3b
I called both transfers from a separate program, and compared them with a model of my own.
- 36,000 random pairs of rigs, with stances, pins, shuffled joints and many angles at or beside
  gimbal lock. Joints followed their sources, no nearer pose turned up for a sample of the clamped
  ones, and rounding to 0 to 6 places matched exact decimals and left the hits alone.
- 150,000 held poses, and over 30,000 short clips full of ties between spellings and nearest poses.
- Chains, stars and loops of 200,000 joints, and one source driving that many (under 3 seconds
  each), empty skeletons, negative zeros, and README.md's three examples.

Below, joints are XYZ, rest at 0 and have no limits unless it says so. Angles are (x, y, z), and
both transfers give the same answer.

### Bug: like joints aren't copied if the same rest rotation is written another way
- **Input.** Both skeletons are hips and its child arm, mapped by name. The source's hips rest at
  (0, 180, 0), and the target's at (0, -180, 0). The target's arm has x from 0 to 60. The one frame
  is hips (0, 180, 0), arm (30, 150, 150).
- **Right answer.** The arm gets (30, 150, 150), with no hit, as it does when both hips are written
  as 180. NOTES.md says that if two joints have the same order and rest rotation, from their parents
  and from the world, angles within the limits are copied exactly. These two arms do.
- **What it did.** The arm gets (0, 30, -30), which is 150 degrees from the pose that was asked for,
  with a hit on x that wants (-150, 30, -30).
- With no limits the rotation is right, but the numbers change with no warning: (10, 20, 370) comes
  back as about (10, 20, 10), and (10, 120, 170) as about (-170, 60, -10). The copy is also lost
  under hips at x of -90 and 270, and on a joint whose own rest is z of 180 and -180. The plain
  transfer loses it too under two parents at x of 10 and 20, against one at 30.

### For the owner to decide
These keep to NOTES.md, but could hurt a user. The first four are on joints with just one limit.
1. **A twisted elbow bends backward.** With x from 0 to 150, (-40, 0, 100) gives (140, -180, -80),
   the same backward bend, with no hit. And (-20, 0, 88) then (-20, 0, 90) give (0, 0, 88) then
   (150, -180, -90). So 2 degrees of twist snap it from straight to 30 degrees backward, which is
   more than its source asked for. README.md offers a single limit as a cure for backward knees.
2. **A knee that's limited on its middle axis swings sideways as its source passes 90.** From an XZY
   source to a target with y from 0 to 60, (0, 90, 1) then (0, 91, 1) give (-90, 60, 90) then about
   (45, 60, -45). That's a jump of 55 degrees for a step of 1. With y up to 80 it's still 18, though
   README.md only warns of jumps far outside the limits. Both frames have hits.
3. **Smooth motion within a middle limit is clamped.** Take a YXZ joint that isn't copied, with x
   from -80 to 80. Raise x to 60, and then y and z together, by 3 degrees a frame. From (60, 93, 93)
   on it has hits, and that frame gives (80, -87, -87), which is 40 degrees off. README.md's advice
   to lead into the pose from rest doesn't help here.
4. **Resting in gimbal lock, a limit stops nothing.** With rest (0, 90, 0) and x from 0 to 150,
   (-40, 90, 0) gives (0, 90, -40) with no hit. Only NOTES.md warns of it.
5. **Wide limits let a knee bend backward,** as README.md says. With x from 0 to 150, and y and z
   from -170 to 170, (-40, 0, 0) gives about (139, -170, 170). It has a hit.
6. **A limit that's off by floating-point error costs a whole unit when rounding.** With x from 0 to
   29.999999999999996, as a conversion from radians can give, 30 comes out as 29 to 0 places, and as
   29.99 to 2, with no hit.
7. **An angle can be left unrounded with no warning,** which is the open question in NOTES.md. To 0
   places, 0.3 stays 0.3 in a range of 0.2 to 0.4, and would go to a robot that takes whole degrees.
8. **A pinned joint's angles can jump by a whole turn.** With a knee limited to x from 0 to 50 and a
   pinned foot at 370, knee angles of 60 then 40 give the foot 20 then 370 (lined up only). The last
   ticket accepted this.

## 2027-01-07, a second review, at f8cb7e6
The last review mostly tried single poses and short clips, so I looked at how angles move over time.
I called the package from a separate program, and checked it with quaternions of my own.
- 42,000 smooth clips on one joint, copied and converted, that stay within the limits or leave them.
  I looked for jumps, lost whole turns and needless hits. 28,000 more small steps near gimbal lock.
- 12,000 joints with odd ranges (off centre, a millionth of a degree wide, nearly or over a full
  turn). Rotations were right, and a search found no nearer pose for 5,700 of the clamped ones.
- 44,000 pairs of rigs whose rests differ only by negative zeros, a skeleton built as a constant,
  odd names, and 2,000,000 repeats in a name map, stance and pins. None showed a fault.
- README.md's timings, which about hold. A clip that's all in gimbal lock takes under twice as long.

The last review's bug is still there. Its defaults hold below, and both transfers give each answer.

### Bug 1: a copied joint's angles spike in gimbal lock, and can gain a whole turn
- **Input.** Both skeletons are one joint, and the target's has x from -30 to 30 and y from 0 to
  150. The frames are (0, 89, 0), (180, 90, 180) and (180, 89, 180). That's a plain bend about y of
  89, 90 and 91 degrees, as an exporter that keeps the middle angle within 90 might write it.
- **Right answer.** (0, 89, 0), (0, 90, 0) and (0, 91, 0). The second frame has to be respelled to
  fit, and NOTES.md says that among spellings that suit the limits equally, the nearest to the frame
  before is used. A ZYX source with the same frames gets this answer. So does this source, to within
  0.001, if its second frame has 89.999 for 90.
- **What it did.** (0, 89, 0), (30, 90, 330) and (0, 91, 360), with no hit. Each rotation is right,
  but x leaps to its limit for a frame, and z makes a whole turn. It stays at 360 until a frame is
  copied as written, and then spins back. A robot, or a player that blends angles, makes both spins.
- With z from -30 to 30 as well, the second frame is (30, 90, -30), between two with x and z at 0.

### Bug 2: near gimbal lock, a clamped joint's free axis goes the long way around
- **Input.** The source is one XZY joint, and the target's has x from 0 to 60. The frames are
  (209, 85, 0) and (211, 85, 0). Both are far outside the limit, and have hits.
- **Right answer.** About (60, 85, 132.4) and then (0, 85, 227.6). NOTES.md says that an axis with
  room for whole turns takes those that bring it nearest to the frame before.
- **What it did.** The second frame is (0, 85, -132.4), so z moves by 265 degrees and not 95. The
  two poses are 36 degrees apart, but halfway between their angles the joint is 162 from the first.

### For the owner to decide
These keep to NOTES.md, but could hurt a user. None is in the last review's list.
1. **Passing a wide limit unwinds the joint in one frame, with no hit,** even between identical
   skeletons. With x from -270 to 270, as on a robot's wrist, 270 then 271 give 270 then -89. With
   every axis from -120 to 120, (100, 120, 100) then (100, 121, 100) end at (-80, 59, -80). The
   rotation is right, but the report is empty, and README.md says to look over the frames with hits.
2. **Smooth motion within wide limits can jump too.** From a ZYX source to a target with x from -270
   to 270, and y and z from -30 to 30, lower x from 200 by a degree a frame. It starts at -160, and
   goes from -270 to 89 as the source passes 90, with no hit. README.md only excepts joints with one
   limit when it says that such motion gives smooth curves.
3. **A range that's nearly a full turn lets a knee bend backward with no hit.** With x from 0 to
   150, and z from 0 to 359.9, (-40, 0, 0) gives (140, -180, 180). With z from 0 to 360, it's
   clamped and reported. A z of 152.3 to 512.3 bends backward too, as those F64s are a hair under
   360 apart. README.md warns of very wide limits, but its example has a hit.
4. **A clip that's sent in pieces, or live a frame at a time, gets other answers.** Each call starts
   from rest, and can't be given the frame before. From a ZYX source, x of 170 then 190 gives 190 in
   one call and -170 in two. A shoulder with x from 0 to 60 that's led to (40, 100, 100), as
   README.md advises, gets there in one call. In a call of its own, that frame is 64 degrees off,
   with a hit.
