# Notes

## Rules that must always hold
1. Space that no reading or joined strip has reached, or none since it was forgotten, is reported as unknown, and no surface is made up there.
2. A block that's moved out and brought back keeps exactly the same values. No answer depends on how much memory the map has.
3. Memory never holds more blocks than it was given room for. When it fills, the blocks farthest from the robot leave first.
4. Blocks are made only near a measured surface, and none is made or kept without an observed cube. Open water costs nothing.
5. A cube holds the weighted average of the signed distances that were measured for it, since it was last forgotten.
6. A ray gives the distance to the nearest known surface along it, and skips one only as the known limits below allow. Within those limits, it finds a strip's surface as surely as any other, from any side, and scanning a flat plate's other side doesn't let it through, away from the edges of the scans.
7. A call that's refused changes nothing.
8. A swath observes only the cubes of its readings and of its joined strips, and all of those. Nothing is filled in across a jump, across a wider gap or past the outer beams.
9. Forgetting a ball forgets and counts exactly the observed cubes whose centers are in it. Every other cube keeps its distance and its weight, to the last bit.

## Other rules
- Open water isn't recorded, so water that a beam crossed is unknown, like water that nobody looked at. A ray never answers "clear".
- A surface in the store is still known. Queries read the store too.
- If memory is full, and the block that a reading or a strip needs is the farthest of all, it's updated in the store and no nearer block makes way.
- A reading observes the cubes that its beam's center line passes through, within the band. That includes those just behind the surface, and none behind the sensor. A beam only touches a cube that it leaves within a millionth of a cube of its start, and doesn't observe it. In a ping, beams have no width, so those more than a cube apart leave unknown gaps.
- A reading's signed distance is measured along the beam, from the cube's center to the echo, and is cut off at the band's depth.
- A ray stops where the sign changes between two observed cubes, from either side. It also stops at the center of a cube that's within half a cube of a surface, if the next cube is unknown or further from it. So a ray that skims a surface, or starts in its cube, can stop there.
- A ray looks back by one cube's length, and gives 0 if it went from the water to behind a surface there. So one that starts up to a cube and a half behind a surface can still report it.
- A ray that starts deeper behind a surface, and leads away from it, doesn't report that surface. `sample` gives a negative distance there, within the band.
- `sample` and `residence` never fail. A point that's far out of reach, or has a NaN, is unknown.
- A block's distance is from its center to the position in the latest ping, swath or move that was accepted, in 256ths of a cube. Of equally distant blocks in memory, any may leave first, and of those in the store, any may come back first.

### Rays where the sign doesn't change
A thin plate's two bands can cancel out, and a grazing strip's may be only two cubes thick. So a ray also stops at the center of an observed cube in these two ways, which never make it go further. A cube is *close* if its distance is within 1.4 cubes of zero.
- **The distances are flat.** The cube is close, and at most half a cube in front. Its distance is within half a cube of each observed neighbor's, and two of those are on opposite sides.
- **The ray would leave a band without the surface that it came close to.** It has left once it has met the unknown, and isn't close to a surface or behind one in the next four cubes. It then stops at the first of these that's ahead of its start:
  - Where it came out of the unknown, at a cube that's close or behind a surface. It has to have met a close cube, or made a steep step toward zero. Or else that first cube has five observed neighbors, and the ray was never over 3 cubes behind.
  - Where it went from a close cube into the unknown, or made a steep step away from zero, from a cube that's close or behind. A step is *steep* if one distance is over twice the other, and they differ by over 1.75 cubes.

Those also stop some rays at things that were scanned from one side:
- At the edge of a scan or a hole, if the ray passes within 1.4 cubes in front of the surface, or 3 behind it. One that came in from behind stops where it came in, which can be the band's depth and a cube early.
- Within 1.4 cubes of a lone echo, along its beam.
- Within about a cube and a half of a surface that the beams met at a slant, if the ray is passing by it or leading away.

### Swaths
- A swath is refused for its width, naming no reading, unless both widths are above 0 and at most 10 degrees. That's checked first, even if it's empty. Then it's refused for whatever a ping is.
- It records every reading as a ping does, and then a strip for each joined pair of neighbors in its list, in order. A pair that isn't joined adds nothing, and is no error.
- Two readings are joined if all of these hold:
  - The angle between their beams is at least 0.001 degrees, and at most 1.01 times the across width.
  - Their ranges differ by at most 4 times the gap between the beams, which is the shorter range times that angle in radians.
  - The longer range times the larger width, in radians, is at most 256 cubes.
- A strip is the flat surface through both echoes that's square to the plane of the two beams. It observes a cube if the line of sight to the cube's center passes between the beams, as seen square to their plane, leaves that plane by at most half the along width, and meets the strip within the band's depth of the center.
- A center on a beam's side of a strip is inside, to within a ten-millionth of a cube, so one that's between two strips is measured by both. The other limits may go either way within rounding.
- A center that's at the sonar itself has no line of sight, so no strip observes it.
- A strip gives each of its cubes one measurement, which is the distance along that line of sight from the center to the strip, positive in front. It has the lesser of the two readings' weights. So a cube that's also on a beam's center line is measured by both the reading and the strip.
- `store_updates` counts a strip once for each block that it changes in the store.

### Forgetting
- `forget` is refused as a move is, naming no reading: first for a point that's out of reach or has a NaN, and then for a radius that isn't a positive number. An infinite radius forgets everything.
- A center that's exactly at the radius is inside. To allow for rounding, the radius is lengthened by 9 parts in 10^16 of itself and of the point's largest coordinate. That's about a billionth of a cube at the edge of the map.
- To samples, exports and rays, a forgotten cube is like one that was never observed. If it's observed again, its average and its weight start afresh.
- The point isn't the robot's position. No block moves between memory and the store, even into room that the call has freed, and the counts of the store's traffic stay as they are.
- A block that loses its last observed cube is gone, from memory or the store, so `residence` gives none for it and `usage` doesn't count it.
- A ball of 1 m radius takes well under 20 ms, however large the map is, unless the cubes are as small as in the known limits.

### Known limits
The owner has settled that these stay as they are.
- A ray doesn't always stop at a cube that's behind a surface, unless it came there from observed water. So a level ray 18 cm under a deck that was scanned from above reports the wall beyond it. That can also let a ray through these measured surfaces:
  - The far edge of one that was only scanned at a grazing angle: at most 1 cube of it at 20 degrees, and 3 at 4 degrees, or more with a deeper band.
  - One that a slanting ray starts within about 0.4 of a cube of, if both its start and the point a cube's length back are in cubes whose centers are behind the surface.
- About 1 ray in 10 million goes through a thin plate that swaths have covered from both sides. The cubes there look like the rim of a forgotten hole, or the inside of a thick wall, where a ray mustn't stop. It's more common in three cases:
  - The ray starts inside the plate's band: up to 1 in 7,000 where the beams met the plate at under 20 degrees, and 1 in 300,000 above 30.
  - The `band` isn't 4, and the beams met the plate at under 30 degrees: up to 1 in 2,500 with a `band` of 2, and 1 in 25,000 with 8.
  - Pings left gaps: with beams 8 cm apart, 1 in 3,000 that one side alone would have stopped.
- Where the back of one band meets the front of another, the sign changes, and that counts as a surface. So a ray between two plates that are 45 cm apart can stop in the water between them.
- A shallow ray can be far off along its length. Over a level seabed, it was up to 58 cm off at 5 degrees, and 1.4 m at 2 degrees, which is a cube in height.
- A stray echo from tens of kilometers off slows rays that have no `max_range`, even once it's forgotten. With two of them and room for 1,000 blocks, a ray took over 1 ms.
- Forgetting is slower with cubes of about 1 cm or less. A ball of 1 m radius takes about 60 ms with 2 mm cubes, and 20 to 30 ms with 1.1 cm cubes and a `band` of 100.
- An average is rounded to 1/32,767 of the band's depth after each measurement, so small changes are lost, however often they're measured. A cube at its full weight never follows a shift of 3 mm by default, 4 cm with a `band` of 64, or 10 cm with a `max_weight` of 65,535.
- A beam doesn't erase what it passes through on its way to the band. So one echo of a fish stops rays until it's forgotten or other readings end near it, even after thousands of beams have gone through it.
- A low step between two joined beams becomes a ramp, and a strip knows nothing of the slope along the track.
- A strip's band is measured along the line of sight, so with a `band` below 4 it can pass between the cubes' centers and leave holes. Where the beams meet a flat surface at 16 degrees, a quarter of the rays miss it with a `band` of 1, 3% with 2, and 1 in 10,000 with 3.
