# Notes
There are no open questions.

## Rules that must always hold
1. Space that no reading or joined strip has reached, or none since it was forgotten, is reported as unknown, and no surface is made up there.
2. A block that's moved out and brought back keeps exactly the same values. No answer depends on how much memory the map has.
3. Memory never holds more blocks than it was given room for. When it fills, the blocks farthest from the robot leave first.
4. Blocks are made only near a measured surface, and none is made or kept without an observed cube. Open water costs nothing.
5. A cube holds the weighted average of the signed distances that were measured for it, since it was last forgotten.
6. Apart from the known limits below, a ray gives the distance to the nearest known surface along it, and never skips one. That holds for a strip's surface, from any side, and for a flat plate that's scanned from both sides, away from the edges of the scans.
7. A call that's refused changes nothing.
8. A swath observes only the cubes of its readings and of its joined strips, and all of those. Nothing is filled in across a jump, across a wider gap or past the outer beams.
9. Forgetting a ball forgets and counts exactly the observed cubes whose centers are in it. Every other cube keeps its distance and its weight, to the last bit.

## Other rules
### Readings and swaths
- A reading observes the cubes that its beam's center line passes through, within the band, and none behind the sensor. It doesn't observe one that it leaves within a millionth of a cube of its start. The water that it crosses on the way stays unknown.
- A reading's signed distance is measured along the beam, from the cube's center to the echo, and is cut off at the band's depth.
- A swath's strips go in after all of its readings, in order. Two neighbors in its list are joined if all of these hold, and otherwise add no strip:
  - The angle between their beams is at least 0.001 degrees, and at most 1.01 times the across width.
  - Their ranges differ by at most 4 times the gap between the beams, which is the shorter range times that angle in radians.
  - The longer range times the larger width, in radians, is at most 256 cubes.
- A strip is the flat surface through both echoes that's square to the plane of the two beams. It observes a cube if the line of sight to the cube's center passes between the beams, as seen square to their plane, leaves that plane by at most half the along width, and meets the strip within the band's depth of the center. A center that's at the sonar has no line of sight.
- A center on a beam's side of a strip is inside, to within a ten-millionth of a cube, so one that's between two strips is measured by both. The other limits may go either way within rounding.
- A strip gives each of its cubes one measurement, on top of any from the readings. That's the distance along the line of sight from the center to the strip, with the lesser of the two readings' weights.

### Where a ray stops
A cube is *close* if its distance is within 1.4 cubes of zero, and *solid* if it's close or behind a surface. A step between two cubes is *steep* if one distance is over twice the other, and they differ by over 1.75 cubes.
- **The sign changes.** A ray stops where it changes between two observed cubes, from either side.
- **A cube touches a surface.** A ray stops at the center of a cube that's within half a cube of one, if the next cube is unknown or further from it.
- **The distances are flat.** A ray stops at the center of a close cube that's at most half a cube in front, if its distance is within half a cube of each observed neighbor's, and two of those are on opposite sides.
- **The surface is at the start.** A ray looks back by one cube's length, and gives 0 if it went from the water to behind a surface there. So it can report a surface from up to a cube and a half behind it, but not from deeper if it leads away.
- **A band ends with no surface.** A ray has left a band once it has met the unknown, and no solid cube in the next four. If it found no surface there, it stops at the center of the first of these that's ahead of its start:
  - A solid cube where it came in from the unknown. It has to have met a close cube, or made a steep step toward zero. Or else that first cube has five observed neighbors, and the ray was never over 3 cubes behind.
  - A close cube from which it went out into the unknown.
  - A solid cube from which it turned away from zero, by a steep step.

The rules for flat distances and a band's end never make a ray go further. They're for thin plates and grazing strips, but they also stop some other rays:
- At the edge of a scan or a hole, if the ray passes within 1.4 cubes in front of the surface, or 3 behind it. One that came in from behind stops where it came in, which can be the band's depth and a cube early.
- Within 1.4 cubes of a lone echo, along its beam.
- Within about a cube and a half of a surface that the beams met at a slant, if the ray is passing by it or leading away.

### Memory and forgetting
- A block's distance is from its center to the position in the latest ping, swath or move that was accepted, in 256ths of a cube. Of equally distant blocks, any may leave first, or come back first.
- If memory is full, and the block that a reading or a strip needs is the farthest of all, it's updated in the store and no nearer block makes way. `store_updates` counts each reading or strip once for each block that it changes there.
- `forget` doesn't take its point as the robot's position. It moves no block, even into room that it has freed, and adds nothing to the counts of the store's traffic.
- A center that's exactly at a ball's radius is inside, and an infinite radius forgets everything. To allow for rounding, the radius is lengthened by 9 parts in 10^16 of itself and of the point's largest coordinate.
- A ball of 1 m radius takes well under 20 ms, however large the map is, unless the cubes are as small as in the known limits.

### Refusals
- A call names its first flaw, in this order: a swath's widths, even if it's empty; the position or point; a direction; and a range or radius. A ping's readings are checked in order, each for its direction, its range and then its echo's reach. Only a reading's flaw names a reading.
- `sample` and `residence` never fail. They give none for a point that's far out of reach, or has a NaN.

### Known limits
The owner has accepted these. README.md says how early or late a ray can be at a thin plate or a pole.
- About 1 ray in 10 million goes through a thin plate that swaths have covered from both sides. The cubes there look like the rim of a forgotten hole, or the inside of a thick wall, where a ray mustn't stop. It's more common in three cases:
  - The ray starts inside the plate's band: up to 1 in 7,000 where the beams met the plate at under 20 degrees, and 1 in 300,000 above 30.
  - The `band` isn't 4, and the beams met the plate at under 30 degrees: up to 1 in 2,500 with a `band` of 2, and 1 in 25,000 with 8.
  - Pings left gaps: with beams 8 cm apart, 1 in 3,000 that one side alone would have stopped.
- A ray doesn't always stop at a cube that's behind a surface, unless it came there from observed water. So a level ray 18 cm under a deck that was scanned from above reports the wall beyond it. That can also let a ray through these measured surfaces:
  - The far edge of one that was only scanned at a grazing angle: at most 1 cube of it at 20 degrees, and 3 at 4 degrees, or more with a deeper band.
  - One that a slanting ray starts within about 0.4 of a cube of, if both its start and the point a cube's length back are in cubes whose centers are behind the surface.
- With a `band` below 4, a strip's band can pass between the cubes' centers. Where the beams meet a flat surface at 16 degrees, a quarter of the rays miss it with a `band` of 1, 3% with 2, and 1 in 10,000 with 3.
- Where the back of one band meets the front of another, the sign changes. So a ray between two plates that are 45 cm apart can stop in the water between them.
- A shallow ray can be far off along its length. Over a level seabed, it was up to 58 cm off at 5 degrees, and 1.4 m at 2 degrees, which is a cube in height.
- A low step between two joined beams becomes a ramp. A strip knows nothing of the slope along the track, so on such a slope it's too high at one edge and too low at the other.
- An average is rounded to 1/32,767 of the band's depth after each measurement. So readings of weight 1 never move a cube at its full weight unless they differ from it by `band` x `max_weight` / 65,534 cubes. That's 3 mm by default, 4 cm with a `band` of 64, and 10 cm or more with a `max_weight` of 65,535.
- A stray echo from tens of kilometers off slows rays that have no `max_range`, even once it's forgotten. With two of them and room for 1,000 blocks, a ray took over 1 ms.
- Forgetting is slower with cubes of about 1 cm or less. A ball of 1 m radius takes about 60 ms with 2 mm cubes, and 20 to 30 ms with 1.1 cm cubes and a `band` of 100.
