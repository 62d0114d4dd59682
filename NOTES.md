# Notes

## Open questions
- **Is open water "unobserved"?** The spec spends no memory on it, so the map can't tell water that a beam crossed from water that nobody looked at. Both are reported as unknown, and a ray never answers "clear".
- **Is a surface in the store still "known"?** Here it is. Queries read the store too, since a ray that passed through a stored hull could steer the robot into it.
- **What if memory is full, and the block that a reading needs is the farthest of all?** Here it counts as the first to leave, so it's updated in the store and no nearer block makes way.
- **Should a ray stop at a cube that's behind a surface, if it didn't come there from observed water?** Here it doesn't, so a level ray 10 cm under a deck that was scanned from above reports the wall beyond it. Stopping would be safer for steering, but would make up a surface around the back of everything. It also lets a ray through these measured surfaces:
  - The far edge of one that was only scanned at a grazing angle: up to 1 cube of it at 20 degrees, and 3 at 4 degrees, or more with a deeper band.
  - One that a slanting ray starts within about 0.4 of a cube of, if both its start and the point a cube's length back are in cubes whose centers are behind the surface.
- **Should a ray stop at every cube that has an echo in it?** Here the cube's center has to be within half a cube of the echo, along the beam. So about 1 in 75 rays that are aimed across a lone echo miss it. Allowing 0.87 of a cube would stop skimming rays sooner.
- **Is it a surface where the back of one band meets the front of another?** Here it is, since the sign changes. So a ray between two plates that are 45 cm apart can stop in the water between them. Ignoring so large a jump could lose the side of a step.
- **Is 16 bits enough for an average?** Here small changes are rounded away, however often they're measured. A cube at its full weight never follows a shift of 3 mm by default, 4 cm with a `band` of 64, or 10 cm with a `max_weight` of 65,535. More bits would take more memory, and the other choice is to refuse such settings.
- **Should a beam erase what it passes through?** Here it doesn't, so one echo of a fish stops rays for good, even after thousands of beams have gone through it. Erasing would mean walking each beam's whole length.

## Rules that must always hold
1. Space that no reading has reached is reported as unknown, and no surface is made up there.
2. A block that's moved out and brought back keeps exactly the same values. No answer depends on how much memory the map has.
3. Memory never holds more blocks than it was given room for. When it fills, the blocks farthest from the robot leave first.
4. Blocks are made only near a measured surface. Open water costs nothing.
5. A cube holds the weighted average of the signed distances that were measured for it.
6. A ray gives the distance to the nearest known surface along it, and never skips one.
7. A ping that's refused changes nothing.

## Other rules
- A reading observes the cubes that its beam's center line passes through, within the band. That includes those just behind the surface, and none behind the sensor. Beams have no width, so those more than a cube apart leave unknown gaps.
- A signed distance is measured along the beam, from the cube's center to the echo, and is cut off at the band's depth.
- A beam doesn't erase what it passes through on its way to the band. The echo of a fish stays until other readings end near it.
- An average is rounded to 1/32,767 of the band's depth after each reading. So a reading of weight 1 doesn't move a cube of weight 1,000 if they differ by less than 1.5% of that depth (3 mm by default), and a larger `max_weight` widens that in proportion.
- A ray stops where the sign changes between two observed cubes, from either side. It also stops at the center of a cube that's within half a cube of a surface, if the next cube is unknown or further from it. So a ray that skims a surface, or starts in its cube, can stop there.
- A ray looks back by one cube's length, and gives 0 if it went from the water to behind a surface there. So one that starts up to a cube and a half behind a surface can still report it.
- A ray that starts deeper behind a surface, and leads away from it, doesn't report that surface. `sample` gives a negative distance there, within the band.
- `sample` and `residence` never fail. A point that's far out of reach, or has a NaN, is unknown.
- A block's distance is from its center to the position in the latest call that changed the map, in 256ths of a cube. Of equally distant blocks in memory, any may leave first, and of those in the store, any may come back first.
