# Notes

## Open questions
- **Is open water "unobserved"?** The spec spends no memory on it, so the map can't tell water that a beam crossed from water that nobody looked at. Both are reported as unknown, and a ray never answers "clear".
- **Is a surface in the store still "known"?** Here it is. Queries read the store too, since a ray that passed through a stored hull could steer the robot into it.
- **What if memory is full, and the block that a reading needs is the farthest of all?** Here it counts as the first to leave, so it's updated in the store and no nearer block makes way.

## Rules that must always hold
1. Space that no reading has reached is reported as unknown, and no surface is made up there.
2. A block that's moved out and brought back keeps exactly the same values. No answer depends on how much memory the map has.
3. Memory never holds more blocks than it was given room for. When it fills, the blocks farthest from the robot leave first.
4. Blocks are made only near a measured surface. Open water costs nothing.
5. A cube holds the weighted average of the signed distances that were measured for it.
6. A ray gives the distance to the nearest known surface along it, and never skips one.
7. A ping that's refused changes nothing.

## Other rules
- A reading observes the cubes that its beam's center line passes through, within the band. That includes those just behind the surface, and none behind the sensor. Beams have no width, so those more than a cube apart leave unknown gaps.
- A signed distance is measured along the beam, from the cube's center to the echo, and is cut off at the band's depth.
- A beam doesn't erase what it passes through on its way to the band. The echo of a fish stays until other readings end near it.
- An average is rounded to 1/32,767 of the band's depth after each reading. So a reading of weight 1 doesn't move a cube of weight 1,000 if they differ by less than 1.5% of that depth (3 mm by default), and a larger `max_weight` widens that in proportion.
- A ray stops where the sign changes between two observed cubes, from either side. It also stops at the center of a cube that's within half a cube of a surface, if the next cube is unknown or further from it. So a ray that skims a surface, or starts in its cube, can stop there.
- A ray looks back by one cube's length, and gives 0 if it went from the water to behind a surface there. So one that starts up to a cube and a half behind a surface can still report it.
- A ray that starts deeper behind a surface, and leads away from it, doesn't report that surface. `sample` gives a negative distance there, within the band.
- `sample` and `residence` never fail. A point that's far out of reach, or has a NaN, is unknown.
- A block's distance is from its center to the position in the latest call that changed the map, in 256ths of a cube. Of equally distant blocks in memory, any may leave first, and of those in the store, any may come back first.
