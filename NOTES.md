# Notes

## Open questions
- **Is open water "unobserved"?** The spec spends no memory on it, so the map can't tell water that a beam crossed from water that nobody looked at. Both are reported as unknown, and a ray never answers "clear".
- **Is a surface in the store still "known"?** Here it is. Queries read the store too, since a ray that passed through a stored hull could steer the robot into it.
- **What if memory is full, and the block that a reading needs is the farthest of all?** Here it counts as the first to leave, so it's updated in the store and no nearer block makes way.

## Rules that must always hold
1. Space that no reading has reached is reported as unknown, and no surface is made up there.
2. A block that's moved out and brought back keeps exactly the same values. No answer depends on how much memory the map has.
3. Memory never holds more blocks than it was given room for. When it fills, the blocks farthest from the robot leave first.
4. Blocks are made only near a measured surface. Open water costs nothing.
5. A cube holds the weighted average of the signed distances that were measured for it.
6. A ray gives the distance to the nearest known surface along it, and never skips one.
7. A ping that's refused changes nothing.
