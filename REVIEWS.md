# Reviews

## 2027-01-09, after `forget` was added
Settings are the defaults and weights are 1, unless a case says otherwise.

### Bugs
**1. A ray goes through the middle of a joined strip, with the default `band` of 4.**
- Input: fuse a swath from (0, 0, 5.3), with widths of 1°, and echoes on a level deck at (0, 19, 0.02), (0, 20, 0.02) and (0, 21, 0.02). The beams meet it at about 15°, and both pairs are joined. Cast a ray down from (0.025, 20.075, 3).
- Right answer: a surface at about 2.98. NOTES.md's rule 6 says that a ray finds a strip's surface from any side, and both it and README.md allow such holes only with a `band` below 4. The spot is over 90 cm from either end of the swath, so it isn't the far edge of a scan.
- What it did: `:unknown`, and the same from below. Rays 5 cm to each side give 2.98. Fusing the swath 100 times doesn't close the hole. With a floor mapped at z = -5, the ray gives 8, straight through the deck.
- How often: on single swaths over planes, 181 rays in a million missed where the beams met the plane at 15°, 24 at 16°, and none at 18° or more. Surveys of 30 overlapping swaths, up to 150° wide, had no miss.

**2. The radius that README.md gives for removing a fish leaves part of one that a swath saw.** `forget` does what it's asked here, and it's the advice that fails.
- Input: fuse a swath from (0, 0, 20), with widths of 1° across and 3° along, and echoes on a 20 cm fish at (0, -0.1, 2) and (0, 0.1, 2). Forget 0.36 around (0, 0, 2), which is larger than the fish by more than the 25 cm that's advised. Cast a ray down from (0.425, 0.025, 5).
- Right answer: `:unknown`, since the operator did what "Removing a fish" says.
- What it did: a surface at 3, in open water. With 1° beams from 100 m, a 1 m object was still there out to 1.6 m from its center.

### For the owner to decide
- **A ball that's just clear of a real surface can still open a hole in it.** Fuse a swath of 1° from (0, 0, 20) to (0, ±0.15, 0.01), and forget 0.3 around (0.025, 0.025, 0.32), which stops 1 cm above the seabed. A ray down from (0.025, 0.025, 3) gave 2.99, and now gives unknown. I saw holes with up to 2 cm of clearance. README.md only warns of surfaces that are in the ball.
- **A 1 m ball can take over 20 ms with small cubes.** It took about 60 ms with 2 mm cubes. With a `band` of 100 it took 18 ms at 1.25 cm and 28 ms at 1.1 cm (weights of 20), where NOTES.md only excepts 1 cm or less.
- **These settled limits could still hurt a robot that steers by rays.** A level ray 10 cm under a scanned deck reported the wall beyond. About 1 in 100 rays across a lone echo missed it. A ray between plates 45 cm apart stopped in the water. With a `max_weight` of 65,535, a million readings didn't move a surface by 10 cm. With a `band` of 3, 7% of rays missed a strip that was scanned at 15°.

### Tried, with nothing found
- 100,000 generated dives of 80 calls, mixing pings, swaths, balls and both moves, with room for 1 to 200 blocks, out to the edge of reach. Cubes, counts and 160 million rays matched the plain version. After every call, `usage` and `residence` agreed with the cubes, no block was empty, and the farthest had left first.
- 6,000 balls on a half-cube grid, so with many ties, against whole-number geometry, at six cube sizes and out to the edge of reach.
- 8,000 swaths with balls of up to 50 m forgotten along the way. It didn't slow down, and peaked at 80 MB.
- README.md's three examples from an importing program, proving one of them, the demo and the four benchmarks.
