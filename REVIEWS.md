# Reviews
Bugs 1 to 4 below have since been mended, and their inputs are in tests/plates.tests and tests/forgetting.tests. NOTES.md says which limits remain.

## 2027-01-09, after `forget` was added
Settings are the defaults and weights are 1, unless a case says otherwise.

### Bugs
**1. A ray goes through the middle of a joined strip, with the default `band` of 4.**
- Input: fuse a swath from (0, 0, 5.3), with widths of 1°, and echoes on a level deck at (0, 19, 0.02), (0, 20, 0.02) and (0, 21, 0.02). The beams meet it at about 15°, and both pairs are joined. Cast a ray down from (0.025, 20.075, 3).
- Right answer: a surface at about 2.98. NOTES.md's rule 6 says that a ray finds a strip's surface from any side, and both it and README.md allow such holes only with a `band` below 4. The spot is over 90 cm from either end of the swath, so it isn't the far edge of a scan.
- What it did: `:unknown`, and the same from below. Rays 5 cm to each side give 2.98. Fusing the swath 100 times doesn't close the hole. With a floor mapped at z = -5, the ray gives 8, straight through the deck.
- How often: on single swaths over planes, 181 rays in a million missed where the beams met the plane at 15°, 24 at 16°, and none at 18° or more. Surveys of 30 overlapping swaths, up to 150° wide, had no miss.

**2. The radius that README.md gives for removing a fish leaves part of one that a swath saw.** `forget` does what it's asked here, and it's the advice that fails.
- Input: fuse a swath from (0, 0, 20), with widths of 1° across and 3° along, and echoes on a 20 cm fish at (0, -0.1, 2) and (0, 0.1, 2). Forget 0.36 around (0, 0, 2), which is larger than the fish by more than the 25 cm that's advised. Cast a ray down from (0.425, 0.025, 5).
- Right answer: `:unknown`, since the operator did what "Removing a fish" says.
- What it did: a surface at 3, in open water. With 1° beams from 100 m, a 1 m object was still there out to 1.6 m from its center.

### For the owner to decide
- **A ball that's just clear of a real surface can still open a hole in it.** Fuse a swath of 1° from (0, 0, 20) to (0, ±0.15, 0.01), and forget 0.3 around (0.025, 0.025, 0.32), which stops 1 cm above the seabed. A ray down from (0.025, 0.025, 3) gave 2.99, and now gives unknown. I saw holes with up to 2 cm of clearance. README.md only warns of surfaces that are in the ball.
- **A 1 m ball can take over 20 ms with small cubes.** It took about 60 ms with 2 mm cubes. With a `band` of 100 it took 18 ms at 1.25 cm and 28 ms at 1.1 cm (weights of 20), where NOTES.md only excepts 1 cm or less.
- **These settled limits could still hurt a robot that steers by rays.** A level ray 10 cm under a scanned deck reported the wall beyond. About 1 in 100 rays across a lone echo missed it. A ray between plates 45 cm apart stopped in the water. With a `max_weight` of 65,535, a million readings didn't move a surface by 10 cm. With a `band` of 3, 7% of rays missed a strip that was scanned at 15°.

### Tried, with nothing found
- 100,000 generated dives of 80 calls, mixing pings, swaths, balls and both moves, with room for 1 to 200 blocks, out to the edge of reach. Cubes, counts and 160 million rays matched the plain version. After every call, `usage` and `residence` agreed with the cubes, no block was empty, and the farthest had left first.
- 6,000 balls on a half-cube grid, so with many ties, against whole-number geometry, at six cube sizes and out to the edge of reach.
- 8,000 swaths with balls of up to 50 m forgotten along the way. It didn't slow down, and peaked at 80 MB.
- README.md's three examples from an importing program, proving one of them, the demo and the four benchmarks.

## 2027-01-09, a second look at the same code
This one compared rays with true shapes that were scanned from several sides, which the first didn't. Settings are the defaults, weights are 1 and widths are 1°, unless a case says otherwise. The two bugs above are still open.

### Bugs
**3. Scanning the other side of a thin plate can erase it, so that rays go straight through.** A hull plate or a bulkhead is this thin.
- Input: the plate is 4 cm thick. Fuse a swath from (0, 0, 20) with echoes on its top, at (0, 17.7, 0.02), (0, 18, 0.02) and (0, 18.3, 0.02). Fuse another from (0, 0, -20) with echoes on its underside, at the same places but with z = -0.02. The beams meet it at about 48°. Cast a ray down from (0.025, 18.125, 3).
- Right answer: a surface at about 2.98, as after the first swath alone. The second alone gives 3.02. NOTES.md's rule 6 says that a ray never skips a known surface, and finds a strip's from any side. This isn't among the surfaces that its known limits let a ray through, since it's neither a grazing scan's far edge nor a ray that starts close.
- What it did: `:unknown`, and the same from below. Fusing both swaths 100 more times doesn't bring it back. With a floor mapped at z = -25, the ray gives 28.
- How often: I made one pass on each side of an upright 4 cm plate, 10 m off, with 256 beams over 120°. Of 50,000 rays square to it, 972 missed, or 125 with 1 cm of noise. After the first pass alone, none missed. Plates of 1 to 8 cm had misses too, but fewer, and so did those at a slant to the grid.

**4. A thin plate that's scanned from both sides can be reported well beyond where it is.** So a robot is told that it has more room than it has.
- Input: the plate is 1 cm thick. Fuse a swath from (0, 0, 20) with echoes at (0, -0.3, 0), (0, 0, 0) and (0, 0.3, 0). Fuse another from (0, 0, -20), with z = -0.01 for those echoes. Cast a ray down from (0.075, 0.125, 3).
- Right answer: about 3, as after the first swath alone. Every echo was within 1 cm of that, and rule 6 asks for the nearest surface.
- What it did: 3.175, which is in the open water on the far side. With a `max_range` of 3.1, it gives `:unknown`.
- How often: in the noisy survey above, with a 1 cm plate, 6% of rays went more than a cube and a half too far. After the first pass alone, none did.

### For the owner to decide
- **Thin things that are scanned from both sides mostly stop rays early.** That may be the settled limit on bands that meet, but NOTES.md only shows it with two plates. Fuse one reading of 5 down from (0.025, 0.025, 5), and one of 4.98 up from (0.025, 0.025, -5). A ray down from z = 3 gives 2.82, or 2.22 with a `band` of 16, and `sample` calls the water 17 cm above the plate "behind the surface". Two thirds of the rays at the 1 cm plate above stopped over a cube and a half early, and half of those at a 10 cm pole that was scanned from all around.
- **A stray echo from very far off slows rays that have no `max_range`, even once it's forgotten.** I added one slanting reading of 65,535 m, as a sonar's code for "no echo" might give, to a 90 m survey. With room for 1,000 blocks, a ray went from 0.4 µs to 70 µs, and to over 2 ms with two such readings in opposite directions. With the default memory, it was 1.2 µs and 20 µs. The answers were the same, and a stray at 500 m cost nothing.
- **A shallow ray can overshoot the seabed.** Over a level one at z = 0.02, a ray that should give 10 gave 10.22 at 5°, and 10.57 at 2°. That's only 2 cm in height.
- **Two more settled limits, measured.** A 1 m step between two beams, 20 m down, became a ramp: a ray down onto it stopped 32 cm above the lower level. On a 20° slope along the track, from 50 m with an `along` of 3°, rays stopped up to 38 cm above the seabed. With 1°, it was 5 cm.

### Tried, with nothing found
- Spheres, boxes, thick pipes and a 30 cm slab, from 2, 6 and 40 sides. Rays along the beams found the spheres to within 7 cm. On the others, fewer than 1 in 2,000 missed, and they stopped at most 24 cm out in the water.
- 120,000 swaths with extreme numbers, of which about a third were accepted, among rays, moves and balls: the corners of reach, cubes of 1e-200 to 1e200, bands up to 256, and the limits on joining. Nothing panicked or was slow, and each refusal named the right reading.
- 20,000 swaths that were mirrored, turned, shifted by whole cubes or listed backward. They gave the same cubes and rays, and a `max_range` just short of a hit or just past it did as it should.
- A memory of 4.4 million blocks (9 GB), which is more than fusing's quick path can point at. A sample and a ray in every block were right.
- Memory stayed within `bytes_per_block` and the fixed part, and a map too large for the machine stopped at once. A map that's restored from a copy reserves nearly twice its budget as it fills, but doesn't touch the extra.
- Four tasks casting rays in one map.
