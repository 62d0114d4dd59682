// Directions in the map's frame, for the demo, the benchmarks and the tests. Each has a length
// of 1.
import random { Rng }
import vectors { vec3 }

import seabed_map { Point }

pub const east = vec3(1.0, 0.0, 0.0)
pub const north = vec3(0.0, 1.0, 0.0)
pub const up = vec3(0.0, 0.0, 1.0)
pub const down = vec3(0.0, 0.0, -1.0)

pub fn any_direction(edit rng: Rng) -> Point {
  raw = vec3(rng.normal(), rng.normal(), rng.normal())
  raw / raw.length()
}

// Returns a direction that's square to another.
pub fn any_square_to(direction: Point, edit rng: Rng) -> Point {
  direction.cross(any_direction(edit rng)).normalize_or_zero()
}
