import random { Rng }
import vectors { vec3 }

import seabed_map { BeamWidths, Point, Reading, Sample, SeabedMap, Sighting }

pub const origin = vec3(0.0, 0.0, 0.0)
pub const one_degree = BeamWidths { across: 1.0, along: 1.0 }

pub type Key = (Int, Int, Int)

pub fn whole(x: F64) -> Int { x.floor().to_int() else panic("a test's numbers are finite") }

pub fn key_of(point: Point, size: F64) -> Key {
  (whole(point.x / size), whole(point.y / size), whole(point.z / size))
}

pub fn center_of(key: Key, size: F64) -> Point {
  vec3(F64(key.0) + 0.5, F64(key.1) + 0.5, F64(key.2) + 0.5) * size
}

// Every observed cube of a map.
pub fn contents(map: SeabedMap) -> Map<Key, Sample> {
  var cubes = Map<Key, Sample>()
  map.each_sample((center, sample) => { cubes[key_of(center, map.settings.cube_size)] = sample })
  cubes
}

pub fn holds(map: SeabedMap, point: Point, distance: F64, weight: Int) -> Bool {
  map.sample(point) is some(sample)
    and sample.distance.is_near(distance, 0.001)
    and sample.weight == weight
}

// Whether a ray stopped near a distance. `early` gives it another tolerance for stopping short.
pub fn is_at(sighting: Sighting, expected: F64, within: F64 = 0.001, early: F64? = none) -> Bool {
  sighting is :surface(distance) and -(early else within) <= distance - expected <= within
}

pub fn point_within(edit rng: Rng, radius: F64) -> Point {
  vec3(rng.float() - 0.5, rng.float() - 0.5, rng.float() - 0.5) * (2.0 * radius)
}

pub fn reading_of(position: Point, echo: Point) -> Reading {
  Reading { direction: echo - position, range: (echo - position).length() }
}

// Scans a square patch of the plane x = `at`, from y, z = -0.5 to 0.5, with beams 4 cm apart.
pub fn scan_wall(edit map: SeabedMap, position: Point, at: F64) {
  map.fuse(position, List.filled_by(26 * 26, i => {
    reading_of(position, vec3(at, F64(i % 26) * 0.04 - 0.5, F64(i / 26) * 0.04 - 0.5))
  }))
}

// A flat plate, or just a surface if it has no thickness. `normal` leads out of its front, and
// `across` lies along it.
pub data Plate { middle: Point, normal: Point, across: Point, thickness: F64 = 0.0 }

// Returns a point that's midway between its faces: `x` across it, and `y` square to that.
pub fn Plate.at(self, x: F64, y: F64) -> Point {
  @middle + @across * x + @normal.cross(@across) * y
}

pub data Swath { position: Point, readings: List<Reading>, widths: BeamWidths }

// A few beams that face any way, and end near a target. Most neighbors are joined, but some are too
// far apart, the same, or across a jump. The fan may bend, or double back over itself.
pub fn any_swath(edit rng: Rng, target: Point, cube_size: F64) -> Swath {
  (cubes, widest) = [(1.5, 10.0), (25.0, 10.0), (50.0, 10.0), (300.0, 1.0)][rng.below(4)]
  widths = BeamWidths {
    across: widest * (1.0 - 0.7 * rng.float()),
    along: widest * (1.0 - 0.7 * rng.float()),
  }

  var direction = point_within(edit rng, 1.0).normalize_or_zero(), range = cubes * cube_size
  var axis = point_within(edit rng, 1.0), readings = List<Reading>()
  position = target - direction * range
  for _ in 0..rng.between(2, 6) {
    readings.push(Reading {
      direction: direction * (0.5 + rng.float()),
      range,
      weight: rng.between(1, 9),
    })

    if rng.below(4) == 0 { axis = point_within(edit rng, 1.0) }
    angle = if rng.below(12) == 0 { 0.0 } else { 1.1 * widths.across.to_radians() * rng.float() }
    direction = direction * angle.cos() + axis.cross(direction).normalize_or_zero() * angle.sin()
    range *= (1.0 + 4.5 * angle * rng.float()).powi([-1, 1][rng.below(2)])
  }

  Swath { position, readings, widths }
}
