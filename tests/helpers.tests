import random { Rng }
import vectors { vec3 }

import seabed_map { Point, Reading, Sample, SeabedMap }

pub const origin = vec3(0.0, 0.0, 0.0)
pub const east = vec3(1.0, 0.0, 0.0)

pub type Key = (Int, Int, Int)

pub fn whole(x: F64) -> Int { x.floor().to_int() else panic("a test's numbers are finite") }

pub fn key_of(point: Point, size: F64) -> Key {
  (whole(point.x / size), whole(point.y / size), whole(point.z / size))
}

pub fn center_of(key: Key, size: F64) -> Point {
  vec3(F64(key.0) + 0.5, F64(key.1) + 0.5, F64(key.2) + 0.5) * size
}

// Every observed cube of a map.
pub fn contents(map: SeabedMap) -> Map<Key, Sample> {
  var cubes = Map<Key, Sample>()
  map.each_sample((center, sample) => { cubes[key_of(center, map.settings.cube_size)] = sample })
  cubes
}

pub fn point_within(edit rng: Rng, radius: F64) -> Point {
  vec3(rng.float() - 0.5, rng.float() - 0.5, rng.float() - 0.5) * (2.0 * radius)
}

pub fn reading_of(position: Point, echo: Point) -> Reading {
  Reading { direction: echo - position, range: (echo - position).length() }
}

// Scans a square patch of the plane x = `at`, from y, z = -0.5 to 0.5, with beams 4 cm apart.
pub fn scan_wall(edit map: SeabedMap, position: Point, at: F64) {
  map.fuse(position, List.filled_by(26 * 26, i => {
    reading_of(position, vec3(at, F64(i % 26) * 0.04 - 0.5, F64(i / 26) * 0.04 - 0.5))
  }))
}
