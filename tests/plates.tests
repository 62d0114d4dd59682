// Thin plates that are scanned from both sides, whose two bands largely cancel out.
import vectors { vec3 }

import seabed_map { BeamWidths, Point, Reading, SeabedMap }

import ./helpers { ray_gives, reading_of }

const up = vec3(0.0, 0.0, 1.0)
const down = vec3(0.0, 0.0, -1.0)
const one_degree = BeamWidths { across: 1.0, along: 1.0 }

// Fuses a swath from (0, 0, `height`), whose echoes are all at one `z`.
fn fuse_level(edit map: SeabedMap, height: F64, ys: [F64], z: F64) {
  sonar = up * height
  map.fuse_swath(sonar, ys.map(y => reading_of(sonar, vec3(0.0, y, z))), one_degree)
}

fn stops_between(map: SeabedMap, from: Point, direction: Point, least: F64, most: F64) -> Bool {
  map.cast_ray(from, direction) is :surface(distance) and least <= distance <= most
}

test "scanning the other side of a 4 cm plate doesn't erase it" {
  var map = SeabedMap()
  fuse_level(edit map, 20.0, [17.7, 18.0, 18.3], 0.02)
  expect ray_gives(map, vec3(0.025, 18.125, 3.0), down, 2.98)

  fuse_level(edit map, -20.0, [17.7, 18.0, 18.3], -0.02)
  expect stops_between(map, vec3(0.025, 18.125, 3.0), down, 2.73, 3.055)
  expect stops_between(map, vec3(0.025, 18.125, -3.0), up, 2.73, 3.055)
  expect map.sample(vec3(0.025, 18.125, 0.025)) is some(sample)
    and sample.distance.is_near(-0.027, 0.001)
}

test "scanning the other side of a 1 cm plate doesn't push it away" {
  var map = SeabedMap()
  fuse_level(edit map, 20.0, [-0.3, 0.0, 0.3], 0.0)
  fuse_level(edit map, -20.0, [-0.3, 0.0, 0.3], -0.01)

  above = vec3(0.075, 0.125, 3.0)
  expect stops_between(map, above, down, 2.75, 3.075)
  expect map.cast_ray(above, down, max_range: 3.1) == map.cast_ray(above, down)
  expect stops_between(map, vec3(0.075, 0.125, -3.0), up, 2.74, 3.065)
}

// Surveys the face of a level plate that's toward `side`. The plate is centered on z = 0.
fn survey_face(edit map: SeabedMap, thickness: F64, side: F64) {
  readings = List.filled_by(256, i => {
    angle = (120.0 * F64(i) / 255.0 - 60.0).to_radians()
    Reading {
      direction: vec3(0.0, angle.sin(), -side * angle.cos()),
      range: (10.0 - thickness / 2.0) / angle.cos(),
    }
  })

  for i in 0..16 {
    map.fuse_swath(vec3(0.1 * F64(i), 0.0, 10.0 * side), readings, one_degree)
  }
}

// The centers of 10,240 columns of cubes in that survey.
fn columns() -> List<Point> {
  List.filled_by(16 * 640, i => vec3(F64(i % 16) + 8.5, F64(i / 16) - 319.5, 0.0) * 0.05)
}

test "every ray stops near a plate that's surveyed from both sides" {
  thickness = each(0.01, 0.02, 0.03, 0.04, 0.05)
  var map = SeabedMap()
  survey_face(edit map, thickness, 1.0)
  survey_face(edit map, thickness, -1.0)
  for column in columns() {
    expect stops_between(map, column + up * (3.0 + thickness / 2.0), down, 2.75, 3.075)
  }
}

test "a plate that's surveyed from one side is found where it is, from above and below" {
  var map = SeabedMap()
  survey_face(edit map, 0.04, 1.0)
  for column in columns() {
    expect stops_between(map, column + up * 3.02, down, 2.99, 3.01)
    expect stops_between(map, column + down * 2.98, up, 2.99, 3.01)
  }

  expect map.cast_ray(vec3(0.825, -20.0, 0.13), vec3(0.0, 1.0, 0.0)) == :unknown
  expect map.cast_ray(vec3(-3.0, 0.025, 0.13), vec3(1.0, 0.0, 0.0)) == :unknown
}
