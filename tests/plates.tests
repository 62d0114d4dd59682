// Surfaces where the sign may not change along a ray: thin plates that are scanned from both sides,
// whose two bands largely cancel out, and decks that the beams graze, whose band is thin.
import random { Rng }
import vectors { vec3 }

import seabed_map { BeamWidths, Point, Reading, SeabedMap, Settings }

import ../demo/directions { any_direction, any_square_to, down, east, north, up }
import ../demo/wreck
import ./helpers { Plate, holds, is_at, one_degree, point_within, reading_of }

// Fuses a swath from (0, 0, `height`), whose echoes are all at one `z`.
fn fuse_level(edit map: SeabedMap, height: F64, ys: [F64], z: F64) {
  sonar = up * height
  map.fuse_swath(sonar, ys.map(y => reading_of(sonar, vec3(0.0, y, z))), one_degree)
}

test "scanning the other side of a 4 cm plate doesn't erase it" {
  var map = SeabedMap()
  fuse_level(edit map, 20.0, [17.7, 18.0, 18.3], 0.02)
  expect is_at(map.cast_ray(vec3(0.025, 18.125, 3.0), down), 2.98)

  fuse_level(edit map, -20.0, [17.7, 18.0, 18.3], -0.02)
  expect is_at(map.cast_ray(vec3(0.025, 18.125, 3.0), down), 2.98, 0.075, early: 0.25)
  expect is_at(map.cast_ray(vec3(0.025, 18.125, -3.0), up), 2.98, 0.075, early: 0.25)
  expect map.sample(vec3(0.025, 18.125, 0.025)) is some(sample)
    and sample.distance.is_near(-0.027, 0.001)
}

test "scanning the other side of a 1 cm plate doesn't push it away" {
  var map = SeabedMap()
  fuse_level(edit map, 20.0, [-0.3, 0.0, 0.3], 0.0)
  fuse_level(edit map, -20.0, [-0.3, 0.0, 0.3], -0.01)

  above = vec3(0.075, 0.125, 3.0)
  expect is_at(map.cast_ray(above, down), 3.0, 0.075, early: 0.25)
  expect map.cast_ray(above, down, max_range: 3.1) == map.cast_ray(above, down)
  expect is_at(map.cast_ray(vec3(0.075, 0.125, -3.0), up), 2.99, 0.075, early: 0.25)
}

test "a ray finds a grazing strip beside a beam's echo, from above and below" {
  (z, y) = each((0.02, 20.075), (0.03, 19.925))
  var map = SeabedMap()
  fuse_level(edit map, 5.3, [19.0, 20.0, 21.0], z)
  expect is_at(map.cast_ray(vec3(0.025, y, 3.0), down), 3.0 - z, 0.06)
  expect is_at(map.cast_ray(vec3(0.025, y, -3.0), up), 3.0 + z, 0.06)
}

test "a ray stops at a thin plate that the beams graze from both sides, in every column" {
  half = each(0.001, 0.005, 0.01, 0.015, 0.02, 0.0225, 0.025)
  var map = SeabedMap()
  fuse_level(edit map, 5.3, [19.0, 20.0, 21.0], half)
  fuse_level(edit map, -5.3, [19.0, 20.0, 21.0], -half)
  for x in -2..2 {
    for y in 390..410 {
      column = vec3(F64(x) + 0.5, F64(y) + 0.5, 0.0) * 0.05
      expect is_at(map.cast_ray(column + up * (3.0 + half), down), 3.0, 0.075, early: 0.1)
      expect is_at(map.cast_ray(column + down * (3.0 + half), up), 3.0, 0.075, early: 0.1)
    }
  }
}

test "a level ray stops at the edge of a scan if it's just in front, or a little further behind" {
  sonar = vec3(0.01, 0.01, 20.0)
  var map = SeabedMap()
  map.fuse_swath(sonar, [-0.14, 0.16].map(y => reading_of(sonar, vec3(0.01, y, 0.01))), one_degree)
  for z in [0.075, -0.075, -0.125] {
    expect is_at(map.cast_ray(vec3(-3.0, 0.025, z), east), 2.875)
  }

  for z in [0.125, -0.175] { expect map.cast_ray(vec3(-3.0, 0.025, z), east) == :unknown }
}

test "a ray stops early at a 4 cm pole that's scanned from four sides" {
  pole = vec3(0.025, 0.025, 0.025)
  var map = SeabedMap()
  for side in [east, east * -1.0, north, north * -1.0] {
    map.fuse(pole + side * 5.0, [Reading { direction: side * -1.0, range: 4.98 }])
  }

  for side in [east, east * -1.0, north * -1.0] {
    expect is_at(map.cast_ray(pole + side * 3.0, side * -1.0), 2.8)
  }

  expect holds(map, pole, -0.02, 4) and holds(map, vec3(0.125, 0.025, 0.025), -0.02, 2)
}

// Surveys the face of a level plate that's toward `side`. The plate is centered on z = 0.
fn survey_face(edit map: SeabedMap, thickness: F64, side: F64) {
  readings = wreck.bare_ping(10.0 - thickness / 2.0).map(reading => {
    Reading { ..reading, direction: reading.direction * vec3(1.0, 1.0, side) }
  })

  for i in 0..16 {
    map.fuse_swath(vec3(0.1 * F64(i), 0.0, 10.0 * side), readings, one_degree)
  }
}

// The centers of 10,240 columns of cubes in that survey.
fn columns() -> List<Point> {
  List.filled_by(16 * 640, i => vec3(F64(i % 16) + 8.5, F64(i / 16) - 319.5, 0.0) * 0.05)
}

test "every ray stops near a plate that's surveyed from both sides" {
  thickness = each(0.01, 0.02, 0.03, 0.04, 0.05)
  var map = SeabedMap()
  survey_face(edit map, thickness, 1.0)
  survey_face(edit map, thickness, -1.0)
  for column in columns() {
    expect is_at(map.cast_ray(column + up * (3.0 + thickness / 2.0), down), 3.0, 0.075, early: 0.25)
  }
}

test "a plate that's surveyed from one side is found where it is, from above and below" {
  var map = SeabedMap()
  survey_face(edit map, 0.04, 1.0)
  for column in columns() {
    expect is_at(map.cast_ray(column + up * 3.02, down), 3.0, 0.01)
    expect is_at(map.cast_ray(column + down * 2.98, up), 3.0, 0.01)
  }

  expect map.cast_ray(vec3(0.825, -20.0, 0.13), north) == :unknown
  expect map.cast_ray(vec3(-3.0, 0.025, 0.13), east) == :unknown
}

// From here on cubes are 1 m wide, so every length is in cubes too.

// Half of these are level, and half of those are centered between two layers of cubes. That's where
// the most is lost, since no cube is near.
fn any_plate(edit rng: Rng) -> Plate {
  (is_level, middle) = (rng.below(2) == 0, point_within(edit rng, 4.0))
  normal = if is_level { up } else { any_direction(edit rng) }
  Plate {
    middle: if is_level and rng.below(2) == 0 { vec3(middle.x, middle.y, 0.0) } else { middle },
    normal,
    across: any_square_to(normal, edit rng),
    thickness: 1.2 * rng.float(),
  }
}

// The beams meet the surface at `angle` degrees. Their ranges are off by about `noise`.
data Scan { angle: F64, weight: Int, noise: F64 }

fn any_scan(edit rng: Rng) -> Scan {
  Scan {
    angle: 16.0 + [4.0, 14.0, 74.0][rng.below(3)] * rng.float(),
    weight: rng.between(1, [1, 3, 8][rng.below(3)]),
    noise: [0.0, 0.0, 0.1][rng.below(3)],
  }
}

// Covers one face with overlapping swaths, for 20 cubes around its middle. `side` is 1 or -1.
fn Plate.scan(self, edit map: SeabedMap, side: F64, scan: Scan, edit rng: Rng) {
  (rise, run) = (scan.angle.to_radians().sin(), scan.angle.to_radians().cos())
  (gap, shift) = (4.0 / rise, rng.float())
  for step in -5..=5 {
    spot = @at(0.0, F64(4 * step)) + @normal * (side * @thickness / 2.0)
    sonar = spot + (@normal * (side * rise) + @across * run) * 400.0
    readings = List.filled_by(12, i => {
      exact = reading_of(sonar, spot + @across * ((F64(i - 6) + shift) * gap))
      Reading { ..exact, range: exact.range + scan.noise * rng.normal(), weight: scan.weight }
    })

    map.fuse_swath(sonar, readings, one_degree)
  }
}

// Casts rays at its middle from both sides, square on and slanting. Each has to stop within these
// distances of the face that it meets, measured square to that.
fn Plate.expect_stops(self, map: SeabedMap, edit rng: Rng, early: F64, late: F64) {
  for i in 0..400 {
    direction = if i % 2 == 0 { any_direction(edit rng) } else { @normal * F64(i % 4 - 2) }
    steepness = direction.dot(@normal).abs()
    if steepness < 0.4 { continue }

    spot = point_within(edit rng, 6.0)
    target = @at(spot.x, spot.y)
    expect map.cast_ray(target - direction * 30.0, direction) is :surface(distance)
      and -early <= (distance - 30.0) * steepness + @thickness / 2.0 <= late
  }
}

fn new_map() -> SeabedMap { SeabedMap(Settings { cube_size: 1.0, max_blocks: 256 }) }

test "a ray stops near any thin plate, however its two sides were scanned" {
  var rng = random.new(each(0..300)), map = new_map()
  (plate, front) = (any_plate(edit rng), any_scan(edit rng))
  back = if rng.below(2) == 0 { front } else { any_scan(edit rng) }
  plate.scan(edit map, 1.0, front, edit rng)
  plate.scan(edit map, -1.0, back, edit rng)
  plate.expect_stops(map, edit rng, early: 5.0, late: 3.0)
}

test "a ray finds a joined strip through any of its cubes, however the beams graze it" (seed: u32) {
  var rng = random.new(seed), map = new_map()
  deck = Plate { ..any_plate(edit rng), thickness: 0.0 }
  (angle, range) = ((14.8 + 3.0 * rng.float()).to_radians(), 200.0 + 300.0 * rng.float())
  sonar = deck.middle + (deck.normal * angle.sin() + deck.across * angle.cos()) * range
  echoes = [-1.0, 0.0, 1.0].map(k => deck.at(k * range / 25.0, 0.0))
  map.fuse_swath(sonar, echoes.map(echo => reading_of(sonar, echo)), BeamWidths {
    across: 1.0,
    along: 3.0,
  })

  // The middle beam's own measurements are within 4 cubes of its echo.
  for _ in 0..300 {
    spot = point_within(edit rng, 1.0)
    target = deck.at(4.0 * spot.x, spot.y)
    for direction in [deck.normal, deck.normal * -1.0] {
      expect is_at(map.cast_ray(target - direction * 30.0, direction), 30.0, 1.5)
    }
  }
}

test "a ray finds a surface that's scanned from one side to within 1.4 cubes, from either side" {
  var rng = random.new(each(0..300)), map = new_map()
  deck = Plate { ..any_plate(edit rng), thickness: 0.0 }
  for _ in 0..rng.between(1, 2) { deck.scan(edit map, 1.0, any_scan(edit rng), edit rng) }
  deck.expect_stops(map, edit rng, early: 1.4, late: 0.9)
}
