import random { Rng }
import vectors { vec3 }

import seabed_map { Point, Reading, Refused, SeabedMap, Settings }

import ../demo/directions { any_direction, any_square_to, down, east, north }
import ./helpers { Plate, contents, is_at, origin, point_within, reading_of, scan_wall }
import ./model { Average, Model }

test "a ray stops at the nearest of two walls, from either side" {
  var map = SeabedMap()
  expect map.cast_ray(origin, east) == :unknown
  scan_wall(edit map, origin, 3.0)
  scan_wall(edit map, east * 4.0, 7.03)

  expect is_at(map.cast_ray(origin, east), 3.0, 0.005)
  expect is_at(map.cast_ray(east * 4.0, east), 3.03, 0.005)
  expect is_at(map.cast_ray(east * 4.0, east * -1.0), 1.0, 0.005)

  // A slanting ray sees the wall where it lies between two cubes' centers, which is at y = -0.025.
  expect is_at(map.cast_ray(vec3(1.0, 1.5, 0.0), vec3(4.0, -3.0, 0.0)), 2.5 + 0.6 * 0.025, 0.005)

  // These go away from the walls, past their edges, and along the band in front of one.
  expect map.cast_ray(origin, east * -1.0) == :unknown
  expect map.cast_ray(vec3(0.0, 0.8, 0.0), east) == :unknown
  expect map.cast_ray(vec3(2.9, -2.0, 0.0), north) == :unknown
}

test "a surface counts right up to both ends of a ray, and not beyond" {
  wall = each(2.001, 2.02, 2.03, 2.049)
  var map = SeabedMap()
  map.fuse(origin, [Reading { direction: east, range: wall }])
  expect is_at(map.cast_ray(origin, east, max_range: wall + 0.001), wall, 1e-4)
  expect map.cast_ray(origin, east, max_range: wall - 0.001) == :unknown
  expect is_at(map.cast_ray(east * (wall - 0.001), east), 0.001, 1e-4)

  // From just behind the wall, a ray stops at once, until it's a whole cube past the face where the
  // sign changes. That's at 2.0 for a wall in the front half of its cube, and otherwise at 2.05.
  face = if wall < 2.025 { 2.0 } else { 2.05 }
  for start in [wall + 0.001, face + 0.049] {
    expect map.cast_ray(east * start, east) == :surface(0.0)
  }

  expect map.cast_ray(east * (face + 0.051), east) == :unknown
}

test "a slanting ray that starts just in front of a wall doesn't pass through it" {
  var map = SeabedMap()
  scan_wall(edit map, origin, 3.045)
  robot = vec3(3.04, 0.039, 0.01)
  expect map.sample(robot) is some(water) and water.distance > 0.0

  // The wall is 7 mm away along this ray.
  expect is_at(map.cast_ray(robot, vec3(1.0, 1.0, 0.0)), 0.007, 0.025)
}

test "no surface is made up across unobserved space" {
  // One beam's band ends behind its surface, and the next one's begins in the water. The gap
  // between them is one cube, or exactly one block.
  second = each(9.0, 16.0)
  var map = SeabedMap(Settings { cube_size: 1.0, band: 2 })
  map.fuse(origin, [
    Reading { direction: east, range: 5.5 },
    Reading { direction: east, range: second + 2.5 },
  ])

  expect is_at(map.cast_ray(east * 7.25, east), second + 2.5 - 7.25, 1e-3)
}

test "where the back of one band meets the front of another, a ray stops in the water" {
  sonar = vec3(0.0, 0.025, 0.025)
  var map = SeabedMap()
  map.fuse(sonar, [3.01, 3.46].map(range => Reading { direction: east, range }))
  for (x, distance) in [(0.0, 3.01), (3.3, 0.16), (3.13, 0.121)] {
    expect is_at(map.cast_ray(sonar + east * x, east), distance)
  }
}

// Small whole numbers send beams exactly along faces, and through edges and corners.
type Small = Int where -9 <= it <= 9
type Eighths = Int where 8 <= it <= 800
type SmallBand = Int where 1 <= it <= 4

fn point_of(parts: [Small; 3]) -> Point { vec3(F64(parts[0]), F64(parts[1]), F64(parts[2])) }

test "a ray along a lone beam finds its echo" (
  from: [Small; 3],
  toward: [Small; 3],
  eighths: Eighths,
  band: SmallBand,
) {
  if toward == [0, 0, 0] { return }
  (position, direction, range) = (point_of(from) / 2.0, point_of(toward), F64(eighths) / 8.0)
  var map = SeabedMap(Settings { cube_size: 1.0, band })
  map.fuse(position, [Reading { direction, range }])
  expect is_at(map.cast_ray(position, direction), range, 1e-3)
}

test "rays through a tangle of readings agree with the plain model" {
  var map = SeabedMap(Settings { cube_size: 0.25, band: 2 }), rng = random.new(each(0..40))
  for _ in 0..60 {
    position = point_within(edit rng, 4.0)
    map.fuse(position, [reading_of(position, point_within(edit rng, 0.6))])
  }

  // The model starts from the map's cubes, so that rounding can't give one a different sign.
  var model = Model { settings: map.settings }
  for key, sample in contents(map) { model.cubes[key] = Average { distance: sample.distance } }

  var hits = 0
  for i in 0..20 {
    position = point_within(edit rng, if i % 2 == 0 { 9.0 } else { 0.6 })
    direction = point_within(edit rng, 0.8) - position
    if model.cast_ray(position, direction) is some(expected) {
      expect is_at(map.cast_ray(position, direction), expected, 1e-9)
      hits += 1
    } else {
      expect map.cast_ray(position, direction) == :unknown
    }
  }

  expect hits > 0
}

test "a ray finds a surface in the far corner of the map" {
  corner = vec3(999_999.0, -999_999.0, 999_999.0)
  var map = SeabedMap(Settings { cube_size: 1.0 })
  map.fuse(corner * -1.0, [reading_of(corner * -1.0, corner)])
  expect is_at(map.cast_ray(corner * -1.0, corner), 2.0 * corner.length(), 1e-3)
  expect map.cast_ray(corner * -1.0, corner * -1.0) == :unknown
}

test "a ray that makes no sense is refused, and isn't called unknown" {
  map = SeabedMap()
  expect map.cast_ray(east * F64.nan(), east) fails Refused { flaw: :out_of_reach, reading: none }
  expect map.cast_ray(origin, origin) fails Refused { flaw: :bad_direction, reading: none }
  expect map.cast_ray(origin, east, each(0.0, -1.0, F64.nan())) fails Refused {
    flaw: :bad_range,
    reading: none,
  }
}

test "of a ray's flaws, its position is named first, and then its direction" {
  map = SeabedMap()
  expect map.cast_ray(east * 60_000.0, origin, 0.0) fails Refused {
    flaw: :out_of_reach,
    reading: none,
  }

  expect map.cast_ray(origin, origin, 0.0) fails Refused { flaw: :bad_direction, reading: none }
}

// Generated floats include NaNs, infinities and the extremes.
test "no numbers make a call panic" (position: Point, direction: Point, range: F64) {
  var map = SeabedMap()
  map.fuse(origin, [Reading { direction: east, range: 1.0 }])
  map.fuse(position, [Reading { direction, range }]) catch _ {}
  _ = map.sample(position)
  _ = map.cast_ray(position, direction, range) catch _ { return }
}

// Such beams stay in one layer of cubes for the whole of their band, so no sign changes from above.
test "a ray doesn't fall through a seabed that was scanned at a grazing angle" {
  floor = each(0.001, 0.015, 0.025, 0.035, 0.049)
  sonar = vec3(-15.0, 0.0, 1.0)
  var map = SeabedMap()
  map.fuse(
    sonar,
    List.filled_by(200, i => reading_of(sonar, vec3(0.01 * F64(i) - 1.0, 0.0, floor))),
  )
  for i in -10..10 {
    expect is_at(map.cast_ray(vec3(0.05 * F64(i), 0.0, 2.0), down), 2.0 - floor, 0.025)
  }
}

test "a ray across a lone beam stops within 1.4 cubes of its echo, and at no other cube of it" {
  // The beam is along the edge of its blocks, so one ray leaves it for open water.
  var map = SeabedMap(Settings { cube_size: 1.0 })
  map.fuse(origin, [Reading { direction: east, range: 20.3 }])
  for way in [1.0, -1.0] {
    for x in 14..27 {
      sighting = map.cast_ray(vec3(F64(x) + 0.5, 0.5 - 9.0 * way, 0.5), north * way)
      expect sighting == if 19 <= x <= 21 { :surface(9.0) } else { :unknown }
    }
  }
}

fn any_surface(edit rng: Rng) -> Plate {
  normal = if rng.below(4) == 0 { east } else { any_direction(edit rng) }
  across = any_square_to(normal, edit rng)
  Plate { middle: point_within(edit rng, 8.0), normal, across }
}

// The cubes are 1 m wide, and the beams are a third of that apart. They meet the surface at up to
// 45 degrees from its normal.
fn scanned(surface: Plate, edit rng: Rng) -> SeabedMap {
  var map = SeabedMap(Settings { cube_size: 1.0, max_blocks: 64 })
  sonar = surface.middle + (surface.normal + surface.across * rng.float()) * 100.0
  map.fuse(sonar, List.filled_by(60 * 60, i => {
    reading_of(sonar, surface.at(F64(i % 60 - 30) / 3.0, F64(i / 60 - 30) / 3.0))
  }))

  map
}

fn is_behind_a_surface(map: SeabedMap, point: Point) -> Bool {
  map.sample(point) is some(sample) and sample.distance < 0.0
}

test "a ray from the water into a flat surface stops at it, however near it starts" (seed: u32) {
  var rng = random.new(seed)
  surface = any_surface(edit rng)
  map = scanned(surface, edit rng)
  for _ in 0..200 {
    toward = any_direction(edit rng)
    direction = if toward.dot(surface.normal) < 0.0 { toward } else { toward * -1.0 }
    target = surface.at(rng.float(), rng.float())
    from = target - direction * ([0.1, 1.0, 5.0][rng.below(3)] * rng.float())

    // A skimming ray may leave the scan before it's a whole cube deep.
    if direction.dot(surface.normal) > -0.25 { continue }

    // The map can't tell this start from one that's behind the surface.
    if is_behind_a_surface(map, from) and is_behind_a_surface(map, from - direction) { continue }

    expect map.cast_ray(from, direction) is :surface(distance)
      and (from + direction * distance - surface.middle).dot(surface.normal).abs() < 1.5
  }
}

test "a ray that leads away from a flat surface, from two cubes off either side, meets nothing" (
  seed: u32,
) {
  var rng = random.new(seed)
  surface = any_surface(edit rng)
  map = scanned(surface, edit rng)
  for _ in 0..200 {
    direction = any_direction(edit rng)
    side = if direction.dot(surface.normal) < 0.0 { -1.0 } else { 1.0 }
    from = surface.middle + surface.normal * (side * (2.0 + rng.float()))

    // A skimming ray is still in the band at the edge of the scan, where it may stop.
    range = if direction.dot(surface.normal).abs() < 0.25 { 5.0 } else { F64.infinity() }
    expect map.cast_ray(from, direction, range) == :unknown
  }
}

test "a ray that starts in the cube of a lone echo stops, whichever way it goes" (seed: u32) {
  var map = SeabedMap(Settings { cube_size: 1.0, max_blocks: 8 }), rng = random.new(seed)
  map.fuse(origin, [Reading { direction: east, range: 20.0 + rng.float() }])
  for _ in 0..50 {
    from = vec3(20.0 + rng.float(), rng.float(), rng.float())
    expect is_at(map.cast_ray(from, any_direction(edit rng)), 0.0, 1.5)
  }
}
