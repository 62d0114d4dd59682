import random
import vectors { vec3 }

import seabed_map { CubeSize, Flaw, Reading, Refused, SeabedMap, Settings }

import ../demo/directions { down, east }
import ./helpers {
  Swath, any_swath, center_of, contents, holds, is_at, one_degree, origin, point_within, reading_of,
}
import ./model { Model }

test "a reading is recorded on both sides of its echo, and nowhere else" {
  var map = SeabedMap(Settings { cube_size: 0.1, band: 3 })
  expect map.sample(east * 10.0) is none
  map.fuse(vec3(0.0, 0.05, 0.05), [Reading { direction: east * 7.0, range: 10.02 }])

  expect map.sample(vec3(9.85, 0.05, 0.05)) is some(water) and water.distance.is_near(0.17, 1e-4)
  expect map.sample(vec3(10.15, 0.05, 0.05)) is some(hull) and hull.distance.is_near(-0.13, 1e-4)
  expect contents(map).keys().sorted() == List.filled_by(7, i => (97 + i, 0, 0))

  // These are open water, the next cube in the same block, and the far side of the band.
  expect map.sample(vec3(5.0, 0.05, 0.05)) is none
  expect map.sample(vec3(9.85, 0.15, 0.05)) is none
  expect map.sample(vec3(10.45, 0.05, 0.05)) is none
}

test "readings are averaged by their weights" {
  var map = SeabedMap(Settings { cube_size: 1.0 })
  map.fuse(origin, [
    Reading { direction: east, range: 20.0 },
    Reading { direction: east, range: 22.0, weight: 3 },
  ])

  expect map.sample(east * 19.5) is some(sample)
    and sample.distance.is_near(2.0, 1e-3)
    and sample.weight == 4
}

test "a cube at its largest weight still moves toward a new reading" {
  sonar = vec3(0.0, 0.5, 0.5)
  var map = SeabedMap(Settings { cube_size: 1.0, max_weight: 3 })
  map.fuse(sonar, List.filled(5, Reading { direction: east, range: 20.25 }))
  map.fuse(sonar, [Reading { direction: east, range: 22.25 }])
  expect holds(map, vec3(19.5, 0.5, 0.5), 1.25, 3) and is_at(map.cast_ray(sonar, east), 20.75)
}

test "a beam erases nothing that it passes through" {
  sonar = vec3(0.025, 0.025, 7.0)
  var map = SeabedMap()
  map.fuse(sonar, [Reading { direction: down, range: 3.01 }])
  map.fuse(sonar, List.filled(1000, Reading { direction: down, range: 7.01 }))
  expect is_at(map.cast_ray(sonar, down), 3.01)
  expect holds(map, vec3(0.025, 0.025, 3.975), -0.015, 1)
  expect holds(map, vec3(0.025, 0.025, 0.025), 0.035, 1000)
}

test "a reading from a cube's face observes nothing behind the sensor" {
  side = each(1.0, -1.0)
  var map = SeabedMap()
  map.fuse(vec3(0.0, 0.025, 0.025), [Reading { direction: east * side, range: 0.11 }])
  expect contents(map).size == 7 and map.usage().blocks_in_memory == 1
  expect holds(map, vec3(0.025 * side, 0.025, 0.025), 0.085, 1)
  expect map.sample(vec3(-0.025 * side, 0.025, 0.025)) is none
}

test "a reading from a block's corner makes no block that it only touches" {
  var map = SeabedMap()
  map.fuse(origin, [Reading { direction: vec3(1.0, 2.0, 3.0), range: 0.11 }])
  expect map.usage().blocks_in_memory == 1
  expect map.sample(vec3(-0.025, -0.025, -0.025)) is none
}

test "a beam starts in the cube that it leads into, and observes none that's behind on any axis" (
  seed: u32,
) {
  var rng = random.new(seed)
  size = [1.0, 0.05, 0.3][rng.below(3)]
  for _ in 0..20 {
    // The sensor is a whole number of half cubes from the origin. A part of 6e-17 is what the
    // cosine of a right angle gives.
    halves = List.filled_by(3, _ => rng.between(-1, 1) * [1, 2, 6, 14, 1_999_000][rng.below(5)])
    parts = List.filled_by(3, axis => {
      slight = if size == 1.0 or halves[axis] == 0 { [6e-17, 1e-12][rng.below(2)] } else { 0.01 }
      [1.0, 0.01 + rng.float(), slight][rng.below(3)] * [1.0, -1.0][rng.below(2)]
    })

    position = vec3(F64(halves[0]), F64(halves[1]), F64(halves[2])) * (size / 2.0)
    reading = Reading {
      direction: vec3(parts[0], parts[1], parts[2]),
      range: 4.0 * size * (1.0 - rng.float()),
    }

    // A lone reading is walked, and several are traced side by side.
    var map = SeabedMap(Settings { cube_size: size, max_blocks: 16 })
    readings = List.filled(rng.between(1, 2), reading)
    if rng.below(2) == 0 {
      map.fuse(position, readings)
    } else {
      map.fuse_swath(position, readings, one_degree)
    }

    first = List.filled_by(3, axis => (halves[axis] - Int(parts[axis] < 0.0)).floor_div(2))
    cubes = contents(map)
    expect cubes.has((first[0], first[1], first[2]))
    for key in cubes.keys() {
      expect 3.all_below(
        axis => F64([key.0, key.1, key.2][axis] - first[axis]) * parts[axis] >= 0.0
      )
    }
  }
}

type SmallBand = Int where 1 <= it <= 5

test "every cube agrees with the plain model" (seed: u32, band: SmallBand, is_capped: Bool) {
  settings = Settings { cube_size: 0.25, band, max_weight: if is_capped { 6 } else { 1000 } }
  var map = SeabedMap(settings), model = Model { settings }, rng = random.new(seed)
  for _ in 0..12 {
    position = point_within(edit rng, 3.0)
    reading = Reading {
      ..reading_of(position, point_within(edit rng, 0.5)),
      weight: rng.between(1, 9),
    }

    map.fuse(position, [reading])
    model.fuse(position, reading)
  }

  expect_agrees_with_model(map, model)
}

test "every cube agrees with the plain model when swaths are mixed with pings" (
  seed: u32,
  band: SmallBand,
  is_capped: Bool,
) {
  settings = Settings {
    max_blocks: 64,
    cube_size: 0.25,
    band,
    max_weight: if is_capped { 6 } else { 1000 },
  }

  var map = SeabedMap(settings), model = Model { settings }, rng = random.new(seed)
  for is_swath in [true, false, true] {
    target = point_within(edit rng, 0.5)
    Swath { position, readings, widths } = any_swath(edit rng, target, 0.25)
    if is_swath {
      map.fuse_swath(position, readings, widths)
      model.fuse_swath(position, readings, widths)
    } else {
      map.fuse(position, readings)
      for reading in readings { model.fuse(position, reading) }
    }
  }

  expect_agrees_with_model(map, model)
}

test "every cube agrees with the plain model when balls are forgotten and observed again" (
  seed: u32,
  band: SmallBand,
) {
  var rng = random.new(seed)
  settings = Settings { max_blocks: [2, 64][rng.below(2)], cube_size: 0.25, band }
  var map = SeabedMap(settings), model = Model { settings }
  target = point_within(edit rng, 0.5)
  Swath { position, readings, widths } = any_swath(edit rng, target, 0.25)
  for _ in 0..2 {
    map.fuse_swath(position, readings, widths)
    model.fuse_swath(position, readings, widths)
    (point, radius) = (point_within(edit rng, 1.0), 0.01 + 3.0 * rng.float())
    expect map.forget(point, radius) == model.forget(point, radius)
    expect_agrees_with_model(map, model)
  }
}

fn expect_agrees_with_model(map: SeabedMap, model: Model) {
  // Each reading can add one level of rounding.
  level = map.settings.cube_size * F64(map.settings.band) / 32_767.0
  expect contents(map).keys().sorted() == model.cubes.keys().sorted()
  for key, expected in model.cubes {
    expect map.sample(center_of(key, map.settings.cube_size)) is some(sample)
      and sample.weight == expected.weight
      and sample.distance.is_near(expected.distance, level * F64(expected.readings))
  }
}

test "a ping with one bad reading is refused whole" {
  (direction, range, flaw) = each(
    (origin, 1.0, Flaw.bad_direction),
    (east * 1e-160, 1.0, Flaw.bad_direction),
    (east * F64.infinity(), 1.0, Flaw.bad_direction),
    (vec3(1.0, F64.nan(), 0.0), 1.0, Flaw.bad_direction),
    (east, 0.0, Flaw.bad_range),
    (east, -1.0, Flaw.bad_range),
    (east, F64.nan(), Flaw.bad_range),
    (east, F64.infinity(), Flaw.out_of_reach),
    (east, 50_001.0, Flaw.out_of_reach),
  )

  var map = SeabedMap()
  ping = [Reading { direction: east, range: 2.0 }, Reading { direction, range }]
  expect map.fuse(origin, ping) fails Refused { flaw, reading: 1 }
  expect contents(map).is_empty()
}

test "of a reading's flaws, its direction is named before its range" {
  var map = SeabedMap()
  ping = [Reading { direction: origin, range: 0.0 }]
  expect map.fuse(origin, ping) fails Refused { flaw: :bad_direction, reading: 0 }
}

test "a bad reading is found in any lane of any fan, and the first is the one that's named" {
  (bad, flaw) = each(
    (Reading { direction: origin, range: 1.0 }, Flaw.bad_direction),
    (Reading { direction: east, range: 0.0 }, Flaw.bad_range),
    (Reading { direction: east, range: 50_001.0 }, Flaw.out_of_reach),
  )

  var map = SeabedMap(Settings { max_blocks: 8 })
  for at in 0..37 {
    var ping = List.filled(37, Reading { direction: east, range: 2.0 })
    ping[at] = bad
    expect map.fuse(origin, ping) fails Refused { flaw, reading: at }
    ping.push(Reading { direction: east, range: F64.nan() })
    expect map.fuse(origin, ping) fails Refused { flaw, reading: at }
  }

  expect contents(map).is_empty()
}

test "a position that's out of reach is refused, and is unknown" {
  far = vec3(0.0, 0.0, each(-50_001.0, 1e300, F64.infinity(), F64.nan()))
  var map = SeabedMap()
  expect map.fuse(far, []) fails Refused { flaw: :out_of_reach, reading: none }
  expect map.sample(far) is none
}

test "the deepest band fits beyond the edge of the map's reach" {
  outward = east * each(1.0, -1.0)
  var map = SeabedMap(Settings { cube_size: 1.0, band: 256 })
  map.fuse(outward * -1e6, [Reading { direction: outward, range: 2e6 }])
  expect map.sample(outward * 1_000_255.5) is some(sample) and sample.distance.is_near(-255.5, 0.01)
}

test "the largest cube size is 1e300, and its distances are right" {
  for size in [0.0, 1.1e300, 1e308] { expect CubeSize.of(size) is none }

  var map = SeabedMap(Settings { cube_size: 1e300 })
  map.fuse(origin, [Reading { direction: east, range: 1e300 }])
  expect map.sample(vec3(5e299, 5e299, 5e299)) is some(sample)
    and sample.distance.is_near(5e299, 1e297)
}

test "every length that a map gives is finite, for any cube size that it accepts" {
  size = CubeSize.of(10.0.pow(F64(each(-300..309)))) else return
  var map = SeabedMap(Settings { cube_size: size, band: 256, max_blocks: 8 })

  // The beam crosses as much of the map as a range can.
  range = min(1_999_999.0 * size, F64.max_value())
  sonar = east * (-0.5 * range)
  map.fuse(sonar, [Reading { direction: east, range }])
  map.each_sample((center, sample) => { expect center.is_finite() and sample.distance.is_finite() })
  expect map.cast_ray(sonar, east) is :surface(distance) and distance.is_finite()
}

expect "{Refused { flaw: :bad_range, reading: 3 }}"
  == "reading 3: a range or a radius isn't a positive number"
