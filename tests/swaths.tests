// Small swaths whose answers were worked out by hand.
import vectors { vec3 }

import seabed_map { BeamWidths, Reading, Refused, SeabedMap, Settings }

import ../demo/directions { down, up }
import ./helpers { center_of, contents, holds, is_at, one_degree, reading_of }

const sonar = vec3(0.01, 0.01, 20.0)

// These beams are 0.859 degrees apart.
const a = reading_of(sonar, vec3(0.01, -0.14, 0.0))
const b = reading_of(sonar, vec3(0.01, 0.16, 0.0))

fn swath(readings: [Reading], widths: BeamWidths = one_degree, cube_size: F64 = 0.05) -> SeabedMap {
  var map = SeabedMap(Settings { cube_size })
  map.fuse_swath(sonar, readings, widths)
  map
}

fn ping(readings: [Reading], cube_size: F64 = 0.05) -> SeabedMap {
  var map = SeabedMap(Settings { cube_size })
  map.fuse(sonar, readings)
  map
}

test "a strip fills in the cubes between two beams, and no others" {
  map = swath([a, b])
  expect contents(map).size == 344 and contents(ping([a, b])).size == 16
  expect holds(map, vec3(0.125, 0.025, 0.075), 0.075, 1)
  expect holds(map, vec3(0.125, 0.025, -0.175), -0.175, 1)
  expect map.sample(vec3(0.175, 0.025, 0.075)) is not none

  // These are beyond the along width, the outer beam and the band.
  expect map.sample(vec3(0.225, 0.025, 0.075)) is none
  expect map.sample(vec3(0.125, 0.175, 0.075)) is none
  expect map.sample(vec3(0.125, 0.025, 0.225)) is none
}

test "a ray finds a strip from above, from below and on a slant" {
  map = swath([a, b])
  expect is_at(map.cast_ray(vec3(0.125, 0.025, 3.0), down), 3.0)
  expect is_at(map.cast_ray(vec3(0.125, 0.025, -3.0), up), 3.0)
  expect is_at(map.cast_ray(vec3(4.125, 0.025, 3.0), vec3(-4.0, 0.0, -3.0)), 5.0)
  expect map.cast_ray(vec3(0.225, 0.025, 3.0), down) == :unknown
}

test "a strip has the lesser weight, on top of what the readings gave" {
  readings = [Reading { ..a, weight: 3 }, Reading { ..b, weight: 5 }]
  map = swath(each(readings, readings.reversed()))
  expect map.sample(vec3(0.125, 0.025, 0.075))?.weight == 3
  expect map.sample(vec3(0.025, -0.125, 0.075))?.weight == 6
  expect map.sample(vec3(0.025, 0.175, 0.075))?.weight == 5
}

fn is_just_a_ping(readings: [Reading], widths: BeamWidths = one_degree, size: F64 = 0.05) -> Bool {
  (swathed, pinged) = (swath(readings, widths, size), ping(readings, size))
  contents(swathed) == contents(pinged) and swathed.usage() == pinged.usage()
}

test "readings that aren't joined leave the map that a ping would" {
  expect is_just_a_ping([a, b], BeamWidths { across: 0.8, along: 1.0 })
  expect is_just_a_ping([a, Reading { ..b, range: b.range - 1.2 }])
  expect is_just_a_ping([a, Reading { direction: down, range: 9.0 }, b])
  expect is_just_a_ping([a, a])
  expect is_just_a_ping([a])
  expect is_just_a_ping([])
  expect is_just_a_ping([a, b], BeamWidths { across: 1.0, along: 8.0 }, 0.01)
}

test "readings that are just within each limit are joined" {
  expect not is_just_a_ping([a, b], BeamWidths { across: 0.855, along: 1.0 })
  expect not is_just_a_ping([a, b], BeamWidths { across: 1.0, along: 7.0 }, 0.01)
  ramp = swath([a, Reading { ..b, range: b.range - 1.1 }])
  expect is_at(ramp.cast_ray(vec3(0.125, 0.025, 3.0), down), 2.378)
}

test "a center on the side of two strips is in both" {
  // In most of these places, the sonar is only over the cube's center to within rounding.
  shift = vec3(1.0, 1.0, 0.0) * each(0.0, 0.05, 0.35, -1.15, 49_000.05)
  (across, along) = each(
    (vec3(0.0, 0.3, 0.0), vec3(0.1, 0.0, 0.0)),
    (vec3(0.2, 0.2, 0.0), vec3(0.1, -0.1, 0.0)),
    (vec3(-0.1, 0.2, 0.0), vec3(0.1, 0.05, 0.0)),
  )

  (from, below) = (vec3(0.025, 0.025, 20.0) + shift, vec3(0.025, 0.025, 0.0) + shift)
  var map = SeabedMap()
  map.fuse_swath(from, [-1.0, 0.0, 1.0].map(k => reading_of(from, below + across * k)), one_degree)
  expect holds(map, below + along + down * -0.075, 0.075, 2)
}

test "a refused swath changes nothing, and a bad width comes before any other flaw" {
  var map = SeabedMap(Settings { max_blocks: each(16_384, 3) })
  map.fuse_swath(sonar, [a, b], one_degree)
  (cubes, usage) = (contents(map), map.usage())
  places = cubes.keys().map(key => map.residence(center_of(key, 0.05)))

  (bad, far) = (Reading { ..b, range: 0.0 }, vec3(0.0, 0.0, 50_001.0))
  for width in [0.0, -1.0, 10.5, F64.nan(), F64.infinity()] {
    for widths in [
      BeamWidths { across: width, along: 1.0 },
      BeamWidths { across: 1.0, along: width },
    ] {
      expect map.fuse_swath(sonar, [a, b], widths) fails Refused { flaw: :bad_width, reading: none }
      expect map.fuse_swath(sonar, [], widths) fails Refused { flaw: :bad_width, reading: none }
      expect map.fuse_swath(sonar, [a, b, bad], widths) fails Refused {
        flaw: :bad_width,
        reading: none,
      }

      expect map.fuse_swath(far, [a, b], widths) fails Refused { flaw: :bad_width, reading: none }
    }
  }

  expect map.fuse_swath(sonar, [a, b, bad], one_degree) fails Refused {
    flaw: :bad_range,
    reading: 2,
  }

  expect map.fuse_swath(far, [], one_degree) fails Refused { flaw: :out_of_reach, reading: none }
  expect contents(map) == cubes and map.usage() == usage
  expect cubes.keys().map(key => map.residence(center_of(key, 0.05))) == places

  map.fuse_swath(sonar, [a, b], BeamWidths { across: 10.0, along: 10.0 })
  expect contents(map).size > cubes.size
}
