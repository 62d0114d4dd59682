// An ordinary survey of a flat seabed, whose beams are many cubes apart.
import vectors { vec3 }

import seabed_map { Reading, SeabedMap, Settings }

import ../demo/directions { down, north }
import ../demo/wreck
import ./helpers { contents, is_at, one_degree }

fn survey(settings: Settings) -> SeabedMap {
  var map = SeabedMap(settings)
  for i in 0..7 {
    position = vec3(0.01 + 0.3 * F64(i), 0.01, 20.0)
    map.fuse_swath(position, wreck.bare_ping(20.0), one_degree)
  }

  map
}

test "swaths leave no hole in the seabed, however small memory is" {
  (roomy, cramped) = (survey(Settings {}), survey(Settings { max_blocks: each(1, 50) }))
  expect contents(cramped) == contents(roomy)

  // That's a ray through the middle of every column of cubes, and along each face and edge.
  for x in 0..=72 {
    for y in -1360..=1360 {
      from = vec3(F64(x) / 40.0, F64(y) / 40.0, 3.0)
      sighting = roomy.cast_ray(from, down)
      expect is_at(sighting, 3.0, 0.02)
      expect cramped.cast_ray(from, down) == sighting
    }
  }
}

test "swaths close a container's side, and fill nothing in behind it" {
  // The container is from y = 15 to 17.4, and 2.6 m tall.
  readings = wreck.bare_ping(20.0).map(reading => {
    (aside, drop) = (reading.direction.y, -reading.direction.z)
    range = max(15.0 / aside, 17.4 / drop)
    if range <= reading.range and 0.0 < range * aside <= 17.4 {
      Reading { ..reading, range }
    } else {
      reading
    }
  })

  var map = SeabedMap()
  for i in 0..7 {
    position = vec3(0.01 + 0.3 * F64(i), 0.0, 20.0)
    map.fuse_swath(position, readings, one_degree)
  }

  for i in 0..=36 {
    x = 0.05 * F64(i)
    for k in 8..=44 {
      expect is_at(map.cast_ray(vec3(x, 12.0, 0.05 * F64(k)), north), 3.0, 0.02)
    }

    // The sonar can't see the seabed from y = 17.4 to 20.
    for k in 353..=395 {
      expect map.cast_ray(vec3(x, 0.05 * F64(k), 5.0), down) == :unknown
    }
  }
}
