// Forgetting a ball: small cases whose answers were worked out by hand, and then README.md's advice
// on removing a fish, with drawn fish and surfaces.
import random
import vectors { vec3 }

import seabed_map { BeamWidths, Reading, Refused, SeabedMap, Settings }

import ../demo/directions { any_direction, any_square_to, down, east, up }
import ./helpers { center_of, contents, holds, is_at, one_degree, origin, point_within, reading_of }

const spot = vec3(0.125, 0.025, 0.0)

// With room for one block, most of a map is in the store.
fn new_map(cube_size: F64 = 0.05) -> SeabedMap {
  SeabedMap(Settings { cube_size, max_blocks: each(16_384, 1) })
}

fn fuse_the_swath(edit map: SeabedMap) {
  sonar = vec3(0.01, 0.01, 20.0)
  readings = [-0.14, 0.16].map(y => reading_of(sonar, vec3(0.01, y, 0.0)))
  map.fuse_swath(sonar, readings, one_degree)
}

fn swath_with_hole() -> SeabedMap {
  var map = new_map()
  fuse_the_swath(edit map)
  expect contents(map).size == 344
  expect map.forget(spot, 0.06) == 10
  map
}

test "the cubes in a ball become unknown, and the rest stay" {
  map = swath_with_hole()
  expect contents(map).size == 334
  expect map.sample(vec3(0.125, 0.025, 0.025)) is none
  expect map.sample(vec3(0.075, 0.025, -0.025)) is none
  expect holds(map, vec3(0.125, 0.025, 0.075), 0.075, 1)
}

test "a ray goes through the hole from either side, and still stops beside it" {
  map = swath_with_hole()
  expect map.cast_ray(vec3(0.125, 0.025, 3.0), down) == :unknown
  expect map.cast_ray(vec3(0.125, 0.025, -3.0), up) == :unknown
  expect is_at(map.cast_ray(vec3(0.075, 0.075, 3.0), down), 3.0)
}

test "a ball with no observed cube changes nothing" {
  var map = swath_with_hole()
  (cubes, usage) = (contents(map), map.usage())
  expect map.forget(spot, 0.06) == 0
  expect map.forget(vec3(0.0, 0.0, 10.0), 2.0) == 0
  expect contents(map) == cubes and contents(map).keys() == cubes.keys() and map.usage() == usage
}

test "a forgotten cube starts afresh when it's observed again" {
  var map = swath_with_hole()
  fuse_the_swath(edit map)
  expect contents(map).size == 344
  expect holds(map, vec3(0.125, 0.025, 0.025), 0.025, 1)
  expect holds(map, vec3(0.125, 0.025, 0.075), 0.075, 2)
  expect is_at(map.cast_ray(vec3(0.125, 0.025, 3.0), down), 3.0)
}

test "a ray reaches the seabed once a fish is forgotten, and a mast beside it stays" {
  var map = new_map()
  (over_fish, over_mast) = (vec3(0.025, 0.025, 7.0), vec3(0.375, 0.375, 7.0))
  map.fuse(over_fish, [3.01, 7.01].map(range => Reading { direction: down, range }))
  map.fuse(over_mast, [Reading { direction: down, range: 3.01 }])
  expect is_at(map.cast_ray(over_fish, down), 3.01)
  expect map.forget(vec3(0.025, 0.025, 4.0), 0.3) == 9
  expect is_at(map.cast_ray(over_fish, down), 7.01) and is_at(map.cast_ray(over_mast, down), 3.01)
}

test "a center that's exactly at the radius is inside, and any positive radius will do" {
  (radius, count) = each((1.0, 3), (0.999, 1), (5e-324, 1), (1e300, 9), (F64.infinity(), 9))
  var map = new_map(cube_size: 1.0)
  map.fuse(vec3(0.5, 0.5, 20.0), [Reading { direction: down, range: 19.75 }])
  expect contents(map).size == 9
  expect map.forget(vec3(0.5, 0.5, 0.5), radius) == count
  expect contents(map).size == 9 - count
}

test "a ball reaches the cubes that are beyond the edge of the map's reach" {
  outward = east * each(1.0, -1.0)
  var map = SeabedMap(Settings { cube_size: 1.0, band: 256 })
  map.fuse(outward * -1e6, [Reading { direction: outward, range: 2e6 }])
  count = contents(map).size
  expect map.forget(outward * 1e6, each(257.0, 1e5)) == count and contents(map).is_empty()
}

test "a refused call changes nothing, and a bad point comes before a bad radius" {
  var map = swath_with_hole()
  (cubes, usage) = (contents(map), map.usage())
  places = cubes.keys().map(key => map.residence(center_of(key, 0.05)))
  for radius in [0.0, -1.0, F64.nan()] {
    expect map.forget(origin, radius) fails Refused { flaw: :bad_range, reading: none }
  }

  for point in [vec3(60_000.0, 0.0, 0.0), vec3(F64.nan(), 0.0, 0.0)] {
    for radius in [1.0, 0.0, F64.infinity()] {
      expect map.forget(point, radius) fails Refused { flaw: :out_of_reach, reading: none }
    }
  }

  expect contents(map) == cubes and map.usage() == usage
  expect cubes.keys().map(key => map.residence(center_of(key, 0.05))) == places
}

// What README.md advises under "Removing a fish". The two have to be changed together.
fn advised_radius(settings: Settings, length: F64, range: F64, widths: BeamWidths) -> F64 {
  spread = range * (widths.along + widths.across / 2.0).to_radians()
  length / 2.0 + spread + F64(settings.band + 1) * settings.cube_size
}

expect advised_radius(Settings {}, 0.2, 18.0, BeamWidths { across: 1.0, along: 3.0 })
  .is_near(1.45, 0.001)

test "the advised radius clears a fish that a swath saw" {
  (sonar, fish) = (vec3(0.0, 0.0, 20.0), vec3(0.0, 0.0, 2.0))
  widths = BeamWidths { across: 1.0, along: 3.0 }
  var map = new_map()
  map.fuse_swath(sonar, [-0.1, 0.1].map(y => reading_of(sonar, vec3(0.0, y, 2.0))), widths)

  expect map.forget(fish, advised_radius(map.settings, 0.2, 18.0, widths)) == 592
  expect map.usage().blocks_in_memory + map.usage().blocks_in_store == 0
  expect map.cast_ray(vec3(0.425, 0.025, 5.0), down) == :unknown
}

test "the advised radius clears any fish, wherever it was in the beams" (seed: u32) {
  var rng = random.new(seed)
  settings = Settings { max_blocks: 64, band: [1, 4, 9][rng.below(3)] }
  widths = BeamWidths { across: 10.0 * (1.0 - rng.float()), along: 10.0 * (1.0 - rng.float()) }
  (across, along) = (widths.across.to_radians(), widths.along.to_radians())
  (length, range) = ([0.02, 0.2, 1.0][rng.below(3)], 2.0 + 2.0 * rng.float() / (across + along))
  ahead = any_direction(edit rng)
  aside = any_square_to(ahead, edit rng)

  // A beam has an echo if any of the fish is within its widths, and that's recorded on its center
  // line. Half of the time, the fish is at the very edge of the fan.
  (fish, half_angle) = (ahead * range, (length / 2.0 / range).asin())
  tilt = (along / 2.0 + half_angle) * [1.0, rng.float()][rng.below(2)]
  middle = ahead * tilt.cos() + ahead.cross(aside) * tilt.sin()
  spare = across / 2.0 + (half_angle.powi(2) - max(tilt - along / 2.0, 0.0).powi(2)).abs().sqrt()
  count = helpers.whole(2.0 * spare / across) + 2
  readings = List.filled_by(count, i => {
    bearing = spare * (2.0 * F64(i) / F64(count - 1) - 1.0)
    Reading { direction: middle * bearing.cos() + aside * bearing.sin(), range }
  })

  var map = SeabedMap(settings)
  map.fuse_swath(origin, readings, widths)
  expect map.forget(fish, advised_radius(settings, length, range, widths)) > 0
  expect contents(map).is_empty()
}

test "a ball that's two cubes clear of a surface leaves it where it was" (seed: u32) {
  var rng = random.new(seed), map = SeabedMap(Settings { max_blocks: 64 })
  (site, normal) = (point_within(edit rng, 1.0), [up, any_direction(edit rng)][rng.below(2)])
  aside = any_square_to(normal, edit rng)
  sonar = site + (normal + aside * (2.0 * rng.float())) * 20.0
  readings = [-0.3, 0.0, 0.3].map(offset => reading_of(sonar, site + aside * offset))
  map.fuse_swath(sonar, readings, BeamWidths { across: 1.0, along: 2.0 })

  spots = List.filled_by(50, _ => site + normal.cross(point_within(edit rng, 0.1)))
  before = spots.map(at => map.cast_ray(at + normal, normal * -1.0))
  radius = 0.1 + rng.float()
  map.forget(site + normal * (radius + 0.1), radius)
  expect spots.map(at => map.cast_ray(at + normal, normal * -1.0)) == before
  expect not before.has(:unknown)
}
