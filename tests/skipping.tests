// A ray skips most of its way. These tests put a surface just where a skip that went too far would
// lose it, and compare the answer with the plain version's, which skips nothing.
import random { Rng }
import vectors { vec3 }

import seabed_map { BeamWidths, Reading, SeabedMap, Settings }

import ../core/grid { Address, Cell }
import ../demo/directions { down, east }
import ./helpers { Swath, any_swath, is_at, origin, point_within, reading_of }
import ./maps { Maps }

// Cubes are 1 m wide, so every length here is in cubes too.
fn new_maps(max_blocks: Int, band: Int) -> Maps {
  Maps(Settings { max_blocks, band, cube_size: 1.0 })
}

test "a ray finds a thin surface at every distance, where the relief can't rule anything out" {
  direction = each(east, vec3(-0.6, 0.8, 0.0), vec3(0.48, -0.64, 0.6), down)
  target = vec3(0.5, 0.5, 0.5)

  // With so little memory the relief is one tile, and the echoes all around make it tall.
  var maps = new_maps(max_blocks: 3, band: 1)
  for corner in [vec3(600.0, 600.0, 600.0), vec3(-600.0, -600.0, -600.0)] {
    maps.fuse(origin, [reading_of(origin, corner)])
  }

  // The ray mustn't answer with the second surface either.
  for beyond in [0.1, 20.0] {
    maps.fuse(target - direction * 5.0, [Reading { direction, range: 5.0 + beyond }])
  }

  // That takes in the ends of its first three strides.
  for quarters in 4..2000 {
    back = F64(quarters) / 4.0
    expect is_at(maps.tuned.cast_ray(target - direction * back, direction), back + 0.1)
  }
}

// Lone beams, whose echoes are far apart or all on one patch of ground.
fn sparse_maps(edit rng: Rng) -> Maps {
  var maps = new_maps([1, 16, 1024][rng.below(3)], [1, 2, 4, 9][rng.below(4)])
  (width, height) = ([4.0, 60.0, 300.0][rng.below(3)], [0.0, 0.05, 1.0][rng.below(3)])
  position = point_within(edit rng, 200.0)
  maps.fuse(position, List.filled_by(rng.between(1, 5), _ => {
    reading_of(position, point_within(edit rng, width) * vec3(1.0, 1.0, height))
  }))

  maps
}

test "a ray at any cube of a sparse map, from any side, stops where the plain one does" (
  seed: u32,
) {
  var rng = random.new(seed)
  maps = sparse_maps(edit rng)
  maps.cast_rays_at(maps.plain.cubes.keys(), edit rng)
}

test "a ray at any cube of a swath, from any side, stops where the plain one does" (seed: u32) {
  var rng = random.new(seed)
  var maps = new_maps([1, 16, 1024][rng.below(3)], [1, 2, 4, 9][rng.below(4)])
  site = point_within(edit rng, [10.0, 990_000.0][rng.below(2)])
  for _ in 0..rng.between(1, 2) {
    target = site + point_within(edit rng, 40.0)
    Swath { position, readings, widths } = any_swath(edit rng, target, 1.0)
    maps.fuse_swath(position, readings, widths)
  }

  maps.expect_same_cubes()
  var addresses = maps.plain.cubes.keys()
  rng.shuffle(edit addresses)
  maps.cast_rays_at(addresses.first_items(100), edit rng)
}

fn Maps.cast_rays_at(self, addresses: [Address], edit rng: Rng) {
  var hits = 0
  for address in addresses {
    for flatness in [0.0, 0.03, 1.0, 30.0] {
      raw = point_within(edit rng, 1.0) * vec3(1.0, 1.0, flatness)
      direction = raw / raw.length()
      back = [1.0, 20.0, 300.0][rng.below(3)] * rng.float()
      from = Cell.at(address).center() + point_within(edit rng, 0.5) - direction * back
      :surface(distance) = @cast_ray(from, direction, back + 5.0) else continue
      hits += 1

      // A surface still counts at the very end of a ray's range.
      if distance > 0.0 {
        expect @tuned.cast_ray(from, direction, distance) == :surface(distance)
      }
    }
  }

  expect hits > 0
}

test "a ray finds the widest strip anywhere on it, however it's tilted" (seed: u8) {
  var rng = random.new(seed), map = SeabedMap(Settings { cube_size: 1.0, max_blocks: 1024 })
  ahead = point_within(edit rng, 1.0).normalize_or_zero()
  aside = ahead.cross(point_within(edit rng, 1.0)).normalize_or_zero()

  // The strip is 250 cubes square, and its beams are at the middles of two sides.
  (sonar, across) = (ahead * -1440.0, aside * 125.0)
  readings = [reading_of(sonar, across * -1.0), reading_of(sonar, across)]
  map.fuse_swath(sonar, readings, BeamWidths { across: 10.0, along: 10.0 })
  for _ in 0..200 {
    spot = point_within(edit rng, 118.0)
    target = aside * spot.x + ahead.cross(aside) * spot.y
    direction = point_within(edit rng, 1.0).normalize_or_zero()
    steepness = direction.dot(ahead).abs()
    if steepness < 0.25 { continue }
    expect map.cast_ray(target - direction * 300.0, direction) is :surface(distance)
      and (distance - 300.0).abs() * steepness < 1.5
  }
}
