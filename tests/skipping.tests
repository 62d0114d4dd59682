// A ray skips most of its way. These tests put a surface just where a skip that went too far would
// lose it, and compare the answer with the plain version's, which skips nothing.
import random { Rng }
import vectors { vec3 }

import seabed_map { Point, Reading, SeabedMap, Settings, Sighting }

import ../core/grid { Cell }
import ./helpers { east, origin, point_within, reading_of }
import ./plain { PlainMap }

// Cubes are 1 m wide, so every length here is in cubes too.
data Maps { tuned: SeabedMap, plain: PlainMap }

fn Maps.new(max_blocks: Int, band: Int) -> Maps {
  settings = Settings { max_blocks, band, cube_size: 1.0 }
  Maps { tuned: SeabedMap(settings), plain: PlainMap { settings } }
}

fn Maps.fuse(edit self, position: Point, readings: [Reading]) {
  @tuned.fuse(position, readings)
  @plain.fuse(position, readings)
}

fn Maps.cast_ray(self, from: Point, direction: Point, range: F64) -> Sighting {
  sighting = @tuned.cast_ray(from, direction, range)
  expect sighting == @plain.cast_ray(from, direction, range)
  sighting
}

test "a ray finds a thin surface at every distance, where the relief can't rule anything out" {
  direction = each(east, vec3(-0.6, 0.8, 0.0), vec3(0.48, -0.64, 0.6), vec3(0.0, 0.0, -1.0))
  target = vec3(0.5, 0.5, 0.5)

  // With so little memory the relief is one tile, and the echoes all around make it tall.
  var maps = Maps(max_blocks: 3, band: 1)
  for corner in [vec3(600.0, 600.0, 600.0), vec3(-600.0, -600.0, -600.0)] {
    maps.fuse(origin, [reading_of(origin, corner)])
  }

  // The ray mustn't answer with the second surface either.
  for beyond in [0.1, 20.0] {
    maps.fuse(target - direction * 5.0, [Reading { direction, range: 5.0 + beyond }])
  }

  // That takes in the ends of its first three strides.
  for quarters in 4..2000 {
    back = F64(quarters) / 4.0
    expect maps.tuned.cast_ray(target - direction * back, direction) is :surface(distance)
      and distance.is_near(back + 0.1, 0.001)
  }
}

// Lone beams, whose echoes are far apart or all on one patch of ground.
fn sparse_maps(edit rng: Rng) -> Maps {
  var maps = Maps([1, 16, 1024][rng.below(3)], [1, 2, 4, 9][rng.below(4)])
  (width, height) = ([4.0, 60.0, 300.0][rng.below(3)], [0.0, 0.05, 1.0][rng.below(3)])
  position = point_within(edit rng, 200.0)
  maps.fuse(position, List.filled_by(rng.between(1, 5), _ => {
    reading_of(position, point_within(edit rng, width) * vec3(1.0, 1.0, height))
  }))

  maps
}

test "a ray at any cube of a sparse map, from any side, stops where the plain one does" (
  seed: u32,
) {
  var rng = random.new(seed), hits = 0
  maps = sparse_maps(edit rng)
  for address, _ in maps.plain.cubes {
    for flatness in [0.0, 0.03, 1.0, 30.0] {
      raw = point_within(edit rng, 1.0) * vec3(1.0, 1.0, flatness)
      direction = raw / raw.length()
      back = [1.0, 20.0, 300.0][rng.below(3)] * rng.float()
      from = Cell.at(address).center() + point_within(edit rng, 0.5) - direction * back
      :surface(distance) = maps.cast_ray(from, direction, back + 5.0) else continue
      hits += 1

      // A surface still counts at the very end of a ray's range.
      if distance > 0.0 {
        expect maps.tuned.cast_ray(from, direction, distance) == :surface(distance)
      }
    }
  }

  expect hits > 0
}
