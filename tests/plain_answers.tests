// Compares the package with its plain version, on generated dives.
import random { Rng }
import vectors { vec3 }

import seabed_map { Point, Reading, Settings }

import ./helpers { point_within, reading_of }
import ./maps { Maps }

fn pick<T: Copy + Owned>(edit rng: Rng, choices: [T]) -> T { choices[rng.below(choices.size)] }

// Half of these have whole or tiny parts, so that lines go exactly along faces and through corners.
fn any_vector(edit rng: Rng) -> Point {
  if rng.below(2) == 0 { return point_within(edit rng, 1.0) }
  parts = [0.0, 0.0, -0.0, 1.0, -1.0, 0.5, -0.5, 1e-9, -1e-9, 1e-20, -1e-20, -1e-310]
  vec3(pick(edit rng, parts), pick(edit rng, parts), pick(edit rng, parts))
}

// Its length needn't be 1.
fn any_awkward_direction(edit rng: Rng) -> Point {
  loop {
    direction = any_vector(edit rng)
    if direction.length() > 0.1 { return direction }
  }
}

// Beams that are side by side, as a sonar's are, and now and then one that's astray. Lengths are
// in cubes.
fn any_fan(edit rng: Rng, range: F64, size: F64) -> List<Reading> {
  var direction = any_awkward_direction(edit rng)
  turn = any_vector(edit rng) * (pick(edit rng, [0.0, 0.02, 0.5, 3.0]) / max(range, 5.0))
  (noise, heaviest) = (pick(edit rng, [0.0, 0.3, 4.0]), pick(edit rng, [1, 1, 1, 9, 65_535]))
  List.filled_by(pick(edit rng, [1, 5, 16, 37, 64]), _ => {
    if (direction + turn).length() > 0.1 { direction += turn }
    Reading {
      direction: if rng.below(100) == 0 { any_awkward_direction(edit rng) } else { direction },
      range: (range + noise * rng.float()) * size,
      weight: rng.between(1, heaviest),
    }
  })
}

fn any_settings(edit rng: Rng) -> Settings {
  Settings {
    max_blocks: pick(edit rng, [1, 3, 20, 300]),
    cube_size: pick(edit rng, [1.0, 0.25, 0.05]),
    band: pick(edit rng, [1, 2, 4, 4, 9, 40]),
    max_weight: pick(edit rng, [1, 7, 1000, 1000, 65_535]),
  }
}

test "every cube and every ray is exactly what the plain version gives" (seed: u32) {
  var rng = random.new(seed)
  settings = any_settings(edit rng)
  size = settings.cube_size
  site = any_vector(edit rng) * pick(edit rng, [0.0, 0.0, 500.0, 990_000.0])
  var maps = Maps(settings)
  for _ in 0..4 {
    position = (site + any_vector(edit rng) * 8.0) * size
    range = pick(edit rng, [0.5, 3.0, 12.0, 12.0, 40.0, 700.0])
    readings = any_fan(edit rng, range, size)
    maps.fuse(position, readings)
    if rng.below(3) == 0 { maps.tuned.move_out_beyond(position, 10.0 * size) }
    if rng.below(3) == 0 { maps.tuned.bring_back_within(position, 30.0 * size) }

    for _ in 0..8 {
      maps.cast_ray_near(any_echo(edit rng, position, readings), edit rng)
    }
  }

  maps.expect_same_cubes()
}

test "every cube and every ray is the same when balls are forgotten between pings" (seed: u32) {
  var rng = random.new(seed)
  settings = any_settings(edit rng)
  size = settings.cube_size
  position = any_vector(edit rng) * (pick(edit rng, [8.0, 500.0, 990_000.0]) * size)
  fans = List.filled_by(2, _ => any_fan(edit rng, pick(edit rng, [3.0, 12.0, 40.0]), size))
  var maps = Maps(settings)
  for _ in 0..5 {
    readings = pick(edit rng, fans)
    maps.fuse(position, readings)
    if rng.below(3) == 0 { maps.tuned.move_out_beyond(position, 10.0 * size) }

    point = any_echo(edit rng, position, readings) + point_within(edit rng, size)
    radius = pick(edit rng, [1.0, 3.0, 10.0, 30.0, 1e4]) * (1.0 - 0.5 * rng.float()) * size
    maps.forget(point, radius)
    if rng.below(3) == 0 { maps.tuned.bring_back_within(position, 30.0 * size) }

    for _ in 0..6 {
      maps.cast_ray_near(any_echo(edit rng, position, readings), edit rng)
    }

    maps.expect_same_cubes()
  }
}

fn any_echo(edit rng: Rng, position: Point, readings: [Reading]) -> Point {
  reading = pick(edit rng, readings)
  position + reading.direction * (reading.range / reading.direction.length())
}

// Compares a ray that passes close to an echo.
fn Maps.cast_ray_near(self, echo: Point, edit rng: Rng) {
  size = @tuned.settings.cube_size
  direction = any_awkward_direction(edit rng)
  back = pick(edit rng, [0.0, 1.0, 6.0, 90.0])
  from = echo + (any_vector(edit rng) - direction * back) * size
  reach = (back + 20.0) * pick(edit rng, [0.5, 1.0, 2.0]) * size
  @cast_ray(from, direction, reach)
}

test "full layers are exported exactly too, from memory and from the store" {
  settings = Settings { cube_size: 0.25, max_blocks: 4 }
  var maps = Maps(settings)
  (sonar, weight) = (vec3(0.0, 0.0, 30.0), each(1, 100))
  readings = List.filled_by(24 * 24, i => {
    Reading { ..reading_of(sonar, vec3(F64(i % 24), F64(i / 24), 0.0) * 0.2), weight }
  })

  maps.fuse(sonar, readings)
  maps.expect_same_cubes()
}

test "a cube is the same as it outgrows the quick way to blend, and as it reaches its cap" {
  settings = Settings { max_blocks: 8, max_weight: each(1023, 1024, 1025, 65_535) }
  var rng = random.new(1)
  direction = vec3(0.1, 0.2, -1.0)
  readings = List.filled_by(1100, _ => Reading { direction, range: 7.0 + 0.02 * rng.float() })
  var maps = Maps(settings)
  maps.fuse(vec3(0.0, 0.0, 7.0), readings)
  maps.expect_same_cubes()
}

test "beams are the same on both sides of the longest range that's traced in floats" {
  range = each(1_999_990.0, 2_000_010.0, 3_400_000.0)
  readings = List.filled_by(16, i => {
    Reading { direction: vec3(1.0, 1.0 + 1e-7 * F64(i), -1.0), range: range + 0.37 * F64(i) }
  })

  settings = Settings { cube_size: 1.0, max_blocks: 64 }
  var maps = Maps(settings)
  maps.fuse(vec3(-999_000.3, -999_000.1, 999_000.7), readings)
  maps.expect_same_cubes()
}

test "beams are the same in a band that only just fits in the window, or doesn't" {
  settings = Settings { cube_size: 1.0, max_blocks: 64, band: each(250, 256) }
  readings =
    List.filled_by(3, i => Reading { direction: vec3(1.0, 0.01 * F64(i), 0.1), range: 400.0 })
  var maps = Maps(settings)
  maps.fuse(vec3(0.5, 0.5, 0.5), readings)
  maps.expect_same_cubes()
}
