import random { Rng }

import ../demo/directions { any_direction, any_square_to }
import ../tests/helpers { one_degree }

// A beam that leans toward +y from straight down.
fn beam(degrees: F64, range: F64) -> Reading {
  Reading { direction: vec3(0.0, degrees.to_radians().sin(), -degrees.to_radians().cos()), range }
}

// The sonar is at the center of the cube (0, 0, 0), and cubes are 1 m wide.
fn strip_of(first: Reading, second: Reading, widths: BeamWidths = one_degree) -> Strip? {
  Strip.between(first, second, widths, vec3(0.5, 0.5, 0.5), 1.0, 4.0)
}

fn are_joined(a: Reading, b: Reading, widths: BeamWidths = one_degree) -> Bool {
  result = strip_of(a, b, widths) is not none
  expect (strip_of(b, a, widths) is not none) == result
  result
}

test "beams are joined from a thousandth of a degree apart, to a little over their width" {
  for degrees in [0.001_001, 0.5, 1.009] {
    expect are_joined(beam(0.0, 100.0), beam(degrees, 100.0))
  }

  for degrees in [0.0, 0.000_999, 1.011, 90.0, 179.5, 180.0] {
    expect not are_joined(beam(0.0, 100.0), beam(degrees, 100.0))
  }

  expect not are_joined(beam(0.0, 100.0), beam(2.0, 100.0), BeamWidths { across: 1.0, along: 9.0 })
}

test "ranges may differ by four times the gap at the shorter one" {
  // The gap is 1.7453.
  expect are_joined(beam(0.0, 100.0), beam(1.0, 106.98))
  expect not are_joined(beam(0.0, 100.0), beam(1.0, 106.99))
}

test "the larger width may cover 256 cubes at the longer range" {
  widths = each(BeamWidths { across: 1.0, along: 10.0 }, BeamWidths { across: 10.0, along: 1.0 })
  expect are_joined(beam(0.0, 1400.0), beam(1.0, 1466.7), widths)
  expect not are_joined(beam(0.0, 1400.0), beam(1.0, 1466.8), widths)
}

test "a strip measures along the line of sight, within its beams and its band" {
  // These echoes are on the plane 100 cubes below the sonar, at y = 0 and y = 17.6.
  (first, second) = (beam(0.0, 100.0), beam(10.0, 100.0 / 10.0.to_radians().cos()))
  widths = BeamWidths { across: 10.0, along: 10.0 }
  strip = each(strip_of(first, second, widths), strip_of(second, first, widths))
    else panic("they're joined")

  expect strip.level_at(Cell { x: 8, y: 17, z: -100 }) == 0
  expect strip.level_at(Cell { x: 0, y: 0, z: -99 }) == 8192
  expect strip.level_at(Cell { x: 0, y: 0, z: -103 }) == -24_575

  // This is 2 cubes above the strip, and 2.033 from it along its line of sight.
  expect strip.level_at(Cell { x: -8, y: 16, z: -98 }) == 16_654

  for (x, y, z) in [(9, 8, -100), (-9, 8, -100), (0, -1, -100), (0, 18, -100)] {
    expect strip.level_at(Cell { x, y, z }) is none
  }

  for z in [-96, -104, 100] { expect strip.level_at(Cell { x: 0, y: 8, z }) is none }
}

test "a strip that's next to the sonar observes nothing at it or behind it" {
  range = each(1.0, 1e-200, 5e-324)
  strip = strip_of(beam(-0.4, range), beam(0.4, range)) else panic("they're joined")
  expect strip.level_at(Cell { x: 0, y: 0, z: -2 }) == if range == 1.0 { -8192 } else { -16_383 }
  expect strip.level_at(Cell { x: 0, y: 0, z: 0 }) is none
  expect strip.level_at(Cell { x: 0, y: 0, z: 1 }) is none
}

// Returns two directions that are square to each other. Half of the time they're axes, where a
// strip's box fits it most closely.
fn any_two_directions(edit rng: Rng) -> (Vec3<F64>, Vec3<F64>) {
  if rng.below(2) == 0 {
    (axes, first) = ([vec3(1.0, 0.0, 0.0), vec3(0.0, -1.0, 0.0), vec3(0.0, 0.0, 1.0)], rng.below(3))
    return (axes[first], axes[(first + rng.between(1, 2)) % 3])
  }

  ahead = any_direction(edit rng)
  (ahead, any_square_to(ahead, edit rng))
}

// Returns a number from 0 to 1 that's usually one of the two, since the edges are what get lost.
fn any_share(edit rng: Rng) -> F64 { [0.0, 1.0, rng.float()][rng.below(3)] }

test "a strip of any size lists each cube that it observes, right up to its edges" (seed: u32) {
  var rng = random.new(seed)
  (ahead, aside) = any_two_directions(edit rng)
  widths = BeamWidths {
    across: [0.002, 1.0, 10.0][rng.below(3)],
    along: [0.002, 1.0, 10.0][rng.below(3)],
  }

  (angle, band) = (widths.across.to_radians(), [1.0, 4.0, 256.0][rng.below(3)])
  longest = min(255.0 / max(widths.across, widths.along).to_radians(), 900_000.0)
  longer = longest * [0.001, 0.1, 1.0][rng.below(3)]
  ranges = [longer, longer / (1.0 + 3.99 * angle * any_share(edit rng))]
  (a, b) = (ahead, ahead * angle.cos() + aside * angle.sin())
  (first, second) =
    (Reading { direction: a, range: ranges[0] }, Reading { direction: b, range: ranges[1] })
  origin = any_direction(edit rng) * 1000.0
  strip = (if rng.below(2) == 0 {
    Strip.between(first, second, widths, origin, 1.0, band)
  } else {
    Strip.between(second, first, widths, origin, 1.0, band)
  }) else panic("they're joined")

  var keys = Set<Address>(), found = List<Measurement>()
  strip.each_block(key => {
    expect not keys.has(key)
    keys.add(key)
  })

  for _ in 0..200 {
    between = (a * ranges[0]).mix(b * ranges[1], any_share(edit rng))
    tilt = widths.along.to_radians() * (any_share(edit rng) - 0.5)
    on_strip = between + ahead.cross(aside) * (between.length() * tilt.tan())
    point = on_strip + unit(on_strip) * (band * (2.0 * any_share(edit rng) - 1.0))
    cell = Cell.around(origin + point + any_direction(edit rng))
    level = strip.level_at(cell) else continue
    (key, index) = (grid.block_key(cell.address()), grid.index_in_block(cell.address()))
    strip.measure(key, edit found)
    expect keys.has(key) and found.count(listed => listed == Measurement { index, level }) == 1
  }
}
