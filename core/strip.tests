import vectors { vec3 }

const one_degree = BeamWidths { across: 1.0, along: 1.0 }

// A beam that leans toward +y from straight down.
fn beam(degrees: F64, range: F64) -> Reading {
  Reading { direction: vec3(0.0, degrees.to_radians().sin(), -degrees.to_radians().cos()), range }
}

// The sonar is at the center of the cube (0, 0, 0), and cubes are 1 m wide.
fn strip_of(first: Reading, second: Reading, widths: BeamWidths = one_degree) -> Strip? {
  Strip.between(first, second, widths, vec3(0.5, 0.5, 0.5), 1.0, 4.0)
}

fn are_joined(a: Reading, b: Reading, widths: BeamWidths = one_degree) -> Bool {
  result = strip_of(a, b, widths) is not none
  expect (strip_of(b, a, widths) is not none) == result
  result
}

test "beams are joined from a thousandth of a degree apart, to a little over their width" {
  for degrees in [0.001_001, 0.5, 1.009] {
    expect are_joined(beam(0.0, 100.0), beam(degrees, 100.0))
  }

  for degrees in [0.0, 0.000_999, 1.011, 90.0, 179.5, 180.0] {
    expect not are_joined(beam(0.0, 100.0), beam(degrees, 100.0))
  }

  expect not are_joined(beam(0.0, 100.0), beam(2.0, 100.0), BeamWidths { across: 1.0, along: 9.0 })
}

test "ranges may differ by four times the gap at the shorter one" {
  // The gap is 1.7453.
  expect are_joined(beam(0.0, 100.0), beam(1.0, 106.98))
  expect not are_joined(beam(0.0, 100.0), beam(1.0, 106.99))
}

test "the larger width may cover 256 cubes at the longer range" {
  widths = each(BeamWidths { across: 1.0, along: 10.0 }, BeamWidths { across: 10.0, along: 1.0 })
  expect are_joined(beam(0.0, 1400.0), beam(1.0, 1466.7), widths)
  expect not are_joined(beam(0.0, 1400.0), beam(1.0, 1466.8), widths)
}

test "a strip measures along the line of sight, within its beams and its band" {
  // These echoes are on the plane 100 cubes below the sonar, at y = 0 and y = 17.6.
  (first, second) = (beam(0.0, 100.0), beam(10.0, 100.0 / 10.0.to_radians().cos()))
  widths = BeamWidths { across: 10.0, along: 10.0 }
  strip = each(strip_of(first, second, widths), strip_of(second, first, widths))
    else panic("they're joined")

  expect strip.level_at(Cell { x: 8, y: 17, z: -100 }) == 0
  expect strip.level_at(Cell { x: 0, y: 0, z: -99 }) == 8192
  expect strip.level_at(Cell { x: 0, y: 0, z: -103 }) == -24_575

  // This is 2 cubes above the strip, and 2.033 from it along its line of sight.
  expect strip.level_at(Cell { x: -8, y: 16, z: -98 }) == 16_654

  for (x, y, z) in [(9, 8, -100), (-9, 8, -100), (0, -1, -100), (0, 18, -100)] {
    expect strip.level_at(Cell { x, y, z }) is none
  }

  for z in [-96, -104, 100] { expect strip.level_at(Cell { x: 0, y: 8, z }) is none }
}

test "a strip that's next to the sonar observes nothing at it or behind it" {
  range = each(1.0, 1e-200, 5e-324)
  strip = strip_of(beam(-0.4, range), beam(0.4, range)) else panic("they're joined")
  expect strip.level_at(Cell { x: 0, y: 0, z: -2 }) == if range == 1.0 { -8192 } else { -16_383 }
  expect strip.level_at(Cell { x: 0, y: 0, z: 0 }) is none
  expect strip.level_at(Cell { x: 0, y: 0, z: 1 }) is none
}
