test "a heavier measurement pulls the average further" {
  cube = unobserved.blend(-1000, 1, 100).blend(1000, 3, 100)
  expect cube == Cube { level: 500, weight: 4 }
}

test "a cube at its largest weight still follows new measurements" {
  var cube = Cube { level: 10_000, weight: 10 }
  for _ in 0..200 { cube = cube.blend(-10_000, 1, 10) }
  expect cube.weight == 10 and -10_000 <= cube.level <= -9_990
}

test "packing a cube loses nothing" (cube: Cube) { expect Cube.unpack(cube.pack()) == cube }

test "the quick way to blend gives the same cube, at the extremes and at every kind of tie" {
  for weight in 0..light_weights {
    half = (weight + 1) / 2
    far = 65_534 - 65_534 % (weight + 1) - half
    for gap in [0, half - 1, half, half + 1, far - 1, far, min(far + 1, 65_534), 65_534] {
      for side in [1, -1] {
        cube = Cube { level: i16(side * full_level), weight: u16(weight) }
        level = side * (full_level - gap.abs())
        expect blend_lightly(cube.pack(), u16(level + lift)) == cube.blend(level, 1, 65_535).pack()
      }
    }
  }

  expect blend_lightly(0, u16(lift - 5)) == unobserved.blend(-5, 1, 9).pack()
}
