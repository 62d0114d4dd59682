test "a heavier measurement pulls the average further" {
  cube = unobserved.blend(-1000, 1, 100).blend(1000, 3, 100)
  expect cube == Cube { level: 500, weight: 4 }
}

test "a cube at its largest weight still follows new measurements" {
  var cube = Cube { level: 10_000, weight: 10 }
  for _ in 0..200 { cube = cube.blend(-10_000, 1, 10) }
  expect cube.weight == 10 and -10_000 <= cube.level <= -9_990
}

test "a surface is nearer to the cube with the smaller distance, from either side" {
  water = Cube { level: 100, weight: 1 }
  hull = Cube { level: -300, weight: 9 }
  expect surface_between(water, hull) == 0.25 and surface_between(hull, water) == 0.75
  expect surface_between(water, water) is none and surface_between(unobserved, hull) is none
}
