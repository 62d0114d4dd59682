test "a heavier measurement pulls the average further" {
  cube = unobserved.blend(-1000, 1, 100).blend(1000, 3, 100)
  expect cube == Cube { level: 500, weight: 4 }
}

test "a cube at its largest weight still follows new measurements" {
  var cube = Cube { level: 10_000, weight: 10 }
  for _ in 0..200 { cube = cube.blend(-10_000, 1, 10) }
  expect cube.weight == 10 and -10_000 <= cube.level <= -9_990
}

test "a surface is nearer to the cube with the smaller distance, from either side" {
  water = Cube { level: 100, weight: 1 }
  hull = Cube { level: -300, weight: 9 }
  expect surface_between(water, hull, 50) == 0.25 and surface_between(hull, water, 50) == 0.75
  expect surface_between(water, water, 50) is none and surface_between(unobserved, hull, 50) is none
}

test "a cube that touches a surface stops a ray, unless the next one is as close" {
  close = Cube { level: 40, weight: 1 }
  far = Cube { level: 100, weight: 1 }
  expect surface_between(close, unobserved, 50) == 0.0 and surface_between(close, far, 50) == 0.0
  expect surface_between(close, close, 50) is none and surface_between(far, unobserved, 50) is none
}
