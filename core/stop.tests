import ./cube { unobserved }

test "a surface is nearer to the cube with the smaller distance, from either side" {
  water = Cube { level: 100, weight: 1 }
  hull = Cube { level: -300, weight: 9 }
  expect sign_change(water, hull) == 0.25 and sign_change(hull, water) == 0.75
  expect sign_change(water, water) is none and sign_change(unobserved, hull) is none
  expect not touches(water, water, 50) and not touches(unobserved, hull, 50)
}

test "a cube that touches a surface stops a ray, unless the next one is as close" {
  close = Cube { level: 40, weight: 1 }
  far = Cube { level: 100, weight: 1 }
  expect touches(close, unobserved, 50) and touches(close, far, 50)
  expect not touches(close, close, 50) and not touches(far, unobserved, 50)
  for (from, to) in [(close, unobserved), (close, far), (close, close), (far, unobserved)] {
    expect sign_change(from, to) is none
  }
}
