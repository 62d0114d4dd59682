test "a block is eight cubes wide, on both sides of the origin" (cell: Cell) {
  corner = Cell.at(block_key(cell.address()))
  expect corner.x == cell.x.floor_div(8) * 8
  expect corner.y == cell.y.floor_div(8) * 8
  expect corner.z == cell.z.floor_div(8) * 8
}

test "a point just below zero is in the cube below zero" {
  cell = Cell.around(vec3(-0.01, 0.0, 7.99))
  expect cell == Cell { x: -1, y: 0, z: 7 }
  expect cell.center() == vec3(-0.5, 0.5, 7.5)
}

expect is_in_reach(vec3(reach, -reach, 0.0))
expect not is_in_reach(vec3(0.0, 0.0, -reach - 1.0))
expect not is_in_reach(vec3(0.0, F64.nan(), 0.0))
