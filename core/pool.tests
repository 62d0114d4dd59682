test "a removed block's slot is reused, and no other block is touched" {
  var pool = Pool.new(2)
  (first, second) = (pool.add(8), pool.add(16))
  pool.block(first).fill(1)
  pool.block(second).fill(2)
  expect pool.remove(8) == first and pool.block(first).all(cube => cube == 1)
  expect pool.find(8) is none and pool.remove(8) is none

  expect pool.add(24) == first and pool.cubes.size == start_of(2) and pool.size() == 2
  pool.block(first).fill(3)
  expect pool.find(16) == second and pool.block(second).all(cube => cube == 2)
}
