import random
import vectors { vec3 }

import ./grid { block_key }

// Erases a ball from a space where every cube is observed, and returns the cubes that it cleared.
fn cleared_by(ball: Ball) -> Set<Cell> {
  var cleared = Set<Cell>(), count = 0
  keys = ball.box.keys_where(_ => true)
  expect keys.size == ball.box.block_count() and keys.all(key => ball.box.reaches(key))
  for key in keys {
    var block = [Packed(0x1_8000); cubes_per_block]
    count += ball.erase(key, edit block)
    expect ball.erase(key, edit block) == 0
    for index, cube in block {
      if cube == 0 { cleared.add(cell_in_block(key, index)) }
    }
  }

  expect count == cleared.size
  cleared
}

test "it clears the cubes that whole numbers say it has, ties included" (seed: u32) {
  var rng = random.new(seed)
  site = [0, -999_990, 999_990][rng.below(3)]
  size = [1.0, 0.05, 0.3, 1e-200, 1e200][rng.below(5)]

  // These are in halves of a cube, so that many centers are exactly at the radius.
  (x, y, z) = (2 * site + rng.between(-9, 9), rng.between(-9, 9), rng.between(-9, 9) - 2 * site)
  radius = rng.between(1, 14)
  in_meters = vec3(F64(x), F64(y), F64(z)) * (size / 2.0)
  ball = Ball(in_meters / size, F64(radius) * (size / 2.0) / size)

  var expected = Set<Cell>()
  for i in 0..24 * 24 * 24 {
    cell = Cell { x: site + i % 24 - 12, y: i / 24 % 24 - 12, z: i / 576 - 12 - site }
    (a, b, c) = (2 * cell.x + 1 - x, 2 * cell.y + 1 - y, 2 * cell.z + 1 - z)
    if a * a + b * b + c * c <= radius * radius { expected.add(cell) }
  }

  expect cleared_by(ball) == expected
}

test "a center that's only just beyond the radius is left out" {
  expect cleared_by(Ball(vec3(0.5, 0.5, 0.5), 1.0 - 1e-14)).size == 1
  expect cleared_by(Ball(vec3(999_999.5, 0.5, 0.5), 1.0 - 1e-8)).size == 1
  expect cleared_by(Ball(vec3(0.0, 0.0, 0.0), 0.0)).is_empty()
}

test "a ball that's larger than any map has every cube" (cell: Cell) {
  ball = Ball(vec3(1e6, -1e6, 0.0), each(4e6, 1e200, F64.max_value(), F64.infinity()))
  expect ball.has(cell) and ball.box.reaches(block_key(cell.address()))
  expect ball.box.block_count() == 1 << 54
}
