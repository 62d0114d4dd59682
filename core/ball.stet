// A ball of space, as the cubes whose centers are in it. Lengths are in cubes.
import vectors { Vec3 }

import ./cube { Packed, has_weight }
import ./grid { Address, Cell, Coordinate, CubeIndex, block_side, cell_in_block, cubes_per_block }

// Converting from meters moves a center by less than this share of the lengths that are involved.
const rounding = 4.0 * F64.epsilon()

// `low` and `high` are the corners of a box around every cube that it has.
pub type Ball { middle: Vec3<F64>, radius: F64, low: Cell, high: Cell }

// The radius may be infinite. It's lengthened a little, so that rounding never leaves out a center
// that's exactly on it.
pub fn Ball.new(middle: Vec3<F64>, given_radius: F64) -> Ball {
  radius = given_radius + rounding * (given_radius + middle.max_abs_component())
  Ball {
    middle,
    radius,
    low: Cell.nearest(middle.map(at => at - radius)),
    high: Cell.nearest(middle.map(at => at + radius)),
  }
}

pub inline fn Ball.has(self, cell: Cell) -> Bool {
  (cell.center() - @middle).length_squared() <= @radius * @radius
}

// Whether a block reaches into its box.
pub inline fn Ball.is_near(self, key: Address) -> Bool {
  corner = Cell.at(key)
  @low.x - block_side < corner.x <= @high.x
    and @low.y - block_side < corner.y <= @high.y
    and @low.z - block_side < corner.z <= @high.z
}

// How many blocks are near it, whether or not a map has them.
pub fn Ball.block_count(self) -> Int {
  blocks_along(@low.x, @high.x) * blocks_along(@low.y, @high.y) * blocks_along(@low.z, @high.z)
}

fn blocks_along(low: Coordinate, high: Coordinate) -> Int { (high >> 3) - (low >> 3) + 1 }

// Returns the keys that pass a test, of all the blocks that are near it.
pub inline fn Ball.keys_where(self, test: fn(Address) -> Bool) -> List<Address> {
  var keys = List<Address>()
  for z in @low.z >> 3..(@high.z >> 3) + 1 {
    for y in @low.y >> 3..(@high.y >> 3) + 1 {
      for x in @low.x >> 3..(@high.x >> 3) + 1 {
        key = Cell { x: x * block_side, y: y * block_side, z: z * block_side }.address()
        if test(key) { keys.push(key) }
      }
    }
  }

  keys
}

// Whether it has none of a block's observed cubes.
pub inline fn Ball.spares(self, key: Address, cube_at: fn(CubeIndex) -> Packed) -> Bool {
  cubes_per_block.all_below(index => {
    not (has_weight(cube_at(index)) and @has(cell_in_block(key, index)))
  })
}

// Clears the observed cubes that it has in one block, and returns how many there were.
pub fn Ball.erase(self, key: Address, edit block: [Packed]) -> Size {
  require block.size == cubes_per_block

  var count = 0
  for index in 0..cubes_per_block {
    if has_weight(block[index]) and @has(cell_in_block(key, index)) {
      block[index] = 0
      count += 1
    }
  }

  count
}
