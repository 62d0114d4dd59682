// A ball of space, as the cubes whose centers are in it. Lengths are in cubes.
import vectors { Vec3 }

import ./cube { Packed, has_weight }
import ./grid {
  Address, Cell, CellBox, Coordinate, CubeIndex, block_of, cell_in_block, cubes_per_block,
  is_in_reach, is_key,
}

// Converting from meters moves a center by less than this share of the lengths that are involved.
const rounding = 4.0 * F64.epsilon()

// `box` is around every cube that it has.
pub type Ball { middle: Vec3<F64>, radius: F64, pub readonly box: CellBox }
  claim every cell: Cell {
    if @has(cell) { @box.has_cell(cell) }
  }

// Whether it takes away what a cube of a block holds.
pub spec fn Ball.clears(self, key: Address, index: CubeIndex, cube: Packed) -> Bool {
  has_weight(cube) and @has(cell_in_block(key, index))
}

// The radius may be infinite. It's lengthened a little, so that rounding never leaves out a center
// that's exactly on it.
pub fn Ball.new(middle: Vec3<F64>, given_radius: F64) -> Ball {
  proved require is_in_reach(middle), given_radius >= 0.0

  // That adds at most a hundred-millionth of a cube, to any radius that fits in a map.
  claim identical(result.middle, middle)
  claim if given_radius <= 4e6 {
    given_radius - 1e-8 <= result.radius <= given_radius + 1e-8
  } else {
    result.radius >= 3.9e6
  }

  prove 0.0 <= middle.max_abs_component() <= grid.reach
  radius = given_radius + rounding * (given_radius + middle.max_abs_component())
  prove radius >= 0.0
  proof box_spans_ball(middle, radius)
  low = Cell.nearest(middle.map(at => at - radius))
  high = Cell.nearest(middle.map(at => at + radius))
  Ball { middle, radius, box: CellBox.between(low, high) }
}

pub inline fn Ball.has(self, cell: Cell) -> Bool {
  (cell.center() - @middle).length_squared() <= @radius * @radius
}

// Only a block that its box reaches into can lose a cube.
pub proof fn has_only_near_cubes(ball: Ball, key: Address, index: CubeIndex) {
  claim if is_key(key) and ball.has(cell_in_block(key, index)) { ball.box.reaches(key) }

  (cell, corner) = (cell_in_block(key, index), Cell.at(key))
  prove if is_key(key) {
    block_of(cell.x) == block_of(corner.x)
      and block_of(cell.y) == block_of(corner.y)
      and block_of(cell.z) == block_of(corner.z)
  }
}

// Whether it has none of a block's observed cubes.
pub inline fn Ball.spares(self, key: Address, cube_at: fn(CubeIndex) -> Packed) -> Bool {
  claim result == every index: CubeIndex { not @clears(key, index, cube_at(index)) }

  cubes_per_block.all_below(index => {
    not (has_weight(cube_at(index)) and @has(cell_in_block(key, index)))
  })
}

// Clears the observed cubes that it has in one block, and returns how many there were.
pub fn Ball.erase(self, key: Address, edit block: [Packed]) -> Size {
  require block.size == cubes_per_block
  claim every i: CubeIndex {
    block[i] == if @clears(key, i, (old block)[i]) { 0 } else { (old block)[i] }
  }

  claim result == range_list(0, cubes_per_block).count(i => @clears(key, i, (old block)[i]))

  var count = 0
  for index in 0..cubes_per_block {
    invariant count == range_list(0, index).count(i => @clears(key, i, (old block)[i]))

    if has_weight(block[index]) and @has(cell_in_block(key, index)) {
      block[index] = 0
      count += 1
    }
  }

  count
}

spec fn is_spanned(at: Coordinate, middle: F64, radius: F64) -> Bool {
  grid.nearest_coordinate(middle - radius) <= at <= grid.nearest_coordinate(middle + radius)
}

proof fn box_spans_ball(middle: Vec3<F64>, radius: F64) {
  require is_in_reach(middle), radius >= 0.0
  claim every cell: Cell {
    if (cell.center() - middle).length_squared() <= radius * radius {
      is_spanned(cell.x, middle.x, radius)
        and is_spanned(cell.y, middle.y, radius)
        and is_spanned(cell.z, middle.z, radius)
    }
  } by {
    // A center that's within the radius is within it on each axis.
    offset = cell.center() - middle
    prove offset.x * offset.x <= radius * radius
    prove offset.y * offset.y <= radius * radius
    prove offset.z * offset.z <= radius * radius
    box_spans_axis(cell.x, middle.x, radius)
    box_spans_axis(cell.y, middle.y, radius)
    box_spans_axis(cell.z, middle.z, radius)
  }
}

// A cube that's outside the box has its center half a cube beyond the radius, which is far more
// than rounding can make up. A radius that's larger than the map spans every coordinate.
proof fn box_spans_axis(at: Coordinate, middle: F64, radius: F64) {
  spec offset = grid.middle_of(at) - middle

  require middle.abs() <= grid.reach, radius >= 0.0, offset * offset <= radius * radius

  claim is_spanned(at, middle, radius)

  if radius <= 2.1e6 {
    size = offset.abs()
    prove size <= 2.1e6 and size * size <= radius * radius
    prove (size - radius) * (size + radius) <= 0.02
    if size > radius + 0.25 {
      prove size - radius >= 0.2 and size + radius >= 0.2
      prove (size - radius) * (size + radius) >= 0.03
    }

    prove size <= radius + 0.25
    prove middle - radius <= F64(at) + 0.9
    prove middle + radius >= F64(at) + 0.1
    prove F64(grid.nearest_coordinate(middle + radius)) >= F64(at) - 0.95
    prove F64(grid.nearest_coordinate(middle - radius)) <= F64(at) + 0.95
  } else {
    prove middle - radius <= -1.1e6
    prove middle + radius >= 1.1e6
  }
}
