// Names each cube by one integer, so that a step to a neighbor is one addition, and finding a
// cube's block is one mask. Lengths and positions here are in cubes.
import vectors { Vec3, vec3 }

import ./cube { Packed }

const block_bits = 3

pub const block_side = 1 << block_bits
pub const cubes_per_layer = block_side * block_side
pub const cubes_per_block = block_side * cubes_per_layer

// The cubes of a block that are at one height. A block keeps its layers in order, from the lowest.
pub type Layer = [Packed; cubes_per_layer]

pub type LayerNumber = Int where 0 <= it < block_side

const axis_bits = 21
const axis_mask = (1 << axis_bits) - 1
const bias = 1 << (axis_bits - 1)

// How far a position may be from the origin on each axis. Addresses go about 48,000 cubes further,
// which leaves room for the band around a surface at the very edge.
pub const reach = 1_000_000.0

pub type Coordinate = Int where -bias <= it < bias

// The cube that spans from (x, y, z) to (x + 1, y + 1, z + 1).
pub data Cell { x: Coordinate, y: Coordinate, z: Coordinate }

// The cells from `low` to `high` on each axis, including both.
pub data CellBox { low: [i32; 3], high: [i32; 3] }

pub spec fn CellBox.has(self, x: i32, y: i32, z: i32) -> Bool {
  @low[0] <= x <= @high[0] and @low[1] <= y <= @high[1] and @low[2] <= z <= @high[2]
}

pub const no_cells = CellBox { low: [i32.max_value(); 3], high: [i32.min_value(); 3] }

pub inline fn CellBox.join(self, other: CellBox) -> CellBox {
  CellBox {
    low: [min(@low[0], other.low[0]), min(@low[1], other.low[1]), min(@low[2], other.low[2])],
    high: [
      max(@high[0], other.high[0]),
      max(@high[1], other.high[1]),
      max(@high[2], other.high[2]),
    ],
  }
}

pub spec fn CellBox.has_cell(self, cell: Cell) -> Bool {
  @has(i32(cell.x), i32(cell.y), i32(cell.z))
}

pub inline fn CellBox.between(low: Cell, high: Cell) -> CellBox {
  CellBox {
    low: [i32(low.x), i32(low.y), i32(low.z)],
    high: [i32(high.x), i32(high.y), i32(high.z)],
  }
}

pub inline fn Cell.box(self) -> CellBox { CellBox.between(self, self) }

// Converts a cell's coordinate to its block's, which counts whole blocks from the origin.
pub inline fn block_of(coordinate: Int) -> Int { coordinate >> block_bits }

// Returns how many blocks the box reaches into along an axis.
pub inline fn CellBox.blocks_along(self, axis: Int) -> Int {
  block_of(@high[axis]) - block_of(@low[axis]) + 1
}

pub fn CellBox.block_count(self) -> Int { @blocks_along(0) * @blocks_along(1) * @blocks_along(2) }

// Whether the box reaches into a block.
pub inline fn CellBox.reaches(self, key: Address) -> Bool {
  corner = Cell.at(key)
  block_of(@low[0]) <= block_of(corner.x) <= block_of(@high[0])
    and block_of(@low[1]) <= block_of(corner.y) <= block_of(@high[1])
    and block_of(@low[2]) <= block_of(corner.z) <= block_of(@high[2])
}

// Visits the coordinates of each block that the box reaches into, in the order of their keys.
pub inline fn CellBox.each_block(self, visit: fn(Int, Int, Int)) {
  for z in block_of(@low[2])..block_of(@high[2]) + 1 {
    for y in block_of(@low[1])..block_of(@high[1]) + 1 {
      for x in block_of(@low[0])..block_of(@high[0]) + 1 { visit(x, y, z) }
    }
  }
}

// Returns the keys that pass a test, of all the blocks that the box reaches into.
pub inline fn CellBox.keys_where(self, test: fn(Address) -> Bool) -> List<Address> {
  claim every key: Address {
    result.has(key) == (is_key(key) and @reaches(key) and test(key))
  }

  claim result.all_distinct(key => key)

  var keys = List<Address>()
  @each_block((x, y, z) => {
    invariant every key: Address { keys.has(key) == (@is_before(key, x, y, z) and test(key)) }

    key = key_at(x, y, z)
    if test(key) { keys.push(key) }
  })

  keys
}

// Returns the lowest cell of the block that has these coordinates.
pub inline fn Cell.corner_of(x: Int, y: Int, z: Int) -> Cell {
  Cell { x: x * block_side, y: y * block_side, z: z * block_side }
}

inline fn key_at(x: Int, y: Int, z: Int) -> Address {
  claim every key: Address {
    corner = Cell.at(key)
    (key == result)
      == (is_key(key)
        and block_of(corner.x) == x
        and block_of(corner.y) == y
        and block_of(corner.z) == z)
  }

  Cell.corner_of(x, y, z).address()
}

// Whether the box reaches into a block that comes before the one at (x, y, z), counted in blocks.
spec fn CellBox.is_before(self, key: Address, x: Int, y: Int, z: Int) -> Bool {
  corner = Cell.at(key)
  is_key(key)
    and @reaches(key)
    and (block_of(corner.z), block_of(corner.y), block_of(corner.x)) < (z, y, x)
}

// A cell's three coordinates, in 21 bits each. A block's key is the address of its lowest cube.
pub type Address = Int where it >= 0

// What a step of one cube along each axis adds to an address.
pub const x_stride = 1
pub const y_stride = 1 << axis_bits
pub const z_stride = 1 << (2 * axis_bits)

// Whether two cubes share a face.
pub spec fn are_neighbors(a: Address, b: Address) -> Bool {
  step = (a - b).abs()
  step == x_stride or step == y_stride or step == z_stride
}

const bits_within_block = (block_side - 1) * (x_stride + y_stride + z_stride)

// This is false for a NaN.
pub inline fn is_in_reach(point: Vec3<F64>) -> Bool {
  point.x.abs() <= reach and point.y.abs() <= reach and point.z.abs() <= reach
}

// Whether a cell has this point in it. That goes a little beyond the reach.
pub inline fn has_cell(point: Vec3<F64>) -> Bool {
  point.is_finite() and point.max_abs_component() < F64(bias)
}

pub inline fn coordinate_of(position: F64) -> Coordinate {
  claim F64(result) == position.floor()

  position.floor().to_int(-bias, bias - 1) else panic("positions are checked where they come in")
}

pub inline fn Cell.around(point: Vec3<F64>) -> Cell {
  claim result.has(point)

  Cell { x: coordinate_of(point.x), y: coordinate_of(point.y), z: coordinate_of(point.z) }
}

// The same for a point that may be beyond every cell, or infinitely far.
pub fn Cell.nearest(point: Vec3<F64>) -> Cell {
  Cell {
    x: nearest_coordinate(point.x),
    y: nearest_coordinate(point.y),
    z: nearest_coordinate(point.z),
  }
}

pub fn nearest_coordinate(position: F64) -> Coordinate {
  claim if position <= -F64(bias) { result == -bias }
  claim if position >= F64(bias) { result == bias - 1 }
  claim if position.abs() < F64(bias) { F64(result) == position.floor() }

  position.floor().to_int_clamped(-bias, bias - 1)
}

pub spec fn Cell.has(self, point: Vec3<F64>) -> Bool {
  F64(@x) == point.x.floor() and F64(@y) == point.y.floor() and F64(@z) == point.z.floor()
}

pub inline fn middle_of(coordinate: Int) -> F64 { F64(coordinate) + 0.5 }

pub inline fn Cell.center(self) -> Vec3<F64> { vec3(middle_of(@x), middle_of(@y), middle_of(@z)) }

pub inline fn Cell.address(self) -> Address {
  claim Cell.at(result) == self

  (@x + bias) * x_stride + (@y + bias) * y_stride + (@z + bias) * z_stride
}

// A quicker way to the address of the cube around a point, or one beside it, for use in a hint.
pub inline fn rough_address(point: Vec3<F64>) -> Address {
  x = (point.x + F64(bias)).to_int_clamped(0, axis_mask)
  y = (point.y + F64(bias)).to_int_clamped(0, axis_mask)
  z = (point.z + F64(bias)).to_int_clamped(0, axis_mask)
  x * x_stride + y * y_stride + z * z_stride
}

pub inline fn Cell.at(address: Address) -> Cell {
  Cell {
    x: (address & axis_mask) - bias,
    y: ((address >> axis_bits) & axis_mask) - bias,
    z: (address >> (2 * axis_bits)) - bias,
  }
}

pub inline fn block_key(address: Address) -> Address { address & ~bits_within_block }

pub spec fn is_key(address: Address) -> Bool { block_key(address) == address }

pub type CubeIndex = Int where 0 <= it < cubes_per_block

// Returns where a cube is kept in its block.
pub inline fn index_in_block(address: Address) -> CubeIndex {
  (address & 0o7)
    | ((address >> (axis_bits - 3)) & 0o70)
    | ((address >> (2 * axis_bits - 6)) & 0o700)
}

pub inline fn layer_in_block(address: Address) -> LayerNumber {
  index_in_block(address) / cubes_per_layer
}

pub inline fn address_in_block(key: Address, index: CubeIndex) -> Address {
  key
    | (index & 0o7)
    | ((index & 0o70) << (axis_bits - 3))
    | ((index & 0o700) << (2 * axis_bits - 6))
}

pub inline fn cell_in_block(key: Address, index: CubeIndex) -> Cell {
  Cell.at(address_in_block(key, index))
}

// A block's cubes go by rows within a layer.
pub proof fn cubes_are_in_order(key: Address, z: LayerNumber, k: Int) {
  require is_key(key), 0 <= k < cubes_per_layer

  spec address = address_in_block(key, z * cubes_per_layer + k)
  spec cell = Cell.at(address)
  spec corner = Cell.at(key)

  claim block_key(address) == key and index_in_block(address) == z * cubes_per_layer + k
  claim cell.x == corner.x + k % block_side
    and cell.y == corner.y + k / block_side
    and cell.z == corner.z + z
}

// A cell can be recovered from its block's key and its index there, so no two share a place.
pub proof fn each_cube_has_its_own_place(cell: Cell) {
  claim Cell.at(address_in_block(block_key(cell.address()), index_in_block(cell.address()))) == cell
}
