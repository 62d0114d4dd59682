// Walks along a straight line, through every cube or block that it passes. Lengths are in cubes.
//
// Progress along a ray is a "time", which is an integer. Each axis crosses a cube's face at exactly
// regular times, and the low two bits of those times are the axis, so no two crossings tie. A walk
// that starts partway along therefore meets the very same cubes as one that came all the way, even
// through a corner. With floats, a query could step around the cubes that a reading had filled.
import vectors { Vec3 }

import ./floats { greater, lesser, small }
import ./grid {
  Address, Cell, are_neighbors, block_key, block_side, coordinate_of, x_stride, y_stride, z_stride,
}

pub const ticks_per_cube = 4_294_967_296.0

// This is longer than any walk, so an axis that the ray doesn't move along is never crossed.
pub const max_period = 1 << 56

// Time starts a cube before the origin, since a surface at the origin lies between that cube and
// the next.
pub const lead_in = 1.0

// A walk's crossings are rounded to ticks, but even across the whole map that keeps it well within
// this distance of its true line.
pub const slack = 1.0 / 64.0

// A beam that leaves a cube this soon after it starts has only touched it. Rounding alone can put a
// sensor that's on a face a little to either side.
const shortest_visit = 1e-6

pub type Time = Int where 0 <= it <= max_period

pub inline fn time_at(distance: F64) -> Time {
  ((distance + lead_in) * ticks_per_cube).to_int(0, max_period)
    else panic("a walk stays within the map's reach")
}

// The low two bits of a crossing's time, which are 0, 1 or 2 for x, y or z.
pub type Tag = Int where 0 <= it <= 3

// The crossings of one axis: when the next one is, how often they come, and what each adds to the
// address.
data Axis { next: Int, period: Int, stride: Int }

inline fn Axis.new(position: F64, direction: F64, stride: Int, tag: Tag) -> Axis {
  offset = position - F64(coordinate_of(position))
  gap = if direction < 0.0 { offset } else { 1.0 - offset }
  period = ticks_per_cube / direction.abs()
  Axis {
    next: (whole_ticks(gap * period) & ~3) | tag,
    period: whole_ticks(period) & ~3,
    stride: if direction < 0.0 { -stride } else { stride },
  }
}

// A direction with no part along an axis gives an infinite time there. If the ray also starts on a
// face, it gives a NaN, which becomes 0.
inline fn whole_ticks(ticks: F64) -> Time { ticks.to_int_clamped(0, max_period) }

// Makes every crossing before `time`, and returns what they add to the address.
inline fn Axis.skip_to(edit self, time: Int) -> Int {
  crossings = max(time - @next + @period - 1, 0) / @period
  @next += crossings * @period
  crossings * @stride
}

// Makes the next crossing if the walk is in a cell that's behind the sensor.
inline fn Axis.leave_behind(edit self, cell: Int, sensor: F64, direction: F64) -> Int {
  if is_behind(F64(cell), sensor, direction) { @cross_at(@next) } else { 0 }
}

// Whether a beam has no part in a cell because that's behind its sensor, on one axis.
pub inline fn is_behind(cell: F64, sensor: F64, direction: F64) -> Bool {
  start = sensor + direction * shortest_visit
  if direction < 0.0 { cell >= start } else { cell + 1.0 <= start }
}

// Makes the next crossing if it's at `time`. A branch here would be mispredicted on most steps.
inline fn Axis.cross_at(edit self, time: Int) -> Int {
  mask = -Int(@next == time)
  @next += @period & mask
  @stride & mask
}

// Keeps only the crossings that leave a block, for a walk that's now at this coordinate.
inline fn Axis.by_blocks(self, coordinate: Int) -> Axis {
  within = coordinate.floor_mod(block_side)
  cubes_ahead = if @stride < 0 { within } else { block_side - 1 - within }
  Axis {
    next: @next + cubes_ahead * @period,
    period: block_side * @period,
    stride: block_side * @stride,
  }
}

// A position on a ray. `entered` is when the walk came to `address`, or else when it started there.
pub type Walk {
  x: Axis,
  y: Axis,
  z: Axis,
  pub readonly address: Address,
  pub readonly entered: Int,
}

// No two of its crossings tie, and each moves it by one cube.
pub spec fn Walk.is_by_cubes(self) -> Bool {
  @x.is_by_cubes(x_stride, 0) and @y.is_by_cubes(y_stride, 1) and @z.is_by_cubes(z_stride, 2)
}

spec fn Axis.is_by_cubes(self, stride: Int, tag: Int) -> Bool {
  @next.floor_mod(4) == tag and @period.floor_mod(4) == 0 and @stride.abs() == stride
}

// Returns a walk by cubes, at time 0. The direction's length is 1.
pub inline fn Walk.new(origin: Vec3<F64>, direction: Vec3<F64>) -> Walk {
  claim result.is_by_cubes()

  start = origin - direction * lead_in
  Walk {
    x: Axis.new(start.x, direction.x, x_stride, 0),
    y: Axis.new(start.y, direction.y, y_stride, 1),
    z: Axis.new(start.z, direction.z, z_stride, 2),
    address: Cell.around(start).address(),
    entered: 0,
  }
}

// Returns a walk along a beam, from `near` or else from its sensor. The times can't tell whether a
// face that the sensor is on has been crossed yet, so that goes by where the sensor is.
pub inline fn Walk.of_beam(sensor: Vec3<F64>, direction: Vec3<F64>, near: F64) -> Walk {
  walk = Walk(sensor, direction).skipped_to(time_at(max(near, 0.0)))
  cell = Cell.at(walk.address)
  var x = walk.x, y = walk.y, z = walk.z
  address = walk.address
    + x.leave_behind(cell.x, sensor.x, direction.x)
    + y.leave_behind(cell.y, sensor.y, direction.y)
    + z.leave_behind(cell.z, sensor.z, direction.z)
  Walk { x, y, z, address, entered: walk.entered }
}

// Returns the walk as it will be once it has made every crossing before `time`.
pub inline fn Walk.skipped_to(self, time: Int) -> Walk {
  claim if @is_by_cubes() { result.is_by_cubes() }

  var x = @x, y = @y, z = @z
  address = @address + x.skip_to(time) + y.skip_to(time) + z.skip_to(time)
  Walk { x, y, z, address, entered: time }
}

// Returns the walk as it will be just after the crossing at `time`.
pub inline fn Walk.crossed_to(self, time: Int) -> Walk {
  claim if @is_by_cubes() { result.is_by_cubes() }

  Walk { ..@skipped_to(time + 1), entered: time }
}

// Turns a walk by cubes into one by whole blocks, whose address is a block's key.
pub inline fn Walk.by_blocks(self) -> Walk {
  cell = Cell.at(@address)
  Walk {
    x: @x.by_blocks(cell.x),
    y: @y.by_blocks(cell.y),
    z: @z.by_blocks(cell.z),
    address: block_key(@address),
    entered: @entered,
  }
}

// Moves to a neighbor that shares a face, and returns the axis that it moved along.
pub inline fn Walk.step(edit self) -> ignorable Tag {
  claim if (old self).is_by_cubes() { @is_by_cubes() and are_neighbors(old @address, @address) }

  time = min(@x.next, min(@y.next, @z.next))
  @address += @x.cross_at(time) + @y.cross_at(time) + @z.cross_at(time)
  @entered = time
  time & 3
}

// Outside this range, the squares that make up a length have overflowed or lost their digits.
pub inline fn has_direction(vector: Vec3<F64>) -> Bool {
  F64.smallest_normal() <= vector.length_squared() <= F64.max_value()
}

pub inline fn unit(vector: Vec3<F64>) -> Vec3<F64> { vector * (1.0 / vector.length()) }

// Returns the lowest and highest cell that a line is in on one axis, between two distances along
// it.
pub inline fn cells_between(origin: F64, direction: F64, near: F64, far: F64) -> (i32, i32) {
  (a, b) = (origin + direction * near, origin + direction * far)
  (small((lesser(a, b) - slack).floor()), small((greater(a, b) + slack).floor()))
}
