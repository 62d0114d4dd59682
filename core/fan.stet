// Sixteen beams side by side, one in each lane of a vector.
import vectors { Vec3, vec3 }
import cpu/simd512

import ../seabed_map { Reading }
import ./grid { CellBox, is_in_reach, no_cells }
import ./limits { close_cubes }
import ./ray { cells_between, has_direction, unit }

pub const lanes = 16

pub type Lane = Int where 0 <= it < lanes

pub type Floats = [F64; lanes]

// Directions have a length of 1, and ranges are in cubes. Only the first `count` lanes are real
// beams, and the rest repeat the last of those.
pub data Fan {
  x: Floats = [0.0; lanes],
  y: Floats = [0.0; lanes],
  z: Floats = [0.0; lanes],
  range: Floats = [0.0; lanes],
  weight: [u16; lanes] = [0; lanes],
  count: Int where 0 <= it <= lanes = 0,
  // It has every cube that a beam passes through within the band around its echo.
  band_box: CellBox = no_cells,
  // It has those of them that a beam could leave able to stop a ray.
  solid_box: CellBox = no_cells,
}

// Returns a ping's readings as fans, in order, or none if any of them has a flaw. The origin and
// the band are in cubes.
pub fn fans_of(readings: [Reading], origin: Vec3<F64>, cube_size: F64, band: F64) -> List<Fan>? {
  var fans = List.filled(readings.size.ceil_div(lanes), Fan {})
  for i, edit fan in fans { fan.load(readings[i * lanes..]) }
  if aim(edit fans, origin, cube_size, band) { fans } else { none }
}

// Converts the readings to cubes, and returns false if one has a flaw. Each stage goes through the
// whole ping, so that one fan's divisions overlap with the next one's.
simd fn aim(edit fans: [Fan], origin: Vec3<F64>, cube_size: F64, band: F64) -> Bool {
  simd512.enable()
  for edit fan in fans {
    if not all_lanes(k => has_direction(fan.direction(k)) and fan.range[k] > 0.0) { return false }
    for k in 0..lanes { fan.set(k, unit(fan.direction(k)), fan.range[k] / cube_size) }
  }

  for edit fan in fans {
    if not all_lanes(k => is_in_reach(origin + fan.direction(k) * fan.range[k])) { return false }
    (low_x, high_x) = fan.span(origin.x, fan.x, _ => band, band)
    (low_y, high_y) = fan.span(origin.y, fan.y, _ => band, band)
    (low_z, high_z) = fan.span(origin.z, fan.z, _ => band, band)
    (bottom, top) = fan.span(origin.z, fan.z, k => solid_lead(fan.direction(k)), band)
    fan.band_box = CellBox { low: [low_x, low_y, low_z], high: [high_x, high_y, high_z] }
    fan.solid_box = CellBox { low: [low_x, low_y, bottom], high: [high_x, high_y, top] }
  }

  true
}

pub inline fn Fan.direction(self, lane: Lane) -> Vec3<F64> { vec3(@x[lane], @y[lane], @z[lane]) }

// Visits boxes that have all of `solid_box`'s cubes that matter. That's the box itself, unless the
// beams are so far apart that it would take in a lot of empty ground.
pub inline fn Fan.each_solid_box(self, origin: Vec3<F64>, band: F64, visit: fn(CellBox)) {
  if @solid_box.blocks_along(0) <= 24 and @solid_box.blocks_along(1) <= 24 {
    return visit(@solid_box)
  }

  for k in 0..@count {
    (near, far) = (@range[k] - solid_lead(@direction(k)), @range[k] + band)
    (low_x, high_x) = cells_between(origin.x, @x[k], near, far)
    (low_y, high_y) = cells_between(origin.y, @y[k], near, far)
    (low_z, high_z) = cells_between(origin.z, @z[k], near, far)
    visit(CellBox { low: [low_x, low_y, low_z], high: [high_x, high_y, high_z] })
  }
}

// Takes the first few readings as they are, still in meters.
inline fn Fan.load(edit self, readings: [Reading]) {
  @count = min(readings.size, lanes)
  if readings.size >= lanes {
    for k in 0..lanes { @load_lane(k, readings[k]) }
  } else {
    for k in 0..lanes { @load_lane(k, readings[min(k, readings.size - 1)]) }
  }
}

inline fn Fan.load_lane(edit self, lane: Lane, reading: Reading) {
  @set(lane, reading.direction, reading.range)
  @weight[lane] = u16(reading.weight)
}

inline fn Fan.set(edit self, lane: Lane, direction: Vec3<F64>, range: F64) {
  (@x[lane], @y[lane], @z[lane], @range[lane]) = (direction.x, direction.y, direction.z, range)
}

// An average is only solid if one of its measurements was. This is how far before its echo a beam
// can leave a solid cube: the limit for a close one, the way from a corner to the center, and the
// rounding of levels.
inline fn solid_lead(direction: Vec3<F64>) -> F64 {
  0.5 * (direction.x.abs() + direction.y.abs() + direction.z.abs()) + (close_cubes + 1.0 / 32.0)
}

// The same for all the beams, from `before` their echoes to `beyond` them.
inline fn Fan.span(
  self,
  origin: F64,
  direction: Floats,
  before: fn(Lane) -> F64,
  beyond: F64,
) -> (i32, i32) {
  var lows = [i32(0); lanes], highs = [i32(0); lanes]
  for k in 0..lanes {
    (lows[k], highs[k]) =
      cells_between(origin, direction[k], @range[k] - before(k), @range[k] + beyond)
  }

  var low = i32.max_value(), high = i32.min_value()
  for k in 0..lanes { (low, high) = (min(low, lows[k]), max(high, highs[k])) }
  (low, high)
}

pub inline fn all_lanes(test: fn(Lane) -> Bool) -> Bool {
  var failed: u32 = 0
  for k in 0..lanes {
    failed |= if test(k) { 0 } else { u32(1) << k }
  }

  failed == 0
}
