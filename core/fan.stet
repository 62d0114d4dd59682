// Sixteen beams side by side, one in each lane of a vector.
import vectors { Vec3, vec3 }
import cpu/simd512

import ../seabed_map { Reading }
import ./grid { CellBox, is_in_reach }
import ./ray { has_direction, slack, unit }

pub const lanes = 16

pub type Lane = Int where 0 <= it < lanes

pub type Floats = [F64; lanes]

// Directions have a length of 1, and ranges are in cubes. Only the first `count` lanes are real
// beams, and the rest repeat the last of those.
pub data Fan {
  x: Floats = [0.0; lanes],
  y: Floats = [0.0; lanes],
  z: Floats = [0.0; lanes],
  range: Floats = [0.0; lanes],
  weight: [u16; lanes] = [0; lanes],
  count: Int where 0 <= it <= lanes = 0,
  // It has every cube that a beam passes through within the band around its echo.
  band_box: CellBox = CellBox { low: [0, 0, 0], high: [0, 0, 0] },
}

// Returns a ping's readings as fans, in order, or none if any of them has a flaw. The origin and
// the band are in cubes.
pub fn fans_of(readings: [Reading], origin: Vec3<F64>, cube_size: F64, band: F64) -> List<Fan>? {
  var fans = List.filled(readings.size.ceil_div(lanes), Fan {})
  for i, edit fan in fans { fan.load(readings[i * lanes..]) }
  if aim(edit fans, origin, cube_size, band) { fans } else { none }
}

// Converts the readings to cubes, and returns false if one has a flaw. Each stage goes through the
// whole ping, so that one fan's divisions overlap with the next one's.
simd fn aim(edit fans: [Fan], origin: Vec3<F64>, cube_size: F64, band: F64) -> Bool {
  simd512.enable()
  for edit fan in fans {
    if not all_lanes(k => has_direction(fan.direction(k)) and fan.range[k] > 0.0) { return false }
    for k in 0..lanes { fan.set(k, unit(fan.direction(k)), fan.range[k] / cube_size) }
  }

  for edit fan in fans {
    if not all_lanes(k => is_in_reach(origin + fan.direction(k) * fan.range[k])) { return false }
    (low_x, high_x) = fan.span(origin.x, fan.x, band, band)
    (low_y, high_y) = fan.span(origin.y, fan.y, band, band)
    (low_z, high_z) = fan.span(origin.z, fan.z, band, band)
    fan.band_box = CellBox { low: [low_x, low_y, low_z], high: [high_x, high_y, high_z] }
  }

  true
}

pub inline fn Fan.direction(self, lane: Lane) -> Vec3<F64> { vec3(@x[lane], @y[lane], @z[lane]) }

// Takes the first few readings as they are, still in meters.
inline fn Fan.load(edit self, readings: [Reading]) {
  @count = min(readings.size, lanes)
  if readings.size >= lanes {
    for k in 0..lanes { @load_lane(k, readings[k]) }
  } else {
    for k in 0..lanes { @load_lane(k, readings[min(k, readings.size - 1)]) }
  }
}

inline fn Fan.load_lane(edit self, lane: Lane, reading: Reading) {
  @set(lane, reading.direction, reading.range)
  @weight[lane] = u16(reading.weight)
}

inline fn Fan.set(edit self, lane: Lane, direction: Vec3<F64>, range: F64) {
  (@x[lane], @y[lane], @z[lane], @range[lane]) = (direction.x, direction.y, direction.z, range)
}

// Returns the lowest and highest cell on one axis that a beam is in, from `before` its echo to
// `beyond` it.
inline fn Fan.span(self, origin: F64, direction: Floats, before: F64, beyond: F64) -> (i32, i32) {
  var lows = [i32(0); lanes], highs = [i32(0); lanes]
  for k in 0..lanes {
    near = origin + direction[k] * (@range[k] - before)
    far = origin + direction[k] * (@range[k] + beyond)
    lows[k] = small((lesser(near, far) - slack).floor())
    highs[k] = small((greater(near, far) + slack).floor())
  }

  var low = i32.max_value(), high = i32.min_value()
  for k in 0..lanes { (low, high) = (min(low, lows[k]), max(high, highs[k])) }
  (low, high)
}

pub inline fn all_lanes(test: fn(Lane) -> Bool) -> Bool {
  var failed: u32 = 0
  for k in 0..lanes {
    failed |= if test(k) { 0 } else { u32(1) << k }
  }

  failed == 0
}

// Vectors can only convert a float to an integer with limits like these, which no cell comes near.
pub inline fn small(x: F64) -> i32 { i32(x.to_int_clamped(-(1 << 30), 1 << 30)) }

// Each of these is one instruction. If `a` is a NaN, they return `b`.
pub inline fn lesser(a: F64, b: F64) -> F64 {
  if a < b { a } else { b }
}

pub inline fn greater(a: F64, b: F64) -> F64 {
  if a > b { a } else { b }
}
