// Walks a fan's beams side by side, and lists the cubes that each passes through and the level that
// it gives them. Lengths are in cubes.
//
// It's the arithmetic of ray.stet and ramp.stet, and gives exactly their answers. Their integers
// are held in floats here, since vectors can divide and compare those on every processor.
import vectors { Vec3, vec3 }

import ./cube { Lifted, full_level, lift }
import ./fan { Fan, Floats, all_lanes, lanes }
import ./floats { greater, lesser, small }
import ./ramp { fraction_bits }
import ./ray { is_behind, lead_in, max_period, ticks_per_cube }
import ./window { Place, nowhere, x_step, y_step, z_step }

// One cube of each beam, with a lifted level. A beam that has ended is `nowhere`. `at` is left for
// the window to fill in.
pub data Step {
  at: [u32; lanes] = [0; lanes],
  place: [Place; lanes] = [0; lanes],
  level: [Lifted; lanes] = [lift; lanes],
}

// A shorter trace is padded to this many steps, so that blending needn't look for its end before
// then.
pub const fewest_steps = 8

// A beam starts in one cube, and crosses at most 2 * band + 1 faces on each axis.
pub fn most_steps(band: Size) -> Size { 1 + 3 * (2 * band + 1) }

// Much beyond this range, a time in ticks has more digits than a float.
pub inline fn can_trace(fan: Fan) -> Bool { all_lanes(k => fan.range[k] <= 2_000_000.0) }

// Fills in the steps, with places from the window's corner, and returns how many the longest beam
// took.
pub inline fn trace(
  fan: Fan,
  origin: Vec3<F64>,
  band: F64,
  corner: Vec3<F64>,
  edit steps: [Step],
) -> Size {
  slope = F64(full_level << fraction_bits) / band
  var from = [0.0; lanes], end = [0.0; lanes]
  for k in 0..lanes {
    from[k] = fours_at(greater(fan.range[k] - band, 0.0))
    end[k] = fours_at(fan.range[k] + band)
  }

  x = Axis.new(origin.x, fan.x, from, slope, x_step, 0.0)
  y = Axis.new(origin.y, fan.y, from, slope, y_step, 1.0)
  z = Axis.new(origin.z, fan.z, from, slope, z_step, 2.0)
  var height = [0.0; lanes], place = [nowhere; lanes]
  for k in 0..lanes {
    cell = vec3(x.cell[k], y.cell[k], z.cell[k])
    to_echo = origin + fan.direction(k) * fan.range[k] - (cell + vec3(0.5, 0.5, 0.5))
    height[k] = to_echo.dot(fan.direction(k) * slope).trunc() * per_fraction + (F64(lift) + 0.5)
    place[k] = small((cell - corner).dot(vec3(F64(x_step), F64(y_step), F64(z_step))))
  }

  var next_x = copy x.next, next_y = copy y.next, next_z = copy z.next
  for count, edit step in steps {
    for k in 0..lanes {
      step.level[k] = u16(height[k].to_int_clamped(lift - full_level, lift + full_level))
      step.place[k] = place[k]
    }

    var going: u32 = 0
    for k in 0..lanes {
      time = lesser(lesser(next_x[k], next_y[k]), next_z[k])
      (is_x, is_y, is_z) = (next_x[k] == time, next_y[k] == time, next_z[k] == time)
      next_x[k] = if is_x { next_x[k] + x.period[k] } else { next_x[k] }
      next_y[k] = if is_y { next_y[k] + y.period[k] } else { next_y[k] }
      next_z[k] = if is_z { next_z[k] + z.period[k] } else { next_z[k] }
      height[k] -= if is_x { x.drop[k] } else if is_y { y.drop[k] } else { z.drop[k] }
      stride = if is_x { x.stride[k] } else if is_y { y.stride[k] } else { z.stride[k] }
      place[k] = if time < end[k] { place[k] +% stride } else { nowhere }
      going |= if time < end[k] { u32(1) << k } else { 0 }
    }

    if going == 0 and count + 1 >= fewest_steps { return count + 1 }
  }

  panic("there's a step for every cube in the band")
}

// Heights are in lifted levels, so dropping a fraction rounds them down.
const per_fraction = 1.0 / F64(1 << fraction_bits)

// Times are in fours of ticks, so a crossing's tag is in the quarters.
inline fn fours_at(distance: F64) -> F64 { ((distance + lead_in) * ticks_per_cube).floor() * 0.25 }

inline fn whole(fours: F64) -> F64 { lesser(fours, F64(max_period / 4)).floor() }

// The crossings of one axis, once those before the band have been made, and the cell they led to.
data Axis { next: Floats, period: Floats, cell: Floats, drop: Floats, stride: [Place; lanes] }

inline fn Axis.new(
  origin: F64,
  direction: Floats,
  from: Floats,
  slope: F64,
  stride: Place,
  tag: F64,
) -> Axis {
  var next = [0.0; lanes], period = [0.0; lanes], cell = [0.0; lanes], drop = [0.0; lanes]
  var strides = [stride; lanes]
  for k in 0..lanes {
    start = origin - direction[k] * lead_in
    offset = start - start.floor()
    gap = if direction[k] < 0.0 { offset } else { 1.0 - offset }
    fours = ticks_per_cube / direction[k].abs() * 0.25
    first = whole(greater(gap * fours, 0.0)) + tag * 0.25
    period[k] = whole(fours)
    crossings = ((from[k] - first) / period[k]).ceil()
    way = if direction[k] < 0.0 { -1.0 } else { 1.0 }
    reached = start.floor() + way * crossings
    more = if is_behind(reached, origin, direction[k]) { 1.0 } else { 0.0 }
    next[k] = first + (crossings + more) * period[k]
    cell[k] = reached + way * more
    drop[k] = (direction[k] * slope).abs().floor() * per_fraction
    strides[k] = if direction[k] < 0.0 { -stride } else { stride }
  }

  Axis { next, period, cell, drop, stride: strides }
}
