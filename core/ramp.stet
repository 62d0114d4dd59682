// The signed distance from a cube's center to an echo, measured along the beam. Each step of a walk
// lowers it by a fixed amount for that axis, so it's kept in fixed point and costs one subtraction.
import vectors { Vec3 }

import ./cube { Level, full_level }
import ./ray { Tag }

pub const fraction_bits = 24

pub type Ramp { height: Int, drops: [Int; 4] }

// Lengths are in cubes, and the center is that of the walk's first cube.
pub inline fn Ramp.new(
  center: Vec3<F64>,
  echo: Vec3<F64>,
  direction: Vec3<F64>,
  band: F64,
) -> Ramp {
  slope = direction * (F64(full_level << fraction_bits) / band)
  half_level = 1 << (fraction_bits - 1)
  Ramp {
    height: whole((echo - center).dot(slope)) + half_level,
    drops: [whole(slope.x.abs()), whole(slope.y.abs()), whole(slope.z.abs()), 0],
  }
}

// The center of the first or last cube can be a little outside the band.
pub inline fn Ramp.level(self) -> Level {
  (@height >> fraction_bits).clamp(-full_level, full_level)
}

pub inline fn Ramp.step(edit self, axis: Tag) { @height -= @drops[axis] }

inline fn whole(x: F64) -> Int {
  x.to_int(-(1 << 50), 1 << 50) else panic("a walk starts within the band")
}
