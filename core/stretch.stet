// Narrows a ray down to the part that's within some cells. Lengths are in cubes.
import vectors { Vec3 }

import ./floats { greater, lesser }
import ./grid { CellBox }
import ./ray { slack }

// The part of a ray between two distances along it.
pub data Stretch { near: F64, far: F64 }

pub inline fn Stretch.length(self) -> F64 { @far - @near }

pub inline fn Stretch.is_empty(self) -> Bool { @near > @far }

pub spec fn Stretch.has(self, distance: F64) -> Bool { @near <= distance and distance < @far }

// Returns how far a ray goes for each cube that it moves along an axis. One that hardly moves, or
// doesn't at all, gets a pace that's far beyond the map but still finite.
pub inline fn pace_of(speed: F64) -> F64 {
  pace = 1.0 / greater(speed.abs(), 1e-30)
  if speed < 0.0 { -pace } else { pace }
}

// Narrows it to the cells from `low` to `high` on one axis, with slack for a walk's rounding.
pub inline fn Stretch.between(self, low: i32, high: i32, origin: F64, pace: F64) -> Stretch {
  (to_low, to_high) =
    ((F64(low) - (origin + slack)) * pace, (F64(high) - (origin - 1.0 - slack)) * pace)
  Stretch {
    near: greater(if pace < 0.0 { to_high } else { to_low }, @near),
    far: lesser(if pace < 0.0 { to_low } else { to_high }, @far),
  }
}

// Narrows it to the part that's inside a box.
pub inline fn Stretch.inside(self, box: CellBox, origin: Vec3<F64>, pace: Vec3<F64>) -> Stretch {
  @between(box.low[0], box.high[0], origin.x, pace.x)
    .between(box.low[1], box.high[1], origin.y, pace.y)
    .between(box.low[2], box.high[2], origin.z, pace.z)
}
