// A box that lines up with the axes. It lets a ray start where the map does, and end there too.
import vectors { Vec3, vec3 }

import ./grid { CellBox }

pub type Bounds { low: Vec3<F64>, high: Vec3<F64> }

pub fn Bounds.empty() -> Bounds {
  corner = vec3(F64.infinity(), F64.infinity(), F64.infinity())
  Bounds { low: corner, high: corner * -1.0 }
}

pub inline fn Bounds.include(edit self, box: CellBox) {
  @low = @low.min(vec3(F64(box.low[0]), F64(box.low[1]), F64(box.low[2])))
  @high = @high.max(vec3(F64(box.high[0] + 1), F64(box.high[1] + 1), F64(box.high[2] + 1)))
}

// Narrows a stretch of a ray, between the distances `from` and `to`, to the part that's inside the
// box or within `margin` of it on every axis. Returns none if no part is.
pub inline fn Bounds.clip(
  self,
  origin: Vec3<F64>,
  direction: Vec3<F64>,
  margin: F64,
  from: F64,
  to: F64,
) -> (F64, F64)? {
  if @low.x > @high.x { return none }

  var near = from, far = to
  for axis in 0..3 {
    below = @low.component(axis) - margin - origin.component(axis)
    above = @high.component(axis) + margin - origin.component(axis)
    speed = direction.component(axis)
    if speed == 0.0 {
      if below > 0.0 or above < 0.0 { return none }
    } else {
      near = max(near, min(below / speed, above / speed))
      far = min(far, max(below / speed, above / speed))
    }
  }

  if near <= far { (near, far) } else { none }
}
