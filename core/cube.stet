// What the map knows about one cube, in four bytes.

// The level that stands for the full depth of the band around a surface.
pub const full_level = 32_767

// A signed distance to the surface. It's positive in the water, and negative behind the surface.
pub type Level = Int where -full_level <= it <= full_level

pub type Weight = Int where 1 <= it <= 65_535

// A weight of 0 means that no reading has reached the cube, and its level then means nothing.
pub data Cube { level: i16, weight: u16 }

pub const unobserved = Cube { level: 0, weight: 0 }

pub inline fn Cube.is_observed(self) -> Bool { @weight > 0 }

// Returns the cube with one more measurement in its average.
pub inline fn Cube.blend(self, level: Level, weight: Weight, max_weight: Weight) -> Cube {
  spec exact_total = Int(@weight) + weight
  spec exact_sum = Int(@level) * Int(@weight) + level * weight

  // The new level is the weighted average, to the nearest level.
  claim -exact_total <= 2 * (Int(result.level) * exact_total - exact_sum) <= exact_total
  claim result.weight == min(exact_total, max_weight)

  // It never leaves the range of what was measured, and an unobserved cube has no say in it.
  claim min(Int(@level), level) <= result.level <= max(Int(@level), level)
  claim if @weight == 0 { result.level == level }
  claim result.weight > 0
  claim never panics

  total = Int(@weight) + weight

  // The offset keeps the sum from being negative, so that both signs are rounded alike.
  offset = full_level + 1
  sum = (Int(@level) + offset) * Int(@weight) + (level + offset) * weight
  Cube { level: i16((sum + total / 2) / total - offset), weight: u16(min(total, max_weight)) }
}

// Returns where a ray meets a surface between one cube's center and the next one's, as a fraction
// of the way, or none if it's not known to.
//
// Usually that's where the sign changes. But a lone or a grazing beam may have observed only one
// side. So a cube whose level is within `touching` of zero stops the ray too, unless the next one
// comes as close or closer.
pub inline fn surface_between(from: Cube, to: Cube, touching: Level) -> F64? {
  spec changes_sign = to.weight > 0 and (from.level < 0 <= to.level or to.level < 0 <= from.level)
  spec is_closest = Int(from.level).abs() <= touching
    and (to.weight == 0 or Int(to.level).abs() > Int(from.level).abs())

  claim (result is not none) == (from.weight > 0 and (changes_sign or is_closest))

  if not from.is_observed() { return none }
  (here, next) = (Int(from.level), Int(to.level))
  if to.is_observed() and (here < 0) != (next < 0) { return F64(here) / F64(here - next) }
  if here.abs() <= touching and (not to.is_observed() or next.abs() > here.abs()) {
    0.0
  } else {
    none
  }
}
