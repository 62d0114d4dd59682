// The distances from a surface that decide where a ray stops. Fusing goes by them too, when it
// tells the relief where a ray has to look.
import ../seabed_map { Band }
import ./cube { Level, Packed, full_level, has_weight, is_at_most, level_of }

// A cube touches a surface that's within this many cubes of its center.
const touching_cubes = 0.5

// It's close to one that's within this many. A beam can put a thin plate's own cubes that far off.
// At 1.5, a ray would stop at the sides of the smallest hole that `forget` can make.
pub const close_cubes = 1.4

// It's deep if it's more than this many behind one.
const deep_cubes = 3.0

// A steep step changes the distance by more than this many. Pings leave smaller steps all along a
// curved hull.
const steep_cubes = 1.75

// Those four distances as levels, for one depth of band. The last two can be beyond every level.
pub data Limits { touching: Level, close: Level, deep: Size, steep: Size }
  where 0 <= touching <= close

// `touching` is rounded up, so that a surface midway between two centers touches both. `deep` and
// `steep` are multiples of it.
pub fn Limits.new(band: Band) -> Limits {
  claim never panics

  per_cube = F64(full_level) / F64(band)
  touching = (touching_cubes * per_cube).ceil()
  Limits {
    touching: whole(touching),
    close: min(whole(close_cubes * per_cube), full_level),
    deep: whole(touching * (deep_cubes / touching_cubes)),
    steep: whole(touching * (steep_cubes / touching_cubes)),
  }
}

fn whole(level: F64) -> Int { level.floor().to_int() else panic("a band has some depth") }

pub inline fn Limits.is_close(self, cube: Packed) -> Bool {
  has_weight(cube) and level_of(cube).abs() <= @close
}

// A cube is solid if it's close to a surface or behind one. A ray only stops beside such a cube.
pub inline fn Limits.is_solid(self, cube: Packed) -> Bool { is_at_most(cube, @close) }

pub inline fn Limits.is_deep(self, cube: Packed) -> Bool {
  has_weight(cube) and level_of(cube) < -@deep
}

// Whether the distance falls so fast from one cube to its neighbor that it would reach zero in the
// next. That's how a surface is known to be near where the beams graze it.
pub inline fn Limits.is_steep(self, near: Packed, far: Packed) -> Bool {
  (least, most) = (Int(level_of(near)).abs(), Int(level_of(far)).abs())
  has_weight(near) and has_weight(far) and most - least > max(least, @steep)
}
