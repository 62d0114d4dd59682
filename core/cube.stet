// What the map knows about one cube, in four bytes.

// The level that stands for the full depth of the band around a surface.
pub const full_level = 32_767

// A signed distance to the surface. It's positive in the water, and negative behind the surface.
pub type Level = Int where -full_level <= it <= full_level

// A weight is kept in 16 bits.
pub type Weight = Int where 1 <= it <= 65_535

// A weight of 0 means that no reading has reached the cube, and its level then means nothing.
pub data Cube { level: i16, weight: u16 }

pub const unobserved = Cube { level: 0, weight: 0 }

pub inline fn Cube.is_observed(self) -> Bool { @weight > 0 }

// Adding this to a level makes it positive.
pub const lift = full_level + 1

pub type Lifted = u16 where it > 0

// A cube in one word, with its weight in the high half and its lifted level in the low half. It's 0
// until it's observed.
pub type Packed = u32

// No reading gives a level below -full_level, so only an unobserved cube's low half is 0. SeabedMap
// claims this of every cube in a map.
pub spec fn is_well_formed(packed: Packed) -> Bool { (packed > 0xffff) == (packed & 0xffff > 0) }

// Whatever readings a cube is given, it stays well formed, and stays observed if it was.
pub spec fn may_follow(before: Packed, after: Packed) -> Bool {
  after == before or not is_well_formed(before) or (is_well_formed(after) and after > 0xffff)
}

pub inline fn Cube.pack(self) -> Packed {
  claim Cube.unpack(result) == self

  u32(Int(@weight) * 65_536 + (Int(@level) + lift))
}

pub inline fn Cube.unpack(packed: Packed) -> Cube {
  Cube { level: i16(level_of(packed)), weight: u16(weight_of(packed)) }
}

pub inline fn level_of(packed: Packed) -> i32 { i32(packed & 0xffff) - lift }

pub inline fn has_weight(packed: Packed) -> Bool {
  claim result == Cube.unpack(packed).is_observed()

  packed > 0xffff
}

pub inline fn weight_of(packed: Packed) -> Int { Int(packed >> 16) }

// Returns the cube with one more measurement in its average.
pub inline fn Cube.blend(self, level: Level, weight: Weight, max_weight: Weight) -> Cube {
  spec exact_total = Int(@weight) + weight
  spec exact_sum = Int(@level) * Int(@weight) + level * weight

  // The new level is the weighted average, to the nearest level.
  claim -exact_total <= 2 * (Int(result.level) * exact_total - exact_sum) <= exact_total
  claim result.weight == min(exact_total, max_weight)

  // It never leaves the range of what was measured, and an unobserved cube has no say in it.
  claim min(Int(@level), level) <= result.level <= max(Int(@level), level)
  claim if @weight == 0 { result.level == level }
  claim result.weight > 0
  claim never panics

  total = Int(@weight) + weight

  // Lifting keeps the sum from being negative, so that both signs are rounded alike.
  sum = (Int(@level) + lift) * Int(@weight) + (level + lift) * weight
  Cube { level: i16((sum + total / 2) / total - lift), weight: u16(min(total, max_weight)) }
}

// A cube is light if it weighs less than this.
pub const light_weights = 1024

// Blends a lifted level of weight 1 into a light cube, just as `blend` would if there were no cap
// on its weight. It multiplies instead of dividing, and never takes the word apart.
pub inline fn blend_lightly(packed: Packed, lifted: Lifted) -> Packed {
  require weight_of(packed) < light_weights
  claim result == Cube.unpack(packed).blend(Int(lifted) - lift, 1, 65_535).pack()
  claim may_follow(packed, result)

  weight = weight_of(packed)
  proof scaling_divides(weight, Int(packed & 0xffff), lifted)
  change = (Int(lifted) - Int(packed)) * shares.scale[weight] + shares.offset[weight]

  // The claim shows that this never wraps, and a guard would slow the hottest loop.
  u32.wrap(Int(packed) + (change >> share_bits))
}

const share_bits = 30

type LightWeight = Int where 0 <= it < light_weights
type Scale = Int where 0 <= it <= 1 << share_bits
type Offset = Int where 0 <= it <= 1 << (share_bits + 18)

fn scale_for(weight: LightWeight) -> Int { (1 << share_bits) / (weight + 1) }

// The terms put back the weight that was subtracted with the level, add 1 to it, round to the
// nearest level, and make up for the fraction that the scale has lost.
fn offset_for(weight: LightWeight) -> Int {
  claim never panics

  weight * 65_536 * scale_for(weight) + (65_536 << share_bits) + (1 << (share_bits - 1)) + 65_536
}

type Shares { scale: [Scale; light_weights], offset: [Offset; light_weights] }
  claim every weight in 0..light_weights {
    @scale[weight] == scale_for(weight) and @offset[weight] == offset_for(weight)
  }

const shares = make_shares()

fn make_shares() -> Shares {
  var scale: [Scale; light_weights] = [0; light_weights]
  var offset: [Offset; light_weights] = [0; light_weights]
  for weight in 0..light_weights {
    (scale[weight], offset[weight]) = (scale_for(weight), offset_for(weight))
  }

  Shares { scale, offset }
}

// The levels are lifted.
proof fn scaling_divides(weight: Size, from: Int, to: Int) {
  require weight < light_weights, 0 <= from <= 65_535, 0 <= to <= 65_535

  spec total = weight + 1
  spec average = (from * weight + to + total / 2) / total
  spec change = (to - (weight * 65_536 + from)) * scale_for(weight) + offset_for(weight)

  claim change >> share_bits == 65_536 + average - from

  (scale, gap, moved) = (scale_for(weight), to - from, average - from)
  left = gap * scale + (1 << 29) + 65_536 - moved * (1 << 30)

  // What's left over, once the whole levels have been taken away, is less than one more.
  prove 0 <= left < 1 << 30
}

// Whether a cube is observed, and its level is no higher than a limit. The subtraction wraps for an
// unobserved cube, which leaves it out.
pub inline fn is_at_most(packed: Packed, limit: Level) -> Bool {
  claim if is_well_formed(packed) { result == (has_weight(packed) and level_of(packed) <= limit) }

  Int((packed -% 1) & 0xffff) < lift + limit
}
