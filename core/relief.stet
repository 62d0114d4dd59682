// Remembers, for each square tile of the ground, between which heights there are cubes that could
// stop a ray. So a ray can skip straight to the seabed, or pass over it, without looking for
// blocks.
//
// The finest tiles are 32 cubes wide, and each tier's are twice as wide as the last one's. The size
// is fixed, so the grid wraps around. Places that share a tile only make it rule out less.
import ./grid { CellBox, no_cells }

const finest_bits = 5

pub const finest_width = 1 << finest_bits

// The cells from `low` to `high`, including both. There are none if `low` is the greater.
pub data Heights { low: i32, high: i32 }

const no_heights = Heights { low: i32.max_value(), high: i32.min_value() }

inline fn Heights.join(self, other: Heights) -> Heights {
  Heights { low: min(@low, other.low), high: max(@high, other.high) }
}

inline fn Heights.has(self, other: Heights) -> Bool { (@low <= other.low) & (other.high <= @high) }

// The finest tier is a square of `1 << top` tiles a side, and tier `top` is one tile.
type Tier = Int where 0 <= it <= 16

// `tiles` has the tiers in order, from the coarsest. `bounds` is around every box that was added.
pub type Relief { top: Tier, tiles: List<Heights>, pub readonly bounds: CellBox = no_cells }

// Its finest tier has at most `room` tiles.
pub fn Relief.new(room: Size) -> Relief {
  top = (room.bit_width() - 1) / 2
  Relief { top, tiles: List.filled(tiles_above(top + 1), no_heights) }
}

// How many tiles there are in the coarsest few tiers.
inline fn tiles_above(tiers: Int) -> Size { 0x5555_5555_5555 & ((1 << (2 * tiers)) - 1) }

inline fn Relief.index_of(self, tier: Tier, x: i32, y: i32) -> Size {
  bits = @top - tier
  mask = (1 << bits) - 1
  column = (Int(x) >> (finest_bits + tier)) & mask
  row = (Int(y) >> (finest_bits + tier)) & mask
  tiles_above(bits) + (row << bits) + column
}

inline fn Relief.tile(self, tier: Tier, x: i32, y: i32) -> Heights { @tiles[@index_of(tier, x, y)] }

// Returns heights that take in every box that was added over a rectangle of cells.
pub inline fn Relief.over(self, low_x: i32, low_y: i32, high_x: i32, high_y: i32) -> Heights {
  // The rectangle is no wider than this tier's tiles, so those at its corners cover it.
  tier = min((Int(max(high_x - low_x, high_y - low_y)) >> finest_bits).bit_width(), @top)
  @tile(tier, low_x, low_y)
    .join(@tile(tier, high_x, low_y))
    .join(@tile(tier, low_x, high_y).join(@tile(tier, high_x, high_y)))
}

pub inline fn Relief.add(edit self, box: CellBox) {
  @bounds = @bounds.join(box)
  heights = Heights { low: box.low[2], high: box.high[2] }
  for y in box.low[1] >> finest_bits..=box.high[1] >> finest_bits {
    for x in box.low[0] >> finest_bits..=box.high[0] >> finest_bits {
      if not @tile(0, x * finest_width, y * finest_width).has(heights) {
        @raise(x * finest_width, y * finest_width, heights)
      }
    }
  }
}

fn Relief.raise(edit self, x: i32, y: i32, heights: Heights) {
  for tier in 0..=@top {
    edit tile = @tiles[@index_of(tier, x, y)]
    tile = tile.join(heights)
  }
}
