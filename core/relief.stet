// Remembers, for each square tile of the ground, between which heights there are cubes that could
// stop a ray. So a ray can skip straight to the seabed, or pass over it, without looking for
// blocks.
//
// The finest tiles are 32 cubes wide, and each tier's are twice as wide as the last one's. The size
// is fixed, so the grid wraps around. Places that share a tile only make it rule out less.
import ./grid { Cell, CellBox, no_cells }

const finest_bits = 5

pub const finest_width = 1 << finest_bits

// The cells from `low` to `high`, including both. There are none if `low` is the greater.
pub data Heights { low: i32, high: i32 }

const no_heights = Heights { low: i32.max_value(), high: i32.min_value() }

inline fn Heights.join(self, other: Heights) -> Heights {
  Heights { low: min(@low, other.low), high: max(@high, other.high) }
}

inline fn Heights.has(self, other: Heights) -> Bool { (@low <= other.low) & (other.high <= @high) }

pub spec fn Heights.has_height(self, z: i32) -> Bool { @low <= z <= @high }

// The finest tier is a square of `1 << top` tiles a side, and tier `top` is one tile.
type Tier = Int where 0 <= it <= 16
type Tiers = Int where 0 <= it <= 17

// `tiles` has the tiers in order, from the coarsest. `bounds` is around every box that was added.
pub type Relief { top: Tier, tiles: List<Heights>, pub readonly bounds: CellBox = no_cells }
  claim @tiles.size == tiles_above(@top + 1)
  claim is_nested(@tiles, @top)

// Whether a ray has to look at this cell.
pub spec fn Relief.takes_in(self, x: i32, y: i32, z: i32) -> Bool {
  @bounds.has(x, y, z) and tile_at(@tiles, @top, 0, x, y).has_height(z)
}

pub spec fn Relief.takes_in_cell(self, cell: Cell) -> Bool {
  @takes_in(i32(cell.x), i32(cell.y), i32(cell.z))
}

pub spec fn Relief.has_all_of(self, before: Relief) -> Bool {
  every cell: Cell {
    if before.takes_in_cell(cell) { @takes_in_cell(cell) }
  }
}

// Its finest tier has at most `room` tiles.
pub fn Relief.new(room: Size) -> Relief {
  top = (room.bit_width() - 1) / 2
  Relief { top, tiles: List.filled(tiles_above(top + 1), no_heights) }
}

// How many tiles there are in the coarsest few tiers.
inline fn tiles_above(tiers: Tiers) -> Size {
  claim never panics

  0x5555_5555_5555 & ((1 << (2 * tiers)) - 1)
}

inline fn index_of(top: Tier, tier: Tier, x: i32, y: i32) -> Size {
  claim tier > top or result == place_of(top, tier, x, y)

  bits = top - tier
  mask = (1 << bits) - 1
  column = (Int(x) >> (finest_bits + tier)) & mask
  row = (Int(y) >> (finest_bits + tier)) & mask
  tiles_above(bits) + (row << bits) + column
}

inline fn Relief.tile(self, tier: Tier, x: i32, y: i32) -> Heights {
  @tiles[index_of(@top, tier, x, y)]
}

// Returns heights that take in every box that was added over a rectangle of cells.
pub inline fn Relief.over(self, low_x: i32, low_y: i32, high_x: i32, high_y: i32) -> Heights {
  claim every x: i32 {
    every y: i32 {
      every z: i32 {
        if low_x <= x <= high_x and low_y <= y <= high_y and @takes_in(x, y, z) {
          result.has_height(z)
        }
      }
    }
  }

  // The rectangle is no wider than this tier's tiles, so those at its corners cover it.
  tier = min((Int(max(high_x - low_x, high_y - low_y)) >> finest_bits).bit_width(), @top)
  prove every x: i32 {
    every y: i32 {
      if low_x <= x <= high_x and low_y <= y <= high_y {
        is_at_a_corner(@top, tier, x, y, low_x, low_y, high_x, high_y)
      }
    }
  } by {
    corners_cover(@top, tier, x, y, low_x, low_y, high_x, high_y)
  }

  @tile(tier, low_x, low_y)
    .join(@tile(tier, high_x, low_y))
    .join(@tile(tier, low_x, high_y).join(@tile(tier, high_x, high_y)))
}

pub inline fn Relief.add(edit self, box: CellBox) {
  claim every x: i32 {
    every y: i32 {
      every z: i32 {
        if box.has(x, y, z) or (old self).takes_in(x, y, z) { @takes_in(x, y, z) }
      }
    }
  }

  @bounds = @bounds.join(box)
  heights = Heights { low: box.low[2], high: box.high[2] }
  (left, right) = (box.low[0] >> finest_bits, box.high[0] >> finest_bits)
  for row in box.low[1] >> finest_bits..(box.high[1] >> finest_bits) + 1 {
    invariant every x: i32 {
      every y: i32 {
        if left <= x >> finest_bits <= right and box.low[1] <= y and y >> finest_bits < row {
          tile_at(@tiles, @top, 0, x, y).has(heights)
        }
      }
    }

    spec before = @tiles
    for column in left..right + 1 {
      invariant @top == old @top
        and @bounds == (old @bounds).join(box)
        and have_grown(@tiles, before)
      invariant every x: i32 {
        every y: i32 {
          if left <= x >> finest_bits < column and y >> finest_bits == row {
            tile_at(@tiles, @top, 0, x, y).has(heights)
          }
        }
      }

      @take_in(column, row, heights)
    }
  }
}

// The column and the row are those of a tile in the finest tier.
inline fn Relief.take_in(edit self, column: i32, row: i32, heights: Heights) {
  claim @top == old @top and @bounds == old @bounds and have_grown(@tiles, old @tiles)
  claim every x: i32 {
    every y: i32 {
      if x >> finest_bits == column and y >> finest_bits == row {
        tile_at(@tiles, @top, 0, x, y).has(heights)
      }
    }
  }

  (first_x, first_y) = (column * finest_width, row * finest_width)
  if not @tile(0, first_x, first_y).has(heights) { @raise(first_x, first_y, heights) }
}

fn Relief.raise(edit self, x: i32, y: i32, heights: Heights) {
  claim @top == old @top and @bounds == old @bounds and have_grown(@tiles, old @tiles)
  claim tile_at(@tiles, @top, 0, x, y).has(heights)

  for tier in 0..@top + 1 {
    invariant every done in 0..tier { tile_at(@tiles, @top, done, x, y).has(heights) }
    invariant every i in tiles_above(@top)..@tiles.size {
      @tiles[i]
        == if tier > 0 and i == place_of(@top, 0, x, y) {
          (old @tiles)[i].join(heights)
        } else {
          (old @tiles)[i]
        }
    }

    edit tile = @tiles[index_of(@top, tier, x, y)]
    tile = tile.join(heights)
  }

  prove every other_x: i32 {
    every other_y: i32 {
      every tier in 0..=@top {
        if place_of(@top, 0, other_x, other_y) == place_of(@top, 0, x, y) {
          place_of(@top, tier, other_x, other_y) == place_of(@top, tier, x, y)
        }
      }
    }
  } by {
    tiles_nest(@top, tier, x, y, other_x, other_y)
  }
}

// What `index_of` gives. Only the finest tier's tiles come after `tiles_above(top)`.
spec fn place_of(top: Tier, tier: Tier, x: i32, y: i32) -> Int {
  opaque

  require tier <= top
  claim 0 <= result < tiles_above(top + 1) and (result >= tiles_above(top)) == (tier == 0) by {
    cases top, tier
  }

  mask = (1 << (top - tier)) - 1
  column = (Int(x) >> (finest_bits + tier)) & mask
  row = (Int(y) >> (finest_bits + tier)) & mask
  tiles_above(top - tier) + (row << (top - tier)) + column
}

spec fn tile_at(tiles: [Heights], top: Tier, tier: Tier, x: i32, y: i32) -> Heights {
  require tier <= top

  tiles.get(place_of(top, tier, x, y)) else no_heights
}

// Each tile takes in all the finest ones that are under it.
spec fn is_nested(tiles: [Heights], top: Tier) -> Bool {
  every x: i32 {
    every y: i32 {
      every tier in 0..=top {
        tile_at(tiles, top, tier, x, y).has(tile_at(tiles, top, 0, x, y))
      }
    }
  }
}

spec fn have_grown(tiles: [Heights], before: [Heights]) -> Bool {
  tiles.size == before.size and every i in 0..tiles.size { tiles[i].has(before[i]) }
}

// Two cells that share a tile in the finest tier share one in every tier.
proof fn tiles_nest(top: Tier, tier: Tier, x: i32, y: i32, other_x: i32, other_y: i32) {
  require tier <= top, place_of(top, 0, x, y) == place_of(top, 0, other_x, other_y)
  claim place_of(top, tier, x, y) == place_of(top, tier, other_x, other_y)

  unfold place_of(top, 0, x, y)
  unfold place_of(top, 0, other_x, other_y)
  unfold place_of(top, tier, x, y)
}

spec fn is_at_a_corner(
  top: Tier,
  tier: Tier,
  x: i32,
  y: i32,
  low_x: i32,
  low_y: i32,
  high_x: i32,
  high_y: i32,
) -> Bool {
  require tier <= top

  place = place_of(top, tier, x, y)
  place == place_of(top, tier, low_x, low_y)
    or place == place_of(top, tier, high_x, low_y)
    or place == place_of(top, tier, low_x, high_y)
    or place == place_of(top, tier, high_x, high_y)
}

proof fn corners_cover(
  top: Tier,
  tier: Tier,
  x: i32,
  y: i32,
  low_x: i32,
  low_y: i32,
  high_x: i32,
  high_y: i32,
) {
  require tier <= top, low_x <= x <= high_x, low_y <= y <= high_y
  require tier == top or max(high_x - low_x, high_y - low_y) < finest_width << tier
  claim is_at_a_corner(top, tier, x, y, low_x, low_y, high_x, high_y)

  shift = finest_bits + tier
  prove tier == top
      or Int(x) >> shift == Int(low_x) >> shift
      or Int(x) >> shift == Int(high_x) >> shift by {
    cases tier
  }

  prove tier == top
    or Int(y) >> shift == Int(low_y) >> shift
    or Int(y) >> shift == Int(high_y) >> shift
}
