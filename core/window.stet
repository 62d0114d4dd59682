// Remembers where the blocks around the latest echoes are in memory, so that fusing finds a cube
// with no hashing and no branch. It covers 64 x 64 x 16 blocks, and slides along as the echoes do.
import vectors { Vec3, vec3 }

import ./fan { lanes }
import ./grid { Address, Cell, CellBox, block_side, cubes_per_block, is_key }
import ./trace { Step }

// A cube's coordinates from the window's corner, in 9, 9 and 7 bits.
pub type Place = i32

pub const nowhere: Place = -1

pub const x_step = 1
pub const y_step = 1 << 9
pub const z_step = 1 << 18

const sides = [512, 512, 128]

// A block's coordinates from the window's corner, in 6, 6 and 4 bits.
pub type Pane = u16

const panes = 1 << 16

pub inline fn pane_of(place: Place) -> Pane {
  u16.wrap(((place >> 3) & 0x3f) | ((place >> 6) & 0xfc0) | ((place >> 9) & 0xf000))
}

pub inline fn index_of(place: Place) -> i32 {
  (place & 0o7) | ((place >> 6) & 0o70) | ((place >> 12) & 0o700)
}

// The window only remembers blocks that end within this many cubes of the memory's start.
pub const max_cubes = 1 << 31

// A patch is 4 x 4 x 4 panes, and one may start at any pane. This is how far its last is from its
// first.
const patch_span = 3 + 3 * 64 + 3 * 4096

// `ends` has where each pane's block ends among the memory's cubes, or 0 if that isn't known.
// `noted` lists the panes that may not be 0.
pub type Window { pub readonly corner: [i32; 3], pub readonly ends: List<u32>, noted: List<Pane> }
  claim every axis in 0..3 { @corner[axis] % block_side == 0 }
  claim @ends.size == panes + patch_span
  claim every pane: Pane { @ends[pane] == 0 or @noted.has(pane) }

pub spec fn Window.is_over(self, pane: Pane, key: Address) -> Bool {
  cell = Cell.at(key)
  cell.x == @corner[0] + block_side * Int(pane & 63)
    and cell.y == @corner[1] + block_side * Int((pane >> 6) & 63)
    and cell.z == @corner[2] + block_side * Int(pane >> 12)
}

pub spec fn Window.knows_no_more_than(self, before: Window) -> Bool {
  every pane: Pane {
    @ends[pane] == 0 or (@corner == before.corner and @ends[pane] == before.ends[pane])
  }
}

pub fn Window.new() -> Window {
  claim every pane: Pane { result.ends[pane] == 0 }

  Window { corner: [0, 0, 0], ends: List.filled(panes + patch_span, u32(0)), noted: [] }
}

pub inline fn Window.corner_point(self) -> Vec3<F64> {
  vec3(F64(@corner[0]), F64(@corner[1]), F64(@corner[2]))
}

// Slides the window over a box, if it isn't there already. Returns false if the box is too large.
pub inline fn Window.cover(edit self, box: CellBox) -> Bool {
  claim @knows_no_more_than(old self)

  (@covers(box, 0) and @covers(box, 1) and @covers(box, 2)) or @slide_over(box)
}

inline fn Window.covers(self, box: CellBox, axis: Int) -> Bool {
  @corner[axis] <= box.low[axis] and box.high[axis] < @corner[axis] + sides[axis]
}

fn Window.slide_over(edit self, box: CellBox) -> Bool {
  var corner = @corner
  for axis in 0..3 {
    if @covers(box, axis) { continue }
    lowest = (Int(box.high[axis]) + 1).round_up(block_side) - sides[axis]
    highest = Int(box.low[axis]).round_down(block_side)
    if lowest > highest { return false }

    // It goes a little further than it has to, so that it can then stay put for a while.
    spare = min(sides[axis] / 8, (highest - lowest) / 2).round_down(block_side)
    corner[axis] = i32(Int(corner[axis]).clamp(lowest + spare, highest - spare))
  }

  @clear()
  @corner = corner
  true
}

fn Window.clear(edit self) {
  claim @corner == old @corner and every pane: Pane { @ends[pane] == 0 }

  for pane in @noted { @ends[pane] = 0 }
  @noted.clear()
}

// Works out where each step's cubes are in memory, given a box around them all. A cube whose block
// isn't known is put beyond `max_cubes`, and a beam that has ended gets its lane's spare cube.
pub inline fn Window.locate(self, box: CellBox, edit steps: [Step]) {
  if box.blocks_along(0) <= 4 and box.blocks_along(1) <= 4 and box.blocks_along(2) <= 4 {
    @locate_in_patch(@place_of(box.low[0] & ~7, box.low[1] & ~7, box.low[2] & ~7), edit steps)
  } else {
    ends = @ends[..panes]
    for edit step in steps {
      for k in 0..lanes {
        step.at[k] = cube_at(step.place[k], ends[pane_of(step.place[k])], k)
      }
    }
  }
}

// A patch fits in four vectors, so its panes are read by shuffles. `first` is its lowest cube.
inline fn Window.locate_in_patch(self, first: Place, edit steps: [Step]) {
  ends = @ends[pane_of(first)..][..patch_span + 1]
  var patch = [[u32(0); 16]; 4]
  for layer in 0..4 {
    for k in 0..16 { patch[layer][k] = ends[layer * 4096 + k / 4 * 64 + k % 4] }
  }

  for edit step in steps {
    for k in 0..lanes {
      within = step.place[k] -% first
      i = ((within >> 3) & 3) | ((within >> 10) & 12)
      (a, b, c, d) = (patch[0][i], patch[1][i], patch[2][i], patch[3][i])
      lower = if (within & (8 * z_step)) == 0 { a } else { b }
      upper = if (within & (8 * z_step)) == 0 { c } else { d }
      end = if (within & (16 * z_step)) == 0 { lower } else { upper }
      step.at[k] = cube_at(step.place[k], end, k)
    }
  }
}

inline fn Window.place_of(self, x: i32, y: i32, z: i32) -> Place {
  Place((x - @corner[0]) * x_step + (y - @corner[1]) * y_step + (z - @corner[2]) * z_step)
}

// An end of 0 is meant to wrap around.
inline fn cube_at(place: Place, end: u32, lane: Int) -> u32 {
  at = end +% u32.wrap(index_of(place) | -cubes_per_block)
  if place == nowhere { u32(lane) } else { at }
}

pub inline fn Window.key_of(self, pane: Pane) -> Address {
  claim is_key(result) and every key: Address { @is_over(pane, key) == (key == result) }

  Cell {
    x: @corner[0] + block_side * Int(pane & 63),
    y: @corner[1] + block_side * Int((pane >> 6) & 63),
    z: @corner[2] + block_side * Int(pane >> 12),
  }.address()
}

// `start` is where the pane's block is among the memory's cubes.
pub fn Window.note(edit self, pane: Pane, start: Size) {
  claim @corner == old @corner
  claim every other: Pane {
    @ends[other] == 0
      or @ends[other] == (old @ends)[other]
      or (other == pane and @ends[pane] == start + cubes_per_block)
  }

  if start + cubes_per_block > max_cubes or @ends[pane] != 0 { return }

  // A pane is listed again each time that its block comes back.
  if @noted.size == panes { @clear() }
  @ends[pane] = u32(start + cubes_per_block)
  @noted.push(pane)
}

// Call this when a block leaves memory.
pub fn Window.remove(edit self, key: Address) {
  claim @knows_no_more_than(old self)
  claim every pane: Pane {
    if @is_over(pane, key) { @ends[pane] == 0 }
  }

  cell = Cell.at(key)
  (x, y, z) = (cell.x - @corner[0], cell.y - @corner[1], cell.z - @corner[2])
  if 0 <= x < sides[0] and 0 <= y < sides[1] and 0 <= z < sides[2] {
    @ends[pane_of(@place_of(i32(cell.x), i32(cell.y), i32(cell.z)))] = 0
  }
}
