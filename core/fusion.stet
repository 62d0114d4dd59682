// Blends beams into the cubes that they pass through. An average is rounded after each reading, so
// the beams go in one at a time and in order, though they're traced sixteen at a time. A swath's
// strips go in after them. Lengths are in cubes.
import vectors { Vec3 }
import cpu/simd512

import ./cube {
  Cube, Level, Packed, Weight, blend_lightly, has_weight, is_well_formed, light_weights, lift,
  may_follow, weight_of,
}
import ./fan { Fan, Lane, all_lanes, lanes }
import ./grid {
  Address, Cell, CubeIndex, block_key, cell_in_block, index_in_block, is_key, no_cells,
}
import ./ramp { Ramp }
import ./ray { Walk, time_at }
import ./relief { Relief }
import ./storage { Storage }
import ./strip { Measurement, Strip, are_in_order }
import ./trace { Step, can_trace, fewest_steps, most_steps, trace }
import ./window { index_of, nowhere, pane_of }

// `steps` and `found` are scratch space.
pub type Fusion { band: F64, max_weight: Weight, steps: List<Step>, found: List<Measurement> = [] }

pub fn Fusion.new(band: Size, max_weight: Weight) -> Fusion {
  Fusion { band: F64(band), max_weight, steps: List.filled(max(most_steps(band), 16), Step {}) }
}

pub simd fn Fusion.fuse(edit self, edit storage: Storage, origin: Vec3<F64>, fans: [Fan]) {
  claim is_fused_from(storage, old storage)

  simd512.enable()
  for fan in fans {
    invariant is_fused_from(storage, old storage)

    if fan.count > 1 and can_trace(fan) and storage.cover(fan.band_box) {
      count = trace(fan, origin, @band, storage.window.corner_point(), edit @steps)
      @blend_traced(edit storage, fan, count)
    } else {
      for lane in 0..fan.count {
        invariant is_fused_from(storage, old storage)

        @walk_beam(edit storage, origin, fan, lane)
      }
    }
  }
}

// Blends in the first `count` steps of each beam.
inline fn Fusion.blend_traced(edit self, edit storage: Storage, fan: Fan, count: Size) {
  claim is_fused_from(storage, old storage)

  limit = if all_lanes(k => fan.weight[k] == 1) { min(@max_weight, light_weights) } else { 0 }
  var next = 0, is_located = false
  while next < fan.count {
    invariant is_fused_from(storage, old storage)

    if not is_located { storage.window.locate(fan.band_box, edit @steps[..count]) }
    edit cubes = storage.cubes()
    cubes[..lanes].fill(0)  // Or else the spare cubes would grow too heavy for the quick way.
    (lane, done) = blend_light_beams(edit cubes, @steps, count, next, fan.count, limit) else return
    is_located = not @finish_beam(edit storage, @steps[done..count], lane, fan.weight[lane])
    next = lane + 1
  }
}

// This is where fusing spends most of its time. It blends in the lanes from `first` to `end`, until
// it comes to a cube that wasn't located or whose weight has reached `limit`. Then it returns that
// cube's lane and step.
fn blend_light_beams(
  edit cubes: [Packed],
  steps: [Step],
  count: Size,
  first: Lane,
  end: Int,
  limit: Int,
) -> (Lane, Size)? {
  require fewest_steps <= count <= steps.size, steps.size >= 16
  require end <= lanes, limit <= light_weights
  claim are_blended_from(cubes, old cubes)

  for lane in first..end {
    invariant are_blended_from(cubes, old cubes)

    done = count_while(count, i => {
      invariant are_blended_from(cubes, old cubes)

      at = steps[i].at[lane]
      if at >= cubes.size or weight_of(cubes[at]) >= limit { return false }
      cubes[at] = blend_lightly(cubes[at], steps[i].level[lane])
      true
    })

    if done < count { return (lane, done) }
  }

  none
}

// Returns the first of `0..count` that `attempt` is false for, or else `count`. The first sixteen
// are written out, which saves a seventh of the time that fusing takes.
inline fn count_while(count: Size, attempt: fn(Size) -> Bool) -> Size {
  require count >= fewest_steps

  if four_from(0, count, attempt) is some(done) { return done }
  if four_from(4, count, attempt) is some(done) { return done }
  if four_from(8, count, attempt) is some(done) { return done }
  if four_from(12, count, attempt) is some(done) { return done }
  for i in 16..count {
    if not attempt(i) { return i }
  }

  count
}

inline fn four_from(i: Size, count: Size, attempt: fn(Size) -> Bool) -> Size? {
  may_end = i + 4 > fewest_steps
  if (may_end and i >= count) or not attempt(i) { return i }
  if (may_end and i + 1 >= count) or not attempt(i + 1) { return i + 1 }
  if (may_end and i + 2 >= count) or not attempt(i + 2) { return i + 2 }
  if (may_end and i + 3 >= count) or not attempt(i + 3) { return i + 3 }
  none
}

// Blends in the rest of one beam, whatever its weight and wherever its blocks are. Returns true if
// that may have changed the window.
fn Fusion.finish_beam(
  self,
  edit storage: Storage,
  steps: [Step],
  lane: Lane,
  weight: Weight,
) -> Bool {
  claim is_fused_from(storage, old storage)

  var done = 0, has_changed = false
  edit cubes = storage.cubes()
  for step in steps {
    if step.at[lane] >= cubes.size { break }
    edit cube = cubes[step.at[lane]]
    cube = @blend(cube, Int(step.level[lane]) - lift, weight)
    done += 1
  }

  // Opening one block can move another out, so from here on each is looked up by its key.
  while done < steps.size and steps[done].place[lane] != nowhere {
    invariant is_fused_from(storage, old storage)

    pane = pane_of(steps[done].place[lane])
    home = storage.open_pane(pane)
    for step in steps[done..] {
      place = step.place[lane]
      if place == nowhere or pane_of(place) != pane { break }
      storage.update(
        home,
        index_of(place),
        cube => @blend(cube, Int(step.level[lane]) - lift, weight),
      )
      done += 1
    }

    if home.residence == :memory { has_changed = true }
  }

  has_changed
}

// Walks one beam and blends it in, without the window.
fn Fusion.walk_beam(self, edit storage: Storage, origin: Vec3<F64>, fan: Fan, lane: Lane) {
  claim is_fused_from(storage, old storage)

  (direction, range) = (fan.direction(lane), fan.range[lane])
  var walk = Walk.of_beam(origin, direction, range - @band)
  var ramp = Ramp(Cell.at(walk.address).center(), origin + direction * range, direction, @band)
  end = time_at(range + @band)
  while walk.entered < end {
    invariant is_fused_from(storage, old storage)

    key = block_key(walk.address)
    home = storage.open(key)
    while walk.entered < end and block_key(walk.address) == key {
      level = ramp.level()
      storage.update(
        home,
        index_in_block(walk.address),
        cube => @blend(cube, level, fan.weight[lane]),
      )
      ramp.step(walk.step())
    }
  }
}

// Blends in a strip, and gives the relief each cube that it measures as solid, which is at `close`
// or lower. No other measurement can make a cube stop a ray.
pub fn Fusion.fuse_strip(
  edit self,
  edit storage: Storage,
  edit relief: Relief,
  strip: Strip,
  close: Level,
) {
  claim is_fused_from(storage, old storage)
  claim keeps_to(strip, storage, old storage, relief, close)
  claim makes_no_empty_block(storage, old storage)
  claim relief.has_all_of(old relief)

  strip.each_block(key => {
    invariant is_fused_from(storage, old storage)
    invariant keeps_to(strip, storage, old storage, relief, close)
    invariant makes_no_empty_block(storage, old storage)
    invariant relief.has_all_of(old relief)

    strip.measure(key, edit @found)
    if not @found.is_empty() {
      @blend_block(edit storage, key, @found, strip.weight)
      add_solid_cubes(edit relief, key, @found, close)
    }
  })
}

fn Fusion.blend_block(
  self,
  edit storage: Storage,
  key: Address,
  found: [Measurement],
  weight: Weight,
) {
  proved require is_key(key), not found.is_empty(), are_in_order(found)
  claim is_fused_from(storage, old storage)
  claim makes_no_empty_block(storage, old storage)

  // Each measurement is blended in once, and no other cube changes.
  claim every measured in found {
    storage.cube(key, measured.index)
      == @blend((old storage).cube(key, measured.index), measured.level, weight)
  }

  claim changes_only(key, found, storage, old storage)

  home = storage.open(key)
  for done, measured in found {
    invariant is_fused_from(storage, old storage) and storage.home_of(key) == home
    invariant changes_only(key, found[..done], storage, old storage)
    invariant every i in 0..done {
      storage.cube(key, found[i].index)
        == @blend((old storage).cube(key, found[i].index), found[i].level, weight)
    }

    storage.update(home, measured.index, cube => @blend(cube, measured.level, weight))
  }

  // A new block has at least its first measurement.
  prove (old storage).has(key) or is_observed(storage.cube(key, found[0].index))
}

fn add_solid_cubes(edit relief: Relief, key: Address, found: [Measurement], close: Level) {
  claim relief.has_all_of(old relief)
  claim every measured in found {
    if measured.level <= close { relief.takes_in_cell(cell_in_block(key, measured.index)) }
  }

  var box = no_cells
  for done, measured in found {
    invariant every earlier in found[..done] {
      cell = cell_in_block(key, earlier.index)
      earlier.level > close or box.has(i32(cell.x), i32(cell.y), i32(cell.z))
    }

    if measured.level <= close { box = box.join(cell_in_block(key, measured.index).box()) }
  }

  relief.add(box)
}

inline fn Fusion.blend(self, cube: Packed, level: Level, weight: Weight) -> Packed {
  claim may_follow(cube, result)

  Cube.unpack(cube).blend(level, weight, @max_weight).pack()
}

spec fn are_blended_from(cubes: [Packed], before: [Packed]) -> Bool {
  cubes.size == before.size and every i in 0..cubes.size { may_follow(before[i], cubes[i]) }
}

// What any amount of fusing keeps to, whichever cubes it reaches.
spec fn is_fused_from(storage: Storage, before: Storage) -> Bool {
  storage.keeps_dues_of(before) and every key: Address {
    every index: CubeIndex {
      may_follow(before.cube(key, index), storage.cube(key, index))
    }
  }
}

spec fn changes_only(
  key: Address,
  found: [Measurement],
  storage: Storage,
  before: Storage,
) -> Bool {
  every other: Address {
    every index: CubeIndex {
      storage.cube(other, index) == before.cube(other, index)
        or (other == key and any measured in found { measured.index == index })
    }
  }
}

// A cube has only changed if the strip observes it, and a ray has to look at it if the strip found
// it solid.
spec fn keeps_to(
  strip: Strip,
  storage: Storage,
  before: Storage,
  relief: Relief,
  close: Level,
) -> Bool {
  every key: Address {
    every index: CubeIndex {
      cell = cell_in_block(key, index)
      storage.cube(key, index) == before.cube(key, index)
        or (strip.level_at(cell) is some(level) and (level > close or relief.takes_in_cell(cell)))
    }
  }
}

spec fn makes_no_empty_block(storage: Storage, before: Storage) -> Bool {
  every key: Address {
    if storage.has(key) and not before.has(key) {
      any index: CubeIndex { is_observed(storage.cube(key, index)) }
    }
  }
}

// Only a well-formed cube is sure to stay observed through later fusing.
spec fn is_observed(cube: Packed) -> Bool { has_weight(cube) and is_well_formed(cube) }
