// Finds the first surface along a ray. It skips what the relief rules out, goes block by block
// through the open water that's left, and cube by cube where there's a block. Lengths are in cubes.
import vectors { Vec3, vec3 }

import ./cube { Cube, Packed, has_weight, is_at_most, is_well_formed, level_of, surface_between }
import ./floats { greater, lesser }
import ./grid {
  Address, Cell, CubeIndex, are_neighbors, block_key, index_in_block, layer_in_block, rough_address,
  x_stride, y_stride, z_stride,
}
import ./limits { Limits }
import ./ray { Walk, cells_between, lead_in, time_at }
import ./relief { Relief, finest_width }
import ./storage { Storage }
import ./stretch { Stretch, pace_of }

// A stretch that's this short is quicker to walk than to narrow down.
const short = 16.0

// How many cubes a ray has to get back to a band that it has left. A slanting one goes in and out
// of the steps on a band's side.
const grace = 4

// The direction's length is 1.
pub data Probe { origin: Vec3<F64>, direction: Vec3<F64>, limits: Limits }

// Whether the distance is that of a surface between an observed cube and a neighbor, or of the
// center of a cube that's behind a surface or close to one, going by what the storage holds.
pub spec fn Probe.meets_surface(self, storage: Storage, distance: F64) -> Bool {
  (any from: Address {
    any to: Address {
      has_weight(storage.cube_at(from))
        and are_neighbors(from, to)
        and identical(
          @surface_from(storage, visit_to(storage, from), visit_to(storage, to)),
          some(distance),
        )
    }
  })
    or any edge: Address {
      @limits.is_solid(storage.cube_at(edge)) and identical(@distance_to(edge), distance)
    }
}

// The surface that it finds may be a little beyond `range`.
pub inline fn Probe.first_surface(self, storage: Storage, relief: Relief, range: F64) -> F64? {
  claim if result is some(distance) { @meets_surface(storage, distance) }

  pace = vec3(pace_of(@direction.x), pace_of(@direction.y), pace_of(@direction.z))
  whole = Stretch { near: -lead_in, far: range + 1.0 }.inside(relief.bounds, @origin, pace)
  if whole.is_empty() { none } else { @search(storage, relief, whole, pace.z) }
}

// Takes the ray a stretch at a time. A stretch grows while there's nothing in it, and shrinks while
// finer tiles could rule out more. Each time that even the finest can't, it walks twice as far.
fn Probe.search(self, storage: Storage, relief: Relief, whole: Stretch, pace_z: F64) -> F64? {
  // It leaves no gap, either before the stretch in which it finds a surface or before it gives up.
  claim before Probe.walk(_, _, stretch, _) { is_searched(whole.near, stretch.near) }
  claim if result is none { is_searched(whole.near, whole.far) }
  claim if result is some(distance) { @meets_surface(storage, distance) }

  sideways = greater(@direction.x.abs(), @direction.y.abs())
  var near = whole.near, length = whole.length(), stride = 2.0 * F64(finest_width)
  while near < whole.far {
    invariant is_searched(whole.near, near)
    invariant whole.near.is_nan() or not near.is_nan()

    tried = Stretch { near, far: lesser(near + length, whole.far) }
    var left = @clip(relief, tried, pace_z)
    if left.length() <= short {
      (near, length) = (tried.far, 2.0 * length)
    } else if length * sideways > F64(finest_width) {
      (near, length) = (left.near, lesser(left.length(), tried.length() / 2.0))
      continue
    } else {
      stride *= 2.0
      left.far = lesser(left.near + stride, whole.far)
      near = left.far
    }

    if not left.is_empty() and @walk(storage, left, pace_z) is some(distance) { return distance }
  }

  none
}

// Whether each distance in a range has been walked with no surface found, or ruled out by the
// relief.
spec fn is_searched(near: F64, far: F64) -> Bool {
  every distance: F64 {
    if near <= distance and distance < far {
      (any Probe.walk(_, _, walked, _) returned found { found is none and walked.has(distance) })
        or any Probe.clip(_, _, tried, _) returned left {
          tried.has(distance) and not left.has(distance)
        }
    }
  }
}

// Narrows a stretch to where it's at a height that could stop it.
inline fn Probe.clip(self, relief: Relief, stretch: Stretch, pace_z: F64) -> Stretch {
  (low_x, high_x) = cells_between(@origin.x, @direction.x, stretch.near, stretch.far)
  (low_y, high_y) = cells_between(@origin.y, @direction.y, stretch.near, stretch.far)
  heights = relief.over(low_x, low_y, high_x, high_y)
  stretch.between(heights.low, heights.high, @origin.z, pace_z)
}

// Looks for a surface at each face that the ray crosses within a stretch.
fn Probe.walk(self, storage: Storage, stretch: Stretch, pace_z: F64) -> F64? {
  claim if result is some(distance) { @meets_surface(storage, distance) }

  @prefetch(storage, stretch.near, lesser(pace_z.abs(), 2.0))
  end = time_at(stretch.far)
  var walk = Walk(@origin, @direction).skipped_to(time_at(stretch.near))
  var last = Visit { address: walk.address, cube: 0 }
  loop {
    invariant walk.is_by_cubes() and last.leads_to(walk.address, storage)

    if storage.find(block_key(walk.address)) is some(home) {
      distance = if home.residence == :memory {
        block = storage.block_in_memory(home.slot)
        @cross_block(storage, edit walk, edit last, end, index => block[index])
      } else {
        @cross_block(storage, edit walk, edit last, end, index => storage.get(home, index))
      }

      if distance is not none or walk.entered >= end { return distance }
    } else {
      next = Visit { address: walk.address, cube: 0 }
      if @surface_from(storage, last, next) is some(distance) { return distance }
      if @surface_at_edge(storage, walk, last, next) is some(distance) { return distance }
      last = copy next

      var blocks = walk.by_blocks()
      loop {
        blocks.step()
        if blocks.entered >= end { return none }
        if storage.may_have(blocks.address) and storage.find(blocks.address) is not none { break }
      }

      walk = walk.crossed_to(blocks.entered)
    }
  }
}

// Walks on until it finds a surface, leaves its block or comes to the end.
inline fn Probe.cross_block(
  self,
  storage: Storage,
  edit walk: Walk,
  edit last: Visit,
  end: Int,
  cube_at: fn(CubeIndex) -> Packed,
) -> F64? {
  spec is_sound = (old walk).is_by_cubes()
    and (old last).leads_to((old walk).address, storage)
    and every index: CubeIndex {
      cube_at(index) == storage.cube(block_key((old walk).address), index)
    }

  claim if is_sound {
    if result is some(distance) {
      @meets_surface(storage, distance)
    } else {
      walk.is_by_cubes() and last.leads_to(walk.address, storage)
    }
  }

  key = block_key(walk.address)
  loop {
    invariant block_key(walk.address) == key
    invariant if is_sound { walk.is_by_cubes() and last.leads_to(walk.address, storage) }

    next = Visit { address: walk.address, cube: cube_at(index_in_block(walk.address)) }
    if @surface_if_any(storage, last, next) is some(distance) { return distance }
    if @surface_at_edge(storage, walk, last, next) is some(distance) { return distance }
    last = next
    walk.step()
    if walk.entered >= end or block_key(walk.address) != key { return none }
  }
}

// Asks for three layers all at once, since the walk would wait for each in turn. They're `spacing`
// apart along the ray, and start a little way in, where the surface is likeliest.
inline fn Probe.prefetch(self, storage: Storage, near: F64, spacing: F64) {
  point = @origin + @direction * (near + 1.4 * spacing)
  first = rough_address(point)
  third = rough_address(point + @direction * (2.0 * spacing))
  storage.prefetch_key(block_key(first))
  storage.prefetch_key(block_key(third))
  if storage.find(block_key(first)) is some(home) {
    z = layer_in_block(first)
    storage.prefetch_layer(home, z)
    storage.prefetch_layer(home, if @direction.z < 0.0 { max(z - 1, 0) } else { min(z + 1, 7) })
  }

  if storage.find(block_key(third)) is some(home) {
    storage.prefetch_layer(home, layer_in_block(third))
  }
}

data Visit { address: Address, cube: Packed }

spec fn visit_to(storage: Storage, address: Address) -> Visit {
  Visit { address, cube: storage.cube_at(address) }
}

// A walk only carries an observed cube as far as its neighbor, and never across a gap.
spec fn Visit.leads_to(self, next: Address, storage: Storage) -> Bool {
  @cube == 0 or (@cube == storage.cube_at(@address) and are_neighbors(@address, next))
}

// Most cubes can be ruled out without taking them apart.
inline fn Probe.surface_if_any(self, storage: Storage, last: Visit, next: Visit) -> F64? {
  claim result is none or identical(result, @surface_from(storage, last, next))
  claim if is_well_formed(last.cube) and is_well_formed(next.cube) {
    identical(result, @surface_from(storage, last, next))
  }

  if is_at_most(last.cube, @limits.touching) | is_at_most(next.cube, @limits.touching) {
    @surface_from(storage, last, next)
  } else {
    none
  }
}

// Returns the distance to a surface between two cubes in a row, unless the ray has left it behind.
//
// The surface is placed on the line between the cubes' centers, which is off to the side of the
// ray. So one that's just ahead can seem to be behind the origin. That gives 0 if the ray has yet
// to leave the first cube, or is heading into the surface.
inline fn Probe.surface_from(self, storage: Storage, last: Visit, next: Visit) -> F64? {
  claim if result is some(distance) { has_weight(last.cube) and distance >= 0.0 }

  // One of the cubes is solid, so the relief has it.
  claim if result is not none and is_well_formed(last.cube) and is_well_formed(next.cube) {
    @limits.is_solid(last.cube) or @limits.is_solid(next.cube)
  }

  // No ray goes from the water to behind a surface without stopping, wherever it starts.
  claim if has_weight(last.cube) and has_weight(next.cube) {
    if level_of(last.cube) >= 0 and level_of(next.cube) < 0 { result is not none }
  }

  (here, ahead) = (Cube.unpack(last.cube), Cube.unpack(next.cube))
  fraction = surface_between(here, ahead, @limits.touching)
    else if @limits.is_close(last.cube)
        and here.level <= @limits.touching
        and @is_flat(storage, last) {
          0.0
        } else {
          return none
        }

  (from, to) = (Cell.at(last.address).center(), Cell.at(next.address).center())
  distance = (from.mix(to, fraction) - @origin).dot(@direction)
  if distance >= 0.0 { return distance }

  has_left = (@origin - from).dot(to - from) > 0.5
  heads_in = here.level >= 0 and ahead.is_observed() and ahead.level < 0
  if has_left and not heads_in { none } else { 0.0 }
}

// Whether a cube is within half a cube of each observed neighbor, and lies between two of them.
//
// A thin plate's two bands slope opposite ways, so their average is flat and needn't change sign.
// One band alone slopes by at least 0.57 of a cube along some axis, and so does a lone beam along
// any axis that it follows for three cubes.
fn Probe.is_flat(self, storage: Storage, visit: Visit) -> Bool {
  var is_between = false
  for stride in [z_stride, y_stride, x_stride] {
    var observed = 0
    for address in [visit.address - stride, visit.address + stride] {
      neighbor = storage.look_up(address)
      if not has_weight(neighbor) { continue }
      if (level_of(neighbor) - level_of(visit.cube)).abs() > @limits.touching { return false }
      observed += 1
    }

    if observed == 2 { is_between = true }
  }

  is_between
}

// A band that's thin, or that a plate's other side has all but cancelled, may have no sign change
// along a ray. So this follows a ray that comes out of the unknown behind a surface or close to
// one, and one that leaves a surface abruptly. The walk is at `next`.
inline fn Probe.surface_at_edge(
  self,
  storage: Storage,
  walk: Walk,
  last: Visit,
  next: Visit,
) -> F64? {
  claim if walk.is_by_cubes()
      and next == visit_to(storage, walk.address)
      and last.leads_to(walk.address, storage) {
    if result is some(distance) { @meets_surface(storage, distance) }
  }

  claim if result is not none and is_well_formed(last.cube) {
    @limits.is_solid(last.cube) or @limits.is_solid(next.cube)
  }

  if has_weight(last.cube) {
    is_abrupt = if has_weight(next.cube) {
      @limits.is_steep(last.cube, next.cube) and @limits.is_solid(last.cube)
    } else {
      @limits.is_close(last.cube)
    }

    if is_abrupt { @follow(storage, walk, next, edge: last, was_close: true) } else { none }
  } else {
    // A walk's first cube has itself as its `last`, and the ray doesn't come in there.
    comes_in = @limits.is_solid(next.cube) and last.address != next.address
    if comes_in { @follow(storage, walk, next, edge: next, was_close: false) } else { none }
  }
}

// Walks on from `first`, and returns the surface that the band leads to. If the ray leaves the band
// without one, though it came close, it stops at `edge`. This goes past a stretch's end, so that
// the answer doesn't depend on where that is.
fn Probe.follow(
  self,
  storage: Storage,
  start: Walk,
  first: Visit,
  edge: Visit,
  was_close: Bool,
) -> F64? {
  spec is_sound = start.is_by_cubes()
    and first == visit_to(storage, start.address)
    and @limits.is_solid(storage.cube_at(edge.address))

  claim if is_sound and result is some(distance) { @meets_surface(storage, distance) }

  to_edge = @distance_to(edge.address)
  if to_edge < 0.0 { return none }

  var walk = copy start, here = copy first, came_close = was_close, went_deep = false, away = 0
  loop {
    invariant if is_sound {
      walk.is_by_cubes() and here == visit_to(storage, walk.address)
    }

    if @limits.is_solid(here.cube) {
      came_close = came_close or @limits.is_close(here.cube)
      went_deep = went_deep or @limits.is_deep(here.cube)
      away = 0
    } else if away > 0 or not has_weight(here.cube) {
      // A broad band that's nowhere three cubes deep has been cancelled too.
      if not came_close and (went_deep or not is_hemmed_in(storage, edge.address)) { return none }
      if away == grace { return to_edge }
      away += 1
    }

    walk.step()
    next = Visit { address: walk.address, cube: storage.look_up(walk.address) }
    if @surface_from(storage, here, next) is some(distance) { return distance }
    came_close = came_close or @limits.is_steep(next.cube, here.cube)
    here = next
  }
}

// Whether five of a cube's six neighbors are observed.
fn is_hemmed_in(storage: Storage, address: Address) -> Bool {
  strides = [x_stride, y_stride, z_stride, -x_stride, -y_stride, -z_stride]
  strides.count(stride => has_weight(storage.look_up(address + stride))) >= 5
}

inline fn Probe.distance_to(self, address: Address) -> F64 {
  (Cell.at(address).center() - @origin).dot(@direction)
}
