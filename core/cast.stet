// Takes a ray through the map until it stops. It skips what the relief rules out, goes block by
// block through the open water that's left, and cube by cube where there's a block. core/stop.stet
// decides which cubes stop it. Lengths are in cubes.
import vectors { vec3 }

import ./cube { Packed }
import ./floats { greater, lesser }
import ./grid { CubeIndex, block_key, index_in_block, layer_in_block, rough_address }
import ./ray { Walk, cells_between, lead_in, time_at }
import ./relief { Relief, finest_width }
import ./storage { Storage }
import ./stop { Probe, Visit }
import ./stretch { Stretch, pace_of }

// A stretch that's this short is quicker to walk than to narrow down.
const short = 16.0

// The surface that it finds may be a little beyond `range`.
pub inline fn first_surface(probe: Probe, storage: Storage, relief: Relief, range: F64) -> F64? {
  claim if result is some(distance) { probe.meets_surface(storage, distance) }

  pace = vec3(pace_of(probe.direction.x), pace_of(probe.direction.y), pace_of(probe.direction.z))
  whole = Stretch { near: -lead_in, far: range + 1.0 }.inside(relief.bounds, probe.origin, pace)
  if whole.is_empty() { none } else { search(probe, storage, relief, whole, pace.z) }
}

// Takes the ray a stretch at a time. A stretch grows while there's nothing in it, and shrinks while
// finer tiles could rule out more. Each time that even the finest can't, it walks twice as far.
fn search(probe: Probe, storage: Storage, relief: Relief, whole: Stretch, pace_z: F64) -> F64? {
  // It leaves no gap, either before the stretch in which it finds a surface or before it gives up.
  claim before look_through(_, _, stretch, _) { is_searched(whole.near, stretch.near) }
  claim if result is none { is_searched(whole.near, whole.far) }
  claim if result is some(distance) { probe.meets_surface(storage, distance) }

  sideways = greater(probe.direction.x.abs(), probe.direction.y.abs())
  var near = whole.near, length = whole.length(), stride = 2.0 * F64(finest_width)
  while near < whole.far {
    invariant is_searched(whole.near, near)
    invariant whole.near.is_nan() or not near.is_nan()

    tried = Stretch { near, far: lesser(near + length, whole.far) }
    var left = clip(probe, relief, tried, pace_z)
    if left.length() <= short {
      (near, length) = (tried.far, 2.0 * length)
    } else if length * sideways > F64(finest_width) {
      (near, length) = (left.near, lesser(left.length(), tried.length() / 2.0))
      continue
    } else {
      stride *= 2.0
      left.far = lesser(left.near + stride, whole.far)
      near = left.far
    }

    if not left.is_empty() and look_through(probe, storage, left, pace_z) is some(distance) {
      return distance
    }
  }

  none
}

// Whether each distance in a range has been walked with no surface found, or ruled out by the
// relief.
spec fn is_searched(near: F64, far: F64) -> Bool {
  every distance: F64 {
    if near <= distance and distance < far {
      (any look_through(_, _, walked, _) returned found { found is none and walked.has(distance) })
        or any clip(_, _, tried, _) returned left { tried.has(distance) and not left.has(distance) }
    }
  }
}

// Narrows a stretch to where it's at a height that could stop it.
inline fn clip(probe: Probe, relief: Relief, stretch: Stretch, pace_z: F64) -> Stretch {
  (low_x, high_x) = cells_between(probe.origin.x, probe.direction.x, stretch.near, stretch.far)
  (low_y, high_y) = cells_between(probe.origin.y, probe.direction.y, stretch.near, stretch.far)
  heights = relief.over(low_x, low_y, high_x, high_y)
  stretch.between(heights.low, heights.high, probe.origin.z, pace_z)
}

// Looks for a surface at each face that the ray crosses within a stretch.
fn look_through(probe: Probe, storage: Storage, stretch: Stretch, pace_z: F64) -> F64? {
  claim if result is some(distance) { probe.meets_surface(storage, distance) }

  prefetch(probe, storage, stretch.near, lesser(pace_z.abs(), 2.0))
  end = time_at(stretch.far)
  var walk = Walk(probe.origin, probe.direction).skipped_to(time_at(stretch.near))

  // There's no step into a walk's first cube, so the ray doesn't come out of the unknown there.
  var last: Visit? = none
  loop {
    invariant walk.is_by_cubes() and leads_to(last, walk, storage)

    if storage.find(block_key(walk.address)) is some(home) {
      distance = if home.residence == :memory {
        block = storage.block_in_memory(home.slot)
        cross_block(probe, storage, edit walk, edit last, end, index => block[index])
      } else {
        cross_block(probe, storage, edit walk, edit last, end, index => storage.get(home, index))
      }

      if distance is not none or walk.entered >= end { return distance }
    } else {
      next = Visit { address: walk.address, cube: 0 }
      if last is some(from) and probe.stop(storage, walk, from, next) is some(distance) {
        return distance
      }

      last = copy next

      var blocks = walk.by_blocks()
      loop {
        blocks.step()
        if blocks.entered >= end { return none }
        if storage.may_have(blocks.address) and storage.find(blocks.address) is not none { break }
      }

      walk = walk.crossed_to(blocks.entered)
    }
  }
}

// Walks on until it finds a surface, leaves its block or comes to the end.
inline fn cross_block(
  probe: Probe,
  storage: Storage,
  edit walk: Walk,
  edit last: Visit?,
  end: Int,
  cube_at: fn(CubeIndex) -> Packed,
) -> F64? {
  spec is_sound = (old walk).is_by_cubes()
    and leads_to(old last, old walk, storage)
    and every index: CubeIndex {
      cube_at(index) == storage.cube(block_key((old walk).address), index)
    }

  claim if is_sound {
    if result is some(distance) {
      probe.meets_surface(storage, distance)
    } else {
      walk.is_by_cubes() and leads_to(last, walk, storage)
    }
  }

  key = block_key(walk.address)
  loop {
    invariant block_key(walk.address) == key
    invariant if is_sound { walk.is_by_cubes() and leads_to(last, walk, storage) }

    next = Visit { address: walk.address, cube: cube_at(index_in_block(walk.address)) }
    if last is some(from) and probe.stop(storage, walk, from, next) is some(distance) {
      return distance
    }

    last = next
    walk.step()
    if walk.entered >= end or block_key(walk.address) != key { return none }
  }
}

spec fn leads_to(last: Visit?, walk: Walk, storage: Storage) -> Bool {
  if last is some(visit) { visit.leads_to(walk.address, storage) }
}

// Asks for three layers all at once, since the walk would wait for each in turn. They're `spacing`
// apart along the ray, and start a little way in, where the surface is likeliest.
inline fn prefetch(probe: Probe, storage: Storage, near: F64, spacing: F64) {
  point = probe.origin + probe.direction * (near + 1.4 * spacing)
  first = rough_address(point)
  third = rough_address(point + probe.direction * (2.0 * spacing))
  storage.prefetch_key(block_key(first))
  storage.prefetch_key(block_key(third))
  if storage.find(block_key(first)) is some(home) {
    z = layer_in_block(first)
    storage.prefetch_layer(home, z)
    storage.prefetch_layer(
      home,
      if probe.direction.z < 0.0 { max(z - 1, 0) } else { min(z + 1, 7) },
    )
  }

  if storage.find(block_key(third)) is some(home) {
    storage.prefetch_layer(home, layer_in_block(third))
  }
}
