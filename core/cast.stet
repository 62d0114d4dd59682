// Finds the first surface along a ray. It skips what the relief rules out, goes block by block
// through the open water that's left, and cube by cube where there's a block. Lengths are in cubes.
import vectors { Vec3, vec3 }

import ./cube { Cube, Level, surface_between, unobserved }
import ./fan { cells_between, greater, lesser }
import ./grid { Address, Cell, block_key, index_in_block }
import ./ray { Walk, lead_in, time_at }
import ./relief { Relief, finest_width }
import ./storage { Storage }
import ./stretch { Stretch, pace_of }

// A stretch that's this short is quicker to walk than to narrow down.
const short = 16.0

// The direction's length is 1. `touching` is the level of a cube that's half a cube from a surface.
pub data Probe { origin: Vec3<F64>, direction: Vec3<F64>, touching: Level }

// The surface that it finds may be a little beyond `range`.
pub inline fn Probe.first_surface(self, storage: Storage, relief: Relief, range: F64) -> F64? {
  pace = vec3(pace_of(@direction.x), pace_of(@direction.y), pace_of(@direction.z))
  whole = Stretch { near: -lead_in, far: range + 1.0 }.inside(relief.bounds, @origin, pace)
  if whole.is_empty() { none } else { @search(storage, relief, whole, pace.z) }
}

// Takes the ray a stretch at a time. A stretch grows while there's nothing in it, and shrinks while
// finer tiles could rule out more.
fn Probe.search(self, storage: Storage, relief: Relief, whole: Stretch, pace_z: F64) -> F64? {
  start = Walk(@origin, @direction)
  sideways = greater(@direction.x.abs(), @direction.y.abs())
  var near = whole.near, length = whole.length()
  while near < whole.far {
    tried = Stretch { near, far: lesser(near + length, whole.far) }
    left = @clip(relief, tried, pace_z)
    is_finest = length * sideways < F64(finest_width)
    if left.length() > short and not is_finest {
      (near, length) = (left.near, lesser(left.length(), tried.length() / 2.0))
      continue
    }

    if not left.is_empty() and @walk(storage, start, left) is some(distance) { return distance }
    if tried.far == whole.far { break }
    (near, length) = (tried.far, if left.length() > short { length } else { 2.0 * length })
  }

  none
}

// Narrows a stretch to where it's at a height that could stop it.
inline fn Probe.clip(self, relief: Relief, stretch: Stretch, pace_z: F64) -> Stretch {
  (low_x, high_x) = cells_between(@origin.x, @direction.x, stretch.near, stretch.far)
  (low_y, high_y) = cells_between(@origin.y, @direction.y, stretch.near, stretch.far)
  heights = relief.over(low_x, low_y, high_x, high_y)
  stretch.between(heights.low, heights.high, @origin.z, pace_z)
}

// Looks for a surface at each face that the ray crosses within a stretch.
inline fn Probe.walk(self, storage: Storage, start: Walk, stretch: Stretch) -> F64? {
  end = time_at(stretch.far)
  var walk = start.skipped_to(time_at(stretch.near))
  var last = Visit { address: walk.address, cube: unobserved }
  while walk.entered < end {
    key = block_key(walk.address)
    if storage.find(key) is some(home) {
      while walk.entered < end and block_key(walk.address) == key {
        cube = Cube.unpack(storage.get(home, index_in_block(walk.address)))
        next = Visit { address: walk.address, cube }
        if @surface_from(last, next) is some(distance) { return distance }
        last = next
        walk.step()
      }
    } else {
      next = Visit { address: walk.address, cube: unobserved }
      if @surface_from(last, next) is some(distance) { return distance }
      last = next

      var blocks = walk.by_blocks()
      blocks.step()
      while blocks.entered < end and storage.find(blocks.address) is none { blocks.step() }
      if blocks.entered >= end { break }
      walk = walk.crossed_to(blocks.entered)
    }
  }

  none
}

data Visit { address: Address, cube: Cube }

// Returns the distance to a surface between two cubes in a row, unless it's behind the origin.
inline fn Probe.surface_from(self, last: Visit, next: Visit) -> F64? {
  fraction = try surface_between(last.cube, next.cube, @touching)
  point = Cell.at(last.address).center().mix(Cell.at(next.address).center(), fraction)
  distance = (point - @origin).dot(@direction)
  if distance >= 0.0 { distance } else { none }
}
