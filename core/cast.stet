// Finds the first surface along a ray. It goes block by block through open water, and cube by cube
// where there's a block. Lengths are in cubes.
import vectors { Vec3 }

import ./cube { Cube, Level, surface_between, unobserved }
import ./grid { Address, Cell, block_key, index_in_block }
import ./ray { Walk, time_at }
import ./storage { Storage }

// The direction's length is 1. `touching` is the level of a cube that's half a cube from a surface.
pub data Probe { origin: Vec3<F64>, direction: Vec3<F64>, touching: Level }

// Searches the cubes that the ray passes through between the distances `near` and `far`.
pub fn Probe.first_surface(self, storage: Storage, near: F64, far: F64) -> F64? {
  end = time_at(far)
  start = Walk(@origin, @direction)
  var blocks = start.skipped_to(time_at(near)).by_blocks()
  var last = Visit { address: start.address, cube: unobserved }
  while blocks.entered < end {
    if storage.find(blocks.address) is some(home) {
      var walk = start.skipped_to(blocks.entered + 1)
      while walk.entered < end and block_key(walk.address) == blocks.address {
        next = Visit {
          address: walk.address,
          cube: Cube.unpack(storage.get(home, index_in_block(walk.address))),
        }

        if @surface_from(last, next) is some(distance) { return distance }
        last = next
        walk.step()
      }
    } else if last.cube.is_observed() {
      next = Visit { address: start.skipped_to(blocks.entered + 1).address, cube: unobserved }
      if @surface_from(last, next) is some(distance) { return distance }
      last = next
    }

    blocks.step()
  }

  none
}

data Visit { address: Address, cube: Cube }

// Returns the distance to a surface between two cubes in a row, unless it's behind the origin.
inline fn Probe.surface_from(self, last: Visit, next: Visit) -> F64? {
  fraction = try surface_between(last.cube, next.cube, @touching)
  point = Cell.at(last.address).center().mix(Cell.at(next.address).center(), fraction)
  distance = (point - @origin).dot(@direction)
  if distance >= 0.0 { distance } else { none }
}
