// Finds the block that's farthest from a robot that keeps moving, without measuring them all again.
//
// A block can't have got further away by more than the robot has traveled. So a heap orders the
// blocks by that upper bound, and only the one on top is measured again. Once the top one's bound
// is its true distance, no other block can be farther.
import vectors { Vec3 }

import ./grid { Address, Cell, block_side }

// Distances are whole numbers of 256ths of a cube, so that the bounds are exact.
const fine_per_cube = 256

type Fine = Int where -(1 << 29) <= it <= 1 << 29

pub data Spot { x: Fine, y: Fine, z: Fine }

// The point is in cubes.
pub fn Spot.near(point: Vec3<F64>) -> Spot {
  Spot { x: fine(point.x), y: fine(point.y), z: fine(point.z) }
}

fn fine(position: F64) -> Fine {
  (position * F64(fine_per_cube)).round().to_int(-(1 << 29), 1 << 29)
    else panic("positions are checked where they come in")
}

pub inline fn Spot.center_of_block(key: Address) -> Spot {
  corner = Cell.at(key)
  half = block_side / 2
  Spot {
    x: (corner.x + half) * fine_per_cube,
    y: (corner.y + half) * fine_per_cube,
    z: (corner.z + half) * fine_per_cube,
  }
}

// It's rounded up, because then a detour is still never shorter than the direct way.
pub inline fn distance(a: Spot, b: Spot) -> Int {
  (x, y, z) = (a.x - b.x, a.y - b.y, a.z - b.z)
  squared = x * x + y * y + z * z
  root = squared.isqrt()
  root + Int(root * root < squared)
}

// Returns the greatest distance that's within a radius in cubes, which may be infinite.
pub fn limit_for(radius: F64) -> Int { (radius * F64(fine_per_cube)).floor().to_int_clamped() }

// The block is no further from the robot than `bound` plus all that the robot has traveled.
data Entry { bound: Int, key: Address }

fn is_farther(a: Entry, b: Entry) -> Bool { a.bound > b.bound }

pub type Ranking { heap: Heap<Entry>, robot: Spot, traveled: Int }

// Returns a ranking that won't allocate again until it has more than `room` blocks.
pub fn Ranking.new(room: Size) -> Ranking {
  var heap = Heap<Entry>()
  heap.reserve(room)
  Ranking { heap, robot: Spot { x: 0, y: 0, z: 0 }, traveled: 0 }
}

pub fn Ranking.move_robot(edit self, to: Spot) {
  @traveled += distance(@robot, to)
  @robot = to
}

// Returns the distance from the robot to a block's center.
pub inline fn Ranking.distance_to(self, key: Address) -> Int {
  distance(@robot, Spot.center_of_block(key))
}

pub fn Ranking.add(edit self, key: Address) { @heap.push(@measure(key), is_farther) }

// Removes and returns the farthest block, provided that its distance is more than `limit`.
pub fn Ranking.take_farthest_beyond(edit self, limit: Int) -> Address? {
  while @heap.peek() is some(top) and top.bound + @traveled > limit {
    measured = @measure(top.key)
    if measured.bound == top.bound {
      @heap.pop(is_farther)
      return measured.key
    }

    @heap.replace_first(measured, is_farther)
  }

  none
}

inline fn Ranking.measure(self, key: Address) -> Entry {
  Entry { bound: @distance_to(key) - @traveled, key }
}
