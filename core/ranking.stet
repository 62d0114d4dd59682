// Finds the block that's farthest from a robot that keeps moving, without measuring them all again.
//
// A block can't have got further away by more than the robot has traveled. So a heap orders the
// blocks by that upper bound, and only the one on top is measured again. Once the top one's bound
// is its true distance, no other block can be farther.
import vectors { Vec3 }

import ./grid { Address, Cell, block_side }

// Distances are whole numbers of 256ths of a cube, so that the bounds are exact.
const fine_per_cube = 256

type Fine = Int where -(1 << 29) <= it <= 1 << 29

pub data Spot { x: Fine, y: Fine, z: Fine }

// The point is in cubes.
pub fn Spot.near(point: Vec3<F64>) -> Spot {
  Spot { x: fine(point.x), y: fine(point.y), z: fine(point.z) }
}

fn fine(position: F64) -> Fine {
  claim if position.abs() <= 1e6 { (F64(result) / 256.0 - position).abs() <= 0.002 }

  (position * F64(fine_per_cube)).round().to_int(-(1 << 29), 1 << 29)
    else panic("positions are checked where they come in")
}

pub inline fn Spot.center_of_block(key: Address) -> Spot {
  // It's halfway between the block's lowest corner and its highest.
  spec low = Cell.at(key)

  claim 2 * result.x == (low.x + (low.x + 8)) * 256
  claim 2 * result.y == (low.y + (low.y + 8)) * 256
  claim 2 * result.z == (low.z + (low.z + 8)) * 256

  corner = Cell.at(key)
  half = block_side / 2
  Spot {
    x: (corner.x + half) * fine_per_cube,
    y: (corner.y + half) * fine_per_cube,
    z: (corner.z + half) * fine_per_cube,
  }
}

// It's rounded up, because then a detour is still never shorter than the direct way.
pub inline fn distance(a: Spot, b: Spot) -> Int {
  claim 0 <= result < 1 << 31 and squared_distance(a, b) <= result * result
  claim result == 0 or (result - 1) * (result - 1) < squared_distance(a, b)

  (x, y, z) = (a.x - b.x, a.y - b.y, a.z - b.z)
  squared = x * x + y * y + z * z
  root = squared.isqrt()
  root + Int(root * root < squared)
}

// Returns the greatest distance that's within a radius in cubes, which may be infinite.
pub fn limit_for(radius: F64) -> Int { (radius * F64(fine_per_cube)).floor().to_int_clamped() }

// The block is no further from the robot than `bound` plus all that the robot has traveled.
data Entry { bound: Int, key: Address }

fn is_farther(a: Entry, b: Entry) -> Bool { a.bound > b.bound }

pub type Ranking { heap: Heap<Entry>, pub readonly robot: Spot, traveled: Int }
  claim is_heap(@heap.items(), is_farther)
  claim every entry in @heap.items() {
    distance(@robot, Spot.center_of_block(entry.key)) <= entry.bound + @traveled
  }

// How many times a block is ranked.
pub spec fn Ranking.count(self, key: Int) -> Int {
  claim result >= 0

  @heap.items().count(entry => entry.key == key)
}

// Returns a ranking that won't allocate again until it has more than `room` blocks.
pub fn Ranking.new(room: Size) -> Ranking {
  claim result.size() == 0 and every key: Int { result.count(key) == 0 }

  var heap = Heap<Entry>()
  heap.reserve(room)
  Ranking { heap, robot: Spot { x: 0, y: 0, z: 0 }, traveled: 0 }
}

pub inline fn Ranking.size(self) -> Size { @heap.size }

pub fn Ranking.move_robot(edit self, to: Spot) {
  claim @size() == (old self).size()
  claim @robot == to and every key: Int { @count(key) == (old self).count(key) }

  prove every entry in @heap.items() {
    distance(to, Spot.center_of_block(entry.key))
      <= distance(@robot, to) + distance(@robot, Spot.center_of_block(entry.key))
  } by {
    detour_is_no_shorter(to, @robot, Spot.center_of_block(entry.key))
  }

  @traveled += distance(@robot, to)
  @robot = to
}

// Returns the distance from the robot to a block's center.
pub inline fn Ranking.distance_to(self, key: Address) -> Int {
  distance(@robot, Spot.center_of_block(key))
}

// It needs no square root.
pub inline fn Ranking.is_within(self, key: Address, limit: Int) -> Bool {
  require limit >= 0
  claim result == (@distance_to(key) <= limit)

  center = Spot.center_of_block(key)
  (x, y, z) = (@robot.x - center.x, @robot.y - center.y, @robot.z - center.z)
  radius = min(limit, 1 << 31)
  x * x + y * y + z * z <= radius * radius
}

pub fn Ranking.add(edit self, key: Address) {
  claim @robot == old @robot and @size() == (old self).size() + 1
  claim every other: Int { @count(other) == (old self).count(other) + Int(other == key) }

  @heap.push(@measure(key), is_farther)
}

// Ranks these blocks, in place of those that it had.
pub fn Ranking.restart(edit self, keys: [Address]) {
  claim @robot == old @robot and @size() == keys.size
  claim every key in keys { @count(key) > 0 }

  @heap.clear()
  for key in keys { @add(key) }
}

// Removes and returns the farthest block, provided that its distance is more than `limit`.
pub fn Ranking.take_farthest_beyond(edit self, limit: Int) -> Address? {
  claim @robot == old @robot and @size() <= (old self).size()
  claim if result is some(key) { @distance_to(key) > limit }
  claim every other: Address {
    if @count(other) > 0 {
      @distance_to(other) <= if result is some(key) { @distance_to(key) } else { limit }
    }
  }

  // The block that's returned was ranked, and all the others still are.
  claim every other: Int {
    @count(other) == (old self).count(other) - Int(result is some(key) and key == other)
  }

  while @heap.peek() is some(top) and top.bound + @traveled > limit {
    invariant is_heap(@heap.items(), is_farther)
    invariant every entry in @heap.items() {
      distance(@robot, Spot.center_of_block(entry.key)) <= entry.bound + @traveled
    }

    invariant every key: Int { @count(key) == (old self).count(key) }

    measured = @measure(top.key)
    if measured.bound == top.bound {
      @heap.pop(is_farther)
      return measured.key
    }

    @heap.replace_first(measured, is_farther)
  }

  none
}

inline fn Ranking.measure(self, key: Address) -> Entry {
  Entry { bound: @distance_to(key) - @traveled, key }
}

spec fn squared_distance(a: Spot, b: Spot) -> Int {
  (a.x - b.x) * (a.x - b.x) + (a.y - b.y) * (a.y - b.y) + (a.z - b.z) * (a.z - b.z)
}

proof fn detour_is_no_shorter(from: Spot, via: Spot, to: Spot) {
  claim distance(from, to) <= distance(via, from) + distance(via, to)

  (a, b, c) = (from.x - via.x, from.y - via.y, from.z - via.z)
  (x, y, z) = (via.x - to.x, via.y - to.y, via.z - to.z)
  (p, q) = (distance(via, from), distance(via, to))
  dot_is_at_most_product(a, b, c, x, y, z, p, q)
}

// The Cauchy-Schwarz inequality, for vectors that are no longer than p and q.
proof fn dot_is_at_most_product(a: Int, b: Int, c: Int, x: Int, y: Int, z: Int, p: Int, q: Int) {
  require p >= 0, a * a + b * b + c * c <= p * p
  require q >= 0, x * x + y * y + z * z <= q * q
  claim a * x + b * y + c * z <= p * q

  dot = a * x + b * y + c * z
  (first, second) = (a * a + b * b + c * c, x * x + y * y + z * z)

  // This is Lagrange's identity, where (u, v, w) is the cross product.
  (u, v, w) = (b * z - c * y, c * x - a * z, a * y - b * x)
  prove first * second == dot * dot + u * u + v * v + w * w
  root_of_product(dot, first, second, p, q)
}

proof fn root_of_product(n: Int, first: Int, second: Int, p: Int, q: Int) {
  require p >= 0, q >= 0, 0 <= first <= p * p, 0 <= second <= q * q, n * n <= first * second
  claim n <= p * q

  products_keep_order(first, p * p, second, q * q)
}

proof fn products_keep_order(a: Int, above_a: Int, b: Int, above_b: Int) {
  require 0 <= a <= above_a, 0 <= b <= above_b
  claim a * b <= above_a * above_b
}
