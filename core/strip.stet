// The surface that's measured between two neighboring beams of a swath. It's flat, goes through
// both echoes, and is square to the plane of the beams. Lengths are in cubes.
import vectors { Vec3, vec3 }

import ../seabed_map { BeamWidths, Reading }
import ./cube { Level, Weight, full_level }
import ./grid {
  Address, Cell, CellBox, CubeIndex, block_side, cell_in_block, cubes_per_layer, is_key,
}
import ./ray { slack, unit }

// Two beams that are closer than this many degrees have no plane to speak of.
const min_angle = 0.001

// Beams that are one width apart are still joined if their directions are a little off.
const max_angle_in_widths = 1.01

// A larger difference in range is a fish or an edge, and not a slope.
const max_jump_in_gaps = 4.0

const max_footprint = 256.0

// A center that's this close to a side is on it. Rounding moves one by about a hundredth of this
// at the edge of the map, and mustn't leave it out of the strips on both sides of a beam.
const side_tolerance = 1e-7

// No cube's center is further than this from the middle of its block.
const block_radius = 6.1

// What a strip measures for one cube of a block.
pub data Measurement { index: CubeIndex, level: Level }

// The four directions have a length of 1.
pub type Strip {
  origin: Vec3<F64>,
  // Each is square to one of the beams, in their plane, and points toward the other.
  from_first: Vec3<F64>,
  from_second: Vec3<F64>,
  // This is square to the plane of the beams.
  along: Vec3<F64>,
  // This is square to the strip, and points away from the origin, which is `depth` from its plane.
  down: Vec3<F64>,
  depth: F64,
  // The sine of the most that a line of sight may leave the plane of the beams.
  spread: F64,
  band: F64,
  // This is around every cube that it observes.
  box: CellBox,
  pub readonly weight: Weight,
}

// Returns none if the readings aren't joined. They're still in meters, and mustn't have a flaw.
pub fn Strip.between(
  first: Reading,
  second: Reading,
  widths: BeamWidths,
  origin: Vec3<F64>,
  cube_size: F64,
  band: F64,
) -> Strip? {
  (a, b) = (unit(first.direction), unit(second.direction))
  angle = a.cross(b).length().atan2(a.dot(b))
  (shorter, longer) = (min(first.range, second.range), max(first.range, second.range))
  is_joined = min_angle <= angle.to_degrees() <= max_angle_in_widths * widths.across
    and longer - shorter <= max_jump_in_gaps * shorter * angle
    and longer / cube_size * max(widths.across, widths.along).to_radians() <= max_footprint
  if not is_joined { return none }

  // The ratio of the ranges gives the slope, since the echoes may be too close to subtract.
  along = unit(a.cross(b))
  down = unit((b * (second.range / first.range) - a).cross(along))
  half_width = (widths.along / 2.0).to_radians()
  (from, to) = (a * (first.range / cube_size), b * (second.range / cube_size))

  // The band is along the line of sight, which is never further than `turn` from the first beam.
  turn = angle + half_width
  margin = along.abs() * (longer / cube_size * half_width.tan())
    + (a.abs() + vec3(turn, turn, turn)) * band
    + vec3(slack, slack, slack)
  Strip {
    origin,
    from_first: along.cross(a),
    from_second: b.cross(along),
    along,
    down,
    depth: down.dot(from),
    spread: half_width.sin(),
    band,
    box: CellBox.between(
      Cell.around(origin + from.min(to) - margin + vec3(0.5, 0.5, 0.5)),
      Cell.around(origin + from.max(to) + margin - vec3(0.5, 0.5, 0.5)),
    ),
    weight: min(first.weight, second.weight),
  }
}

// Returns what the strip measures for a cube, or none if it doesn't observe it.
pub inline fn Strip.level_at(self, cell: Cell) -> Level? {
  sight = cell.center() - @origin
  if sight.dot(@from_first) < -side_tolerance or sight.dot(@from_second) < -side_tolerance {
    return none
  }

  // This leaves out a center that's at the sonar too, which has no line of sight.
  (range, depth) = (sight.length(), sight.dot(@down))
  if depth <= side_tolerance or sight.dot(@along).abs() > range * @spread { return none }

  in_bands = range * (@depth - depth) / (depth * @band)
  if in_bands.abs() > 1.0 { return none }
  (in_bands * F64(full_level) + 0.5).floor().to_int(-full_level, full_level)
    else panic("a strip's numbers are finite")
}

// Visits the key of every block that the strip observes a cube of, and of some others nearby.
pub inline fn Strip.each_block(self, visit: fn(Address)) {
  @box.each_block((x, y, z) => {
    corner = Cell.corner_of(x, y, z)
    if @may_reach(corner.center() + vec3(3.5, 3.5, 3.5)) { visit(corner.address()) }
  })
}

// Lists the cubes that the strip observes in one block, in place of what `found` had.
pub fn Strip.measure(self, key: Address, edit found: List<Measurement>) {
  proved require is_key(key)
  claim @gives(key, found) and are_in_order(found)

  found.clear()
  corner = Cell.at(key)
  for z in max(@box.low[2] - corner.z, 0)..min(@box.high[2] - corner.z + 1, block_side) {
    for y in max(@box.low[1] - corner.y, 0)..min(@box.high[1] - corner.y + 1, block_side) {
      row = z * cubes_per_layer + y * block_side
      for x in max(@box.low[0] - corner.x, 0)..min(@box.high[0] - corner.x + 1, block_side) {
        invariant every listed in found { listed.index < row + min(x, block_side) }

        cell = Cell { x: corner.x + x, y: corner.y + y, z: corner.z + z }
        prove cell == cell_in_block(key, row + x) by {
          grid.cubes_are_in_order(key, z, y * block_side + x)
        }

        if @level_at(cell) is some(level) { found.push(Measurement { index: row + x, level }) }
      }
    }
  }
}

// Tests the middle of a block much as `level_at` tests a center, with room for the rest of it. Most
// of a slanting strip's box is empty.
inline fn Strip.may_reach(self, middle: Vec3<F64>) -> Bool {
  sight = middle - @origin
  sight.dot(@from_first) >= -block_radius
    and sight.dot(@from_second) >= -block_radius
    and (sight.dot(@down) - @depth).abs() <= @band + block_radius
    and sight.dot(@along).abs() <= (sight.length() + block_radius) * @spread + block_radius
}

// Whether each of these is the strip's measurement for its cube.
spec fn Strip.gives(self, key: Address, found: [Measurement]) -> Bool {
  every listed in found { @level_at(cell_in_block(key, listed.index)) == listed.level }
}

// So no cube is listed twice.
pub spec fn are_in_order(found: [Measurement]) -> Bool {
  every j, later in found {
    every i in 0..j { found[i].index < later.index }
  }
}
