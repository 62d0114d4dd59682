// A map of underwater surfaces, fused from range readings.
//
// Space is divided into small cubes, in blocks of 8 x 8 x 8, and a block exists only where a
// reading ended near it. Each cube holds a weighted average of its signed distance to the surface.
// Lengths are in meters, and positions and directions are all in the map's own frame.

pub module

import vectors { Vec3 }
import cpu/simd512

import ./core/ball { Ball }
import ./core/cast { first_surface }
import ./core/cube { has_weight, is_well_formed }
import ./core/fan { fans_of }
import ./core/fusion { Fusion }
import ./core/grid { Address, Cell, CubeIndex, block_key, index_in_block, is_in_reach }
import ./core/limits { Limits }
import ./core/ranking { Spot, limit_for }
import ./core/ray { has_direction, unit }
import ./core/relief { Relief }
import ./core/samples { each_sample_in, exports, holds, report, sample_of }
import ./core/stop { Probe }
import ./core/storage { Storage }
import ./core/strip { Strip }

pub type Point = Vec3<F64>

// A length can be a few million cubes, which has to be finite in meters too.
pub type CubeSize = F64 where 0.0 < it <= 1e300

// A distance is kept in 16 bits, so a deeper band would leave it coarser than 1% of a cube.
pub type Band = Int where 1 <= it <= 256

// A whole number from 1 to 65,535.
pub type Weight = cube.Weight

// A block's place in memory is kept in 32 bits.
pub type MaxBlocks = Int where 1 <= it < 1 << 32

// The most onboard memory that each of `max_blocks` takes: 2048 bytes of cubes, up to 48 in the
// hash table, 17 to rank it by distance, up to 11 in the relief, 5 in the filter for open water,
// and 4 to list its slot as free. A map also takes up to about 0.7 MB, whatever its size.
pub const bytes_per_block = 2133

pub data Settings {
  // How many blocks fit in onboard memory. It's all reserved when the map is made.
  max_blocks: MaxBlocks = 16_384,
  // The length of a cube's side.
  cube_size: CubeSize = 0.05,
  // How many cubes deep a reading is recorded, on each side of the surface. It should be more than
  // the sensor's noise.
  band: Band = 4,
  // A cube's weight stops growing here, so that new readings can still correct old ones.
  max_weight: Weight = 1000,
}

// One echo. The direction needn't have a length of 1. Give more weight to a more trusted reading.
pub data Reading { direction: Point, range: F64, weight: Weight = 1 }

// The full widths of a multibeam sonar's beams, in degrees: within its fan, and out of it.
pub data BeamWidths { across: F64, along: F64 }

// What a cube holds. The distance is positive in the water, and negative behind the surface.
pub data Sample { distance: F64, weight: Weight }

// There's no case for "clear". Open water isn't recorded, so the map never vouches for it.
pub type Sighting = surface(F64) | unknown

pub type Residence = storage.Residence
pub type Usage = storage.Usage

pub table Flaw  | meaning: Str {
  out_of_reach  | "a point isn't within 1,000,000 cubes of the map's origin"
  bad_direction | "a direction is zero, or can't be scaled to a length of 1"
  bad_range     | "a range or a radius isn't a positive number"
  bad_width     | "a beam's width isn't above 0 and at most 10 degrees"
}

// `reading` is the index of the reading that's at fault, if one is.
pub data Refused { flaw: Flaw, reading: Int? = none }

Refused is Shown {
  fn text(self) -> Text {
    if @reading is some(index) { "reading {index}: {@flaw.meaning}" } else { @flaw.meaning }
  }
}

// `relief` takes in every cube that could stop a ray.
pub type SeabedMap {
  pub readonly settings: Settings,
  limits: Limits,
  blocks: Storage,
  relief: Relief,
  fusion: Fusion,
}
  claim @limits == Limits(@settings.band)
  claim @blocks.max_blocks == @settings.max_blocks
  claim every key: Address {
    every index: CubeIndex { is_well_formed(@blocks.cube(key, index)) }
  }
  // No call moves a block out while a farther one stays in memory. `forget` moves none.
  claim every method except [forget] { @sent_farthest_out(old self) }

pub fn SeabedMap.new(settings: Settings = Settings {}) -> SeabedMap {
  claim every address: Address { not result.is_observed(address) }

  SeabedMap {
    settings,
    limits: Limits(settings.band),
    blocks: Storage.new(settings.max_blocks),
    relief: Relief(settings.max_blocks),
    fusion: Fusion(settings.band, settings.max_weight),
  }
}

// Adds the readings that the robot took at one position. Leave out any beam that had no echo.
pub fn SeabedMap.fuse(edit self, position: Point, readings: [Reading]) fails Refused {
  claim never (fails Refused { flaw: :bad_width, .. })
  claim if fails { identical(self, old self) }
  claim if succeeds { @has_robot_at(position) }
  claim every address: Address {
    if (old self).is_observed(address) { @is_observed(address) }
  }

  claim @sent_out_only_if_full(old self)

  origin = @locate(position)
  fans = fans_of(readings, origin, @settings.cube_size, F64(@settings.band))
    else fail @first_flaw(origin, readings)

  @blocks.move_robot(origin)
  for fan in fans {
    fan.each_solid_box(origin, F64(@settings.band), box => @relief.add(box))
  }

  @fusion.fuse(edit @blocks, origin, fans)
}

// Adds a multibeam sonar's readings as `fuse` does, and then the strip of surface between each two
// neighbors, unless there's a gap or a jump between them. They have to be in the order of its
// beams.
pub fn SeabedMap.fuse_swath(edit self, position: Point, readings: [Reading], widths: BeamWidths)
    fails Refused {
  claim (fails Refused { flaw: :bad_width, .. })
    == not (0.0 < widths.across <= 10.0 and 0.0 < widths.along <= 10.0)
  claim if fails { identical(self, old self) }
  claim if succeeds { @has_robot_at(position) }
  claim every address: Address {
    if (old self).is_observed(address) { @is_observed(address) }
  }

  claim @sent_out_only_if_full(old self)

  if not (is_width(widths.across) and is_width(widths.along)) { fail Refused { flaw: :bad_width } }
  @fuse(position, readings)
  spec pinged = @blocks
  prove every key: Address {
    if (old @blocks).is_in_memory(key) { pinged.has_its_due(key) }
  }

  (size, band, close) = (@settings.cube_size, F64(@settings.band), @limits.close)
  for i in 1..readings.size {
    invariant @blocks.keeps_dues_of(pinged)
    invariant every address: Address {
      if (old self).is_observed(address) { @is_observed(address) }
    }

    strip =
      Strip.between(readings[i - 1], readings[i], widths, position / size, size, band) else continue
    @fusion.fuse_strip(edit @blocks, edit @relief, strip, close)
  }
}

// Makes every cube unknown whose center is within `radius` of a point, and returns how many of them
// had been observed. The point isn't taken as the robot's position, and no block is moved.
pub fn SeabedMap.forget(edit self, point: Point, radius: F64) -> ignorable Int fails Refused {
  claim succeeds == (@can_reach(point) and radius > 0.0)
  claim (fails Refused { flaw: :out_of_reach, reading: none }) == not @can_reach(point)
  claim (fails Refused { flaw: :bad_range, reading: none })
    == (@can_reach(point) and not radius > 0.0)
  claim if fails { identical(self, old self) }

  // Exactly the observed cubes in the ball are forgotten and counted, and the rest keep every bit.
  claim if succeeds {
    ball = Ball(point / @settings.cube_size, radius / @settings.cube_size)
    (old @blocks).has_count_in(ball, result) and every address: Address {
      @blocks.cube_at(address)
        == if ball.has(Cell.at(address)) { 0 } else { (old @blocks).cube_at(address) }
    }
  }

  claim @blocks.moves_nothing_from(old @blocks)
  claim identical(@settings, old @settings) and identical(@relief, old @relief)

  // It leaves no block empty.
  claim every key: Address {
    if @blocks.has(key) and (old self).has_observed_cube(key) { @has_observed_cube(key) }
  }

  middle = @locate(point)
  if not radius > 0.0 { fail Refused { flaw: :bad_range } }
  prove every address: Address {
    grid.cell_in_block(block_key(address), index_in_block(address)) == Cell.at(address)
  }

  prove every address: Address { is_well_formed(@blocks.cube_at(address)) }
  @blocks.forget(Ball(middle, radius / @settings.cube_size))
}

// Returns what the cube around a point holds, or none if that's unknown.
pub fn SeabedMap.sample(self, point: Point) -> Sample? {
  spec cube = @address_of(point)

  claim (result is not none) == (cube is some(address) and @is_observed(address))
  claim if result is some(sample) and cube is some(address) {
    holds(@blocks, @settings, address, sample)
  }

  sample_of(@blocks.look_up(try @address_of(point)), @settings)
}

// Returns the distance to the nearest known surface along a ray, whichever side of it the ray
// meets. The ray may have crossed unknown space on its way there.
pub fn SeabedMap.cast_ray(
  self,
  position: Point,
  direction: Point,
  max_range: F64 = F64.infinity(),
) -> Sighting fails Refused {
  claim succeeds == (@can_reach(position) and has_direction(direction) and max_range > 0.0)
  claim if succeeds and result is :surface(distance) {
    distance <= max_range and any found: F64 {
      @probe(position / @settings.cube_size, direction).meets_surface(@blocks, found)
        and identical(distance, found * @settings.cube_size)
    }
  }

  origin = @locate(position)
  if not has_direction(direction) { fail Refused { flaw: :bad_direction } }
  if not max_range > 0.0 { fail Refused { flaw: :bad_range } }

  probe = @probe(origin, direction)
  found =
    first_surface(probe, @blocks, @relief, max_range / @settings.cube_size) else return :unknown
  distance = found * @settings.cube_size
  if distance <= max_range { :surface(distance) } else { :unknown }
}

// Visits the center of every observed cube, in no particular order.
pub simd fn SeabedMap.each_sample(self, visit: fn(Point, Sample)) {
  claim before report(address, center, sample, _) {
    exports(@blocks, @settings, address, center, sample)
  }

  simd512.enable()
  @blocks.each_layer((key, z, layer) => each_sample_in(@blocks, @settings, key, z, layer, visit))
}

// Moves to the store every block whose center is more than `radius` from the robot's position.
pub fn SeabedMap.move_out_beyond(edit self, position: Point, radius: F64) fails Refused {
  claim succeeds == (@can_reach(position) and radius > 0.0)
  claim if fails { identical(self, old self) }
  claim if succeeds {
    @has_robot_at(position) and every key: Address {
      @blocks.is_in_memory(key) == ((old @blocks).is_in_memory(key) and @is_within(key, radius))
    }
  }

  claim @has_same_contents_as(old self)

  origin = @locate(position)
  if not radius > 0.0 { fail Refused { flaw: :bad_range } }
  @blocks.move_robot(origin)
  @blocks.move_out_beyond(radius / @settings.cube_size)
}

// Brings back the blocks whose centers are within `radius` of the robot's position. If they don't
// all fit, memory ends up with the nearest. It looks at every stored block's key.
pub fn SeabedMap.bring_back_within(edit self, position: Point, radius: F64) fails Refused {
  claim succeeds == (@can_reach(position) and radius > 0.0)
  claim if fails { identical(self, old self) }
  claim if succeeds {
    @has_robot_at(position) and every key: Address {
      if @blocks.has(key) and @is_within(key, radius) { @blocks.has_its_due(key) }
    }
  }

  claim @sent_out_only_if_full(old self)
  claim @has_same_contents_as(old self)

  origin = @locate(position)
  if not radius > 0.0 { fail Refused { flaw: :bad_range } }
  @blocks.move_robot(origin)
  @blocks.bring_back_within(radius / @settings.cube_size)
}

// Returns where the block around a point is kept, or none if there's no such block.
pub fn SeabedMap.residence(self, point: Point) -> Residence? {
  claim (result == :memory)
    == (@address_of(point) is some(address) and @blocks.is_in_memory(block_key(address)))
  claim (result is not none)
    == (@address_of(point) is some(address) and @blocks.has(block_key(address)))

  @blocks.find(block_key(try @address_of(point)))?.residence
}

pub fn SeabedMap.usage(self) -> Usage {
  claim result.blocks_in_memory <= @settings.max_blocks

  @blocks.usage()
}

// The public calls end here. These helpers check and convert their arguments.

inline fn SeabedMap.probe(self, origin: Point, direction: Point) -> Probe {
  Probe { origin, direction: unit(direction), limits: @limits }
}

// This is false for a NaN.
fn is_width(degrees: F64) -> Bool { 0.0 < degrees <= 10.0 }

fn SeabedMap.address_of(self, point: Point) -> Address? {
  spec at = point / @settings.cube_size

  claim if result is some(address) { Cell.at(address).has(at) } else { not grid.has_cell(at) }

  in_cubes = point / @settings.cube_size
  if grid.has_cell(in_cubes) { Cell.around(in_cubes).address() } else { none }
}

// Converts a position from meters to cubes.
fn SeabedMap.locate(self, position: Point) -> Point fails Refused {
  in_cubes = position / @settings.cube_size
  if not is_in_reach(in_cubes) { fail Refused { flaw: :out_of_reach } }
  in_cubes
}

fn SeabedMap.first_flaw(self, origin: Point, readings: [Reading]) -> Refused {
  for index, reading in readings {
    if @flaw_in(origin, reading) is some(flaw) { return Refused { flaw, reading: index } }
  }

  panic("a ping is only refused if it has a flaw")
}

fn SeabedMap.flaw_in(self, origin: Point, reading: Reading) -> Flaw? {
  if not has_direction(reading.direction) { return :bad_direction }
  if not reading.range > 0.0 { return :bad_range }
  echo = origin + unit(reading.direction) * (reading.range / @settings.cube_size)
  if is_in_reach(echo) { none } else { :out_of_reach }
}

// The rest only define words for the claims above.

// Whether it has the same blocks as before, wherever they're kept, and every cube is the same to
// the last bit.
spec fn SeabedMap.has_same_contents_as(self, before: SeabedMap) -> Bool {
  @blocks.has_same_blocks_as(before.blocks)
    and @blocks.has_same_cubes_as(before.blocks)
    and identical(@settings, before.settings)
    and identical(@relief, before.relief)
}

spec fn SeabedMap.is_observed(self, address: Address) -> Bool {
  has_weight(@blocks.cube_at(address))
}

spec fn SeabedMap.has_observed_cube(self, key: Address) -> Bool {
  any index: CubeIndex { has_weight(@blocks.cube(key, index)) }
}

spec fn SeabedMap.can_reach(self, position: Point) -> Bool {
  is_in_reach(position / @settings.cube_size)
}

spec fn SeabedMap.has_robot_at(self, position: Point) -> Bool {
  @blocks.robot() == Spot.near(position / @settings.cube_size)
}

spec fn SeabedMap.is_within(self, key: Address, radius: F64) -> Bool {
  @blocks.distance_to(key) <= limit_for(radius / @settings.cube_size)
}

spec fn SeabedMap.has_sent_out(self, before: SeabedMap, key: Address) -> Bool {
  before.blocks.is_in_memory(key) and not @blocks.is_in_memory(key)
}

spec fn SeabedMap.sent_farthest_out(self, before: SeabedMap) -> Bool {
  every gone: Address {
    every kept: Address {
      if @has_sent_out(before, gone) and @blocks.is_in_memory(kept) {
        @blocks.distance_to(kept) <= @blocks.distance_to(gone)
      }
    }
  }
}

spec fn SeabedMap.sent_out_only_if_full(self, before: SeabedMap) -> Bool {
  every key: Address {
    if @has_sent_out(before, key) { @blocks.is_full() }
  }
}
