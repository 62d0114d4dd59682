// A map of underwater surfaces, fused from range readings.
//
// Space is divided into small cubes, in blocks of 8 x 8 x 8, and a block exists only where a
// reading ended near it. Each cube holds a weighted average of its signed distance to the surface.
// Lengths are in meters, and positions and directions are all in the map's own frame.

pub module

import vectors { Vec3 }

import ./core/bounds { Bounds }
import ./core/cast { Probe }
import ./core/cube { Cube, full_level }
import ./core/grid { Address, Cell, block_key, index_in_block, is_in_reach }
import ./core/ramp { Ramp }
import ./core/ray { Walk, lead_in, time_at }
import ./core/storage { Storage }

pub type Point = Vec3<F64>

pub type CubeSize = F64 where it > 0.0 and it.is_finite()

// A distance is kept in 16 bits, so a deeper band would leave it coarser than 1% of a cube.
pub type Band = Int where 1 <= it <= 256

// A weight is kept in 16 bits.
pub type Weight = Int where 1 <= it <= 65_535

// A block's place in memory is kept in 32 bits.
pub type MaxBlocks = Int where 1 <= it < 1 << 32

// The most onboard memory that each of `max_blocks` takes: 2048 bytes of cubes, up to 48 in the
// hash table, 16 to rank it by distance, 16 in the filter for open water, and 4 to list its slot as
// free.
pub const bytes_per_block = 2132

pub data Settings {
  // How many blocks fit in onboard memory. It's all reserved when the map is made.
  max_blocks: MaxBlocks = 16_384,
  // The length of a cube's side.
  cube_size: CubeSize = 0.05,
  // How many cubes deep a reading is recorded, on each side of the surface. It should be more than
  // the sensor's noise.
  band: Band = 4,
  // A cube's weight stops growing here, so that new readings can still correct old ones.
  max_weight: Weight = 1000,
}

// One echo. The direction needn't have a length of 1. Give more weight to a more trusted reading.
pub data Reading { direction: Point, range: F64, weight: Weight = 1 }

// What a cube holds. The distance is positive in the water, and negative behind the surface.
pub data Sample { distance: F64, weight: Weight }

// There's no case for "clear". Open water isn't recorded, so the map never vouches for it.
pub type Sighting = surface(F64) | unknown

pub type Residence = storage.Residence
pub type Usage = storage.Usage

pub table Flaw  | meaning: Str {
  out_of_reach  | "a point isn't within 1,000,000 cubes of the map's origin"
  bad_direction | "a direction is zero, or can't be scaled to a length of 1"
  bad_range     | "a range or a radius isn't a positive number"
}

// `reading` is the index of the reading that's at fault, if one is.
pub data Refused { flaw: Flaw, reading: Int? = none }

Refused is Shown {
  fn text(self) -> Text {
    if @reading is some(index) { "reading {index}: {@flaw.meaning}" } else { @flaw.meaning }
  }
}

// `echoes` is a box around the end of every reading so far, in cubes.
pub type SeabedMap { pub readonly settings: Settings, blocks: Storage, echoes: Bounds }

pub fn SeabedMap.new(settings: Settings = Settings {}) -> SeabedMap {
  SeabedMap { settings, blocks: Storage.new(settings.max_blocks), echoes: Bounds.empty() }
}

// Adds the readings that the robot took at one position. Leave out any beam that had no echo.
pub fn SeabedMap.fuse(edit self, position: Point, readings: [Reading]) fails Refused {
  claim if fails { identical(self, old self) }

  origin = @locate(position)
  for index, reading in readings {
    if @flaw_in(origin, reading) is some(flaw) { fail Refused { flaw, reading: index } }
  }

  @blocks.move_robot(origin)
  for reading in readings { @fuse_one(origin, reading) }
}

// Returns what the cube around a point holds, or none if that's unknown.
pub fn SeabedMap.sample(self, point: Point) -> Sample? {
  address = try @address_of(point)
  block = try @blocks.get(block_key(address))
  @sample_of(block[index_in_block(address)])
}

// Returns the distance to the nearest known surface along a ray, whichever side of it the ray
// meets. The ray may have crossed unknown space on its way there.
pub fn SeabedMap.cast_ray(
  self,
  position: Point,
  direction: Point,
  max_range: F64 = F64.infinity(),
) -> Sighting fails Refused {
  origin = @locate(position)
  if not has_direction(direction) { fail Refused { flaw: :bad_direction } }
  if not max_range > 0.0 { fail Refused { flaw: :bad_range } }

  found =
    @first_surface(origin, unit(direction), max_range / @settings.cube_size) else return :unknown
  distance = found * @settings.cube_size
  if distance <= max_range { :surface(distance) } else { :unknown }
}

// Visits the center of every observed cube, in no particular order.
pub fn SeabedMap.each_sample(self, visit: fn(Point, Sample)) {
  @blocks.each((key, block) => {
    for index, cube in block {
      if @sample_of(cube) is some(sample) {
        visit(Cell.at(grid.address_in_block(key, index)).center() * @settings.cube_size, sample)
      }
    }
  })
}

// Moves to the store every block whose center is more than `radius` from the robot's position.
pub fn SeabedMap.move_out_beyond(edit self, position: Point, radius: F64) fails Refused {
  claim if fails { identical(self, old self) }

  origin = @locate(position)
  if not radius > 0.0 { fail Refused { flaw: :bad_range } }
  @blocks.move_robot(origin)
  @blocks.move_out_beyond(radius / @settings.cube_size)
}

// Brings back the blocks whose centers are within `radius` of the robot's position. If they don't
// all fit, memory ends up with the nearest. It looks at every stored block's key.
pub fn SeabedMap.bring_back_within(edit self, position: Point, radius: F64) fails Refused {
  claim if fails { identical(self, old self) }

  origin = @locate(position)
  if not radius > 0.0 { fail Refused { flaw: :bad_range } }
  @blocks.move_robot(origin)
  @blocks.bring_back_within(radius / @settings.cube_size)
}

// Returns where the block around a point is kept, or none if there's no such block.
pub fn SeabedMap.residence(self, point: Point) -> Residence? {
  @blocks.residence(block_key(try @address_of(point)))
}

pub fn SeabedMap.usage(self) -> Usage { @blocks.usage() }

fn SeabedMap.address_of(self, point: Point) -> Address? {
  in_cubes = point / @settings.cube_size
  if grid.has_cell(in_cubes) { Cell.around(in_cubes).address() } else { none }
}

// Converts a position from meters to cubes.
fn SeabedMap.locate(self, position: Point) -> Point fails Refused {
  in_cubes = position / @settings.cube_size
  if not is_in_reach(in_cubes) { fail Refused { flaw: :out_of_reach } }
  in_cubes
}

fn SeabedMap.flaw_in(self, origin: Point, reading: Reading) -> Flaw? {
  if not has_direction(reading.direction) { return :bad_direction }
  if not reading.range > 0.0 { return :bad_range }
  echo = origin + unit(reading.direction) * (reading.range / @settings.cube_size)
  if is_in_reach(echo) { none } else { :out_of_reach }
}

// Updates each cube that the beam passes through, within the band on either side of its echo.
fn SeabedMap.fuse_one(edit self, origin: Point, reading: Reading) {
  direction = unit(reading.direction)
  range = reading.range / @settings.cube_size
  echo = origin + direction * range
  band = F64(@settings.band)
  (weight, max_weight) = (reading.weight, @settings.max_weight)
  @echoes.include(echo)

  var walk = Walk(origin, direction).skipped_to(time_at(max(range - band, 0.0)))
  var ramp = Ramp(Cell.at(walk.address).center(), echo, direction, band)
  end = time_at(range + band)
  while walk.entered < end {
    key = block_key(walk.address)
    edit block = @blocks.open(key)
    while walk.entered < end and block_key(walk.address) == key {
      edit cube = block[index_in_block(walk.address)]
      cube = cube.blend(ramp.level(), weight, max_weight)
      ramp.step(walk.step())
    }
  }
}

// Lengths are in cubes. The surface that it finds may be a little beyond `range`.
fn SeabedMap.first_surface(self, origin: Point, direction: Point, range: F64) -> F64? {
  // Every observed cube is at least a cube inside this margin around the echoes.
  margin = F64(@settings.band) + 2.0
  (near, far) = try @echoes.clip(origin, direction, margin, -lead_in, range + 1.0)
  probe = Probe { origin, direction, touching: full_level.ceil_div(2 * @settings.band) }
  probe.first_surface(@blocks, near, far)
}

fn SeabedMap.sample_of(self, cube: Cube) -> Sample? {
  claim (result is none) == (cube.weight == 0)

  if not cube.is_observed() { return none }
  depth = F64(@settings.band) * @settings.cube_size
  Sample { distance: F64(cube.level) / F64(full_level) * depth, weight: cube.weight }
}

// Outside this range, the squares that make up a length have overflowed or lost their digits.
inline fn has_direction(vector: Point) -> Bool {
  F64.smallest_normal() <= vector.length_squared() <= F64.max_value()
}

inline fn unit(vector: Point) -> Point { vector * (1.0 / vector.length()) }
