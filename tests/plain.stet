// The package without its tuning, and with a Map in place of its blocks. It takes one reading and
// one cube at a time, and skips nothing. The tuned code has to give the same answers, to the last
// bit.
import vectors { Vec3, vec3 }

import seabed_map { BeamWidths, Point, Reading, Sample, SeabedMap, Settings, Sighting }

import ../core/cube { Cube, full_level, unobserved }
import ../core/grid { Address, Cell, x_stride, y_stride, z_stride }
import ../core/ramp { Ramp }
import ../core/ray { Walk, time_at }
import ../core/strip { Strip }

pub data PlainMap { settings: Settings, cubes: Map<Address, Cube> = Map() }

pub fn PlainMap.fuse(edit self, position: Point, readings: [Reading]) {
  origin = position / @settings.cube_size
  band = F64(@settings.band)
  for reading in readings {
    direction = unit(reading.direction)
    range = reading.range / @settings.cube_size
    var walk = Walk.of_beam(origin, direction, range - band)
    var ramp = Ramp(Cell.at(walk.address).center(), origin + direction * range, direction, band)
    while walk.entered < time_at(range + band) {
      edit cube = @cubes.get_or_insert(walk.address, unobserved)
      cube = cube.blend(ramp.level(), reading.weight, @settings.max_weight)
      ramp.step(walk.step())
    }
  }
}

// It tries every cube that's anywhere near a strip.
pub fn PlainMap.fuse_swath(edit self, position: Point, readings: [Reading], widths: BeamWidths) {
  @fuse(position, readings)
  (size, band) = (@settings.cube_size, F64(@settings.band))
  origin = position / size
  for i in 1..readings.size {
    (first, second) = (readings[i - 1], readings[i])
    strip = Strip.between(first, second, widths, origin, size, band) else continue
    from = origin + unit(first.direction) * (first.range / size)
    to = origin + unit(second.direction) * (second.range / size)
    spare = vec3(1.0, 1.0, 1.0) * (first.range / size * widths.along.to_radians() + band + 1.0)
    (low, high) = (Cell.around(from.min(to) - spare), Cell.around(from.max(to) + spare))
    for z in low.z..=high.z {
      for y in low.y..=high.y {
        for x in low.x..=high.x {
          level = strip.level_at(Cell { x, y, z }) else continue
          edit cube = @cubes.get_or_insert(Cell { x, y, z }.address(), unobserved)
          cube = cube.blend(level, strip.weight, @settings.max_weight)
        }
      }
    }
  }
}

// It tries every cube of the map, in meters. A center that's at the radius may go either way.
pub fn PlainMap.forget(edit self, point: Point, radius: F64) -> Int {
  (size, before) = (@settings.cube_size, @cubes.size)
  @cubes.retain((address, _) => (Cell.at(address).center() * size - point).length() > radius)
  before - @cubes.size
}

// It visits every cube as far as `max_range`, so that has to be modest.
pub fn PlainMap.cast_ray(self, position: Point, toward: Point, max_range: F64) -> Sighting {
  size = @settings.cube_size
  (origin, direction) = (position / size, unit(toward))
  var walk = Walk(origin, direction)
  while walk.entered < time_at(max_range / size + 1.0) {
    from = walk.address
    walk.step()
    distance = @stop_between(from, walk.address, origin, direction)
      else @stop_at_edge(from, walk, origin, direction)
      else continue
    return if distance * size <= max_range { :surface(distance * size) } else { :unknown }
  }

  :unknown
}

// The first place within a range where the sign changes or the ray touches a surface, going by each
// two cubes alone.
pub fn PlainMap.first_crossing(self, position: Point, toward: Point, max_range: F64) -> F64? {
  size = @settings.cube_size
  (origin, direction) = (position / size, unit(toward))
  var walk = Walk(origin, direction)
  while walk.entered < time_at(max_range / size) {
    from = walk.address
    walk.step()
    if @crossing(@cube_at(from), @cube_at(walk.address)) is not none
        and @stop_between(from, walk.address, origin, direction) is some(distance) {
      return if distance * size <= max_range { distance * size } else { none }
    }
  }

  none
}

// How far from one center to the next the sign changes, or 0 if the first cube touches a surface.
fn PlainMap.crossing(self, from: Cube, to: Cube) -> F64? {
  if not from.is_observed() { return none }
  (here, next) = (Int(from.level), Int(to.level))
  if to.is_observed() and (here < 0) != (next < 0) { return F64(here) / F64(here - next) }
  gets_no_further = to.is_observed() and next.abs() <= here.abs()
  if here.abs() > @half() or gets_no_further { none } else { 0.0 }
}

fn PlainMap.stop_between(
  self,
  from: Address,
  to: Address,
  origin: Point,
  direction: Point,
) -> F64? {
  (here, next) = (@cube_at(from), @cube_at(to))
  fraction = @crossing(here, next) else if @is_flat(from) { 0.0 } else { return none }
  (center, next_center) = (Cell.at(from).center(), Cell.at(to).center())
  distance = (center.mix(next_center, fraction) - origin).dot(direction)
  if distance >= 0.0 { return distance }

  is_before_face = (origin - center).dot(next_center - center) <= 0.5
  if is_before_face or (next.is_observed() and next.level < 0 <= here.level) { 0.0 } else { none }
}

// Returns the distance to a cube at a band's edge, if the ray has to stop there. It has
// just stepped out of `from`.
fn PlainMap.stop_at_edge(
  self,
  from: Address,
  start: Walk,
  origin: Point,
  direction: Point,
) -> F64? {
  to = start.address
  comes_in = not @cubes.has(from) and @is_at_most(to, @close())
  goes_out = @is_close(from) and not @cubes.has(to)
  turns_back = @is_at_most(from, @close()) and @is_steep(from, to)
  edge = if comes_in { to } else if goes_out or turns_back { from } else { return none }
  distance = (Cell.at(edge).center() - origin).dot(direction)
  if distance < 0.0 { return none }

  var walk = copy start, passed = List<Address>(), away = 0
  while away <= 4 {
    here = walk.address
    passed.push(here)
    away = if @is_at_most(here, @close()) {
      0
    } else {
      away + Int(away > 0 or not @cubes.has(here))
    }

    if away == 1 and comes_in and not @has_lost_surface(passed) { return none }
    walk.step()
    if away <= 4 and @stop_between(here, walk.address, origin, direction) is not none {
      return none
    }
  }

  distance
}

// Whether a ray that came in at the first of these cubes should have met a surface by the last.
fn PlainMap.has_lost_surface(self, passed: [Address]) -> Bool {
  is_broad = @neighbors(passed[0]).sum(pair => pair.size) >= 5
  passed.any(address => @is_close(address))
    or (passed.size - 1).any_below(i => @is_steep(passed[i + 1], passed[i]))
    or (is_broad and not passed.any(address => @is_at_most(address, -6 * @half() - 1)))
}

fn PlainMap.is_steep(self, near: Address, far: Address) -> Bool {
  least = Int((@cubes.get(near) else return false).level).abs()
  most = Int((@cubes.get(far) else return false).level).abs()
  most > 2 * least and most > least + 7 * @half() / 2
}

fn PlainMap.is_flat(self, address: Address) -> Bool {
  if not (@is_close(address) and @is_at_most(address, @half())) { return false }
  (level, pairs) = (Int(@cubes[address].level), @neighbors(address))
  pairs.any(pair => pair.size == 2)
    and pairs.all(pair => pair.all(cube => (Int(cube.level) - level).abs() <= @half()))
}

// The observed ones, for each axis.
fn PlainMap.neighbors(self, address: Address) -> List<List<Cube>> {
  [x_stride, y_stride, z_stride].map(stride => {
    [@cube_at(address - stride), @cube_at(address + stride)].filter(cube => cube.is_observed())
  })
}

fn PlainMap.is_close(self, address: Address) -> Bool {
  @cubes.get(address) is some(cube) and Int(cube.level).abs() <= @close()
}

fn PlainMap.is_at_most(self, address: Address, level: Int) -> Bool {
  @cubes.get(address) is some(cube) and Int(cube.level) <= level
}

// The levels of half a cube and of 1.4 cubes.
fn PlainMap.half(self) -> Int { full_level.ceil_div(2 * @settings.band) }

fn PlainMap.close(self) -> Int { 7 * full_level / (5 * @settings.band) }

// Whether a map has exactly these cubes, both in an export and when each is sampled.
pub fn PlainMap.has_same_cubes_as(self, map: SeabedMap) -> Bool {
  var seen = Set<Address>(), is_same = true
  map.each_sample((center, sample) => {
    cell = Cell.around(center / @settings.cube_size)
    is_same = is_same
      and not seen.has(cell.address())
      and center == cell.center() * @settings.cube_size
      and @sample_at(cell.address()) == sample
      and map.sample(center) == sample
    seen.add(cell.address())
  })

  is_same and seen.size == @cubes.size
}

fn PlainMap.sample_at(self, address: Address) -> Sample? {
  cube = try @cubes.get(address)
  depth = F64(@settings.band) * @settings.cube_size
  Sample { distance: F64(cube.level) / F64(full_level) * depth, weight: cube.weight }
}

fn PlainMap.cube_at(self, address: Address) -> Cube { @cubes.get(address) else unobserved }

fn unit(vector: Vec3<F64>) -> Vec3<F64> { vector * (1.0 / vector.length()) }
