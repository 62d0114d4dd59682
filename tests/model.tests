// A slow, plain map to compare the package with. It has no blocks, no walk and no rounding, and it
// finds the cubes on a line by testing every cube nearby.
import vectors { vec3 }

import seabed_map { BeamWidths, Point, Reading, Settings }

import ./helpers { Key, center_of, key_of }

// In cubes.
const close = 1.4

pub data Average { distance: F64 = 0.0, weight: Int = 0, readings: Int = 0 }

pub data Model { settings: Settings, cubes: Map<Key, Average> = Map() }

pub fn Model.fuse(edit self, position: Point, reading: Reading) {
  size = @settings.cube_size
  depth = F64(@settings.band) * size
  direction = reading.direction / reading.direction.length()
  near = position + direction * max(reading.range - depth, 0.0)
  far = position + direction * (reading.range + depth)
  (low, high) = (key_of(near.min(far), size), key_of(near.max(far), size))
  for x in low.0..=high.0 {
    for y in low.1..=high.1 {
      for z in low.2..=high.2 {
        center = center_of((x, y, z), size)
        if not passes_through(near, far, center, size) { continue }
        measured = (reading.range - (center - position).dot(direction)).clamp(-depth, depth)
        @add((x, y, z), measured, reading.weight)
      }
    }
  }
}

pub fn Model.fuse_swath(edit self, position: Point, readings: [Reading], widths: BeamWidths) {
  for reading in readings { @fuse(position, reading) }
  for i in 1..readings.size { @fuse_pair(position, readings[i - 1], readings[i], widths) }
}

// It goes by angles, in a frame whose x axis is the first beam and whose z axis is square to both.
fn Model.fuse_pair(
  edit self,
  position: Point,
  first: Reading,
  second: Reading,
  widths: BeamWidths,
) {
  size = @settings.cube_size
  depth = F64(@settings.band) * size
  (ahead, other) =
    (first.direction / first.direction.length(), second.direction / second.direction.length())
  angle = 2.0 * (ahead - other).length().atan2((ahead + other).length())
  footprint = max(first.range, second.range) * max(widths.across, widths.along).to_radians()
  if angle < 0.001.to_radians() or angle > 1.01 * widths.across.to_radians() { return }
  if (first.range - second.range).abs() > 4.0 * min(first.range, second.range) * angle { return }
  if footprint > 256.0 * size { return }

  aside = (other - ahead * angle.cos()) / angle.sin()
  (from, to) = (position + ahead * first.range, position + other * second.range)
  spare = vec3(1.0, 1.0, 1.0) * (footprint + depth)
  (low, high) = (key_of(from.min(to) - spare, size), key_of(from.max(to) + spare, size))
  for x in low.0..=high.0 {
    for y in low.1..=high.1 {
      for z in low.2..=high.2 {
        sight = center_of((x, y, z), size) - position
        tilt = (sight.dot(ahead.cross(aside)) / sight.length()).asin()
        if tilt.abs() > widths.along.to_radians() / 2.0 { continue }
        bearing = sight.dot(aside).atan2(sight.dot(ahead))
        hair = 1e-7 * size / (sight.length() * tilt.cos())
        if not -hair <= bearing <= angle + hair { continue }

        // This is the line through both echoes, in polar form.
        in_plane =
          angle.sin() / ((angle - bearing).sin() / first.range + bearing.sin() / second.range)
        measured = in_plane / tilt.cos() - sight.length()
        if measured.abs() <= depth { @add((x, y, z), measured, min(first.weight, second.weight)) }
      }
    }
  }
}

// Returns how many cubes it forgot.
pub fn Model.forget(edit self, point: Point, radius: F64) -> Int {
  (size, before) = (@settings.cube_size, @cubes.size)
  @cubes.retain((key, _) => (center_of(key, size) - point).length() > radius)
  before - @cubes.size
}

fn Model.add(edit self, key: Key, measured: F64, weight: Int) {
  edit cube = @cubes.get_or_insert(key, Average {})
  total = cube.weight + weight
  cube.distance += (measured - cube.distance) * F64(weight) / F64(total)
  cube.weight = min(total, @settings.max_weight)
  cube.readings += 1
}

// Returns the distance to the first surface on a ray, or to the edge of a band that it would cross
// without meeting one. The model's cubes have to be within 1000 m.
pub fn Model.cast_ray(self, position: Point, direction: Point) -> F64? {
  size = @settings.cube_size
  unit = direction / direction.length()
  (from, to) = (position - unit * (5.0 * size), position + unit * 1000.0)
  along = @cubes.keys()
    .filter(key => passes_through(from, to, center_of(key, size), size))
    .sorted_by(key => center_of(key, size).dot(unit))

  for i, key in along {
    (rest, to_center) = (along[i..], (center_of(key, size) - position).dot(unit))
    comes_in = @depth(key) >= -close and (i == 0 or steps_between(along[i - 1], key) > 1)
    goes_out = if unknowns_after(rest, 0) > 0 {
      @is_close(key)
    } else {
      @depth(key) >= -close and @is_steep(key, rest[1])
    }

    if to_center >= 0.0
        and (comes_in or goes_out)
        and @loses_surface(rest, goes_out, position, unit) {
      return to_center
    }

    if @surface_after(rest, position, unit) is some(distance) { return distance }
  }

  none
}

// Looks at the first of the cubes that a ray has yet to leave. There's a surface if the sign
// changes from it to the next, if it's within half a cube of one and the ray gets no closer, or if
// it's flat. A place that's behind the start counts as 0 if the ray has yet to leave its cube, or
// went in from the water within a cube's length before the start.
fn Model.surface_after(self, rest: [Key], position: Point, unit: Point) -> F64? {
  size = @settings.cube_size
  (center, here) = (center_of(rest[0], size), @cubes[rest[0]].distance)
  var surface = if here.abs() <= 0.5001 * size { some(center) } else { none }
  var counts_from = position
  if unknowns_after(rest, 0) == 0 {
    next = @cubes[rest[1]].distance
    if (here < 0.0) != (next < 0.0) {
      surface = center + (center_of(rest[1], size) - center) * (here / (here - next))
      if next < 0.0 { counts_from = position - unit * size }
    } else if next.abs() <= here.abs() {
      surface = none
    }
  }

  if surface is none and @is_flat(rest[0]) { surface = center }
  distance = ((try surface) - position).dot(unit)
  counts = distance >= 0.0 or passes_through(counts_from, position + unit * 1000.0, center, size)
  if counts { max(distance, 0.0) } else { none }
}

// Whether a ray that should meet a surface in these cubes leaves them without one, and doesn't come
// back in the next four.
fn Model.loses_surface(self, rest: [Key], was_close: Bool, position: Point, unit: Point) -> Bool {
  var away = 0
  for i, key in rest {
    away = if @depth(key) >= -close { 0 } else { away + Int(away > 0) }
    if away > 4 { return true }
    if @surface_after(rest[i..], position, unit) is not none { return false }
    if unknowns_after(rest, i) == 0 { continue }

    passed = rest[..i + 1]
    is_broad = @neighbors(rest[0]).sum(pair => pair.size) >= 5
    has_no_back = is_broad and passed.all(other => @depth(other) <= 3.0002)
    came_close = was_close
      or passed.any(other => @is_close(other))
      or i.any_below(k => unknowns_after(rest, k) == 0 and @is_steep(rest[k + 1], rest[k]))
    if not (came_close or has_no_back) { return false }
    away += unknowns_after(rest, i)
    if away > 4 { return true }
  }

  panic("the unknown comes after the last cube")
}

fn Model.is_flat(self, key: Key) -> Bool {
  pairs = @neighbors(key)
  @is_close(key)
    and @depth(key) >= -0.5001
    and pairs.any(pair => pair.size == 2)
    and pairs.all(pair => pair.all(other => (@depth(other) - @depth(key)).abs() <= 0.50003))
}

fn Model.is_close(self, key: Key) -> Bool { @depth(key).abs() <= close }

fn Model.is_steep(self, near: Key, far: Key) -> Bool {
  @depth(far).abs() > max(2.0 * @depth(near).abs(), @depth(near).abs() + 1.75)
}

// How many cubes a cube is behind a surface.
fn Model.depth(self, key: Key) -> F64 { -@cubes[key].distance / @settings.cube_size }

// The observed ones, for each axis.
fn Model.neighbors(self, key: Key) -> List<List<Key>> {
  [(1, 0, 0), (0, 1, 0), (0, 0, 1)].map(((x, y, z)) => {
    [1, -1]
      .map(k => (key.0 + k * x, key.1 + k * y, key.2 + k * z))
      .filter(other => @cubes.has(other))
  })
}

// How many unknown cubes a ray crosses after one of these. There's no end to those after the last.
fn unknowns_after(along: [Key], i: Int) -> Int {
  if along.get(i + 1) is some(next) { steps_between(along[i], next) - 1 } else { 1000 }
}

fn steps_between(a: Key, b: Key) -> Int {
  (a.0 - b.0).abs() + (a.1 - b.1).abs() + (a.2 - b.2).abs()
}

// Whether the line between two points passes through a cube.
fn passes_through(from: Point, to: Point, center: Point, size: F64) -> Bool {
  half = vec3(size, size, size) / 2.0
  a = (center - half - from) / (to - from)
  b = (center + half - from) / (to - from)
  (enters, leaves) = (a.min(b), a.max(b))
  max(max(enters.x, enters.y), max(enters.z, 0.0))
    < min(min(leaves.x, leaves.y), min(leaves.z, 1.0))
}
