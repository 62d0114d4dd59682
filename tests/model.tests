// A slow, plain map to compare the package with. It has no blocks, no walk and no rounding, and it
// finds the cubes on a line by testing every cube nearby.
import vectors { vec3 }

import seabed_map { BeamWidths, Point, Reading, Settings }

import ./helpers { Key, center_of, key_of }

pub data Average { distance: F64 = 0.0, weight: Int = 0, readings: Int = 0 }

pub data Model { settings: Settings, cubes: Map<Key, Average> = Map() }

pub fn Model.fuse(edit self, position: Point, reading: Reading) {
  size = @settings.cube_size
  depth = F64(@settings.band) * size
  direction = reading.direction / reading.direction.length()
  near = position + direction * max(reading.range - depth, 0.0)
  far = position + direction * (reading.range + depth)
  (low, high) = (key_of(near.min(far), size), key_of(near.max(far), size))
  for x in low.0..=high.0 {
    for y in low.1..=high.1 {
      for z in low.2..=high.2 {
        center = center_of((x, y, z), size)
        if not passes_through(near, far, center, size) { continue }
        measured = (reading.range - (center - position).dot(direction)).clamp(-depth, depth)
        @add((x, y, z), measured, reading.weight)
      }
    }
  }
}

pub fn Model.fuse_swath(edit self, position: Point, readings: [Reading], widths: BeamWidths) {
  for reading in readings { @fuse(position, reading) }
  for i in 1..readings.size { @fuse_pair(position, readings[i - 1], readings[i], widths) }
}

// It goes by angles, in a frame whose x axis is the first beam and whose z axis is square to both.
fn Model.fuse_pair(
  edit self,
  position: Point,
  first: Reading,
  second: Reading,
  widths: BeamWidths,
) {
  size = @settings.cube_size
  depth = F64(@settings.band) * size
  (ahead, other) =
    (first.direction / first.direction.length(), second.direction / second.direction.length())
  angle = 2.0 * (ahead - other).length().atan2((ahead + other).length())
  footprint = max(first.range, second.range) * max(widths.across, widths.along).to_radians()
  if angle < 0.001.to_radians() or angle > 1.01 * widths.across.to_radians() { return }
  if (first.range - second.range).abs() > 4.0 * min(first.range, second.range) * angle { return }
  if footprint > 256.0 * size { return }

  aside = (other - ahead * angle.cos()) / angle.sin()
  (from, to) = (position + ahead * first.range, position + other * second.range)
  spare = vec3(1.0, 1.0, 1.0) * (footprint + depth)
  (low, high) = (key_of(from.min(to) - spare, size), key_of(from.max(to) + spare, size))
  for x in low.0..=high.0 {
    for y in low.1..=high.1 {
      for z in low.2..=high.2 {
        sight = center_of((x, y, z), size) - position
        tilt = (sight.dot(ahead.cross(aside)) / sight.length()).asin()
        if tilt.abs() > widths.along.to_radians() / 2.0 { continue }
        bearing = sight.dot(aside).atan2(sight.dot(ahead))
        hair = 1e-7 * size / (sight.length() * tilt.cos())
        if not -hair <= bearing <= angle + hair { continue }

        // This is the line through both echoes, in polar form.
        in_plane =
          angle.sin() / ((angle - bearing).sin() / first.range + bearing.sin() / second.range)
        measured = in_plane / tilt.cos() - sight.length()
        if measured.abs() <= depth { @add((x, y, z), measured, min(first.weight, second.weight)) }
      }
    }
  }
}

// Returns how many cubes it forgot.
pub fn Model.forget(edit self, point: Point, radius: F64) -> Int {
  (size, before) = (@settings.cube_size, @cubes.size)
  @cubes.retain((key, _) => (center_of(key, size) - point).length() > radius)
  before - @cubes.size
}

fn Model.add(edit self, key: Key, measured: F64, weight: Int) {
  edit cube = @cubes.get_or_insert(key, Average {})
  total = cube.weight + weight
  cube.distance += (measured - cube.distance) * F64(weight) / F64(total)
  cube.weight = min(total, @settings.max_weight)
  cube.readings += 1
}

// Returns the distance to the first place on a ray where the sign changes from one observed cube to
// its neighbor, where the ray has come within half a cube of a surface and gets no closer, or where
// the distances are flat. A place that's behind the start counts as 0 if the ray has yet to leave
// its cube, or went in from the water within a cube's length before the start. The model's cubes
// have to be within 1000 m.
pub fn Model.cast_ray(self, position: Point, direction: Point) -> F64? {
  size = @settings.cube_size
  unit = direction / direction.length()
  (from, to) = (position - unit * (5.0 * size), position + unit * 1000.0)
  along = @cubes.keys()
    .filter(key => passes_through(from, to, center_of(key, size), size))
    .sorted_by(key => center_of(key, size).dot(unit))

  for i, key in along {
    (center, here) = (center_of(key, size), @cubes[key].distance)
    var surface = if here.abs() <= 0.5001 * size { some(center) } else { none }
    var counts_from = position
    if along.get(i + 1) is some(after)
        and (center_of(after, size) - center).length() < 1.01 * size {
      next = @cubes[after].distance
      if (here < 0.0) != (next < 0.0) {
        surface = center + (center_of(after, size) - center) * (here / (here - next))
        if next < 0.0 { counts_from = position - unit * size }
      } else if next.abs() <= here.abs() {
        surface = none
      }
    }

    if surface is none and @is_flat(key) { surface = center }
    distance = ((surface else continue) - position).dot(unit)
    if distance >= 0.0 or passes_through(counts_from, to, center, size) {
      return max(distance, 0.0)
    }
  }

  none
}

fn Model.is_flat(self, key: Key) -> Bool {
  (size, here) = (@settings.cube_size, @cubes[key].distance)
  pairs = [(1, 0, 0), (0, 1, 0), (0, 0, 1)].map(((x, y, z)) => {
    [1, -1].filter_map(k => @cubes.get((key.0 + k * x, key.1 + k * y, key.2 + k * z))?.distance)
  })

  -1.0001 * size <= here <= 0.5001 * size
    and pairs.any(pair => pair.size == 2)
    and pairs.all(pair => pair.all(other => (other - here).abs() <= 0.50003 * size))
}

// Whether the line between two points passes through a cube.
fn passes_through(from: Point, to: Point, center: Point, size: F64) -> Bool {
  half = vec3(size, size, size) / 2.0
  a = (center - half - from) / (to - from)
  b = (center + half - from) / (to - from)
  (enters, leaves) = (a.min(b), a.max(b))
  max(max(enters.x, enters.y), max(enters.z, 0.0))
    < min(min(leaves.x, leaves.y), min(leaves.z, 1.0))
}
