// A map and its plain version, which are given the same calls and have to give the same answers.
import seabed_map { BeamWidths, Point, Reading, SeabedMap, Settings, Sighting }

import ./plain { PlainMap }

pub data Maps { tuned: SeabedMap, plain: PlainMap }

pub fn Maps.new(settings: Settings) -> Maps {
  Maps { tuned: SeabedMap(settings), plain: PlainMap { settings } }
}

pub fn Maps.fuse(edit self, position: Point, readings: [Reading]) {
  @tuned.fuse(position, readings)
  @plain.fuse(position, readings)
}

pub fn Maps.fuse_swath(edit self, position: Point, readings: [Reading], widths: BeamWidths) {
  @tuned.fuse_swath(position, readings, widths)
  @plain.fuse_swath(position, readings, widths)
}

pub fn Maps.forget(edit self, point: Point, radius: F64) {
  expect @tuned.forget(point, radius) == @plain.forget(point, radius)
}

pub fn Maps.cast_ray(self, from: Point, direction: Point, range: F64) -> ignorable Sighting {
  sighting = @tuned.cast_ray(from, direction, range)
  expect sighting == @plain.cast_ray(from, direction, range)

  // The rules for thin plates and bands never take a ray past a plainer surface.
  if @plain.first_crossing(from, direction, range) is some(crossing) {
    expect sighting is :surface(distance) and distance <= crossing
  }

  sighting
}

pub fn Maps.expect_same_cubes(self) { expect @plain.has_same_cubes_as(@tuned) }
