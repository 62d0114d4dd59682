// Times swaths of 256 beams, from 20 m above a flat seabed and 30 cm apart, and then one of the
// largest strips that can be joined.
import vectors { vec3 }

import seabed_map { BeamWidths, Reading, SeabedMap, Settings }

import ../demo/wreck
import ./job { Job }

fn survey(name: Str, settings: Settings, heading: F64 = 0.0) {
  ahead = vec3(heading.to_radians().cos(), heading.to_radians().sin(), 0.0)
  readings = wreck.bare_ping(20.0).map(reading => {
    (aside, down) = (reading.direction.y, reading.direction.z)
    Reading { ..reading, direction: vec3(-ahead.y * aside, ahead.x * aside, down) }
  })

  var map = SeabedMap(settings), fusing = Job("swaths, {name}"), exporting = Job("cubes exported")
  for step in 0..200 {
    position = vec3(0.01, 0.01, 20.0) + ahead * (0.3 * F64(step))
    fusing.fuse_swath(edit map, position, readings, BeamWidths { across: 1.0, along: 1.0 })
  }

  exporting.visit_all(map)
  job.report([fusing, exporting])
  Console.print("{map.usage()}")
}

// It's 256 cubes wide at its far end, and as steep as a strip gets.
fn largest_strip(band: Int) {
  (ahead, aside) = (vec3(2.0, 3.0, -6.0) / 7.0, vec3(3.0, -6.0, -2.0) / 7.0)
  angle = 10.09.to_radians()
  readings = [
    Reading { direction: ahead, range: 73.3 },
    Reading { direction: ahead * angle.cos() + aside * angle.sin(), range: 43.1 },
  ]

  var map = SeabedMap(Settings { band })
  var fusing = Job("largest strips, band {band}"), exporting = Job("cubes exported")
  fusing.fuse_swath(edit map, vec3(0.0, 0.0, 0.0), readings, BeamWidths {
    across: 10.0,
    along: 10.0,
  })

  exporting.visit_all(map)
  job.report([fusing, exporting])
}

fn main() {
  survey("along an axis", Settings {})
  survey("on a diagonal", Settings {}, heading: 45.0)
  survey("1 block", Settings { max_blocks: 1 })
  largest_strip(4)
  largest_strip(256)
}
