// Times loads that are unlike the survey in main.stet, so that tuning for that one doesn't slow
// them unnoticed.
import random
import vectors { vec3 }

import seabed_map { Reading, SeabedMap, Settings }

import ../demo/directions { any_direction, down }
import ../demo/wreck
import ./job { Job }

// Makes a map, and gives it one reading and one ray.
fn tiny(max_blocks: Int) {
  start = Clock.monotonic()
  for i in 0..1000 {
    var map = SeabedMap(Settings { max_blocks })
    map.fuse(down * -F64(i), [Reading { direction: down, range: 7.0 }])
    if map.cast_ray(down * -F64(i), down) is :unknown { panic("the reading was lost") }
  }

  Log.line("{Clock.monotonic() - start} for 1000 tiny maps of {max_blocks} blocks")
}

// Inside a round tank there's a surface on every side, and no reading is near the one before it.
fn tank() {
  var map = SeabedMap(), rng = random.new(1)
  var fusing = Job("scattered readings"), casting = Job("rays in a tank")
  center = vec3(0.0, 0.0, 0.0)
  for _ in 0..2000 {
    readings = List.filled_by(500, _ => Reading { direction: any_direction(edit rng), range: 8.0 })
    fusing.fuse(edit map, center, readings)
    casting.cast_rays(map, center, List.filled_by(100, _ => any_direction(edit rng)))
  }

  job.report([fusing, casting])
}

// Passes over the wreck on a slant, and moves blocks out and back after every 10th ping.
fn pass(name: Str, settings: Settings, beams: Size, weight: Int = 1, speed: F64 = 1.0) {
  var map = SeabedMap(settings), rng = random.new(1)
  var fusing = Job("readings, {name}"), casting = Job("low rays, {name}"), moving = Job("moves")
  var exporting = Job("cubes exported")
  for step in 0..2000 {
    position = vec3(0.02, 0.005, 0.0) * (speed * F64(step - 1000)) + down * -7.0
    readings = wreck.ping(position, beams, edit rng).map(reading => Reading { ..reading, weight })
    fusing.fuse(edit map, position, readings)
    directions = List.filled_by(50, _ => any_direction(edit rng) * vec3(1.0, 1.0, 0.1))
    casting.cast_rays(map, position + vec3(0.0, 5.0, -6.5), directions)
    if step % 10 == 0 { moving.move(edit map, position, 15.0, 10.0) }
  }

  exporting.visit_all(map)
  job.report([fusing, casting, moving, exporting])
  Console.print("{map.usage()}")
}

fn main() {
  tiny(1)
  tiny(16_384)
  tank()
  pass("one beam", Settings {}, 1)
  pass("weight 30", Settings {}, 512, weight: 30)
  pass("hovering", Settings {}, 512, speed: 0.0)
  pass("band 64", Settings { band: 64 }, 128)
  pass("1 cm cubes", Settings { cube_size: 0.01 }, 512)
  pass("20 blocks", Settings { max_blocks: 20 }, 512)
  pass("1000 blocks", Settings { max_blocks: 1000 }, 512)
}
