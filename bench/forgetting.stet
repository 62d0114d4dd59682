// Times balls of 1 m radius on flat seabeds of several sizes, and then a ball that has everything.
import vectors { vec3 }

import seabed_map { Reading, SeabedMap, Settings }

import ./job { Job }

// Observes a square of cubes from straight above, with a beam for every `spacing` of them each way.
fn seabed(settings: Settings, side: F64, spacing: Int) -> SeabedMap {
  var map = SeabedMap(settings)
  gap = F64(spacing) * settings.cube_size
  beams = (side / gap).to_int() else panic("the side is finite")
  for row in 0..beams {
    readings = List.filled_by(beams, i => {
      direction = vec3(0.0, gap * F64(i) - side / 2.0, -1000.0)
      Reading { direction, range: direction.length() }
    })

    map.fuse(vec3(gap * F64(row) + 0.001, side / 2.0 + 0.001, 1000.0), readings)
  }

  map
}

fn run(name: Str, settings: Settings, side: F64, spacing: Int = 1) {
  var map = seabed(settings, side, spacing)
  var balls = Job("balls, {name}"), everything = Job("everything"), slowest = 0s
  Console.print("{map.usage()}")
  for i in 0..100 {
    before = balls.spent
    balls.forget(edit map, vec3(F64(i % 10) + 0.5, F64(i / 10) + 0.5, 0.0) * (side / 10.0), 1.0)
    slowest = max(slowest, balls.spent - before)
  }

  everything.forget(edit map, vec3(0.0, 0.0, 0.0), F64.infinity())
  job.report([balls, everything])
  Log.line("the slowest ball took {slowest}")
}

fn main() {
  run("100 x 100 m", Settings {}, 100.0)
  run("band 64", Settings { band: 64 }, 30.0)
  run("1 cm cubes", Settings { cube_size: 0.01 }, 20.0)
  run("1 cm cubes, band 100", Settings { cube_size: 0.01, band: 100 }, 10.0)
  run("a million blocks in memory", Settings { max_blocks: 1 << 20 }, 400.0, spacing: 8)
  run("that memory nearly empty", Settings { max_blocks: 1 << 20 }, 1.0)
}
