// Times a survey of 100 x 100 m around the demo's wreck, with cubes of 5 cm, and then rays through
// the map. The argument is how many blocks fit in memory.
import random { Rng }
import vectors { vec3 }

import seabed_map { MaxBlocks, Point, SeabedMap, Settings }

import ../demo/wreck

const lanes = 10
const pings_per_lane = 2500
const beams = 512
const rays = 1_000_000

fn report(what: Str, count: Int, time: Duration) {
  each_ns = time.float_seconds() * 1e9 / F64(count)
  Console.print("{what}: {count.with_commas()} in {time.ms()} ms, {each_ns.to_fixed(0)} ns each")
}

fn time_survey(edit map: SeabedMap, edit rng: Rng) {
  var spent = 0s, slowest = 0s
  for lane in 0..lanes {
    for step in 0..pings_per_lane {
      x = (0.04 * F64(step) - 50.0) * (if lane % 2 == 0 { 1.0 } else { -1.0 })
      position = vec3(x, 10.0 * F64(lane) - 45.0, 7.0)
      readings = wreck.ping(position, beams, edit rng)
      start = Clock.monotonic()
      map.fuse(position, readings)
      time = Clock.monotonic() - start
      spent += time
      slowest = max(slowest, time)
    }
  }

  report("readings fused", lanes * pings_per_lane * beams, spent)
  Console.print("  the slowest ping took {slowest}")
}

fn time_rays(map: SeabedMap, what: Str, edit rng: Rng, height: F64, dip: F64) {
  queries: List<(Point, Point)> = List.filled_by(rays, _ => {
    heading = (360.0 * rng.float()).to_radians()
    position = vec3(60.0 * rng.float() - 30.0, 60.0 * rng.float() - 30.0, height)
    (position, vec3(heading.cos(), heading.sin(), -dip))
  })

  var hits = 0
  start = Clock.monotonic()
  for (position, direction) in queries {
    hits += Int(map.cast_ray(position, direction, max_range: 30.0) is :surface(_))
  }

  report(what, rays, Clock.monotonic() - start)
  Console.print("  {hits.with_commas()} met a surface")
}

fn main() -> u8 {
  [argument] = Env.args() else return usage()
  max_blocks = MaxBlocks.of(argument.to_int() else return usage()) else return usage()

  var map = SeabedMap(Settings { max_blocks }), rng = random.new(1)
  time_survey(edit map, edit rng)
  Console.print("  {map.usage()}")
  time_rays(map, "rays to the seabed, 10 m away", edit rng, height: 7.0, dip: 1.0)
  time_rays(map, "rays through 30 m of water", edit rng, height: 2.0, dip: 0.0)
  0
}

fn usage() -> u8 {
  Log.line("usage: bench MAX_BLOCKS")
  2
}
