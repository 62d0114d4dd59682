// Times a survey of 100 x 100 m around the demo's wreck, with queries after each ping. The argument
// is how many blocks fit in memory. Only the calls to the package are timed. The times are logged,
// and a digest of the answers is printed, so that two builds can be compared.
import random { Rng }
import vectors { vec3 }

import seabed_map { MaxBlocks, Point, Reading, SeabedMap, Settings }

import ../demo/wreck
import ./job { Job }

const lanes = 10
const pings_per_lane = 2500
const beams = 512
const rays_of_each_kind = 40
const samples = 20
const pings_between_moves = 500

type Survey {
  map: SeabedMap,
  rng: Rng,
  fusing: Job = Job("readings fused"),
  slanting: Job = Job("rays to the seabed"),
  level: Job = Job("nearly level rays"),
  sampling: Job = Job("samples"),
  moving: Job = Job("moves out and back"),
}

// Returns directions all around, whose slopes are between two limits.
fn directions(edit rng: Rng, lowest: F64, highest: F64) -> List<Point> {
  List.filled_by(rays_of_each_kind, _ => {
    heading = (360.0 * rng.float()).to_radians()
    vec3(heading.cos(), heading.sin(), lowest + (highest - lowest) * rng.float())
  })
}

fn points_near_echoes(edit rng: Rng, position: Point, readings: [Reading]) -> List<Point> {
  List.filled_by(samples, _ => {
    reading = readings[rng.below(readings.size)]
    offset = vec3(rng.float() - 0.5, rng.float() - 0.5, rng.float() - 0.5) * 0.2
    position + reading.direction * reading.range + offset
  })
}

fn Survey.ping(edit self, position: Point) {
  readings = wreck.ping(position, beams, edit @rng)
  (down, ahead) = (directions(edit @rng, -1.2, -0.8), directions(edit @rng, -0.15, 0.05))
  points = points_near_echoes(edit @rng, position, readings)

  @fusing.fuse(edit @map, position, readings)
  @slanting.cast_rays(@map, position, down)
  @level.cast_rays(@map, position, ahead)
  @sampling.sample(@map, points)
}

fn Survey.run(edit self) {
  for lane in 0..lanes {
    for step in 0..pings_per_lane {
      x = (0.04 * F64(step) - 50.0) * (if lane % 2 == 0 { 1.0 } else { -1.0 })
      position = vec3(x, 10.0 * F64(lane) - 45.0, 7.0)
      @ping(position)
      if (step + 1) % pings_between_moves == 0 { @moving.move(edit @map, position, 25.0, 15.0) }
    }
  }

  var exporting = Job("cubes exported")
  exporting.visit_all(@map)
  job.report([@fusing, @slanting, @level, @sampling, @moving, exporting])
  Console.print("{@map.usage()}")
}

fn main() -> u8 {
  [argument] = Env.args() else return usage()
  max_blocks = MaxBlocks.of(argument.to_int() else return usage()) else return usage()

  var survey = Survey { map: SeabedMap(Settings { max_blocks }), rng: random.new(1) }
  survey.run()
  0
}

fn usage() -> u8 {
  Log.line("usage: bench MAX_BLOCKS")
  2
}
