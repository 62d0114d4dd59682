// Surveys the demo's wreck along three overlapping lanes, with the default cubes. It compares every
// cube, and the rays after each ping, with the plain version. Now and then it forgets a ball.
import random { Rng }
import vectors { vec3 }

import seabed_map { Point, SeabedMap, Settings }

import ../demo/wreck
import ../tests/plain { PlainMap }

// Returns how many rays met a surface.
fn compare_rays(map: SeabedMap, plain: PlainMap, position: Point, edit rng: Rng) -> Int {
  var hits = 0
  for (height, slope) in [(7.0, -3.0), (7.0, -1.0), (7.0, -0.3), (2.0, -0.1), (0.1, 0.0)] {
    from = vec3(position.x, position.y, height)
    direction = vec3(rng.normal(), rng.normal(), slope)
    sighting = map.cast_ray(from, direction, 30.0)
    if sighting != plain.cast_ray(from, direction, 30.0) { panic("a ray differs") }
    hits += Int(sighting is :surface(_))
  }

  hits
}

fn main() {
  settings = Settings { max_blocks: 3000 }
  var map = SeabedMap(settings), plain = PlainMap { settings }, rng = random.new(1), hits = 0
  for lane in [-5.0, 5.0, 0.0] {
    for step in 0..800 {
      position = vec3(0.04 * F64(step) - 16.0, lane + 0.002 * F64(step), 7.0)
      readings = wreck.ping(position, 500, edit rng)
      map.fuse(position, readings)
      plain.fuse(position, readings)
      hits += compare_rays(map, plain, position, edit rng)
      if step % 200 == 0 {
        map.move_out_beyond(position, 12.0)
        map.bring_back_within(position, 9.0)
        behind = vec3(position.x - 2.003, position.y + 0.011, 0.017)
        if map.forget(behind, 3.0) != plain.forget(behind, 3.0) { panic("a count differs") }
      }
    }
  }

  if hits < 4000 { panic("only {hits} rays met a surface") }
  if not plain.has_same_cubes_as(map) { panic("a cube differs") }
}
