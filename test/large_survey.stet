// Surveys the demo's wreck at full size, out and back, with memory for a twentieth of the map. It
// checks the result against a map with room for everything, and against the true scene. Then it
// forgets ever larger balls, until nothing is left.
import random
import vectors { vec3 }

import seabed_map { Point, SeabedMap, Settings }

import ../demo/directions { down }
import ../demo/wreck

fn survey(max_blocks: Int) -> SeabedMap {
  var map = SeabedMap(Settings { max_blocks }), rng = random.new(1)
  for lane in [-6.0, 0.0, 6.0, 3.0, -3.0] {
    for step in 0..1000 {
      position = vec3(0.04 * F64(step) - 20.0, lane, 7.0)
      map.fuse(position, wreck.ping(position, 512, edit rng))
    }
  }

  map
}

fn check(holds: Bool, rule: Str) {
  if not holds { panic("not so: {rule}") }
}

fn check_same_values(a: SeabedMap, b: SeabedMap) {
  var surplus = 0
  a.each_sample((center, sample) => {
    check(b.sample(center) == sample, "memory's size changes no value")
    surplus += 1
  })

  b.each_sample((_, _) => { surplus -= 1 })
  check(surplus == 0, "both maps have the same cubes")
}

fn check_rays(cramped: SeabedMap, roomy: SeabedMap) {
  var rng = random.new(2), errors = List<F64>()
  rays = 100_000
  for _ in 0..rays {
    position = vec3(30.0 * rng.float() - 15.0, 10.0 * rng.float() - 5.0, 6.0)
    raw = down + vec3(rng.float() - 0.5, rng.float() - 0.5, 0.0)
    direction = raw / raw.length()
    sighting = cramped.cast_ray(position, direction)
    check(sighting == roomy.cast_ray(position, direction), "memory's size changes no ray")
    :surface(range) = sighting else continue
    true_range = wreck.true_range(position, direction)
    errors.push((range - true_range).abs())

    // A ray that skims the hull can stop well short of its true range, so these two are measured
    // square to the surface.
    check(wreck.clearance(position + direction * range).abs() < 0.075, "a hit is on the scene")
    halfway = position + direction * ((range + true_range) / 2.0)
    check(range < true_range or wreck.clearance(halfway) > -0.05, "no ray goes through the scene")
  }

  median = errors.sorted_by(error => error)[errors.size / 2]
  Console.print("{errors.size} hits, with a median error of {median.to_fixed(4)} m")
  check(errors.size > rays * 99 / 100, "99% of rays find the scene")
  check(median < 0.01, "half of them are within 1 cm")
}

fn check_forgetting(edit map: SeabedMap, point: Point, radius: F64) {
  before = copy map
  count = map.forget(point, radius)
  var inside = 0
  before.each_sample((center, sample) => {
    is_inside = (center - point).length() <= radius
    expected = if is_inside { none } else { some(sample) }
    check(map.sample(center) == expected, "just the ball's cubes are forgotten")
    inside += Int(is_inside)
  })

  check(count == inside and count > 0, "they're all counted")
}

fn main() {
  var cramped = survey(800), roomy = survey(30_000)
  Console.print("{cramped.usage()}")
  check(cramped.usage().blocks_in_memory == 800, "memory is full, and no more")
  check(cramped.usage().brought_back > 5000, "many blocks came back")
  check(roomy.usage().blocks_in_store == 0, "the roomy map stored nothing")
  check_same_values(cramped, roomy)
  check_rays(cramped, roomy)

  for radius in [1.0, 4.0, 12.0, F64.infinity()] {
    check_forgetting(edit cramped, vec3(17.01, -3.02, 0.03), radius)
    check_forgetting(edit roomy, vec3(17.01, -3.02, 0.03), radius)
  }

  for usage in [cramped.usage(), roomy.usage()] {
    check(usage.blocks_in_memory + usage.blocks_in_store == 0, "no block is left")
  }
}
