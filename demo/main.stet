// A robot passes over a wreck with too little memory for all of it, and then draws what it found by
// casting rays straight down. Taller things are drawn darker, and unknown space is left blank.
import random
import vectors { vec3 }

import seabed_map { Point, SeabedMap, Settings, Sighting }

import ./directions { down }
import ./wreck

const altitude = 7.0

fn survey(edit map: SeabedMap) {
  var rng = random.new(1)
  for step in 0..850 {
    position = vec3(-17.0 + 0.04 * F64(step), 0.0, altitude)
    map.fuse(position, wreck.ping(position, 256, edit rng))
  }
}

fn shade(sighting: Sighting) -> u8 {
  :surface(range) = sighting else return ' '
  shades = ".:-=+*#%@"
  shades[((altitude - range) * 2.0).round().to_int_clamped(0, shades.size - 1)]
}

fn draw(map: SeabedMap) {
  for row in reverse -9..=9 {
    var line = ""
    for column in -45..45 {
      above = vec3(0.4 * F64(column) + 0.01, 0.8 * F64(row) + 0.01, altitude)
      line.push(shade(map.cast_ray(above, down)))
    }

    Console.print(line.trim_end())
  }
}

fn report_range(map: SeabedMap, place: Str, position: Point) {
  answer = match map.cast_ray(position, down) {
    :surface(range) => "{range.to_fixed(2)} m"
    :unknown => "unknown"
  }

  Console.print("{place}: {answer} (really {wreck.true_range(position, down).to_fixed(2)} m)")
}

fn report_usage(map: SeabedMap, when: Str) {
  usage = map.usage()
  Console.print(
    "{when}: {usage.blocks_in_memory} blocks in memory, {usage.blocks_in_store} in the store"
  )
}

fn main() {
  var map = SeabedMap(Settings { max_blocks: 2000 })
  survey(edit map)
  draw(map)
  report_usage(map, "After the survey")

  stern = vec3(-12.5, 0.0, altitude)
  report_range(map, "Down to the stern, from the store", stern)
  map.move_out_beyond(stern, 10.0)
  map.bring_back_within(stern, 10.0)
  report_usage(map, "Back at the stern")
  report_range(map, "Down to the stern, from memory", stern)
  report_range(map, "Down to the seabed, off the survey", vec3(0.0, 20.0, altitude))
}
