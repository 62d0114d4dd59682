import random
import vectors { vec3 }

import seabed_map { BeamWidths, Point, Reading, Refused, Residence, SeabedMap, Settings, Usage }

import ../demo/directions { east }
import ./helpers {
  Key, Swath, any_swath, center_of, contents, key_of, origin, point_within, reading_of,
}

// With cubes of 1 m and a band of 1, an echo in the middle of a block touches no other.
fn small_map(max_blocks: Int) -> SeabedMap {
  SeabedMap(Settings { cube_size: 1.0, band: 1, max_blocks })
}

// The middle of the nth block to the east.
fn block(n: Int) -> Point { center_of((n, 0, 0), 8.0) }

fn ping(edit map: SeabedMap, from: Int, at: [Int]) {
  map.fuse(block(from), at.map(n => reading_of(block(from), block(n))))
}

fn kept_in(map: SeabedMap, place: Residence) -> List<Int> {
  List.filled_by(41, i => i - 20).filter(n => map.residence(block(n)) == place)
}

test "open water takes no blocks, however far a beam goes" {
  var map = small_map(100)
  ping(edit map, from: 0, at: [100_000])
  expect map.usage().blocks_in_memory == 1 and map.usage().blocks_in_store == 0
  expect map.residence(block(1)) is none and map.residence(block(100_000)) == :memory
}

test "a block is kept, though most of it is unknown" {
  var map = SeabedMap()
  map.fuse(vec3(0.0, 0.025, 0.025), [Reading { direction: east, range: 2.21 }])
  corner = vec3(2.21, 0.375, 0.375)
  expect map.residence(corner) == :memory and map.sample(corner) is none
  for point in [vec3(2.21, 0.425, 0.375), vec3(F64.nan(), 0.0, 0.0), vec3(1e300, 0.0, 0.0)] {
    expect map.residence(point) is none and map.sample(point) is none
  }
}

test "the block that leaves is the farthest from where the robot is now" {
  var map = small_map(3)
  ping(edit map, from: 0, at: [1, 9, -4])
  expect kept_in(map, :store) == []
  ping(edit map, from: 0, at: [2])
  expect kept_in(map, :store) == [9]
  ping(edit map, from: -5, at: [-6])
  expect kept_in(map, :store) == [2, 9] and kept_in(map, :memory) == [-6, -4, 1]
  expect map.usage().moved_out == 2
}

test "a block that's no nearer than the rest goes straight to the store" {
  var map = small_map(2)
  ping(edit map, from: 0, at: [1, 3, 7, -3, 7])
  expect kept_in(map, :memory) == [1, 3] and kept_in(map, :store) == [-3, 7]
  expect map.sample(block(7))?.weight == 2
  expect map.usage() == Usage {
    blocks_in_memory: 2,
    blocks_in_store: 2,
    moved_out: 0,
    brought_back: 0,
    store_updates: 3,
  }
}

test "a stored surface still stops a ray, and a new reading brings it back" {
  var map = small_map(1)
  ping(edit map, from: 0, at: [5])
  sighting = map.cast_ray(block(0), east)
  ping(edit map, from: 0, at: [-1])
  expect kept_in(map, :store) == [5]
  expect sighting != :unknown and map.cast_ray(block(0), east) == sighting

  ping(edit map, from: 4, at: [5])
  expect kept_in(map, :memory) == [5] and map.usage().brought_back == 1
  expect map.sample(block(5))?.weight == 2
}

test "a refused ping moves no block" {
  var map = small_map(1)
  ping(edit map, from: 0, at: [5])
  readings = [reading_of(block(0), block(1)), Reading { direction: origin, range: 1.0 }]
  expect map.fuse(block(0), readings) fails _
  expect kept_in(map, :memory) == [5] and kept_in(map, :store) == []
}

test "blocks beyond a radius move out, and those within one come back" {
  var map = small_map(10)
  ping(edit map, from: 0, at: [-3, 1, 2, 3, 6])
  map.move_out_beyond(block(0), 16.0)
  expect kept_in(map, :memory) == [1, 2] and kept_in(map, :store) == [-3, 3, 6]
  map.bring_back_within(block(5), 16.0)
  expect kept_in(map, :memory) == [1, 2, 3, 6] and kept_in(map, :store) == [-3]
  map.move_out_beyond(block(5), F64.infinity())
  map.bring_back_within(block(5), F64.infinity())
  expect kept_in(map, :store) == [] and map.usage().moved_out == 3 and map.usage().brought_back == 3
}

test "if they don't all fit, only the nearest come back" {
  var map = small_map(2)
  ping(edit map, from: 0, at: [1, 2, 5, 6, 7, 8, 9])
  map.bring_back_within(block(10), 100.0)
  expect kept_in(map, :memory) == [8, 9] and map.usage().brought_back == 2
}

test "a block that's been emptied is gone, and its room goes to the next new one" {
  var map = small_map(2)
  ping(edit map, from: 0, at: [1, 2, 5, 6])
  before = map.usage()
  map.forget(block(1), 3.0)
  map.forget(block(5), 3.0)
  expect kept_in(map, :memory) == [2] and kept_in(map, :store) == [6]
  expect map.usage() == Usage { ..before, blocks_in_memory: 1, blocks_in_store: 1 }

  ping(edit map, from: 0, at: [9])
  expect kept_in(map, :memory) == [2, 9] and map.usage().moved_out == 0
  ping(edit map, from: 0, at: [5])
  expect kept_in(map, :memory) == [2, 5] and map.usage().brought_back == 0
  expect map.sample(block(5))?.weight == 1
}

test "a radius that isn't positive is refused" {
  radius = each(0.0, -1.0, F64.nan())
  var map = small_map(1)
  expect map.move_out_beyond(origin, radius) fails Refused { flaw: :bad_range, reading: none }
  expect map.bring_back_within(origin, radius) fails Refused { flaw: :bad_range, reading: none }
}

test "of a move's flaws, its position is named before its radius" {
  var map = SeabedMap()
  far = east * 60_000.0
  expect map.move_out_beyond(far, 0.0) fails Refused { flaw: :out_of_reach, reading: none }
  expect map.bring_back_within(far, 0.0) fails Refused { flaw: :out_of_reach, reading: none }
}

// Where each block that has an observed cube is kept.
fn places(map: SeabedMap) -> Map<Key, Residence> {
  var found = Map<Key, Residence>()
  map.each_sample((center, _) => {
    found[key_of(center, 8.0)] = map.residence(center) else panic("a sample is in a block")
  })

  found
}

type Room = Int where 1 <= it <= 12
type Near = Int where -20 <= it <= 20
data Ping { from: [Near; 3], seed: u8 }

test "a cramped map has the same values as a roomy one, and keeps its nearest blocks" (
  room: Room,
  pings: List<Ping>,
) {
  settings = Settings { cube_size: 1.0, band: 3, max_blocks: 512 }
  var roomy = SeabedMap(settings), cramped = SeabedMap(Settings { ..settings, max_blocks: room })
  for step in pings {
    var rng = random.new(step.seed)
    robot = vec3(F64(step.from[0]), F64(step.from[1]), F64(step.from[2]))
    readings = List.filled_by(3, _ => reading_of(robot, point_within(edit rng, 7.0)))
    before = places(cramped)
    roomy.fuse(robot, readings)
    cramped.fuse(robot, readings)

    expect contents(cramped) == contents(roomy)
    probe = point_within(edit rng, 20.0)
    for reading in readings {
      expect cramped.cast_ray(robot, reading.direction) == roomy.cast_ray(robot, reading.direction)
    }

    expect cramped.cast_ray(probe, probe * -1.0) == roomy.cast_ray(probe, probe * -1.0)

    expect_nearest_kept(cramped, robot, before)
  }
}

test "a swath leaves the same values in a cramped map, which keeps its nearest blocks" (
  room: Room,
  seed: u32,
) {
  settings = Settings { cube_size: 1.0, band: 3, max_blocks: 2048 }
  var roomy = SeabedMap(settings), cramped = SeabedMap(Settings { ..settings, max_blocks: room })
  var rng = random.new(seed)
  for _ in 0..4 {
    target = point_within(edit rng, 7.0)
    Swath { position, readings, widths } = any_swath(edit rng, target, 1.0)
    before = places(cramped)
    roomy.fuse_swath(position, readings, widths)
    cramped.fuse_swath(position, readings, widths)

    expect contents(cramped) == contents(roomy)
    expect_nearest_kept(cramped, position, before)
  }
}

fn expect_nearest_kept(cramped: SeabedMap, robot: Point, before: Map<Key, Residence>) {
  room = cramped.settings.max_blocks

  // Memory is filled before the store is used, and there's no block without an observed cube.
  after = places(cramped)
  expect cramped.usage().blocks_in_memory == min(after.size, room)
  expect cramped.usage().blocks_in_store == max(after.size - room, 0)
  expect_farthest_left(after, robot, before)
}

// Whatever just went to the store is as far as anything in memory, to a 256th of a cube.
fn expect_farthest_left(after: Map<Key, Residence>, robot: Point, before: Map<Key, Residence>) {
  for gone, place in after {
    if place == :memory or before.get(gone) == :store { continue }
    limit = (center_of(gone, 8.0) - robot).length() + 1.0 / 256.0
    expect after.all((key, at) => at == :store or (center_of(key, 8.0) - robot).length() < limit)
  }
}

test "forgetting moves no block, and keeps none that's empty" (room: Room, pings: List<Ping>) {
  var map = SeabedMap(Settings { cube_size: 1.0, band: 3, max_blocks: room })
  for step in pings {
    var rng = random.new(step.seed)
    robot = vec3(F64(step.from[0]), F64(step.from[1]), F64(step.from[2]))
    earlier = places(map)
    map.fuse(robot, List.filled_by(4, _ => reading_of(robot, point_within(edit rng, 9.0))))
    (before, usage) = (places(map), map.usage())
    expect_farthest_left(before, robot, earlier)

    map.forget(point_within(edit rng, 9.0), 0.1 + 12.0 * rng.float())
    after = places(map)
    expect before.all((key, _) => map.residence(center_of(key, 8.0)) == after.get(key))
    expect after.all((key, place) => before.get(key) == place)
    expect map.usage() == Usage {
      ..usage,
      blocks_in_memory: after.count((_, place) => place == :memory),
      blocks_in_store: after.count((_, place) => place == :store),
    }
  }
}

test "a strip counts once for each block that it changes in the store" {
  (sonar, settings) = (vec3(0.0, 0.0, 200.0), Settings { cube_size: 1.0, max_blocks: 1 })
  readings = [reading_of(sonar, vec3(0.0, -12.0, 0.0)), reading_of(sonar, vec3(0.0, 12.0, 0.0))]
  var map = SeabedMap(settings)

  // Memory's one block is right by the sonar, so it stays.
  map.fuse(sonar, [Reading { direction: east, range: 0.1 }])
  var pinged = copy map
  pinged.fuse(sonar, readings)
  blocks = map.usage().blocks_in_store
  map.fuse_swath(sonar, readings, BeamWidths { across: 10.0, along: 10.0 })
  expect map.usage().store_updates - pinged.usage().store_updates
    == map.usage().blocks_in_store - blocks
}

data Trip { to: [Near; 3], radius: Room, is_return: Bool }

test "no series of moves out and back changes a value" (room: Room, seed: u8, trips: List<Trip>) {
  var map = SeabedMap(Settings { cube_size: 1.0, max_blocks: room }), rng = random.new(seed)
  map.fuse(origin, List.filled_by(12, _ => reading_of(origin, point_within(edit rng, 14.0))))
  original = contents(map)
  for trip in trips {
    robot = vec3(F64(trip.to[0]), F64(trip.to[1]), F64(trip.to[2]))
    radius = 3.0 * F64(trip.radius)
    if trip.is_return {
      map.bring_back_within(robot, radius)
    } else {
      map.move_out_beyond(robot, radius)
    }

    expect contents(map) == original
    expect map.usage().blocks_in_memory <= room
    for key, place in places(map) {
      is_near = (center_of(key, 8.0) - robot).length() <= radius
      if not trip.is_return and not is_near { expect place == :store }
      if trip.is_return and is_near and map.usage().blocks_in_memory < room {
        expect place == :memory
      }
    }
  }
}
