// Turns cubes into samples in meters, one at a time or for an export of the whole map.
import masks
import vectors { vec3 }

import ../seabed_map { Point, Sample, Settings }
import ./cube { Packed, full_level, has_weight, level_of, weight_of }
import ./grid {
  Address, Cell, LayerNumber, address_in_block, block_side, cubes_per_layer, middle_of,
}
import ./storage { Storage }

pub inline fn sample_of(cube: Packed, settings: Settings) -> Sample? {
  claim (result is not none) == has_weight(cube)

  if not has_weight(cube) { return none }
  Sample { distance: distance_of(level_of(cube), settings), weight: weight_of(cube) }
}

inline fn distance_of(level: i32, settings: Settings) -> F64 {
  F64(level) / F64(full_level) * (F64(settings.band) * settings.cube_size)
}

// Visits the observed cubes in one layer of a block.
pub inline fn each_sample_in(
  storage: Storage,
  settings: Settings,
  key: Address,
  z: LayerNumber,
  layer: [Packed],
  visit: fn(Point, Sample),
) {
  require layer.size == cubes_per_layer
  claim before report(address, center, sample, _) {
    if storage.has_layer(key, z, layer) { exports(storage, settings, address, center, sample) }
  }

  observed = masks.bitmask_x64(k => has_weight(layer[k]))
  if observed == 0 { return }

  (corner, size) = (Cell.at(key), settings.cube_size)
  height = middle_of(corner.z + z) * size
  var distances = [0.0; cubes_per_layer], xs = [0.0; block_side], ys = [0.0; block_side]
  for k in 0..cubes_per_layer { distances[k] = distance_of(level_of(layer[k]), settings) }
  for k in 0..block_side {
    (xs[k], ys[k]) = (middle_of(corner.x + k) * size, middle_of(corner.y + k) * size)
  }

  prove every k in 0..cubes_per_layer {
    identical(distances[k], distance_of(level_of(layer[k]), settings))
  }

  prove every k in 0..block_side {
    identical(xs[k], middle_of(corner.x + k) * size)
      and identical(ys[k], middle_of(corner.y + k) * size)
  }

  each_place_in(observed, (k, x, y) => {
    prove (observed >> k) & 1 == 1
    prove has_weight(layer[k])
    sample = Sample { distance: distances[k], weight: weight_of(layer[k]) }
    proof if grid.is_key(key) { grid.cubes_are_in_order(key, z, k) }
    report(address_of(key, z, k), vec3(xs[x], ys[y], height), sample, visit)
  })
}

// Visits the places in a layer whose bits are set, each with its column and its row.
inline fn each_place_in(places: u64, visit: fn(Int, Int, Int)) {
  // Most layers are full, and a plain loop lets the compiler vectorize `visit` too.
  if places == u64.max_value() {
    for y in 0..block_side {
      for x in 0..block_side { visit(y * block_side + x, x, y) }
    }
  } else {
    var left = places
    while left != 0 {
      invariant every k in 0..cubes_per_layer {
        if (left >> k) & 1 == 1 { (places >> k) & 1 == 1 }
      }

      k = masks.first_set_bit(left)
      visit(k, k % block_side, k / block_side)
      left = masks.clear_first_set_bit(left)
    }
  }
}

inline fn address_of(key: Address, z: LayerNumber, k: Int) -> ProofOnly<Address> {
  proof_only(address_in_block(key, z * cubes_per_layer + k))
}

// An export has to call `visit` through this, since a claim can't name a callback's own calls. The
// address says which cube it's for.
pub inline fn report(
  _address: ProofOnly<Address>,
  center: Point,
  sample: Sample,
  visit: fn(Point, Sample),
) {
  visit(center, sample)
}

// Whether a cube is observed, and has this sample's weight and distance.
pub spec fn holds(storage: Storage, settings: Settings, address: Address, sample: Sample) -> Bool {
  cube = storage.cube_at(address)
  has_weight(cube)
    and sample.weight == weight_of(cube)
    and identical(sample.distance, distance_of(level_of(cube), settings))
}

pub spec fn exports(
  storage: Storage,
  settings: Settings,
  address: Address,
  center: Point,
  sample: Sample,
) -> Bool {
  holds(storage, settings, address, sample)
    and identical(center, Cell.at(address).center() * settings.cube_size)
}
