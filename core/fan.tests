import random { Rng }

import ./cube { full_level }
import ./grid { Cell }
import ./ramp { Ramp }
import ./ray { Walk, time_at }

fn has(box: CellBox, cell: Cell) -> Bool {
  3.all_below(axis => box.low[axis] <= [cell.x, cell.y, cell.z][axis] <= box.high[axis])
}

// Half of these are on an axis or a diagonal, so that beams go along faces and through corners.
fn any_vector(edit rng: Rng) -> Vec3<F64> {
  if rng.below(2) == 0 { return vec3(rng.normal(), rng.normal(), rng.normal()) }
  vec3(F64(rng.between(-1, 1)), F64(rng.between(-1, 1)), F64(rng.between(-1, 1)))
}

// The beams are all the same, side by side, or so far apart that each gets a box of its own.
fn any_readings(edit rng: Rng) -> List<Reading> {
  (middle, spread) = (any_vector(edit rng), [0.0, 0.01, 10.0][rng.below(3)])
  (range, noise) = ([0.25, 30.0, 900.0][rng.below(3)], [0.0, 3.0][rng.below(2)])
  List
    .filled_by(rng.between(1, 20), _ => {
      Reading {
        direction: middle + any_vector(edit rng) * spread,
        range: range + noise * rng.float(),
      }
    })
    .filter(reading => has_direction(reading.direction))
}

fn expect_boxes_have_beams(fan: Fan, origin: Vec3<F64>, band: Int) {
  var solid_boxes = List<CellBox>()
  fan.each_solid_box(origin, F64(band), box => solid_boxes.push(box))
  for lane in 0..fan.count {
    (direction, range) = (fan.direction(lane), fan.range[lane])
    var walk = Walk.of_beam(origin, direction, range - F64(band))
    var ramp =
      Ramp(Cell.at(walk.address).center(), origin + direction * range, direction, F64(band))
    while walk.entered < time_at(range + F64(band)) {
      cell = Cell.at(walk.address)
      expect has(fan.band_box, cell)
      if 5 * band * ramp.level() <= 7 * full_level { expect solid_boxes.any(box => has(box, cell)) }

      ramp.step(walk.step())
    }
  }
}

test "a fan's boxes have every cube that it reaches, and every one that could stop a ray" (
  seed: u32,
) {
  var rng = random.new(seed)
  for band in [1, 1, 2, 4, 4, 9, 256] {
    origin = any_vector(edit rng) * [0.5, 8.0, 100_000.0][rng.below(3)]
    fans = fans_of(any_readings(edit rng), origin, 1.0, F64(band)) else panic("it has no flaw")
    for fan in fans { expect_boxes_have_beams(fan, origin, band) }
  }
}

// Such a beam can leave a cube just past its nearest corner, which is as far before the echo as a
// solid cube gets.
test "a gently sloping beam's box has the solid cube that it only clips" {
  direction = vec3(1.0, each(0.0, 1.0), each(0.12, -0.12))
  for height in 0..64 {
    for beyond in 0..32 {
      origin = vec3(0.0, 0.0, F64(height) / 64.0)
      readings = [Reading { direction, range: 5.0 + F64(beyond) / 20.0 }]
      fans = fans_of(readings, origin, 1.0, 2.0) else panic("it has no flaw")
      expect_boxes_have_beams(fans[0], origin, 2)
    }
  }
}
