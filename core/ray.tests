import vectors { vec3 }

// Small whole directions and quarter-cube origins often pass exactly through edges and corners.
type Part = Int where -3 <= it <= 3
type Quarters = Int where -40 <= it <= 40
data Line { origin: [Quarters; 3], direction: [Part; 3] } where direction != [0, 0, 0]

fn Line.start(self) -> Vec3<F64> {
  vec3(F64(@origin[0]), F64(@origin[1]), F64(@origin[2])) / 4.0
}

fn Line.heading(self) -> Vec3<F64> {
  raw = vec3(F64(@direction[0]), F64(@direction[1]), F64(@direction[2]))
  raw / raw.length()
}

fn Line.walk(self) -> Walk { Walk(@start(), @heading()) }

fn distance_at(time: Int) -> F64 { F64(time) / ticks_per_cube - lead_in }

test "each step goes to a neighbor, at the moment that the line enters it" (line: Line) {
  var walk = line.walk()
  for _ in 0..40 {
    before = Cell.at(walk.address).center()
    walk.step()
    after = Cell.at(walk.address).center()
    point = line.start() + line.heading() * distance_at(walk.entered)
    expect (after - before).length() == 1.0 and (after - before).dot(line.heading()) > 0.0
    expect (point - before).max_abs_component() <= 0.500001
    expect (point - after).max_abs_component() <= 0.500001
  }
}

test "skipping ahead arrives where stepping does" (line: Line) {
  var walk = line.walk()
  for _ in 0..40 {
    before = walk.address
    walk.step()
    expect line.walk().skipped_to(walk.entered).address == before
    expect line.walk().skipped_to(walk.entered + 1) == Walk { ..walk, entered: walk.entered + 1 }
  }
}

test "a walk by blocks enters each block just when a walk by cubes does" (line: Line) {
  var cubes = line.walk(), blocks = line.walk().by_blocks()
  for _ in 0..60 {
    cubes.step()
    if block_key(cubes.address) == blocks.address { continue }
    blocks.step()
    expect blocks.address == block_key(cubes.address) and blocks.entered == cubes.entered
  }
}

test "a walk across the whole map stays on its line" {
  origin = vec3(-999_999.5, -999_999.5, 0.999)
  direction = vec3(0.6, 0.8, each(0.0, -0.0, 1e-300, 1e-9, -1e-9, 0.0000123))
  walk = Walk(origin, direction).skipped_to(time_at(2_400_000.0))
  expect Cell.at(walk.address) == Cell.around(origin + direction * 2_400_000.0)
}
