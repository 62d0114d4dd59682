import random

import ./grid { Cell }

type FewKeys = Int where 0 <= it < 24

// Adds the key if it's missing, and otherwise removes it.
fn toggle(edit table: Table, edit model: Map<Int, Slot>, key: Address, slot: Slot) {
  expect table.get(key) == model.get(key)
  if model.has(key) {
    expect table.remove(key) == model.swap_remove(key)
  } else {
    expect table.remove(key) is none
    table.add(key, slot)
    model[key] = slot
  }
}

fn expect_same(table: Table, model: Map<Int, Slot>) {
  var visited = Map<Int, Slot>()
  table.each((key, slot) => { visited[key] = slot })
  expect visited == model and table.size == model.size
  expect model.all((key, slot) => table.get(key) == slot)
}

test "it behaves like a Map, as it grows from nothing" (steps: List<(FewKeys, Slot)>) {
  var table = Table.new(0), model = Map<Int, Slot>()
  for (key, slot) in steps {
    toggle(edit table, edit model, key, slot)
    expect_same(table, model)
  }
}

test "a long turnover at its fullest loses no key, and needs no more memory" {
  var table = Table.new(8), model = Map<Int, Slot>(), rng = random.new(1)
  for step in 0..5000 {
    key = if model.size == 8 { model.keys()[rng.below(8)] } else { rng.below(1 << 62) }
    toggle(edit table, edit model, key, Slot(step))
    expect_same(table, model)
  }

  expect table.entries.size == 16
}

test "the blocks of a floor or a wall are found in about one and a half probes" {
  facing = each(0..3)
  var table = Table.new(4096)
  for i in 0..4096 {
    (u, v) = (8 * (i % 64) - 256, 8 * (i / 64) - 256)
    cells = [Cell { x: 0, y: u, z: v }, Cell { x: u, y: 0, z: v }, Cell { x: u, y: v, z: 0 }]
    table.add(cells[facing].address(), Slot(i))
  }

  var probes = 0
  table.each((key, _) => {
    probes += 1 + ((table.position_for(key) - hash_below(key, 8192)) & 8191)
  })

  expect probes < 4096 * 16 / 10
}

// Adds a key, and returns how many entries it had to look at.
fn add_counting_probes(edit table: Table, key: Address) -> Int {
  table.add(key, 0)
  size = table.entries.size
  1 + ((table.position_for(key) - hash_below(key, size)) & (size - 1))
}

// That's the order of an export, which a program may fuse into another map.
test "a floor's blocks are quick to add in the order that a larger table lists them" {
  var full = Table.new(16_384), growing = Table.new(0), probes = 0
  for i in 0..16_384 {
    full.add(Cell { x: 8 * (i % 128), y: 8 * (i / 128), z: 0 }.address(), 0)
  }

  full.each((key, _) => { probes += add_counting_probes(edit growing, key) })
  expect probes / 16_384 < 3
}

test "keys of any shape are quick to add in one table's order, whatever the other's size" (
  seed: u32,
) {
  var rng = random.new(seed)
  count = rng.between(2000, 4096)
  (width, depth) = ([1, 7, 64, 4096][rng.below(4)], [1, 16, 4096][rng.below(3)])
  (corner, spacing) = (8 * rng.between(-9000, 9000), 8 << rng.below(4))
  var from = Table.new([0, count, 8 * count][rng.below(3)])
  for i in 0..count {
    (x, y, z) = (i % width, i / width % depth, i / width / depth)
    cell = Cell { x: corner + x * spacing, y: corner + y * spacing, z: z * spacing }
    from.add(cell.address(), 0)
  }

  var to = Table.new([0, count / 8, count / 2, count][rng.below(4)]), probes = 0
  from.each((key, _) => { probes += add_counting_probes(edit to, key) })
  expect probes / count < 3
}
