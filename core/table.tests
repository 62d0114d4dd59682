import random

import ./grid { Cell }

type FewKeys = Int where 0 <= it < 24

// Adds the key if it's missing, and otherwise removes it.
fn toggle(edit table: Table, edit model: Map<Int, Slot>, key: Address, slot: Slot) {
  expect table.get(key) == model.get(key)
  if model.has(key) {
    expect table.remove(key) == model.swap_remove(key)
  } else {
    expect table.remove(key) is none
    table.add(key, slot)
    model[key] = slot
  }
}

fn expect_same(table: Table, model: Map<Int, Slot>) {
  var visited = Map<Int, Slot>()
  table.each((key, slot) => { visited[key] = slot })
  expect visited == model and table.size == model.size
  expect model.all((key, slot) => table.get(key) == slot)
}

test "it behaves like a Map, as it grows from nothing" (steps: List<(FewKeys, Slot)>) {
  var table = Table.new(0), model = Map<Int, Slot>()
  for (key, slot) in steps {
    toggle(edit table, edit model, key, slot)
    expect_same(table, model)
  }
}

test "a long turnover at its fullest loses no key, and needs no more memory" {
  var table = Table.new(8), model = Map<Int, Slot>(), rng = random.new(1)
  for step in 0..5000 {
    key = if model.size == 8 { model.keys()[rng.below(8)] } else { rng.below(1 << 62) }
    toggle(edit table, edit model, key, Slot(step))
    expect_same(table, model)
  }

  expect table.entries.size == 16
}

test "the blocks of a floor or a wall are found in about one and a half probes" {
  facing = each(0..3)
  var table = Table.new(4096)
  for i in 0..4096 {
    (u, v) = (8 * (i % 64) - 256, 8 * (i / 64) - 256)
    cells = [Cell { x: 0, y: u, z: v }, Cell { x: u, y: 0, z: v }, Cell { x: u, y: v, z: 0 }]
    table.add(cells[facing].address(), Slot(i))
  }

  var probes = 0
  table.each((key, _) => {
    probes += 1 + ((table.position_for(key) - hash_below(key, 8192)) & 8191)
  })

  expect probes < 4096 * 16 / 10
}
