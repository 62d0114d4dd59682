import random { Rng }

import ./cube { Cube }
import ./pool { Pool }

type Block = [Packed; cubes_per_block]

const empty_block: Block = [0; cubes_per_block]

// Every cube differs from the others in its block, and from the same cube with another seed.
fn patterned(seed: Int) -> Block {
  var block = empty_block
  for i in 0..cubes_per_block {
    block[i] = Cube { level: i16.wrap(seed * 7919 + i * 131), weight: u16.wrap(seed - i) }.pack()
  }

  block
}

test "a block comes back the same, though its slot was reused while it was away" {
  var here = Pool.new(1), there = Store.new()
  first = here.add(8)
  here.block(first).copy_from(patterned(1))
  expect here.remove(8) == first
  there.add(8, here.block(first))

  expect here.add(16) == first
  here.block(first).copy_from(patterned(2))

  second = here.add(8)
  expect there.take_out(8, edit here.block(second))
  expect here.block(second) == patterned(1) and here.block(first) == patterned(2)
  expect here.size() == 2 and there.size() == 0
}

fn any_cube(edit rng: Rng, heaviest: Int) -> Packed {
  Cube { level: i16(rng.between(-32_767, 32_767)), weight: u16(rng.between(1, heaviest)) }.pack()
}

// Its layers are blank, thin, only just thick, or very heavy.
fn any_block(edit rng: Rng) -> Block {
  var block = empty_block
  for z in 0..block_side {
    heaviest = [0, 15, 16, 65_535][rng.below(4)]
    if heaviest == 0 { continue }
    for _ in 0..[1, 40][rng.below(2)] {
      block[z * cubes_per_layer + rng.below(cubes_per_layer)] = any_cube(edit rng, heaviest)
    }
  }

  block
}

type FewKeys = Int where 0 <= it < 4
type Change = move(FewKeys) | update(FewKeys)

test "it behaves like a Map of whole blocks" (seed: u8, changes: List<Change>) {
  var store = Store.new(), model = Map<Int, Block>(), rng = random.new(seed)
  for change in changes {
    match change {
      :move(n) => {
        var block = any_block(edit rng)
        if store.take_out(8 * n, edit block) {
          expect model.swap_remove(8 * n) == block
        } else {
          expect not model.has(8 * n)
          store.add(8 * n, block)
          model[8 * n] = block
        }
      }
      :update(n) => for _ in 0..10 {
        (index, cube) = (rng.below(cubes_per_block), any_cube(edit rng, 18))
        slot = store.find(8 * n) else { store.add_empty(8 * n) }
        store.set(slot, index, cube)
        model.get_or_insert(8 * n, empty_block)[index] = cube
      }
    }
  }

  expect store.size() == model.size
  for key, block in model {
    expect store.find(key) is some(slot)
      and cubes_per_block.all_below(i => store.get(slot, i) == block[i])
  }
}

test "blocks that come and go take no more room" {
  var store = Store.new(), rng = random.new(1)
  var block = any_block(edit rng)
  store.add(8, block)
  used = copy store.records[0].layers
  for _ in 0..3 {
    expect store.take_out(8, edit block)
    store.add(8, block)
  }

  expect store.records[0].layers.sorted() == used.sorted()
}
