import ./cube { Cube }
import ./grid { Block, empty_block }

// Every cube differs from the others in its block, and from the same cube with another seed.
fn patterned(seed: Int) -> Block {
  var block = empty_block
  for i in 0..cubes_per_block {
    block[i] = Cube { level: i16.wrap(seed * 7919 + i * 131), weight: u16.wrap(seed - i) }.pack()
  }

  block
}

fn Pool.holds(self, key: Address, block: Block) -> Bool {
  @find(key) is some(slot) and @block(slot) == block
}

test "a block comes back the same, though its slot was reused while it was away" {
  var here = Pool.new(1), there = Pool.new(0)
  here.add(8, patterned(1))
  expect here.move(8, edit there) is not none
  expect here.find(8) is none and here.move(8, edit there) is none

  here.add(16, patterned(2))
  expect here.cubes.size == start_of(1)

  expect there.move(8, edit here) is not none
  expect here.holds(8, patterned(1)) and here.holds(16, patterned(2))
  expect here.size() == 2 and there.size() == 0
}
