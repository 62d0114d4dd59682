// A set of blocks that are kept side by side in one list, and located by a flat hash table.
import ./grid { Address, Block }
import ./table { Slot, Table }

pub type Pool { table: Table, blocks: List<Block>, free_slots: List<Slot> }

// Returns a pool that won't allocate again until it has more than `room` blocks.
pub fn Pool.new(room: Size) -> Pool {
  var blocks = List<Block>(), free_slots = List<Slot>()
  blocks.reserve(room)
  free_slots.reserve(room)
  Pool { table: Table.new(room), blocks, free_slots }
}

pub inline fn Pool.size(self) -> Size { @table.size }

pub inline fn Pool.find(self, key: Address) -> Slot? { @table.get(key) }

pub inline fn Pool.block(self, slot: Slot) -> edit Block { @blocks[slot] }

// Copies in a block that isn't in the pool.
pub fn Pool.add(edit self, key: Address, block: Block) -> ignorable Slot {
  if @free_slots.pop() is some(reused) {
    @blocks[reused] = block
    @table.add(key, reused)
    return reused
  }

  slot = Slot(@blocks.size)
  @blocks.push(block)
  @table.add(key, slot)
  slot
}

// Moves a block to another pool, and returns its slot there. It returns none if the block isn't
// here.
pub fn Pool.move(edit self, key: Address, edit to: Pool) -> Slot? {
  slot = try @table.remove(key)
  @free_slots.push(slot)
  to.add(key, @blocks[slot])
}

// Visits the blocks in no particular order.
pub fn Pool.each(self, visit: fn(Address, Block)) {
  @table.each((key, slot) => visit(key, @blocks[slot]))
}
