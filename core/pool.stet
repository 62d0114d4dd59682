// A set of blocks that are kept side by side in one list, and located by a flat hash table.
import ./cube { Packed }
import ./fan { lanes }
import ./grid { Address, cubes_per_block }
import ./table { Slot, Table }

// The list starts with a spare cube for each lane of a fan. They're in no block, and give a beam
// that has ended somewhere to write.
pub type Pool { table: Table, pub cubes: List<Packed>, free_slots: List<Slot> }

// Returns a pool that won't allocate again until it has more than `room` blocks.
pub fn Pool.new(room: Size) -> Pool {
  var cubes = List<Packed>(), free_slots = List<Slot>()
  cubes.reserve(start_of(room))
  cubes.grow_by(start_of(0), 0)
  free_slots.reserve(room)
  Pool { table: Table.new(room), cubes, free_slots }
}

pub inline fn Pool.size(self) -> Size { @table.size }

pub inline fn Pool.find(self, key: Address) -> Slot? { @table.get(key) }

pub inline fn Pool.block(self, slot: Slot) -> edit [Packed] {
  @cubes[start_of(slot)..][..cubes_per_block]
}

pub inline fn start_of(slot: Size) -> Size { lanes + slot * cubes_per_block }

// Copies in a block that isn't in the pool.
pub fn Pool.add(edit self, key: Address, block: [Packed]) -> ignorable Slot {
  if @free_slots.pop() is some(reused) {
    @block(reused).copy_from(block)
    @table.add(key, reused)
    return reused
  }

  slot = Slot(@cubes.size / cubes_per_block)
  @cubes.extend(block)
  @table.add(key, slot)
  slot
}

// Moves a block to another pool, and returns its slot there. It returns none if the block isn't
// here.
pub fn Pool.move(edit self, key: Address, edit to: Pool) -> Slot? {
  slot = try @table.remove(key)
  @free_slots.push(slot)
  to.add(key, @block(slot))
}

// Visits the blocks in no particular order.
pub fn Pool.each(self, visit: fn(Address, [Packed])) {
  @table.each((key, slot) => visit(key, @block(slot)))
}
