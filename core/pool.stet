// The onboard memory: blocks that are kept side by side in one list, and located by a flat hash
// table.
import ./cube { Packed }
import ./fan { lanes }
import ./grid { Address, LayerNumber, block_side, cubes_per_block, cubes_per_layer }
import ./table { Slot, Table }

// The list starts with a spare cube for each lane of a fan. They're in no block, and give a beam
// that has ended somewhere to write.
pub type Pool { table: Table, pub cubes: List<Packed>, free_slots: List<Slot> }

pub inline fn start_of(slot: Size) -> Size { lanes + slot * cubes_per_block }

// Returns a pool that won't allocate again until it has more than `room` blocks.
pub fn Pool.new(room: Size) -> Pool {
  var cubes = List<Packed>(), free_slots = List<Slot>()
  cubes.reserve(start_of(room))
  cubes.grow_by(start_of(0), 0)
  free_slots.reserve(room)
  Pool { table: Table.new(room), cubes, free_slots }
}

pub inline fn Pool.size(self) -> Size { @table.size }

pub inline fn Pool.find(self, key: Address) -> Slot? { @table.get(key) }

pub inline fn Pool.block(self, slot: Slot) -> edit [Packed] {
  @cubes[start_of(slot)..][..cubes_per_block]
}

pub inline fn Pool.prefetch_key(self, key: Address) { @table.prefetch(key) }

// A cache line holds 16 cubes.
pub inline fn Pool.prefetch_layer(self, slot: Slot, z: LayerNumber) {
  for line in 0..4 {
    @cubes.prefetch(start_of(slot) + z * cubes_per_layer + 16 * line)
  }
}

pub fn Pool.prefetch_block(self, slot: Slot) {
  for z in 0..block_side { @prefetch_layer(slot, z) }
}

// Gives a slot to a block that isn't in the pool. The caller has to fill it, since it may still
// hold the cubes of one that was removed.
pub fn Pool.add(edit self, key: Address) -> Slot {
  slot = @free_slots.pop() else {
    @cubes.grow_by(cubes_per_block, 0)
    Slot(@table.size)
  }

  // Blocks tend to be added in bursts.
  if @free_slots.get(@free_slots.size - 2) is some(soon) { @prefetch_block(soon) }
  @table.add(key, slot)
  slot
}

// Returns the slot that the block had, whose cubes stay as they are until the next `add`.
pub fn Pool.remove(edit self, key: Address) -> Slot? {
  slot = try @table.remove(key)
  @free_slots.push(slot)
  slot
}

// Visits the blocks in no particular order.
pub inline fn Pool.each(self, visit: fn(Address, [Packed])) {
  @table.each((key, slot) => visit(key, @block(slot)))
}
