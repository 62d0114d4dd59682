// The onboard memory: blocks that are kept side by side in one list, and located by a flat hash
// table.
import ./cube { Packed }
import ./fan { lanes }
import ./grid { Address, CubeIndex, LayerNumber, block_side, cubes_per_block, cubes_per_layer }
import ./table { Slot, Table }

// The list starts with a spare cube for each lane of a fan. They're in no block, and give a beam
// that has ended somewhere to write.
pub type Pool {
  pub readonly table: Table,
  pub readonly cubes: List<Packed>,
  free_slots: List<Slot>,
}
  claim @cubes.size == start_of_slot(@table.size + @free_slots.size)
  // Each slot is free or has a block, and never both or twice.
  claim every i, slot in @free_slots {
    slot < @table.size + @free_slots.size and every j in 0..i { @free_slots[j] != slot }
  }
  claim every key: Int {
    if @table.slots.get(key) is some(slot) {
      slot < @table.size + @free_slots.size and not @free_slots.has(slot)
    }
  }
  claim every key: Int {
    every other: Int {
      key == other or not @table.slots.has(key) or @table.slots.get(key) != @table.slots.get(other)
    }
  }

pub inline fn start_of(slot: Size) -> Size { lanes + slot * cubes_per_block }

spec fn start_of_slot(slot: Int) -> Int { lanes + slot * cubes_per_block }

pub spec fn Pool.slot_of(self, key: Int) -> Slot? { @table.slots.get(key) }

pub spec fn Pool.has(self, key: Int) -> Bool { @table.slots.has(key) }

// What the pool holds for a cube of a block. That's 0 if it doesn't have the block.
pub spec fn Pool.cube(self, key: Int, index: CubeIndex) -> Packed {
  slot = @slot_of(key) else return 0
  @cubes.get(start_of_slot(slot) + index) else 0
}

// Whether it has the same blocks as before, in the same slots and with the same cubes, apart from
// one block.
pub spec fn Pool.keeps_others(self, before: Pool, except: Int) -> Bool {
  (every key: Int { key == except or @slot_of(key) == before.slot_of(key) }) and every key: Int {
    every index: CubeIndex {
      key == except or @cube(key, index) == before.cube(key, index)
    }
  }
}

// Returns a pool that won't allocate again until it has more than `room` blocks.
pub fn Pool.new(room: Size) -> Pool {
  claim result.size() == 0 and result.cubes.size == lanes and every key: Int { not result.has(key) }

  var cubes = List<Packed>(), free_slots = List<Slot>()
  cubes.reserve(start_of(room))
  cubes.grow_by(start_of(0), 0)
  free_slots.reserve(room)
  Pool { table: Table.new(room), cubes, free_slots }
}

pub inline fn Pool.size(self) -> Size { @table.size }

// How many blocks its list has room for, with the free slots.
pub spec fn Pool.slot_count(self) -> Int { @table.size + @free_slots.size }

pub inline fn Pool.find(self, key: Address) -> Slot? { @table.get(key) }

pub inline fn Pool.block(self, slot: Slot) -> edit [Packed] {
  @cubes[start_of(slot)..][..cubes_per_block]
}

pub inline fn Pool.cube_in(self, slot: Slot, index: CubeIndex) -> edit Packed {
  @cubes[start_of(slot) + index]
}

// Returns the list, or as much of it as is within a limit.
pub inline fn Pool.first_cubes(self, limit: Size) -> edit [Packed] {
  @cubes[..min(@cubes.size, limit)]
}

pub inline fn Pool.prefetch_key(self, key: Address) { @table.prefetch(key) }

// A cache line holds 16 cubes.
pub inline fn Pool.prefetch_layer(self, slot: Slot, z: LayerNumber) {
  for line in 0..4 {
    @cubes.prefetch(start_of(slot) + z * cubes_per_layer + 16 * line)
  }
}

pub fn Pool.prefetch_block(self, slot: Slot) {
  for z in 0..block_side { @prefetch_layer(slot, z) }
}

// Gives a slot to a block that isn't in the pool. The caller has to fill it, since it may still
// hold the cubes of one that was removed.
pub fn Pool.add(edit self, key: Address) -> Slot {
  claim not (old self).has(key) and @slot_of(key) == result and @keeps_others(old self, key)
  claim @size() == (old self).size() + 1

  // The list only grows if it has no free slot.
  claim @slot_count() == max((old self).slot_count(), @size())

  slot = @free_slots.pop() else {
    @cubes.grow_by(cubes_per_block, 0)
    Slot(@table.size)
  }

  @table.add(key, slot)

  // Blocks tend to be added in bursts.
  if @free_slots.get(@free_slots.size - 2) is some(soon) { @prefetch_block(soon) }
  slot
}

// Returns the slot that the block had, whose cubes stay as they are until the next `add`.
pub fn Pool.remove(edit self, key: Address) -> Slot? {
  claim result == (old self).slot_of(key) and not @has(key) and @keeps_others(old self, key)
  claim @size() == (old self).size() - Int(result is not none)
  claim @cubes == old @cubes and @slot_count() == (old self).slot_count()

  slot = try @table.remove(key)
  @free_slots.push(slot)
  slot
}

// Returns a layer of the block that has this key and slot.
inline fn Pool.layer(self, _key: Address, slot: Slot, z: LayerNumber) -> [Packed] {
  claim result.size == cubes_per_layer
  claim if @slot_of(_key) == slot {
    every k in 0..cubes_per_layer { result[k] == @cube(_key, z * cubes_per_layer + k) }
  }

  @block(slot)[z * cubes_per_layer..][..cubes_per_layer]
}

// Visits the layers in no particular order, each with its block's key.
pub inline fn Pool.each_layer(self, visit: fn(Address, LayerNumber, [Packed])) {
  @table.each((key, slot) => {
    for z in 0..block_side { visit(key, z, @layer(key, slot, z)) }
  })
}
