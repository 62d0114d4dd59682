// Keeps each block in exactly one of two places: the onboard memory, which has a fixed size, or the
// store. The store is simulated by a second pool that can grow, and its traffic is counted.
import vectors { Vec3 }

import ./cube { Packed }
import ./window { Pane, Window }
import ./grid { Address, empty_block }
import ./pool { Pool }
import ./presence { Presence }
import ./ranking { Ranking, Spot }
import ./table { Slot }

pub type Residence = memory | store

pub data Usage {
  blocks_in_memory: Int,
  blocks_in_store: Int,
  // The rest are counts since the map was made.
  moved_out: Int,
  brought_back: Int,
  // How often a reading changed a block in the store, because memory was full of nearer ones.
  store_updates: Int,
}

// `ranking` has exactly the blocks that are in `memory`. `presence` has those in the store as well.
// `window` has some of those in `memory`.
pub type Storage {
  max_blocks: Size,
  memory: Pool,
  ranking: Ranking,
  store: Pool,
  presence: Presence,
  pub window: Window = Window.new(),
  moved_out: Int = 0,
  brought_back: Int = 0,
  store_updates: Int = 0,
}

pub fn Storage.new(max_blocks: Size) -> Storage {
  Storage {
    max_blocks,
    memory: Pool.new(max_blocks),
    ranking: Ranking.new(max_blocks),
    store: Pool.new(0),
    presence: Presence.new(2 * max_blocks),
  }
}

// The position is in cubes.
pub fn Storage.move_robot(edit self, position: Vec3<F64>) {
  @ranking.move_robot(Spot.near(position))
}

// Returns a block to read, wherever it is, without moving it.
pub inline fn Storage.get(self, key: Address) -> [Packed]? {
  if not @presence.may_have(key) { return none }
  if @memory.find(key) is some(slot) { return @memory.block(slot) }
  @store.block(try @store.find(key))
}

// Returns a block to change, which is made if it's new. It's in memory, unless that's full of
// blocks that are at least as near to the robot.
pub inline fn Storage.open(edit self, key: Address) -> edit [Packed] {
  if @memory.find(key) is some(slot) { return @memory.block(slot) }
  @presence.add(key)
  if @bring_in(key) is some(slot) { return @memory.block(slot) }

  @store_updates += 1
  slot = @store.find(key) else { @store.add(key, empty_block) }
  @store.block(slot)
}

// Returns the memory's cubes, as far as the window can point.
pub inline fn Storage.cubes(self) -> edit [Packed] {
  @memory.cubes[..min(@memory.cubes.size, window.max_cubes)]
}

// Tells the window where a pane's block is. Returns false if it isn't in memory.
pub fn Storage.note(edit self, pane: Pane) -> Bool {
  slot = @memory.find(@window.key_of(pane)) else return false
  @window.note(pane, pool.start_of(slot))
  true
}

// Moves out every block whose center is more than `radius` cubes from the robot.
pub fn Storage.move_out_beyond(edit self, radius: F64) {
  limit = ranking.limit_for(radius)
  while @move_out_farthest(limit) {}
}

// Brings back the stored blocks whose centers are within `radius` cubes of the robot. The nearest
// come first, so that none is brought back only to make way for another.
pub fn Storage.bring_back_within(edit self, radius: F64) {
  limit = ranking.limit_for(radius)
  var wanted = List<Address>()
  @store.each((key, _) => if @ranking.distance_to(key) <= limit { wanted.push(key) })
  wanted.sort_by_int(key => @ranking.distance_to(key))
  for key in wanted {
    if @bring_in(key) is none { break }
  }
}

pub fn Storage.residence(self, key: Address) -> Residence? {
  if @memory.find(key) is not none { return :memory }
  if @store.find(key) is not none { :store } else { none }
}

// Visits the blocks in both places, in no particular order.
pub fn Storage.each(self, visit: fn(Address, [Packed])) {
  @memory.each(visit)
  @store.each(visit)
}

pub fn Storage.usage(self) -> Usage {
  Usage {
    blocks_in_memory: @memory.size(),
    blocks_in_store: @store.size(),
    moved_out: @moved_out,
    brought_back: @brought_back,
    store_updates: @store_updates,
  }
}

// Gives a slot to a block that isn't in memory, and fills it from the store if the block is there.
// Returns none if memory is full, and no block in it is farther than this one.
fn Storage.bring_in(edit self, key: Address) -> Slot? {
  if @memory.size() >= @max_blocks and not @move_out_farthest(@ranking.distance_to(key)) {
    return none
  }

  @ranking.add(key)
  slot = @store.move(key, edit @memory) else return @memory.add(key, empty_block)
  @brought_back += 1
  slot
}

// This is the only way for a block to leave memory. Returns false if none is beyond the limit.
fn Storage.move_out_farthest(edit self, limit: Int) -> Bool {
  key = @ranking.take_farthest_beyond(limit) else return false
  if @memory.move(key, edit @store) is none { panic("a ranked block is in memory") }
  @window.forget(key)
  @moved_out += 1
  true
}
