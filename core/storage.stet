// Keeps each block in exactly one of two places: the onboard memory, which has a fixed size, or the
// store, which can grow. The traffic between them is counted.
import vectors { Vec3 }

import ./ball { Ball, has_only_near_cubes }
import ./cube { Packed }
import ./grid {
  Address, CellBox, CubeIndex, LayerNumber, block_key, cubes_per_block, cubes_per_layer,
  index_in_block, is_key,
}
import ./pool { Pool }
import ./presence { Presence }
import ./ranking { Ranking, Spot }
import ./store { Store }
import ./table { Slot }
import ./window { Pane, Window }

pub type Residence = memory | store

// Where a block is kept. It's good until the next block is opened or moved.
pub data Home { residence: Residence, slot: Slot }

pub data Usage {
  blocks_in_memory: Int,
  blocks_in_store: Int,
  // The rest are counts since the map was made.
  moved_out: Int,
  brought_back: Int,
  // How often a reading or a strip changed a block in the store, because memory was full of nearer
  // ones. Each counts once for each block that it changes there.
  store_updates: Int,
}

pub type Storage {
  pub readonly max_blocks: Size,
  memory: Pool,
  ranking: Ranking,
  store: Store,
  presence: Presence,
  pub readonly window: Window = Window.new(),
  moved_out: Int = 0,
  brought_back: Int = 0,
  store_updates: Int = 0,
}
  claim are_apart(@memory, @store)
  claim every key: Address {
    if @memory.has(key) or @store.has(key) { is_key(key) and @presence.may_have(key) }
  }
  claim points_into(@window, @memory)
  // The ranking has every block that's in memory. It may also have leftovers of dropped blocks.
  claim every key: Address { @ranking.count(key) >= Int(@memory.has(key)) }
  claim @ranking.size() <= ranking_room(@max_blocks)
  // Memory never has more blocks than it was given room for, nor more slots.
  claim @memory.size() <= @memory.slot_count() <= @max_blocks

pub spec fn Storage.home_of(self, key: Address) -> Home? {
  if @memory.slot_of(key) is some(slot) { return Home { residence: :memory, slot } }
  if @store.slot_of(key) is some(slot) { Home { residence: :store, slot } } else { none }
}

pub spec fn Storage.has(self, key: Address) -> Bool { @memory.has(key) or @store.has(key) }

// What's kept for a cube of a block, wherever that is. It's 0 if there's no such block.
pub spec fn Storage.cube(self, key: Address, index: CubeIndex) -> Packed {
  cube_in(@memory, @store, key, index)
}

pub spec fn Storage.cube_at(self, address: Address) -> Packed {
  @cube(block_key(address), index_in_block(address))
}

pub spec fn Storage.has_layer(self, key: Address, z: LayerNumber, cubes: [Packed]) -> Bool {
  is_key(key)
    and cubes.size == cubes_per_layer
    and every k in 0..cubes_per_layer { cubes[k] == @cube(key, z * cubes_per_layer + k) }
}

pub spec fn Storage.has_same_cubes_as(self, before: Storage) -> Bool {
  are_same_cubes(@memory, @store, before.memory, before.store)
}

pub spec fn Storage.has_same_blocks_as(self, before: Storage) -> Bool {
  are_same_blocks(@memory, @store, before.memory, before.store)
}

pub spec fn Storage.robot(self) -> Spot { @ranking.robot }

pub spec fn Storage.is_in_memory(self, key: Address) -> Bool { @memory.has(key) }

pub spec fn Storage.distance_to(self, key: Address) -> Int { @ranking.distance_to(key) }

pub spec fn Storage.is_full(self) -> Bool { @memory.size() == @max_blocks }

// A block has its due if it's in memory, or if memory is full of blocks that are at least as near.
pub spec fn Storage.has_its_due(self, key: Address) -> Bool {
  @memory.has(key)
    or (@is_full() and every kept: Address {
      if @memory.has(kept) { @distance_to(kept) <= @distance_to(key) }
    })
}

// So a block only left if memory was full, and it was the farthest. Unlike that rule, this one
// holds for two changes if it holds for each.
pub spec fn Storage.keeps_dues_of(self, before: Storage) -> Bool {
  @robot() == before.robot() and @max_blocks == before.max_blocks and every key: Address {
    if before.has_its_due(key) { @has_its_due(key) }
  }
}

// No block has been made, moved in or moved out, and the robot is where it was.
pub spec fn Storage.moves_nothing_from(self, before: Storage) -> Bool {
  @robot() == before.robot()
    and @max_blocks == before.max_blocks
    and @moved_out == before.moved_out
    and @brought_back == before.brought_back
    and @store_updates == before.store_updates
    and every key: Address {
      if @has(key) {
        before.has(key) and @memory.has(key) == before.memory.has(key)
      }
    }
}

// Whether a block has lost just its cubes in a ball, and is gone if that left it with none.
pub spec fn Storage.has_forgotten(self, ball: Ball, key: Address, before: Storage) -> Bool {
  (every index: CubeIndex {
    cube = before.cube(key, index)
    @cube(key, index) == if ball.clears(key, index, cube) { 0 } else { cube }
  }) and if @has(key) and before.has_data(key) { @has_data(key) }
}

spec fn Storage.has_data(self, key: Address) -> Bool {
  any index: CubeIndex { @cube(key, index) != 0 }
}

// Whether that's how many observed cubes are in a ball, taking each block once.
pub spec fn Storage.has_count_in(self, ball: Ball, count: Int) -> Bool {
  any keys: List<Address> {
    keys.all_distinct(key => key)
      and count == keys.sum(key => @count_in(ball, key))
      and every key: Address {
        every index: CubeIndex {
          keys.has(key) or not ball.clears(key, index, @cube(key, index))
        }
      }
  }
}

spec fn Storage.count_in(self, ball: Ball, key: Address) -> Int {
  range_list(0, cubes_per_block).count(index => ball.clears(key, index, @cube(key, index)))
}

spec fn Storage.has_kept(self, key: Address, before: Storage) -> Bool {
  @has(key) == before.has(key)
    and every index: CubeIndex { @cube(key, index) == before.cube(key, index) }
}

spec fn Storage.forgot_only_in(self, ball: Ball, key: Address, before: Storage) -> Bool {
  @moves_nothing_from(before)
    and @has_forgotten(ball, key, before)
    and every other: Address { other == key or @has_kept(other, before) }
}

pub fn Storage.new(max_blocks: Size) -> Storage {
  claim result.max_blocks == max_blocks and every key: Address { not result.has(key) }

  Storage {
    max_blocks,
    memory: Pool.new(max_blocks),
    ranking: Ranking.new(ranking_room(max_blocks)),
    store: Store.new(),
    // That's 5 bytes a block.
    presence: Presence.new(max(max_blocks * 5 / 8, 1)),
  }
}

// Finding a dropped block in the ranking would take a search of all of it. So its entry is left
// there, and the leftovers are cleared together once they've used up this room.
inline fn ranking_room(max_blocks: Size) -> Int { max_blocks + max_blocks / 16 }

// The position is in cubes.
pub fn Storage.move_robot(edit self, position: Vec3<F64>) {
  claim @robot() == Spot.near(position) and @max_blocks == old @max_blocks
  claim every key: Address { @home_of(key) == (old self).home_of(key) }
  claim @has_same_cubes_as(old self) and @has_same_blocks_as(old self)

  @ranking.move_robot(Spot.near(position))
}

// A quicker test than `find`, which is false for most blocks that don't exist, and for none that
// do.
pub inline fn Storage.may_have(self, key: Address) -> Bool { @presence.may_have(key) }

// Finds a block to read, wherever it is, without moving it.
pub inline fn Storage.find(self, key: Address) -> Home? {
  claim result == @home_of(key)

  if @memory.find(key) is some(slot) { return Home { residence: :memory, slot } }
  Home { residence: :store, slot: try @store.find(key) }
}

// Finds a block to change, which is made if it's new. It's in memory, unless that's full of blocks
// that are at least as near to the robot.
pub inline fn Storage.open(edit self, key: Address) -> Home {
  proved require is_key(key)
  claim @has_its_due(key) and @keeps_dues_of(old self)
  claim @home_of(key) == result and @has_same_cubes_as(old self)
  claim every other: Address { @has(other) == (other == key or (old self).has(other)) }

  if @memory.find(key) is some(slot) { return Home { residence: :memory, slot } }
  may_be_stored = @presence.may_have(key)
  @presence.add(key)
  if @bring_in(key, may_be_stored) is some(slot) { return Home { residence: :memory, slot } }

  @store_updates += 1
  Home { residence: :store, slot: @store.find(key) else { @store.add_empty(key) } }
}

pub inline fn Storage.get(self, home: Home, index: CubeIndex) -> Packed {
  claim every key: Address {
    if @home_of(key) == home { result == @cube(key, index) }
  }

  match home.residence {
    :memory => @memory.cube_in(home.slot, index)
    :store => @store.get(home.slot, index)
  }
}

// Reads one cube, wherever its block is, or if it has none.
pub inline fn Storage.look_up(self, address: Address) -> Packed {
  claim result == @cube_at(address)

  home = @find(block_key(address)) else return 0
  @get(home, index_in_block(address))
}

pub inline fn Storage.block_in_memory(self, slot: Slot) -> [Packed] { @memory.block(slot) }

// Starts to load what `find` will read.
pub inline fn Storage.prefetch_key(self, key: Address) {
  @memory.prefetch_key(key)
  @store.prefetch_key(key)
}

pub inline fn Storage.prefetch_layer(self, home: Home, z: LayerNumber) {
  match home.residence {
    :memory => @memory.prefetch_layer(home.slot, z)
    :store => @store.prefetch_layer(home.slot, z)
  }
}

pub inline fn Storage.update(
  edit self,
  home: Home,
  index: CubeIndex,
  change: fn(Packed) -> Packed,
) {
  claim @keeps_dues_of(old self)
  claim every key: Address { @home_of(key) == (old self).home_of(key) }
  claim every key: Address {
    every i: CubeIndex {
      @cube(key, i)
        == if @home_of(key) == home and i == index {
          change((old self).cube(key, i))
        } else {
          (old self).cube(key, i)
        }
    }
  }

  match home.residence {
    :memory => {
      edit cube = @memory.cube_in(home.slot, index)
      cube = change(cube)
    }
    :store => @store.set(home.slot, index, change(@store.get(home.slot, index)))
  }
}

// Slides the window over a box. Returns false if the box is too large.
pub inline fn Storage.cover(edit self, box: CellBox) -> Bool { @window.cover(box) }

// Opens the block that's under a pane, and has the window remember it if it's in memory.
pub inline fn Storage.open_pane(edit self, pane: Pane) -> Home {
  claim @keeps_dues_of(old self) and @has_same_cubes_as(old self)

  home = @open(@window.key_of(pane))
  if home.residence == :memory { @window.note(pane, pool.start_of(home.slot)) }
  home
}

// Returns the memory's cubes, as far as the window can point.
pub inline fn Storage.cubes(self) -> edit [Packed] { @memory.first_cubes(window.max_cubes) }

// Clears the observed cubes in a ball, and returns how many there were. Each block stays where it
// is, or is dropped if that was all that it had.
pub fn Storage.forget(edit self, ball: Ball) -> Int {
  claim @moves_nothing_from(old self)
  claim every key: Address { @has_forgotten(ball, key, old self) }
  claim (old self).has_count_in(ball, result)

  var count = 0
  keys = @keys_near(ball)
  prove every key: Address {
    every index: CubeIndex {
      keys.has(key) or not ball.clears(key, index, @cube(key, index))
    }
  } by {
    has_only_near_cubes(ball, key, index)
  }

  for done, key in keys {
    invariant @moves_nothing_from(old self)
    invariant every other: Address {
      if keys[..done].has(other) {
        @has_forgotten(ball, other, old self)
      } else {
        @has_kept(other, old self)
      }
    }

    invariant count == keys[..done].sum(other => (old self).count_in(ball, other))

    prove @has_kept(key, old self)
    prove @count_in(ball, key) == (old self).count_in(ball, key)
    prove @has(key) or @count_in(ball, key) == 0
    home = @find(key) else continue
    count += match home.residence {
      :memory => @forget_in_memory(ball, key, home.slot)
      :store => @forget_in_store(ball, key, home.slot)
    }
  }

  count
}

// It goes through the ball's blocks or the map's, whichever is less work. Going through memory's
// table takes as long when it's empty as when it's full.
fn Storage.keys_near(self, ball: Ball) -> List<Address> {
  claim every key: Address {
    if @has(key) and ball.box.reaches(key) { result.has(key) }
  }

  claim result.all_distinct(key => key)

  if ball.box.block_count() <= @max_blocks + @store.size() {
    ball.box.keys_where(key => @may_have(key))
  } else {
    @memory.table.keys_where(key => ball.box.reaches(key))
      + @store.keys_where(key => ball.box.reaches(key))
  }
}

fn Storage.forget_in_memory(edit self, ball: Ball, key: Address, slot: Slot) -> Size {
  proved require @memory.slot_of(key) == slot
  claim @forgot_only_in(ball, key, old self) and result == (old self).count_in(ball, key)

  prove every i: CubeIndex { @memory.block(slot)[i] == @cube(key, i) }
  count = ball.erase(key, edit @memory.block(slot))
  prove every other: Address { other == key or @has_kept(other, old self) }
  prove every i: CubeIndex {
    cube = (old self).cube(key, i)
    @cube(key, i) == if ball.clears(key, i, cube) { 0 } else { cube }
  }

  prove count == (old self).count_in(ball, key)
  if is_blank(@memory.block(slot)) { @drop_from_memory(key) }
  count
}

// The block is stored afresh, so that a layer that's been cleared takes no room.
fn Storage.forget_in_store(edit self, ball: Ball, key: Address, slot: Slot) -> Size {
  proved require @store.slot_of(key) == slot
  claim @forgot_only_in(ball, key, old self) and result == (old self).count_in(ball, key)

  if ball.spares(key, index => @store.get(slot, index)) { return 0 }

  var block = [Packed(0); cubes_per_block]
  _ = @store.take_out(key, edit block)
  prove every i: CubeIndex { block[i] == (old self).cube(key, i) }
  count = ball.erase(key, edit block)
  prove count == (old self).count_in(ball, key)
  prove every i: CubeIndex {
    cube = (old self).cube(key, i)
    block[i] == if ball.clears(key, i, cube) { 0 } else { cube }
  }

  if not is_blank(block) { @store.add(key, block) }
  prove @moves_nothing_from(old self)
  prove every other: Address { other == key or @has_kept(other, old self) }
  prove @has_forgotten(ball, key, old self)
  count
}

fn is_blank(block: [Packed]) -> Bool { block.all(cube => cube == 0) }

// Takes a block out of memory for good.
fn Storage.drop_from_memory(edit self, key: Address) {
  claim @moves_nothing_from(old self) and not @is_in_memory(key)
  claim every other: Address { other == key or @has_kept(other, old self) }

  _ = @memory.remove(key)
  @window.remove(key)
}

// Moves out every block whose center is more than `radius` cubes from the robot.
pub fn Storage.move_out_beyond(edit self, radius: F64) {
  claim @robot() == (old self).robot() and @max_blocks == old @max_blocks
  claim every key: Address {
    @is_in_memory(key)
      == ((old self).is_in_memory(key) and @distance_to(key) <= ranking.limit_for(radius))
  }

  claim @has_same_cubes_as(old self) and @has_same_blocks_as(old self)

  limit = ranking.limit_for(radius)

  // Each block is prefetched two turns ahead, so that it loads while the ranking finds the next.
  var found = List<Address>(), moved = 0
  while @ranking.take_farthest_beyond(limit) is some(key) {
    invariant @ranking.robot == old @ranking.robot
      and @memory.slot_count() == (old @memory).slot_count()

    // A block in memory is either ranked or waiting its turn, and none of the moves changes a cube.
    invariant are_same_cubes(@memory, @store, old @memory, old @store)
    invariant every block: Address {
      @ranking.count(block) + found[moved..].count_of(block) >= Int(@memory.has(block))
    }

    invariant every block: Address {
      if (old @memory).has(block) and @ranking.distance_to(block) <= limit { @memory.has(block) }
    }

    invariant every block in found { @ranking.distance_to(block) > limit }
    invariant @ranking.size() <= (old @ranking).size()

    @memory.prefetch_key(key)
    @store.prefetch_key(key)
    if found.last() is some(last) and @memory.find(last) is some(slot) {
      @memory.prefetch_block(slot)
    }

    found.push(key)
    if found.size - moved > 3 {
      @moved_out += Int(move_out(found[moved], edit @memory, edit @store, edit @window))
      moved += 1
    }
  }

  for i in moved..found.size {
    invariant every block: Address {
      @ranking.count(block) + found[i..].count_of(block) >= Int(@memory.has(block))
    }

    invariant every block: Address {
      if @memory.has(block) { (old @memory).has(block) }
    }

    invariant every block: Address {
      if (old @memory).has(block) and @ranking.distance_to(block) <= limit { @memory.has(block) }
    }

    invariant are_apart(@memory, @store)
      and are_same_blocks(@memory, @store, old @memory, old @store)
    invariant are_same_cubes(@memory, @store, old @memory, old @store)

    @moved_out += Int(move_out(found[i], edit @memory, edit @store, edit @window))
  }
}

// Brings back the stored blocks whose centers are within `radius` cubes of the robot. The nearest
// come first, so that none is brought back only to make way for another.
pub fn Storage.bring_back_within(edit self, radius: F64) {
  claim @keeps_dues_of(old self)
  claim every key: Address {
    if @has(key) and @distance_to(key) <= ranking.limit_for(radius) { @has_its_due(key) }
  }

  claim every key: Address {
    if @is_in_memory(key) and not (old self).is_in_memory(key) {
      @distance_to(key) <= ranking.limit_for(radius)
    }
  }

  claim @has_same_cubes_as(old self) and @has_same_blocks_as(old self)

  limit = ranking.limit_for(radius)
  wanted = @stored_within(limit)
  for i, key in wanted {
    invariant every j in 0..i { @has_its_due(wanted[j]) }
    invariant @has_same_cubes_as(old self) and @has_same_blocks_as(old self)
    invariant every j in i..wanted.size { @store.has(wanted[j]) }

    if wanted.get(i + 8) is some(later) { @prefetch_key(later) }
    if wanted.get(i + 3) is some(soon) { @store.prefetch_block(soon) }
    if @bring_in(key, may_be_stored: true) is none {
      prove every j in i..wanted.size { @has_its_due(wanted[j]) }
      break
    }
  }
}

// Lists the stored blocks that are within a distance of the robot, from the nearest.
fn Storage.stored_within(self, limit: Int) -> List<Address> {
  claim every key in result { @store.has(key) and @distance_to(key) <= limit }
  claim every key: Address {
    if @store.has(key) and @distance_to(key) <= limit { result.has(key) }
  }

  claim every j in 0..result.size {
    every i in 0..j {
      result[i] != result[j] and @distance_to(result[i]) <= @distance_to(result[j])
    }
  }

  var keys = @store.keys_where(key => @ranking.is_within(key, limit))
  keys.sort_by_int(key => @ranking.distance_to(key))
  keys
}

// Visits every layer that has an observed cube, and some that don't, in no particular order. Each
// comes with its block's key.
pub inline fn Storage.each_layer(self, visit: fn(Address, LayerNumber, [Packed])) {
  @memory.each_layer(visit)
  @store.each_layer(visit)
}

pub fn Storage.usage(self) -> Usage {
  claim result.blocks_in_memory <= @max_blocks

  Usage {
    blocks_in_memory: @memory.size(),
    blocks_in_store: @store.size(),
    moved_out: @moved_out,
    brought_back: @brought_back,
    store_updates: @store_updates,
  }
}

// Gives a slot to a block that isn't in memory, and fills it from the store if the block is there.
// Returns none if memory is full, and no block in it is farther than this one.
fn Storage.bring_in(edit self, key: Address, may_be_stored: Bool) -> Slot? {
  proved require is_key(key), not @memory.has(key)
  proved require @presence.may_have(key), may_be_stored or not @store.has(key)
  claim result == @memory.slot_of(key) and @has_same_cubes_as(old self)
  claim every other: Address {
    @has(other) == ((old self).has(other) or (other == key and result is not none))
  }

  claim every other: Address {
    if other != key and (old @store).has(other) { @store.has(other) }
  }

  claim identical(@presence, old @presence)
  claim @has_its_due(key) and @keeps_dues_of(old self)
  claim every other: Address {
    if other != key and @memory.has(other) { (old @memory).has(other) }
  }

  if @memory.size() >= @max_blocks and not @move_out_farthest(@ranking.distance_to(key)) {
    return none
  }

  if @ranking.size() == ranking_room(@max_blocks) { @clear_leftovers() }
  @ranking.add(key)
  slot = @memory.add(key)
  edit block = @memory.block(slot)
  if may_be_stored and @store.take_out(key, edit block) {
    @brought_back += 1
  } else {
    block.fill(0)
  }

  slot
}

fn Storage.clear_leftovers(edit self) {
  claim @robot() == (old self).robot() and @ranking.size() <= @memory.size()

  @ranking.restart(@memory.table.keys_where(_ => true))
}

// Returns false if no block is beyond the limit.
fn Storage.move_out_farthest(edit self, limit: Int) -> Bool {
  claim @has_same_cubes_as(old self) and @has_same_blocks_as(old self)
  claim @robot() == (old self).robot() and @max_blocks == old @max_blocks
  claim @memory.size() == (old @memory).size() - Int(result)
  claim every key: Address {
    if @memory.has(key) {
      (old @memory).has(key) and (result or @distance_to(key) <= limit)
    } else if (old @memory).has(key) {
      result and @distance_to(key) > limit and every kept: Address {
        if @memory.has(kept) { @distance_to(kept) <= @distance_to(key) }
      }
    }
  }

  claim if result {
    any key: Address { (old @memory).has(key) and not @memory.has(key) }
  }

  while @ranking.take_farthest_beyond(limit) is some(key) {
    invariant identical(@memory, old @memory)
      and identical(@store, old @store)
      and identical(@window, old @window)
    invariant every block: Address { @ranking.count(block) >= Int(@memory.has(block)) }

    if move_out(key, edit @memory, edit @store, edit @window) {
      @moved_out += 1
      return true
    }
  }

  false
}

// This is the only way from memory to the store, and it's only for a block that the ranking gave
// up. Returns false if that was a leftover. It takes the storage's parts, since they disagree with
// the ranking until it has returned.
fn move_out(key: Address, edit memory: Pool, edit store: Store, edit window: Window) -> Bool {
  proved require are_apart(memory, store), points_into(window, memory)
  claim points_into(window, memory)
  claim result
    or (identical(memory, old memory)
      and identical(store, old store)
      and identical(window, old window))
  claim result == (old memory).has(key)
    and memory.size() == (old memory).size() - Int(result)
    and memory.slot_count() == (old memory).slot_count()
  claim are_apart(memory, store) and are_same_blocks(memory, store, old memory, old store)
  claim are_same_cubes(memory, store, old memory, old store)
  claim every other: Int {
    memory.slot_of(other) == if other == key { none } else { (old memory).slot_of(other) }
  }

  slot = memory.remove(key) else return false
  store.add(key, memory.block(slot))
  window.remove(key)
  true
}

// The window never sends a reading to a slot that its block has left.
spec fn points_into(window: Window, memory: Pool) -> Bool {
  every pane: Pane {
    every key: Address {
      if window.ends[pane] != 0 and window.is_over(pane, key) {
        memory.slot_of(key) is some(slot) and window.ends[pane] == pool.start_of(Int(slot) + 1)
      }
    }
  }
}

spec fn are_apart(memory: Pool, store: Store) -> Bool {
  every key: Address { not (memory.has(key) and store.has(key)) }
}

spec fn cube_in(memory: Pool, store: Store, key: Address, index: CubeIndex) -> Packed {
  if memory.has(key) { memory.cube(key, index) } else { store.cube(key, index) }
}

spec fn are_same_blocks(memory: Pool, store: Store, old_memory: Pool, old_store: Store) -> Bool {
  every key: Address {
    (memory.has(key) or store.has(key)) == (old_memory.has(key) or old_store.has(key))
  }
}

spec fn are_same_cubes(memory: Pool, store: Store, old_memory: Pool, old_store: Store) -> Bool {
  every key: Address {
    every index: CubeIndex {
      cube_in(memory, store, key, index) == cube_in(old_memory, old_store, key, index)
    }
  }
}
