// The simulated store. It keeps a block as its eight layers, and loses nothing, but takes about a
// third of the room: a layer with no observed cube isn't kept, and small weights take half a byte.
// Any cube can still be read or changed where it lies.
import cpu/simd512

import ./cube { Packed, weight_of }
import ./grid {
  Address, CubeIndex, Layer, LayerNumber, block_side, cubes_per_block, cubes_per_layer,
}
import ./shelf { Shelf }
import ./table { Slot, Table }

const half = cubes_per_layer / 2
const max_thin_weight = 15

type IndexInLayer = Int where 0 <= it < cubes_per_layer

// A layer whose weights are all small. Each byte of `weights` has one from each half of the layer.
data ThinLayer { levels: [u16; cubes_per_layer], weights: [u8; half] }

const blank = ThinLayer { levels: [0; cubes_per_layer], weights: [0; half] }

inline fn ThinLayer.of(cubes: [Packed]) -> ThinLayer {
  require cubes.size == cubes_per_layer
  proved require every k in 0..cubes_per_layer { weight_of(cubes[k]) <= max_thin_weight }
  claim every k in 0..cubes_per_layer { result.get(k) == cubes[k] }

  var thin = blank
  for k in 0..cubes_per_layer { thin.levels[k] = u16(cubes[k] & 0xffff) }
  for k in 0..half {
    thin.weights[k] = u8((cubes[k] >> 16) | ((cubes[k + half] >> 16) << 4))
  }

  thin
}

inline fn ThinLayer.copy_to(self, edit cubes: [Packed]) {
  require cubes.size == cubes_per_layer
  claim every k in 0..cubes_per_layer { cubes[k] == @get(k) }

  for k in 0..half { cubes[k] = (u32(@weights[k] & 15) << 16) | u32(@levels[k]) }
  for k in 0..half {
    cubes[k + half] = (u32(@weights[k] >> 4) << 16) | u32(@levels[k + half])
  }
}

inline fn ThinLayer.get(self, k: IndexInLayer) -> Packed {
  claim never panics

  (((u32(@weights[k % half]) >> (k / half * 4)) & 15) << 16) | u32(@levels[k])
}

inline fn ThinLayer.set(edit self, k: IndexInLayer, cube: Packed) {
  proved require weight_of(cube) <= max_thin_weight
  claim every j in 0..cubes_per_layer {
    @get(j) == if j == k { cube } else { (old self).get(j) }
  }

  shift = k / half * 4
  @levels[k] = u16(cube & 0xffff)
  @weights[k % half] = (@weights[k % half] & ~(u8(15) << shift)) | (u8(cube >> 16) << shift)
}

// Where each of a block's layers is: among the thick ones if its bit is set, or else the thin ones.
data Record { key: Address, layers: [Slot; block_side] = [shared_blank; block_side], thick: u8 = 0 }

inline fn Record.is_thick(self, z: LayerNumber) -> Bool { ((@thick >> z) & 1) != 0 }

inline fn Record.set_thick(edit self, z: LayerNumber, slot: Slot) {
  claim @key == old @key
  claim every y in 0..block_side {
    @is_thick(y) == (y == z or (old self).is_thick(y))
      and @layers[y] == if y == z { slot } else { (old @layers)[y] }
  }

  @layers[z] = slot
  @thick |= u8(1) << z
}

inline fn Record.is_blank(self, z: LayerNumber) -> Bool {
  @layers[z] == shared_blank and not @is_thick(z)
}

// Every layer with no observed cube is this thin one, which is never changed or removed.
const shared_blank: Slot = 0

// `table` has each record's position in `records`, which has no gaps.
pub type Store { table: Table, records: List<Record>, thin: Shelf<ThinLayer>, thick: Shelf<Layer> }
  claim is_indexed(@records, @table)
  claim @thin.is_used(shared_blank) and @thin.items[shared_blank] == blank
  claim every record in @records {
    every z in 0..block_side { is_shelved(record, z, @thin, @thick) }
  }
  claim shares_no_layer(@records)

pub spec fn Store.slot_of(self, key: Int) -> Slot? { @table.slots.get(key) }

pub spec fn Store.has(self, key: Int) -> Bool { @table.slots.has(key) }

// What the store holds for a cube of a block. That's 0 if it doesn't have the block.
pub spec fn Store.cube(self, key: Int, index: CubeIndex) -> Packed {
  slot = @slot_of(key) else return 0
  record = @records.get(slot) else return 0
  cube_of(record, index / cubes_per_layer, index % cubes_per_layer, @thin, @thick)
}

// Whether it has the same blocks as before, with the same cubes, apart from one block.
pub spec fn Store.keeps_others(self, before: Store, except: Int) -> Bool {
  (every key: Int { key == except or @has(key) == before.has(key) }) and every key: Int {
    every index: CubeIndex {
      key == except or @cube(key, index) == before.cube(key, index)
    }
  }
}

pub fn Store.new() -> Store {
  claim every key: Int { not result.has(key) }

  var thin = Shelf<ThinLayer>.new()
  _ = thin.add(blank)
  Store { table: Table.new(0), records: [], thin, thick: Shelf<Layer>.new() }
}

pub inline fn Store.size(self) -> Size { @records.size }

// A slot is good until the next block is removed.
pub inline fn Store.find(self, key: Address) -> Slot? {
  claim result == @slot_of(key)

  @table.get(key)
}

// Returns the keys that pass a test, in the table's order. That order decides which of two equally
// near blocks comes back first.
pub inline fn Store.keys_where(self, test: fn(Address) -> Bool) -> List<Address> {
  claim every key: Address { result.has(key) == (@has(key) and test(key)) }
  claim result.all_distinct(key => key)

  var keys = List<Address>()
  for slot, record in @records {
    invariant every key: Address {
      keys.has(key) == (@slot_of(key) is some(at) and at < slot and test(key))
    }

    invariant keys.all_distinct(key => key)

    if test(record.key) {
      @table.prefetch(record.key)
      keys.push(record.key)
    }
  }

  keys.sort_by_int(key => @table.position_for(key))
  keys
}

pub inline fn Store.get(self, slot: Slot, index: CubeIndex) -> Packed {
  claim every key: Int {
    if @slot_of(key) == slot { result == @cube(key, index) }
  }

  (record, z, k) = (@records[slot], index / cubes_per_layer, index % cubes_per_layer)
  if record.is_thick(z) {
    @thick.at(record.layers[z])[k]
  } else {
    @thin.at(record.layers[z]).get(k)
  }
}

pub inline fn Store.prefetch_key(self, key: Address) { @table.prefetch(key) }

pub inline fn Store.prefetch_layer(self, slot: Slot, z: LayerNumber) {
  record = @records[slot]
  if record.is_thick(z) {
    @thick.prefetch(record.layers[z])
  } else {
    @thin.prefetch(record.layers[z])
  }
}

pub fn Store.prefetch_block(self, key: Address) {
  slot = @find(key) else return
  for z in 0..block_side { @prefetch_layer(slot, z) }
}

pub inline fn Store.set(edit self, slot: Slot, index: CubeIndex, cube: Packed) {
  claim every key: Int { @slot_of(key) == (old self).slot_of(key) }
  claim every key: Int {
    every i: CubeIndex {
      @cube(key, i)
        == if @slot_of(key) == slot and i == index { cube } else { (old self).cube(key, i) }
    }
  }

  (z, k) = (index / cubes_per_layer, index % cubes_per_layer)
  edit record = @records[slot]
  if record.is_blank(z) { record.layers[z] = @thin.add(blank) }
  if weight_of(cube) > max_thin_weight and not record.is_thick(z) {
    var layer = [Packed(0); cubes_per_layer]
    @thin.at(record.layers[z]).copy_to(edit layer)
    @thin.remove(record.layers[z])
    record.set_thick(z, @thick.add(layer))
  }

  if record.is_thick(z) {
    @thick.at(record.layers[z])[k] = cube
  } else {
    @thin.at(record.layers[z]).set(k, cube)
  }
}

// Adds a block that isn't in the store, with nothing observed.
pub fn Store.add_empty(edit self, key: Address) -> Slot {
  claim not (old self).has(key) and @slot_of(key) == result and @keeps_others(old self, key)
  claim every index: CubeIndex { @cube(key, index) == 0 }

  slot = Slot(@records.size)
  @table.add(key, slot)
  @records.push(Record { key })
  slot
}

// Copies in a block that isn't in the store.
pub simd fn Store.add(edit self, key: Address, block: [Packed]) {
  require block.size == cubes_per_block
  claim not (old self).has(key) and @has(key) and @keeps_others(old self, key)
  claim every index: CubeIndex { @cube(key, index) == block[index] }

  simd512.enable()
  slot = @add_empty(key)
  for z in 0..block_side {
    invariant @slot_of(key) == slot and @keeps_others(old self, key)
    invariant every y in z..block_side { @records[slot].is_blank(y) }
    invariant every index in 0..z * cubes_per_layer { @cube(key, index) == block[index] }

    @add_layer(slot, z, block[z * cubes_per_layer..][..cubes_per_layer])
  }
}

inline fn Store.add_layer(edit self, slot: Slot, z: LayerNumber, cubes: [Packed]) {
  require cubes.size == cubes_per_layer
  proved require slot < @records.size and @records[slot].is_blank(z)
  claim identical(@table, old @table)
  claim every y in 0..block_side {
    y == z or @records[slot].is_blank(y) == (old @records)[slot].is_blank(y)
  }

  claim every key: Int {
    every index: CubeIndex {
      @cube(key, index)
        == if @slot_of(key) == slot and index / cubes_per_layer == z {
          cubes[index % cubes_per_layer]
        } else {
          (old self).cube(key, index)
        }
    }
  }

  bits = bits_of(cubes)
  edit record = @records[slot]
  if weight_of(bits) > max_thin_weight {
    var layer = [Packed(0); cubes_per_layer]
    layer.copy_from(cubes)
    record.set_thick(z, @thick.add(layer))
  } else if bits != 0 {
    record.layers[z] = @thin.add(ThinLayer.of(cubes))
  }
}

// Returns the bits that are set in any of a layer's cubes.
inline fn bits_of(cubes: [Packed]) -> u32 {
  require cubes.size == cubes_per_layer
  claim every cube in cubes { cube <= result }

  var bits: u32 = 0
  for k in 0..cubes_per_layer { bits |= cubes[k] }
  bits
}

// Copies a block out, and removes it. Returns false if it isn't in the store.
pub simd fn Store.take_out(edit self, key: Address, edit block: [Packed]) -> Bool {
  require block.size == cubes_per_block
  claim result == (old self).has(key) and not @has(key) and @keeps_others(old self, key)
  claim if result {
    every index: CubeIndex { block[index] == (old self).cube(key, index) }
  }

  simd512.enable()
  record = @remove_record(key) else return false
  for z in 0..block_side {
    // The lower layers have been copied, and the rest are still on their shelves.
    invariant every index in 0..z * cubes_per_layer { block[index] == (old self).cube(key, index) }
    invariant every y in z..block_side { is_shelved(record, y, @thin, @thick) }

    @copy_layer(record, z, edit block[z * cubes_per_layer..][..cubes_per_layer])
    @free_layer(record, z)
  }

  true
}

// The record's layers stay on their shelves.
inline fn Store.remove_record(edit self, key: Address) -> Record? {
  claim identical(@thin, old @thin) and identical(@thick, old @thick)
  claim (result is not none) == (old self).has(key)
    and not @has(key)
    and @keeps_others(old self, key)
  claim if result is some(record) and (old self).slot_of(key) is some(slot) {
    record == (old @records)[slot] and every z in 0..block_side { is_unshared(record, z, @records) }
  }

  slot = try @table.remove(key)
  record = @records.swap_remove(slot)
  if slot < @records.size { @table.set(@records[slot].key, slot) }
  record
}

inline fn Store.free_layer(edit self, record: Record, z: LayerNumber) {
  proved require is_shelved(record, z, @thin, @thick), is_unshared(record, z, @records)
  claim identical(@table, old @table) and identical(@records, old @records)
  claim identical(@thin.items, old @thin.items) and identical(@thick.items, old @thick.items)
  claim every y in 0..block_side {
    if is_shelved(record, y, old @thin, old @thick) and not is_same_layer(record, z, record, y) {
      is_shelved(record, y, @thin, @thick)
    }
  }

  if record.is_thick(z) {
    @thick.remove(record.layers[z])
  } else if not record.is_blank(z) {
    @thin.remove(record.layers[z])
  }
}

// Visits the layers that aren't blank, in no particular order, each with its block's key.
pub inline fn Store.each_layer(self, visit: fn(Address, LayerNumber, [Packed])) {
  var layer = [Packed(0); cubes_per_layer]
  for slot, record in @records {
    for z in 0..block_side {
      if slot + 3 < @records.size { @prefetch_layer(Slot(slot + 3), z) }
      if record.is_blank(z) { continue }
      @read_layer(slot, z, edit layer)
      visit(record.key, z, layer)
    }
  }
}

inline fn Store.read_layer(self, slot: Size, z: LayerNumber, edit cubes: [Packed]) {
  require slot < @records.size, cubes.size == cubes_per_layer
  claim every k in 0..cubes_per_layer {
    cubes[k] == @cube(@records[slot].key, z * cubes_per_layer + k)
  }

  @copy_layer(@records[slot], z, edit cubes)
}

inline fn Store.copy_layer(self, record: Record, z: LayerNumber, edit cubes: [Packed]) {
  require cubes.size == cubes_per_layer
  claim every k in 0..cubes_per_layer { cubes[k] == cube_of(record, z, k, @thin, @thick) }

  if record.is_thick(z) {
    cubes.copy_from(@thick.at(record.layers[z]))
  } else {
    @thin.at(record.layers[z]).copy_to(edit cubes)
  }
}

spec fn cube_of(
  record: Record,
  z: LayerNumber,
  k: IndexInLayer,
  thin: Shelf<ThinLayer>,
  thick: Shelf<Layer>,
) -> Packed {
  slot = record.layers[z]
  if record.is_thick(z) {
    if slot < thick.items.size { thick.items[slot][k] } else { 0 }
  } else {
    if slot < thin.items.size { thin.items[slot].get(k) } else { 0 }
  }
}

spec fn is_indexed(records: [Record], table: Table) -> Bool {
  table.size == records.size
    and (every slot, record in records {
      table.slots.get(record.key) is some(found) and found == slot
    })
    and every key: Int {
      if table.slots.get(key) is some(slot) { slot < records.size and records[slot].key == key }
    }
}

// The layer isn't in a slot that could be given out again.
spec fn is_shelved(
  record: Record,
  z: LayerNumber,
  thin: Shelf<ThinLayer>,
  thick: Shelf<Layer>,
) -> Bool {
  if record.is_thick(z) { thick.is_used(record.layers[z]) } else { thin.is_used(record.layers[z]) }
}

spec fn is_unshared(record: Record, z: LayerNumber, others: [Record]) -> Bool {
  every other in others {
    every y in 0..block_side { not is_same_layer(record, z, other, y) }
  }
}

spec fn is_same_layer(a: Record, y: LayerNumber, b: Record, z: LayerNumber) -> Bool {
  a.layers[y] == b.layers[z] and a.is_thick(y) == b.is_thick(z) and not a.is_blank(y)
}

// So a change to one layer changes no other.
spec fn shares_no_layer(records: [Record]) -> Bool {
  every i, a in records {
    every j, b in records {
      every y in 0..block_side {
        every z in 0..block_side { (i == j and y == z) or not is_same_layer(a, y, b, z) }
      }
    }
  }
}
