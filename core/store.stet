// The simulated store. It keeps a block as its eight layers, and loses nothing, but takes about a
// third of the room: a layer with no observed cube isn't kept, and small weights take half a byte.
// Any cube can still be read or changed where it lies.
import cpu/simd512

import ./cube { Packed, weight_of }
import ./grid {
  Address, CubeIndex, Layer, LayerNumber, block_side, cubes_per_block, cubes_per_layer,
}
import ./shelf { Shelf }
import ./table { Slot, Table }

const half = cubes_per_layer / 2
const max_thin_weight = 15

// A layer whose weights are all small. Each byte of `weights` has one from each half of the layer.
data ThinLayer { levels: [u16; cubes_per_layer], weights: [u8; half] }

const blank = ThinLayer { levels: [0; cubes_per_layer], weights: [0; half] }

inline fn ThinLayer.of(cubes: [Packed]) -> ThinLayer {
  require cubes.size == cubes_per_layer

  var thin = blank
  for k in 0..cubes_per_layer { thin.levels[k] = u16(cubes[k] & 0xffff) }
  for k in 0..half {
    thin.weights[k] = u8((cubes[k] >> 16) | ((cubes[k + half] >> 16) << 4))
  }

  thin
}

inline fn ThinLayer.copy_to(self, edit cubes: [Packed]) {
  require cubes.size == cubes_per_layer

  for k in 0..half { cubes[k] = (u32(@weights[k] & 15) << 16) | u32(@levels[k]) }
  for k in 0..half {
    cubes[k + half] = (u32(@weights[k] >> 4) << 16) | u32(@levels[k + half])
  }
}

inline fn ThinLayer.get(self, k: Int) -> Packed {
  (((u32(@weights[k % half]) >> (k / half * 4)) & 15) << 16) | u32(@levels[k])
}

inline fn ThinLayer.set(edit self, k: Int, cube: Packed) {
  shift = k / half * 4
  @levels[k] = u16(cube & 0xffff)
  @weights[k % half] = (@weights[k % half] & ~(u8(15) << shift)) | (u8(cube >> 16) << shift)
}

// Where each of a block's layers is: among the thick ones if its bit is set, or else the thin ones.
data Record { key: Address, layers: [Slot; block_side] = [shared_blank; block_side], thick: u8 = 0 }

inline fn Record.is_thick(self, z: LayerNumber) -> Bool { ((@thick >> z) & 1) != 0 }

inline fn Record.is_blank(self, z: LayerNumber) -> Bool {
  @layers[z] == shared_blank and not @is_thick(z)
}

// Every layer with no observed cube is this thin one, which is never changed or removed.
const shared_blank: Slot = 0

// `table` has each record's position in `records`, which has no gaps.
pub type Store { table: Table, records: List<Record>, thin: Shelf<ThinLayer>, thick: Shelf<Layer> }

pub fn Store.new() -> Store {
  var thin = Shelf<ThinLayer>.new()
  _ = thin.add(blank)
  Store { table: Table.new(0), records: [], thin, thick: Shelf<Layer>.new() }
}

pub inline fn Store.size(self) -> Size { @records.size }

// A slot is good until the next block is removed.
pub inline fn Store.find(self, key: Address) -> Slot? { @table.get(key) }

// Returns the keys that pass a test, in the table's order. That order decides which of two equally
// near blocks comes back first.
pub inline fn Store.keys_where(self, test: fn(Address) -> Bool) -> List<Address> {
  var keys = List<Address>()
  for record in @records {
    if test(record.key) {
      @table.prefetch(record.key)
      keys.push(record.key)
    }
  }

  keys.sort_by_int(key => @table.position_for(key))
  keys
}

pub inline fn Store.get(self, slot: Slot, index: CubeIndex) -> Packed {
  (record, z, k) = (@records[slot], index / cubes_per_layer, index % cubes_per_layer)
  if record.is_thick(z) {
    @thick.at(record.layers[z])[k]
  } else {
    @thin.at(record.layers[z]).get(k)
  }
}

pub inline fn Store.prefetch_key(self, key: Address) { @table.prefetch(key) }

pub inline fn Store.prefetch_layer(self, slot: Slot, z: LayerNumber) {
  record = @records[slot]
  if record.is_thick(z) {
    @thick.prefetch(record.layers[z])
  } else {
    @thin.prefetch(record.layers[z])
  }
}

pub fn Store.prefetch_block(self, key: Address) {
  slot = @find(key) else return
  for z in 0..block_side { @prefetch_layer(slot, z) }
}

pub inline fn Store.set(edit self, slot: Slot, index: CubeIndex, cube: Packed) {
  (z, k) = (index / cubes_per_layer, index % cubes_per_layer)
  edit record = @records[slot]
  if record.is_blank(z) { record.layers[z] = @thin.add(blank) }
  if weight_of(cube) > max_thin_weight and not record.is_thick(z) {
    var layer = [Packed(0); cubes_per_layer]
    @thin.at(record.layers[z]).copy_to(edit layer)
    @thin.remove(record.layers[z])
    record.layers[z] = @thick.add(layer)
    record.thick |= u8(1) << z
  }

  if record.is_thick(z) {
    @thick.at(record.layers[z])[k] = cube
  } else {
    @thin.at(record.layers[z]).set(k, cube)
  }
}

// Adds a block that isn't in the store, with nothing observed.
pub fn Store.add_empty(edit self, key: Address) -> Slot {
  slot = Slot(@records.size)
  @table.add(key, slot)
  @records.push(Record { key })
  slot
}

// Copies in a block that isn't in the store.
pub simd fn Store.add(edit self, key: Address, block: [Packed]) {
  require block.size == cubes_per_block

  simd512.enable()
  slot = @add_empty(key)
  edit record = @records[slot]
  for z in 0..block_side {
    cubes = block[z * cubes_per_layer..][..cubes_per_layer]
    var bits: u32 = 0
    for k in 0..cubes_per_layer { bits |= cubes[k] }
    if weight_of(bits) > max_thin_weight {
      var layer = [Packed(0); cubes_per_layer]
      layer.copy_from(cubes)
      record.layers[z] = @thick.add(layer)
      record.thick |= u8(1) << z
    } else if bits != 0 {
      record.layers[z] = @thin.add(ThinLayer.of(cubes))
    }
  }
}

// Copies a block out, and removes it. Returns false if it isn't in the store.
pub simd fn Store.take_out(edit self, key: Address, edit block: [Packed]) -> Bool {
  require block.size == cubes_per_block

  simd512.enable()
  slot = @table.remove(key) else return false
  record = @records.swap_remove(slot)
  if slot < @records.size { @table.set(@records[slot].key, slot) }
  for z in 0..block_side {
    @copy_layer(record, z, edit block[z * cubes_per_layer..][..cubes_per_layer])
    if record.is_thick(z) {
      @thick.remove(record.layers[z])
    } else if not record.is_blank(z) {
      @thin.remove(record.layers[z])
    }
  }

  true
}

// Visits the layers that aren't blank, in no particular order, with the address of each one's
// lowest cube.
pub inline fn Store.each_layer(self, visit: fn(Address, [Packed])) {
  var layer = [Packed(0); cubes_per_layer]
  for slot, record in @records {
    for z in 0..block_side {
      if slot + 3 < @records.size { @prefetch_layer(Slot(slot + 3), z) }
      if record.is_blank(z) { continue }
      @copy_layer(record, z, edit layer)
      visit(record.key + z * grid.z_stride, layer)
    }
  }
}

inline fn Store.copy_layer(self, record: Record, z: LayerNumber, edit cubes: [Packed]) {
  if record.is_thick(z) {
    cubes.copy_from(@thick.at(record.layers[z]))
  } else {
    @thin.at(record.layers[z]).copy_to(edit cubes)
  }
}
