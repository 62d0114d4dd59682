// A flat hash table from a block's key to the slot that holds the block. It's one list, with linear
// probing. It's never more than half full, so a search soon reaches a vacant entry.
import ./grid { Address }

pub type Slot = u32

data Entry { key: Int, slot: Slot }

const vacant = Entry { key: -1, slot: 0 }

// The size of `entries` is a power of two.
pub type Table { entries: List<Entry>, pub readonly size: Size }

// Returns a table that won't allocate again until it has more than `room` keys.
pub fn Table.new(room: Size) -> Table {
  var capacity = 2
  while capacity < 2 * room { capacity *= 2 }
  Table { entries: List.filled(capacity, vacant), size: 0 }
}

pub inline fn Table.get(self, key: Address) -> Slot? {
  entry = @entries[@position_for(key)]
  if entry.key == key { entry.slot } else { none }
}

pub inline fn Table.prefetch(self, key: Address) { @entries.prefetch(@home_of(key)) }

// Adds a key that isn't in the table.
pub fn Table.add(edit self, key: Address, slot: Slot) {
  if 2 * (@size + 1) > @entries.size { @grow() }
  at = @position_for(key)
  if @entries[at].key == key { panic("a block is never added twice") }
  @entries[at] = Entry { key, slot }
  @size += 1
}

// Changes the slot of a key that's in the table.
pub fn Table.set(edit self, key: Address, slot: Slot) {
  edit entry = @entries[@position_for(key)]
  if entry.key != key {
    panic("only a block that's in the table is given another slot")
  }

  entry.slot = slot
}

// Later entries are shifted back into the gap. Tombstones would be simpler, but blocks come and go
// for the whole of a dive, and searches would get slower as they did.
pub fn Table.remove(edit self, key: Address) -> Slot? {
  var gap = @position_for(key)
  removed = @entries[gap]
  if removed.key != key { return none }

  mask = @entries.size - 1
  var at = (gap + 1) & mask
  while @entries[at].key != vacant.key {
    // An entry can move only if the gap is on the way from its home to where it is.
    if ((at - @home_of(@entries[at].key)) & mask) >= ((at - gap) & mask) {
      @entries[gap] = @entries[at]
      gap = at
    }

    at = (at + 1) & mask
  }

  @entries[gap] = vacant
  @size -= 1
  removed.slot
}

// Visits the keys in no particular order.
pub inline fn Table.each(self, visit: fn(Address, Slot)) {
  for entry in @entries {
    if entry.key != vacant.key { visit(entry.key, entry.slot) }
  }
}

// Returns the position of the key, or else of the vacant entry where it would go.
pub inline fn Table.position_for(self, key: Address) -> Int {
  var at = @home_of(key)
  while @entries[at].key != key and @entries[at].key != vacant.key {
    at = (at + 1) & (@entries.size - 1)
  }

  at
}

inline fn Table.home_of(self, key: Int) -> Int { hash_below(key, @entries.size) }

fn Table.grow(edit self) {
  old_entries = replace(edit @entries, List.filled(2 * @entries.size, vacant))
  for entry in old_entries {
    if entry.key != vacant.key { @entries[@position_for(entry.key)] = entry }
  }
}

// The keys of a wall or a floor are evenly spaced, and one multiplication would leave some of those
// shapes in long runs. So the bits are mixed twice.
pub inline fn hash_below(key: Int, limit: Size) -> Int {
  golden: u64 = 0x9e37_79b9_7f4a_7c15
  mixed = (u64.wrap(key) *% golden) ^ u64.wrap(key).mul_high(golden)
  Int((mixed *% golden).mul_high(u64(limit)))
}
