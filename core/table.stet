// A flat hash table from a block's key to the slot that holds the block. It's one list, with linear
// probing. It's never more than half full, so a search soon reaches a vacant entry.
import ./grid { Address }

pub type Slot = u32

data Entry { key: Int, slot: Slot }

const vacant = Entry { key: -1, slot: 0 }

// `slots` is what the table holds, as a plain map that only proofs see.
pub type Table {
  entries: List<Entry>,
  pub readonly size: Size,
  pub readonly slots: ProofOnly<SpecMap<Int, Slot>>,
}
  claim is_power_of_two(@entries.size)
  claim @size == @slots.size()
  claim is_searchable(@entries)
  claim holds(@entries, @slots)

// Returns a table that won't allocate again until it has more than `room` keys.
pub fn Table.new(room: Size) -> Table {
  claim result.size == 0 and every key: Int { not result.slots.has(key) }

  var capacity = 2
  while capacity < 2 * room { capacity *= 2 }

  Table { entries: List.filled(capacity, vacant), size: 0, slots: proof_only(SpecMap<Int, Slot>()) }
}

pub inline fn Table.get(self, key: Address) -> Slot? {
  claim result == @slots.get(key)

  entry = @entries[@position_for(key)]
  if entry.key == key { entry.slot } else { none }
}

pub inline fn Table.prefetch(self, key: Address) {
  @entries.prefetch(hash_below(key, @entries.size))
}

// Adds a key that isn't in the table.
pub fn Table.add(edit self, key: Address, slot: Slot) {
  claim not (old @slots).has(key) and @size == old @size + 1
  claim identical(@slots, (old @slots).with_entry(key, slot))

  if 2 * (@size + 1) > @entries.size { @grow() }
  at = @position_for(key)
  if @entries[at].key == key { panic("a block is never added twice") }
  @entries[at] = Entry { key, slot }
  @size += 1
  @slots = proof_only(@slots.with_entry(key, slot))
}

// Changes the slot of a key that's in the table.
pub fn Table.set(edit self, key: Address, slot: Slot) {
  claim (old @slots).has(key) and @size == old @size
  claim identical(@slots, (old @slots).with_entry(key, slot))

  edit entry = @entries[@position_for(key)]
  if entry.key != key {
    panic("only a block that's in the table is given another slot")
  }

  entry.slot = slot
  @slots = proof_only(@slots.with_entry(key, slot))
}

pub fn Table.remove(edit self, key: Address) -> Slot? {
  claim result == (old @slots).get(key) and @size == old @size - Int(result is not none)
  claim every other: Int {
    @slots.get(other) == if other == key { none } else { (old @slots).get(other) }
  }

  at = @position_for(key)
  removed = @entries[at]
  if removed.key != key { return none }

  @slots = proof_only(@slots.without(key))
  @entries[at] = vacant
  close_gap(edit @entries, at, @slots)
  @size -= 1
  removed.slot
}

// Visits the keys in no particular order.
pub inline fn Table.each(self, visit: fn(Address, Slot)) {
  for entry in @entries {
    if entry.key != vacant.key { visit(entry.key, entry.slot) }
  }
}

// Returns the keys that pass a test, in no particular order.
pub inline fn Table.keys_where(self, test: fn(Address) -> Bool) -> List<Address> {
  claim every key: Address { result.has(key) == (@slots.has(key) and test(key)) }
  claim result.all_distinct(key => key) and result.size <= @size

  var keys = List<Address>()
  for done, entry in @entries {
    invariant every key: Address {
      keys.has(key) == (test(key) and any i in 0..done { @entries[i].key == key })
    }

    if entry.key != vacant.key and test(entry.key) { keys.push(entry.key) }
  }

  proof pigeonhole(keys, key => Int(key), @slots.keys())
  keys
}

// Returns the position of the key, or else of the vacant entry where it would go.
pub inline fn Table.position_for(self, key: Address) -> Int { search(@entries, key) }

fn Table.grow(edit self) {
  claim @entries.size == 2 * old @entries.size
  claim @size == old @size and identical(@slots, old @slots)

  var entries = List.filled(2 * @entries.size, vacant)
  for done, entry in @entries {
    // The new list has the entries that are done, and no others.
    invariant every j in 0..done {
      @entries[j].key == vacant.key or any i in 0..entries.size { @entries[j] == entries[i] }
    }

    invariant every i in 0..entries.size {
      entries[i].key == vacant.key or any j in 0..done { @entries[j] == entries[i] }
    }

    if entry.key != vacant.key { entries[search(entries, entry.key)] = entry }
  }

  @entries = entries
}

inline fn search(entries: [Entry], key: Address) -> Int {
  proved require is_power_of_two(entries.size)
  claim 0 <= result < entries.size
  claim entries[result].key == key or entries[result].key == vacant.key
  claim every i in 0..entries.size {
    if is_between(hash_below(key, entries.size), i, result) { entries[i].key != vacant.key }
  }

  claim if is_searchable(entries) {
    every i in 0..entries.size { i == result or entries[i].key != key }
  }

  var at = hash_below(key, entries.size)
  while entries[at].key != key and entries[at].key != vacant.key {
    invariant every i in 0..entries.size {
      if is_between(hash_below(key, entries.size), i, at) {
        entries[i].key != key and entries[i].key != vacant.key
      }
    }

    at = wrap(at + 1, entries.size)
  }

  at
}

// Shifts later entries back into the gap that one has left. Tombstones would be simpler, but blocks
// come and go for the whole of a dive, and searches would get slower as they did.
inline fn close_gap(edit entries: [Entry], first: Size, slots: ProofOnly<SpecMap<Int, Slot>>) {
  proved require is_power_of_two(entries.size), first < entries.size
  proved require entries[first].key == vacant.key, has_no_key_twice(entries), holds(entries, slots)
  proved require is_cut_only_at(entries, first, after(first, entries.size))
  claim is_searchable(entries) and holds(entries, slots)

  size = entries.size
  var gap = first, at = wrap(first + 1, size)
  while entries[at].key != vacant.key {
    invariant 0 <= gap < size and 0 <= at < size and entries[gap].key == vacant.key
    invariant is_cut_only_at(entries, gap, at)

    // An entry can move only if the gap is on the way from its home to where it is.
    if wrap(at - hash_below(entries[at].key, size), size) >= wrap(at - gap, size) {
      (entries[gap], entries[at]) = (entries[at], vacant)
      gap = at
    }

    at = wrap(at + 1, size)
  }
}

inline fn wrap(at: Int, size: Size) -> Int {
  proved require is_power_of_two(size), -size <= at <= size
  claim result == if at < 0 { at + size } else if at == size { 0 } else { at } by bits

  at & (size - 1)
}

// The keys of a wall or a floor are evenly spaced, and one multiplication would leave some of those
// shapes in long runs. So the bits are mixed twice.
//
// The limit is mixed in too. Otherwise tables of every size would have their keys in the same
// order, and a small one that was given a large one's keys would get them all at one end.
pub inline fn hash_below(key: Int, limit: Size) -> Int {
  claim if limit > 0 { 0 <= result < limit }

  golden: u64 = 0x9e37_79b9_7f4a_7c15
  salted = u64.wrap(key) ^ (u64(limit) *% golden)
  mixed = (salted *% golden) ^ salted.mul_high(golden)
  Int((mixed *% golden).mul_high(u64(limit)))
}

spec fn is_power_of_two(size: Int) -> Bool { 0 < size <= 1 << 62 and size & (size - 1) == 0 }

spec fn after(at: Int, size: Int) -> Int {
  if at + 1 == size { 0 } else { at + 1 }
}

// Whether a search from `from` passes `at` before it comes to `to`.
spec fn is_between(from: Int, at: Int, to: Int) -> Bool {
  if from <= to { from <= at < to } else { at >= from or at < to }
}

spec fn has_no_key_twice(entries: [Entry]) -> Bool {
  every i in 0..entries.size {
    every j in 0..entries.size {
      i == j or entries[i].key == vacant.key or entries[i].key != entries[j].key
    }
  }
}

// A search for any key gets to it, without meeting a vacant entry on the way.
spec fn is_searchable(entries: [Entry]) -> Bool {
  has_no_key_twice(entries) and every i in 0..entries.size {
    every j in 0..entries.size {
      if entries[i].key != vacant.key and entries[j].key == vacant.key {
        not is_between(hash_below(entries[i].key, entries.size), j, i)
      }
    }
  }
}

// The same, except that the gap may be in the way of the entries from `next` on.
spec fn is_cut_only_at(entries: [Entry], gap: Int, next: Int) -> Bool {
  every i in 0..entries.size {
    every j in 0..entries.size {
      if entries[i].key != vacant.key
          and entries[j].key == vacant.key
          and is_between(hash_below(entries[i].key, entries.size), j, i) {
        j == gap and not is_between(after(gap, entries.size), i, next)
      }
    }
  }
}

// The entries have the map's keys and slots, and no others.
spec fn holds(entries: [Entry], slots: SpecMap<Int, Slot>) -> Bool {
  (every i in 0..entries.size {
    entries[i].key == vacant.key or slots.get(entries[i].key) == entries[i].slot
  })
    and every key: Int {
      if slots.has(key) {
        key >= 0 and any i in 0..entries.size { entries[i].key == key }
      }
    }
}
