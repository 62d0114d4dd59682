// A list whose items keep their slots. The slot of one that's removed goes to the next that's
// added.
import ./table { Slot }

pub type Shelf<T: Plain> { pub readonly items: List<T>, free_slots: List<Slot> }
  claim every i, slot in @free_slots {
    slot < @items.size and every j in 0..i { @free_slots[j] != slot }
  }

pub spec fn Shelf.is_used(self, slot: Slot) -> Bool {
  slot < @items.size and not @free_slots.has(slot)
}

// Whether the slots that were in use still are, with the same items, apart from one.
pub spec fn Shelf.keeps_others(self, before: Shelf<T>, except: Slot) -> Bool {
  every slot: Slot {
    if slot != except and before.is_used(slot) {
      @is_used(slot) and identical(@items[slot], before.items[slot])
    }
  }
}

pub fn Shelf.new() -> Shelf<T> { Shelf { items: [], free_slots: [] } }

pub inline fn Shelf.at(self, slot: Slot) -> edit T { @items[slot] }

pub inline fn Shelf.add(edit self, take item: T) -> Slot {
  claim not (old self).is_used(result) and @is_used(result) and identical(@items[result], item)
  claim @keeps_others(old self, result)

  if @free_slots.pop() is some(reused) {
    @items[reused] = item
    return reused
  }

  @items.push(item)
  Slot(@items.size - 1)
}

pub inline fn Shelf.remove(edit self, slot: Slot) {
  proved require @is_used(slot)
  claim identical(@items, old @items) and @keeps_others(old self, slot)

  @free_slots.push(slot)
}

pub inline fn Shelf.prefetch(self, slot: Slot) { @items.prefetch(slot) }
