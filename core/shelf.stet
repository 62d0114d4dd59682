// A list whose items keep their slots. The slot of one that's removed goes to the next that's
// added.
import ./table { Slot }

pub type Shelf<T: Plain> { items: List<T>, free_slots: List<Slot> }

pub fn Shelf.new() -> Shelf<T> { Shelf { items: [], free_slots: [] } }

pub inline fn Shelf.at(self, slot: Slot) -> edit T { @items[slot] }

pub inline fn Shelf.add(edit self, take item: T) -> Slot {
  if @free_slots.pop() is some(reused) {
    @items[reused] = item
    return reused
  }

  @items.push(item)
  Slot(@items.size - 1)
}

pub inline fn Shelf.remove(edit self, slot: Slot) { @free_slots.push(slot) }

pub inline fn Shelf.prefetch(self, slot: Slot) { @items.prefetch(slot) }
