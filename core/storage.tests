import random
import vectors { vec3 }

import ./grid { Cell }

// The nth block to the east.
fn key_at(n: Int) -> Address { Cell { x: 8 * n, y: 0, z: 0 }.address() }

fn in_memory(storage: Storage) -> List<Address> { storage.memory.table.keys_where(_ => true) }

test "a dropped block isn't moved out, and one that's made again is moved only once" {
  var storage = Storage.new(32)
  for n in 1..=3 { _ = storage.open(key_at(n)) }
  storage.drop_from_memory(key_at(2))
  storage.drop_from_memory(key_at(3))
  _ = storage.open(key_at(2))
  storage.move_out_beyond(1.0)
  expect storage.usage().moved_out == 2 and storage.usage().blocks_in_store == 2
  expect storage.find(key_at(3)) is none and storage.ranking.size() == 0
}

test "while blocks are dropped and made again, the farthest leave and the ranking keeps its size" {
  room = each(1, 5, 16, 50)
  var storage = Storage.new(room), rng = random.new(1)
  for _ in 0..2000 {
    if rng.below(20) == 0 {
      storage.move_robot(vec3(F64(rng.below(16 * room)), 0.0, 0.0))
    }

    (key, before, moved) = (key_at(rng.below(2 * room + 1)), in_memory(storage), storage.moved_out)
    if before.has(key) {
      storage.drop_from_memory(key)
      continue
    }

    // Half of these are new blocks that are far off, so that memory fills.
    opened = if rng.below(2) == 0 { key } else { key_at(rng.below(20 * room)) }
    _ = storage.open(opened)
    kept = in_memory(storage)
    gone = (before + [opened]).filter(other => not kept.has(other))
    farthest_kept = kept.map(other => storage.ranking.distance_to(other)).max() else 0
    expect gone.all(other => storage.ranking.distance_to(other) >= farthest_kept)
    expect gone.size == Int(before.size == room and not before.has(opened))
    expect storage.moved_out - moved == gone.count(other => other != opened)
    expect storage.ranking.size() <= room + room / 16
  }
}
