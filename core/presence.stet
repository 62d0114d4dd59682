// A filter of fixed size that rules out most blocks that were never made, so that a ray crosses
// open water without searching the hash tables.
//
// Each region of 4 x 4 x 4 blocks hashes to one word, which has a bit for each of its blocks. So a
// ray reads the same word several times in a row. Regions can share a word, and a map that's far
// larger than the filter only makes it rule out less.
import ./grid { Address, x_stride, y_stride, z_stride }
import ./table { hash_below }

const bits_within_region = 31 * (x_stride + y_stride + z_stride)

pub type Presence { words: List<u64> } where words.size > 0

pub fn Presence.new(words: Size) -> Presence { Presence { words: List.filled(words, u64(0)) } }

pub fn Presence.add(edit self, key: Address) {
  claim @may_have(key)
  claim every other: Address {
    if (old self).may_have(other) { @may_have(other) }
  }

  @words[@word_for(key)] |= bit_for(key)
}

pub inline fn Presence.may_have(self, key: Address) -> Bool {
  (@words[@word_for(key)] & bit_for(key)) != 0
}

inline fn Presence.word_for(self, key: Address) -> Int {
  hash_below(key & ~bits_within_region, @words.size)
}

inline fn bit_for(key: Address) -> u64 {
  x = (key / (8 * x_stride)) & 3
  y = (key / (8 * y_stride)) & 3
  z = (key / (8 * z_stride)) & 3
  u64(1) << (x + 4 * y + 16 * z)
}
