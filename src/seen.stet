// A Bloom filter of the keys that were ever stored. It tells most new phrases from stored ones with
// one read of memory, where the tree would take several, each waiting for the last.
import ./keys { PackedKey }

pub type Seen { words: List<u64> }

const keys_per_word = 8

// Returns a filter that's seldom wrong until it has so many keys.
pub fn Seen.new(key_count: Size) -> Seen {
  Seen { words: List.filled(1 + key_count / keys_per_word, 0) }
}

pub inline fn Seen.add(edit self, key: PackedKey) {
  (at, bits) = @bits_for(key)
  @words[at] |= bits
}

// This is true of every key that was added, and of a few others.
pub inline fn Seen.may_have(self, key: PackedKey) -> Bool {
  (at, bits) = @bits_for(key)
  @words[at] & bits == bits
}

// Returns a key's word, and its four bits in that.
inline fn Seen.bits_for(self, key: PackedKey) -> (Int, u64) {
  hash = key.hash()
  var bits: u64 = 0
  for part in 0..4 { bits |= u64(1) << Int((hash >> (6 * part)) & 63) }
  (Int(hash.mul_high(u64(@words.size))), bits)
}
