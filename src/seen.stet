// A Bloom filter of the keys that were ever stored. It tells most new names from stored ones with
// one read of memory, where the tree would take several, each waiting for the last.
import ./keys { PackedKey }

pub type Seen { words: List<u64> }

const keys_per_word = 8

// Returns a filter that's seldom wrong until it has so many keys.
pub fn Seen.new(key_count: Size) -> Seen {
  Seen { words: List.filled(1 + key_count / keys_per_word, 0) }
}

pub inline fn Seen.add(edit self, key: PackedKey) {
  claim @has(key)
  claim every other: PackedKey {
    if (old self).has(other) { @has(other) }
  }

  (at, bits) = bits_for(key, @words.size)
  @words[at] = with_bits(@words[at], bits)
}

// This is true of every key that was added, and of a few others.
pub inline fn Seen.may_have(self, key: PackedKey) -> Bool {
  claim result == @has(key)

  (at, bits) = bits_for(key, @words.size)
  has_bits(@words[at], bits)
}

// Returns a key's word, and its four bits in that.
inline fn bits_for(key: PackedKey, word_count: Size) -> (Int, u64) {
  hash = key.hash()
  var bits: u64 = 0
  for part in 0..4 { bits |= u64(1) << Int((hash >> (6 * part)) & 63) }
  (Int(hash.mul_high(u64(word_count))), bits)
}

inline fn has_bits(word: u64, bits: u64) -> Bool { word & bits == bits }

inline fn with_bits(word: u64, bits: u64) -> u64 {
  claim has_bits(result, bits)
  claim every others: u64 {
    if has_bits(word, others) { has_bits(result, others) }
  }

  word | bits
}

pub spec fn Seen.has(self, key: PackedKey) -> Bool {
  opaque

  (at, bits) = bits_for(key, @words.size)
  0 <= at < @words.size and has_bits(@words[at], bits)
}
