// Follows up to two typos along a key, with a few operations on bits for each letter.
//
// After `depth` letters of a key, a match has used within two of that many typed letters. A set of
// those five counts is a byte, whose bit j stands for `depth + j - 2`.
import ./keys { Letter, PackedKey, end_of_key }

// A search that forgives more typos than this uses a Matcher instead.
pub const max_band_typos = 2

pub type BandTypos = Size where it <= max_band_typos

// `two`, `one` and `zero` are the counts that can be reached with at least so many typos to spare.
// The others are those where the last letter may be the first of a swapped pair, which leaves that
// many to spare.
pub data Band { two: u8, one: u8, zero: u8, swap_one: u8 = 0, swap_zero: u8 = 0 }

// The band before any letter, or after letters that were all typed correctly.
pub table Band.start(typos: BandTypos) -> Band {
  0 => Band { two: 0b00000, one: 0b00000, zero: 0b00100 }
  1 => Band { two: 0b00000, one: 0b00100, zero: 0b01100 }
  2 => Band { two: 0b00100, one: 0b01100, zero: 0b11100 }
}

// Moves on by one letter of the key. `same` is the counts after which that letter was typed next.
pub inline fn Band.after(self, same: u8) -> Band {
  two = @two & same
  one = (@one & same) | (@swap_one & (same <<% 1)) | with_a_typo(@two, two)
  zero = (@zero & same) | (@swap_zero & (same <<% 1)) | with_a_typo(@one, one)
  Band { two, one, zero, swap_one: @two & (same >> 1), swap_zero: @one & (same >> 1) }
}

// The counts that a wrong, a missing or an extra letter leads to.
inline fn with_a_typo(before: u8, after: u8) -> u8 { before | (before >> 1) | (after <<% 1) }

pub fn Band.is_alive(self) -> Bool { @zero != 0 }

// What was typed, with padding on each side so that any band's letters can be read at once.
pub type Pattern { padded: List<Letter>, pub readonly size: Size }

const padding: Letter = end_of_key + 1

pub fn Pattern.new(typed: [Char]) -> Pattern {
  var padded = List.filled(typed.size + 12, padding)
  for at, letter in typed { padded[at + 2] = u32(Int(letter)) }
  Pattern { padded, size: typed.size }
}

// Returns the letters that come next for each of the five counts at a depth.
pub inline fn Pattern.window(self, depth: Int) -> [Letter] { @padded[depth..depth + 5] }

// Returns the counts at a depth after which `letter` was typed next.
pub inline fn Pattern.same(self, depth: Int, letter: Letter) -> u8 {
  letters = @padded[depth..depth + 8]
  var same: u32 = 0
  for j in 0..8 {
    same |= if letters[j] == letter { u32(1) << j } else { 0 }
  }

  u8(same & 0b11111)
}

// Whether a band at this depth has used all that was typed.
pub inline fn Pattern.is_match(self, band: Band, depth: Int) -> Bool {
  j = @size - depth + 2
  0 <= j <= 4 and (band.zero >> j) & 1 == 1
}

// Whether a key starts with a match, given the band after `start` of its letters.
pub inline fn Pattern.matches_from(self, key: PackedKey, start: Int, start_band: Band) -> Bool {
  var band = start_band, depth = start
  while not @is_match(band, depth) {
    if not band.is_alive() or depth >= key.size() { return false }
    band = band.after(@same(depth, key.at(depth)))
    depth += 1
  }

  true
}

// Returns the size of the longest prefix of `key` that's a match, or none if no prefix is.
pub simd fn Pattern.longest_match(self, key: PackedKey, typos: BandTypos) -> Size? {
  var depth = 0
  while key.at(depth) == @padded[depth + 2] { depth += 1 }

  var band = Band.start(typos), longest: Size? = none
  loop {
    if @is_match(band, depth) { longest = depth }
    if depth >= min(key.size(), @size + typos) { return longest }
    band = band.after(@same(depth, key.at(depth)))
    depth += 1
  }
}
