// Follows up to two typos along a key, with a few operations on bits for each letter.
//
// After `depth` letters of a key, a match has used within two of that many typed letters. A set of
// those five counts is a byte, whose bit j stands for `depth + j - 2`.
import ./buckets { Lanes, Marks, lane_count, marked_letters }
import ./keys { Letter, PackedKey, end_of_key, mark_of }
import ./nodes { LetterSet, letter_set }

// A search that forgives more typos than this uses a Matcher instead.
pub const max_band_typos = 2

pub type BandTypos = Size where it <= max_band_typos

// `two`, `one` and `zero` are the counts that can be reached with at least so many typos to spare.
// The others are those where the last letter may be the first of a swapped pair, which leaves that
// many to spare.
pub data Band { two: u8, one: u8, zero: u8, swap_one: u8 = 0, swap_zero: u8 = 0 }

// The band before any letter, or after letters that were all typed correctly.
pub table Band.start(typos: BandTypos) -> Band {
  0 => Band { two: 0b00000, one: 0b00000, zero: 0b00100 }
  1 => Band { two: 0b00000, one: 0b00100, zero: 0b01100 }
  2 => Band { two: 0b00100, one: 0b01100, zero: 0b11100 }
}

// Moves on by one letter of the key. `same` is the counts after which that letter was typed next.
pub inline fn Band.after(self, same: u8) -> Band {
  two = @two & same
  one = (@one & same) | (@swap_one & (same <<% 1)) | with_a_typo(@two, two)
  zero = (@zero & same) | (@swap_zero & (same <<% 1)) | with_a_typo(@one, one)
  Band { two, one, zero, swap_one: @two & (same >> 1), swap_zero: @one & (same >> 1) }
}

// The counts that a wrong, a missing or an extra letter leads to.
inline fn with_a_typo(before: u8, after: u8) -> u8 { before | (before >> 1) | (after <<% 1) }

pub fn Band.is_alive(self) -> Bool { @zero != 0 }

// What was typed, with padding on each side so that any band's letters can be read at once.
// `marks` and `sets` have the same letters in other forms.
pub type Pattern {
  padded: List<Letter>,
  marks: List<u8>,
  sets: List<LetterSet>,
  pub readonly size: Size,
}

const padding: Letter = end_of_key + 1

pub fn Pattern.new(typed: [Char]) -> Pattern {
  var padded = List.filled(typed.size + 12, padding)
  for at, letter in typed { padded[at + 2] = u32(Int(letter)) }
  marks = padded.map(letter => mark_of(letter))
  Pattern { padded, marks, sets: marks.map(mark => letter_set(mark)), size: typed.size }
}

// Returns the marks of what was typed, apart from the first `count` letters.
pub fn Pattern.marks_after(self, count: Int) -> [u8] { @marks[min(count, @size) + 2..@size + 2] }

// Returns the letters that were typed next, after any of these counts at a depth.
pub inline fn Pattern.letters_after(self, counts: u8, depth: Int) -> LetterSet {
  sets = @sets[depth..depth + 5]
  var letters: LetterSet = 0
  for j in 0..5 { letters |= sets[j] & (0 -% u64((counts >> j) & 1)) }
  letters
}

// Returns a set with at least the letters that would keep a band alive.
pub inline fn Pattern.wanted_letters(self, band: Band, depth: Int) -> LetterSet {
  if band.one != 0 {
    u64.max_value()
  } else {
    @letters_after(band.zero | (band.swap_zero >> 1), depth)
  }
}

// Moves a band through a bucket's marks, in all lanes at once, and returns those where it lives.
// Past the end of what was typed, any mark is right, so that a match stays alive.
pub inline fn Pattern.lanes_that_may_match(self, rows: Marks, band: Band, depth: Int) -> Lanes {
  var two = [band.two; lane_count], one = [band.one; lane_count], zero = [band.zero; lane_count]
  var swap_one = [band.swap_one; lane_count], swap_zero = [band.swap_zero; lane_count]
  var lanes: Lanes = 0
  for row in 0..min(marked_letters, @size + 2 - depth) {
    typed = @marks[depth + row..depth + row + 5]
    past_the_end = u8.wrap(0b11111 << min(@size + 2 - depth - row, 8))
    lanes = 0
    for lane in 0..lane_count {
      mark = rows[row][lane]
      same = past_the_end
        | (if mark == typed[0] { u8(1) } else { 0 })
        | (if mark == typed[1] { u8(2) } else { 0 })
        | (if mark == typed[2] { u8(4) } else { 0 })
        | (if mark == typed[3] { u8(8) } else { 0 })
        | (if mark == typed[4] { u8(16) } else { 0 })
      next = Band {
        two: two[lane],
        one: one[lane],
        zero: zero[lane],
        swap_one: swap_one[lane],
        swap_zero: swap_zero[lane],
      }.after(same)

      (two[lane], one[lane], zero[lane]) = (next.two, next.one, next.zero)
      (swap_one[lane], swap_zero[lane]) = (next.swap_one, next.swap_zero)
    }

    for lane in 0..lane_count {
      lanes |= if zero[lane] != 0 { u32(1) << lane } else { 0 }
    }

    if lanes == 0 { break }
  }

  lanes
}

// Returns the counts at a depth after which `letter` was typed next.
pub inline fn Pattern.same(self, depth: Int, letter: Letter) -> u8 {
  letters = @padded[depth..depth + 8]
  var same: u32 = 0
  for j in 0..8 {
    same |= if letters[j] == letter { u32(1) << j } else { 0 }
  }

  u8(same & 0b11111)
}

// Whether a band at this depth has used all that was typed.
pub inline fn Pattern.is_match(self, band: Band, depth: Int) -> Bool {
  j = @size - depth + 2
  0 <= j <= 4 and (band.zero >> j) & 1 == 1
}

// Whether a key starts with a match, given the band after `start` of its letters.
pub inline fn Pattern.matches_from(self, key: PackedKey, start: Int, start_band: Band) -> Bool {
  var band = start_band, depth = start
  while not @is_match(band, depth) {
    if not band.is_alive() or depth >= key.size() { return false }
    band = band.after(@same(depth, key.at(depth)))
    depth += 1
  }

  true
}

// Returns the size of the longest prefix of `key` that's a match, or none if no prefix is.
pub simd fn Pattern.longest_match(self, key: PackedKey, typos: BandTypos) -> Size? {
  var depth = 0
  while key.at(depth) == @padded[depth + 2] { depth += 1 }

  var band = Band.start(typos), longest: Size? = none
  loop {
    if @is_match(band, depth) { longest = depth }
    if depth >= min(key.size(), @size + typos) { return longest }
    band = band.after(@same(depth, key.at(depth)))
    depth += 1
  }
}
