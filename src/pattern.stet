// What was typed, in the forms that a Band is compared with.
import ./band { Band, BandTypos, Counts, all_counts }
import ./buckets { Lanes, Marks, lane_count, marked_letters }
import ./keys { Letter, PackedKey, end_of_key, mark_of }
import ./nodes { LetterSet, letter_set }

// Item `depth + j` of each list is for the letter that's typed after count j of a band at `depth`.
// - `unions` has the set for each choice among that letter and the two after it.
// - `mark_counts` says where the low bits of a mark were typed, from that letter on.
pub type Pattern {
  letters: List<Letter>,
  marks: List<u8>,
  unions: List<[LetterSet; 8]>,
  mark_counts: List<[Counts; 32]>,
  pub readonly size: Size,
}

// This stands before and after what was typed, and isn't in any key.
const padding: Letter = end_of_key + 1

pub simd fn Pattern.new(typed: [Char]) -> Pattern {
  size = typed.size
  var letters = List.filled(size + 16, padding), marks = List.filled(size + 16, mark_of(padding))
  for at, letter in typed {
    letters[at + 2] = u32(Int(letter))
    marks[at + 2] = mark_of(letters[at + 2])
  }

  unions = List.filled_by(size + 6, at => {
    (a, b, c) = (letter_set(marks[at]), letter_set(marks[at + 1]), letter_set(marks[at + 2]))
    [0, a, b, a | b, c, a | c, b | c, a | b | c]
  })

  // Past the end of what was typed, any mark is right, so that a lane that has matched stays alive.
  var mark_counts = List.filled_by(size + 2 + marked_letters, depth => {
    [u8.wrap(Int(all_counts) << (size + 2 - depth).clamp(0, 8)); 32]
  })

  for at in 2..size + 2 {
    for j in 0..=min(at, 4) { mark_counts[at - j][marks[at] & 31] |= u8(1) << j }
  }

  Pattern { letters, marks, unions, mark_counts, size }
}

// Returns the marks of what was typed, apart from the first `count` letters.
pub fn Pattern.marks_after(self, count: Int) -> [u8] { @marks[min(count, @size) + 2..@size + 2] }

// Returns the letters that were typed next, after any of these counts at a depth.
pub inline fn Pattern.letters_after(self, counts: Counts, depth: Int) -> LetterSet {
  @unions[depth][counts & 7] | @unions[depth + 3][(counts >> 3) & 3]
}

// Returns the counts at a depth after which `letter` was typed next.
pub inline fn Pattern.same(self, depth: Int, letter: Letter) -> Counts {
  letters = @letters[depth..depth + 8]
  var same: u32 = 0
  for j in 0..8 {
    same |= if letters[j] == letter { u32(1) << j } else { 0 }
  }

  u8.wrap(same) & all_counts
}

// Whether a band at this depth has used all that was typed.
pub inline fn Pattern.is_match(self, band: Band, depth: Int) -> Bool {
  (u32(band.counts(0)) >> min(@size + 2 - depth, 8)) & 1 == 1
}

// Whether a key starts with a match, given the band after `start` of its letters.
pub inline fn Pattern.matches_from(self, key: PackedKey, start: Int, start_band: Band) -> Bool {
  var band = start_band, depth = start
  while not @is_match(band, depth) {
    if not band.is_alive() or depth >= key.size() { return false }
    band = band.after(@same(depth, key.at(depth)))
    depth += 1
  }

  true
}

// Returns the size of the longest prefix of `key` that's a match, or none if no prefix is.
pub simd fn Pattern.longest_match(self, key: PackedKey, typos: BandTypos) -> Size? {
  var depth = 0
  while key.at(depth) == @letters[depth + 2] { depth += 1 }

  var band = Band.start(typos), longest: Size? = none
  loop {
    if @is_match(band, depth) { longest = depth }
    if depth >= min(key.size(), @size + typos) { return longest }
    band = band.after(@same(depth, key.at(depth)))
    depth += 1
  }
}

// Moves a band through a bucket's marks, in all lanes at once, and returns those where it lives.
// The steps are those of `Band.after`, a byte at a time. The band has at most `spare` typos to
// spare, and a caller that passes a constant gets code without the higher bytes.
pub inline fn Pattern.lanes_that_may_match(
  self,
  rows: Marks,
  band: Band,
  depth: Int,
  spare: BandTypos,
) -> Lanes {
  var zero = [band.counts(0); lane_count], swap_zero = [band.swap_counts(0); lane_count]
  var one = [band.counts(1); lane_count], swap_one = [band.swap_counts(1); lane_count]
  var two = [band.counts(2); lane_count], lanes: Lanes = 0
  tables = @mark_counts[depth..depth + marked_letters]
  for row in 0..marked_letters {
    table_row = tables[row]
    for lane in 0..lane_count {
      same = table_row[rows[row][lane] & 31]
      two_before = if spare >= 2 { two[lane] } else { 0 }
      one_before = if spare >= 1 { one[lane] } else { 0 }
      swapped = if spare >= 2 { swap_one[lane] & (same <<% 1) } else { 0 }
      two[lane] = two_before & same
      one[lane] = (one_before & same) | swapped | with_a_typo(two_before, two[lane])
      zero[lane] =
        (zero[lane] & same) | (swap_zero[lane] & (same <<% 1)) | with_a_typo(one_before, one[lane])
      swap_one[lane] = two_before & (same >> 1)
      swap_zero[lane] = one_before & (same >> 1)
    }

    // With no typo to spare, the first four rows nearly always settle it.
    if row == marked_letters - 1 or (spare == 0 and row == 3) {
      lanes = 0
      for lane in 0..lane_count {
        lanes |= if zero[lane] != 0 { u32(1) << lane } else { 0 }
      }

      if lanes == 0 { break }
    }
  }

  lanes
}

// The counts that a wrong, a missing or an extra letter leads to.
inline fn with_a_typo(before: Counts, after: Counts) -> Counts {
  before | (before >> 1) | (after <<% 1)
}
