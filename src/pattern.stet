// What was typed, in the forms that a Band is compared with.
import ./band { Band, BandTypos, Counts, all_counts }
import ./buckets { Marks, marked_letters }
import ./keys { Letter, PackedKey, end_of_key, mark_of }
import ./lanes { Lanes, lane_count, lanes_where }
import ./nodes { LetterSet, letter_set }

// What a band is compared with at one depth.
// - `letters[j]` is the letter that was typed after count j, and the last three are only filling.
// - `low_sets` and `high_sets` have those letters, for each choice of the three low counts and of
//   the two high ones.
// - `by_mark` has the counts after which a mark with these low bits was typed. Past the end, any
//   mark is right, so that a lane that has matched stays alive.
// - `whole` is the count of all that was typed, if a band at this depth has it.
pub type Window {
  pub readonly letters: [Letter; 8],
  low_sets: [LetterSet; 8],
  high_sets: [LetterSet; 4],
  by_mark: [Counts; 32],
  pub readonly whole: u32,
}

// `marks` has two of padding before what was typed. There's a window for each depth that a band or
// a scan can reach.
pub type Pattern { marks: List<u8>, pub readonly windows: List<Window>, pub readonly size: Size }

// This stands before and after what was typed, and isn't in any key.
const padding: Letter = end_of_key + 1

pub simd fn Pattern.new(typed: [Char]) -> Pattern {
  size = typed.size
  var letters = List.filled(size + 16, padding), marks = List.filled(size + 16, mark_of(padding))
  for at, letter in typed {
    letters[at + 2] = u32(Int(letter))
    marks[at + 2] = mark_of(letters[at + 2])
  }

  var windows = List.filled_by(size + 2 + marked_letters, depth => {
    next = letters[depth..depth + 8]
    sets = marks[depth..depth + 5]
    (a, b, c) = (letter_set(sets[0]), letter_set(sets[1]), letter_set(sets[2]))
    (d, e) = (letter_set(sets[3]), letter_set(sets[4]))
    end = (size + 2 - depth).clamp(0, 8)
    Window {
      letters: [next[0], next[1], next[2], next[3], next[4], next[5], next[6], next[7]],
      low_sets: [0, a, b, a | b, c, a | c, b | c, a | b | c],
      high_sets: [0, d, e, d | e],
      by_mark: [u8.wrap(Int(all_counts) << end); 32],
      whole: (u32(1) << end) & all_counts,
    }
  })

  for at in 2..size + 2 {
    for j in 0..=min(at, 4) { windows[at - j].by_mark[marks[at] & 31] |= u8(1) << j }
  }

  Pattern { marks, windows, size }
}

// Returns the marks of what was typed, apart from the first `count` letters.
pub fn Pattern.marks_after(self, count: Int) -> [u8] { @marks[min(count, @size) + 2..@size + 2] }

// Returns the marks that were typed after each of the counts at a depth.
pub inline fn Pattern.marks_around(self, depth: Int) -> [u8] { @marks[depth..depth + 5] }

// Returns the letters that were typed next, after any of these counts.
pub inline fn Window.letters_after(self, counts: u32) -> LetterSet {
  @low_sets[counts & 7] | @high_sets[(counts >> 3) & 3]
}

// Returns a set with at least the letters that would keep a band alive.
pub inline fn Window.wanted_letters(self, band: Band) -> LetterSet {
  @letters_after(band.next_counts()) | if band.can_spare(1) { u64.max_value() } else { 0 }
}

// Returns the counts after which `letter` was typed next.
pub inline fn Window.same(self, letter: Letter) -> u32 {
  var same: u32 = 0
  for j in 0..8 {
    same |= if @letters[j] == letter { u32(1) << j } else { 0 }
  }

  same & all_counts
}

// Whether a band has used all that was typed.
pub inline fn Window.is_match(self, band: Band) -> Bool { band.reach & @whole != 0 }

// Whether a key starts with a match, given the band after `start` of its letters.
pub inline fn Pattern.matches_from(self, key: PackedKey, start: Int, start_band: Band) -> Bool {
  var band = start_band, depth = start
  while not @windows[depth].is_match(band) {
    if not band.is_alive() or depth >= key.size() { return false }
    band = band.after(@windows[depth].same(key.at(depth)))
    depth += 1
  }

  true
}

// Returns the size of the longest prefix of `key` that's a match, or none if no prefix is.
pub simd fn Pattern.longest_match(self, key: PackedKey, typos: BandTypos) -> Size? {
  var depth = 0
  while key.at(depth) == @windows[depth].letters[2] { depth += 1 }

  var band = Band.start(typos), longest: Size? = none
  loop {
    if @windows[depth].is_match(band) { longest = depth }
    if depth >= min(key.size(), @size + typos) { return longest }
    band = band.after(@windows[depth].same(key.at(depth)))
    depth += 1
  }
}

// Moves a band through a bucket's marks, in all lanes at once, and returns those where it lives.
// The steps are those of `Band.after`, a byte at a time. The band has at most `spare` typos to
// spare, and a caller that passes a constant gets code without the higher bytes.
pub inline fn Pattern.lanes_that_may_match(
  self,
  rows: Marks,
  band: Band,
  depth: Int,
  spare: BandTypos,
) -> Lanes {
  var zero = [band.counts(0); lane_count], swap_zero = [band.swap_counts(0); lane_count]
  var one = [band.counts(1); lane_count], swap_one = [band.swap_counts(1); lane_count]
  var two = [band.counts(2); lane_count], lanes: Lanes = 0
  windows = @windows[depth..depth + marked_letters]
  for row in 0..marked_letters {
    by_mark = windows[row].by_mark
    for lane in 0..lane_count {
      same = by_mark[rows[row][lane] & 31]
      two_before = if spare >= 2 { two[lane] } else { 0 }
      one_before = if spare >= 1 { one[lane] } else { 0 }
      swapped = if spare >= 2 { swap_one[lane] & (same <<% 1) } else { 0 }
      two[lane] = two_before & same
      one[lane] = (one_before & same) | swapped | with_a_typo(two_before, two[lane])
      zero[lane] =
        (zero[lane] & same) | (swap_zero[lane] & (same <<% 1)) | with_a_typo(one_before, one[lane])
      swap_one[lane] = two_before & (same >> 1)
      swap_zero[lane] = one_before & (same >> 1)
    }

    // With no typo to spare, the first four rows nearly always settle it.
    if row == marked_letters - 1 or (spare == 0 and row == 3) {
      lanes = lanes_where(lane => zero[lane] != 0)
      if lanes == 0 { break }
    }
  }

  lanes
}

// The counts that a wrong, a missing or an extra letter leads to.
inline fn with_a_typo(before: Counts, after: Counts) -> Counts {
  before | (before >> 1) | (after <<% 1)
}
