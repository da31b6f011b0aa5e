// What was typed, in the forms that a Band is compared with.
part proofs/scans

import ./band { Band, BandTypos, Counts, all_counts, has_count, with_count_if }
import ./buckets { Stamps, stamped_letters }
import ./keys { Letter, PackedKey, end_of_key, ends_once, stamp_of }
import ./lanes { Lanes, has_lane, lane_count, lanes_where }
import ./nodes { LetterSet, either, has_letter, letter_set, set_of_letter }
import ./proofs/table {
  are_counts_before, end_of_row, first_row, is_row, is_typed, next_row, no_typos, row_midway,
  share_prefix,
}
import ./proofs/trail { Trail, in_next_band, stage_of, with_extras }
import ./typos { distance, is_longest_match }

// What a band is compared with at one depth.
// - `letters[j]` is the letter that was typed after count j, and the last three are only filling.
// - `low_sets` and `high_sets` have those letters, for each choice of the three low counts and of
//   the two high ones.
// - `by_stamp` has the counts after which a stamp with these low bits was typed. Past the end, any
//   stamp is right, so that a lane that has matched stays alive.
// - `whole` is the count of all that was typed, if a band at this depth has it.
pub type Window {
  pub readonly letters: [Letter; 8],
  low_sets: [LetterSet; 8],
  high_sets: [LetterSet; 4],
  by_stamp: [Counts; 32],
  pub readonly whole: CountSet,
}

pub type CountSet = u32 where it <= all_counts

// `stamps` has two of padding before what was typed. There's a window for each depth that a band or
// a scan can reach.
pub type Pattern {
  stamps: List<u8>,
  pub readonly windows: List<Window>,
  pub readonly size: Size,
  pub readonly typed: ProofOnly<List<Char>>,
}

// This stands before and after what was typed, and isn't in any key.
const padding: Letter = end_of_key + 1

pub simd fn Pattern.new(typed: [Char]) -> Pattern {
  claim result.is_valid() and result.typed == typed

  size = typed.size
  (letters, stamps) = padded(typed)
  var windows = List.filled_by(size + 2 + stamped_letters, depth => {
    Window.new(letters[depth..depth + 8], stamps[depth..depth + 5], size + 2 - depth)
  })

  prove every depth in 0..windows.size {
    windows[depth].has_letters(typed, depth) and windows[depth].has_stamps(typed, depth, 0)
  }

  for depth in 0..size + 2 {
    windows[depth].add_stamps(stamps[depth..depth + 5], proof_only(typed), depth)
  }

  Pattern { stamps, windows, size, typed: proof_only(typed) }
}

// Returns the letters and stamps of what was typed, with padding around them.
inline fn padded(typed: [Char]) -> (List<Letter>, List<u8>) {
  claim result.0.size == result.1.size == typed.size + 16
  claim every at in 0..result.0.size { result.0[at] == letter_after(typed, at - 2) }
  claim every at in 0..result.1.size { result.1[at] == stamp_of(letter_after(typed, at - 2)) }

  size = typed.size + 16
  var letters = List.filled(size, padding), stamps = List.filled(size, stamp_of(padding))
  for at, letter in typed {
    letters[at + 2] = u32(Int(letter))
    stamps[at + 2] = stamp_of(letters[at + 2])
  }

  (letters, stamps)
}

// Returns a window whose `by_stamp` has only the counts from `end` on, which are past what was
// typed.
inline fn Window.new(next: [Letter], stamps: [u8], end: Int) -> Window {
  require next.size == 8, stamps.size == 5
  claim every j in 0..5 { result.letters[j] == next[j] }
  claim if every j in 0..5 { stamps[j] == stamp_of(next[j]) } { result.has_sets() }
  claim every j in 0..5 { has_count(result.whole, j) == (j == end) }
  claim every j in 0..5 {
    every low in 0..32 { j < end or has_count(result.by_stamp[low], j) }
  }

  (a, b, c) = (letter_set(stamps[0]), letter_set(stamps[1]), letter_set(stamps[2]))
  (d, e) = (letter_set(stamps[3]), letter_set(stamps[4]))
  (whole, past) = counts_from(end.clamp(-1, 8))
  Window {
    letters: [next[0], next[1], next[2], next[3], next[4], next[5], next[6], next[7]],
    low_sets: [0, a, b, a | b, c, a | c, b | c, a | b | c],
    high_sets: [0, d, e, d | e],
    by_stamp: [past; 32],
    whole,
  }
}

// Returns the set of just one count, and the set of those from there on.
inline fn counts_from(first: Int) -> (CountSet, Counts) {
  require -1 <= first <= 8
  claim every j in 0..5 { has_count(result.0, j) == (j == first) }
  claim every j in 0..5 { has_count(result.1, j) == (j >= first) }

  (((u32(1) << (first + 1)) >> 1) & all_counts, u8.wrap(u32(all_counts) << max(first, 0)))
}

inline fn Window.add_stamps(edit self, stamps: [u8], typed: ProofOnly<List<Char>>, depth: Size) {
  require stamps.size == 5
  spec is_sound = (old self).has_stamps(typed, depth, 0)
    and every j in 0..5 { stamps[j] == stamp_of(letter_after(typed, depth + j - 2)) }

  claim if (old self).has_letters(typed, depth) { @has_letters(typed, depth) }
  claim if is_sound { @has_stamps(typed, depth, 5) }

  for j in max(2 - depth, 0)..5 {
    low = low_bits(stamps[j])
    @by_stamp[low] = u8.wrap(with_count_if(@by_stamp[low], j, true))
  }
}

inline fn low_bits(stamp: u8) -> u8 {
  claim result < 32

  stamp & 31
}

// Returns the stamps of what was typed, apart from the first `count` letters.
pub fn Pattern.stamps_after(self, count: Int) -> [u8] {
  claim if @is_valid() and count >= 0 {
    result.size == max(@size - count, 0)
      and every at in 0..result.size { result[at] == stamp_of(letter_after(@typed, count + at)) }
  }

  @stamps[min(count, @size) + 2..@size + 2]
}

// Returns the stamps that were typed after each of the counts at a depth.
pub inline fn Pattern.stamps_around(self, depth: Int) -> [u8] {
  claim result.size == 5
  claim if @is_valid() {
    every j in 0..5 { result[j] == stamp_of(letter_after(@typed, depth + j - 2)) }
  }

  @stamps[depth..depth + 5]
}

// Returns the letters that were typed next, after any of these counts.
pub inline fn Window.letters_after(self, counts: u32) -> LetterSet {
  claim if @has_sets() {
    every j in 0..5 {
      if has_count(counts, j) { has_letter(result, @letters[j]) }
    }
  } by {
    sets_have_letters(self, counts)
  }

  @low_sets[counts & 7] | @high_sets[(counts >> 3) & 3]
}

// Returns a set with at least the letters that would keep a band alive.
pub inline fn Window.wanted_letters(self, band: Band) -> LetterSet {
  claim every trail: Trail, depth: Int {
    if trail.is_in(band, depth) and depth < trail.size() and @has_letters(trail.typed, depth) {
      has_letter(result, trail.key.letter(depth))
    }
  } by {
    stage_of(trail, depth)
    stage_of(trail, depth + 1)
  }

  either(@letters_after(band.next_counts()), if band.can_spare(1) { u64.max_value() } else { 0 })
}

// Returns the counts after which `letter` was typed next.
pub inline fn Window.same(self, letter: Letter) -> u32 {
  claim every j in 0..5 { has_count(result, j) == (@letters[j] == letter) }

  var same: u32 = 0
  for j in 0..8 {
    same |= if @letters[j] == letter { u32(1) << j } else { 0 }
  }

  same & all_counts
}

// Whether a band has used all that was typed.
pub inline fn Window.is_match(self, band: Band) -> Bool {
  claim result == any j in 0..5 { band.reaches(0, j) and has_count(@whole, j) }

  band.reach & @whole != 0
}

// Whether a key starts with a match, given the band after `start` of its letters.
pub inline fn Pattern.matches_from(self, key: PackedKey, start: Int, start_band: Band) -> Bool {
  claim every trail: Trail {
    if @is_for(trail) and trail.key == key and trail.is_in(start_band, start) { result }
  }

  var band = start_band, depth = start
  while not @is_match(band, depth) {
    invariant every trail: Trail {
      if @is_for(trail) and trail.key == key and trail.is_in(start_band, start) {
        trail.is_in(band, depth)
      }
    }

    if not band.is_alive() or depth >= key.size() { return false }
    band = @after(band, depth, key.at(depth))
    depth += 1
  }

  true
}

// Moves a band at this depth on by one letter of a key.
pub inline fn Pattern.after(self, band: Band, depth: Int, letter: Letter) -> Band {
  claim every trail: Trail {
    if @is_for(trail)
        and trail.is_in(band, depth)
        and depth < trail.size()
        and letter == trail.key.letter(depth) {
      trail.is_in(result, depth + 1)
    }
  } by {
    in_next_band(trail, band, depth, @same(letter, depth))
  }

  band.after(@same(letter, depth))
}

// Returns the size of the longest prefix of `key` that's a match, or none if no prefix is.
pub simd fn Pattern.longest_match(self, key: PackedKey, typos: BandTypos) -> Size? {
  spec word = key.spelling()
  spec is_sound = @is_valid() and key.is_valid()

  claim if is_sound and result is some(size) { is_longest_match(@typed, word, typos, size) }

  shared = @shared_size(key)
  if typos == 0 {
    if shared < @size { return none }
    proof if is_sound { no_typos(@typed, word) }
    return @size
  }

  var band = Band.start(typos), longest: Size? = none, depth = 0
  if shared > 2 {
    last = @same(key.at(shared - 1), shared - 1)
    proof if is_sound { row_midway(last, @typed, word, typos, shared - 1) }
    (band, depth) = (Band.midway(typos).after(last), shared)
  }

  loop {
    invariant if is_sound {
      0 <= depth <= word.size and is_row(band, @typed, word, typos, depth)
    }

    invariant if is_sound and longest is some(size) {
      (shared <= 2 or shared <= size) and size < depth and distance(@typed, word[..size]) <= typos
    }

    invariant if is_sound {
      every size in 0..depth {
        (shared > 2 and size < shared)
          or distance(@typed, word[..size]) > typos
          or (longest is some(found) and size <= found)
      }
    }

    proof if is_sound { end_of_row(band, @typed, word, typos, depth) }
    if @is_match(band, depth) { longest = depth }
    if depth >= min(key.size(), @size + typos) { return longest }
    same = @same(key.at(depth), depth)
    proof if is_sound { next_row(band, same, @typed, word, typos, depth) }
    band = band.after(same)
    depth += 1
  }
}

// Returns how many letters a key starts with that were typed correctly.
inline fn Pattern.shared_size(self, key: PackedKey) -> Size {
  spec is_sound = @is_valid() and key.is_valid()

  claim if is_sound { share_prefix(@typed, key.spelling(), result) }

  var size: Size = 0
  while key.at(size) == @windows[size].letters[2] { size += 1 }

  size
}

// Whether a band at this depth has used all that was typed.
pub inline fn Pattern.is_match(self, band: Band, depth: Int) -> Bool {
  claim if @is_valid() { result == band.reaches(0, @size + 2 - depth) }

  @windows[depth].is_match(band)
}

// Returns the counts at this depth after which `letter` was typed next.
pub inline fn Pattern.same(self, letter: Letter, depth: Int) -> u32 {
  claim if @is_valid() and letter <= end_of_key { are_counts_before(result, @typed, depth, letter) }

  @windows[depth].same(letter)
}

// Moves a band through a bucket's stamps, in all lanes at once, and returns those where it lives.
// The steps are those of `Band.after`, a byte at a time. The band has at most `spare` typos to
// spare, and a caller that passes a constant gets code without the higher bytes.
pub inline fn Pattern.lanes_that_may_match(
  self,
  rows: Stamps,
  band: Band,
  depth: Int,
  spare: BandTypos,
) -> Lanes {
  spec is_sound = @is_valid() and band.is_narrow() and spares_at_most(band, spare)

  claim depth + stamped_letters <= @windows.size
  claim every lane in 0..lane_count {
    if is_sound
        and @lives(rows, band, depth, lane, 4)
        and @lives(rows, band, depth, lane, stamped_letters) {
      has_lane(result, lane)
    }
  }

  var bands = LaneBands.new(band), lanes: Lanes = 0
  windows = @windows[depth..depth + stamped_letters]
  for row in 0..stamped_letters {
    invariant every lane in 0..lane_count {
      if is_sound {
        bands.at(lane).is_for(@band_in(rows, band, depth, lane, row), spare)
      }
    }

    invariant every lane in 0..lane_count {
      if is_sound and row == stamped_letters and @lives(rows, band, depth, lane, row) {
        has_lane(lanes, lane)
      }
    }

    bands.advance(windows[row].by_stamp, rows[row], spare)

    // With no typo to spare, the first four rows nearly always settle it.
    if row == stamped_letters - 1 or (spare == 0 and row == 3) {
      lanes = lanes_where(lane => bands.zero[lane] != 0)
      if lanes == 0 { break }
    }
  }

  lanes
}

// The bytes of a band's `reach` and `swaps`.
data BandBytes { zero: Counts, one: Counts, two: Counts, swap_zero: Counts, swap_one: Counts }

inline fn BandBytes.new(band: Band) -> BandBytes {
  BandBytes {
    zero: band.counts(0),
    one: band.counts(1),
    two: band.counts(2),
    swap_zero: band.swap_counts(0),
    swap_one: band.swap_counts(1),
  }
}

inline fn BandBytes.after(self, same: Counts, spare: BandTypos) -> BandBytes {
  two_before = if spare >= 2 { @two } else { 0 }
  one_before = if spare >= 1 { @one } else { 0 }
  swapped = if spare >= 2 { @swap_one & (same <<% 1) } else { 0 }
  two = two_before & same
  one = (one_before & same) | swapped | with_a_typo(two_before, two)
  zero = (@zero & same) | (@swap_zero & (same <<% 1)) | with_a_typo(one_before, one)
  BandBytes {
    zero,
    one,
    two,
    swap_zero: one_before & (same >> 1),
    swap_one: two_before & (same >> 1),
  }
}

// The same, with a band in each lane.
type CountRow = [Counts; lane_count]

data LaneBands {
  zero: CountRow,
  one: CountRow,
  two: CountRow,
  swap_zero: CountRow,
  swap_one: CountRow,
}

inline fn LaneBands.new(band: Band) -> LaneBands {
  claim every lane in 0..lane_count { result.at(lane) == BandBytes.new(band) }

  BandBytes { zero, one, two, swap_zero, swap_one } = BandBytes.new(band)
  LaneBands {
    zero: [zero; lane_count],
    one: [one; lane_count],
    two: [two; lane_count],
    swap_zero: [swap_zero; lane_count],
    swap_one: [swap_one; lane_count],
  }
}

inline fn LaneBands.at(self, lane: Int) -> BandBytes {
  require 0 <= lane < lane_count

  BandBytes {
    zero: @zero[lane],
    one: @one[lane],
    two: @two[lane],
    swap_zero: @swap_zero[lane],
    swap_one: @swap_one[lane],
  }
}

inline fn LaneBands.advance(
  edit self,
  by_stamp: [Counts; 32],
  stamps: [u8; lane_count],
  spare: BandTypos,
) {
  claim every lane in 0..lane_count {
    @at(lane) == stepped((old self).at(lane), by_stamp[low_bits(stamps[lane])], spare)
  }

  for lane in 0..lane_count {
    same = by_stamp[low_bits(stamps[lane])]
    next = @at(lane).after(same, spare)
    (@zero[lane], @one[lane], @two[lane]) = (next.zero, next.one, next.two)
    (@swap_zero[lane], @swap_one[lane]) = (next.swap_zero, next.swap_one)
  }
}

// The counts that a wrong, a missing or an extra letter leads to.
inline fn with_a_typo(before: Counts, after: Counts) -> Counts {
  before | (before >> 1) | (after <<% 1)
}

// The rest is only for claims.

pub spec fn letter_after(typed: [Char], count: Int) -> Letter {
  if 0 <= count < typed.size { u32(Int(typed[count])) } else { padding }
}

pub spec fn Pattern.is_valid(self) -> Bool {
  opaque

  claim if result {
    @size == @typed.size and @windows.size == @size + 2 + stamped_letters
  }

  @size == @typed.size
    and @windows.size == @size + 2 + stamped_letters
    and (every at in 0..@stamps.size { @stamps[at] == stamp_of(letter_after(@typed, at - 2)) })
    and every depth in 0..@windows.size {
      @windows[depth].has_letters(@typed, depth) and @windows[depth].has_stamps(@typed, depth, 5)
    }
}

pub spec fn Window.has_letters(self, typed: [Char], depth: Int) -> Bool {
  @has_sets()
    and (every j in 0..5 { @letters[j] == letter_after(typed, depth + j - 2) })
    and every j in 0..5 { has_count(@whole, j) == (depth + j - 2 == typed.size) }
}

pub spec fn Window.has_sets(self) -> Bool { are_sets(@letters, @low_sets, @high_sets) }

spec fn are_sets(letters: [Letter; 8], low: [LetterSet; 8], high: [LetterSet; 4]) -> Bool {
  opaque

  (a, b, c) = (
    letter_set(stamp_of(letters[0])),
    letter_set(stamp_of(letters[1])),
    letter_set(stamp_of(letters[2])),
  )
  (d, e) = (letter_set(stamp_of(letters[3])), letter_set(stamp_of(letters[4])))
  low == [0, a, b, a | b, c, a | c, b | c, a | b | c] and high == [0, d, e, d | e]
}

// Whether `by_stamp` has the counts that are past the end, and the first `done` of the others.
pub spec fn Window.has_stamps(self, typed: [Char], depth: Int, done: Int) -> Bool {
  every j in 0..5 {
    every low in 0..32 {
      count = depth + j - 2
      if count >= typed.size
          or (j < done and count >= 0 and low == low_bits(stamp_of(letter_after(typed, count)))) {
        has_count(@by_stamp[low], j)
      }
    }
  }
}

pub proof fn window_at(pattern: Pattern, depth: Int) {
  require pattern.is_valid(), 0 <= depth < pattern.windows.size
  claim pattern.windows[depth].has_letters(pattern.typed, depth)
}

pub spec fn Pattern.is_for(self, trail: Trail) -> Bool {
  @is_valid() and identical(@typed, trail.typed)
}
