// The usual table of distances, and why a band is a row of it. None of this is compiled.
import ../band { Band, has_count }
import ../keys { Letter }
import ../typos { distance }

// The typos between the first `count` letters that were typed and the first `depth` of a word.
pub spec fn cell(typed: [Char], word: [Char], count: Int, depth: Int) -> Int {
  opaque

  claim result >= count - depth and result >= depth - count

  if not (0 <= count <= typed.size and 0 <= depth <= word.size) {
    return max(count - depth, depth - count)
  }

  distance(typed[..count], word[..depth])
}

pub proof fn next_cell(typed: [Char], word: [Char], count: Int, depth: Int) {
  require 0 <= count <= typed.size, 0 <= depth <= word.size
  claim cell(typed, word, count, depth)
    == if count == 0 or depth == 0 {
      count + depth
    } else {
      paired = cell(typed, word, count - 1, depth - 1) + Int(typed[count - 1] != word[depth - 1])
      fewest = min(
        paired,
        min(cell(typed, word, count, depth - 1), cell(typed, word, count - 1, depth)) + 1,
      )
      if ends_in_swap(typed, word, count, depth) {
        min(fewest, cell(typed, word, count - 2, depth - 2) + 1)
      } else {
        fewest
      }
    }
}

pub spec fn ends_in_swap(typed: [Char], word: [Char], count: Int, depth: Int) -> Bool {
  1 < count <= typed.size
    and 1 < depth <= word.size
    and typed[count - 1] == word[depth - 2]
    and typed[count - 2] == word[depth - 1]
}

// Whether this letter was typed after the first `count`.
pub spec fn is_typed(typed: [Char], count: Int, letter: Int) -> Bool {
  0 <= count < typed.size and Int(typed[count]) == letter
}

// Whether these are the counts, at a depth, after which a letter was typed.
pub spec fn are_counts_before(same: u32, typed: [Char], depth: Int, letter: Int) -> Bool {
  every j in 0..5 { has_count(same, j) == is_typed(typed, depth + j - 2, letter) }
}

spec fn is_right_reach(
  band: Band,
  typed: [Char],
  word: [Char],
  typos: Int,
  depth: Int,
  spare: Int,
  j: Int,
) -> Bool {
  count = depth + j - 2
  count > typed.size
    or spare < 0
    or band.reaches(spare, j) == (count >= 0 and cell(typed, word, count, depth) + spare <= typos)
}

spec fn is_right_swap(
  band: Band,
  typed: [Char],
  word: [Char],
  typos: Int,
  depth: Int,
  spare: Int,
  j: Int,
) -> Bool {
  count = depth + j - 2
  count >= typed.size
    or spare < 0
    or band.is_swapping(spare, j)
      == (count > 0
        and 0 < depth <= word.size
        and typed[count] == word[depth - 1]
        and cell(typed, word, count - 1, depth - 1) + spare < typos)
}

// Whether a band is exactly the row of the table for `depth` letters of a word.
pub spec fn is_row(band: Band, typed: [Char], word: [Char], typos: Int, depth: Int) -> Bool {
  opaque

  claim if result { band.is_narrow() and typos <= 2 }

  band.is_narrow()
    and typos <= 2
    and (every spare in 0..3 {
      every j in 0..5 { is_right_reach(band, typed, word, typos, depth, spare, j) }
    })
    and every spare in 0..3 {
      every j in 0..5 { is_right_swap(band, typed, word, typos, depth, spare, j) }
    }
}

proof fn in_row(
  band: Band,
  typed: [Char],
  word: [Char],
  typos: Int,
  depth: Int,
  spare: Int,
  j: Int,
) {
  require is_row(band, typed, word, typos, depth)
  claim is_right_reach(band, typed, word, typos, depth, spare, j)
    and is_right_swap(band, typed, word, typos, depth, spare, j)
}

pub proof fn end_of_row(band: Band, typed: [Char], word: [Char], typos: Int, depth: Int) {
  require is_row(band, typed, word, typos, depth), 0 <= depth <= word.size
  claim band.reaches(0, typed.size + 2 - depth) == (distance(typed, word[..depth]) <= typos)
}

pub proof fn first_row(typed: [Char], word: [Char], typos: Int) {
  require 0 <= typos <= 2
  claim is_row(Band.start(typos), typed, word, typos, 0)
}

proof fn next_in_row(
  band: Band,
  same: u32,
  typed: [Char],
  word: [Char],
  typos: Int,
  depth: Int,
  spare: Int,
  j: Int,
) {
  require is_row(band, typed, word, typos, depth),
    0 <= depth < word.size,
    are_counts_before(same, typed, depth, Int(word[depth]))
  decreases max(j + 1, 0)
  claim is_right_reach(band.after(same), typed, word, typos, depth + 1, spare, j)
  claim is_right_swap(band.after(same), typed, word, typos, depth + 1, spare, j)

  in_row(band, typed, word, typos, depth, spare, j)
  in_row(band, typed, word, typos, depth, spare + 1, j)
  in_row(band, typed, word, typos, depth, spare + 1, j + 1)
  if j >= 0 {
    next_in_row(band, same, typed, word, typos, depth, spare + 1, j - 1)
  }
}

pub proof fn next_row(band: Band, same: u32, typed: [Char], word: [Char], typos: Int, depth: Int) {
  require is_row(band, typed, word, typos, depth),
    0 <= depth < word.size,
    are_counts_before(same, typed, depth, Int(word[depth]))
  claim is_row(band.after(same), typed, word, typos, depth + 1)

  prove every spare: Int, j: Int {
    is_right_reach(band.after(same), typed, word, typos, depth + 1, spare, j)
      and is_right_swap(band.after(same), typed, word, typos, depth + 1, spare, j)
  } by {
    next_in_row(band, same, typed, word, typos, depth, spare, j)
  }
}

proof fn shared_cell(typed: [Char], word: [Char], count: Int, depth: Int) {
  require 0 <= count <= typed.size, share_prefix(typed, word, depth)
  decreases count + depth
  claim cell(typed, word, count, depth) == max(count - depth, depth - count)

  if count > 0 { shared_cell(typed, word, count - 1, depth) }
  if depth > 0 { shared_cell(typed, word, count, depth - 1) }
  if count > 0 and depth > 0 { shared_cell(typed, word, count - 1, depth - 1) }
}

pub spec fn share_prefix(typed: [Char], word: [Char], size: Int) -> Bool {
  0 <= size <= min(typed.size, word.size) and every at in 0..size { typed[at] == word[at] }
}

pub proof fn no_typos(typed: [Char], word: [Char]) {
  require share_prefix(typed, word, typed.size)
  claim distance(typed, word[..typed.size]) == 0
}

// The letters that were typed correctly can be skipped, apart from the last.
pub proof fn row_midway(same: u32, typed: [Char], word: [Char], typos: Int, depth: Int) {
  require 0 <= typos <= 2,
    depth >= 2,
    share_prefix(typed, word, depth + 1),
    are_counts_before(same, typed, depth, Int(word[depth]))

  band = Band.midway(typos).after(same)
  claim is_row(band, typed, word, typos, depth + 1)

  prove every count in 0..=typed.size {
    cell(typed, word, count, depth) == max(count - depth, depth - count)
  } by {
    shared_cell(typed, word, count, depth)
  }

  stays_midway(same, typos)
}

proof fn stays_midway(same: u32, typos: Int) {
  require 0 <= typos <= 2, has_count(same, 2)
  claim every spare in 0..3 {
    every j in 0..5 {
      Band.midway(typos).after(same).reaches(spare, j) == Band.midway(typos).reaches(spare, j)
    }
  }
}
