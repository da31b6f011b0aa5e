import /tests/plain_typos { all_words, typos_by_prefix }
import ./band { max_band_typos }
import ./keys { Folded, end_stamp }

fn expect_the_whole_table(typed: Str, phrase: Str) {
  pattern = Pattern.new(typed.char_list())
  counts = typos_by_prefix(typed.char_list(), phrase.char_list())
  folded = Folded(phrase)
  for typos in 0..=max_band_typos {
    longest = counts.find_last_where(count => count <= typos)
    expect pattern.longest_match(folded.key(), typos) == longest
    expect pattern.matches_from(folded.key(), 0, Band.start(typos)) == (longest is not none)
  }
}

test "a pattern agrees with the whole table for every short pair of words" {
  words = all_words(5)
  typed = words[each(0..words.size)]
  for phrase in words { expect_the_whole_table(typed, phrase) }
}

type FewLetters = Char where it is 'a' | 'b' | 'ж'

test "a pattern agrees with the whole table for long words that start and end alike" (
  start: List<FewLetters>,
  a: List<FewLetters>,
  b: List<FewLetters>,
) {
  typed = Text.from_chars((start + a + start).map(letter => letter))
  expect_the_whole_table(typed, Text.from_chars((start + b + start).map(letter => letter)))
}

test "the lanes that may match are exactly those that do, if the stamps have whole keys" {
  words = all_words(4)
  typed = words[each(0..words.size)]
  pattern = Pattern.new(typed.char_list())
  for keys in words.chunks(lane_count) {
    var rows: Stamps = [[end_stamp; lane_count]; stamped_letters + 1]
    for lane, key in keys {
      for row, stamp in key.bytes { rows[row][lane] = stamp }
    }

    for typos in 0..=max_band_typos {
      lanes = pattern.lanes_that_may_match(rows, Band.start(typos), 0, typos)
      for lane, key in keys {
        is_match = typos_by_prefix(typed.char_list(), key.char_list()).any(count => count <= typos)
        expect ((lanes >> lane) & 1 == 1) == is_match
      }
    }
  }
}
