// Folds and cuts text the slow and obvious way, for tests to compare with.
import text_search
import unicode
import ./keyboard { firsts, keys_for, lasts, vowels }

// This Burmese character is an accent too.
const dot_below = "\u{1037}"

pub fn plain_letters(text: Str) -> List<Char> {
  var letters = List<Char>()
  for grapheme in unicode.graphemes(text) {
    unaccented = text_search.fold(unicode.nfd(grapheme)).replace(dot_below, "")
    for letter in text_search.fold(unicode.fold_full(unaccented)).chars {
      letters.append(keys_for(standing_alone(letter)))
    }
  }

  letters
}

// Returns the Korean letter that a part of a syllable stands for. Any other letter is its own.
fn standing_alone(letter: Char) -> Char {
  code = Int(letter)
  firsts.get(code - 0x1100) else vowels.get(code - 0x1161) else lasts.get(code - 0x11a8) else letter
}

// Returns the size in bytes of the fewest whole characters that have `count` letters.
pub fn plain_cut(text: Str, count: Int) -> Int {
  var size = 0
  for grapheme in unicode.graphemes(text) {
    if plain_letters(text[..size]).size < count { size += grapheme.size }
  }

  size
}
