// Folds and cuts text the slow and obvious way, for tests to compare with.
import text_search
import unicode

pub fn plain_letters(text: Str) -> List<Char> {
  var letters = List<Char>()
  for grapheme in unicode.graphemes(text) {
    unaccented = text_search.fold(unicode.nfd(grapheme))
    letters.append(text_search.fold(unicode.fold_full(unaccented)).char_list())
  }

  letters
}

// Returns the size in bytes of the fewest whole characters that have `count` letters.
pub fn plain_cut(text: Str, count: Int) -> Int {
  var size = 0
  for grapheme in unicode.graphemes(text) {
    if plain_letters(text[..size]).size < count { size += grapheme.size }
  }

  size
}
