// Finds words the slow and obvious way, for tests to compare with.
import unicode
import ./plain_letters { plain_letters }

const ascii_symbols = "$+<=>^`|~".char_list()
const apostrophes = "'’".char_list()

pub fn is_plain_separator(code: Char) -> Bool {
  is_punctuation = unicode.category(code).label.starts_with("P")
  code.is_space() or ascii_symbols.has(code) or (is_punctuation and not apostrophes.has(code))
}

// Returns the bytes at which a match may start, in a vocabulary that matches at any word.
pub fn plain_starts(phrase: Str) -> List<Int> {
  // An accent that stands alone counts as part of whatever is before it.
  var characters = List<(Int, List<Char>)>(), at = 0
  for grapheme in unicode.graphemes(phrase) {
    is_accent = unicode.grapheme_count("a{grapheme}") == 1 and plain_letters(grapheme).is_empty()
    if at == 0 or not is_accent { characters.push((at, grapheme.char_list())) }

    at += grapheme.size
  }

  var words = List<Int>()
  for number, (start, codes) in characters {
    follows_separator = number > 0 and characters[number - 1].1.any(is_plain_separator)
    if not is_plain_separator(codes[0]) and (number == 0 or follows_separator) { words.push(start) }
  }

  [0] + words.first_items(64).filter(start => start > 0)
}
