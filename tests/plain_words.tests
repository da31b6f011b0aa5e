// Finds words the slow and obvious way, for tests to compare with.
import unicode
import ./plain_letters { plain_letters }

const ascii_symbols = "$+<=>^`|~".char_list()
const apostrophes = "'’".char_list()

pub fn is_plain_separator(code: Char) -> Bool {
  is_punctuation = unicode.category(code).label.starts_with("P")
  code.is_space() or ascii_symbols.has(code) or (is_punctuation and not apostrophes.has(code))
}

// Returns the bytes at which a match may start, in a vocabulary that matches at any word.
pub fn plain_starts(phrase: Str) -> List<Int> {
  // An accent that stands alone counts as part of whatever is before it.
  var characters = List<(Int, List<Char>)>(), at = 0
  for grapheme in unicode.graphemes(phrase) {
    is_accent = unicode.grapheme_count("a{grapheme}") == 1 and plain_letters(grapheme).is_empty()
    if at == 0 or not is_accent { characters.push((at, grapheme.char_list())) }

    at += grapheme.size
  }

  is_divider = characters.map(((_, codes)) => codes.any(is_plain_separator))
  var words = List<Int>()
  for number, (_, codes) in characters {
    if not is_plain_separator(codes[0]) and (number == 0 or is_divider[number - 1]) {
      words.push(number)
    }
  }

  var starts = Set.of([0])
  for number in words.first_items(64) {
    _ = starts.add(characters[number].0)
    if number < 2 { continue }
    (sign, codes) = characters[number - 1]
    if is_divider[number - 2] and not codes.any(code => code.is_space()) { _ = starts.add(sign) }
  }

  starts.keys().sorted()
}
