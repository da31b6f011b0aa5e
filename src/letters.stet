// Turns text into the letters that are compared, so that "cafe" completes to "Café" with no typo.
import text_search
import unicode

// Returns the letters of a text, in lower case and without accents. Spaces, digits and punctuation
// count as letters too.
pub fn letters_of(text: Str) -> List<Char> {
  if text.bytes.is_ascii() { return text.lower_ascii().char_list() }

  var letters = List<Char>()
  for grapheme in unicode.graphemes(text) { letters.append(folded(grapheme)) }
  letters
}

// Cuts a text after its first `count` letters. A character can have several letters, as ß has, and
// one that the cut would divide goes in the first part.
pub fn cut_after_letters(text: Str, count: Int) -> (Str, Str) {
  claim result.0 + result.1 == text

  var size = 0, passed = 0
  for grapheme in unicode.graphemes(text) {
    if passed >= count { break }
    passed += letters_of(grapheme).size
    size += grapheme.size
  }

  (text[..size], text[size..])
}

// Decomposing first makes both spellings of an accented letter agree. It also splits a Korean
// syllable into its letters, so that one that's half typed is a prefix of the whole.
fn folded(grapheme: Str) -> List<Char> { text_search.fold(unicode.nfd(grapheme)).char_list() }
