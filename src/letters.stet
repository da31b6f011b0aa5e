// Turns text into the letters that are compared, so that "cafe" completes to "Café" with no typo.
import text_search
import unicode

// Whether a byte starts a character that never joins another of these into a grapheme, apart from a
// CR and its LF. They cover the Latin alphabets, Greek and most of Cyrillic.
inline fn stands_alone(lead: u8) -> Bool { lead < 0xcc or 0xce <= lead <= 0xd1 }

const table_size = 0x480

// The one letter that each of those folds to, or none if it needs the long way.
const table_letters: List<Char?> = List.filled_by(table_size, code => only_letter(code))

// Returns the letters of a text, in lower case and without accents. Spaces, digits and punctuation
// count as letters too.
pub fn letters_of(text: Str) -> List<Char> {
  claim if text.bytes.is_ascii() {
    result.size == text.size
      and every at in 0..text.size { Int(result[at]) == text.bytes[at].lower_ascii() }
  }

  if text.bytes.is_ascii() { return text.bytes.map(byte => Char(byte.lower_ascii())) }

  var letters = List<Char>(), at = 0
  letters.reserve(text.size)
  while at < text.size {
    if table_letter_at(text, at) is some((letter, size)) {
      letters.push(letter)
      at += size
    } else {
      grapheme = grapheme_at(text, at)
      letters.append(folded(grapheme))
      at += grapheme.size
    }
  }

  letters
}

// Cuts a text after its first `count` letters. A character can have several letters, as ß has, and
// one that the cut would divide goes in the first part.
pub fn cut_after_letters(text: Str, count: Int) -> (Str, Str) {
  claim result.0 + result.1 == text

  var at = 0, passed = 0
  if 0 < count <= text.size
      and text.bytes.first_items(count + 1).is_ascii()
      and text[count - 1] != '\r' {
    (at, passed) = (count, count)
  }

  while passed < count and at < text.size {
    if table_letter_at(text, at) is some((_, size)) {
      passed += 1
      at += size
    } else {
      grapheme = grapheme_at(text, at)
      passed += folded(grapheme).size
      at += grapheme.size
    }
  }

  (text[..at], text[at..])
}

// Returns the letter of the grapheme that starts at `at`, and its size in bytes, if the table has
// it.
inline fn table_letter_at(text: Str, at: Int) -> (Char, Size)? {
  lead = text[at]
  if not stands_alone(lead) { return none }

  (code, size) = if lead < 0x80 {
    (Int(lead), 1)
  } else {
    ((Int(lead & 0x1f) << 6) | Int(text[at + 1] & 0x3f), 2)
  }

  if text.get(at + size) is some(next) and not stands_alone(next) { return none }
  (try table_letters[code], size)
}

fn grapheme_at(text: Str, at: Int) -> Str {
  unicode.graphemes(text[at..]).first() else panic("there's text left")
}

fn only_letter(code: Int) -> Char? {
  character = try Char.of(u32(code))
  [letter] = folded("{character}") else return none
  if character == '\r' { none } else { letter }
}

// Decomposing first makes both spellings of an accented letter agree. It also splits a Korean
// syllable into its letters, so that one that's half typed is a prefix of the whole.
fn folded(grapheme: Str) -> List<Char> { text_search.fold(unicode.nfd(grapheme)).char_list() }

// A text's letters, for claims. ASCII is spelled out, since keys are made of it without a call.
pub spec fn key_of(text: Str) -> [Char] {
  opaque

  if text.bytes.is_ascii() {
    text.bytes.map(byte => Char(byte.lower_ascii()))
  } else {
    letters_of(text)
  }
}
