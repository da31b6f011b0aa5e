// Turns text into the letters that are compared, so that "cafe" completes to "Café" with no typo.
import text_search
import unicode
import ./korean { korean_keys }

// Whether a byte starts a character that never joins another of these into a grapheme, apart from a
// CR and its LF. They cover the Latin alphabets, Greek and most of Cyrillic.
inline fn stands_alone(lead: u8) -> Bool { lead < 0xcc or 0xce <= lead <= 0xd1 }

const table_size = 0x480

// The one letter that each of those folds to, or none if it needs the long way.
const table_letters: List<Char?> = List.filled_by(table_size, code => only_letter(code))

// Returns the letters of a text, in lower case and without accents. Spaces, digits and punctuation
// count as letters too.
pub fn letters_of(text: Str) -> List<Char> {
  claim if text.bytes.is_ascii() {
    result.size == text.size
      and every at in 0..text.size { Int(result[at]) == text.bytes[at].lower_ascii() }
  }

  if text.bytes.is_ascii() { return text.bytes.map(byte => Char(byte.lower_ascii())) }

  var letters = List<Char>(), at = 0
  letters.reserve(text.size)
  while at < text.size {
    if table_letter_at(text, at) is some((letter, size)) {
      letters.push(letter)
      at += size
    } else {
      grapheme = grapheme_at(text, at)
      push_folded(edit letters, grapheme)
      at += grapheme.size
    }
  }

  letters
}

// Cuts a text after its first `count` letters. A character can have several letters, as ß has, and
// one that the cut would divide goes in the first part.
pub fn cut_after_letters(text: Str, count: Int) -> (Str, Str) {
  claim result.0 + result.1 == text
  claim result.0.size == end_of_letters(text, 0, count)

  var at = 0, passed = 0
  if 0 < count <= text.size and is_plain_ascii(text.bytes.first_items(count + 1)) {
    proof plain_letters_are_bytes(text, 0, count)
    (at, passed) = (count, count)
  }

  while passed < count and character_at(text, at) is some((letter_count, size)) {
    invariant at >= 0 and end_of_letters(text, at, count - passed) == end_of_letters(text, 0, count)

    passed += letter_count
    at += size
  }

  (text[..at], text[at..])
}

// Whether each byte is a character of its own. A CR may not be, since an LF would join it.
pub inline fn is_plain_ascii(bytes: [u8]) -> Bool { bytes.is_ascii() and not bytes.has('\r') }

// Returns the number of letters in the grapheme that starts at `at`, and its size in bytes.
pub inline fn character_at(text: Str, at: Int) -> (Size, Size)? {
  claim if result is some((_, size)) { 0 <= at < text.size and size > 0 }

  if at >= text.size { return none }
  if text[at] < 0x80 and text[at] != '\r' and (text.get(at + 1) else 0) < 0x80 { return (1, 1) }
  if table_letter_at(text, at) is some((_, size)) { return (1, size) }

  grapheme = grapheme_at(text, at)
  if grapheme.is_empty() { panic("a grapheme is never empty") }
  (folded(grapheme).size, grapheme.size)
}

// Returns the letter of the grapheme that starts at `at`, and its size in bytes, if the table has
// it.
inline fn table_letter_at(text: Str, at: Int) -> (Char, Size)? {
  lead = text[at]
  if not stands_alone(lead) { return none }

  (code, size) = if lead < 0x80 {
    (Int(lead), 1)
  } else {
    ((Int(lead & 0x1f) << 6) | Int(text[at + 1] & 0x3f), 2)
  }

  if text.get(at + size) is some(next) and not stands_alone(next) { return none }
  (try table_letters[code], size)
}

fn grapheme_at(text: Str, at: Int) -> Str {
  unicode.graphemes(text[at..]).first() else panic("there's text left")
}

fn only_letter(code: Int) -> Char? {
  character = try Char.of(u32(code))
  [letter] = folded("{character}") else return none
  if character == '\r' { none } else { letter }
}

fn folded(grapheme: Str) -> List<Char> {
  var letters = List<Char>()
  push_folded(edit letters, grapheme)
  letters
}

// This Burmese character is an accent here, though `text_search.fold` keeps it. It's often typed
// after the asat, and Unicode sorts it in front.
const dot_below = '\u{1037}'

// Decomposing first makes both spellings of an accented letter agree. It also splits a Korean
// syllable into its letters, which then become the keys that type them.
fn push_folded(edit letters: List<Char>, grapheme: Str) {
  var plain = text_search.fold(unicode.nfd(grapheme))

  // That doesn't know the rarer capitals, though it may know their small letters.
  caseless = unicode.fold_full(plain)
  if caseless != plain { plain = text_search.fold(caseless) }

  for letter in plain.chars {
    if letter == dot_below { continue }
    if korean_keys(letter) is some(keys) { letters.extend(keys) } else { letters.push(letter) }
  }
}

// A text's letters, for claims. ASCII is spelled out, since keys are made of it without a call.
pub spec fn key_of(text: Str) -> [Char] {
  opaque

  if text.bytes.is_ascii() {
    text.bytes.map(byte => Char(byte.lower_ascii()))
  } else {
    letters_of(text)
  }
}

// Where the fewest whole graphemes from `at` on that have `count` letters end.
pub spec fn end_of_letters(text: Str, at: Int, count: Int) -> Int {
  decreases max(text.size - at, 0)

  if count <= 0 or not 0 <= at < text.size { return at }
  (letter_count, size) = character_at(text, at) else return at
  end_of_letters(text, at + size, count - letter_count)
}

pub proof fn plain_letters_are_bytes(text: Str, at: Int, count: Int) {
  require 0 <= at <= at + count <= text.size
  require every byte in at..min(at + count + 1, text.size) {
    text.bytes[byte] < 0x80 and text.bytes[byte] != '\r'
  }

  decreases count
  claim end_of_letters(text, at, count) == at + count

  if count > 0 { plain_letters_are_bytes(text, at + 1, count - 1) }
}
