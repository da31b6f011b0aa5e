// Finds where the words of a phrase start.
import unicode
import ./letters { character_at }

const max_words = 64

// A word is in the bytes `start..end`, which take in the character that ends it, if there is one.
data Word { sign: Int?, start: Int, end: Int }

// Returns a phrase from each place where a match may start: its own start, and then each of its
// first `max_words` words and their signs, if they come later.
pub fn tails_of(phrase: Str) -> List<Str> {
  claim result.size > 0 and result[0] == phrase
  claim every tail in result { phrase.bytes.ends_with(tail.bytes) }
  claim every later in 0..result.size {
    every earlier in 0..later { result[later].size < result[earlier].size }
  }

  var tails: List<Str> = [phrase], at = 0
  for _ in 0..max_words {
    invariant at >= 0 and every tail in tails { at == 0 or tail.size > phrase.size - at }
    invariant at > 0 or tails.size == 1

    word = next_word(phrase, at) else break
    if word.sign is some(sign) { tails.push(phrase[sign..]) }
    if word.start > 0 { tails.push(phrase[word.start..]) }
    at = word.end
  }

  tails
}

// Returns the first word from `gap` on, which is the phrase's start or the end of a word. Its sign,
// such as the # of "I love #rust", is the last separator in that gap. White space isn't a sign, and
// nor is the phrase's first character.
fn next_word(phrase: Str, gap: Int) -> Word? {
  claim if result is some(word) { gap <= word.start < word.end and word.start < phrase.size }
  claim if result is some(word) and word.sign is some(sign) {
    0 < sign and gap <= sign < word.start
  }

  var at = gap, sign: Int? = none
  while character_at(phrase, at) is some((letter_count, size)) {
    decreases phrase.size - at

    first = phrase[at..at + size].chars.first() else panic("a character is never empty")
    if is_separator(first) {
      sign = if at > 0 and not first.is_space() { at } else { none }
    } else if at == 0 or not is_loose_accent(first, letter_count) {
      return Word { sign, start: at, end: end_of_word(phrase, at, size) }
    }

    at += size
  }

  none
}

// Unicode doesn't join an accent to a tab or a line break, but it belongs to one all the same.
inline fn is_loose_accent(first: Char, letter_count: Size) -> Bool {
  letter_count == 0 and unicode.category(first) is :nonspacing_mark
}

// A word ends with the first character that has a separator anywhere in it, since a few, such as
// Arabic's number sign, join the character that follows them.
inline fn end_of_word(phrase: Str, start: Int, first_size: Size) -> Int {
  claim result >= start + first_size

  var at = start, end = start + first_size
  while not phrase[at..end].chars.any(is_separator)
      and character_at(phrase, end) is some((_, size)) {
    decreases phrase.size - end

    (at, end) = (end, end + size)
  }

  end
}

fn is_separator(code: Char) -> Bool {
  match code {
    '\'' | '’' => false
    '!'..='/' | ':'..='@' | '['..='`' | '{'..='~' => true
    '\0'..='\u{7f}' => code.is_space()
    else => code.is_space() or is_punctuation(code)
  }
}

fn is_punctuation(code: Char) -> Bool {
  match unicode.category(code) {
    :open_punctuation | :close_punctuation | :initial_punctuation | :final_punctuation => true
    :connector_punctuation | :dash_punctuation | :other_punctuation => true
    else => false
  }
}
