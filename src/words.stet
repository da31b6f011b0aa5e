// Finds where the words of a phrase start.
import unicode
import ./letters { character_at }

const max_words = 64

// Returns a phrase from each place where a match may start: its own start, and then each of its
// first `max_words` words that comes later. A word's sign, such as the # of "I love #rust", is one
// more place. That's the separator just before it, if it follows another and isn't white space.
pub fn tails_of(phrase: Str) -> List<Str> {
  claim result.size > 0 and result[0] == phrase
  claim every tail in result { phrase.bytes.ends_with(tail.bytes) }
  claim every later in 0..result.size {
    every earlier in 0..later { result[later].size < result[earlier].size }
  }

  var tails: List<Str> = [phrase], at = 0, word_count = 0, is_between_words = true
  var sign: Int? = none
  while word_count < max_words and character_at(phrase, at) is some((letter_count, size)) {
    invariant every tail in tails { at == 0 or tail.size > phrase.size - at }
    invariant at > 0 or tails.size == 1
    invariant if sign is some(start) {
      0 < start < at and every tail in tails { tail.size > phrase.size - start }
    }

    decreases phrase.size - at

    character = phrase[at..at + size]
    first = character.chars.first() else panic("a character is never empty")

    // Unicode doesn't join an accent to a tab or a line break, but it belongs to one all the same.
    is_loose_accent = at > 0 and letter_count == 0 and unicode.category(first) is :nonspacing_mark
    if not is_loose_accent {
      is_word = is_between_words and not is_separator(first)
      if is_word {
        word_count += 1
        if sign is some(start) { tails.push(phrase[start..]) }
        if at > 0 { tails.push(phrase[at..]) }
      }

      is_sign = at > 0 and is_between_words and not is_word and not first.is_space()
      sign = if is_sign { at } else { none }

      // A few characters, such as Arabic's number sign, join the character that follows them.
      is_between_words = character.chars.any(is_separator)
    }

    at += size
  }

  tails
}

fn is_separator(code: Char) -> Bool {
  match code {
    '\'' | '’' => false
    '!'..='/' | ':'..='@' | '['..='`' | '{'..='~' => true
    '\0'..='\u{7f}' => code.is_space()
    else => code.is_space() or is_punctuation(code)
  }
}

fn is_punctuation(code: Char) -> Bool {
  match unicode.category(code) {
    :open_punctuation | :close_punctuation | :initial_punctuation | :final_punctuation => true
    :connector_punctuation | :dash_punctuation | :other_punctuation => true
    else => false
  }
}
