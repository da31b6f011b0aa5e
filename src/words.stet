// Finds where the words of a phrase start.
import unicode
import ./letters { character_at }

const max_words = 64

// Returns a phrase from each place where a match may start: its own start, and then each of its
// first `max_words` words that comes later.
pub fn tails_of(phrase: Str) -> List<Str> {
  claim result.size > 0 and result[0] == phrase
  claim every tail in result { phrase.bytes.ends_with(tail.bytes) }
  claim every later in 0..result.size {
    every earlier in 0..later { result[later].size < result[earlier].size }
  }

  var tails: List<Str> = [phrase], at = 0, word_count = 0, is_between_words = true
  while word_count < max_words and character_at(phrase, at) is some((letter_count, size)) {
    invariant every tail in tails { at == 0 or tail.size > phrase.size - at }
    invariant at > 0 or tails.size == 1

    decreases phrase.size - at

    character = phrase[at..at + size]
    first = character.chars.first() else panic("a character is never empty")

    // Unicode doesn't join an accent to a tab or a line break, but it belongs to one all the same.
    is_loose_accent = at > 0 and letter_count == 0 and unicode.category(first) is :nonspacing_mark
    if not is_loose_accent {
      if is_between_words and not is_separator(first) {
        word_count += 1
        if at > 0 { tails.push(phrase[at..]) }
      }

      // A few signs, such as Arabic's for a number, join the character that follows them.
      is_between_words = character.chars.any(is_separator)
    }

    at += size
  }

  tails
}

fn is_separator(code: Char) -> Bool {
  match code {
    '\'' | '’' => false
    '!'..='/' | ':'..='@' | '['..='`' | '{'..='~' => true
    '\0'..='\u{7f}' => code.is_space()
    else => code.is_space() or is_punctuation(code)
  }
}

fn is_punctuation(code: Char) -> Bool {
  match unicode.category(code) {
    :open_punctuation | :close_punctuation | :initial_punctuation | :final_punctuation => true
    :connector_punctuation | :dash_punctuation | :other_punctuation => true
    else => false
  }
}
