// Says why the starts that src/last_match.stet passes over have no match. None of this is compiled.
part of completion

// The same as `typos_to`, for letters that needn't be those of any text.
spec fn Vocabulary.typos_from(self, letters: [Char], phrase: Str) -> Int {
  match @matching() {
    :phrase_start => fewest_typos(letters, key_of(phrase))
    :any_word => fewest_at_any(letters, tails_of(phrase))
  }
}

spec fn Vocabulary.has_entry_within(self, letters: [Char], typos: Int) -> Bool {
  opaque

  any phrase: Text, place: Size {
    @rows().get(place) is some(row)
      and row.phrase == phrase.bytes
      and @typos_from(letters, phrase) <= typos
  }
}

// Whether no start of a text whose size is in `low..high` has a match.
spec fn Vocabulary.has_none_in(
  self,
  history: History,
  low: Int,
  high: Int,
  options: Options,
) -> Bool {
  every size in low..high {
    letters = history.spelling(size)
    not @has_entry_within(letters, min(options.max_typos, letters.size / options.letters_per_typo))
  }
}

proof fn typos_from_only_grow<V: Owned + Equal>(
  words: Vocabulary<V>,
  start: [Char],
  letters: [Char],
  phrase: Str,
) {
  require start.is_prefix_of(letters)
  claim words.typos_from(start, phrase) <= words.typos_from(letters, phrase)

  typos_only_grow(start, letters, key_of(phrase))
}

proof fn no_match_is_final<V: Owned + Equal>(
  words: Vocabulary<V>,
  start: [Char],
  letters: [Char],
  typos: Int,
) {
  require start.is_prefix_of(letters), not words.has_entry_within(start, typos)
  claim not words.has_entry_within(letters, typos)

  prove every phrase: Text {
    words.typos_from(start, phrase) <= words.typos_from(letters, phrase)
  } by {
    typos_from_only_grow(words, start, letters, phrase)
  }
}

proof fn match_is_listed<V: Owned + Equal + Copy>(
  words: Vocabulary<V>,
  typed: Str,
  options: Options,
) {
  claim if words.complete(typed, options) returns list {
    (list.size > 0) == (options.limit > 0 and words.has_match(typed, options))
  }

  unfold words.has_match(typed, options)
  if words.complete(typed, options) returns list {
    if list.size > 0 {
      place = words.rows().find_where(row => list[0].shows(row)) else -1
      prove words.rows().get(place) is some(row) and row.phrase == list[0].phrase.bytes
      prove words.has_match(typed, options)
    } else if options.limit > 0 {
      prove every place: Size, typos: Int {
        not words.is_served(place, typos, list, options.limit)
      } by {
        unfold words.is_served(place, typos, list, options.limit)
      }
    }
  }
}

proof fn match_is_within<V: Owned + Equal>(
  words: Vocabulary<V>,
  typed: Str,
  options: Options,
  typos: Int,
) {
  require min(options.max_typos, key_of(typed).size / options.letters_per_typo) <= typos
  claim if words.has_match(typed, options) { words.has_entry_within(key_of(typed), typos) }
}
