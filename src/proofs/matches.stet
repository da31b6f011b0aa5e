// Says why the prefixes that src/last_match.stet passes over have no match. None of this is
// compiled.
part of completion

// Whether no prefix of a text whose size is in `low..high` has a match.
spec fn Vocabulary.has_none_in(
  self,
  history: History,
  low: Int,
  high: Int,
  options: Options,
) -> Bool {
  every size in low..high { not @forgives(history.spelling(size), options) }
}

proof fn typos_from_only_grow<V: Owned + Equal>(
  words: Vocabulary<V>,
  prefix: [Char],
  letters: [Char],
  phrase: Str,
) {
  require prefix.is_prefix_of(letters)
  claim words.typos_from(prefix, phrase) <= words.typos_from(letters, phrase)

  typos_only_grow(prefix, letters, key_of(phrase))
}

proof fn no_match_is_final<V: Owned + Equal>(
  words: Vocabulary<V>,
  prefix: [Char],
  letters: [Char],
  typos: Int,
) {
  require prefix.is_prefix_of(letters), not words.has_entry_within(prefix, typos)
  claim not words.has_entry_within(letters, typos)

  prove every phrase: Text {
    words.typos_from(prefix, phrase) <= words.typos_from(letters, phrase)
  } by {
    typos_from_only_grow(words, prefix, letters, phrase)
  }
}

proof fn match_is_listed<V: Owned + Equal + Copy>(
  words: Vocabulary<V>,
  typed: Str,
  options: Options,
) {
  claim if words.complete(typed, options) returns list {
    (list.size > 0) == (options.limit > 0 and words.has_match(typed, options))
  }

  unfold words.has_match(typed, options)
  if words.complete(typed, options) returns list {
    if list.size > 0 {
      place = words.rows().find_where(row => list[0].shows(row)) else -1
      prove words.rows().get(place) is some(row) and row.phrase == list[0].phrase.bytes
      prove words.has_match(typed, options)
    } else if options.limit > 0 {
      prove every place: Size, typos: Int {
        not words.is_served(place, typos, list, options.limit)
      } by {
        unfold words.is_served(place, typos, list, options.limit)
      }
    }
  }
}

// If these first letters have too many typos for the prefix of size `high`, they do for shorter
// ones.
proof fn miss_is_final<V: Owned + Equal>(
  words: Vocabulary<V>,
  history: History,
  first: [Char],
  low: Int,
  high: Int,
  options: Options,
) {
  typos = options.allowance(history.spelling(high).size)

  require not words.has_entry_within(first, typos)
  require every size in low..=high { first.is_prefix_of(history.spelling(size)) }

  claim every size in low..=high { not words.forgives(history.spelling(size), options) } by {
    letters_stay(history, words.store.names().combining, size, high)
    no_match_is_final(words, first, history.spelling(size), typos)
  }
}

// Each combining character that no key has is a typo.
proof fn unknown_combining_is_typos<V: Owned + Equal>(
  words: Vocabulary<V>,
  letters: [Char],
  phrase: Str,
  place: Int,
) {
  require 0 <= place < words.rows().size, words.rows()[place].phrase == phrase.bytes
  claim words.typos_from(letters, phrase) >= words.store.names().combining.unknown_in(letters)

  combining = words.store.names().combining
  match words.store {
    :phrase_start(tree) => {
      prove tree.catalog.has_row(tree.names, place) by { unfold tree.catalog.is_valid(tree.names) }

      key = tree.names.key_at(serial_at(tree, place))
      spelling_of(phrase, key)
      unknown_are_typos(combining, letters, key, key.size())
    }
    :any_word(tree) => {
      tails = tails_of(phrase)
      row_has_whole_phrase(tree, place)
      prove tree.groups[place].whole.phrase == phrase
      prove every tail in 0..tails.size {
        fewest_typos(letters, key_of(tails[tail])) >= combining.unknown_in(letters)
      } by {
        tail_is_stored(tree, place, tail)
        key = tree.tails.names.key_at(tree.serial(place, tail))
        spelling_of_name(tree.groups[place].names[tail], key)
        unknown_are_typos(combining, letters, key, key_of(tails[tail]).size)
      }
    }
  }
}

proof fn unknown_combining_is_final<V: Owned + Equal>(
  words: Vocabulary<V>,
  history: History,
  low: Int,
  high: Int,
  options: Options,
) {
  combining = words.store.names().combining

  require combining.unknown_in(history.spelling(low)) > options.max_typos

  claim every size in low..=high { not words.forgives(history.spelling(size), options) } by {
    letters = history.spelling(size)
    letters_stay(history, combining, low, size)
    prove every phrase: Text, place: Size {
      if words.rows().get(place) is some(row) and row.phrase == phrase.bytes {
        words.typos_from(letters, phrase) > options.max_typos
      }
    } by {
      unknown_combining_is_typos(words, letters, phrase, place)
    }
  }
}
