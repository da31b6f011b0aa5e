// The definitions that the claims in completion.stet are written in. None of this is compiled, and
// it's kept apart from the code that it checks.
part of completion

// An entry: its `phrase`, `value` and `weight`.
pub type Row<V: Owned + Equal> = catalog.Row<V>

// The entries, as a plain list in the order that they were stored.
pub spec fn Vocabulary.rows(self) -> [Row<V>] { @store.rows() }

// The choice that the vocabulary was made with.
pub spec fn Vocabulary.matching(self) -> Matching {
  if @store is :any_word(_) { :any_word } else { :phrase_start }
}

// The typos between what was typed and the start of a phrase. This is for callers' own claims.
pub spec fn typos_between(typed: Str, phrase: Str) -> Int {
  fewest_typos(key_of(typed), key_of(phrase))
}

// The number of typos that are forgiven once so many letters have been typed.
pub spec fn Options.allowance(self, letter_count: Int) -> Int {
  min(@max_typos, letter_count / @letters_per_typo)
}

// The fewest typos at any place in a phrase where this vocabulary lets a match start. This and the
// next two are for any letters, which needn't be those of a text.
spec fn Vocabulary.typos_from(self, letters: [Char], phrase: Str) -> Int {
  match @matching() {
    :phrase_start => fewest_typos(letters, key_of(phrase))
    :any_word => fewest_at_any(letters, tails_of(phrase))
  }
}

spec fn Vocabulary.has_entry_within(self, letters: [Char], typos: Int) -> Bool {
  opaque

  any phrase: Text, place: Size {
    @rows().get(place) is some(row)
      and row.phrase == phrase.bytes
      and @typos_from(letters, phrase) <= typos
  }
}

// Whether any entry is within the typos that are forgiven for these letters.
spec fn Vocabulary.forgives(self, letters: [Char], options: Options) -> Bool {
  @has_entry_within(letters, options.allowance(letters.size))
}

// `typos_from`, for the letters of a text.
pub spec fn Vocabulary.typos_to(self, typed: Str, phrase: Str) -> Int {
  @typos_from(key_of(typed), phrase)
}

// `forgives`, for the letters of a text.
pub spec fn Vocabulary.has_match(self, typed: Str, options: Options) -> Bool {
  opaque

  @forgives(key_of(typed), options)
}

// Whether the first `size` bytes of a text are whole characters, with a letter and a match.
pub spec fn Vocabulary.can_keep(self, typed: Str, size: Int, options: Options) -> Bool {
  typed.is_boundary(size) and key_of(typed[..size]).size > 0 and @has_match(typed[..size], options)
}

// Whether that's true of `size` and, for a text whose letters are steady, of no greater size.
pub spec fn Vocabulary.is_last_match(self, typed: Str, size: Int, options: Options) -> Bool {
  @can_keep(typed, size, options)
    and (not is_steady(typed)
      or every longer in size + 1..=typed.size { not @can_keep(typed, longer, options) })
}

pub spec fn fewest_at_any(letters: [Char], tails: [Str]) -> Int {
  opaque

  claim every tail in tails { result <= fewest_typos(letters, key_of(tail)) }
  claim tails.size == 0 or any tail in tails { result == fewest_typos(letters, key_of(tail)) }

  last = tails.last() else return letters.size
  typos = fewest_typos(letters, key_of(last))
  if tails.size == 1 { typos } else { min(typos, fewest_at_any(letters, tails[..tails.size - 1])) }
}

// Whether a completion can come before one with these typos and this weight.
pub spec fn Completion.is_as_good_as(self, typos: Int, weight: Int) -> Bool {
  @typos < typos or (@typos == typos and @weight >= weight)
}

pub spec fn Completion.shows<V: Owned + Equal>(self, row: Row<V>) -> Bool {
  @phrase.bytes == row.phrase and identical(@value, row.value) and @weight == row.weight
}

// Where a completion's entry is among the rows. It's none only for a value that isn't equal to
// itself.
pub spec fn Vocabulary.place_of(self, found: Completion<V>) -> Int? {
  find_row(@rows(), found.phrase.bytes, found.value)
}

// Whether a completion is the row at `place` or goes before it, given the typos that the row has.
pub spec fn Vocabulary.is_ahead(self, found: Completion<V>, typos: Int, place: Int) -> Bool {
  row = @rows().get(place) else return false
  is_tie = found.typos == typos and found.weight == row.weight
  found.is_as_good_as(typos, row.weight)
    and not (is_tie and @place_of(found) is some(own) and own > place)
}

// Whether a list needn't have the row at `place` as well, given the typos that the row has.
pub spec fn Vocabulary.is_served(
  self,
  place: Int,
  typos: Int,
  list: [Completion<V>],
  limit: Int,
) -> Bool {
  opaque

  row = @rows().get(place) else return false
  (any found in list {
    (found.value == row.value or found.shows(row)) and @is_ahead(found, typos, place)
  }) or (list.size == limit and every found in list { @is_ahead(found, typos, place) })
}

// Whether a completion is marked from the earliest start that has as few typos as it reports.
pub spec fn Vocabulary.is_marked(self, found: Completion<V>, letters: [Char]) -> Bool {
  match @matching() {
    :phrase_start => found.is_marked_from(found.phrase, letters)
    :any_word => any tail in tails_of(found.phrase) {
      found.is_marked_from(tail, letters) and every other in tails_of(found.phrase) {
        other.size <= tail.size or fewest_typos(letters, key_of(other)) > found.typos
      }
    }
  }
}

// Whether the mark is the longest prefix of this tail of the phrase that's within `typos` of the
// typed letters, and the rest of any character that this would divide.
pub spec fn Completion.is_marked_from(self, tail: Str, letters: [Char]) -> Bool {
  opaque

  claim if result {
    @before.size == @phrase.size - tail.size and fewest_typos(letters, key_of(tail)) <= @typos
  }

  @before.size == @phrase.size - tail.size and any size in 0..=key_of(tail).size {
    is_longest_match(letters, key_of(tail), @typos, size)
      and @typed.size == end_of_letters(tail, 0, size)
  }
}

// This is false for a value with a NaN in it, which can be stored but never looked up.
pub spec fn equals_itself<V: Owned + Equal>(value: V) -> Bool { value == value }
