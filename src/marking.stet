// Turns what a search picked into completions, each with the part that was typed marked.
part of completion

// A pick from either kind of tree. `tail` is the phrase from where the match starts, and `key` is
// that tail's, without any tag.
data Hit<V: Owned> {
  phrase: Str,
  tail: Str,
  key: PackedKey,
  typos: Size,
  weight: Int,
  value: read V,
}

fn Picks.completions<V: Owned + Equal + Copy>(
  self,
  names: Names,
  letters: [Char],
  pattern: Pattern,
) -> List<Completion<V>> {
  claim result.size == @size()
  claim every at in 0..@size() {
    if pattern.is_valid() and pattern.typed == letters {
      @is_reported(at, result[at], names, letters)
    }
  }

  match self {
    :phrases(list) => list.picks.map(pick => phrase_hit(pick, names).marked(letters, pattern))
    :tails(list) => list.picks.map(pick => tail_hit(pick, names).marked(letters, pattern))
  }
}

inline fn phrase_hit<V: Owned>(pick: Pick<V>, names: Names) -> Hit<V> {
  from pick, names

  claim if has_name(names, pick.entry.standing.serial) { result.has_its_key() }

  Entry { standing, value } = pick.entry
  key = names.key(standing.serial)
  phrase = names.name(standing.serial).utf8() else panic("a phrase was text when it was stored")
  Hit { phrase, tail: phrase, key, typos: pick.typos, weight: standing.weight, value }
}

inline fn tail_hit<V: Owned + Equal>(pick: Pick<Frozen<Whole<V>>>, names: Names) -> Hit<V> {
  from pick, names

  claim if has_name(names, pick.entry.standing.serial) { result.has_its_key() }

  Entry { standing, value: whole } = pick.entry
  (tail, tag) = parts_of(names.name(standing.serial))
  key = names.key(standing.serial).without_last(tag.size)
  proof if has_name(names, standing.serial) {
    spelling_of_name(names.name_at(standing.serial), names.key_at(standing.serial))
  }

  Hit {
    phrase: whole.phrase,
    tail,
    key,
    typos: pick.typos,
    weight: standing.weight,
    value: whole.item,
  }
}

// Where several prefixes have equally few typos, the longest is marked, so "helo" marks all of
// "hello" and not just "hel".
fn Hit.marked<V: Owned + Copy>(self, letters: [Char], pattern: Pattern) -> Completion<V> {
  claim result.phrase == @phrase
    and result.typos == @typos
    and result.weight == @weight
    and identical(result.value, @value)
  claim if @phrase.bytes.ends_with(@tail.bytes) {
    result.before + result.typed + result.rest == @phrase
  }

  claim if @has_its_key() and pattern.is_valid() and pattern.typed == letters {
    result.is_marked_from(@tail, letters)
  }

  size = match_size(@key, letters, pattern, @typos) else panic("the search only picks matches")
  (typed, rest) = cut_after_letters(@tail, size)
  before = @phrase[..@phrase.size - @tail.size]
  Completion { phrase: @phrase, before, typed, rest, typos: @typos, weight: @weight, value: @value }
}

inline fn match_size(key: PackedKey, letters: [Char], pattern: Pattern, typos: Size) -> Size? {
  claim if key.is_valid()
      and pattern.is_valid()
      and pattern.typed == letters
      and result is some(size) {
    is_longest_match(letters, key.spelling(), typos, size)
  }

  if typos <= max_band_typos { return pattern.longest_match(key, typos) }
  longest_match(letters, key.letters(), typos)
}
