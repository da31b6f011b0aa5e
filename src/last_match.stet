// Finds the longest prefix of a text that still has a match, without trying each prefix in turn.
//
// Matching can stop and resume, since more typos are forgiven as more is typed. But a further
// letter never takes a typo away. So once some first letters have too many typos, no prefix that
// begins with them matches, unless it's longer and is forgiven more.
part of completion

// Returns the size in bytes of that prefix, or none if only those with no letters match.
fn Vocabulary.last_match<V: Owned + Equal + Copy>(self, typed: Str, options: Options) -> Size? {
  claim if result is some(size) { @is_last_match(typed, size, options) }
  claim if @can_keep(typed, typed.size, options) { result == some(typed.size) }
  claim if key_of(typed).size == 0 { result is none }
  claim if result is none and is_steady(typed) {
    every size in 0..=typed.size { not @can_keep(typed, size, options) }
  }

  // `reach` takes it that a few letters always match, which needs an entry.
  if @size == 0 { return none }

  var size = typed.size
  loop {
    invariant size == typed.size
      or (key_of(typed).size > 0 and not @can_keep(typed, typed.size, options))
    invariant if is_steady(typed) {
      every longer in size + 1..=typed.size { not @can_keep(typed, longer, options) }
    }

    text = typed[..size]
    letter_count = letters_of(text).size
    prove letter_count == key_of(text).size
    proof if is_steady(typed) { prefix_is_steady(typed, size) }
    if letter_count == 0 { return none }
    if @is_matched(text, options) { return size }

    history = History(text)
    most = @before_unknown_combining(history, size - 1, options)
    next = boundary_at(text, @next_to_try(history, most, options))
    prove every longer in next + 1..size {
      if is_steady(typed) and typed.is_boundary(longer) { not @has_match(typed[..longer], options) }
    } by {
      prove history.spelling(longer) == key_of(typed[..longer])
      unfold @has_match(typed[..longer], options)
    }

    size = next
  }
}

fn Vocabulary.is_matched<V: Owned + Equal + Copy>(self, typed: Str, options: Options) -> Bool {
  claim result == @has_match(typed, options)

  proof match_is_listed(self, typed, Options { ..options, limit: 1 })

  not @complete(typed, Options { ..options, limit: 1 }).is_empty()
}

// Returns the size of the longest prefix, up to `most`, that hasn't too many combining characters
// that no key has.
fn Vocabulary.before_unknown_combining(
  self,
  history: History,
  most: Size,
  options: Options,
) -> Size {
  claim result <= most and @has_none_in(history, result + 1, most + 1, options)

  combining = @store.names().combining
  if combining.count_unknown(history.letters(most)) <= options.max_typos { return most }

  var low = 0, high = most
  while high - low > 1 {
    invariant 0 <= low <= high <= most

    middle = low + (high - low) / 2
    if combining.count_unknown(history.letters(middle)) <= options.max_typos {
      low = middle
    } else {
      high = middle
    }
  }

  proof unknown_combining_is_final(self, history, high, most, options)
  low
}

// Returns the size of a prefix that may match. No longer one does, up to `most`.
fn Vocabulary.next_to_try(self, history: History, most: Size, options: Options) -> Size {
  claim result <= most and @has_none_in(history, result + 1, most + 1, options)

  var size = most, letters = history.letters(most), exact: Size = 0
  loop {
    invariant size <= most and letters == history.spelling(size)

    // The prefixes that have been passed over have no match.
    invariant @has_none_in(history, size + 1, most + 1, options)

    // A search that forgives nothing is quick, and each typo is worth at least one more letter.
    typos = options.typos_forgiven(letters.size)
    exact = @reach(letters, 0, exact)
    count = @reach(letters, typos, max(exact + typos, options.letters_to_skip(typos)))
    if count >= letters.size { return size }

    settled = history.settled_at(size, count + 1)
    proof miss_is_final(self, history, letters[..count + 1], settled, size, options)
    size = settled - 1
    earlier = history.letters(size)
    shared = earlier.common_prefix(letters).size

    // This only goes around again in a run of combining characters that were sorted.
    if shared == earlier.size { return size }
    (letters, exact) = (earlier, min(exact, shared))
  }
}

// Returns how many first letters are taken to match with `typos`, without a search. In a large
// alphabet, the slowest searches are those that are too short for the hints to help. So none of
// those is made with more typos than its letters are forgiven.
fn Options.letters_to_skip(self, typos: Size) -> Int {
  min(typos * @letters_per_typo, hinted_size) - 1
}

// Returns how many of the first letters are within `typos` of an entry, taking `least` on trust. It
// tries longer and longer strides, since matching usually stops soon after that.
fn Vocabulary.reach(self, letters: [Char], typos: Size, least: Size) -> Size {
  claim result >= letters.size or not @has_entry_within(letters[..result + 1], typos)

  var low = least, high = letters.size + 1, stride = 1
  while high - low > 1 {
    invariant high > letters.size or not @has_entry_within(letters[..high], typos)

    count = low + min(stride, (high - low) / 2)
    if @may_match(letters[..count], typos) {
      (low, stride) = (count, 2 * (count - low))
    } else {
      high = count
    }
  }

  low
}

// Returns the first byte of the character that a byte is in.
fn boundary_at(text: Str, byte: Size) -> Size {
  claim result <= byte and text.is_boundary(result)
  claim every later in result + 1..=byte { not text.is_boundary(later) }

  text.first_bytes(byte).size
}

fn Vocabulary.may_match(self, letters: [Char], typos: Size) -> Bool {
  claim result or not @has_entry_within(letters, typos)

  picks = @store.search(letters, Pattern.new(letters), typos, limit: 1)
  proof if picks.size() == 0 {
    match (@store, picks) {
      (:phrase_start(tree), :phrases(list)) => none_is_missed(self, tree, [], list, letters, typos)
      (:any_word(words), :tails(list)) => no_tail_is_missed(self, words, [], list, letters, typos)
      else => {}
    }
  }

  picks.size() > 0
}
