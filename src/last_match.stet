// Finds the longest start of a text that still has a match, without trying each start in turn.
//
// Matching can stop and start again, since more typos are forgiven as more is typed. But a further
// letter never takes a typo away. So for one number of typos, a binary search finds where matching
// stops for good. If fewer are forgiven at that length, the search is repeated with those.
part of completion

// Returns the size in bytes of that start, or none if only those with no letters match.
fn Vocabulary.last_match<V: Owned + Equal + Copy>(self, typed: Str, options: Options) -> Size? {
  claim if result is some(size) { @is_last_match(typed, size, options) }
  claim if @can_keep(typed, typed.size, options) { result == some(typed.size) }
  claim if key_of(typed).size == 0 { result is none }
  claim if result is none and is_steady(typed) {
    every size in 0..=typed.size { not @can_keep(typed, size, options) }
  }

  var size = typed.size
  loop {
    invariant size == typed.size
      or (key_of(typed).size > 0 and not @can_keep(typed, typed.size, options))
    invariant if is_steady(typed) {
      every longer in size + 1..=typed.size { not @can_keep(typed, longer, options) }
    }

    text = typed[..size]
    letter_count = letters_of(text).size
    prove letter_count == key_of(text).size by { unfold key_of(text) }
    proof if is_steady(typed) { start_is_steady(typed, size) }
    if letter_count == 0 { return none }
    if @is_matched(text, options) { return size }

    typos = options.typos_forgiven(letter_count)
    next = @next_to_try(text, typos)
    prove every longer in next + 1..size {
      if is_steady(typed) and typed.is_boundary(longer) { not @has_match(typed[..longer], options) }
    } by {
      match_is_within(self, typed[..longer], options, typos)
    }

    size = next
  }
}

fn Vocabulary.is_matched<V: Owned + Equal + Copy>(self, typed: Str, options: Options) -> Bool {
  claim result == @has_match(typed, options)

  proof match_is_listed(self, typed, Options { ..options, limit: 1 })

  not @complete(typed, Options { ..options, limit: 1 }).is_empty()
}

// For a text that isn't within `typos` of any entry, returns the size of a shorter start that may
// be. No start between the two is.
fn Vocabulary.next_to_try(self, text: Str, typos: Size) -> Size {
  claim text.is_boundary(result)
  claim if is_steady(text) { @has_none_in(text, result + 1, text.size, typos) }

  var low = 0, high = text.size
  while high - low > 1 {
    invariant 0 <= low <= high <= text.size
    invariant if is_steady(text) { @has_none_in(text, high, text.size, typos) }

    middle = low + (high - low) / 2
    letters = lasting_letters(text[..boundary_at(text, high)], boundary_at(text, middle))
    if @may_match(letters, typos) {
      low = middle
    } else {
      prove every size in middle..high {
        if is_steady(text) and text.is_boundary(size) {
          not @has_entry_within(key_of(text[..size]), typos)
        }
      } by {
        no_match_is_final(self, letters, key_of(text[..size]), typos)
      }

      high = middle
    }
  }

  boundary_at(text, low)
}

// Returns the start of the character that a byte is in.
fn boundary_at(text: Str, byte: Size) -> Size {
  claim result <= byte and text.is_boundary(result)
  claim every later in result + 1..=byte { not text.is_boundary(later) }

  text.first_bytes(byte).size
}

fn Vocabulary.may_match(self, letters: [Char], typos: Size) -> Bool {
  claim result or not @has_entry_within(letters, typos)

  pattern = Pattern.new(letters)
  match @store {
    :phrase_start(tree) => {
      list = Search.run(tree, letters, pattern, typos, limit: 1).shortlist
      proof if list.picks.size == 0 { none_is_missed(self, tree, [], list, letters, typos) }
      list.is_full()
    }
    :any_word(words) => {
      if letters.any(is_tag_letter) { panic("folding leaves no capitals") }
      list = Search.run(words.tails, letters, pattern, typos, limit: 1).shortlist
      proof if list.picks.size == 0 { no_tail_is_missed(self, words, [], list, letters, typos) }
      list.is_full()
    }
  }
}
