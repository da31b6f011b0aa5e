// Finds the longest start of a text that still has a match, without trying each start in turn.
//
// Matching can stop and start again, since more typos are forgiven as more is typed. But a further
// letter never takes a typo away. So for one number of typos, a binary search finds where matching
// stops for good. If fewer are forgiven at that length, the search is repeated with those.
part of completion

// Returns the size in bytes of that start, or none if only those with no letters match.
fn Vocabulary.last_match<V: Owned + Equal + Copy>(self, typed: Str, options: Options) -> Size? {
  var size = typed.size
  loop {
    text = typed[..size]
    letter_count = letters_of(text).size
    if letter_count == 0 { return none }
    if not @complete(text, Options { ..options, limit: 1 }).is_empty() { return size }
    size = @next_to_try(text, options.typos_forgiven(letter_count))
  }
}

// For a text that isn't within `typos` of any entry, returns the size of a shorter start that may
// be. No start between the two is.
fn Vocabulary.next_to_try(self, text: Str, typos: Size) -> Size {
  var low = 0, high = text.size
  while high - low > 1 {
    middle = low + (high - low) / 2
    letters = lasting_letters(text.first_bytes(high), text.first_bytes(middle).size)
    if @may_match(letters, typos) { low = middle } else { high = middle }
  }

  text.first_bytes(low).size
}

fn Vocabulary.may_match(self, letters: [Char], typos: Size) -> Bool {
  pattern = Pattern.new(letters)
  match @store {
    :phrase_start(tree) => Search.run(tree, letters, pattern, typos, limit: 1).shortlist.is_full()
    :any_word(words) => {
      Search.run(words.tails, letters, pattern, typos, limit: 1).shortlist.is_full()
    }
  }
}
