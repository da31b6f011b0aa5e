// The tree that a vocabulary keeps its entries in, which is of one kind or the other.
part of completion

type Store<V: Owned + Equal> = phrase_start(Tree<V>) | any_word(WordTree<V>)

fn Store.is_exact(self, size: Int) -> Bool {
  match self {
    :phrase_start(tree) => tree.is_exact(size)
    :any_word(words) => words.is_exact(size)
  }
}

fn Store.names(self) -> read Names {
  match self {
    :phrase_start(tree) => tree.names
    :any_word(words) => words.tails.names
  }
}

// What a search of either kind of tree picked, best first.
type Picks<V: Owned + Equal> = phrases(Shortlist<V>) | tails(Shortlist<Frozen<Whole<V>>>)

fn Picks.size(self) -> Size {
  match self {
    :phrases(list) => list.picks.size
    :tails(list) => list.picks.size
  }
}

// Picks the best entries that are within `typos` of the letters, which `pattern` was made from.
fn Store.search(self, letters: [Char], pattern: Pattern, typos: Size, limit: Size) -> Picks<V> {
  from self

  claim if @is_valid() and pattern.is_valid() and pattern.typed == letters {
    result.are_best(self, letters, typos, limit)
  }

  match self {
    :phrase_start(tree) => :phrases(Search.run(tree, letters, pattern, typos, limit).shortlist)
    :any_word(words) => {
      // Tags are spelled in capitals, so a typed one could match a tag as if it were text. It's
      // only tested that folding leaves none, so the proof relies on this check.
      if letters.any(is_tag_letter) { panic("folding leaves no capitals") }
      :tails(Search.run(words.tails, letters, pattern, typos, limit).shortlist)
    }
  }
}
