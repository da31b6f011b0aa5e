// Turns what's proved of a search into the claims on `complete`. None of this is compiled.
part of completion

spec fn Store.is_valid(self) -> Bool {
  match self {
    :phrase_start(tree) => tree.is_valid()
    :any_word(words) => words.is_valid()
  }
}

spec fn Store.rows(self) -> [Row<V>] {
  match self {
    :phrase_start(tree) => tree.catalog.rows
    :any_word(words) => words.rows
  }
}

// Whether these are what a search of a store should pick.
spec fn Picks.are_best(self, store: Store<V>, letters: [Char], typos: Int, limit: Int) -> Bool {
  match (store, self) {
    (:phrase_start(tree), :phrases(list)) => list.limit == limit
      and has_stored_picks(list, tree, typos)
      and covers_matches(list, tree, letters, typos)
    (:any_word(words), :tails(list)) => list.limit == limit
      and has_no_tag(letters)
      and has_stored_picks(list, words.tails, typos)
      and covers_matches(list, words.tails, letters, typos)
    else => false
  }
}

// Whether a completion is the one for the pick at a place.
spec fn Picks.is_reported(
  self,
  at: Int,
  found: Completion<V>,
  names: Names,
  letters: [Char],
) -> Bool {
  match self {
    :phrases(list) => list.picks.get(at) is some(pick) and found.reports(pick, names, letters)
    :tails(list) => list.picks.get(at) is some(pick) and found.reports_tail(pick, names, letters)
  }
}

spec fn Hit.has_its_key(self) -> Bool { @key.is_valid() and @key.spelling() == key_of(@tail) }

spec fn Vocabulary.has_tree(self, tree: Tree<V>) -> Bool {
  @store is :phrase_start(own) and identical(own, tree)
}

spec fn has_name(names: Names, serial: Int) -> Bool {
  names.has(serial) and names.key_at(serial).is_for(names.name_at(serial))
}

spec fn Completion.reports(self, pick: Pick<V>, names: Names, letters: [Char]) -> Bool {
  serial = pick.entry.standing.serial
  @before + @typed + @rest == @phrase
    and @typos == pick.typos
    and @weight == pick.entry.standing.weight
    and identical(@value, pick.entry.value)
    and (not has_name(names, serial)
      or (@phrase.bytes == names.name_at(serial) and @is_marked_from(@phrase, letters)))
}

spec fn Vocabulary.has_answer(
  self,
  tree: Tree<V>,
  found: [Completion<V>],
  list: Shortlist<V>,
  letters: [Char],
  forgiven: Int,
) -> Bool {
  @has_tree(tree)
    and found.size == list.picks.size
    and forgiven <= 1 << 56
    and (every at in 0..found.size { found[at].reports(list.picks[at], tree.names, letters) })
    and has_stored_picks(list, tree, forgiven)
    and covers_matches(list, tree, letters, forgiven)
}

spec fn serial_at<V: Owned + Equal>(tree: Tree<V>, place: Int) -> Int {
  tree.catalog.serials.get(place) else -1
}

spec fn Vocabulary.has_row_for(self, tree: Tree<V>, found: Completion<V>, serial: Int) -> Bool {
  (any place in 0..@rows().size { serial_at(tree, place) == serial })
    and (every place in 0..@rows().size {
      if serial_at(tree, place) == serial { found.shows(@rows()[place]) }
    })
    and if @place_of(found) is some(place) {
      serial_at(tree, place) == serial
    } else {
      not equals_itself(found.value)
    }
}

proof fn report_is_a_row<V: Owned + Equal>(
  words: Vocabulary<V>,
  tree: Tree<V>,
  found: Completion<V>,
  pick: Pick<V>,
  letters: [Char],
) {
  serial = pick.entry.standing.serial

  require words.has_tree(tree),
    found.reports(pick, tree.names, letters),
    identical(tree.catalog.entries.get(serial), some(pick.entry))

  claim words.has_row_for(tree, found, serial) and found.is_marked_from(found.phrase, letters)
  claim tree.names.key_at(serial).spelling() == key_of(found.phrase)

  unfold tree.catalog.is_valid(tree.names)
  prove has_name(tree.names, serial)
}

proof fn reports_are_true<V: Owned + Equal>(
  words: Vocabulary<V>,
  tree: Tree<V>,
  found: [Completion<V>],
  list: Shortlist<V>,
  letters: [Char],
  forgiven: Int,
) {
  require words.has_answer(tree, found, list, letters, forgiven)
  claim every at in 0..found.size {
    words.has_row_for(tree, found[at], list.picks[at].entry.standing.serial)
      and found[at].is_marked_from(found[at].phrase, letters)
      and found[at].typos == fewest_typos(letters, key_of(found[at].phrase))
  } by {
    (pick, typos) = (list.picks[at], fewest_typos(letters, key_of(found[at].phrase)))
    report_is_a_row(words, tree, found[at], pick, letters)

    // The pass for its true typos covered it, so it couldn't be listed with more.
    prove is_covered(list, tree, pick.entry.standing.serial, typos)
  }
}

proof fn row_is_served<V: Owned + Equal>(
  words: Vocabulary<V>,
  tree: Tree<V>,
  found: [Completion<V>],
  list: Shortlist<V>,
  letters: [Char],
  forgiven: Int,
  phrase: Str,
  place: Int,
) {
  typos = fewest_typos(letters, key_of(phrase))

  require words.has_answer(tree, found, list, letters, forgiven),
    0 <= place < words.rows().size,
    words.rows()[place].phrase == phrase.bytes,
    typos <= forgiven

  claim words.is_served(place, typos, found, list.limit)

  serial = serial_at(tree, place)
  prove tree.catalog.has_row(tree.names, place) by { unfold tree.catalog.is_valid(tree.names) }
  (entry, row) = (tree.catalog.entries[serial], words.rows()[place])
  spelling_of(phrase, tree.names.key_at(serial))
  prove is_covered(list, tree, serial, typos)
  prove every at in 0..found.size {
    pick = list.picks[at]
    (words.is_ahead(found[at], typos, place) or not pick.is_as_good_as(entry, typos))
      and (found[at].value == row.value or found[at].shows(row) or not is_repeat(pick.entry, entry))
  } by {
    in_catalog(tree, list.picks[at].entry)
  }
}

proof fn none_is_missed<V: Owned + Equal>(
  words: Vocabulary<V>,
  tree: Tree<V>,
  found: [Completion<V>],
  list: Shortlist<V>,
  letters: [Char],
  forgiven: Int,
) {
  require words.has_answer(tree, found, list, letters, forgiven)
  claim every phrase: Text, place: Size {
    typos = fewest_typos(letters, key_of(phrase))
    if words.rows().get(place) is some(row) and row.phrase == phrase.bytes and typos <= forgiven {
      words.is_served(place, typos, found, list.limit)
    }
  } by {
    row_is_served(words, tree, found, list, letters, forgiven, phrase, place)
  }
}
