// Turns what's proved of a search into the claims on `complete`. None of this is compiled.
part of completion

spec fn has_phrase(phrases: Phrases, serial: Int) -> Bool {
  phrases.has(serial) and phrases.key_at(serial).is_for(phrases.phrase_at(serial))
}

spec fn Completion.reports(self, pick: Pick<V>, phrases: Phrases, letters: [Char]) -> Bool {
  serial = pick.entry.standing.serial
  @typed + @rest == @phrase
    and @typos == pick.typos
    and @weight == pick.entry.standing.weight
    and identical(@value, pick.entry.value)
    and (not has_phrase(phrases, serial)
      or (@phrase.bytes == phrases.phrase_at(serial) and @is_marked_for(letters)))
}

spec fn Vocabulary.has_answer(
  self,
  found: [Completion<V>],
  list: Shortlist<V>,
  letters: [Char],
  forgiven: Int,
) -> Bool {
  found.size == list.picks.size
    and forgiven <= 1 << 56
    and (every at in 0..found.size { found[at].reports(list.picks[at], @tree.phrases, letters) })
    and has_stored_picks(list, @tree, forgiven)
    and covers_matches(list, @tree, letters, forgiven)
}

spec fn Vocabulary.serial_at(self, place: Int) -> Int { @tree.catalog.serials.get(place) else -1 }

spec fn Vocabulary.has_row_for(self, found: Completion<V>, serial: Int) -> Bool {
  (any place in 0..@rows().size { @serial_at(place) == serial })
    and (every place in 0..@rows().size {
      if @serial_at(place) == serial { found.shows(@rows()[place]) }
    })
    and if @place_of(found) is some(place) {
      @serial_at(place) == serial
    } else {
      not equals_itself(found.value)
    }
}

proof fn report_is_a_row<V: Owned + Equal>(
  words: Vocabulary<V>,
  found: Completion<V>,
  pick: Pick<V>,
  letters: [Char],
) {
  serial = pick.entry.standing.serial

  require found.reports(pick, words.tree.phrases, letters),
    identical(words.tree.catalog.entries.get(serial), some(pick.entry))

  claim words.has_row_for(found, serial) and found.is_marked_for(letters)
  claim words.tree.phrases.key_at(serial).spelling() == key_of(found.phrase)

  unfold words.tree.catalog.is_valid(words.tree.phrases)
  prove has_phrase(words.tree.phrases, serial)
}

proof fn reports_are_true<V: Owned + Equal>(
  words: Vocabulary<V>,
  found: [Completion<V>],
  list: Shortlist<V>,
  letters: [Char],
  forgiven: Int,
) {
  require words.has_answer(found, list, letters, forgiven)
  claim every at in 0..found.size {
    words.has_row_for(found[at], list.picks[at].entry.standing.serial)
      and found[at].is_marked_for(letters)
      and found[at].typos == fewest_typos(letters, key_of(found[at].phrase))
  } by {
    (pick, typos) = (list.picks[at], fewest_typos(letters, key_of(found[at].phrase)))
    report_is_a_row(words, found[at], pick, letters)

    // The pass for its true typos covered it, so it couldn't be listed with more.
    prove is_covered(list, words.tree, pick.entry.standing.serial, typos)
  }
}

proof fn row_is_served<V: Owned + Equal>(
  words: Vocabulary<V>,
  found: [Completion<V>],
  list: Shortlist<V>,
  letters: [Char],
  forgiven: Int,
  phrase: Str,
  place: Int,
) {
  typos = fewest_typos(letters, key_of(phrase))

  require words.has_answer(found, list, letters, forgiven),
    0 <= place < words.rows().size,
    words.rows()[place].phrase == phrase.bytes,
    typos <= forgiven

  claim words.is_served(place, typos, found, list.limit)

  (tree, serial) = (words.tree, words.serial_at(place))
  prove tree.catalog.has_row(tree.phrases, place) by { unfold tree.catalog.is_valid(tree.phrases) }
  (entry, row) = (tree.catalog.entries[serial], words.rows()[place])
  spelling_of(phrase, tree.phrases.key_at(serial))
  prove is_covered(list, tree, serial, typos)
  prove every at in 0..found.size {
    pick = list.picks[at]
    (words.is_ahead(found[at], typos, place) or not pick.is_as_good_as(entry, typos))
      and (found[at].value == row.value or found[at].shows(row) or not is_repeat(pick.entry, entry))
  } by {
    in_catalog(tree, list.picks[at].entry)
  }
}

proof fn none_is_missed<V: Owned + Equal>(
  words: Vocabulary<V>,
  found: [Completion<V>],
  list: Shortlist<V>,
  letters: [Char],
  forgiven: Int,
) {
  require words.has_answer(found, list, letters, forgiven)
  claim every phrase: Text, place: Size {
    typos = fewest_typos(letters, key_of(phrase))
    if words.rows().get(place) is some(row) and row.phrase == phrase.bytes and typos <= forgiven {
      words.is_served(place, typos, found, list.limit)
    }
  } by {
    row_is_served(words, found, list, letters, forgiven, phrase, place)
  }
}
