// The same as answers.stet, for a vocabulary that matches at any word. None of this is compiled.
part of completion

spec fn Completion.reports_tail<V: Owned + Equal>(
  self,
  pick: Pick<Frozen<Whole<V>>>,
  names: Names,
  letters: [Char],
) -> Bool {
  Entry { standing, value: whole } = pick.entry
  @phrase == whole.phrase
    and @typos == pick.typos
    and @weight == standing.weight
    and identical(@value, whole.item)
    and (not has_name(names, standing.serial)
      or (text_in(names.name_at(standing.serial)).utf8() is some(tail)
        and @is_marked_from(tail, letters)
        and (not @phrase.bytes.ends_with(tail.bytes) or @before + @typed + @rest == @phrase)))
}

spec fn Vocabulary.has_word_answer(
  self,
  words: WordTree<V>,
  found: [Completion<V>],
  list: Shortlist<Frozen<Whole<V>>>,
  letters: [Char],
  forgiven: Int,
) -> Bool {
  opaque

  claim if result {
    @has_words(words)
      and found.size == list.picks.size
      and forgiven <= 1 << 56
      and has_no_tag(letters)
  }

  @has_words(words)
    and has_no_tag(letters)
    and found.size == list.picks.size
    and forgiven <= 1 << 56
    and (every at in 0..found.size {
      found[at].reports_tail(list.picks[at], words.tails.names, letters)
    })
    and has_stored_picks(list, words.tails, forgiven)
    and covers_matches(list, words.tails, letters, forgiven)
}

spec fn Vocabulary.has_words(self, words: WordTree<V>) -> Bool {
  @store is :any_word(own) and identical(own, words) and words.is_valid()
}

spec fn has_no_tag(letters: [Char]) -> Bool {
  every letter in letters { not is_tag_letter(letter) }
}

// A tail that's within the typos forgiven is covered with just as many, whatever its tag.
proof fn tail_is_covered<V: Owned + Equal>(
  vocabulary: Vocabulary<V>,
  words: WordTree<V>,
  found: [Completion<V>],
  list: Shortlist<Frozen<Whole<V>>>,
  letters: [Char],
  forgiven: Int,
  place: Int,
  tail: Int,
) {
  require vocabulary.has_word_answer(words, found, list, letters, forgiven),
    words.has_tail(place, tail)

  (group, serial) = (words.groups[place], words.serial(place, tail))
  tails = tails_of(group.whole.phrase)
  claim tails.size == group.names.size
  claim if fewest_typos(letters, key_of(tails[tail])) <= forgiven {
    words.tails.catalog.entries.get(serial) is some(entry)
      and list.covers(entry, fewest_typos(letters, key_of(tails[tail])))
  }

  name = group.names[tail]
  tail_is_stored(words, place, tail)
  spelling_of_name(name, words.tails.names.key_at(serial))
  strays_change_nothing(letters, key_of(tails[tail]), tag_in(name).map(byte => Char(byte)))
  typos = fewest_typos(letters, key_of(tails[tail]))
  prove is_match(words.tails, serial, letters, typos)
  prove covers_matches(list, words.tails, letters, forgiven)
}

// Whether a completion is of the entry at a place, and is marked from this tail of it.
spec fn Vocabulary.is_from(
  self,
  found: Completion<V>,
  place: Int,
  tail: Int,
  letters: [Char],
) -> Bool {
  tails = tails_of(found.phrase)
  0 <= place < @rows().size
    and found.shows(@rows()[place])
    and (if @place_of(found) is some(own) { own == place } else { not equals_itself(found.value) })
    and 0 <= tail < tails.size
    and found.is_marked_from(tails[tail], letters)
    and found.before + found.typed + found.rest == found.phrase
}

proof fn pick_is_a_tail<V: Owned + Equal>(
  vocabulary: Vocabulary<V>,
  words: WordTree<V>,
  found: [Completion<V>],
  list: Shortlist<Frozen<Whole<V>>>,
  letters: [Char],
  forgiven: Int,
  at: Int,
) {
  require vocabulary.has_word_answer(words, found, list, letters, forgiven), 0 <= at < found.size

  pick = list.picks[at]
  serial = pick.entry.standing.serial
  (place, tail) = (words.tail_for(serial).0, words.tail_for(serial).1)
  claim words.has_tail(place, tail) and words.serial(place, tail) == serial
  claim identical(pick.entry.value, words.groups[place].whole)
    and pick.entry.standing.weight == words.groups[place].weight
  claim found[at].phrase == pick.entry.value.phrase
    and identical(found[at].value, pick.entry.value.item)
    and found[at].weight == pick.entry.standing.weight
    and found[at].typos == pick.typos <= forgiven
  claim vocabulary.is_from(found[at], place, tail, letters)

  prove found[at].reports_tail(pick, words.tails.names, letters)
      and has_stored_picks(list, words.tails, forgiven) by {
    unfold vocabulary.has_word_answer(words, found, list, letters, forgiven)
  }

  in_catalog(words.tails, pick.entry)
  stored_is_a_tail(words, serial)
  tail_is_stored(words, place, tail)
  only_row(words.rows, found[at].phrase.bytes, found[at].value)
}

// Another tail of a pick's entry has no fewer typos, and more if it's earlier. Otherwise the pass
// for its typos would have put it in the pick's place.
proof fn pick_is_the_best_tail<V: Owned + Equal>(
  vocabulary: Vocabulary<V>,
  words: WordTree<V>,
  found: [Completion<V>],
  list: Shortlist<Frozen<Whole<V>>>,
  letters: [Char],
  forgiven: Int,
  at: Int,
  other: Int,
) {
  require vocabulary.has_word_answer(words, found, list, letters, forgiven), 0 <= at < found.size
  require 0 <= other < tails_of(found[at].phrase).size

  serial = list.picks[at].entry.standing.serial
  typos = fewest_typos(letters, key_of(tails_of(found[at].phrase)[other]))
  claim typos > found[at].typos or (typos == found[at].typos and other >= words.tail_for(serial).1)

  (place, tail) = words.tail_for(serial)
  pick_is_a_tail(vocabulary, words, found, list, letters, forgiven, at)
  tail_is_covered(vocabulary, words, found, list, letters, forgiven, place, tail)
  tail_is_covered(vocabulary, words, found, list, letters, forgiven, place, other)
  tail_is_stored(words, place, other)
  tails_in_order(words, place, other, place, tail)

  // The list has a value only once, so it's this very pick that covers the other tail.
  if typos <= forgiven {
    prove list.picks[at].is_as_good_as(
      words.tails.catalog.entries[words.serial(place, other)],
      typos,
    )
  }
}

proof fn tails_are_true<V: Owned + Equal>(
  vocabulary: Vocabulary<V>,
  words: WordTree<V>,
  found: [Completion<V>],
  list: Shortlist<Frozen<Whole<V>>>,
  letters: [Char],
  forgiven: Int,
) {
  require vocabulary.has_word_answer(words, found, list, letters, forgiven)
  claim every at in 0..found.size {
    one = found[at]
    (any row in vocabulary.rows() { one.shows(row) })
      and (not equals_itself(one.value)
        or weight_in(vocabulary.rows(), one.phrase.bytes, one.value) == one.weight)
      and one.before + one.typed + one.rest == one.phrase
      and vocabulary.is_marked(one, letters)
      and one.typos == fewest_at_any(letters, tails_of(one.phrase)) <= forgiven
  } by {
    (tails, tail) =
      (tails_of(found[at].phrase), words.tail_for(list.picks[at].entry.standing.serial).1)
    pick_is_a_tail(vocabulary, words, found, list, letters, forgiven, at)
    prove every other in 0..tails.size {
      typos = fewest_typos(letters, key_of(tails[other]))
      typos > found[at].typos or (typos == found[at].typos and other >= tail)
    } by {
      pick_is_the_best_tail(vocabulary, words, found, list, letters, forgiven, at, other)
    }

    prove every other in tails {
      other.size <= tails[tail].size or fewest_typos(letters, key_of(other)) > found[at].typos
    }
  }
}

// A pick that's as good as a tail is ahead of that tail's entry.
proof fn pick_is_ahead<V: Owned + Equal>(
  vocabulary: Vocabulary<V>,
  words: WordTree<V>,
  found: [Completion<V>],
  list: Shortlist<Frozen<Whole<V>>>,
  letters: [Char],
  forgiven: Int,
  at: Int,
  place: Int,
  tail: Int,
  typos: Int,
) {
  require vocabulary.has_word_answer(words, found, list, letters, forgiven),
    0 <= at < found.size,
    words.has_tail(place, tail)

  (pick, row) = (list.picks[at], vocabulary.rows()[place])
  claim words.tails.catalog.entries.get(words.serial(place, tail)) is some(entry)
    and (vocabulary.is_ahead(found[at], typos, place) or not pick.is_as_good_as(entry, typos))
    and (found[at].value == row.value or found[at].shows(row) or not is_repeat(pick.entry, entry))

  (own, own_tail) = words.tail_for(pick.entry.standing.serial)
  pick_is_a_tail(vocabulary, words, found, list, letters, forgiven, at)
  tail_is_stored(words, place, tail)
  tails_in_order(words, place, tail, own, own_tail)
}

proof fn tails_are_in_order<V: Owned + Equal>(
  vocabulary: Vocabulary<V>,
  words: WordTree<V>,
  found: [Completion<V>],
  list: Shortlist<Frozen<Whole<V>>>,
  letters: [Char],
  forgiven: Int,
) {
  require vocabulary.has_word_answer(words, found, list, letters, forgiven)
  claim every later: Int, earlier: Int {
    if 0 <= earlier < later < found.size {
      found[earlier].value != found[later].value
        and found[earlier].is_as_good_as(found[later].typos, found[later].weight)
        and if vocabulary.place_of(found[later]) is some(place) {
          vocabulary.is_ahead(found[earlier], found[later].typos, place)
        } else {
          true
        }
    }
  } by {
    (place, tail) = words.tail_for(list.picks[later].entry.standing.serial)
    pick_is_a_tail(vocabulary, words, found, list, letters, forgiven, later)
    tail_is_stored(words, place, tail)
    pick_is_ahead(
      vocabulary,
      words,
      found,
      list,
      letters,
      forgiven,
      earlier,
      place,
      tail,
      found[later].typos,
    )
  }
}

proof fn tail_is_served<V: Owned + Equal>(
  vocabulary: Vocabulary<V>,
  words: WordTree<V>,
  found: [Completion<V>],
  list: Shortlist<Frozen<Whole<V>>>,
  letters: [Char],
  forgiven: Int,
  phrase: Str,
  place: Int,
) {
  tails = tails_of(phrase)
  typos = fewest_at_any(letters, tails)

  require vocabulary.has_word_answer(words, found, list, letters, forgiven),
    0 <= place < vocabulary.rows().size,
    vocabulary.rows()[place].phrase == phrase.bytes,
    typos <= forgiven

  claim vocabulary.is_served(place, typos, found, list.limit)

  tail = tails.find_where(text => fewest_typos(letters, key_of(text)) == typos) else -1
  row_has_whole_phrase(words, place)
  prove words.groups[place].whole.phrase == phrase
  tail_is_covered(vocabulary, words, found, list, letters, forgiven, place, 0)
  tail_is_covered(vocabulary, words, found, list, letters, forgiven, place, tail)
  (entry, row) = (words.tails.catalog.entries[words.serial(place, tail)], vocabulary.rows()[place])
  prove every at in 0..found.size {
    pick = list.picks[at]
    (vocabulary.is_ahead(found[at], typos, place) or not pick.is_as_good_as(entry, typos))
      and (found[at].value == row.value or found[at].shows(row) or not is_repeat(pick.entry, entry))
  } by {
    pick_is_ahead(vocabulary, words, found, list, letters, forgiven, at, place, tail, typos)
  }

  unfold vocabulary.is_served(place, typos, found, list.limit)
}

proof fn no_tail_is_missed<V: Owned + Equal>(
  vocabulary: Vocabulary<V>,
  words: WordTree<V>,
  found: [Completion<V>],
  list: Shortlist<Frozen<Whole<V>>>,
  letters: [Char],
  forgiven: Int,
) {
  require vocabulary.has_word_answer(words, found, list, letters, forgiven)
  claim every phrase: Text, place: Size {
    typos = fewest_at_any(letters, tails_of(phrase))
    if vocabulary.rows().get(place) is some(row)
        and row.phrase == phrase.bytes
        and typos <= forgiven {
      vocabulary.is_served(place, typos, found, list.limit)
    }
  } by {
    tail_is_served(vocabulary, words, found, list, letters, forgiven, phrase, place)
  }
}
