// Completes a partly typed phrase from a weighted vocabulary, forgiving typos.
//
// The terms that the claims use are defined in src/proofs/terms.stet.

pub module

part src/last_match, src/marking, src/store
part src/proofs/answers, src/proofs/matches, src/proofs/terms, src/proofs/word_answers

import ./src/band { max_band_typos }
import ./src/buckets { Entry }
import ./src/combining { unknown_are_typos }
import ./src/hints { hinted_size }
import ./src/history { History, is_steady, letters_stay, prefix_is_steady }
import ./src/keys { Folded, PackedKey, folded_is_for, letters_in, spelling_of, spelling_of_name }
import ./src/letters { cut_after_letters, end_of_letters, key_of, letters_of }
import ./src/matcher { longest_match }
import ./src/names { Names }
import ./src/pattern { Pattern }
import ./src/proofs/catalog {
  find_row, only_row, rows_with, rows_without, weight_after_put, weight_after_remove, weight_in,
}
import ./src/proofs/quests { is_match }
import ./src/search { Search, covers_matches, has_stored_picks, in_catalog, is_covered }
import ./src/shortlist { Pick, Shortlist, is_repeat }
import ./src/tags { is_tag, is_tag_letter, parts_of, tag_in, text_in }
import ./src/tree { Tree }
import ./src/typos { fewest_typos, is_longest_match, strays_change_nothing, typos_only_grow }
import ./src/word_tree {
  Whole, WordTree, row_has_whole_phrase, stored_is_a_tail, tail_is_stored, tails_in_order,
}
import ./src/words { tails_of }

// `limit` is the most completions to return. One typo is forgiven for every `letters_per_typo`
// letters typed, up to `max_typos`, since a typo in the first letter or two would match anything.
pub data Options { limit: Size = 5, max_typos: Size = 2, letters_per_typo: LetterCount = 3 }

pub type LetterCount = Size where it >= 1

fn Options.typos_forgiven(self, letter_count: Size) -> Size {
  min(@max_typos, letter_count / @letters_per_typo)
}

// Where a match may start: only at the start of a phrase, or also at any of its first 64 words
// and at their signs, such as the # of "I love #rust".
pub type Matching = phrase_start | any_word

// `phrase` is as it was stored, and is `before`, `typed` and `rest` in that order. `typed` is the
// part to highlight, which stands for what was typed, give or take `typos`. `before` is empty for a
// match at the start of the phrase.
pub data Completion<V: Owned> {
  phrase: Text,
  before: Text = "",
  typed: Text,
  rest: Text,
  typos: Size,
  weight: Int,
  value: V,
}

// A set of entries, each of which is a phrase and a value, with a weight. A value can be stored
// under several phrases, and a phrase can have several values. `size` counts the entries.
pub type Vocabulary<V: Owned + Equal> { store: Store<V>, pub readonly size: Size }
  claim @store.is_valid() and @size == @store.rows().size
  // This asks more: that no best is too high, and that no room is lost.
  tested claim @store.is_exact(@size)

pub fn Vocabulary.new(matching: Matching = :phrase_start) -> Vocabulary<V> {
  claim result.rows().size == 0 and result.matching() == matching
  claim every phrase: Text, value: V { result.weight(phrase, value) is none }

  store: Store<V> = match matching {
    :phrase_start => :phrase_start(Tree.new())
    :any_word => :any_word(WordTree.new())
  }

  Vocabulary { store, size: 0 }
}

// Stores a value under a phrase. If an equal one is under that exact phrase, its entry takes the
// new value and weight, and keeps its place in a tie. Entries under other phrases don't change.
pub fn Vocabulary.put(edit self, phrase: Str, take value: V, weight: Int) {
  claim terminates
  claim @matching() == (old self).matching()
  claim identical(@rows(), rows_with((old self).rows(), phrase.bytes, value, weight))
  claim if equals_itself(value) and @weight(phrase, value) returns now { now == some(weight) }
  claim every row in @rows() {
    if row.is_for(phrase.bytes, value) { identical(row.value, value) and row.weight == weight }
  }

  claim every other_phrase: Text, other_value: V {
    if @weight(other_phrase, other_value) returns now
        and (old self).weight(other_phrase, other_value) returns before {
      now == before or (other_phrase == phrase and other_value == value)
    }
  }

  proof folded_is_for(phrase)

  is_new = match edit @store {
    :phrase_start(tree) => tree.put(phrase.bytes, Folded(phrase).key(), value, weight)
    :any_word(words) => words.put(phrase, value, weight)
  }

  if is_new { @size += 1 }
}

// Removes a value from one phrase, and returns whether it was there.
pub fn Vocabulary.remove(edit self, phrase: Str, value: V) -> Bool {
  claim terminates
  claim @matching() == (old self).matching()
  claim identical(@rows(), rows_without((old self).rows(), phrase.bytes, value))
  claim if (old self).weight(phrase, value) returns before { result == (before is not none) }
  claim if @weight(phrase, value) returns now { now is none }
  claim every other_phrase: Text, other_value: V {
    if @weight(other_phrase, other_value) returns now
        and (old self).weight(other_phrase, other_value) returns before {
      now == before or (other_phrase == phrase and other_value == value)
    }
  }

  proof folded_is_for(phrase)
  proof weight_after_remove(@rows(), phrase.bytes, value, phrase.bytes, value)

  was_there = match edit @store {
    :phrase_start(tree) => tree.remove(phrase.bytes, Folded(phrase).key(), value)
    :any_word(words) => words.remove(phrase, value)
  }

  if was_there { @size -= 1 }
  was_there
}

// Returns the weight that a value has under a phrase, or none if it isn't stored there.
pub fn Vocabulary.weight(self, phrase: Str, value: V) -> Int? {
  claim result == weight_in(@rows(), phrase.bytes, value)

  match @store {
    :phrase_start(tree) => tree.weight(phrase.bytes, Folded(phrase).key(), value)
    :any_word(words) => words.weight(phrase, value)
  }
}

// Returns the best completions of `typed`: those with fewer typos first, then heavier ones, then
// those that were stored first. A value appears once, under its best phrase.
pub fn Vocabulary.complete<V: Owned + Equal + Copy>(
  self,
  typed: Str,
  options: Options = Options {},
) -> List<Completion<V>> {
  spec forgiven = options.allowance(key_of(typed).size)

  claim result.size <= options.limit
  claim every found in result {
    found.before + found.typed + found.rest == found.phrase and @is_marked(found, key_of(typed))
  }

  // Each completion is a stored entry, with its current weight and its true count of typos.
  claim every found in result {
    any row in @rows() { found.shows(row) }
  }

  claim every found in result {
    if equals_itself(found.value) and @weight(found.phrase, found.value) returns now {
      now == some(found.weight)
    }
  }

  claim every found in result {
    found.typos == @typos_to(typed, found.phrase) and found.typos <= forgiven
  }

  // They're in order, with no value twice, and a tie goes to the older entry.
  claim every later in 0..result.size {
    every earlier in 0..later {
      result[earlier].value != result[later].value
        and result[earlier].is_as_good_as(result[later].typos, result[later].weight)
    }
  }

  claim every later in 0..result.size {
    every earlier in 0..later {
      if @place_of(result[later]) is some(place) {
        @is_ahead(result[earlier], result[later].typos, place)
      }
    }
  }

  // A match is only left out for one with its value that's ahead, or for a full list of others.
  claim every phrase: Text, place: Size {
    typos = @typos_to(typed, phrase)
    if @rows().get(place) is some(row) and row.phrase == phrase.bytes and typos <= forgiven {
      @is_served(place, typos, result, options.limit)
    }
  }

  // The same, of whatever `weight` finds.
  claim every phrase: Text, value: V {
    typos = @typos_to(typed, phrase)
    if @weight(phrase, value) is some(weight) and typos <= forgiven {
      (any found in result { found.value == value and found.is_as_good_as(typos, weight) })
        or (result.size == options.limit
          and every found in result { found.is_as_good_as(typos, weight) })
    }
  }

  letters = letters_of(typed)
  pattern = Pattern.new(letters)
  picks = @store.search(letters, pattern, options.typos_forgiven(letters.size), options.limit)
  completions = picks.completions(@store.names(), letters, pattern)
  proof {
    match (@store, picks) {
      (:phrase_start(tree), :phrases(list)) => {
        reports_are_true(self, tree, completions, list, key_of(typed), forgiven)
        none_is_missed(self, tree, completions, list, key_of(typed), forgiven)
      }
      (:any_word(words), :tails(list)) => {
        tails_are_true(self, words, completions, list, key_of(typed), forgiven)
        tails_are_in_order(self, words, completions, list, key_of(typed), forgiven)
        no_tail_is_missed(self, words, completions, list, key_of(typed), forgiven)
      }
      else => {}
    }
  }

  completions
}

// What a session suggests when nothing matches: nothing, or the last list that did match.
pub type NoMatch = show_nothing | keep_last

// One search box. It remembers nothing about a vocabulary, which can therefore change between any
// two keystrokes, and any number of sessions can share one.
pub type Session {
  pub readonly typed: Text,
  pub readonly options: Options,
  pub readonly no_match: NoMatch,
}

pub fn Session.new(options: Options = Options {}, no_match: NoMatch = :show_nothing) -> Session {
  claim result.typed == "" and result.options == options and result.no_match == no_match

  Session { typed: "", options, no_match }
}

// Types one character at the end.
pub fn Session.press(edit self, key: Char) {
  claim @typed == old @typed + "{key}" and @options == old @options and @no_match == old @no_match

  @typed.push_char(key)
}

// Deletes the last character, if there is one. That undoes exactly one `press`, so an accent that
// was typed after its letter is deleted without it.
pub fn Session.backspace(edit self) {
  claim @options == old @options and @no_match == old @no_match
  claim if (old @typed).is_empty() {
    @typed.is_empty()
  } else {
    any key: Char { @typed + "{key}" == old @typed }
  }

  _ = @typed.pop()
}

// Replaces all that was typed, for a paste, an edit in the middle or a box that was cleared.
pub fn Session.set_typed(edit self, typed: Str) {
  claim @typed == typed and @options == old @options and @no_match == old @no_match

  @typed = typed
}

// Returns the best completions of what has been typed, from the vocabulary as it is now. If there
// are none, a session that keeps its last suggestions returns those of the last text that had any.
pub fn Session.suggestions<V: Owned + Equal + Copy>(
  self,
  vocabulary: Vocabulary<V>,
) -> List<Completion<V>> {
  claim if @no_match == :show_nothing or vocabulary.has_match(@typed, @options) {
    identical(result, vocabulary.complete(@typed, @options))
  }

  claim if @is_kept(vocabulary) {
    result.size > 0 and any size in 0..@typed.size {
      vocabulary.is_last_match(@typed, size, @options)
        and identical(result, vocabulary.complete(@typed[..size], @options))
    }
  } else {
    identical(result, vocabulary.complete(@typed, @options))
      and (result.size > 0) == (@options.limit > 0 and vocabulary.has_match(@typed, @options))
  }

  text = @typed[..@answered_size(vocabulary)]
  proof match_is_listed(vocabulary, text, @options)
  vocabulary.complete(text, @options)
}

// Whether `suggestions` gives a list that was kept, since nothing matches what has been typed.
pub fn Session.is_kept<V: Owned + Equal + Copy>(self, vocabulary: Vocabulary<V>) -> Bool {
  spec has_list_to_keep = @no_match == :keep_last
    and @options.limit > 0
    and not vocabulary.has_match(@typed, @options)
    and any size in 0..@typed.size { vocabulary.can_keep(@typed, size, @options) }

  claim has_list_to_keep or not result
  claim if is_steady(@typed) { result == has_list_to_keep }

  @answered_size(vocabulary) < @typed.size
}

// How many bytes of the text the suggestions are for. A kept list is worked out again each time, so
// it's never stale, and doesn't depend on how the text came about.
fn Session.answered_size<V: Owned + Equal + Copy>(self, vocabulary: Vocabulary<V>) -> Size {
  if @no_match == :show_nothing or @options.limit == 0 { return @typed.size }
  vocabulary.last_match(@typed, @options) else @typed.size
}
