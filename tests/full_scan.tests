// Compares the package with a list that's scanned in full, which shares none of its code.
import completion { Completion, Matching, Options, Session, Vocabulary }
import random
import ./plain_letters { plain_cut, plain_letters }
import ./plain_typos { typos_by_prefix }
import ./plain_words { plain_starts }

// Each put stores a new version, which `==` can't tell from the earlier ones.
type Value { id: Int, version: Int }

Value is Equal {
  fn equals(self, other: Value) -> Bool { @id == other.id }
}

// A byte of a phrase at which a match may start, and the letters from there on.
data Start { at: Int, letters: List<Char> }

data Row { phrase: Text, starts: List<Start>, value: Value, weight: Int }

// `end` is the number of letters in the longest match from `start` that has this few typos.
data Score { row: read Row, typos: Size, start: Int, end: Size }

// Rows are in the order that they were first stored.
type Model { matching: Matching, rows: List<Row> = [] }

fn Model.starts(self, phrase: Str) -> List<Start> {
  places: List<Int> = if @matching == :any_word { plain_starts(phrase) } else { [0] }
  places.map(at => Start { at, letters: plain_letters(phrase[at..]) })
}

fn Model.find(self, phrase: Str, id: Int) -> Int? {
  @rows.find_where(row => row.value.id == id and row.phrase == phrase)
}

fn Model.complete(self, typed: Str, options: Options) -> List<Completion<Value>> {
  letters = plain_letters(typed)
  var found = @rows.map(row => scored(row, letters)), seen = Set<Int>()
  found.retain(score => score.typos <= options.max_typos)
  found.retain(score => score.typos * options.letters_per_typo <= letters.size)
  found.sort_by(score => (score.typos, -i128(score.row.weight)))
  found.retain(score => seen.add(score.row.value.id))
  found.first_items(options.limit).map(score => marked(score))
}

fn scored(row: Row, typed: [Char]) -> Score {
  from row

  scores = row.starts.map(start => scored_from(row, start, typed))
  scores.min_by(score => (score.typos, score.start)) else panic("a phrase has its own start")
}

fn scored_from(row: Row, start: Start, typed: [Char]) -> Score {
  from row

  counts = typos_by_prefix(typed, start.letters)
  var end = 0
  for size, count in counts {
    if count <= counts[end] { end = size }
  }

  Score { row, typos: counts[end], start: start.at, end }
}

fn marked(score: Score) -> Completion<Value> {
  Row { phrase, value, weight, .. } = score.row
  cut = score.start + plain_cut(phrase[score.start..], score.end)
  Completion {
    phrase,
    before: phrase[..score.start],
    typed: phrase[score.start..cut],
    rest: phrase[cut..],
    typos: score.typos,
    weight,
    value,
  }
}

// Makes each change to both, and checks that they agree.
type Pair { vocabulary: Vocabulary<Value>, model: Model, version: Int = 0 }

fn Pair.new(matching: Matching) -> Pair {
  Pair { vocabulary: Vocabulary.new(matching), model: Model { matching } }
}

fn Pair.put(edit self, phrase: Str, id: Int, weight: Int) {
  @version += 1
  value = Value { id, version: @version }
  @vocabulary.put(phrase, value, weight)
  match @model.find(phrase, id) {
    some(at) => @model.rows[at] = Row { ..@model.rows[at], value, weight }
    none => @model.rows.push(Row { phrase, starts: @model.starts(phrase), value, weight })
  }

  expect @vocabulary.size == @model.rows.size and @vocabulary.weight(phrase, value) == weight
}

fn Pair.remove(edit self, phrase: Str, id: Int) {
  value = Value { id, version: 0 }
  found = @model.find(phrase, id)
  if found is some(at) { _ = @model.rows.remove(at) }
  expect @vocabulary.remove(phrase, value) == (found is not none)
  expect @vocabulary.size == @model.rows.size and @vocabulary.weight(phrase, value) is none
}

fn Pair.compare(self, typed: Str, options: Options) {
  (found, scanned) = (@vocabulary.complete(typed, options), @model.complete(typed, options))
  expect found == scanned
  expect found.map(one => one.value.version) == scanned.map(one => one.value.version)
}

// With so few letters, values and weights, there are many near misses, repeats and ties.
type Letter = Char where it is 'a'..='c' | 'A' | ' ' | '#'
type Few = Int where 0 <= it <= 4
type Step = put(List<Letter>, Few, Few) | remove(List<Letter>, Few) | complete(List<Letter>)

fn spelled(letters: [Letter]) -> Text { letters.map(letter => "{letter}").join("") }

test "any changes and options give what a full scan gives" (
  steps: List<Step>,
  limit: Few,
  max_typos: Few,
  spacing: Few,
) {
  var pair = Pair.new(each(Matching.all))
  for step in steps {
    match step {
      :put(letters, value, weight) => pair.put(spelled(letters), value, weight - 2)
      :remove(letters, value) => pair.remove(spelled(letters), value)
      :complete(letters) => {
        pair.compare(spelled(letters), Options { limit, max_typos, letters_per_typo: spacing + 1 })
      }
    }
  }
}

fn random_word(edit rng: random.Rng) -> Text {
  List.filled_by(rng.below(9), _ => ["a", "b", "c", "d", "A", " "][rng.below(6)]).join("")
}

// A run of `rounds` rounds, each with `changes` changes. While it's growing, a change stores a new
// phrase and then updates an entry or, one time in `removal_odds`, removes it. Later ones only
// remove.
data Plan {
  rounds: Int,
  growing_rounds: Int,
  changes: Int,
  removal_odds: Int,
  value_count: Int,
  weights: List<Int>,
}

fn Plan.some_weight(self, edit rng: random.Rng) -> Int { @weights[rng.below(@weights.size)] }

fn weights_below(end: Int) -> List<Int> { List.filled_by(end, weight => weight) }

// Follows a plan with each kind of vocabulary, and compares one search after each round.
fn grow_and_shrink(
  plan: Plan,
  edit rng: random.Rng,
  some_phrase: fn(edit random.Rng) -> Text,
  some_search: fn(edit random.Rng) -> (Text, Options),
) {
  var pair = Pair.new(each(Matching.all))
  for round in 0..plan.rounds {
    is_growing = round < plan.growing_rounds
    for _ in 0..plan.changes {
      if is_growing {
        pair.put(some_phrase(edit rng), rng.below(plan.value_count), plan.some_weight(edit rng))
      }

      row = rng.choice(pair.model.rows) else continue
      if not is_growing or rng.below(plan.removal_odds) == 0 {
        pair.remove(row.phrase, row.value.id)
      } else {
        pair.put(row.phrase, row.value.id, plan.some_weight(edit rng))
      }
    }

    (typed, options) = some_search(edit rng)
    pair.compare(typed, options)
  }
}

// Generated lists are short, and seldom give the search much to skip.
test "a vocabulary agrees with a full scan as it grows to hundreds of entries and shrinks again" {
  plan = Plan {
    rounds: 120,
    growing_rounds: 70,
    changes: 5,
    removal_odds: 5,
    value_count: 60,
    weights: weights_below(20),
  }

  var seeded = random.new(u64(each(0..4)))
  grow_and_shrink(plan, edit seeded, random_word, rng => {
    typed = random_word(edit rng)
    (limit, max_typos) = (1 + rng.below(12), rng.below(4))
    (typed, Options { limit, max_typos, letters_per_typo: 1 + rng.below(3) })
  })
}

// Each of these is spelled with a few characters, which are chosen to be awkward in their own way.
const alphabets: List<Text> = [
  "abc",
  "abcdefghijkl",
  "aAéß\u{301}\r\n",
  "a\0_[~\u{7f}",
  "aжЖй中한😀",
  "고과괅가까ㄱㄺㅏ\u{1100}\u{1169}\u{11af}",
  "azZB' -\t—\u{301}",
  "ab #¿’€",
]

fn random_text(edit rng: random.Rng, alphabet: [Char], size: Int) -> Text {
  Text.from_chars(List.filled_by(size, _ => alphabet[rng.below(alphabet.size)]))
}

// The early words are the common ones, so many phrases start alike, and some are the same.
fn random_phrase(edit rng: random.Rng, words: [Text]) -> Text {
  List.filled_by(1 + rng.below(3), _ => words[rng.below(1 + rng.below(words.size))]).join(" ")
}

// Returns a prefix of a phrase, with up to three typos.
fn mistyped(edit rng: random.Rng, phrase: Str, alphabet: [Char]) -> Text {
  var keys = phrase.char_list()
  keys.truncate(max(rng.below(keys.size + 1), rng.below(keys.size + 4)))
  for _ in 0..min(rng.below(4), keys.size) {
    at = rng.below(keys.size)
    key = alphabet[rng.below(alphabet.size)]
    match rng.below(4) {
      0 => keys.insert(at, key)
      1 => _ = keys.remove(at)
      2 if at > 0 => keys.swap(at, at - 1)
      else => keys[at] = key
    }
  }

  Text.from_chars(keys)
}

test "long phrases that share their words agree with a full scan, in any alphabet" {
  alphabet = alphabets[each(0..alphabets.size)].char_list()
  plan = Plan {
    rounds: 40,
    growing_rounds: 25,
    changes: 30,
    removal_odds: 4,
    value_count: 400,
    weights: weights_below(9),
  }

  var seeded = random.new(u64(each(0..8)))
  words =
    List.filled_by(1 + seeded.below(60), _ => random_text(edit seeded, alphabet, seeded.below(12)))
  grow_and_shrink(
    plan,
    edit seeded,
    rng => random_phrase(edit rng, words),
    rng => {
      typed = mistyped(edit rng, random_phrase(edit rng, words), alphabet)
      (typed, Options { limit: 1 + rng.below(30), max_typos: 2 + rng.below(5) / 4 })
    },
  )
}

// The least Int is also the weight of `no_standing`, which stands for an empty branch.
const extreme_weights: List<Int> = [
  Int.min_value(),
  Int.min_value() + 1,
  Int.max_value(),
  Int.max_value() - 1,
  -1,
  0,
  1 << 32,
]

test "the least and greatest weights agree with a full scan, even if every entry has the least" {
  weights = extreme_weights[..each(1, 2, 3, extreme_weights.size)]
  plan = Plan {
    rounds: 80,
    growing_rounds: 50,
    changes: 8,
    removal_odds: 5,
    value_count: 60,
    weights,
  }

  var seeded = random.new(u64(weights.size))
  grow_and_shrink(plan, edit seeded, random_word, rng => {
    options = Options { limit: 1 + rng.below(70), max_typos: rng.below(4), letters_per_typo: 1 }
    (random_word(edit rng), options)
  })
}

fn any_weight(edit rng: random.Rng) -> Int {
  if rng.below(4) == 0 { return extreme_weights[rng.below(extreme_weights.size)] }
  (rng.below(1 << 32) - (1 << 31)) * (1 << 32) + rng.below(1 << 32)
}

// It takes this many for a depth to have several batches of nodes, and for hints to rule much out.
test "ten thousand entries of any weights agree with a full scan, until most are removed" {
  set_time_limit(120s)
  alphabet = "abcdefgh1_жé".char_list()
  var rng = random.new(1), pair = Pair.new(each(Matching.all))
  words = List.filled_by(2000, _ => random_text(edit rng, alphabet, 2 + rng.below(8)))
  for _ in 0..10_000 {
    pair.put(random_phrase(edit rng, words), rng.below(5000), any_weight(edit rng))
  }

  for round in 0..60 {
    for _ in 0..if round < 40 { 0 } else { 400 } {
      row = rng.choice(pair.model.rows) else continue
      pair.remove(row.phrase, row.value.id)
    }

    wanted = rng.choice(pair.model.rows) else continue
    typed = mistyped(edit rng, wanted.phrase, alphabet)
    pair.put(wanted.phrase, wanted.value.id, any_weight(edit rng))
    pair.compare(typed, Options { limit: 1 + rng.below(100), max_typos: 2 + rng.below(5) / 4 })
  }
}

data Shown { list: List<Completion<Value>>, is_kept: Bool }

// Types a text into an empty box, with a scan after each character, and remembers the last list.
fn Model.shown_after(self, typed: Str, options: Options) -> Shown {
  var text = "", list = @complete("", options), last = List<Completion<Value>>()
  for key in typed.chars {
    if not list.is_empty() and not plain_letters(text).is_empty() { last = list }
    text.push_char(key)
    list = @complete(text, options)
  }

  is_kept = list.is_empty() and not last.is_empty()
  Shown { list: if is_kept { last } else { list }, is_kept }
}

fn Pair.compare_session(self, session: Session) {
  found = session.suggestions(@vocabulary)
  Shown { list, is_kept } = @model.shown_after(session.typed, session.options)
  expect found == list and session.is_kept(@vocabulary) == is_kept
  expect found.map(one => one.value.version) == list.map(one => one.value.version)
}

type Word = List<Letter> where it.size <= 12
type Action = put(Word, Few, Few) | remove(Few) | press(Letter) | backspace | paste(Word)

test "a session that keeps its last list gives what a scan after every key would" (
  actions: List<Action>,
  limit: Few,
  max_typos: Few,
  spacing: Few,
) {
  options = Options { limit, max_typos, letters_per_typo: spacing + 1 }
  var pair = Pair.new(each(Matching.all)), session = Session.new(options, :keep_last)
  for action in actions {
    match action {
      :put(letters, value, weight) => pair.put(spelled(letters), value, weight)
      :remove(at) => if pair.model.rows.get(at) is some(row) {
        pair.remove(row.phrase, row.value.id)
      }
      :press(key) => session.press(key)
      :backspace => session.backspace()
      :paste(letters) => session.set_typed(spelled(letters))
    }

    pair.compare_session(session)
  }
}

// In these, a later character can change the letters before it.
const shifting_alphabets: List<Text> = [
  "ий\u{306}\u{323}\u{35c}",
  "ก\u{e38}\u{e48}\u{34f}\u{301} ",
  "င\u{1037}\u{1039}\u{103a}\u{108d}",
]

// The first few of these are the ones that phrases have.
const sorted_codes = "\u{e48}\u{306}\u{e38}\u{323}\u{1dcd}\u{94d}\u{1cd4}".char_list()

test "a kept list agrees with a full scan in a run of combining characters, stored or not" {
  known = sorted_codes[..each(1, 3, sorted_codes.size)]
  var rng = random.new(u64(each(0..4))), pair = Pair.new(each(Matching.all))
  for _ in 0..25 {
    lead = ["и", "aи", "ab a"][rng.below(3)]
    pair.put(lead + random_text(edit rng, known, rng.below(8)), rng.below(20), rng.below(9))
    var session = Session.new(
      Options { limit: 3, max_typos: rng.below(4), letters_per_typo: 1 + rng.below(5) },
      :keep_last,
    )
    session.set_typed(lead + random_text(edit rng, sorted_codes, 20))
    pair.compare_session(session)
  }
}

test "a kept list agrees with a full scan for a mistyped phrase and more, in any alphabet" {
  choices = alphabets + shifting_alphabets
  alphabet = choices[each(0..choices.size)].char_list()
  var rng = random.new(u64(each(0..2))), pair = Pair.new(each(Matching.all))
  words = List.filled_by(20, _ => random_text(edit rng, alphabet, rng.below(6)))
  for _ in 0..25 {
    phrase = random_phrase(edit rng, words)
    pair.put(phrase, rng.below(20), rng.below(9))
    var session = Session.new(
      Options { limit: 3, max_typos: rng.below(4), letters_per_typo: 1 + rng.below(5) },
      :keep_last,
    )
    session.set_typed(mistyped(edit rng, phrase, alphabet) + random_text(edit rng, alphabet, 8))
    pair.compare_session(session)
  }
}
