// Compares the package with a list that's scanned in full, which shares none of its code.
import completion { Completion, Options, Vocabulary }
import random
import ./plain_typos { typos_by_prefix }

data Row { phrase: Text, value: Int, weight: Int }

// Rows are in the order that they were first stored. Phrases are ASCII.
type Model { rows: List<Row> = [] }

fn Model.find(self, phrase: Str, value: Int) -> Int? {
  @rows.find_where(row => row.phrase == phrase and row.value == value)
}

fn Model.complete(self, typed: Str, options: Options) -> List<Completion<Int>> {
  var found = @rows.map(row => scored(row, typed)), seen = Set<Int>()
  found.retain(completion => completion.typos <= options.max_typos)
  found.retain(completion => completion.typos * options.letters_per_typo <= typed.size)
  found.sort_by(completion => (completion.typos, -completion.weight))
  found.retain(completion => seen.add(completion.value))
  found.truncate(options.limit)
  found
}

fn scored(row: Row, typed: Str) -> Completion<Int> {
  Row { phrase, value, weight } = row
  counts = typos_by_prefix(typed.lower_ascii().char_list(), phrase.lower_ascii().char_list())
  var end = 0
  for size, count in counts {
    if count <= counts[end] { end = size }
  }

  Completion {
    phrase,
    typed: phrase[..end],
    rest: phrase[end..],
    typos: counts[end],
    weight,
    value,
  }
}

// Makes each change to both, and checks that they agree.
type Pair { vocabulary: Vocabulary<Int> = Vocabulary.new(), model: Model = Model {} }

fn Pair.put(edit self, phrase: Str, value: Int, weight: Int) {
  @vocabulary.put(phrase, value, weight)
  match @model.find(phrase, value) {
    some(at) => @model.rows[at].weight = weight
    none => @model.rows.push(Row { phrase, value, weight })
  }

  expect @vocabulary.size == @model.rows.size and @vocabulary.weight(phrase, value) == weight
}

fn Pair.remove(edit self, phrase: Str, value: Int) {
  found = @model.find(phrase, value)
  if found is some(at) { _ = @model.rows.remove(at) }
  expect @vocabulary.remove(phrase, value) == (found is not none)
  expect @vocabulary.size == @model.rows.size and @vocabulary.weight(phrase, value) is none
}

fn Pair.compare(self, typed: Str, options: Options) {
  expect @vocabulary.complete(typed, options) == @model.complete(typed, options)
}

// With so few letters, values and weights, there are many near misses, repeats and ties.
type Letter = Char where it is 'a'..='c' | 'A'
type Few = Int where 0 <= it <= 4
type Step = put(List<Letter>, Few, Few) | remove(List<Letter>, Few) | complete(List<Letter>)

fn spelled(letters: [Letter]) -> Text { letters.map(letter => "{letter}").join("") }

test "any changes and options give what a full scan gives" (
  steps: List<Step>,
  limit: Few,
  max_typos: Few,
  spacing: Few,
) {
  var pair = Pair {}
  for step in steps {
    match step {
      :put(letters, value, weight) => pair.put(spelled(letters), value, weight - 2)
      :remove(letters, value) => pair.remove(spelled(letters), value)
      :complete(letters) => {
        pair.compare(spelled(letters), Options { limit, max_typos, letters_per_typo: spacing + 1 })
      }
    }
  }
}

fn random_word(edit rng: random.Rng) -> Text {
  List.filled_by(rng.below(9), _ => ["a", "b", "c", "d", "A"][rng.below(5)]).join("")
}

// Generated lists are short, and seldom give the search much to skip.
test "so does a vocabulary that grows to hundreds of entries and shrinks again" {
  var rng = random.new(u64(each(0..4))), pair = Pair {}
  for round in 0..120 {
    for _ in 0..5 {
      if round < 70 {
        pair.put(random_word(edit rng), rng.below(60), rng.below(20))
      }

      row = rng.choice(pair.model.rows) else continue
      if round >= 70 or rng.below(5) == 0 {
        pair.remove(row.phrase, row.value)
      } else {
        pair.put(row.phrase, row.value, rng.below(20))
      }
    }

    pair.compare(random_word(edit rng), Options {
      limit: 1 + rng.below(12),
      max_typos: rng.below(4),
      letters_per_typo: 1 + rng.below(3),
    })
  }
}
