// Times a busy search box: phrases are stored, and then typed while the vocabulary changes.
// Standard output has a digest of every answer, so that two builds can be compared.
import completion { Completion, Matching, NoMatch, Options, Session, Vocabulary }
import random
import ./phrases { Language, Spelling, random_letter, zipf }

data Row { phrase: Text, value: Int, weight: Int }

type Key = press(Char) | backspace
type Change = put(Row) | remove(Row)

// The changes that are made before one phrase is typed, and its keys.
data Visit { changes: List<Change>, keys: List<Key> }

// A few weights are very heavy, and most are light and tied.
fn some_weight(edit rng: random.Rng) -> Int { 1_000_000 / (1 + rng.below(1_000_000)) }

// Returns different phrases in no order. A fifth of the values have two or three of them.
fn some_rows(edit rng: random.Rng, language: Language, count: Int) -> List<Row> {
  var rows = List<Row>(), seen = Set<u64>(), value = 0, phrases_left = 0
  while rows.size < count {
    phrase = language.phrase(edit rng)
    if not seen.add(mixed_with_text(0, phrase)) { continue }
    if phrases_left == 0 {
      value += 1
      phrases_left = if rng.below(5) == 0 { 2 + rng.below(2) } else { 1 }
    }

    phrases_left -= 1
    rows.push(Row { phrase, value, weight: some_weight(edit rng) })
  }

  // The copy has its texts in order in memory, as they'd be if they were read from a file.
  rng.shuffle(edit rows)
  rows.map(row => Row { ..row, phrase: copy row.phrase })
}

fn some_change(edit rng: random.Rng, language: Language, rows: [Row]) -> Change {
  row = rows[rng.below(rows.size)]
  weight = some_weight(edit rng)
  match rng.below(10) {
    0 => :remove(row)
    1 => :put(Row { phrase: language.phrase(edit rng), value: -rng.below(1 << 40), weight })
    else => :put(Row { ..row, weight })
  }
}

// A third of the phrases get one or two typos, and a fifth get a slip that's then deleted.
fn some_keys(edit rng: random.Rng, phrase: Str) -> List<Key> {
  var letters = phrase.char_list()
  for _ in 0..if rng.below(3) == 0 { 1 + rng.below(2) } else { 0 } {
    at = rng.below(letters.size)
    match rng.below(4) {
      0 => letters.insert(at, random_letter(edit rng))
      1 if letters.size > 1 => _ = letters.remove(at)
      2 if at > 0 => letters.swap(at, at - 1)
      else => letters[at] = random_letter(edit rng)
    }
  }

  var keys: List<Key> = letters.map(letter => :press(letter))
  if rng.below(5) == 0 {
    at = rng.below(keys.size + 1)
    for _ in 0..1 + rng.below(3) {
      keys.replace_range(at, at, [:press(random_letter(edit rng)), :backspace])
    }
  }

  keys
}

// Returns as much of a phrase as a visitor types. Where any word matches, they start at any.
fn typed_part(edit rng: random.Rng, phrase: Str, matching: Matching) -> Text {
  if matching == :phrase_start { return phrase }
  words = phrase.words().list()
  words[rng.below(words.size)..].join(" ")
}

// Half of the visitors look for a heavy phrase, and half for any phrase.
fn some_visits(
  edit rng: random.Rng,
  language: Language,
  rows: [Row],
  matching: Matching,
) -> List<Visit> {
  popular = rows.filter(row => row.weight >= 100).sorted_by(row => -row.weight)
  count = max(rows.size * 3 / 1000, 100)
  List.filled_by(count, number => {
    is_popular = number % 2 == 0 and not popular.is_empty()
    row = if is_popular {
      popular[zipf(edit rng, popular.size)]
    } else {
      rows[rng.below(rows.size)]
    }

    Visit {
      changes: List.filled_by((rows.size / 5).ceil_div(count), _ => {
        some_change(edit rng, language, rows)
      }),
      keys: some_keys(edit rng, typed_part(edit rng, row.phrase, matching)),
    }
  })
}

fn mixed(digest: u64, number: Int) -> u64 {
  ((digest ^ u64.wrap(number)) *% 0x9e37_79b9_7f4a_7c15).rotate_left(29)
}

fn mixed_with_text(digest: u64, text: Str) -> u64 {
  var result = digest
  for byte in text.bytes { result = mixed(result, byte) }
  result
}

fn mixed_with_answer(digest: u64, found: [Completion<Int>]) -> u64 {
  var result = mixed(digest, found.size)
  for one in found {
    for number in [one.value, one.weight, one.typos, one.typed.size, one.phrase.size] {
      result = mixed(result, number)
    }
  }

  result
}

fn run(rows: [Row], visits: [Visit], matching: Matching, no_match: NoMatch) {
  start = Clock.monotonic()
  var words = Vocabulary<Int>.new(matching)
  for row in rows { words.put(row.phrase, row.value, row.weight) }
  stored = Clock.monotonic()

  var digest: u64 = 0, changing = 0ms, key_count = 0
  for visit in visits {
    before = Clock.monotonic()
    for change in visit.changes {
      match change {
        :put(row) => words.put(row.phrase, row.value, row.weight)
        :remove(row) => digest = mixed(digest, Int(words.remove(row.phrase, row.value)))
      }
    }

    changing += Clock.monotonic() - before
    var session = Session.new(Options { limit: 10 }, no_match)
    for key in visit.keys {
      match key {
        :press(letter) => session.press(letter)
        :backspace => session.backspace()
      }

      digest = mixed_with_answer(digest, session.suggestions(words))
    }

    key_count += visit.keys.size
  }

  end = Clock.monotonic()
  letters = rows.sum(row => row.phrase.size) / rows.size
  Console.print(
    "{words.size} entries of {letters} bytes, {key_count} keys, digest {digest.hex(16)}"
  )
  storing = (stored - start).ms()
  typing = (end - stored - changing).ms()
  total = (end - start).ms()
  Log.line("store {storing} ms, type {typing} ms, change {changing.ms()} ms, all {total} ms")
}

fn usage() -> u8 {
  Log.line(
    "usage: bench [PHRASES [WORDS [clustered|syllables|uniform [phrase_start|any_word [MOST_WORDS [show_nothing|keep_last]]]]]]"
  )
  2
}

fn main() -> u8 {
  args = Env.args().map(arg => arg.utf8_lossy())
  phrase_count = (args.get(0) else "1000000").to_int() else return usage()
  word_count = (args.get(1) else "50000").to_int() else return usage()
  spelling = Spelling.from_name(args.get(2) else "clustered") else return usage()
  matching = Matching.from_name(args.get(3) else "phrase_start") else return usage()
  most_words = (args.get(4) else "4").to_int() else return usage()
  no_match = NoMatch.from_name(args.get(5) else "show_nothing") else return usage()
  if phrase_count < 1 or word_count < 100 or most_words < 1 { return usage() }

  var rng = random.new(1)
  language = Language.new(edit rng, spelling, word_count, most_words)
  rows = some_rows(edit rng, language, phrase_count)
  run(rows, some_visits(edit rng, language, rows, matching), matching, no_match)
  0
}
