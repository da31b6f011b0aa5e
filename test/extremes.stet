// Gives the optimized package the inputs that are too large for an ordinary test.
import completion { Options, Vocabulary }
import ./timing { time_of }

fn check(what: Str, run: fn() -> Bool) {
  time = time_of(() => {
    if not run() { panic("wrong, or too slow") }
  })

  Console.print("{what}: {time.ms()} ms")
}

fn handles_a_long_phrase() -> Bool {
  var words = Vocabulary<Int>.new()
  phrase = "ab".repeat(500_000)
  words.put(phrase, 1, weight: 1)
  [found] = words.complete("x{phrase}x") else return false
  found.typos == 2 and found.typed == phrase
}

// The last key is shown at the end of a syllable, though it starts one in the phrase.
fn handles_a_long_korean_phrase() -> Bool {
  var words = Vocabulary<Int>.new()
  start = "괅".repeat(200_000)
  words.put("{start}하나", 1, weight: 1)
  [found] = words.complete("{start}한") else return false
  found.typos == 0 and found.rest == ""
}

// Each phrase is a prefix of the next, which makes the deepest tree for its size.
fn handles_a_deep_tree() -> Bool {
  var words = Vocabulary<Int>.new()
  for size in 1..=5000 { words.put("a".repeat(size), size, weight: size) }
  deepest = "a".repeat(5000)
  words.complete("")[0].value == 5000
    and words.complete("{deepest}b").map(found => found.typos) == [1, 2]
    and words.remove(deepest, 5000)
}

fn handles_many_values_under_one_phrase() -> Bool {
  var words = Vocabulary<Int>.new()
  for id in 0..20_000 { words.put("John Smith", id, weight: id) }
  words.complete("jhon")[0].value == 19_999
}

type Product { id: Int, price: Int }

Product is Equal {
  fn equals(self, other: Product) -> Bool { @id == other.id }
}

fn handles_many_values_stored_again() -> Bool {
  var shop = Vocabulary<Product>.new()
  for price in [30, 25] {
    for id in 0..20_000 { shop.put("mug", Product { id, price }, weight: 1) }
  }

  found = shop.complete("mug", Options { limit: 20_000 })
  found.map(one => (one.value.id, one.value.price)) == List.filled_by(20_000, id => (id, 25))
}

// This takes about a tenth of a second, so the limit leaves room for a slow machine.
fn handles_many_values_under_a_long_phrase() -> Bool {
  var words = Vocabulary<Int>.new()
  phrase = "ж".repeat(40_000)
  time = time_of(() => {
    for id in 0..64 { words.put(phrase, id, weight: id) }
  })

  time < 5s and words.complete(phrase)[0].value == 63
}

fn handles_one_value_under_many_phrases() -> Bool {
  var words = Vocabulary<Int>.new()
  for id in 0..200_000 { words.put("alias {id}", 7, weight: id) }
  words.complete("alias 1").map(found => found.phrase) == ["alias 199999"]
}

fn handles_the_largest_options() -> Bool {
  var words = Vocabulary<Int>.new()
  for id in 0..20_000 { words.put("{id}", id, weight: id) }
  options = Options { limit: 1 << 56, max_typos: 1 << 56, letters_per_typo: 1 }
  words.complete("12345", options).size == 20_000
}

// All 64 of its tails start alike, for nearly their whole length.
fn handles_a_long_phrase_at_any_word() -> Bool {
  var words = Vocabulary<Int>.new(:any_word)
  ending = "{"a ".repeat(500_000)}end"
  words.put("{"a ".repeat(63)}{ending}", 1, weight: 1)
  [found] = words.complete("{ending}x") else return false
  found.typos == 1
    and found.typed == ending
    and words.remove(found.phrase, 1)
    and words.complete("") == []
}

fn handles_many_values_at_any_word() -> Bool {
  var words = Vocabulary<Int>.new(:any_word)
  for id in 0..20_000 { words.put("John Smith", id, weight: id) }
  words.complete("simth")[0].value == 19_999
}

fn handles_one_value_at_any_word() -> Bool {
  var words = Vocabulary<Int>.new(:any_word)
  for id in 0..200_000 { words.put("{id} alias", 7, weight: id) }
  words.complete("alias").map(found => found.phrase) == ["199999 alias"]
}

fn handles_the_largest_options_at_any_word() -> Bool {
  var words = Vocabulary<Int>.new(:any_word)
  for id in 0..10_000 { words.put("no {id}", id, weight: id) }
  options = Options { limit: 1 << 56, max_typos: 1 << 56, letters_per_typo: 1 }
  words.complete("1234", options).size == 10_000
}

// Searches that looked at each address would take seconds. These take a few milliseconds.
fn skips_most_of_a_common_ending() -> Bool {
  var words = Vocabulary<Int>.new(:any_word)
  for id in 0..200_000 { words.put("{id} Main Street", id, weight: id / 2) }
  time = time_of(() => {
    for _ in 0..1000 {
      for typed in ["s", "main street", "mian stret", "streetxx"] {
        if words.complete(typed)[0].value != 199_998 { panic("the wrong completion") }
      }

      if words.complete("main street north") != [] { panic("the wrong completion") }
    }
  })

  time < 2s
}

fn main() {
  check("a phrase of a million letters", handles_a_long_phrase)
  check("a Korean phrase of a million keys", handles_a_long_korean_phrase)
  check("5,000 nested phrases", handles_a_deep_tree)
  check("20,000 values under one phrase", handles_many_values_under_one_phrase)
  check("20,000 values that are each stored again", handles_many_values_stored_again)
  check("64 values under a phrase of 40,000 letters", handles_many_values_under_a_long_phrase)
  check("one value under 200,000 phrases", handles_one_value_under_many_phrases)
  check("no limit on typos or results", handles_the_largest_options)
  check("any word of a phrase of a million letters", handles_a_long_phrase_at_any_word)
  check("any word, with 20,000 values under one phrase", handles_many_values_at_any_word)
  check("any word, with one value under 200,000 phrases", handles_one_value_at_any_word)
  check("any word, with no limit on typos or results", handles_the_largest_options_at_any_word)
  check("5,000 searches of 200,000 phrases that end alike", skips_most_of_a_common_ending)
}
