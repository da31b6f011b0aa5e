// Times loads that are unlike the busy search box, so that tuning for that can't cost them unseen.
import completion { Options, Vocabulary }
import random
import ./phrases { Language }

// Prints a sum of the answers too, so that two builds can be compared.
fn time(what: Str, run: fn() -> Int) {
  start = Clock.monotonic()
  sum = run()
  Console.print("{what}: {(Clock.monotonic() - start).ms()} ms, sum {sum}")
}

fn vocabulary_of(phrases: [Text], value_count: Int) -> Vocabulary<Int> {
  var words = Vocabulary<Int>.new()
  for number, phrase in phrases {
    words.put(phrase, number % value_count, number * 7919 % 1009)
  }

  words
}

fn type_all(words: Vocabulary<Int>, phrases: [Text], options: Options = Options {}) -> Int {
  var sum = 0
  for phrase in phrases {
    var typed = ""
    for key in phrase.chars {
      typed.push_char(key)
      for place, found in words.complete(typed, options) {
        sum += (place + 1) * (found.value + found.weight + found.typos + found.typed.size)
      }
    }
  }

  sum
}

// Moves the letters from a to z into another script.
fn respelled(phrase: Str, first: Char) -> Text {
  Text.from_chars(phrase.char_list().map(letter => {
    shift = if letter is 'a'..='z' { Int(first) - Int('a') } else { 0 }
    Char.of(u32(Int(letter) + shift)) else panic("each script has 26 letters")
  }))
}

fn main() {
  var rng = random.new(1)
  language = Language.new(edit rng, :clustered, 20_000)
  phrases = List.filled_by(100_000, _ => language.phrase(edit rng))
  (few, sample) = (phrases[..5], phrases[..100])
  words = vocabulary_of(phrases, phrases.size)

  time("20,000 tiny vocabularies", () => List.filled_by(20_000, _ => vocabulary_of(few, 5)).size)
  time("typing into a tiny one", () => type_all(vocabulary_of(few, 5), phrases[..10_000]))
  time("no typos", () => type_all(words, phrases[..5000], Options { max_typos: 0 }))
  time("three typos", () => type_all(words, sample, Options { max_typos: 3 }))
  time("500 results", () => type_all(words, sample, Options { limit: 500 }))
  time("three values in all", () => type_all(vocabulary_of(phrases, 3), phrases[..300]))
  for first in ['а', '中'] {
    foreign = phrases.map(phrase => respelled(phrase, first))
    var stored = Vocabulary<Int>.new()
    time("storing letters like {first}", () => {
      stored = vocabulary_of(foreign, foreign.size)
      stored.size
    })

    time("typing them", () => type_all(stored, foreign[..300]))
  }

  time("storing and removing all", () => {
    var left = vocabulary_of(phrases, 1)
    phrases.count(phrase => left.remove(phrase, 0))
  })
}
