// Times a vocabulary of made-up phrases. The argument is how many, and is a million if left out.
import completion { Session, Vocabulary }
import random

const consonants = "tnsrhldcmfpgwbvkxjqz"
const vowels = "eaoiuy"

// Favors the early letters, so that some prefixes are crowded, as they are in a real language.
fn skewed_letter(edit rng: random.Rng, letters: Str) -> u8 {
  letters[min(rng.below(letters.size), rng.below(letters.size))]
}

fn made_up_phrase(edit rng: random.Rng) -> Text {
  var phrase = ""
  for word in 0..=rng.below(3) {
    if word > 0 { phrase.push(' ') }
    for _ in 0..2 + rng.below(3) {
      phrase.push_char(Char(skewed_letter(edit rng, consonants)))
      phrase.push_char(Char(skewed_letter(edit rng, vowels)))
    }
  }

  phrase
}

// Types each phrase with some wrong letters, and asks for suggestions after every key.
fn time_typing(words: Vocabulary<Int>, phrases: [Text], wrong_letters: Int, edit rng: random.Rng) {
  var times = List<Duration>(), suggested = 0
  for phrase in phrases {
    var keys = phrase.char_list(), session = Session.new()
    for _ in 0..wrong_letters {
      keys[rng.below(keys.size)] = Char(skewed_letter(edit rng, consonants))
    }

    for key in keys {
      start = Clock.monotonic()
      session.press(key)
      suggested += session.suggestions(words).size
      times.push(Clock.monotonic() - start)
    }
  }

  times.sort()
  median = times[times.size / 2].micros()
  slow = times[times.size * 99 / 100].micros()
  Console.print(
    "{wrong_letters} wrong: median {median} us, 99% in {slow} us, {suggested} suggested"
  )
}

fn main() -> u8 {
  count = match Env.args() {
    [] => 1_000_000
    [argument] if argument.to_int() is some(n) and n > 0 => n
    else => {
      Log.line("usage: bench [NUMBER_OF_PHRASES]")
      return 2
    }
  }

  var rng = random.new(1), words = Vocabulary<Int>.new()
  phrases = List.filled_by(count, _ => made_up_phrase(edit rng))

  start = Clock.monotonic()
  for id, phrase in phrases {
    words.put(phrase, id, weight: 1_000_000_000 / (1 + rng.below(count)))
  }

  stored = Clock.monotonic()
  Console.print("stored {words.size} phrases in {(stored - start).ms()} ms")

  for wrong_letters in 0..=2 {
    time_typing(words, phrases.first_items(500), wrong_letters, edit rng)
  }

  typed = Clock.monotonic()
  for id, phrase in phrases { _ = words.remove(phrase, id) }
  Console.print("removed all but {words.size} in {(Clock.monotonic() - typed).ms()} ms")
  0
}
