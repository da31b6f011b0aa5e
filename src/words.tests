import /tests/plain_words { is_plain_separator, plain_starts }
import ./letters { letters_of }

test "a match may start at the start of a phrase, or at a word" {
  expect tails_of("New York") == ["New York", "York"]
  expect tails_of("(Orly) - Paris ") == ["(Orly) - Paris ", "Orly) - Paris ", "Paris "]
  expect tails_of("«a»b・c") == ["«a»b・c", "a»b・c", "b・c", "c"]
  phrase = each("", " ", "&&", "O'Hare", "O’Hare", "東京都")
  expect tails_of(phrase) == [phrase]
}

test "an accent on a separator belongs to that separator" {
  separator = each(" ", "-", "—", "\t", "\n", "\r\n")
  expect tails_of("a{separator}\u{301}b")[1..] == ["b"]
  expect tails_of("a{separator}\u{301}\u{302} b")[1..] == ["b"]
}

test "a character with no letters starts a word, unless it's an accent" {
  character = each("\u{ad}", "\u{640}", "\u{200f}")
  expect letters_of(character) == []
  expect tails_of("a {character} b")[1..] == ["{character} b", "b"]
}

test "a code point with no letters starts a word after a tab, unless it's an accent" {
  set_time_limit(120s)
  for number in 0..=0x1_ffff {
    code = Char.of(u32(number)) else continue
    if letters_of("{code}") != [] { continue }
    phrase = "a\t{code}b"
    expect tails_of(phrase) == plain_starts(phrase).map(start => phrase[start..])
  }
}

test "a sign keeps its combining characters, and doesn't reach across white space" {
  keycap = "#\u{fe0f}\u{20e3}"
  expect tails_of("a {keycap}b")[1..] == ["{keycap}b", "b"]
  expect tails_of("a\t\u{301}#\u{301}b")[1..] == ["#\u{301}b", "b"]
  expect tails_of("a #{each(" ", "\u{a0}", "\t\u{301}")}b")[1..] == ["b"]
}

test "a word starts after a separator that a sign has joined" {
  expect tails_of("a \u{600} b")[1..] == ["\u{600} b", "b"]
}

test "only the first 64 words count, whether or not one begins the phrase" {
  lead = each("", "(")
  tails = tails_of("{lead}{"a, ".repeat(63)}yes zoo")
  expect tails.size == 64 + lead.size and tails.last() == "yes zoo"
}

test "each of the first 64 words may have a sign" {
  phrase = " #a".repeat(65)
  expect tails_of(phrase).size == 1 + 2 * 64
  expect tails_of(phrase) == plain_starts(phrase).map(start => phrase[start..])
}

test "the separators are white space, punctuation but for apostrophes, and ASCII's symbols" {
  for number in 0..=0x10_ffff {
    code = Char.of(u32(number)) else continue
    expect is_separator(code) == is_plain_separator(code)
  }
}

test "the usual quotes and dashes are separators, as are all of ASCII's signs but one" {
  for code in "!\"#$%&()*+,-./:;<=>?@[\\]^_`\{|}~–—“”«»・".chars { expect is_separator(code) }
}

// Most of these change how the characters around them are divided.
const awkward =
  "aÉ' -\t\r\n\u{301}\u{600}\u{200d}\u{fe0f}\u{a0}\u{ad}・¿’€ㅎ\u{1112}\u{1161}🇳😀".char_list()

type Awkward = Int where 0 <= it < awkward.size
type ShortText = Text where it.size <= 64

test "any text has the words that the slow way finds" (text: ShortText, picks: List<Awkward>) {
  phrase = each(text, Text.from_chars(picks.map(pick => awkward[pick])))
  expect tails_of(phrase) == plain_starts(phrase).map(start => phrase[start..])
  for tail in tails_of(phrase) {
    expect letters_of(phrase[..phrase.size - tail.size]) + letters_of(tail) == letters_of(phrase)
  }
}
