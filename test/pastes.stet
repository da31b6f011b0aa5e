// Times long pastes into a session that keeps its last suggestions, with a million phrases.
import completion { Matching, Session, Vocabulary }
import random
import /bench/phrases { Language }

// Checks that a paste keeps the list for `last_match` in less than `limit`.
fn check(what: Str, words: Vocabulary<Int>, pasted: Str, last_match: Str, limit: Duration = 1s) {
  start = Clock.monotonic()
  var session = Session.new(no_match: :keep_last)
  session.set_typed(pasted)
  (found, is_kept) = (session.suggestions(words), session.is_kept(words))
  time = Clock.monotonic() - start
  Console.print("{what}: {time}")
  if not is_kept or found != words.complete(last_match) { panic("the wrong list") }
  if session.typed != pasted { panic("some of the text was lost") }
  if time > limit { panic("too slow") }
}

// These aren't accents, and Unicode sorts each in front of all those before it.
const falling_marks = [
  0x1dcd, 0x1dfc, 0x1df6, 0x483, 0x18a9, 0x1d16d, 0x302e, 0x1939, 0x5c5, 0x1dfa, 0xf39, 0x1dce,
  0x1dd0, 0xf74, 0xf72, 0xf71, 0xec8, 0xeb8, 0xe48, 0xe38, 0xc56, 0xc55, 0x711, 0x61a, 0x619, 0x618,
  0x8f2, 0x8f1, 0x8f0, 0xfb1e, 0x94d, 0x3099, 0x93c, 0x16ff0, 0x1cd4,
]

fn character(code: Int) -> Text { "{Char.of(u32(code)) else panic("not a character")}" }

fn falling_run() -> Text {
  falling_marks.map(code => character(code).repeat(285)).join("")
}

fn check_falling_marks(matching: Matching) {
  var words = Vocabulary<Int>.new(matching)
  words.put("steel kettle", 1, weight: 1)
  last_match = "steel ket\u{1dcd}\u{1dcd}"
  check("10,000 marks in falling order", words, "steel ket" + falling_run(), last_match)
  found = words.complete(last_match).map(one => "[{one.typed}]{one.rest} {one.typos}")
  if found != ["[steel kettl]e 2"] { panic("the wrong list") }
}

fn chinese(edit rng: random.Rng, size: Int) -> Text {
  List.filled_by(size, _ => character(0x4e00 + rng.below(5000))).join("")
}

fn chinese_phrase(edit rng: random.Rng) -> Text {
  List.filled_by(1 + rng.below(5), _ => chinese(edit rng, 2 + rng.below(3))).join(" ")
}

// Returns the longest start that matches, which has to be among the first `count`.
fn scanned(words: Vocabulary<Int>, pasted: Str, count: Int) -> Text {
  for size in reverse 1..=count {
    if words.complete(pasted.first_chars(size)) != [] { return pasted.first_chars(size) }
  }

  panic("nothing matches")
}

fn check_chinese() {
  var rng = random.new(1), words = Vocabulary<Int>.new(:any_word)
  for id in 0..1_000_000 {
    words.put(chinese_phrase(edit rng), id, weight: id * 7919 % 1009)
  }

  // The limits follow the machine's speed. This is the slowest kind of search, at about 0.17 s.
  start = Clock.monotonic()
  _ = words.complete(chinese(edit rng, 6))
  search = Clock.monotonic() - start

  pasted = chinese(edit rng, 10_000)
  check("10,000 Chinese characters", words, pasted, scanned(words, pasted, 30), limit: search * 6)
}

fn check_all(phrases: [Text], matching: Matching) {
  Console.print(matching.name)
  var words = Vocabulary<Int>.new(matching)
  for id, phrase in phrases { words.put(phrase, id, weight: id * 7919 % 1009) }
  words.put("Stainless steel kettle", -1, weight: 1)

  // Two typos are forgiven, so matching stops two letters after the phrase.
  near = "stainless steel kettle 2"
  check("10,000 letters", words, near + phrases[..1000].join(" ")[..10_000], near)
  check("10,000 Korean syllables", words, near + "괅".repeat(10_000), near)
  check("10,000 letters after the first", words, "s" + "#".repeat(10_000), "s")
  check("10,000 accents on the last letter", words, "{near}x" + "\u{301}".repeat(10_000), near)
  check("10,000 marks that are sorted", words, near + "\u{e48}\u{e38}".repeat(5000), near)
  check("a million letters", words, near + "x".repeat(1_000_000), near, limit: 20s)

  long = "ab".repeat(5000)
  words.put(long, -2, weight: 1)
  check("20,000 letters that match halfway", words, long + "x".repeat(10_000), "{long}xx")
}

fn main() {
  var rng = random.new(1)
  language = Language.new(edit rng, :clustered, 50_000)
  phrases = List.filled_by(1_000_000, _ => language.phrase(edit rng))
  for matching in Matching.all {
    check_all(phrases, matching)
    check_falling_marks(matching)
  }

  check_chinese()
}
