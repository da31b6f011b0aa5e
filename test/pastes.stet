// Times long pastes into a session that keeps its last suggestions, with a million phrases.
import completion { Matching, Session, Vocabulary }
import random
import /bench/phrases { Language }

// Checks that a paste keeps the list for `last_match` in less than `limit`.
fn check(what: Str, words: Vocabulary<Int>, pasted: Str, last_match: Str, limit: Duration = 1s) {
  start = Clock.monotonic()
  var session = Session.new(no_match: :keep_last)
  session.set_typed(pasted)
  (found, is_kept) = (session.suggestions(words), session.is_kept(words))
  time = Clock.monotonic() - start
  Console.print("{what}: {time}")
  if not is_kept or found != words.complete(last_match) { panic("the wrong list") }
  if session.typed != pasted { panic("some of the text was lost") }
  if time > limit { panic("too slow") }
}

fn check_all(phrases: [Text], matching: Matching) {
  Console.print(matching.name)
  var words = Vocabulary<Int>.new(matching)
  for id, phrase in phrases { words.put(phrase, id, weight: id * 7919 % 1009) }
  words.put("Stainless steel kettle", -1, weight: 1)

  // Two typos are forgiven, so matching stops two letters after the phrase.
  near = "stainless steel kettle 2"
  check("10,000 letters", words, near + phrases[..1000].join(" ")[..10_000], near)
  check("10,000 Korean syllables", words, near + "괅".repeat(10_000), near)
  check("10,000 letters after the first", words, "s" + "#".repeat(10_000), "s")
  check("10,000 accents on the last letter", words, "{near}x" + "\u{301}".repeat(10_000), near)
  check("10,000 marks that are sorted", words, near + "\u{e48}\u{e38}".repeat(5000), near)
  check("a million letters", words, near + "x".repeat(1_000_000), near, limit: 20s)

  long = "ab".repeat(5000)
  words.put(long, -2, weight: 1)
  check("20,000 letters that match halfway", words, long + "x".repeat(10_000), "{long}xx")
}

fn main() {
  var rng = random.new(1)
  language = Language.new(edit rng, :clustered, 50_000)
  phrases = List.filled_by(1_000_000, _ => language.phrase(edit rng))
  for matching in Matching.all { check_all(phrases, matching) }
}
