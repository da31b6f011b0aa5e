// Times long pastes into a session that keeps its last suggestions, mostly with a million phrases.
import completion { Completion, Matching, Session, Vocabulary }
import random
import unicode
import /bench/phrases { Language }
import ./timing { check_speed, time_of }

// Checks that a paste keeps the list for `last_match` in less than `limit`.
fn check(what: Str, words: Vocabulary<Int>, pasted: Str, last_match: Str, limit: Duration = 1s) {
  var session = Session.new(no_match: :keep_last), found = List<Completion<Int>>(), is_kept = false
  time = time_of(() => {
    session.set_typed(pasted)
    (found, is_kept) = (session.suggestions(words), session.is_kept(words))
  })

  Console.print("{what}: {time}")
  if not is_kept or found != words.complete(last_match) { panic("the wrong list") }
  if session.typed != pasted { panic("some of the text was lost") }
  if time > limit { panic("too slow") }
}

// These aren't accents, and Unicode sorts each in front of all those before it.
const falling_codes = [
  0x1dcd, 0x1dfc, 0x1df6, 0x483, 0x18a9, 0x1d16d, 0x302e, 0x1939, 0x5c5, 0x1dfa, 0xf39, 0x1dce,
  0x1dd0, 0xf74, 0xf72, 0xf71, 0xec8, 0xeb8, 0xe48, 0xe38, 0xc56, 0xc55, 0x711, 0x61a, 0x619, 0x618,
  0x8f2, 0x8f1, 0x8f0, 0xfb1e, 0x94d, 0x3099, 0x93c, 0x16ff0, 0x1cd4,
]

fn character(code: Int) -> Text { "{Char.of(u32(code)) else panic("not a character")}" }

fn falling_run() -> Text {
  falling_codes.map(code => character(code).repeat(285)).join("")
}

fn check_falling_run(matching: Matching) {
  var words = Vocabulary<Int>.new(matching)
  words.put("steel kettle", 1, weight: 1)
  last_match = "steel ket\u{1dcd}\u{1dcd}"
  check(
    "10,000 combining characters in falling order",
    words,
    "steel ket" + falling_run(),
    last_match,
  )
  found = words.complete(last_match).map(one => "[{one.typed}]{one.rest} {one.typos}")
  if found != ["[steel kettl]e 2"] { panic("the wrong list") }
}

// Returns every code point that Unicode sorts, whether it's an accent or not.
fn sorted_codes() -> List<Char> {
  characters = List.filled_by(0x2_0000, code => Char.of(u32(code)) else ' ')
  characters.filter(code => not unicode.nfd("\u{345}{code}").starts_with("\u{345}"))
}

// Returns a run of a few kinds of code point or of many, as they were drawn or in either order.
fn drawn_run(edit rng: random.Rng, codes: [Char]) -> Text {
  kinds = List.filled_by(2 << rng.below(11), _ => codes[rng.below(codes.size)]) + ['\u{306}']
  run = Text.from_chars(List.filled_by(10_000, _ => kinds[rng.below(kinds.size)]))
  match rng.below(4) {
    0 => run
    1 => unicode.nfd(run)
    else => Text.from_chars(unicode.nfd(run).char_list().reversed())
  }
}

// Checks that a session gives some list for each paste within a limit.
fn check_times(what: Str, words: Vocabulary<Int>, pastes: [Text], limit: fn() -> Duration) {
  var session = Session.new(no_match: :keep_last), slowest = 0s
  for pasted in pastes {
    session.set_typed(pasted)
    check_speed(what, () => {
      time = time_of(() => {
        if session.suggestions(words) == [] { panic("the wrong list") }
      })

      is_quick = time <= limit()
      if is_quick { slowest = max(slowest, time) }
      is_quick
    })
  }

  Console.print("{what}: at most {slowest}")
}

fn check_drawn_runs(matching: Matching, codes: [Char]) {
  var rng = random.new(1), words = Vocabulary<Int>.new(matching)
  leads = ["s", "steel ket", "steel kettle", "чаи"]
  pastes = List.filled_by(24, number => leads[number % leads.size] + drawn_run(edit rng, codes))
  words.put("steel kettle", 1, weight: 1)
  words.put("чайник", 2, weight: 1)
  check_times("drawn runs of combining characters", words, pastes, () => 1s)

  words.put("x" + Text.from_chars(codes).repeat(10), 3, weight: 1)
  check_times("the same, with every one in a long phrase", words, pastes, () => 1s)
}

fn chinese(edit rng: random.Rng, size: Int) -> Text {
  List.filled_by(size, _ => character(0x4e00 + rng.below(5000))).join("")
}

fn chinese_phrase(edit rng: random.Rng) -> Text {
  List.filled_by(1 + rng.below(5), _ => chinese(edit rng, 2 + rng.below(3))).join(" ")
}

// Returns the longest prefix that matches, which has to be among the first `count`.
fn scanned(words: Vocabulary<Int>, pasted: Str, count: Int) -> Text {
  for size in reverse 1..=count {
    if words.complete(pasted.first_chars(size)) != [] { return pasted.first_chars(size) }
  }

  panic("nothing matches")
}

// Times the slowest kind of search, which takes about 0.17 s, for limits that follow the machine.
fn slow_search(words: Vocabulary<Int>) -> Duration {
  time_of(() => {
    if words.complete("一二三丁七万") != [] { panic("the wrong list") }
  })
}

fn check_chinese(codes: [Char]) {
  var rng = random.new(1), words = Vocabulary<Int>.new(:any_word)
  for id in 0..1_000_000 {
    words.put(chinese_phrase(edit rng), id, weight: id * 7919 % 1009)
  }

  pasted = chinese(edit rng, 10_000)
  check("10,000 Chinese characters", words, pasted, scanned(words, pasted, 30), limit: 20s)
  check_times("one call for those", words, [pasted], () => slow_search(words) * 3)

  // These match for a few letters or for many, with or without typos.
  long = chinese(edit rng, 200)
  words.put(long, -1, weight: 1)
  leads = [2, 3, 4, 5, 6, 7, 12, 200].map(size => copy long.first_chars(size))
  slips = leads[2..].map(lead => long.first_chars(2) + "x" + lead[long.first_chars(3).size..])
  check_times(
    "a phrase and more",
    words,
    (leads + slips).map(lead => lead + pasted),
    () => slow_search(words) * 6,
  )
  runs = leads.flat_map(lead => [lead + falling_run(), lead + drawn_run(edit rng, codes)])
  check_times(
    "a phrase and a run of combining characters",
    words,
    runs,
    () => slow_search(words) * 6,
  )
}

fn check_all(phrases: [Text], matching: Matching) {
  Console.print(matching.name)
  var words = Vocabulary<Int>.new(matching)
  for id, phrase in phrases { words.put(phrase, id, weight: id * 7919 % 1009) }
  words.put("Stainless steel kettle", -1, weight: 1)

  // Two typos are forgiven, so matching stops two letters after the phrase.
  near = "stainless steel kettle 2"
  check("10,000 letters", words, near + phrases[..1000].join(" ")[..10_000], near)
  check("10,000 Korean syllables", words, near + "괅".repeat(10_000), near)
  check("10,000 letters after the first", words, "s" + "#".repeat(10_000), "s")
  check("10,000 accents on the last letter", words, "{near}x" + "\u{301}".repeat(10_000), near)
  check(
    "10,000 combining characters that are sorted",
    words,
    near + "\u{e48}\u{e38}".repeat(5000),
    near,
  )
  check("a million letters", words, near + "x".repeat(1_000_000), near, limit: 20s)

  long = "ab".repeat(5000)
  words.put(long, -2, weight: 1)
  check("20,000 letters that match halfway", words, long + "x".repeat(10_000), "{long}xx")
}

fn main() {
  var rng = random.new(1)
  language = Language.new(edit rng, :clustered, 50_000)
  phrases = List.filled_by(1_000_000, _ => language.phrase(edit rng))
  codes = sorted_codes()
  for matching in Matching.all {
    check_all(phrases, matching)
    check_falling_run(matching)
    check_drawn_runs(matching, codes)
  }

  check_chinese(codes)
}
