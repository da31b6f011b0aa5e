// Odd cases that the package's owner has spelled out.
import completion { Matching, Options, Session }
import ./helpers { keeping_session, screen, shown, suggested, vocabulary_of }

test "curly quotes, dashes and no-break spaces match the plain ones" {
  words = vocabulary_of(
    [("O\u{2019}Hare", 4), ("Saint\u{2013}Denis", 3), ("10\u{a0}km", 2), ("“Jaws”", 1)],
    each(Matching.all),
  )
  expect suggested(words, "o'h") == ["[O\u{2019}H]are 0"]
  expect suggested(words, "saint-d") == ["[Saint\u{2013}D]enis 0"]
  expect suggested(words, "10 k") == ["[10\u{a0}k]m 0"]
  expect suggested(words, "\"j") == ["[“J]aws” 0"]

  // Each value is its phrase as it was stored.
  for typed in ["o'h", "saint-d", "10 k", "\"j"] {
    expect words.complete(typed).all(found => found.phrase == found.value)
  }
}

test "an entry that's stored again keeps its place in a tie, unless it was removed first" {
  var words = vocabulary_of([("tea", 1), ("team", 1), ("tear", 1)], each(Matching.all))
  expect words.remove("tea", "tea")
  words.put("tea", "tea", weight: 1)
  words.put("team", "team", weight: 1)
  expect suggested(words, "te") == ["[te]am 0", "[te]ar 0", "[te]a 0"]
}

test "a swap with a letter missing from between its two is three typos" {
  words = vocabulary_of([("abcdefghij", 1)], each(Matching.all))
  expect suggested(words, "bacdefghij") == ["[abcdefghij] 1"]
  expect suggested(words, "cadefghij") == []
  expect shown(words.complete("cadefghij", Options { max_typos: 3 })) == ["[abcdefghij] 3"]
}

test "a й in two parts, or Thai that's stored out of order, doesn't match after every key" {
  thai = "\u{e19}\u{e49}\u{e38}"
  words = vocabulary_of([("\u{439}од", 2), (thai, 1)], each(Matching.all))
  expect suggested(words, "\u{438}") == []
  expect suggested(words, "\u{438}\u{306}") == ["[\u{439}]од 0"]
  expect suggested(words, "\u{e19}") == ["[{thai}] 0"]
  expect suggested(words, "\u{e19}\u{e49}") == []
  expect suggested(words, thai) == ["[{thai}] 0"]
}

test "an emoji's variation selector is a letter, and is marked with its emoji" {
  heart = "\u{2764}\u{fe0f}"
  words = vocabulary_of([("{heart} Paris", 1)], each(Matching.all))
  expect suggested(words, "\u{2764}") == ["[{heart}] Paris 0"]
  expect suggested(words, "{heart} p") == ["[{heart} P]aris 0"]
  expect suggested(words, "\u{2764} p") == ["[{heart} P]aris 1"]
}

test "punctuation inside a word divides it, and a sign is an earlier start than its word" {
  words =
    vocabulary_of([("Col\u{b7}legi", 3), ("Hawai\u{2018}i", 2), ("I love #rust", 1)], :any_word)
  expect suggested(words, "le") == ["Col\u{b7}[le]gi 0"]
  expect suggested(words, "i") == ["Hawai\u{2018}[i] 0", "[I] love #rust 0"]
  expect suggested(words, "hawai'i") == ["[Hawai\u{2018}i] 0"]
  expect suggested(words, "xrust") == ["I love [#rust] 1"]
}

test "an emptied vocabulary has no list to keep, until it's given a phrase" {
  var words = vocabulary_of([("New York", 9)], each(Matching.all))
  session = keeping_session("nw")
  expect screen(session, words) == "[N]ew York 0, kept"
  expect words.remove("New York", "New York") and screen(session, words) == ""
  words.put("Nice", "Nice", weight: 1)
  expect screen(session, words) == "[N]ice 0, kept"
}
