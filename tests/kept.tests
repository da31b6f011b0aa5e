// A session can keep its last suggestions when nothing matches.
import completion { Matching, Options, Session, Vocabulary }
import ./helpers { keeping_session, screen, vocabulary_of }

fn sample(matching: Matching = :any_word) -> Vocabulary<Text> {
  vocabulary_of(
    [("New York", 9), ("Newark", 5), ("Steel pan", 8), ("Stainless steel kettle", 4), ("하나", 1)],
    matching,
  )
}

test "a slip in the second letter keeps the list, until something matches again" {
  var words = sample(), session = keeping_session("n")
  expect screen(session, words) == "[N]ew York 0, [N]ewark 0"
  session.press('w')
  expect screen(session, words) == "[N]ew York 0, [N]ewark 0, kept"
  session.press('e')
  expect screen(session, words) == "[New] York 1, [New]ark 1"
}

test "a word too many keeps the list, and so does deleting it" {
  var words = sample(), session = keeping_session("steel kettle 2")
  expect screen(session, words) == "Stainless [steel kettle] 2"
  for key in " litre".chars {
    session.press(key)
    expect screen(session, words) == "Stainless [steel kettle] 2, kept"
  }

  expect session.typed == "steel kettle 2 litre"
  for _ in 0..5 {
    session.backspace()
    expect screen(session, words) == "Stainless [steel kettle] 2, kept"
  }

  session.backspace()
  expect screen(session, words) == "Stainless [steel kettle] 2"
}

test "the list for an empty box is never kept" {
  var words = sample(), session = keeping_session("z")
  expect screen(session, words) == ""
  session.press('q')
  expect screen(session, words) == ""
  session.set_typed("")
  expect screen(session, words)
    == "[]New York 0, []Steel pan 0, []Newark 0, []Stainless steel kettle 0, []하나 0"
}

test "the list for a text with no letters is never kept" {
  start = each("\u{301}", "\u{ad}")
  expect screen(keeping_session(start), sample()) == screen(keeping_session(""), sample())
  expect screen(keeping_session("{start}z"), sample()) == ""
}

test "a paste keeps nothing from the text that it replaces" {
  var words = sample(), session = keeping_session("new")
  session.set_typed("panama hat")
  expect screen(session, words) == "Steel [pan] 1, kept"
  session.set_typed("qqq")
  expect screen(session, words) == ""
}

test "a list is kept even if it was never asked for" {
  expect screen(keeping_session("newark{"x".repeat(30)}"), sample()) == "[Newark] 2, kept"
}

test "a kept list follows the session's options" {
  session = keeping_session("newt", Options { limit: 1, max_typos: 0 })
  expect screen(session, sample()) == "[New] York 0, kept"
  expect screen(keeping_session(each("new", "nw"), Options { limit: 0 }), sample()) == ""
}

test "a list is kept where only the start of a phrase matches" {
  var words = sample(:phrase_start), session = keeping_session("")
  session.set_typed("하나 둘")
  expect screen(session, words) == "[하나] 1, kept"
  session.set_typed("panama")
  expect screen(session, words) == ""
}

test "nothing is kept unless the session was started that way" {
  var words = sample(), session = Session.new()
  typed = each("nw", "steel kettle 2 litre")
  for key in typed.chars { session.press(key) }
  expect screen(session, words) == "" and words.complete(typed) == []
}

test "a backspace restores the kept list, even if the deleted key matched" {
  var words = sample(), session = keeping_session("nwe")
  expect screen(session, words) == "[New] York 1, [New]ark 1"
  session.backspace()
  expect screen(session, words) == "[N]ew York 0, [N]ewark 0, kept"
}

test "kept lists follow each change to the vocabulary" {
  var words = sample(each(Matching.all))
  (ann, bo) = (keeping_session("nw"), keeping_session("newark airport"))
  expect screen(ann, words) == "[N]ew York 0, [N]ewark 0, kept"
  expect screen(bo, words) == "[Newark] 2, kept"

  words.put("Newark", "Newark", weight: 20)
  expect screen(ann, words) == "[N]ewark 0, [N]ew York 0, kept"
  expect bo.suggestions(words).map(one => one.weight) == [20]

  expect words.remove("Newark", "Newark")
  expect screen(ann, words) == "[N]ew York 0, kept" and screen(bo, words) == "[New ]York 1, kept"

  words.put("NW Passage", "NW Passage", weight: 1)
  expect screen(ann, words) == "[NW] Passage 0"
}

test "a run of combining characters is a run of typos, unless a phrase has them" {
  var words = vocabulary_of([("steel kettle", 1)], each(Matching.all))
  (tone, vowel) = ("\u{e48}", "\u{e38}")
  session = keeping_session("steel ket{tone.repeat(4)}{vowel.repeat(4)}")
  expect screen(session, words) == "[steel kettl]e 2, kept"

  phrase = "steel ket{tone.repeat(4)}"
  words.put(phrase, phrase, weight: 1)
  expect screen(session, words) == "[{phrase}] 2, kept"
  expect words.remove(phrase, phrase) and screen(session, words) == "[steel kettl]e 2, kept"
}

test "a list is kept from partway through a character, whose later parts change its letters" {
  (phrase, typed) = each(
    ("й", "и\u{306}\u{323}"),
    ("й", "и\u{306}xxxx"),
    ("ก\u{e38}\u{e48}", "ก\u{e48}\u{e38}xxxxxx"),
  )
  session = keeping_session(typed, Options { max_typos: 0 })
  expect screen(session, vocabulary_of([(phrase, 1)], :any_word)) == "[{phrase}] 0, kept"
}
