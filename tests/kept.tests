// A session can keep its last suggestions when nothing matches.
import completion { Matching, Options, Session, Vocabulary }

// Stores each phrase as its own value.
fn vocabulary_of(entries: [(Str, Int)], matching: Matching = :any_word) -> Vocabulary<Text> {
  var words = Vocabulary<Text>.new(matching)
  for (phrase, weight) in entries { words.put(phrase, phrase, weight) }
  words
}

fn sample(matching: Matching = :any_word) -> Vocabulary<Text> {
  vocabulary_of(
    [("New York", 9), ("Newark", 5), ("Steel pan", 8), ("Stainless steel kettle", 4), ("하나", 1)],
    matching,
  )
}

// Returns each suggestion with its mark and its typos, and then "kept" if the list was.
fn shown(session: Session, words: Vocabulary<Text>) -> Text {
  list = session.suggestions(words).map(one => "{one.before}[{one.typed}]{one.rest} {one.typos}")
  (if session.is_kept(words) { list + ["kept"] } else { list }).join(", ")
}

fn after_typing(keys: Str, options: Options = Options {}) -> Session {
  var session = Session.new(options, :keep_last)
  for key in keys.chars { session.press(key) }
  session
}

test "a slip in the second letter keeps the list, until something matches again" {
  var words = sample(), session = after_typing("n")
  expect shown(session, words) == "[N]ew York 0, [N]ewark 0"
  session.press('w')
  expect shown(session, words) == "[N]ew York 0, [N]ewark 0, kept"
  session.press('e')
  expect shown(session, words) == "[New] York 1, [New]ark 1"
}

test "a word too many keeps the list, and so does deleting it" {
  var words = sample(), session = after_typing("steel kettle 2")
  expect shown(session, words) == "Stainless [steel kettle] 2"
  for key in " litre".chars {
    session.press(key)
    expect shown(session, words) == "Stainless [steel kettle] 2, kept"
  }

  expect session.typed == "steel kettle 2 litre"
  for _ in 0..5 {
    session.backspace()
    expect shown(session, words) == "Stainless [steel kettle] 2, kept"
  }

  session.backspace()
  expect shown(session, words) == "Stainless [steel kettle] 2"
}

test "the list for an empty box is never kept" {
  var words = sample(), session = after_typing("z")
  expect shown(session, words) == ""
  session.press('q')
  expect shown(session, words) == ""
  session.set_typed("")
  expect shown(session, words)
    == "[]New York 0, []Steel pan 0, []Newark 0, []Stainless steel kettle 0, []하나 0"
}

test "nor is the list for a text with no letters" {
  start = each("\u{301}", "\u{ad}")
  expect shown(after_typing(start), sample()) == shown(after_typing(""), sample())
  expect shown(after_typing("{start}z"), sample()) == ""
}

test "a paste keeps nothing from the text that it replaces" {
  var words = sample(), session = after_typing("new")
  session.set_typed("panama hat")
  expect shown(session, words) == "Steel [pan] 1, kept"
  session.set_typed("qqq")
  expect shown(session, words) == ""
}

test "a list is kept even if it was never asked for" {
  expect shown(after_typing("newark{"x".repeat(30)}"), sample()) == "[Newark] 2, kept"
}

test "a kept list follows the session's options" {
  session = after_typing("newt", Options { limit: 1, max_typos: 0 })
  expect shown(session, sample()) == "[New] York 0, kept"
  expect shown(after_typing(each("new", "nw"), Options { limit: 0 }), sample()) == ""
}

test "a list is kept where only the start of a phrase matches" {
  var words = sample(:phrase_start), session = after_typing("")
  session.set_typed("하나 둘")
  expect shown(session, words) == "[하나] 1, kept"
  session.set_typed("panama")
  expect shown(session, words) == ""
}

test "nothing is kept unless the session was started that way" {
  var words = sample(), session = Session.new()
  typed = each("nw", "steel kettle 2 litre")
  for key in typed.chars { session.press(key) }
  expect shown(session, words) == "" and words.complete(typed) == []
}

test "a backspace restores the kept list, even if the deleted key matched" {
  var words = sample(), session = after_typing("nwe")
  expect shown(session, words) == "[New] York 1, [New]ark 1"
  session.backspace()
  expect shown(session, words) == "[N]ew York 0, [N]ewark 0, kept"
}

test "kept lists follow each change to the vocabulary" {
  var words = sample(each(Matching.all))
  (ann, bo) = (after_typing("nw"), after_typing("newark airport"))
  expect shown(ann, words) == "[N]ew York 0, [N]ewark 0, kept"
  expect shown(bo, words) == "[Newark] 2, kept"

  words.put("Newark", "Newark", weight: 20)
  expect shown(ann, words) == "[N]ewark 0, [N]ew York 0, kept"
  expect bo.suggestions(words).map(one => one.weight) == [20]

  expect words.remove("Newark", "Newark")
  expect shown(ann, words) == "[N]ew York 0, kept" and shown(bo, words) == "[New ]York 1, kept"

  words.put("NW Passage", "NW Passage", weight: 1)
  expect shown(ann, words) == "[NW] Passage 0"
}

test "a run of marks is a run of typos, unless a phrase has them" {
  var words = vocabulary_of([("steel kettle", 1)], each(Matching.all))
  (tone, vowel) = ("\u{e48}", "\u{e38}")
  session = after_typing("steel ket{tone.repeat(4)}{vowel.repeat(4)}")
  expect shown(session, words) == "[steel kettl]e 2, kept"

  phrase = "steel ket{tone.repeat(4)}"
  words.put(phrase, phrase, weight: 1)
  expect shown(session, words) == "[{phrase}] 2, kept"
  expect words.remove(phrase, phrase) and shown(session, words) == "[steel kettl]e 2, kept"
}

test "a list is kept from partway through a character, whose marks change its letters" {
  (phrase, typed) = each(
    ("й", "и\u{306}\u{323}"),
    ("й", "и\u{306}xxxx"),
    ("ก\u{e38}\u{e48}", "ก\u{e48}\u{e38}xxxxxx"),
  )
  session = after_typing(typed, Options { max_typos: 0 })
  expect shown(session, vocabulary_of([(phrase, 1)])) == "[{phrase}] 0, kept"
}
