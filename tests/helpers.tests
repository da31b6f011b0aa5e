// What the tests of the public calls share.
import completion { Completion, Matching, Options, Session, Vocabulary }

// Stores each phrase as its own value.
pub fn vocabulary_of(entries: [(Str, Int)], matching: Matching) -> Vocabulary<Text> {
  var words = Vocabulary<Text>.new(matching)
  for (phrase, weight) in entries { words.put(phrase, phrase, weight) }
  words
}

// Returns each completion with its mark in brackets and then its typos, as in "New [Yo]rk 0".
pub fn shown<V: Owned>(list: [Completion<V>]) -> List<Text> {
  list.map(found => "{found.before}[{found.typed}]{found.rest} {found.typos}")
}

// Shows the suggestions for a text, which are the same for keys, for a paste and with no session.
pub fn suggested(words: Vocabulary<Text>, typed: Str) -> List<Text> {
  var typist = Session.new(), paster = Session.new()
  for key in typed.chars { typist.press(key) }
  paster.set_typed(typed)
  list = words.complete(typed)
  expect typist.suggestions(words) == list and paster.suggestions(words) == list
  shown(list)
}

// Returns a session that keeps its last suggestions, with these keys typed into it.
pub fn keeping_session(keys: Str, options: Options = Options {}) -> Session {
  var session = Session.new(options, :keep_last)
  for key in keys.chars { session.press(key) }
  session
}

// Shows a session's suggestions on one line, which ends with "kept" if the list was.
pub fn screen(session: Session, words: Vocabulary<Text>) -> Text {
  list = shown(session.suggestions(words))
  (if session.is_kept(words) { list + ["kept"] } else { list }).join(", ")
}
