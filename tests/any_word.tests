// A vocabulary can be made to match at any word.
import completion { Completion, Options, Session, Vocabulary }
import unicode
import ./helpers { shown, suggested, vocabulary_of }
import ./keyboard { consonant_keys, shown_after, vowel_keys }
import ./plain_words { plain_starts }

test "where a match starts plays no part in the order" {
  entries = [("New York", 9), ("Yorkton", 2), ("North Yorkshire", 5), ("Cork", 7)]
  words = vocabulary_of(entries, :any_word)
  expect suggested(words, "york")
    == ["New [York] 0", "North [York]shire 0", "[York]ton 0", "[Cork] 1"]
  expect suggested(words, "ork")
    == ["New [York] 1", "[Cork] 1", "North [York]shire 1", "[York]ton 1"]
  expect suggested(words, "") == ["[]New York 0", "[]Cork 0", "[]North Yorkshire 0", "[]Yorkton 0"]
  expect suggested(vocabulary_of(entries, :phrase_start), "york") == ["[York]ton 0", "[Cork] 1"]
}

test "a match runs on through the following words, in their order" {
  words = vocabulary_of([("Stainless steel kettle", 5), ("Steel pan", 8)], :any_word)
  expect suggested(words, "steel k") == ["Stainless [steel k]ettle 0", "[Steel p]an 1"]
  expect suggested(words, "stel ket") == ["Stainless [steel ket]tle 1"]
  expect suggested(words, "kettle steel") == []
}

test "the earliest of the starts with the fewest typos is marked" {
  words = vocabulary_of([("Walla Walla", 2), ("Bart's Barn", 1)], :any_word)
  expect suggested(words, "wal") == ["[Wal]la Walla 0"]
  expect suggested(words, "bar") == ["[Bar]t's Barn 0"]
  expect suggested(words, "barn") == ["Bart's [Barn] 0"]
}

test "punctuation divides words, apart from the apostrophe" {
  words = vocabulary_of(
    [
      ("Saint-Étienne", 4),
      ("Paris (Orly)", 3),
      ("Chicago O'Hare", 2),
      ("AC/DC", 1),
      ("Rock & Roll", 5),
    ],
    :any_word,
  )
  expect suggested(words, "et") == ["Saint-[Ét]ienne 0"]
  expect suggested(words, "or") == ["Paris ([Or]ly) 0"]
  expect suggested(words, "dc") == ["AC/[DC] 0"]
  expect suggested(words, "o'") == ["Chicago [O']Hare 0"]
  expect suggested(words, each("ha", "&")) == []
}

const punctuated = [
  ("Jean\u{2011}Paul", 7),
  ("¿Qué pasa?", 6),
  ("„Faust“", 5),
  ("東京、大阪", 4),
  ("l’Étoile", 3),
  ("Only €5", 2),
]

test "punctuation outside ASCII divides words, but a symbol there doesn't" {
  words = vocabulary_of(punctuated, :any_word)
  expect suggested(words, "paul") == ["Jean\u{2011}[Paul] 0"]
  expect suggested(words, "qu") == ["¿[Qu]é pasa? 0"]
  expect suggested(words, "fa") == ["„[Fa]ust“ 0"]
  expect suggested(words, "大") == ["東京、[大]阪 0"]
  expect suggested(words, "€5") == ["Only [€5] 0"]
  expect suggested(words, each("et", "5")) == []
}

const signed = [
  ("I love #rust", 1),
  ("Rust belt", 9),
  ("Only $5 each", 3),
  ("Microsoft .NET", 2),
  ("Hola ¿qué tal?", 4),
]

test "a word is found with its sign or without it, until it's removed" {
  var words = vocabulary_of(signed, :any_word)
  expect suggested(words, "#r") == ["I love [#r]ust 0"]
  expect suggested(words, "#rust") == ["I love [#rust] 0", "[Rust] belt 1"]
  expect suggested(words, "rust") == ["[Rust] belt 0", "I love #[rust] 0"]
  expect suggested(words, "$5") == ["Only [$5] each 0"]
  expect suggested(words, ".net") == ["Microsoft [.NET] 0"]
  expect suggested(words, "¿q") == ["Hola [¿q]ué tal? 0"]
  expect words.remove("I love #rust", "I love #rust") and suggested(words, "#r") == []
}

test "a sign is the one separator before a word, if it follows another and isn't a space" {
  words = vocabulary_of([("Jean-Paul", 3), ("see (#tag)", 2), ("a - b", 1)], :any_word)
  expect suggested(words, "#t") == ["see ([#t]ag) 0"]
  expect suggested(words, each("-p", "(#", "- ")) == []
}

test "only the first 64 words have signs, which don't count as words" {
  start = each("w ", "#w ").repeat(63)
  words = vocabulary_of([("{start}#yes #no", 1)], :any_word)
  expect suggested(words, "#y") == ["{start}[#y]es #no 0"]
  expect suggested(words, "#n") == []
}

test "neither punctuation nor a sign starts a match where only a phrase's start does" {
  words = vocabulary_of(punctuated[..] + signed, :phrase_start)
  expect suggested(words, each("paul", "qu", "#r", "$5")) == []
  expect suggested(words, "¿q") == ["[¿Q]ué pasa? 0"]
}

fn with_values(list: [Completion<Text>]) -> List<Text> {
  lines = shown(list)
  List.filled_by(list.size, at => "{lines[at]} {list[at].value}")
}

test "a phrase and its tail are separate entries, even with the same value" {
  var words = Vocabulary<Text>.new(:any_word), session = Session.new()
  words.put("New York", "NYC", weight: 9)
  words.put("York", "NYC", weight: 3)
  words.put("York", "YRK", weight: 3)
  expect words.size == 3

  session.set_typed("yo")
  expect with_values(session.suggestions(words)) == ["New [Yo]rk 0 NYC", "[Yo]rk 0 YRK"]
  expect words.remove("York", "NYC")
  expect with_values(session.suggestions(words)) == ["New [Yo]rk 0 NYC", "[Yo]rk 0 YRK"]
  expect not words.remove("York", "NYC") and words.weight("York", "NYC") is none

  words.put("New York", "NYC", weight: 1)
  expect with_values(session.suggestions(words)) == ["[Yo]rk 0 YRK", "New [Yo]rk 0 NYC"]
  expect words.remove("New York", "NYC") and words.size == 1
  expect with_values(session.suggestions(words)) == ["[Yo]rk 0 YRK"]
}

test "an entry that's stored again keeps its place in a tie, at each of its words" {
  words =
    vocabulary_of([("Old Town", 4), ("Town Hall", 4), ("Cape Town", 4), ("Old Town", 4)], :any_word)
  expect suggested(words, "to") == ["Old [To]wn 0", "[To]wn Hall 0", "Cape [To]wn 0"]
}

test "words are folded and marked as whole phrases are" {
  words = vocabulary_of([("서울 한국어 학교", 2), ("Große Straße", 1), ("東京都", 1)], :any_word)
  expect suggested(words, "ㅎ") == ["서울 [한]국어 학교 0"]
  expect suggested(words, "학") == ["서울 한국어 [학]교 0"]
  expect suggested(words, "stras") == ["Große [Straß]e 0"]
  expect suggested(words, "京") == []
}

test "a match starts at one of the first 64 words, and may run on past them" {
  start = "a ".repeat(63)
  words = vocabulary_of([("{start}yes zoo", 1)], :any_word)
  expect suggested(words, "ye") == ["{start}[ye]s zoo 0"]
  expect suggested(words, "zo") == []
  expect suggested(words, "yes zoo") == ["{start}[yes zoo] 0"]
}

test "what's typed past the end of a phrase is a typo, whatever it is" {
  words = vocabulary_of([("first", 1), ("New York", 1)], :any_word)
  expect suggested(words, each("yorkz", "yorkZ")) == ["New [York] 1"]
  expect suggested(words, "yorkZB") == ["New [York] 2"]
}

test "an entry whose value doesn't equal itself is listed once, however many words match" {
  var readings = Vocabulary<F64>.new(:any_word)
  readings.put("peak pressure probe", 0.0 / 0.0, weight: 2)
  readings.put("peak pressure probe", 0.0 / 0.0, weight: 1)
  found = readings.complete(each("", "p", "pre"), Options { limit: each(2, 5) })
  expect readings.size == 2 and found.map(one => one.weight) == [2, 1]
}

// A vocabulary can't complete such values, but it can hold them.
unique type Stub {}
type Ticket { number: Int, stub: Stub = Stub {} }

Ticket is Equal {
  fn equals(self, other: Ticket) -> Bool { @number == other.number }
}

test "storing a value at each word doesn't copy it" {
  var tickets = Vocabulary<Ticket>.new(:any_word)
  tickets.put("front row", Ticket { number: 1 }, weight: 3)
  expect tickets.weight("front row", Ticket { number: 1 }) == 3
  expect tickets.remove("front row", Ticket { number: 1 })
}

// Each prefix is completed in turn, so a long phrase would take cubic time.
type ShortText = Text where it.size <= 12
type Parts = List<ShortText> where it.size <= 4

test "a phrase that's typed from any of its words has no typos after any key" (parts: Parts) {
  phrase = parts.join(each(" ", "—"))
  words = vocabulary_of([(phrase, 1)], :any_word)
  for start in plain_starts(phrase) {
    var session = Session.new()
    for key in phrase[start..].chars {
      session.press(key)
      [found] = session.suggestions(words) else panic("the phrase wasn't suggested just once")
      expect found.typos == 0 and found.before + found.typed + found.rest == phrase
    }
  }
}

const korean_keys = consonant_keys + vowel_keys

type Key = Int where 0 <= it < korean_keys.size
type Keys = List<Key> where it.size <= 8

fn pressed(keys: [Key]) -> List<Char> { keys.map(key => korean_keys[key]) }

test "a Korean phrase that's typed from a later word has no typos as the keyboard redraws it" (
  first: Keys,
  second: Keys,
  third: Keys,
) {
  (before, keys, after) = (pressed(first), pressed(second), pressed(third))
  phrase = shown_after(before + [' '] + keys + [' '] + after)
  words = vocabulary_of([(each(phrase, unicode.nfd(phrase)), 1)], :any_word)
  tail = if keys.is_empty() { after } else { keys + [' '] + after }
  for count in 0..=tail.size {
    expect words.complete(shown_after(tail[..count])).map(found => found.typos) == [0]
  }
}
