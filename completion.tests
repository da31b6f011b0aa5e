import unicode
import /tests/helpers { shown, vocabulary_of }

test "an entry keeps its latest weight until it's removed" {
  var words = Vocabulary<Int>.new()
  words.put("cart", 1, weight: 10)
  words.put("car", 2, weight: 20)
  words.put("cart", 1, weight: 30)
  expect words.size == 2 and words.weight("cart", 1) == 30

  expect words.remove("cart", 1)
  expect not words.remove("cart", 1)
  expect words.size == 1 and words.weight("cart", 1) is none and words.weight("car", 2) == 20
}

test "an entry is named by its exact phrase and its value" {
  var words = Vocabulary<Int>.new()
  words.put("Polish", 1, weight: 10)
  words.put("Polish", 2, weight: 20)
  words.put("polish", 1, weight: 30)
  expect words.size == 3 and words.weight("Polish", 1) == 10

  expect not words.remove(each("POLISH", "Pol", "Polished", "Police", ""), 1)
  expect not words.remove("polish", 2)
  expect words.size == 3
}

test "fewer typos come first, then heavier phrases, then older ones" {
  words = vocabulary_of(
    [("cart", 1), ("cash", 99), ("card", 1), ("carbon", 5), ("dog", 999)],
    :phrase_start,
  )
  expect shown(words.complete("car")) == ["[car]bon 0", "[car]t 0", "[car]d 0", "[cas]h 1"]
}

test "nothing typed gives the heaviest phrases, up to the limit" {
  words = vocabulary_of([("a", Int.min_value()), ("b", Int.max_value()), ("", 0)], :phrase_start)
  expect shown(words.complete("")) == ["[]b 0", "[] 0", "[]a 0"]
  expect shown(words.complete("", Options { limit: 1 })) == ["[]b 0"]
  expect words.complete("", Options { limit: 0 }) == []
  expect vocabulary_of([], :phrase_start).complete(each("", "abc")) == []
}

// This is small enough for a test to run the claim about what `complete` leaves out.
test "a match is left out of a list that's full of better ones" {
  set_max_claim_steps(200_000_000)
  words = vocabulary_of([("", 1), ("a", 2)], :phrase_start)
  expect shown(words.complete("", Options { limit: 1 })) == ["[]a 0"]
}

test "more typos are forgiven as more is typed" {
  words = vocabulary_of([("necessary", 1)], :phrase_start)
  expect shown(words.complete("m")) == [] and shown(words.complete("me")) == []
  expect shown(words.complete("mec")) == ["[nec]essary 1"]
  expect shown(words.complete("meces")) == ["[neces]sary 1"]
    and shown(words.complete("meses")) == []
  expect shown(words.complete("mesess")) == ["[necess]ary 2"]
  expect shown(words.complete("mesessery")) == []

  expect shown(words.complete("mesessery", Options { max_typos: 3 })) == ["[necessary] 3"]
  expect shown(words.complete("mec", Options { max_typos: 0 })) == []
  expect shown(words.complete("me", Options { letters_per_typo: 2 })) == ["[ne]cessary 1"]
}

test "a value appears once, under its best phrase, and leaves room for others" {
  var cities = Vocabulary<Int>.new()
  cities.put("New York", 1, weight: 80)
  cities.put("New York City", 1, weight: 90)
  cities.put("Nev York", 1, weight: 100)
  cities.put("Newark", 2, weight: 3)
  expect shown(cities.complete("new", Options { limit: 2 })) == ["[New] York City 0", "[New]ark 0"]
}

test "the mark is on the phrase as it was stored" {
  words = vocabulary_of(
    [("São Paulo", 1), ("Straße", 1), ("Cafe\u{301} Noir", 1), ("한국", 1)],
    :phrase_start,
  )
  expect shown(words.complete("SAO p")) == ["[São P]aulo 0"]
  expect shown(words.complete("strass")) == ["[Straß]e 0"]
  expect shown(words.complete("café")) == ["[Cafe\u{301}] Noir 0"]
  expect shown(words.complete("하")) == ["[한]국 0"]
}

test "case is ignored in less common alphabets too" {
  // These are in Coptic, in Cherokee, and in Latin alphabets of Africa.
  (phrase, typed) = each(("Ⲭⲏⲙⲓ", "ⲭⲏ"), ("ᏣᎳᎩ", "ꮳꮃ"), ("Ɑ́bɑ", "ɑb"), ("Ɪkɪ", "ɪk"))
  expect vocabulary_of([(phrase, 1)], :phrase_start).complete(typed).map(found => found.typos)
    == [0]
}

// Each prefix is completed in turn, so a long phrase would take quadratic time.
type ShortText = Text where it.size <= 64

test "any phrase is found from each of its prefixes, which is marked" (
  phrase: ShortText,
  others: [ShortText],
) {
  var words = Vocabulary<Int>.new(), typed = ""
  for other in others { words.put(other, 0, weight: 1) }
  words.put(phrase, 1, weight: 2)
  for grapheme in unicode.graphemes(phrase) {
    typed.add(grapheme)
    best = words.complete(typed)[0]
    expect best.value == 1 and best.typos == 0 and letters_of(best.typed) == letters_of(typed)
  }
}

// A value that can't be copied or compared is shared, inside a record that says what's the same.
unique type Player { id: Int }
type PlayerValue { player: Frozen<Player> }

PlayerValue is Equal {
  fn equals(self, other: PlayerValue) -> Bool { @player.id == other.player.id }
}

test "a value can be of any type" {
  var players = Vocabulary<PlayerValue>.new()
  for name in ["Robert", "Rob"] {
    players.put(name, PlayerValue { player: Frozen.of(Player { id: 7 }) }, weight: 1)
  }

  expect players.complete("ro").map(completion => completion.value.player.id) == [7]
}

type Product { id: Int, price: Int }

Product is Equal {
  fn equals(self, other: Product) -> Bool { @id == other.id }
}

// Returns each completion's id, price and weight.
fn offers(shop: Vocabulary<Product>, typed: Str) -> List<(Int, Int, Int)> {
  shop.complete(typed).map(found => (found.value.id, found.value.price, found.weight))
}

test "an entry takes an equal value that's stored again, and keeps its place in a tie" {
  var shop = Vocabulary<Product>.new()
  shop.put("kettle", Product { id: 1, price: 30 }, weight: 5)
  shop.put("ketchup", Product { id: 2, price: 3 }, weight: 5)
  shop.put("kettle", Product { id: 1, price: 25 }, weight: 5)
  expect shop.size == 2 and shown(shop.complete("ket")) == ["[ket]tle 0", "[ket]chup 0"]
  expect offers(shop, "ket") == [(1, 25, 5), (2, 3, 5)]
}

test "entries under other phrases keep the values that they were given" {
  var shop = Vocabulary<Product>.new()
  for phrase in ["kettle", "jug"] { shop.put(phrase, Product { id: 1, price: 30 }, weight: 5) }
  shop.put("kettle", Product { id: 1, price: 25 }, weight: 6)
  expect shown(shop.complete("k")) == ["[k]ettle 0"] and offers(shop, "k") == [(1, 25, 6)]
  expect shown(shop.complete("j")) == ["[j]ug 0"] and offers(shop, "j") == [(1, 30, 5)]
}

test "one of a phrase's many values is replaced in its place" {
  var shop = Vocabulary<Product>.new()
  for id in 1..=100 { shop.put("mug", Product { id, price: 30 }, weight: 1) }
  shop.put("mug", Product { id: 2, price: 25 }, weight: 1)
  expect shop.size == 100
  expect offers(shop, "mug") == [(1, 30, 1), (2, 25, 1), (3, 30, 1), (4, 30, 1), (5, 30, 1)]
}

test "a session follows keystrokes and backspaces" {
  words = vocabulary_of([("tea", 3), ("team", 2), ("toast", 1)], :phrase_start)
  var session = Session.new(Options { limit: 2 })
  session.backspace()
  expect shown(session.suggestions(words)) == ["[]tea 0", "[]team 0"]

  for key in "to".chars { session.press(key) }
  expect shown(session.suggestions(words)) == ["[to]ast 0"]

  session.backspace()
  expect session.typed == "t" and shown(session.suggestions(words)) == ["[t]ea 0", "[t]eam 0"]

  session.set_typed("taost")
  expect shown(session.suggestions(words)) == ["[toast] 1"]
}

fn is_undone_by_a_backspace(key: Char) -> Bool {
  words = vocabulary_of([("café", 3), ("cage", 2), ("cat", 1)], :phrase_start)
  ["", "ca", "cafe", "cafe\u{301}"].all(typed => {
    var session = Session.new()
    session.set_typed(typed)
    before = session.suggestions(words)
    session.press(key)
    session.backspace()
    session.suggestions(words) == before
  })
}

test "typing any character and deleting it restores the suggestions" (key: Char) {
  set_time_limit(120s)
  expect is_undone_by_a_backspace(key)
}

test "a backspace undoes a character with no letters, two letters or four bytes" {
  expect is_undone_by_a_backspace(each('\u{301}', 'ß', '😀'))
}

test "open sessions see each change to the vocabulary" {
  var words = vocabulary_of([("tea", 3), ("team", 2)], :phrase_start)
  var ann = Session.new()
  var bo = Session.new()
  ann.set_typed("te")
  bo.set_typed("tea")
  chosen = bo.suggestions(words)[1]
  words.put(chosen.phrase, chosen.value, chosen.weight + 5)
  expect shown(ann.suggestions(words)) == ["[te]am 0", "[te]a 0"]

  expect words.remove("team", "team")
  bo.backspace()
  expect shown(ann.suggestions(words)) == ["[te]a 0"]
    and shown(bo.suggestions(words)) == ["[te]a 0"]
}

test "an entry whose value doesn't equal itself still appears once" {
  var readings = Vocabulary<F64>.new()
  readings.put("pressure", 0.0 / 0.0, weight: 2)
  readings.put("pressure", 0.0 / 0.0, weight: 1)
  expect readings.complete("pressure").map(found => (found.typos, found.weight)) == [(0, 2), (0, 1)]
}
