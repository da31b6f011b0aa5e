// Laws about several calls. This file is only here for its proofs, and users can't import it.
import ./completion { Completion, Session, Vocabulary }
import ./src/history { ascii_is_steady, is_steady, prefix_is_steady }
import ./src/letters { key_of }
import ./src/typos { prefixes_have_no_typos }
import ./src/words { tails_of }

// Typing any character and deleting it restores the same suggestions.
pub fn type_and_delete(edit session: Session, key: Char, words: Vocabulary<Int>) {
  claim session.typed == old session.typed
  claim session.suggestions(words) == (old session).suggestions(words)
  claim session.is_kept(words) == (old session).is_kept(words)

  session.press(key)
  session.backspace()
}

pub data Screen { list: List<Completion<Int>>, is_kept: Bool }

// A key that leaves nothing matching doesn't change the list, once the box has a letter in it.
// This returns what's shown before and after the key.
pub fn type_a_miss(edit session: Session, key: Char, words: Vocabulary<Int>) -> (Screen, Screen) {
  claim if session.no_match == :keep_last
      and (session.typed.bytes.is_ascii() or is_steady(session.typed))
      and key_of(old session.typed).size > 0
      and not words.has_match(session.typed, session.options) {
    identical(result.1.list, result.0.list) and result.1.is_kept == (result.0.list.size > 0)
  }

  spec (prefix, options) = (session.typed, session.options)
  before = Screen { list: session.suggestions(words), is_kept: session.is_kept(words) }
  session.press(key)
  after = Screen { list: session.suggestions(words), is_kept: session.is_kept(words) }

  proof if session.typed.bytes.is_ascii() { ascii_is_steady(session.typed) }
  proof if is_steady(session.typed) { prefix_is_steady(session.typed, prefix.size) }
  prove every size in prefix.size + 1..session.typed.size { not session.typed.is_boundary(size) }
  prove every size in 0..=prefix.size {
    words.can_keep(session.typed, size, options) == words.can_keep(prefix, size, options)
  }

  prove words.can_keep(session.typed, prefix.size, options)
    == (key_of(prefix).size > 0 and words.has_match(prefix, options))
  (before, after)
}

// A paste leaves the very session that typing its text into an empty box would.
pub fn paste_or_type(edit session: Session, text: Str) -> Session {
  claim identical(result, session)

  var typist = Session.new(session.options, session.no_match)
  for key in text.chars {
    invariant typist.typed + _rest == text

    typist.press(key)
  }

  session.set_typed(text)
  typist
}

// Typing the first letters of a stored phrase, from any of its words on, finds it with no typos.
pub fn store_and_type(phrase: Str, typed: Str) -> List<Completion<Int>> {
  claim every tail in tails_of(phrase) {
    if key_of(typed).is_prefix_of(key_of(tail)) {
      result.size > 0 and result[0].phrase == phrase and result[0].typos == 0
    }
  }

  var words = Vocabulary<Int>.new(:any_word)
  words.put(phrase, 1, weight: 1)
  found = words.complete(typed)
  prove every tail in tails_of(phrase) {
    if key_of(typed).is_prefix_of(key_of(tail)) { words.typos_to(typed, phrase) == 0 }
  } by {
    prefixes_have_no_typos(key_of(typed), key_of(tail))
  }

  prove words.rows().size == 1 and words.rows()[0].phrase == phrase.bytes
  prove words.typos_to(typed, phrase) > 0 or words.is_served(0, 0, found, 5)
  found
}

// An entry that's removed is never suggested, by any of its words, even in a session that's open.
pub fn remove_and_suggest(
  edit words: Vocabulary<Int>,
  phrase: Str,
  value: Int,
  session: Session,
) -> List<Completion<Int>> {
  claim every found in result { found.phrase != phrase or found.value != value }

  _ = words.remove(phrase, value)
  session.suggestions(words)
}

// Products are equal when their ids are, whatever their prices.
pub type Product { id: Int, price: Int }

pub Product is Equal {
  fn equals(self, other: Product) -> Bool { @id == other.id }
}

// Once a product is stored, its entry is never suggested with an earlier price or weight.
pub fn store_and_suggest(
  edit shop: Vocabulary<Product>,
  phrase: Str,
  product: Product,
  weight: Int,
  session: Session,
) -> List<Completion<Product>> {
  claim every found in result {
    if found.phrase == phrase and found.value.id == product.id {
      found.value.price == product.price and found.weight == weight
    }
  }

  shop.put(phrase, product, weight)
  session.suggestions(shop)
}

pub data Place { name: Text, latitude: F64 }

// A generic function is only proved for the types that it's given. This gives them all a type with
// a float in it, whose `==` is the least well behaved.
pub fn use_with_floats(place: Place, phrase: Str) -> List<Completion<Place>> {
  var places = Vocabulary<Place>.new()
  places.put(phrase, place, weight: 1)
  _ = places.remove("", place)
  Session.new().suggestions(places)
}
