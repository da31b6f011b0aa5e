// Laws about several calls. This file is only here for its proofs, and users can't import it.
import ./completion { Completion, Session, Vocabulary }
import ./src/letters { key_of }
import ./src/typos { starts_have_no_typos }
import ./src/words { tails_of }

// Typing any character and deleting it restores the same suggestions.
pub fn type_and_delete(edit session: Session, key: Char, words: Vocabulary<Int>) {
  claim session.typed == old session.typed
  claim session.suggestions(words) == (old session).suggestions(words)

  session.press(key)
  session.backspace()
}

// Typing the first letters of a stored phrase, from any of its words on, finds it with no typos.
pub fn store_and_type(phrase: Str, typed: Str) -> List<Completion<Int>> {
  claim every tail in tails_of(phrase) {
    if key_of(typed).is_prefix_of(key_of(tail)) {
      result.size > 0 and result[0].phrase == phrase and result[0].typos == 0
    }
  }

  var words = Vocabulary<Int>.new(:any_word)
  words.put(phrase, 1, weight: 1)
  found = words.complete(typed)
  prove every tail in tails_of(phrase) {
    if key_of(typed).is_prefix_of(key_of(tail)) { words.typos_to(typed, phrase) == 0 }
  } by {
    starts_have_no_typos(key_of(typed), key_of(tail))
  }

  prove words.rows().size == 1 and words.rows()[0].phrase == phrase.bytes
  prove words.typos_to(typed, phrase) > 0 or words.is_served(0, 0, found, 5)
  found
}

// An entry that's removed is never suggested, by any of its words, even in a session that's open.
pub fn remove_and_suggest(
  edit words: Vocabulary<Int>,
  phrase: Str,
  value: Int,
  session: Session,
) -> List<Completion<Int>> {
  claim every found in result { found.phrase != phrase or found.value != value }

  _ = words.remove(phrase, value)
  session.suggestions(words)
}

// Products are equal when their ids are, whatever their prices.
pub type Product { id: Int, price: Int }

pub Product is Equal {
  fn equals(self, other: Product) -> Bool { @id == other.id }
}

// Once a product is stored, its entry is never suggested with an earlier price or weight.
pub fn store_and_suggest(
  edit shop: Vocabulary<Product>,
  phrase: Str,
  product: Product,
  weight: Int,
  session: Session,
) -> List<Completion<Product>> {
  claim every found in result {
    if found.phrase == phrase and found.value.id == product.id {
      found.value.price == product.price and found.weight == weight
    }
  }

  shop.put(phrase, product, weight)
  session.suggestions(shop)
}

pub data Place { name: Text, latitude: F64 }

// A generic function is only proved for the types that it's given. This gives them all a type with
// a float in it, whose `==` is the least well behaved.
pub fn use_with_floats(place: Place, phrase: Str) -> List<Completion<Place>> {
  var places = Vocabulary<Place>.new()
  places.put(phrase, place, weight: 1)
  _ = places.remove("", place)
  Session.new().suggestions(places)
}
