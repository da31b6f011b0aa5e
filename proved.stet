// Laws about several calls. This file is only here for its proofs, and users can't import it.
import ./completion { Completion, Session, Vocabulary }

// Typing any character and deleting it restores the same suggestions.
pub fn type_and_delete(edit session: Session, key: Char, words: Vocabulary<Int>) {
  claim session.typed == old session.typed
  claim session.suggestions(words) == (old session).suggestions(words)

  session.press(key)
  session.backspace()
}

// Products are equal when their ids are, whatever their prices.
pub type Product { id: Int, price: Int }

pub Product is Equal {
  fn equals(self, other: Product) -> Bool { @id == other.id }
}

// Once a product is stored, its entry is never suggested with an earlier price or weight.
pub fn store_and_suggest(
  edit shop: Vocabulary<Product>,
  phrase: Str,
  product: Product,
  weight: Int,
  session: Session,
) -> List<Completion<Product>> {
  claim every found in result {
    if found.phrase == phrase and found.value.id == product.id {
      found.value.price == product.price and found.weight == weight
    }
  }

  shop.put(phrase, product, weight)
  session.suggestions(shop)
}

pub data Place { name: Text, latitude: F64 }

// A generic function is only proved for the types that it's given. This gives them all a type with
// a float in it, whose `==` is the least well behaved.
pub fn use_with_floats(place: Place, phrase: Str) -> List<Completion<Place>> {
  var places = Vocabulary<Place>.new()
  places.put(phrase, place, weight: 1)
  _ = places.remove("", place)
  Session.new().suggestions(places)
}
