// Burmese is written with its asat and its dot below in either order.
import completion { Matching, Session }
import ./helpers { screen, vocabulary_of }

const asat = "\u{103a}"
const dot = "\u{1037}"

// Stores one phrase, and returns its mark and its typos after each key.
fn shown_while_typing(phrase: Str, keys: Str) -> List<Text> {
  words = vocabulary_of([(phrase, 1)], each(Matching.all))
  var session = Session.new()
  keys.char_list().map(key => {
    session.press(key)
    screen(session, words)
  })
}

test "a short Burmese word is found after each key, with its asat and dot in either order" {
  phrase = "\u{1004}" + each(asat + dot, dot + asat)
  keys = "\u{1004}" + each(asat + dot, dot + asat)
  expect shown_while_typing(phrase, keys) == List.filled(3, "[{phrase}] 0")
}

test "a Burmese word of two characters has no typo after any key" {
  (first, second) = ("\u{1016}\u{103c}", "\u{100a}{asat}{dot}")
  expect shown_while_typing(first + second, first + second)
    == List.filled(2, "[{first}]{second} 0") + List.filled(3, "[{first}{second}] 0")
}

// These are all of Burmese's letters, combining characters, digits and punctuation.
type Code = Char where it is '\u{1000}'..='\u{104f}'
type Order = asat_first | dot_first
type Piece = one(Code) | both(Order, Order)
type Pieces = List<Piece> where it.size <= 8

fn Order.spelled(self) -> Text {
  if self == :asat_first { asat + dot } else { dot + asat }
}

test "no Burmese phrase gets a typo from the order of an asat and a dot" (pieces: Pieces) {
  var phrase = "", keys = ""
  for piece in pieces {
    (stored, typed) = match piece {
      :one(code) => ("{code}", "{code}")
      :both(stored, typed) => (stored.spelled(), typed.spelled())
    }

    phrase.add(stored)
    keys.add(typed)
  }

  expect shown_while_typing(phrase, keys).all(line => line.ends_with(" 0"))
}
