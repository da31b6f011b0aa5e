// Checks that the optimized package takes time in proportion to the length of the phrases,
// whatever they have in common. Tests can't count steps, so this compares times.
import completion { Matching, Vocabulary }
import ./timing { check_speed, time_of }

type Shape = same | same_start | same_end | nested

// This is enough to fill a bucket twice.
const phrase_count = 80

const factor = 32

// Time that grew with the square of the length would be `factor` times too much.
const leeway = 8

fn Shape.phrase(self, piece: Str, length: Int, id: Int) -> Text {
  match self {
    :same => piece.repeat(length)
    :same_start => "{piece.repeat(length)}{id}"
    :same_end => "{id}{piece.repeat(length)}"
    :nested => piece.repeat(length * (id + 1) / phrase_count)
  }
}

// Stores the phrases, finds one with a typo, and removes them.
fn time_to_use(matching: Matching, shape: Shape, piece: Str, length: Int) -> Duration {
  phrases = List.filled_by(phrase_count, id => shape.phrase(piece, length, id))
  last = phrase_count - 1
  var words = Vocabulary<Int>.new(matching)
  time_of(() => {
    for id, phrase in phrases { words.put(phrase, id, weight: id) }
    if words.complete("#{phrases[last]}")[0].value != last { panic("the wrong completion") }
    for id, phrase in phrases {
      if not words.remove(phrase, id) { panic("an entry was lost") }
    }
  })
}

fn check_growth(matching: Matching, shape: Shape, piece: Str) {
  // Each of 64 words costs about what a whole phrase does, so those phrases are shorter.
  short = if matching == :any_word { 100 } else { 500 }
  check_speed("longer phrases", () => {
    before = time_to_use(matching, shape, piece, short)
    after = time_to_use(matching, shape, piece, factor * short)
    Console.print("{shape.name}, of {piece}: {before.micros()} µs, then {after.micros()} µs")
    after <= before * (factor * leeway)
  })
}

fn main() {
  for shape in Shape.all {
    for piece in ["a", "Ab", "ж", "aж", "中", "괅"] { check_growth(:phrase_start, shape, piece) }
    for piece in ["a ", "ж "] { check_growth(:any_word, shape, piece) }
  }
}
