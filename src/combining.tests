import ./keys { Folded }
import ./letters { letters_of }

test "a combining character is unknown until a key has it, and no other letter ever is" {
  var combining = Combining.new()
  letters = letters_of("aж中ก\u{e38}\u{e48}\u{e48}")
  expect combining.count_unknown(letters) == 3
  combining.add(Folded("ป่า").key())
  expect combining.count_unknown(letters) == 1
}

test "every letter that Unicode sorts counts as a combining character" {
  for code in 0..=0x1_ffff {
    sorted = Char.of(u32(code)) else continue
    if unicode.nfd("\u{345}{sorted}").starts_with("\u{345}") { continue }
    letters = letters_of("{sorted}")
    expect Combining.new().count_unknown(letters) == letters.size
  }
}
