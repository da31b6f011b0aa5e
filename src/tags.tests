import ./letters { letters_of }

test "a name gives its text back, and a whole phrase has no tag" (text: Text, id: Size) {
  expect parts_of(tagged_name(text, id)) == (text, tag_for(id))
  expect parts_of(text.bytes) == (text, [])
}

test "each id has a tag of its own" {
  tags = List.filled_by(5000, id => tag_for(id)) + [tag_for(1 << 56)]
  expect Set.of(tags).size == tags.size
  expect tags.all(tag => tag.all(byte => is_tag_letter(Char(byte))))
}

test "no character folds to a letter that a tag can have" {
  set_time_limit(120s)
  for code in 0..=0x10_ffff {
    character = Char.of(u32(code)) else continue
    expect not letters_of("{character}").any(is_tag_letter)
  }
}
