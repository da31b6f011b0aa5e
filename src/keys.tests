test "a key has the letters of its phrase, and then ends" (phrase: Text) {
  with_key(phrase, key => {
    expect key.letters() == letters_of(phrase) and key.at(key.size()) == end_of_key
  })
}

test "only a key that isn't ASCII is wide" {
  expect not with_key(each("", "oslo", "São Paulo", "Straße"), key => key.is_wide)
  expect with_key("Москва", key => key.is_wide)
}

test "a phrase is its own key unless it has a capital or isn't ASCII, wherever that is" {
  before = each(0, 6, 7, 8, 16)
  after = each(0, 1, 9)
  for code in 0..256 {
    character = Char(u8(code))
    phrase = "{"z".repeat(before)}{character}{"@".repeat(after)}"
    expect is_own_key(phrase) == (code < 128 and character is not 'A'..='Z')
  }
}
