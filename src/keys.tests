import ./tags { tagged_name }

test "a key has the letters of its phrase, and then ends" (phrase: Text) {
  folded = Folded(phrase)
  key = folded.key()
  expect key.letters() == letters_of(phrase) and key.at(key.size()) == end_of_key
}

test "a name's key has the letters of its text, and then its tag" (phrase: Text) {
  text = each(phrase[..], "york", "York", "Москва")
  expect Folded.named(text.bytes).key() == Folded(text).key()
  expect Folded.named(tagged_name(text, 9)).key().letters() == letters_of(text) + "ZBC".char_list()
}

test "only a key that isn't ASCII is wide" {
  expect not Folded(each("", "oslo", "São Paulo", "Straße")).key().is_wide
  expect Folded("Москва").key().is_wide
}

test "a phrase is its own key unless it has a capital or isn't ASCII, wherever that is" {
  before = each(0, 6, 7, 8, 16)
  after = each(0, 1, 9)
  for code in 0..256 {
    character = Char(u8(code))
    phrase = "{"z".repeat(before)}{character}{"@".repeat(after)}"
    expect is_own_key(phrase) == (code < 128 and character is not 'A'..='Z')
  }
}

test "eight stamps at a time are those of each letter" (phrase: Text) {
  folded =
    Folded(each(phrase[..], "short", "just 8 b", "more than eight", "мир", "длинная фраза 😀ӿ"))
  key = folded.key()
  for depth in 0..key.size() + 2 {
    stamps = List.filled_by(8, ahead => stamp_of(key.at(depth + ahead)))
    expect key.stamps_at(depth).le_bytes() == stamps
  }
}
