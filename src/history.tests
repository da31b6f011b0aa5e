import /tests/plain_letters { plain_letters }

test "letters are settled once no later character has changed them" {
  expect History("Café noir").settled_at(10, 4) == 5
  expect History("하나").settled_at(6, each(1, 2)) == 3

  // This Thai vowel is sorted in front of the tone.
  thai = History("ก\u{e48}\u{e38}")
  expect thai.letters(6) == "ก\u{e48}".char_list()
    and thai.letters(9) == "ก\u{e38}\u{e48}".char_list()
  expect thai.settled_at(9, 1) == 3 and thai.settled_at(9, 2) == 9

  // The breve makes a й, and the dot that's sorted between them undoes that.
  russian = History("ми\u{306}\u{323} ми\u{306}")
  expect [4, 6, 8, 15].map(size => russian.letters(size)[1]) == "ийии".char_list()
  expect [4, 6, 8, 15].map(size => russian.settled_at(size, 2)) == [4, 6, 8, 8]
}

// Whether each prefix has the letters that folding it gives, which are alike since they settled.
fn agrees_with_folding(text: Str) -> Bool {
  history = History(text)
  sizes = List.filled_by(text.char_count() + 1, count => text.first_chars(count).size)
  folds = sizes.map(size => plain_letters(text[..size]))
  for at, size in sizes {
    if history.letters(size) != folds[at] { return false }
    for count in 1..=folds[at].size {
      settled = history.settled_at(size, count)
      for earlier in 0..at {
        is_alike = folds[earlier].starts_with(folds[at][..count])
        if sizes[earlier] >= settled and not is_alike { return false }
      }
    }
  }

  true
}

// Most are combining characters, both accents and letters, that Unicode sorts into different
// places.
const awkward = "иЙß한\u{306}\u{301}\u{323}\u{34f}\u{35c}\u{e38}\u{e48}".char_list()

test "the history agrees with folding each prefix of any four awkward characters" {
  start = Text.from_chars([awkward[each(0..awkward.size)], awkward[each(0..awkward.size)]])
  for third in awkward {
    for fourth in awkward { expect agrees_with_folding("{start}{third}{fourth}") }
  }
}

// This would find another letter like й, if folding gained one.
test "the history agrees with folding any character or its parts, with another sorted among them" {
  set_time_limit(120s)
  for code in 0..=0x2_ffff {
    character = Char.of(u32(code)) else continue
    parts = unicode.nfd("{character}")
    if parts == "{character}" { continue }
    expect agrees_with_folding("{parts}\u{334}") and agrees_with_folding("{character}\u{334}")
  }
}

type ShortText = Text where it.size <= 64

test "the history agrees with folding each prefix of any text" (text: ShortText) {
  expect agrees_with_folding(text)
}
