// Korean is matched by the keys of the standard two-set keyboard.
import unicode
import ./helpers { suggested, vocabulary_of }
import ./keyboard { consonant_keys, shown_after, vowel_keys }
import ./plain_typos { typos_by_prefix }

test "a consonant is the same alone, at a syllable's start and at its end" {
  words = vocabulary_of([("한국", 3), ("학교", 2), ("하나", 1)], :phrase_start)
  expect suggested(words, "ㅎ") == ["[한]국 0", "[학]교 0", "[하]나 0"]
  expect suggested(words, "한") == ["[한]국 0", "[하나] 0", "[학]교 1"]
  expect suggested(words, "한ㄱ") == ["[한국] 0", "[학교] 1", "[하나] 1"]
}

test "a vowel that takes two keys is two letters" {
  words = vocabulary_of([("과일", 2), ("고기", 1)], :phrase_start)
  expect suggested(words, "고") == ["[과]일 0", "[고]기 0"]
  expect suggested(words, "과") == ["[과]일 0", "[고기] 1"]
}

test "a cluster of Korean consonants is two letters" {
  words = vocabulary_of([("닭고기", 2), ("달걀", 1)], :phrase_start)
  expect suggested(words, "달") == ["[닭]고기 0", "[달]걀 0"]
  expect suggested(words, "닭") == ["[닭]고기 0", "[달걀] 0"]
}

test "a double consonant or a vowel that takes one key is a letter of its own" {
  words = vocabulary_of([("까치", 2), ("가방", 1), ("개미", 3)], :phrase_start)
  expect suggested(words, "ㄱ") == ["[개]미 0", "[가]방 0"]
  expect suggested(words, "ㄲ") == ["[까]치 0"]
  expect suggested(words, "가") == ["[가]방 0"]
}

// Any keys make some text, even those that make no word.
type Key = Int where 0 <= it < all_keys.size
type Keys = List<Key> where it.size <= 16

const all_keys = consonant_keys + vowel_keys + [' ', '1']

fn pressed(keys: [Key]) -> List<Char> { keys.map(key => all_keys[key]) }

test "a Korean phrase that's typed without a slip has no typos after any key" (numbers: Keys) {
  keys = pressed(numbers)
  phrase = shown_after(keys)
  words = vocabulary_of([(each(phrase, unicode.nfd(phrase)), 1)], :phrase_start)
  for count in 0..=keys.size {
    expect words.complete(shown_after(keys[..count])).map(found => found.typos) == [0]
  }
}

type Slip = List<Key> where it.size <= 3

test "Korean typos are counted in keys" (before: Keys, meant: Slip, slip: Slip, after: Keys) {
  (keys, typed) = (pressed(before + meant + after), pressed(before + slip + after))
  typos = typos_by_prefix(typed, keys).min() else panic("the empty prefix is always there")
  found = vocabulary_of([(shown_after(keys), 1)], :phrase_start).complete(shown_after(typed))
  expect found.map(one => one.typos) == if typos <= min(typed.size / 3, 2) { [typos] } else { [] }
}
