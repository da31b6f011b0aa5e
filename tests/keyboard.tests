// The standard two-set Korean keyboard, for tests to type on.

pub const consonant_keys = "ㅂㅈㄷㄱㅅㅁㄴㅇㄹㅎㅋㅌㅊㅍㅃㅉㄸㄲㅆ".char_list()
pub const vowel_keys = "ㅛㅕㅑㅐㅔㅗㅓㅏㅣㅠㅜㅡㅒㅖ".char_list()

// The letters that take two keys.
const pairs = Map.of(
  """
    ㅘㅗㅏ ㅙㅗㅐ ㅚㅗㅣ ㅝㅜㅓ ㅞㅜㅔ ㅟㅜㅣ ㅢㅡㅣ
    ㄳㄱㅅ ㄵㄴㅈ ㄶㄴㅎ ㄺㄹㄱ ㄻㄹㅁ ㄼㄹㅂ ㄽㄹㅅ ㄾㄹㅌ ㄿㄹㅍ ㅀㄹㅎ ㅄㅂㅅ
    """.words()
    .map(word => word.char_list()),
  word => (word[0], copy word[1..]),
)

// What can come first, second and last in a syllable, in the order that Unicode numbers them.
pub const firsts = "ㄱㄲㄴㄷㄸㄹㅁㅂㅃㅅㅆㅇㅈㅉㅊㅋㅌㅍㅎ".char_list()
pub const vowels = "ㅏㅐㅑㅒㅓㅔㅕㅖㅗㅘㅙㅚㅛㅜㅝㅞㅟㅠㅡㅢㅣ".char_list()
pub const lasts = "ㄱㄲㄳㄴㄵㄶㄷㄹㄺㄻㄼㄽㄾㄿㅀㅁㅂㅄㅅㅆㅇㅈㅊㅋㅌㅍㅎ".char_list()

pub fn keys_for(letter: Char) -> List<Char> { pairs.get(letter) else [letter] }

// Returns the text that's shown after these keys.
pub fn shown_after(keys: [Char]) -> Text {
  letters = joined(keys)
  var text = "", at = 0
  while at < letters.size {
    if not starts_a_syllable(letters[at..]) {
      text.push_char(letters[at])
      at += 1
      continue
    }

    rest = letters[at + 2..]
    last = if rest.is_empty() or starts_a_syllable(rest) { none } else { lasts.find(rest[0]) }
    text.push_char(syllable(letters[at], letters[at + 1], last))
    at += if last is none { 2 } else { 3 }
  }

  text
}

// Joins each pair of keys into its letter, unless the second key starts a syllable.
fn joined(keys: [Char]) -> List<Char> {
  var letters = List<Char>()
  for at, key in keys {
    if letters.last() is some(before)
        and not starts_a_syllable(keys[at..])
        and pairs.keys().first_where(letter => pairs[letter] == [before, key]) is some(letter) {
      letters[letters.size - 1] = letter
    } else {
      letters.push(key)
    }
  }

  letters
}

fn starts_a_syllable(letters: [Char]) -> Bool {
  letters is [first, second, ..] and firsts.has(first) and vowels.has(second)
}

fn syllable(first: Char, vowel: Char, last: Int?) -> Char {
  row = firsts.find(first) else panic("a syllable starts with a consonant")
  column = vowels.find(vowel) else panic("a vowel comes next")
  code =
    Int('가') + (row * vowels.size + column) * (lasts.size + 1) + (last.map(at => at + 1) else 0)
  Char.of(u32(code)) else panic("every syllable is a character")
}

test "the keyboard shows what a real one does" {
  (keys, steps) = each(
    ("ㅎㅏㄴㅏ", "ㅎ 하 한 하나"),
    ("ㄱㅗㅏㅇㅣㄹ", "ㄱ 고 과 광 과이 과일"),
    ("ㄷㅏㄹㄱㅑㄹ", "ㄷ 다 달 닭 달갸 달걀"),
    ("ㅇㅓㅂㅅㄷㅏ", "ㅇ 어 업 없 없ㄷ 없다"),
    ("ㅇㅗㅃㅏ", "ㅇ 오 오ㅃ 오빠"),
    ("ㅎㅏㄱㄱㅛ", "ㅎ 하 학 학ㄱ 학교"),
    ("ㅜㅓㄱㅅㅏ", "ㅜ ㅝ ㅝㄱ ㅝㄳ ㅝㄱ사"),
  )
  pressed = keys.char_list()
  expect List.filled_by(pressed.size, at => shown_after(pressed[..at + 1])).join(" ") == steps
}
