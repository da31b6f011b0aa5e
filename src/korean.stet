// Spells Korean as the keys of the standard two-set keyboard.
//
// A keyboard redraws a syllable at each key, and may move its last consonant to the next one, so
// 하나 is shown as ㅎ, 하, 한 and 하나. It's only as keys that each of those starts the phrase.

// The keys of each letter, in Unicode's order. A letter has one code for when it stands alone, and
// another for each place that it can have in a decomposed syllable.
const initials = spellings("ㄱ ㄲ ㄴ ㄷ ㄸ ㄹ ㅁ ㅂ ㅃ ㅅ ㅆ ㅇ ㅈ ㅉ ㅊ ㅋ ㅌ ㅍ ㅎ")

const vowels =
  spellings("ㅏ ㅐ ㅑ ㅒ ㅓ ㅔ ㅕ ㅖ ㅗ ㅗㅏ ㅗㅐ ㅗㅣ ㅛ ㅜ ㅜㅓ ㅜㅔ ㅜㅣ ㅠ ㅡ ㅡㅣ ㅣ")

const finals = spellings(
  "ㄱ ㄲ ㄱㅅ ㄴ ㄴㅈ ㄴㅎ ㄷ ㄹ ㄹㄱ ㄹㅁ ㄹㅂ ㄹㅅ ㄹㅌ ㄹㅍ ㄹㅎ ㅁ ㅂ ㅂㅅ ㅅ ㅆ ㅇ ㅈ ㅊ ㅋ ㅌ ㅍ ㅎ"
)

const lone_consonants = spellings(
  "ㄱ ㄲ ㄱㅅ ㄴ ㄴㅈ ㄴㅎ ㄷ ㄸ ㄹ ㄹㄱ ㄹㅁ ㄹㅂ ㄹㅅ ㄹㅌ ㄹㅍ ㄹㅎ ㅁ ㅂ ㅃ ㅂㅅ ㅅ ㅆ ㅇ ㅈ ㅉ ㅊ ㅋ ㅌ ㅍ ㅎ"
)

fn spellings(row: Str) -> List<List<Char>> { row.words().map(keys => keys.char_list()) }

// Returns the one or two keys that type a letter, or none if it isn't one of modern Korean's.
pub inline fn korean_keys(letter: Char) -> [Char]? {
  code = Int(letter)
  match code {
    0x1100..=0x1112 => initials[code - 0x1100][..]
    0x1161..=0x1175 => vowels[code - 0x1161][..]
    0x11a8..=0x11c2 => finals[code - 0x11a8][..]
    0x3131..=0x314e => lone_consonants[code - 0x3131][..]
    0x314f..=0x3163 => vowels[code - 0x314f][..]
    else => none
  }
}
