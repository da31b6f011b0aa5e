import /tests/keyboard { firsts, keys_for, lasts, shown_after, vowels }
import /tests/plain_letters { plain_cut, plain_letters }

test "case and accents are dropped, however they're spelled" {
  expect letters_of(each("CAFE", "Café", "cafe\u{301}")) == "cafe".char_list()
  expect letters_of("Straße 5") == "strasse 5".char_list()
  expect letters_of("が") == letters_of("か\u{3099}")
  expect letters_of("й") == letters_of("и\u{306}") and letters_of("й") != letters_of("и")
}

// Unicode capitalizes a Greek iota subscript as a whole iota, but it's an accent here.
const iota_subscript = '\u{345}'

test "every character has the same letters in each of its cases" {
  var unlike = List<Char>()
  for code in 0..=0x10_ffff {
    character = Char.of(u32(code)) else continue
    for other in [unicode.lower_char(character), unicode.upper_char(character)] {
      if other != character and letters_of("{other}") != letters_of("{character}") {
        unlike.push_unique(character)
      }
    }
  }

  expect unlike == [iota_subscript]
}

test "a ligature has the letters of its capitals" {
  (ligature, capitals) = each(("ß", "SS"), ("ﬁ", "FI"), ("ﬆ", "ST"), ("և", "ԵՎ"), ("ﬓ", "ՄՆ"))
  expect letters_of(ligature) == letters_of(capitals)
}

test "a half-typed Korean syllable starts the whole one" {
  expect letters_of("하") == letters_of("한")[..2]
}

test "no Burmese character changes the letters before it" {
  codes = List.filled_by(0x50, at => Char.of(u32(0x1000 + at)) else panic("these are characters"))
  for first in codes {
    typed = "\u{1000}{first}"
    for next in codes {
      expect letters_of("{typed}{next}").starts_with(letters_of(typed))
    }
  }
}

test "every Korean syllable has the keys that type it, composed or not" {
  first = firsts[each(0..firsts.size)]
  for vowel in vowels {
    for last in [[]] + lasts.map(letter => keys_for(letter)) {
      keys = [first] + keys_for(vowel) + last
      syllable = shown_after(keys)
      expect syllable.char_count() == 1
      expect letters_of(syllable) == keys and letters_of(unicode.nfd(syllable)) == keys
    }
  }
}

test "every Korean letter that stands alone has the keys that type it" {
  for letter in firsts + vowels + lasts { expect letters_of("{letter}") == keys_for(letter) }
}

test "the shortcut for ASCII gives the same letters as the long way" {
  text = "{Char(u8(each(0..128)))}"
  expect letters_of(text) == folded(text)
}

test "a cut keeps each character whole" {
  expect cut_after_letters("Oslo", 0) == ("", "Oslo")
  expect cut_after_letters("Oslo", 4) == ("Oslo", "")
  expect cut_after_letters("Cafe\u{301}s", 4) == ("Cafe\u{301}", "s")
  expect cut_after_letters("Straße", each(5, 6)) == ("Straß", "e")
  expect cut_after_letters("🇳🇴 Norway", 1) == ("🇳🇴", " Norway")
}

test "the parts of a cut have the text's letters between them" (text: Text, count: u8) {
  (head, tail) = cut_after_letters(text, count)
  expect letters_of(head) + letters_of(tail) == letters_of(text)
  expect letters_of(head).size >= count or tail.is_empty()
}

fn agrees_with_the_long_way(text: Str) -> Bool {
  letters = plain_letters(text)
  letters_of(text) == letters and every count in 0..letters.size + 2 {
    cut_after_letters(text, count).0.size == plain_cut(text, count)
  }
}

test "the table of letters agrees with the long way, whatever is beside them" {
  neighbor = each("", "a", "é", "Σ", "ж", "\r", "\n", "\u{301}", "\u{200d}", "\u{600}", "中")
  for code in 0..table_size + 2 {
    character = Char.of(u32(code)) else panic("these are all characters")
    expect agrees_with_the_long_way("{neighbor}{character}{neighbor}")
  }
}

type ShortText = Text where it.size <= 64

test "any text is folded and cut as the long way does it" (text: ShortText) {
  expect agrees_with_the_long_way(text)
}
