// Makes up phrases like those that people search for.
import random

// Words are spelled in one of these ways, so that no design is timed on just one language.
// `clustered` is most like English, and `uniform` gives a prefix tree the most branches.
pub type Spelling = clustered | syllables | uniform

const onsets = "t s r n l c m d p b h f g w v k st tr ch sh pr br j th cr gr pl fl z qu"
const vowels = "e a o i u e a o i y ea ou ee ai oo"
const codas = "n r s l t m d ng nt st ck x"

pub type Language { words: List<Text>, most_words: Int }

pub fn Language.new(
  edit rng: random.Rng,
  spelling: Spelling,
  word_count: Int,
  most_words: Int = 4,
) -> Language {
  var words = Set<Text>()
  while words.size < word_count { _ = words.add(made_up_word(edit rng, spelling)) }
  Language { words: words.keys(), most_words }
}

// Returns one to `most_words` words. One phrase in ten has a capital or an accent.
pub fn Language.phrase(self, edit rng: random.Rng) -> Text {
  count = 1 + rng.below(@most_words)
  phrase = List.filled_by(count, _ => @words[zipf(edit rng, @words.size)]).join(" ")
  match rng.below(20) {
    0 => phrase[..1].upper_ascii() + phrase[1..]
    1 => phrase.replace_first("e", "é").replace_first("u", "ü").replace_first("a", "ã")
    else => phrase
  }
}

// Returns a number below `count`, where the nth is about n times as rare as the first.
pub fn zipf(edit rng: random.Rng, count: Int) -> Int {
  F64(count + 1).pow(rng.float()).to_int_clamped(1, count) - 1
}

fn made_up_word(edit rng: random.Rng, spelling: Spelling) -> Text {
  var word = ""
  match spelling {
    :clustered => for _ in 0..2 + rng.below(3) / 2 {
      word.add(skewed(edit rng, onsets))
      word.add(skewed(edit rng, vowels))
      if rng.below(3) == 0 { word.add(skewed(edit rng, codas)) }
    }
    :syllables => for _ in 0..2 + rng.below(3) {
      word.add(skewed(edit rng, "t n s r h l d c m f p g w b v k x j q z"))
      word.add(skewed(edit rng, "e a o i u y"))
    }
    :uniform => for _ in 0..3 + rng.below(7) { word.push_char(random_letter(edit rng)) }
  }

  word
}

pub fn random_letter(edit rng: random.Rng) -> Char { Char(u8('a' + rng.below(26))) }

// Favors the early choices, so that some prefixes are crowded, as they are in a real language.
fn skewed(edit rng: random.Rng, choices: Str) -> Text {
  parts = choices.words().list()
  parts[min(rng.below(parts.size), rng.below(parts.size))]
}
