// Remembers the combining characters that keys have had, such as Thai's tones.
//
// Each prefix of a run of them may need a search of its own, which is slow in a large alphabet. But
// one that's in no key is always a typo, so a few of those rule out the rest of the run.
import unicode
import ./keys { Letter, PackedKey }
import ./typos { fewest_typos }

// Nothing is removed, so it may have too many, but never too few.
pub type Combining { known: Set<Letter> = Set() }

pub fn Combining.new() -> Combining { Combining {} }

pub fn Combining.add(edit self, key: PackedKey) {
  claim @covers(key)
  claim every other: PackedKey {
    if (old self).covers(other) { @covers(other) }
  }

  if not key.is_wide { return }
  for depth in 0..key.size() {
    invariant every done in 0..depth { not @lacks(key.letter(done)) }

    letter = key.at(depth)
    if is_combining(letter) { _ = @known.add(letter) }
  }
}

// Counts the letters that are combining characters, and that no key has had.
pub fn Combining.count_unknown(self, letters: [Char]) -> Size {
  claim result == @unknown_in(letters)

  letters.count(letter => @lacks(u32(Int(letter))))
}

fn Combining.lacks(self, letter: Letter) -> Bool { is_combining(letter) and not @known.has(letter) }

// The combining characters before this one are all accents, which aren't letters.
const first_combining = 0x483

inline fn is_combining(letter: Letter) -> Bool {
  letter >= first_combining
    and Char.of(letter) is some(code)
    and unicode.category(code) is :nonspacing_mark | :spacing_mark
}

// The rest is only for claims.

pub spec fn Combining.covers(self, key: PackedKey) -> Bool {
  opaque

  every depth in 0..key.size() { not @lacks(key.letter(depth)) }
}

pub spec fn Combining.unknown_in(self, letters: [Char]) -> Int {
  letters.count(letter => @lacks(u32(Int(letter))))
}

// Each unknown combining character is a typo in any prefix of a key that was added.
pub proof fn unknown_are_typos(combining: Combining, typed: [Char], key: PackedKey, size: Int) {
  require key.is_valid(), combining.covers(key), 0 <= size <= key.size()

  word = key.spelling()[..size]
  claim fewest_typos(typed, word) >= combining.unknown_in(typed)
}
