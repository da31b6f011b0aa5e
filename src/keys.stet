// A key is the letters of a phrase, packed so that most phrases are their own key.
import ./letters { letters_of }

// A code point, or `end_of_key`.
pub type Letter = u32

// A key is read as if it went on for ever with this letter, which can't be typed.
pub const end_of_key: Letter = 0x11_0000

pub const end_mark: u8 = 0xff

// A mark is a byte that stands for a letter. An ASCII letter is its own, and the others share
// theirs.
pub fn mark_of(letter: Letter) -> u8 {
  if letter == end_of_key { end_mark } else { mark_of_character(letter) }
}

inline fn mark_of_character(code: u32) -> u8 {
  u8(min(code, min(0x80 | (code & 0x7f), end_mark - 1)))
}

// A letter takes one byte if they're all ASCII. Otherwise the key is wide, and each takes four.
pub data PackedKey { bytes: [u8], is_wide: Bool }

pub fn PackedKey.size(self) -> Size {
  if @is_wide { @bytes.size / 4 } else { @bytes.size }
}

pub inline fn PackedKey.at(self, depth: Int) -> Letter {
  if depth >= @size() { return end_of_key }
  if @is_wide { @bytes.load_le32(4 * depth) } else { @bytes[depth] }
}

// Returns the marks of the eight letters from `depth` on, with the first in the lowest byte.
pub inline fn PackedKey.marks_at(self, depth: Int) -> u64 {
  size = @bytes.size
  if @is_wide or size < 8 or depth >= size { return @unusual_marks_at(depth) }

  // Near the end, this loads the last eight bytes, and shifts end marks in behind them.
  start = min(depth, size - 8)
  ~(~@bytes.load_le64(start) >> (8 * (depth - start)))
}

// The same for a key that's wide or short.
simd fn PackedKey.unusual_marks_at(self, depth: Int) -> u64 {
  size = @size()
  if depth >= size { return u64.max_value() }
  if size < 8 {
    var marks = u64.max_value()
    for at in reverse depth..size { marks = (marks <<% 8) | u64(mark_of(@at(at))) }
    return marks
  }

  start = min(depth, size - 8)
  letters = @bytes[4 * start..][..32]
  var marks = [u8(0); 8]
  for at in 0..8 { marks[at] = mark_of_character(letters.load_le32(4 * at)) }
  ~(~marks.load_le64(0) >> (8 * (depth - start)))
}

// Returns a hash of the first, middle and last eight bytes, which for most keys is all of them.
pub inline fn PackedKey.hash(self) -> u64 {
  size = @bytes.size
  if size < 8 { return mixed(@bytes.load_le64_padded(), u64(size)) }
  ends = mixed(@bytes.load_le64(0), @bytes.load_le64(size - 8))
  mixed(ends +% u64(size), @bytes.load_le64(size / 2 - 4))
}

inline fn mixed(a: u64, b: u64) -> u64 {
  (left, right) = (a ^ 0x9e37_79b9_7f4a_7c15, b ^ 0xc2b2_ae3d_27d4_eb4f)
  (left *% right) ^ left.mul_high(right)
}

pub fn PackedKey.letters(self) -> List<Char> {
  List.filled_by(@size(), depth => Char.of(@at(depth)) else panic("a key is made of characters"))
}

// Holds the bytes of a phrase's key, unless they're the phrase's own.
pub type Folded { phrase: Str, bytes: List<u8>? = none, is_wide: Bool = false }

pub inline fn Folded.new(phrase: Str) -> Folded {
  if is_own_key(phrase) { return Folded { phrase } }
  (bytes, is_wide) = packed(phrase)
  Folded { phrase, bytes, is_wide }
}

pub inline fn Folded.key(self) -> PackedKey {
  bytes = if @bytes is some(folded) { folded[..] } else { @phrase.bytes }
  PackedKey { bytes, is_wide: @is_wide }
}

// Whether a phrase is ASCII with no capitals. It's tested eight bytes at a time.
pub fn is_own_key(phrase: Str) -> Bool {
  bytes = phrase.bytes
  if bytes.size < 8 { return odd_bytes(bytes.load_le64_padded()) == 0 }

  var odd = odd_bytes(bytes.load_le64(bytes.size - 8))
  for at in 0..bytes.size - 8 by 8 { odd |= odd_bytes(bytes.load_le64(at)) }
  odd == 0
}

// Returns 0 unless one of eight bytes is a capital or isn't ASCII. The sums carry into the top bit
// of an ASCII byte if it's at least A, and if it's past Z.
fn odd_bytes(word: u64) -> u64 {
  capitals = (word +% 0x3f3f_3f3f_3f3f_3f3f) & ~(word +% 0x2525_2525_2525_2525)
  (word | capitals) & 0x8080_8080_8080_8080
}

// Returns the bytes of a phrase's key, and whether it's wide.
fn packed(phrase: Str) -> (List<u8>, Bool) {
  if phrase.bytes.is_ascii() { return (phrase.bytes.lower_ascii(), false) }

  letters = letters_of(phrase)
  if letters.all(letter => Int(letter) < 0x80) {
    return (letters.map(letter => u8(Int(letter))), false)
  }

  var bytes = List<u8>()
  bytes.put_le32s(letters, letter => u32(Int(letter)))
  (bytes, true)
}
