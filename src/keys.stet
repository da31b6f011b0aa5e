// A key is the letters of a phrase, packed so that most phrases are their own key.
import ./letters { key_of, letters_of }
import ./tags { is_tag, parts_of, parts_of_text, tag_in, text_in }

// A code point, or `end_of_key`.
pub type Letter = u32

// A key is read as if it went on for ever with this letter, which can't be typed.
pub const end_of_key: Letter = 0x11_0000

pub const end_stamp: u8 = 0xff

// A stamp is a byte that stands for a letter. An ASCII letter is its own, and the others share
// theirs.
pub fn stamp_of(letter: Letter) -> u8 {
  if letter == end_of_key { end_stamp } else { stamp_of_character(letter) }
}

inline fn stamp_of_character(code: u32) -> u8 {
  u8(min(code, min(0x80 | (code & 0x7f), end_stamp - 1)))
}

// A letter takes one byte if they're all ASCII. Otherwise the key is wide, and each takes four.
pub data PackedKey { bytes: [u8], is_wide: Bool }

pub fn PackedKey.size(self) -> Size {
  if @is_wide { @bytes.size / 4 } else { @bytes.size }
}

pub fn PackedKey.without_last(self, count: Size) -> PackedKey {
  claim result.size() == @size() - count
  claim every depth in 0..result.size() { result.letter(depth) == @letter(depth) }
  claim if @is_valid() { result.is_valid() }

  size = @size() - count
  PackedKey { ..self, bytes: @bytes[..if @is_wide { 4 * size } else { size }] }
}

pub inline fn PackedKey.at(self, depth: Int) -> Letter {
  claim result == @letter(depth)

  if depth >= @size() { return end_of_key }
  if @is_wide { @bytes.load_le32(4 * depth) } else { @bytes[depth] }
}

// Returns the stamps of the eight letters from `depth` on, with the first in the lowest byte.
pub inline fn PackedKey.stamps_at(self, depth: Int) -> u64 {
  claim if @is_valid() and depth >= 0 { @has_stamps(depth, result) }

  size = @bytes.size
  if @is_wide or size < 8 or depth >= size { return @unusual_stamps_at(depth) }

  // Near the end, this loads the last eight bytes.
  start = min(depth, size - 8)
  without_stamps(word_at(@bytes, start), depth - start)
}

// The same for a key that's wide or short.
simd fn PackedKey.unusual_stamps_at(self, depth: Int) -> u64 {
  claim if @is_valid() and depth >= 0 and (@is_wide or @bytes.size < 8 or depth >= @bytes.size) {
    @has_stamps(depth, result)
  }

  size = @size()
  if depth >= size { return u64.max_value() }
  if size < 8 {
    var stamps = u64.max_value()
    for at in reverse depth..size { stamps = with_first_byte(stamps, stamp_of(@at(at))) }

    return stamps
  }

  start = min(depth, size - 8)
  letters = @bytes[4 * start..][..32]
  var stamps = [u8(0); 8]
  for at in 0..8 { stamps[at] = stamp_of_character(letters.load_le32(4 * at)) }

  prove if @is_wide and @is_valid() {
    every at in 0..8 { stamps[at] == @stamp(start + at) }
  }

  without_stamps(word_at(stamps, 0), depth - start)
}

inline fn word_at(bytes: [u8], start: Int) -> u64 {
  require 0 <= start <= bytes.size - 8
  claim every at in 0..8 { byte_of(result, at) == bytes[start + at] }

  bytes.load_le64(start)
}

// Drops a word's first stamps, and shifts end stamps in behind the rest.
inline fn without_stamps(stamps: u64, count: Int) -> u64 {
  claim every at in 0..8 {
    byte_of(result, at) == if at + count < 8 { byte_of(stamps, at + count) } else { end_stamp }
  }

  ~(~stamps >> (8 * count))
}

inline fn with_first_byte(word: u64, first: u8) -> u64 {
  claim every at in 0..8 {
    byte_of(result, at) == if at == 0 { first } else { byte_of(word, at - 1) }
  }

  (word <<% 8) | u64(first)
}

// Returns a hash of the first, middle and last eight bytes, which for most keys is all of them.
pub inline fn PackedKey.hash(self) -> u64 {
  size = @bytes.size
  if size < 8 { return mixed(@bytes.load_le64_padded(), u64(size)) }
  ends = mixed(@bytes.load_le64(0), @bytes.load_le64(size - 8))
  mixed(ends +% u64(size), @bytes.load_le64(size / 2 - 4))
}

inline fn mixed(a: u64, b: u64) -> u64 {
  (left, right) = (a ^ 0x9e37_79b9_7f4a_7c15, b ^ 0xc2b2_ae3d_27d4_eb4f)
  (left *% right) ^ left.mul_high(right)
}

pub fn PackedKey.letters(self) -> List<Char> {
  claim if @is_valid() { result == @spelling() }

  List.filled_by(@size(), depth => Char.of(@at(depth)) else panic("a key is made of characters"))
}

// Holds the bytes of a phrase's key, unless they're the phrase's own.
pub type Folded { phrase: Str, bytes: List<u8>? = none, is_wide: Bool = false }

pub inline fn Folded.new(phrase: Str) -> Folded {
  claim result.key().spells(key_of(phrase)) and result.key().is_whole()

  if is_own_key(phrase) { return Folded { phrase } }
  (bytes, is_wide) = packed(phrase)
  Folded { phrase, bytes, is_wide }
}

// The same for a name, whose key is that of its text and then the letters of any tag.
pub fn Folded.named(name: [u8]) -> Folded {
  claim is_utf8(text_in(name))
  claim if is_tag(tag_in(name)) { result.key().spells(letters_in(name)) }
  claim if name.utf8() is some(phrase) { result.key() == Folded(phrase).key() }

  proof if name.utf8() is some(phrase) { parts_of_text(phrase) }
  (text, tag) = parts_of(name)
  folded = Folded(text)
  if tag.is_empty() { return folded }
  Folded { phrase: text, bytes: folded.key().followed_by(tag), is_wide: folded.is_wide }
}

// Returns the bytes of a key that has these ASCII letters too.
fn PackedKey.followed_by(self, letters: [u8]) -> List<u8> {
  claim every prefix: [Char] {
    if @spells(prefix) and is_tag(letters) and @is_whole() {
      PackedKey { bytes: result, is_wide: @is_wide }.spells(
        prefix + letters.map(byte => Char(byte))
      )
    }
  }

  if not @is_wide { return concat([@bytes, letters]) }

  var bytes = copy @bytes
  bytes.put_le32s(letters, letter => u32(letter))
  bytes
}

pub inline fn Folded.key(self) -> PackedKey {
  bytes = if @bytes is some(folded) { folded[..] } else { @phrase.bytes }
  PackedKey { bytes, is_wide: @is_wide }
}

// Whether a phrase is ASCII with no capitals. It's tested eight bytes at a time.
pub fn is_own_key(phrase: Str) -> Bool {
  claim if result {
    every byte in phrase.bytes { is_plain(byte) }
  }

  bytes = phrase.bytes
  if bytes.size < 8 { return odd_bytes(bytes.load_le64_padded()) == 0 }

  var odd = odd_bytes_at(bytes, bytes.size - 8), at = 0
  while at < bytes.size - 8 {
    invariant odd != 0
      or every done in 0..bytes.size { at <= done < bytes.size - 8 or is_plain(bytes[done]) }

    odd |= odd_bytes_at(bytes, at)
    at += 8
  }

  odd == 0
}

inline fn odd_bytes_at(bytes: [u8], start: Int) -> u64 {
  require 0 <= start <= bytes.size - 8
  claim result != 0 or every at in start..start + 8 { is_plain(bytes[at]) }

  word = word_at(bytes, start)
  odd_bytes(word)
}

// Returns 0 unless one of eight bytes is a capital or isn't ASCII. The sums carry into the top bit
// of an ASCII byte if it's at least A, and if it's past Z.
fn odd_bytes(word: u64) -> u64 {
  claim if result == 0 {
    every at in 0..8 { is_plain(byte_of(word, at)) }
  }

  capitals = (word +% 0x3f3f_3f3f_3f3f_3f3f) & ~(word +% 0x2525_2525_2525_2525)
  (word | capitals) & 0x8080_8080_8080_8080
}

// Returns the bytes of a phrase's key, and whether it's wide.
fn packed(phrase: Str) -> (List<u8>, Bool) {
  claim PackedKey { bytes: result.0, is_wide: result.1 }.spells(key_of(phrase))
  claim PackedKey { bytes: result.0, is_wide: result.1 }.is_whole()

  if phrase.bytes.is_ascii() { return (phrase.bytes.lower_ascii(), false) }

  letters = letters_of(phrase)
  if letters.all(letter => Int(letter) < 0x80) {
    return (letters.map(letter => u8(Int(letter))), false)
  }

  var bytes = List<u8>()
  bytes.put_le32s(letters, letter => u32(Int(letter)))
  (bytes, true)
}

// The rest is only for claims.

pub spec fn PackedKey.letter(self, depth: Int) -> Letter {
  opaque

  if not 0 <= depth < @size() { return end_of_key }
  if @is_wide { @bytes.load_le32(4 * depth) } else { @bytes[depth] }
}

pub spec fn PackedKey.stamp(self, depth: Int) -> u8 { stamp_of(@letter(depth)) }

// Whether a word has the stamps of the eight letters from `depth` on.
pub spec fn PackedKey.has_stamps(self, depth: Int, stamps: u64) -> Bool {
  every at in 0..8 { byte_of(stamps, at) == @stamp(depth + at) }
}

pub spec fn byte_of(word: u64, at: Int) -> u8 {
  opaque

  if 0 <= at < 8 { u8.wrap(word >> (8 * at)) } else { 0 }
}

pub spec fn PackedKey.is_valid(self) -> Bool {
  opaque

  every depth in 0..@size() {
    Char.of(@letter(depth)) is not none
      and @letter(depth) < if @is_wide { end_of_key } else { 0x80 }
  }
}

// Whether it has no bytes beyond its letters.
pub spec fn PackedKey.is_whole(self) -> Bool { not @is_wide or @bytes.size % 4 == 0 }

pub spec fn PackedKey.spells(self, letters: [Char]) -> Bool {
  @is_valid()
    and @size() == letters.size
    and every depth in 0..letters.size { @letter(depth) == Int(letters[depth]) }
}

pub spec fn PackedKey.spelling(self) -> [Char] {
  opaque

  claim result.size == @size() and (@spells(result) or not @is_valid())

  proof unfold @is_valid()

  range_list(0, @size()).map(depth => Char.of(@letter(depth)) else ' ')
}

spec fn is_plain(byte: u8) -> Bool { byte < 0x80 and byte is not 'A'..='Z' }

// The letters of a name's text, and then those of its tag.
pub spec fn letters_in(name: [u8]) -> [Char] {
  key_of(text_in(name).utf8() else "") + tag_in(name).map(byte => Char(byte))
}

// Whether this is the key of a name, which only has one.
pub spec fn PackedKey.is_for(self, name: [u8]) -> Bool {
  opaque

  claim if result { @is_valid() }

  if name.utf8() is some(text) { return @spells(key_of(text)) and self == Folded(text).key() }
  is_utf8(text_in(name)) and @spells(letters_in(name)) and self == Folded.named(name).key()
}

pub proof fn one_key(name: [u8], a: PackedKey, b: PackedKey) {
  claim if a.is_for(name) and b.is_for(name) { a == b }
}

// Only the places past a key's end have `end_of_key`.
pub proof fn ends_once(key: PackedKey, depth: Int) {
  require key.is_valid(), depth >= 0
  claim if depth < key.size() {
    key.letter(depth) < end_of_key
  } else {
    key.letter(depth) == end_of_key
  }
}

pub proof fn folded_is_for(phrase: Str) {
  claim if Folded.new(phrase) returns folded { folded.key().is_for(phrase.bytes) }
}

pub proof fn spelling_of(phrase: Str, key: PackedKey) {
  require key.is_for(phrase.bytes)
  claim key.spelling() == key_of(phrase)
}

pub proof fn named_is_for(name: [u8]) {
  require is_tag(tag_in(name))
  claim if Folded.named(name) returns folded { folded.key().is_for(name) }
}

pub proof fn spelling_of_name(name: [u8], key: PackedKey) {
  require key.is_for(name)
  claim key.spelling() == letters_in(name)
}
