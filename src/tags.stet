// A tag sets a phrase's tail apart from the like tails of other phrases.
//
// Many phrases end alike, and entries with the same key share a pile, where each change takes time
// in proportion to the pile. So a tail's key ends with its entry's id, and the tree divides those
// as it does any other letters. The id is spelled in capitals, which no folded text has, so it
// never matches what was typed.
//
// A tree keeps such a tail under a name that has its text, a divider and its tag.

// This byte is never in a text.
const divider: u8 = 0xff

// With more, the buckets under a common tail would be emptier, and slower to change.
const radix = 4

pub fn is_tag_letter(letter: Char) -> Bool { letter is 'A'..='Z' }

// The first letter is always the same, so that a search can pass all of a tail's tags in one step.
fn tag_for(id: Size) -> List<u8> {
  claim result == tag_of(id)

  var tag: List<u8> = ['Z'], left = id
  while left > 0 {
    invariant tag + digits_of(left) == tag_of(id)
    decreases left

    tag.push(u8('A' + left % radix))
    left /= radix
  }

  tag
}

pub fn tagged_name(tail: Str, id: Size) -> List<u8> {
  claim result == name_for(tail, id)

  concat([tail, [divider], tag_for(id)])
}

// Returns a name's text and its tag. A whole phrase is its own name, and its tag is empty.
pub fn parts_of(name: [u8]) -> (Str, [u8]) {
  claim result.0.bytes == text_in(name) and result.1 == tag_in(name)

  (text, tag) = name.cut(divider)
  (text.utf8() else panic("a name starts with text"), tag else [])
}

// The rest is only for claims.

spec fn digits_of(id: Int) -> [u8] {
  claim is_tag(result)

  if id <= 0 { [] } else { [u8('A' + id % radix)] + digits_of(id / radix) }
}

pub spec fn tag_of(id: Int) -> [u8] {
  claim is_tag(result) and result.size > 0

  ['Z'] + digits_of(id)
}

pub spec fn is_tag(bytes: [u8]) -> Bool {
  every byte in bytes { byte is 'A'..='Z' }
}

pub spec fn name_for(tail: Str, id: Int) -> [u8] {
  opaque

  tail.bytes + [divider] + tag_of(id)
}

pub spec fn text_in(name: [u8]) -> [u8] {
  opaque

  name[..name.find_where(byte => byte == divider) else name.size]
}

pub spec fn tag_in(name: [u8]) -> [u8] {
  opaque

  if name.find_where(byte => byte == divider) is some(at) { name[at + 1..] } else { [] }
}

pub proof fn parts_of_text(text: Str) {
  claim text_in(text.bytes) == text.bytes and tag_in(text.bytes) == []

  prove is_utf8(text.bytes)
}

pub proof fn parts_of_tail(tail: Str, id: Int) {
  name = name_for(tail, id)
  claim text_in(name) == tail.bytes and tag_in(name) == tag_of(id)

  prove is_utf8(tail.bytes)
}

// No two ids have the same tag.
pub proof fn one_id(a: Size, b: Size) {
  require tag_of(a) == tag_of(b)
  decreases a
  claim a == b

  if a > 0 and b > 0 { one_id(a / radix, b / radix) }
}
