// A tag sets a phrase's tail apart from the like tails of other phrases.
//
// Many phrases end alike, and entries with the same key share a pile, where each change takes time
// in proportion to the pile. So a tail's key ends with its entry's id, and the tree divides those
// as it does any other letters. The id is spelled in capitals, which no folded text has, so it
// never matches what was typed.
//
// A tree keeps such a tail under a name that has its text, a divider and its tag.

// This byte is never in a text.
const divider: u8 = 0xff

// With more, the buckets under a common tail would be emptier, and slower to change.
const radix = 4

pub fn is_tag_letter(letter: Char) -> Bool { letter is 'A'..='Z' }

// The first letter is always the same, so that a search can pass all of a tail's tags in one step.
fn tag_for(id: Size) -> List<u8> {
  var tag: List<u8> = ['Z'], left = id
  while left > 0 {
    tag.push(u8('A' + left % radix))
    left /= radix
  }

  tag
}

pub fn tagged_name(tail: Str, id: Size) -> List<u8> { concat([tail, [divider], tag_for(id)]) }

// Returns a name's text and its tag. A whole phrase is its own name, and its tag is empty.
pub fn parts_of(name: [u8]) -> (Str, [u8]) {
  (text, tag) = name.cut(divider)
  (text.utf8() else panic("a name starts with text"), tag else [])
}
