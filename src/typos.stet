// What a typo is. Claims are written in these terms, and none of this is compiled.

// The typos between what was typed and a word. Each is a wrong, missing or extra letter, or two
// neighbors that are swapped. This is known as the optimal string alignment distance.
pub spec fn distance(typed: [Char], word: [Char]) -> Int {
  decreases typed.size + word.size
  claim result >= typed.size - word.size and result >= word.size - typed.size

  t = typed.size
  w = word.size
  if t == 0 or w == 0 { return t + w }

  paired = distance(typed[..t - 1], word[..w - 1]) + if typed[t - 1] == word[w - 1] { 0 } else { 1 }
  missing = distance(typed, word[..w - 1]) + 1
  extra = distance(typed[..t - 1], word) + 1
  fewest = min(paired, min(missing, extra))
  if t > 1 and w > 1 and typed[t - 1] == word[w - 2] and typed[t - 2] == word[w - 1] {
    return min(fewest, distance(typed[..t - 2], word[..w - 2]) + 1)
  }

  fewest
}

// The typos between what was typed and the prefix of a key that's closest to it.
pub spec fn fewest_typos(typed: [Char], key: [Char]) -> Int {
  claim result >= 0
  claim every size in 0..=key.size { result <= distance(typed, key[..size]) }
  claim any size in 0..=key.size { result == distance(typed, key[..size]) }

  if key.size == 0 { return distance(typed, key) }
  min(distance(typed, key), fewest_typos(typed, key[..key.size - 1]))
}

// Whether this is the size of the longest prefix of a key that has no more typos than are allowed.
pub spec fn is_longest_match(typed: [Char], key: [Char], allowed: Int, size: Int) -> Bool {
  opaque

  claim if result {
    0 <= size <= key.size and fewest_typos(typed, key) <= allowed
  }

  0 <= size <= key.size
    and distance(typed, key[..size]) <= allowed
    and every longer in size + 1..=key.size { distance(typed, key[..longer]) > allowed }
}

// Whether a path has no typo to spare, and `letter` would cost it one.
pub spec fn is_dead_end(typed: [Char], path: [Char], letter: Char, allowed: Int) -> Bool {
  every column in 0..=typed.size {
    distance(typed[..column], path) > allowed
      or (distance(typed[..column], path) == allowed
        and (column == typed.size or typed[column] != letter))
  }
}

// No key that goes through a dead end has a match there or later. This is why a branch can be
// skipped for its typos.
pub proof fn dead_end_is_final(typed: [Char], key: [Char], depth: Int, allowed: Int) {
  require 0 <= depth < key.size, is_dead_end(typed, key[..depth], key[depth], allowed)
  decreases key.size - depth
  claim every size in depth + 1..=key.size { distance(typed, key[..size]) > allowed }

  prove every column in 0..=typed.size { distance(typed[..column], key[..depth + 1]) > allowed }

  if depth + 1 < key.size { dead_end_is_final(typed, key, depth + 1, allowed) }
}

pub proof fn prefixes_have_no_typos(typed: [Char], key: [Char]) {
  require typed.is_prefix_of(key)
  decreases typed.size
  claim distance(typed, typed) == 0 and fewest_typos(typed, key) == 0

  if typed.size > 0 { prefixes_have_no_typos(typed[..typed.size - 1], key) }
}

// However the last letter is lined up with the key, the letters before it have no more typos.
proof fn last_letter_is_no_help(typed: [Char], key: [Char], size: Int) {
  require typed.size > 0, 0 <= size <= key.size
  decreases size
  claim fewest_typos(typed[..typed.size - 1], key) <= distance(typed, key[..size])

  if size > 0 { last_letter_is_no_help(typed, key, size - 1) }
}

// Typing on never takes a typo away. This is why a binary search can find where matching stops.
pub proof fn typos_only_grow(prefix: [Char], typed: [Char], key: [Char]) {
  require prefix.is_prefix_of(typed)
  decreases typed.size
  claim fewest_typos(prefix, key) <= fewest_typos(typed, key)

  if prefix.size < typed.size {
    typos_only_grow(prefix, typed[..typed.size - 1], key)
    prove every size in 0..=key.size {
      fewest_typos(typed[..typed.size - 1], key) <= distance(typed, key[..size])
    } by {
      last_letter_is_no_help(typed, key, size)
    }
  }
}

// A letter that wasn't typed never brings a word closer to what was.
proof fn stray_is_no_help(typed: [Char], word: [Char]) {
  require word.size > 0, not typed.has(word[word.size - 1])
  decreases typed.size
  claim distance(typed, word) >= distance(typed, word[..word.size - 1])

  if typed.size > 0 { stray_is_no_help(typed[..typed.size - 1], word) }
}

// So such letters at the end of a key don't change its typos. This is why a tag is harmless.
pub proof fn strays_change_nothing(typed: [Char], key: [Char], strays: [Char]) {
  require every stray in strays { not typed.has(stray) }
  decreases strays.size
  claim fewest_typos(typed, key + strays) == fewest_typos(typed, key)

  if strays.size > 0 {
    strays_change_nothing(typed, key, strays[..strays.size - 1])
    stray_is_no_help(typed, key + strays)
  }
}
