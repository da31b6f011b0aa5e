// Says which ways of spending the last typo in a key's head could lead to a match.
import ./band { Band, Pattern }
import ./hints { Hint, Hints, allowed_letters, allows, head_size }
import ./nodes { LetterSet }

// A hint for each count of typed letters that the head could have used, as a Band numbers them.
pub type Guide { hints: [Hint; 5] }

// The counts whose hints allow every letter of a path so far.
pub type Hopes = u8
pub const all_hopes: Hopes = 0b11111

pub inline fn Guide.new(hints: Hints, pattern: Pattern, typos: Int) -> Guide {
  var guide = Guide { hints: [0; 5] }
  for j in 2 - typos..=2 + typos {
    guide.hints[j] = hints.before(pattern.marks_after(head_size + j - 2))
  }

  guide
}

// Returns the hopes that are left once a path has this mark at `place`.
pub inline fn Guide.hopes_after(self, hopes: Hopes, place: Int, mark: u8) -> Hopes {
  var left: Hopes = 0
  for j in 0..5 { left |= u8(allows(@hints[j], place, mark)) << j }
  hopes & left
}

// Drops the counts that have no typo to spare and no hope, from a band that's at `depth` in the
// head. A swap that's begun with the head's last letter ends after it, so no hint can rule that
// out.
pub inline fn narrowed(band: Band, depth: Int, hopes: Hopes) -> Band {
  swap_zero = if depth == head_size { band.swap_zero } else { band.swap_zero & hopes }
  Band { ..band, zero: band.zero & (hopes | band.one | swap_zero), swap_zero }
}

// Returns a set with at least the letters that would keep a narrowed band alive, in the head.
pub inline fn Guide.wanted_letters(
  self,
  pattern: Pattern,
  band: Band,
  depth: Int,
  hopes: Hopes,
) -> LetterSet {
  if band.two != 0 { return u64.max_value() }

  last_typo = (band.one | (band.one >> 1)) & hopes
  var hint: Hint = 0
  for j in 0..5 { hint |= @hints[j] & (0 -% u64((last_typo >> j) & 1)) }

  swaps = if depth + 1 == head_size { band.one <<% 1 } else { (band.one & hopes) <<% 1 }
  counts = band.zero | swaps | ((band.swap_one | band.swap_zero) >> 1)
  allowed_letters(hint, depth) | pattern.letters_after(counts, depth)
}
