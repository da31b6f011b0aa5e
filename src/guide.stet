// Says which ways of spending the last typo in a key's head could lead to a match.
//
// A path's hopes are the counts, as a Band numbers them, whose hints allow all of its letters.
import ./band { Band, BandTypos, Counts }
import ./hints { Hint, Hints, allowed_letters, head_size }
import ./nodes { LetterSet }
import ./pattern { Pattern, Window }

// There's a hint for each count of typed letters that the head could have used. `unions` has one
// for each set of the first four counts, and `allowing` has the counts whose hints have each bit.
pub type Guide { unions: [Hint; 16], allowing: [Counts; 64] }

pub inline fn Guide.new(hints: Hints, pattern: Pattern, typos: BandTypos) -> Guide {
  var by_count: [Hint; 5] = [0; 5], guide = Guide { unions: [0; 16], allowing: [0; 64] }
  for j in 2 - typos..=2 + typos {
    by_count[j] = hints.before(pattern.marks_after(head_size + j - 2))
  }

  for j in 0..4 {
    for fewer in 0..1 << j {
      guide.unions[fewer + (1 << j)] = guide.unions[fewer] | by_count[j]
    }
  }

  for j in 0..5 {
    for bit in 0..64 {
      guide.allowing[bit] |= if (by_count[j] >> bit) & 1 == 1 { u8(1) << j } else { 0 }
    }
  }

  guide
}

// Returns the hopes that are left once a path has this mark at `place`.
pub inline fn Guide.hopes_after(self, hopes: Counts, place: Int, mark: u8) -> Counts {
  hopes & @allowing[16 * place + Int(mark & 15)]
}

// Drops the counts that have no typo to spare and no hope, from a band that's at `depth` in the
// head.
pub inline fn narrowed(band: Band, depth: Int, hopes: Counts) -> Band {
  swaps = band.swaps & (0xff00 | u32(swap_hopes(depth, hopes)))
  Band { reach: band.reach & (0xff_ff00 | u32(hopes) | (band.reach >> 8) | swaps), swaps }
}

// Returns a set with at least the letters that would keep a narrowed band alive, in the head.
pub inline fn Guide.wanted_letters(
  self,
  window: Window,
  band: Band,
  depth: Int,
  hopes: Counts,
) -> LetterSet {
  one = band.counts(1)
  after_last_typo = (one | (one >> 1)) & hopes
  swapped = (one & swap_hopes(depth + 1, hopes)) <<% 1
  allowed_letters(@unions[after_last_typo & 15], depth)
    | window.letters_after(band.next_counts() | swapped)
    | if band.can_spare(2) { u64.max_value() } else { 0 }
}

// A swap that's begun with the head's last letter ends after it, so no hint can rule that out.
inline fn swap_hopes(depth: Int, hopes: Counts) -> Counts {
  if depth == head_size { 0xff } else { hopes }
}
