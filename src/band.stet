// Follows up to two typos along a key, with a few operations on bits for each letter.
//
// After `depth` letters of a key, a match has used within two of that many typed letters. A set of
// those five counts is a byte, whose bit j stands for `depth + j - 2`.

// A search that forgives more typos than this uses a Matcher instead.
pub const max_band_typos = 2

pub type BandTypos = Size where it <= max_band_typos

pub type Counts = u8
pub const all_counts: Counts = 0b11111

// Byte n of `reach` has the counts that can be reached with at least n typos to spare. Byte n of
// `swaps` has those that leave n to spare if the last letter was the first of a swapped pair.
pub data Band { reach: u32, swaps: u32 = 0 }

// The band before any letter, or after letters that were all typed correctly.
pub fn Band.start(typos: BandTypos) -> Band {
  claim result.is_narrow()
  claim every spare in 0..3 {
    every j in 0..5 {
      result.reaches(spare, j) == (2 <= j <= 2 + typos - spare) and not result.is_swapping(spare, j)
    }
  }

  Band { reach: 0b00000100_00001100_00011100 >> (8 * (max_band_typos - typos)) }
}

// The same after two or more such letters, with the counts that would leave some of them out.
pub fn Band.midway(typos: BandTypos) -> Band {
  claim result.is_narrow()
  claim every spare in 0..3 {
    every j in 0..5 {
      result.reaches(spare, j) == (max(j - 2, 2 - j) + spare <= typos)
    }
  }

  Band { reach: 0b00000100_00001110_00011111 >> (8 * (max_band_typos - typos)) }
}

// Moves on by one letter of the key. `same` is the counts after which that letter was typed next.
pub inline fn Band.after(self, same: u32) -> Band {
  claim if @is_narrow() { result.is_narrow() }
  claim every spare in 0..3 {
    every j in 0..5 {
      result.is_swapping(spare, j) == (@reaches(spare + 1, j) and has_count(same, j + 1))
    }
  }

  claim every spare in 0..3 {
    every j in 0..5 {
      is_led = @leads_to(same, spare, j) or result.reaches(spare + 1, j - 1)
      if @is_narrow() { result.reaches(spare, j) == is_led }
    }
  }

  sames = (same & all_counts) * 0x01_01_01
  right = (@reach & sames) | (@swaps & (sames << 1))
  wrong_or_missing = (@reach | (@reach >> 1)) >> 8
  reach = right | wrong_or_missing
  one_extra = reach | (reach >> 7)
  Band { reach: one_extra | (one_extra >> 7), swaps: (@reach & (sames >> 1)) >> 8 }
}

pub fn Band.is_alive(self) -> Bool { @reach != 0 }

pub fn Band.can_spare(self, typos: BandTypos) -> Bool {
  claim every spare in 0..3 {
    every j in 0..5 {
      if spare >= typos and @reaches(spare, j) { result }
    }
  }

  @reach >> (8 * typos) != 0
}

pub fn Band.counts(self, spare: BandTypos) -> Counts { u8.wrap(@reach >> (8 * spare)) }

pub fn Band.swap_counts(self, spare: BandTypos) -> Counts { u8.wrap(@swaps >> (8 * spare)) }

// The counts whose next typed letter would keep the band alive at no further cost.
pub fn Band.next_counts(self) -> u32 {
  claim every j in 0..5 {
    if @reaches(0, j) or @is_swapping(0, j + 1) or @is_swapping(1, j + 1) { has_count(result, j) }
  }

  (@reach | (@swaps >> 1) | (@swaps >> 9)) & all_counts
}

pub inline fn is_among(counts: u32, j: Int) -> Bool {
  claim if has_count(counts, j) { result }

  counts & (u32(1) << j) != 0
}

pub inline fn with_count_if(counts: u32, j: Int, is_added: Bool) -> u32 {
  claim every other in 0..5 {
    has_count(result, other) == (has_count(counts, other) or (is_added and other == j))
  }

  counts | if is_added { u32(1) << j } else { 0 }
}

// The rest is only for claims.

pub spec fn has_count(counts: u32, j: Int) -> Bool {
  opaque

  claim if result { 0 <= j < 5 and counts != 0 }

  0 <= j < 5 and has_bit32(counts, j)
}

pub spec fn Band.reaches(self, spare: Int, j: Int) -> Bool {
  opaque

  claim if result { 0 <= spare < 3 and 0 <= j < 5 and @is_alive() }

  0 <= spare < 3 and 0 <= j < 5 and has_bit32(@reach, 8 * spare + j)
}

pub spec fn Band.is_swapping(self, spare: Int, j: Int) -> Bool {
  opaque

  claim if result { 0 <= spare < 2 and 0 <= j < 4 }

  0 <= spare < 2 and 0 <= j < 4 and has_bit32(@swaps, 8 * spare + j)
}

// Whether it has only the counts that two typos could reach, and each with fewer to spare too.
pub spec fn Band.is_narrow(self) -> Bool {
  opaque

  @reach & ~u32(0b00000100_00001110_00011111) == 0
    and @swaps & ~u32(0b00000100_00001110) == 0
    and ((@reach >> 8) | (@swaps & 0xff00)) & ~@reach == 0
}

// Whether the next letter reaches a count by being right, ending a swap, or being wrong or missing.
pub spec fn Band.leads_to(self, same: u32, spare: Int, j: Int) -> Bool {
  (@reaches(spare, j) and has_count(same, j))
    or (@is_swapping(spare, j) and has_count(same, j - 1))
    or @reaches(spare + 1, j)
    or @reaches(spare + 1, j + 1)
}

pub spec fn Band.has(self, spare: Int, j: Int, is_swapping: Bool) -> Bool {
  claim if result { @reaches(0, j) }

  @is_narrow() and @reaches(spare, j) and (not is_swapping or @is_swapping(spare, j))
}

pub proof fn counts_combine(a: u32, b: u32) {
  claim every j in 0..5 { has_count(a & b, j) == (has_count(a, j) and has_count(b, j)) }
  claim every j in 0..5 { has_count(a | b, j) == (has_count(a, j) or has_count(b, j)) }
  claim every j in 0..5 { has_count(all_counts, j) }
}
