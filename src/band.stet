// Follows up to two typos along a key, with a few operations on bits for each letter.
//
// After `depth` letters of a key, a match has used within two of that many typed letters. A set of
// those five counts is a byte, whose bit j stands for `depth + j - 2`.

// A search that forgives more typos than this uses a Matcher instead.
pub const max_band_typos = 2

pub type BandTypos = Size where it <= max_band_typos

pub type Counts = u8
pub const all_counts: Counts = 0b11111

// Byte n of `reach` has the counts that can be reached with at least n typos to spare. Byte n of
// `swaps` has those that leave n to spare if the last letter was the first of a swapped pair.
pub data Band { reach: u32, swaps: u32 = 0 }

// The band before any letter, or after letters that were all typed correctly.
pub fn Band.start(typos: BandTypos) -> Band {
  Band { reach: 0b00000100_00001100_00011100 >> (8 * (max_band_typos - typos)) }
}

// Moves on by one letter of the key. `same` is the counts after which that letter was typed next.
pub inline fn Band.after(self, same: u32) -> Band {
  sames = (same & all_counts) * 0x01_01_01
  right = (@reach & sames) | (@swaps & (sames << 1))
  wrong_or_missing = (@reach | (@reach >> 1)) >> 8
  reach = right | wrong_or_missing
  one_extra = reach | (reach >> 7)
  Band { reach: one_extra | (one_extra >> 7), swaps: (@reach & (sames >> 1)) >> 8 }
}

pub fn Band.is_alive(self) -> Bool { @reach != 0 }

pub fn Band.can_spare(self, typos: BandTypos) -> Bool { @reach >> (8 * typos) != 0 }

pub fn Band.counts(self, spare: BandTypos) -> Counts { u8.wrap(@reach >> (8 * spare)) }

pub fn Band.swap_counts(self, spare: BandTypos) -> Counts { u8.wrap(@swaps >> (8 * spare)) }

// The counts whose next typed letter would keep the band alive at no further cost.
pub fn Band.next_counts(self) -> u32 { (@reach | (@swaps >> 1) | (@swaps >> 9)) & all_counts }
