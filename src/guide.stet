// Says which ways of spending the last typo in a key's head could lead to a match.
//
// A path's hopes are the counts, as a Band numbers them, whose hints allow all of its letters.
import ./band { Band, BandTypos, all_counts }
import ./hints { Hints, allowed_at, allows, head_size }
import ./pattern { Pattern }

// What the hints say about one place in the head. It's all in u32s, to suit the lanes of a vector.
// - `allowed` has the marks that each count's hint allows there.
// - Once the last typo is spent, the rest of the head has to be as it was typed. `ahead` has the
//   counts whose hints allow that, and `swaps_ahead` those that do if a swap has just begun.
// - No hint can rule out a typo that ends after the head, even a swap that begins in it. So
//   `let_off` has all the counts at the head's last place, and none at the others.
pub type Guide {
  allowed: [u32; 5] = [0; 5],
  ahead: u32 = all_counts,
  swaps_ahead: u32 = all_counts,
  pub readonly let_off: u32 = 0,
}

// There's one for each place in the head, and then one that allows anything.
pub type Guides = [Guide; head_size + 1]

pub inline fn guides_for(hints: Hints, pattern: Pattern, typos: BandTypos) -> Guides {
  var guides = [Guide {}; head_size + 1]
  for j in 2 - typos..=2 + typos {
    hint = hints.before(pattern.marks_after(head_size + j - 2))
    for place in 0..head_size { guides[place].allowed[j] = allowed_at(hint, place) }
  }

  guides[head_size].allowed = [0xffff; 5]
  guides[head_size - 1].let_off = all_counts
  for place in reverse 1..head_size {
    Guide { allowed, ahead, .. } = guides[place]
    marks = pattern.marks_around(place)
    var typed: u32 = 0, swapped: u32 = 0
    for j in 0..5 { typed |= u32(allows(allowed[j], marks[j])) << j }
    for j in 1..5 { swapped |= u32(allows(allowed[j], marks[j - 1])) << j }
    guides[place - 1].ahead = ahead & typed
    guides[place - 1].swaps_ahead = ahead & swapped
  }

  guides
}

// Returns the hopes that are left once a path has this mark here.
pub inline fn Guide.hopes_after(self, hopes: u32, mark: u32) -> u32 {
  var allowing: u32 = 0
  for j in 0..5 {
    allowing |= if allows(@allowed[j], mark) { u32(1) << j } else { 0 }
  }

  hopes & allowing
}

// Drops the counts that have no typo to spare and no hope, from a band that has just passed here.
pub inline fn Guide.narrowed(self, band: Band, hopes: u32) -> Band {
  swaps = band.swaps & (0xff00 | @swap_hopes(hopes))
  Band { reach: band.reach & (0xff_ff00 | (hopes & @ahead) | (band.reach >> 8) | swaps), swaps }
}

// Returns the counts whose next typed letter would keep a narrowed band alive.
pub inline fn Guide.next_counts(self, band: Band, hopes: u32) -> u32 {
  band.next_counts() | (((band.reach >> 8) & @swap_hopes(hopes)) << 1)
}

// Returns the marks that are worth a band's last typo here.
pub inline fn Guide.worth_a_typo(self, band: Band, hopes: u32) -> u32 {
  counts = ((band.reach | (band.reach >> 1)) >> 8) & hopes & @ahead
  var allowed: u32 = 0
  for j in 0..4 {
    allowed |= if counts & (u32(1) << j) != 0 { @allowed[j] } else { 0 }
  }

  if band.can_spare(2) { 0xffff } else { allowed }
}

inline fn Guide.swap_hopes(self, hopes: u32) -> u32 { (hopes & @swaps_ahead) | @let_off }
