// Says which ways of spending the last typo in a key's head could lead to a match.
//
// A path's hopes are the counts, as a Band numbers them, whose hints allow all of its letters.
part proofs/guidance

import ./band { Band, BandTypos, all_counts, counts_combine, has_count, is_among, with_count_if }
import ./hints { Hint, Hints, allowed_at, allows, allows_at, allows_head, follows_head, head_size }
import ./keys { PackedKey, stamp_of }
import ./pattern { Pattern, letter_after }
import ./proofs/table { is_typed }
import ./proofs/trail { Trail, stage_of }

// What the hints say about one place in the head. It's all in u32s, to suit the lanes of a vector.
// - `allowed` has the stamps that each count's hint allows there.
// - Once the last typo is spent, the rest of the head has to be as it was typed. `ahead` has the
//   counts whose hints allow that, and `swaps_ahead` those that do if a swap has just begun.
// - No hint can rule out a typo that ends after the head, even a swap that begins in it. So
//   `let_off` has all the counts at the head's last place, and none at the others.
pub type Guide {
  allowed: [u32; 5] = [0; 5],
  ahead: u32 = all_counts,
  swaps_ahead: u32 = all_counts,
  pub readonly let_off: u32 = 0,
}

// There's one for each place in the head, and then one that allows anything.
pub type Guides = [Guide; head_size + 1]

pub inline fn guides_for(hints: Hints, pattern: Pattern, typos: BandTypos) -> Guides {
  claim every trail: Trail {
    if pattern.is_for(trail)
        and trail.is_valid()
        and trail.typos == typos
        and hints.covers(trail.key) {
      every place in 0..=head_size { result[place].suits(trail, place) }
    }
  }

  found = hints_for(hints, pattern, typos)
  var guides = [Guide {}; head_size + 1]
  guides[head_size].allowed = [0xffff; 5]
  guides[head_size - 1] = Guide { allowed: allowed_by(found, head_size - 1), let_off: all_counts }

  for place in reverse 0..head_size - 1 {
    invariant every trail: Trail {
      if pattern.is_for(trail) and are_hints_for(found, trail) {
        every later in place..=head_size { guides[later].suits(trail, later) }
      }
    }

    guides[place] = guides[place + 1].before(allowed_by(found, place), pattern, place + 1)
  }

  guides
}

// Returns a hint for each count that a match could have at the end of the head.
inline fn hints_for(hints: Hints, pattern: Pattern, typos: BandTypos) -> [Hint; 5] {
  claim every trail: Trail {
    if pattern.is_for(trail)
        and trail.is_valid()
        and trail.typos == typos
        and hints.covers(trail.key) {
      are_hints_for(result, trail)
    }
  } by {
    stage_of(trail, head_end(trail))
  }

  var found: [Hint; 5] = [0; 5]
  for j in 2 - typos..3 + typos {
    invariant every trail: Trail {
      if pattern.is_for(trail)
          and is_hinted(trail)
          and hints.covers(trail.key)
          and 2 - typos <= hinted_j(trail) < j {
        is_hint_for(found[hinted_j(trail)], trail)
      }
    }

    found[j] = hint_for(hints, pattern, j)
  }

  found
}

inline fn hint_for(hints: Hints, pattern: Pattern, j: Size) -> Hint {
  claim every trail: Trail {
    if pattern.is_for(trail)
        and is_hinted(trail)
        and hints.covers(trail.key)
        and hinted_j(trail) == j {
      is_hint_for(result, trail)
    }
  }

  stamps = pattern.stamps_after(head_size + j - 2)
  prove every trail: Trail {
    if pattern.is_for(trail) and is_hinted(trail) and hinted_j(trail) == j {
      follows_head(trail.key, stamps) and (trail.size() > head_size or stamps.size == 0)
    }
  } by {
    rest_follows_head(trail, stamps)
  }

  hints.before(stamps)
}

inline fn allowed_by(found: [Hint; 5], place: Int) -> [u32; 5] {
  require 0 <= place < head_size
  claim every trail: Trail {
    if are_hints_for(found, trail) { allow_trail(result, trail, place) }
  }

  var allowed: [u32; 5] = [0; 5]
  for j in 0..5 { allowed[j] = allowed_at(found[j], place) }
  prove every trail: Trail {
    if are_hints_for(found, trail) { allow_trail(allowed, trail, place) }
  } by {
    hints_allow_trail(found, allowed, trail, place)
  }

  allowed
}

// Returns the guide for the place before this one's.
inline fn Guide.before(self, allowed: [u32; 5], pattern: Pattern, place: Int) -> Guide {
  require 0 < place < head_size
  claim every trail: Trail {
    if pattern.is_for(trail) and @suits(trail, place) and allow_trail(allowed, trail, place - 1) {
      result.suits(trail, place - 1)
    }
  } by {
    earlier_guide_suits(result, self, trail, place)
  }

  stamps = pattern.stamps_around(place)
  var ahead: u32 = 0, swaps_ahead: u32 = 0
  for j in 0..5 {
    invariant every done in 0..j {
      if has_count(@ahead, done) and lets(@allowed[done], stamps[done]) { has_count(ahead, done) }
    }

    ahead = with_hope(ahead, @ahead, j, @allowed[j], stamps[j])
  }

  for j in 1..5 {
    invariant every done in 1..j {
      if has_count(@ahead, done) and lets(@allowed[done], stamps[done - 1]) {
        has_count(swaps_ahead, done)
      }
    }

    swaps_ahead = with_hope(swaps_ahead, @ahead, j, @allowed[j], stamps[j - 1])
  }

  Guide { allowed, ahead, swaps_ahead }
}

// Adds count j to a set, if it's among the hopes and the stamp is allowed.
inline fn with_hope(counts: u32, hopes: u32, j: Int, allowed: u32, stamp: u8) -> u32 {
  require 0 <= j < 5
  claim every other in 0..5 {
    if has_count(counts, other)
        or (other == j and has_count(hopes, other) and lets(allowed, stamp)) {
      has_count(result, other)
    }
  }

  counts | (hopes & (u32(allows(allowed, stamp)) << j))
}

// Returns what's left of a band that has just passed this stamp here, and of its hopes.
pub inline fn Guide.after(self, band: Band, hopes: u32, stamp: u32) -> (Band, u32) {
  claim every trail: Trail, place: Int {
    if @suits(trail, place)
        and place < head_size
        and stamp == trail.key.stamp(place)
        and trail.is_in(band, place + 1)
        and is_hoped(trail, hopes, place) {
      trail.is_in(result.0, place + 1) and is_hoped(trail, result.1, place + 1)
    }
  }

  left = @hopes_after(hopes, stamp)
  prove every trail: Trail, place: Int {
    if @suits(trail, place)
        and place < head_size
        and stamp == trail.key.stamp(place)
        and is_hoped(trail, hopes, place) {
      @keeps_stage(trail, left, place + 1) and is_hoped(trail, left | @let_off, place + 1)
    }
  } by {
    hopes_go_on(self, trail, hopes, left, place)
  }

  (@narrowed(band, left), left | @let_off)
}

// Returns the counts whose next typed letter is wanted here, and the other stamps that are.
pub inline fn Guide.wanted(self, band: Band, hopes: u32) -> (u32, u32) {
  claim every trail: Trail, place: Int {
    if @suits(trail, place)
        and place < trail.size()
        and trail.is_in(band, place)
        and is_hoped(trail, hopes, place) {
      is_wanted(trail, place, result.0, result.1)
    }
  } by {
    stage_of(trail, place)
    stage_of(trail, place + 1)
    next_stage_is_kept(self, trail, hopes, place)
  }

  (@next_counts(band, hopes), @worth_a_typo(band, hopes))
}

// Returns the hopes that are left once a path has this stamp here.
inline fn Guide.hopes_after(self, hopes: u32, stamp: u32) -> u32 {
  claim every j in 0..5 {
    if has_count(hopes, j) and lets(@allowed[j], stamp) { has_count(result, j) }
  }

  var allowing: u32 = 0
  for j in 0..5 {
    allowing = with_count_if(allowing, j, allows(@allowed[j], stamp))
  }

  proof counts_combine(hopes, allowing)
  hopes & allowing
}

// Drops the counts that have no typo to spare and no hope, from a band that has just passed here.
inline fn Guide.narrowed(self, band: Band, hopes: u32) -> Band {
  claim if band.is_narrow() { result.is_narrow() }
  claim every spare in 1..3 {
    every j in 0..5 {
      result.reaches(spare, j) == band.reaches(spare, j)
        and result.is_swapping(spare, j) == band.is_swapping(spare, j)
    }
  }

  claim every j in 0..5 {
    if band.reaches(0, j) and @keeps(hopes, j) { result.reaches(0, j) }
  }

  claim every j in 0..5 {
    if band.reaches(0, j) and band.is_swapping(0, j) and @keeps_swap(hopes, j) {
      result.reaches(0, j) and result.is_swapping(0, j)
    }
  }

  swaps = band.swaps & (0xff00 | @swap_hopes(hopes))
  Band { reach: band.reach & (0xff_ff00 | (hopes & @ahead) | (band.reach >> 8) | swaps), swaps }
}

// Returns the counts whose next typed letter would keep a narrowed band alive.
inline fn Guide.next_counts(self, band: Band, hopes: u32) -> u32 {
  claim every j in 0..5 {
    if band.reaches(0, j) or band.is_swapping(0, j + 1) or band.is_swapping(1, j + 1) {
      has_count(result, j)
    }
  }

  claim every j in 0..4 {
    if band.reaches(1, j) and @keeps_swap(hopes, j) { has_count(result, j + 1) }
  }

  band.next_counts() | (((band.reach >> 8) & @swap_hopes(hopes)) << 1)
}

// Returns the stamps that are worth a band's last typo here.
inline fn Guide.worth_a_typo(self, band: Band, hopes: u32) -> u32 {
  claim every stamp: u8, j: Int {
    if band.reaches(2, j)
        or (0 <= j < 4
          and (band.reaches(1, j) or band.reaches(1, j + 1))
          and @keeps(hopes, j)
          and lets(@allowed[j], stamp)) {
      lets(result, stamp)
    }
  }

  counts = @counts_after_a_typo(band, hopes)
  var allowed: u32 = 0
  for j in 0..4 {
    allowed = with_stamps(allowed, if is_among(counts, j) { @allowed[j] } else { 0 })
  }

  with_stamps(allowed, if band.can_spare(2) { 0xffff } else { 0 })
}

inline fn Guide.counts_after_a_typo(self, band: Band, hopes: u32) -> u32 {
  claim every j in 0..4 {
    if (band.reaches(1, j) or band.reaches(1, j + 1)) and @keeps(hopes, j) { has_count(result, j) }
  }

  ((band.reach | (band.reach >> 1)) >> 8) & hopes & @ahead
}

inline fn with_stamps(allowed: u32, more: u32) -> u32 {
  claim every stamp: u8 {
    if lets(allowed, stamp) or lets(more, stamp) or more == 0xffff { lets(result, stamp) }
  }

  allowed | more
}

inline fn Guide.swap_hopes(self, hopes: u32) -> u32 { (hopes & @swaps_ahead) | @let_off }
