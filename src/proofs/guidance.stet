// Why the guides never rule out a match.
//
// They only drop stages with no typo to spare. From such a stage on, a trail has just the letters
// that were typed, so its key was stored with the stretch that its hint was looked up by.
part of guide

pub spec fn lets(allowed: u32, stamp: u32) -> Bool {
  opaque

  claim if allowed == 0xffff { result }

  allows(allowed, stamp)
}

spec fn head_end(trail: Trail) -> Int { min(head_size, trail.size()) }

// Whether a trail has spent its last typo by the end of the head.
spec fn is_hinted(trail: Trail) -> Bool {
  trail.is_valid()
    and trail.at(head_end(trail)).spare == 0
    and not trail.at(head_end(trail)).is_swapping
}

spec fn hinted_j(trail: Trail) -> Int { trail.j(head_end(trail)) }

// Whether a path's hopes have the count that a trail will need.
pub spec fn is_hoped(trail: Trail, hopes: u32, depth: Int) -> Bool {
  opaque

  claim if hopes == all_counts { result } by { counts_combine(0, 0) }

  every j in 0..5 {
    if depth >= head_size or (is_hinted(trail) and j == hinted_j(trail)) { has_count(hopes, j) }
  }
}

// Whether a trail's next letter was typed after one of these counts, or has one of these stamps.
pub spec fn is_wanted(trail: Trail, depth: Int, counts: u32, stamps: u32) -> Bool {
  (j, letter) = (trail.j(depth), trail.key.letter(depth))
  lets(stamps, trail.key.stamp(depth))
    or (has_count(counts, j - 1) and is_typed(trail.typed, depth + j - 3, letter))
    or (has_count(counts, j) and is_typed(trail.typed, depth + j - 2, letter))
    or (has_count(counts, j + 1) and is_typed(trail.typed, depth + j - 1, letter))
}

proof fn nothing_to_spare(trail: Trail, start: Int, depth: Int) {
  require trail.is_valid(), 0 <= start <= depth <= trail.size(), trail.at(start).spare == 0
  decreases depth
  claim trail.at(depth).spare == 0
    and trail.j(depth) == trail.j(start)
    and (depth == start or not trail.at(depth).is_swapping)
  claim depth == trail.size()
    or is_typed(
      trail.typed,
      trail.at(depth).count - Int(trail.at(depth).is_swapping),
      trail.key.letter(depth),
    )

  if depth < trail.size() { stage_of(trail, depth + 1) }
  if start < depth { nothing_to_spare(trail, start, depth - 1) }
}

proof fn rest_follows_head(trail: Trail, stamps: [u8]) {
  count = head_size + hinted_j(trail) - 2

  require is_hinted(trail), stamps.size == max(trail.typed.size - count, 0)
  require every at in 0..stamps.size {
    stamps[at] == stamp_of(letter_after(trail.typed, count + at))
  }

  claim follows_head(trail.key, stamps) and (trail.size() > head_size or stamps.size == 0)

  nothing_to_spare(trail, head_end(trail), trail.size())
  prove every at in 0..stamps.size { stamps[at] == trail.key.stamp(head_size + at) } by {
    nothing_to_spare(trail, head_size, head_size + at)
  }
}

spec fn is_hint_for(hint: Hint, trail: Trail) -> Bool {
  allows_head(hint, trail.key) and (trail.size() > head_size or hint == u64.max_value())
}

spec fn are_hints_for(found: [Hint; 5], trail: Trail) -> Bool {
  trail.is_valid()
    and trail.typos <= 2
    and (not is_hinted(trail)
      or (0 <= hinted_j(trail) < 5 and is_hint_for(found[hinted_j(trail)], trail)))
}

spec fn allow_trail(allowed: [u32; 5], trail: Trail, place: Int) -> Bool {
  j = hinted_j(trail)
  not is_hinted(trail)
    or (0 <= j < 5
      and lets(allowed[j], trail.key.stamp(place))
      and (trail.size() > head_size or allowed[j] == 0xffff))
}

proof fn hints_allow_trail(found: [Hint; 5], allowed: [u32; 5], trail: Trail, place: Int) {
  require 0 <= place < head_size,
    are_hints_for(found, trail),
    every j in 0..5 { allowed[j] == allowed_at(found[j], place) }
  claim allow_trail(allowed, trail, place)

  if is_hinted(trail) {
    hint = found[hinted_j(trail)]
    prove allows_at(hint, place, trail.key.stamp(place))
  }
}

// Whether a guide lets a trail through its place.
pub spec fn Guide.suits(self, trail: Trail, place: Int) -> Bool {
  opaque

  claim if result { 0 <= place <= head_size }

  if not (trail.is_valid() and trail.typos <= 2 and 0 <= place <= head_size) { return false }
  if place == head_size {
    return @ahead == all_counts
      and @swaps_ahead == all_counts
      and every j in 0..5 { @allowed[j] == 0xffff }
  }

  next = trail.at(min(place + 1, trail.size()))
  allow_trail(@allowed, trail, place)
    and (place < head_size - 1 or @let_off == all_counts)
    and (not is_hinted(trail)
      or next.spare != 0
      or has_count(if next.is_swapping { @swaps_ahead } else { @ahead }, hinted_j(trail)))
}

proof fn earlier_guide_suits(earlier: Guide, guide: Guide, trail: Trail, place: Int) {
  require 0 < place < head_size,
    guide.suits(trail, place),
    allow_trail(earlier.allowed, trail, place - 1)
  require every j in 0..5 {
    if has_count(guide.ahead, j)
        and lets(guide.allowed[j], stamp_of(letter_after(trail.typed, place + j - 2))) {
      has_count(earlier.ahead, j)
    }
  }

  require every j in 1..5 {
    if has_count(guide.ahead, j)
        and lets(guide.allowed[j], stamp_of(letter_after(trail.typed, place + j - 3))) {
      has_count(earlier.swaps_ahead, j)
    }
  }

  claim earlier.suits(trail, place - 1)

  if place < trail.size() and trail.at(place).spare == 0 {
    stage_of(trail, place)
    nothing_to_spare(trail, place, place + 1)
    nothing_to_spare(trail, place, head_end(trail))
  }
}

spec fn Guide.keeps(self, hopes: u32, j: Int) -> Bool {
  has_count(hopes, j) and has_count(@ahead, j)
}

spec fn Guide.keeps_swap(self, hopes: u32, j: Int) -> Bool {
  (has_count(hopes, j) and has_count(@swaps_ahead, j)) or has_count(@let_off, j)
}

spec fn Guide.keeps_stage(self, trail: Trail, hopes: u32, depth: Int) -> Bool {
  (stage, j) = (trail.at(depth), trail.j(depth))
  depth > trail.size()
    or stage.spare != 0
    or if stage.is_swapping {
      @keeps_swap(hopes, j)
    } else {
      @keeps(hopes, j) and lets(@allowed[j], trail.key.stamp(depth - 1))
    }
}

proof fn next_stage_is_kept(guide: Guide, trail: Trail, hopes: u32, place: Int) {
  require guide.suits(trail, place), is_hoped(trail, hopes, place)
  claim guide.keeps_stage(trail, hopes, place + 1)

  counts_combine(0, 0)
  if place < trail.size() and trail.at(place + 1).spare == 0 {
    if place < head_size { nothing_to_spare(trail, place + 1, head_end(trail)) }
  }
}

proof fn hopes_go_on(guide: Guide, trail: Trail, hopes: u32, left: u32, place: Int) {
  require guide.suits(trail, place), place < head_size, is_hoped(trail, hopes, place)
  require every j in 0..5 {
    if has_count(hopes, j) and lets(guide.allowed[j], trail.key.stamp(place)) { has_count(left, j) }
  }

  claim guide.keeps_stage(trail, left, place + 1)
    and is_hoped(trail, left | guide.let_off, place + 1)

  next_stage_is_kept(guide, trail, left, place)
}
