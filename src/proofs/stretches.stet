// Why a hint never has too few letters.
part of hints

// Whether each of a key's stretches leads to a hint that allows its head.
pub spec fn Hints.covers(self, key: PackedKey) -> Bool {
  is_noted(@slots, key, short_stretch) and is_noted(@slots, key, long_stretch)
}

pub spec fn allows_at(hint: Hint, place: Int, stamp: u8) -> Bool {
  opaque

  0 <= place < head_size and allows(allowed_at(hint, place), stamp)
}

pub spec fn allows_head(hint: Hint, key: PackedKey) -> Bool {
  opaque

  every place in 0..head_size { allows_at(hint, place, key.stamp(place)) }
}

// Whether a key has these stamps right after its head.
pub spec fn follows_head(key: PackedKey, stamps: [u8]) -> Bool {
  (stamps.size == 0 or key.size() >= head_size + stamps.size)
    and every at in 0..stamps.size { stamps[at] == key.stamp(head_size + at) }
}

spec fn has_stretch(key: PackedKey, stamps: u64, size: StretchSize) -> Bool {
  key.size() >= head_size + size
    and every at in 0..size { byte_of(stamps, at) == key.stamp(head_size + at) }
}

spec fn slot(stamps: u64, size: StretchSize, slot_count: Size) -> Int {
  opaque

  slot_of(stamps, size, slot_count)
}

spec fn is_noted(slots: [Hint], key: PackedKey, size: StretchSize) -> Bool {
  opaque

  claim result or key.size() >= head_size + size

  every stamps: u64 {
    if has_stretch(key, stamps, size) {
      slots.size <= 1 << 56
        and slots.get(slot(stamps, size, slots.size)) is some(hint)
        and allows_head(hint, key)
    }
  }
}

proof fn same_first_stamps(a: u64, b: u64, size: StretchSize) {
  require every at in 0..8 { at >= size or byte_of(a, at) == byte_of(b, at) }
  claim first_stamps(a, size) == first_stamps(b, size) by bits
}

proof fn noted_once(slots: [Hint], key: PackedKey, stretch: u64, size: StretchSize) {
  require has_stretch(key, stretch, size), slots.size <= 1 << 56
  require slots.get(slot(stretch, size, slots.size)) is some(hint) and allows_head(hint, key)
  claim is_noted(slots, key, size)

  prove every stamps: u64 {
    if has_stretch(key, stamps, size) {
      slot(stamps, size, slots.size) == slot(stretch, size, slots.size)
    }
  } by {
    same_first_stamps(stamps, stretch, size)
  }
}

proof fn merging_at(a: Hint, b: Hint, place: Int, stamp: u8) {
  require 0 <= place < head_size
  claim allows_at(a | b, place, stamp) == (allows_at(a, place, stamp) or allows_at(b, place, stamp))
  claim allows_at(a & b, place, stamp)
    == (allows_at(a, place, stamp) and allows_at(b, place, stamp))
  claim allows_at(u64.max_value(), place, stamp)
}

proof fn merging(a: Hint, b: Hint) {
  claim every key: PackedKey {
    (allows_head(a | b, key) or not (allows_head(a, key) or allows_head(b, key)))
      and (allows_head(a & b, key) or not (allows_head(a, key) and allows_head(b, key)))
      and allows_head(u64.max_value(), key)
  } by {
    merging_at(a, b, 0, key.stamp(0))
    merging_at(a, b, 1, key.stamp(1))
    merging_at(a, b, 2, key.stamp(2))
    merging_at(a, b, 3, key.stamp(3))
  }
}
