// Why a hint never has too few letters.
part of hints

// Whether each of a key's stretches leads to a hint that allows its head.
pub spec fn Hints.covers(self, key: PackedKey) -> Bool {
  is_noted(@slots, key, short_stretch) and is_noted(@slots, key, long_stretch)
}

pub spec fn allows_at(hint: Hint, place: Int, mark: u8) -> Bool {
  opaque

  0 <= place < head_size and allows(allowed_at(hint, place), mark)
}

pub spec fn allows_head(hint: Hint, key: PackedKey) -> Bool {
  opaque

  every place in 0..head_size { allows_at(hint, place, key.mark(place)) }
}

// Whether a key has these marks right after its head.
pub spec fn follows_head(key: PackedKey, marks: [u8]) -> Bool {
  (marks.size == 0 or key.size() >= head_size + marks.size)
    and every at in 0..marks.size { marks[at] == key.mark(head_size + at) }
}

spec fn has_stretch(key: PackedKey, marks: u64, size: StretchSize) -> Bool {
  key.size() >= head_size + size
    and every at in 0..size { byte_of(marks, at) == key.mark(head_size + at) }
}

spec fn slot(marks: u64, size: StretchSize, slot_count: Size) -> Int {
  opaque

  slot_of(marks, size, slot_count)
}

spec fn is_noted(slots: [Hint], key: PackedKey, size: StretchSize) -> Bool {
  opaque

  claim result or key.size() >= head_size + size

  every marks: u64 {
    if has_stretch(key, marks, size) {
      slots.size <= 1 << 56
        and slots.get(slot(marks, size, slots.size)) is some(hint)
        and allows_head(hint, key)
    }
  }
}

proof fn same_first_marks(a: u64, b: u64, size: StretchSize) {
  require every at in 0..8 { at >= size or byte_of(a, at) == byte_of(b, at) }
  claim first_marks(a, size) == first_marks(b, size) by bits
}

proof fn noted_once(slots: [Hint], key: PackedKey, stretch: u64, size: StretchSize) {
  require has_stretch(key, stretch, size), slots.size <= 1 << 56
  require slots.get(slot(stretch, size, slots.size)) is some(hint) and allows_head(hint, key)
  claim is_noted(slots, key, size)

  prove every marks: u64 {
    if has_stretch(key, marks, size) {
      slot(marks, size, slots.size) == slot(stretch, size, slots.size)
    }
  } by {
    same_first_marks(marks, stretch, size)
  }
}

proof fn combining_marks(a: Hint, b: Hint, place: Int, mark: u8) {
  require 0 <= place < head_size
  claim allows_at(a | b, place, mark) == (allows_at(a, place, mark) or allows_at(b, place, mark))
  claim allows_at(a & b, place, mark) == (allows_at(a, place, mark) and allows_at(b, place, mark))
  claim allows_at(u64.max_value(), place, mark)
}

proof fn combining(a: Hint, b: Hint) {
  claim every key: PackedKey {
    (allows_head(a | b, key) or not (allows_head(a, key) or allows_head(b, key)))
      and (allows_head(a & b, key) or not (allows_head(a, key) and allows_head(b, key)))
      and allows_head(u64.max_value(), key)
  } by {
    combining_marks(a, b, 0, key.mark(0))
    combining_marks(a, b, 1, key.mark(1))
    combining_marks(a, b, 2, key.mark(2))
    combining_marks(a, b, 3, key.mark(3))
  }
}
