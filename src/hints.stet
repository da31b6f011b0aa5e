// Remembers how keys start, given some of the letters that come later.
//
// A search can't tell from a key's first few letters, its head, whether it's worth spending the
// last typo there, and the top of the tree has so many branches that most of its work would go on
// that. But such a match has the rest of its letters exactly as they were typed. So a stretch of
// those is looked up here, and the search only tries the heads that were ever stored with it.
//
// A hint may have too many letters, since slots are shared and nothing is removed, but never too
// few.
part proofs/stretches

import ./keys { PackedKey, byte_of, stamp_of }

pub const head_size = 4

// A stretch follows the head. The long one says more, but it needs more to have been typed.
const short_stretch = 4
const long_stretch = 8

// The hints say nothing about a text with fewer letters than this.
pub const hinted_size = head_size + short_stretch

type StretchSize = Int where it == short_stretch or it == long_stretch

// The letters that may be in a head. Each place has 16 bits, which are chosen by the low bits of a
// letter's stamp.
pub type Hint = u64

pub inline fn allowed_at(hint: Hint, place: Int) -> u32 { u32((hint >> (16 * place)) & 0xffff) }

// Whether a place's bits allow a stamp.
pub inline fn allows(allowed: u32, stamp: u32) -> Bool {
  allowed & (u32(1) << Int(stamp & 15)) != 0
}

// `added` counts the keys.
pub type Hints { slots: List<Hint>, pub readonly added: Size = 0 }

const keys_per_slot = 2

// Returns a table with room for at least so many keys. It takes more, but its hints then say less.
pub fn Hints.new(key_count: Size) -> Hints {
  Hints { slots: List.filled(max(key_count.ceil_div(keys_per_slot), 1), 0) }
}

pub fn Hints.room(self) -> Size { keys_per_slot * @slots.size }

pub inline fn Hints.add(edit self, key: PackedKey) {
  claim if key.is_valid() { @covers(key) }
  claim every other: PackedKey {
    if (old self).covers(other) { @covers(other) }
  }

  @added += 1
  if key.size() < hinted_size { return }

  (hint, stretch) = (hint_for(key), key.stamps_at(head_size))
  note(edit @slots, stretch, short_stretch, hint)
  if key.size() >= head_size + long_stretch { note(edit @slots, stretch, long_stretch, hint) }
}

inline fn hint_for(key: PackedKey) -> Hint {
  claim if key.is_valid() { allows_head(result, key) }

  hint_for_stamps(key.stamps_at(0))
}

inline fn hint_for_stamps(head: u64) -> Hint {
  claim every place in 0..head_size { allows_at(result, place, byte_of(head, place)) }

  var hint: Hint = 0
  for place in 0..head_size {
    hint |= u64(1) << (16 * place + Int((head >> (8 * place)) & 15))
  }

  hint
}

inline fn note(edit slots: List<Hint>, stretch: u64, size: StretchSize, hint: Hint) {
  claim every key: PackedKey {
    if has_stretch(key, stretch, size) and allows_head(hint, key) { is_noted(slots, key, size) }
  } by {
    noted_once(slots, key, stretch, size)
  }

  claim every key: PackedKey, other: StretchSize {
    if is_noted(old slots, key, other) { is_noted(slots, key, other) }
  }

  at = slot_of(stretch, size, slots.size)
  slots[at] |= hint
  proof merging((old slots)[at], hint)
}

// Starts loading the slots of a key that will be added soon.
pub inline fn Hints.prefetch(self, key: PackedKey) {
  stretch = key.stamps_at(head_size)
  @slots.prefetch(slot_of(stretch, short_stretch, @slots.size))
  @slots.prefetch(slot_of(stretch, long_stretch, @slots.size))
}

// Returns a hint about the keys that have these stamps right after their heads.
pub inline fn Hints.before(self, stamps: [u8]) -> Hint {
  claim if stamps.is_empty() { result == u64.max_value() }
  claim every key: PackedKey {
    if @covers(key) and follows_head(key, stamps) { allows_head(result, key) }
  }

  if stamps.size < short_stretch { return u64.max_value() }
  stretch = stamps.first_items(8).load_le64_padded()
  prove every at in 0..min(stamps.size, 8) { byte_of(stretch, at) == stamps[at] }
  short = look_up(@slots, stretch, short_stretch)
  if stamps.size < long_stretch { return short }

  long = look_up(@slots, stretch, long_stretch)
  proof merging(short, long)
  short & long
}

inline fn look_up(slots: [Hint], stretch: u64, size: StretchSize) -> Hint {
  claim every key: PackedKey {
    if is_noted(slots, key, size) and has_stretch(key, stretch, size) { allows_head(result, key) }
  } by {
    unfold is_noted(slots, key, size)
  }

  at = slot_of(stretch, size, slots.size)
  slots[at]
}

// Whether a key's head is allowed, however much of its stretch is looked up. Only tests run this.
pub fn Hints.has(self, key: PackedKey) -> Bool {
  stamps = List.filled_by(key.size(), depth => stamp_of(key.at(depth)))
  for end in head_size..=min(stamps.size, head_size + long_stretch) {
    hint = @before(stamps[head_size..end])
    for place in 0..head_size {
      if not allows(allowed_at(hint, place), stamps[place]) { return false }
    }
  }

  true
}

inline fn slot_of(stamps: u64, size: StretchSize, slot_count: Size) -> Int {
  Int((first_stamps(stamps, size) *% 0x9e37_79b9_7f4a_7c15).mul_high(u64(slot_count)))
}

inline fn first_stamps(stamps: u64, size: StretchSize) -> u64 {
  stamps & (u64.max_value() >> (64 - 8 * size))
}
