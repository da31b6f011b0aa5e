// Why a scan of a bucket's stamps keeps the lane of every match.
part of pattern

proof fn picked_sets(a: u64, b: u64, c: u64, d: u64, e: u64, counts: u32, j: Int) {
  require has_count(counts, j)

  low = [u64(0), a, b, a | b, c, a | c, b | c, a | b | c]
  high = [u64(0), d, e, d | e]
  sets = [a, b, c, d, e]
  claim (low[counts & 7] | high[(counts >> 3) & 3]) & sets[j] == sets[j] by {
    unfold has_count(counts, j)
    cases j
  }
}

proof fn sets_have_letters(window: Window, counts: u32) {
  require window.has_sets()

  letters = window.letters
  claim every j in 0..5 {
    if has_count(counts, j) {
      has_letter(window.low_sets[counts & 7] | window.high_sets[(counts >> 3) & 3], letters[j])
    }
  } by {
    set_of_letter(letters[j])
    picked_sets(
      window.low_sets[1],
      window.low_sets[2],
      window.low_sets[4],
      window.high_sets[1],
      window.high_sets[2],
      counts,
      j,
    )
  }
}

pub spec fn spares_at_most(band: Band, spare: BandTypos) -> Bool {
  spare == 2 or (not band.can_spare(spare + 1) and band.swap_counts(1) == 0)
}

spec fn BandBytes.is_for(self, band: Band, spare: BandTypos) -> Bool {
  opaque

  claim if result { @zero == band.counts(0) }

  band.is_narrow() and spares_at_most(band, spare) and self == BandBytes.new(band)
}

proof fn bytes_follow_band(band: Band, same: Counts, spare: BandTypos) {
  require band.is_narrow(), spares_at_most(band, spare)
  claim BandBytes.new(band).after(same, spare) == BandBytes.new(band.after(same))
  claim spares_at_most(band.after(same), spare) by bits

  (bytes, next) = (BandBytes.new(band).after(same, spare), band.after(same))
  prove bytes.two == next.counts(2) by bits
  prove bytes.one == next.counts(1) by bits
  prove bytes.zero == next.counts(0) by bits
  prove bytes.swap_one == next.swap_counts(1) by bits
  prove bytes.swap_zero == next.swap_counts(0) by bits
}

spec fn stepped(bytes: BandBytes, same: Counts, spare: BandTypos) -> BandBytes {
  opaque

  claim every band: Band {
    if bytes.is_for(band, spare) { result.is_for(next_band(band, same), spare) }
  } by {
    unfold bytes.is_for(band, spare)
    bytes_follow_band(band, same, spare)
    unfold next_band(band, same)
    unfold result.is_for(next_band(band, same), spare)
  }

  bytes.after(same, spare)
}

spec fn next_band(band: Band, same: Counts) -> Band {
  opaque

  band.after(same)
}

// A lane's band after some rows of its stamps.
pub spec fn Pattern.band_in(
  self,
  rows: Stamps,
  start: Band,
  depth: Int,
  lane: Int,
  count: Int,
) -> Band {
  opaque

  row = count - 1
  if not (0 <= row < stamped_letters
      and 0 <= depth + row < @windows.size
      and 0 <= lane < lane_count) {
    return start
  }

  next_band(
    @band_in(rows, start, depth, lane, row),
    @windows[depth + row].by_stamp[low_bits(rows[row][lane])],
  )
}

pub spec fn Pattern.lives(
  self,
  rows: Stamps,
  start: Band,
  depth: Int,
  lane: Int,
  count: Int,
) -> Bool {
  @band_in(rows, start, depth, lane, count).counts(0) != 0
}

// Past its end, a trail stays at its last stage.
proof fn one_row(pattern: Pattern, trail: Trail, band: Band, depth: Int) {
  require pattern.is_for(trail),
    0 <= depth < pattern.windows.size,
    trail.is_in(band, min(depth, trail.size()))

  same = pattern.windows[depth].by_stamp[low_bits(trail.key.stamp(depth))]
  claim trail.is_in(next_band(band, same), min(depth + 1, trail.size()))
    and next_band(band, same).counts(0) != 0

  if depth < trail.size() {
    in_next_band(trail, band, depth, same)
  } else {
    with_extras(band, same, trail.at(trail.size()).spare, trail.j(trail.size()))
  }
}

pub proof fn lane_lives(
  pattern: Pattern,
  trail: Trail,
  rows: Stamps,
  band: Band,
  depth: Int,
  lane: Int,
  count: Int,
) {
  require pattern.is_for(trail),
    trail.is_in(band, depth),
    depth + stamped_letters <= pattern.windows.size
  require 0 <= lane < lane_count, 0 <= count <= stamped_letters
  require every row in 0..stamped_letters { rows[row][lane] == trail.key.stamp(depth + row) }
  decreases count
  claim trail.is_in(
    pattern.band_in(rows, band, depth, lane, count),
    min(depth + count, trail.size()),
  )
  claim count == 0 or pattern.lives(rows, band, depth, lane, count)

  if count > 0 {
    lane_lives(pattern, trail, rows, band, depth, lane, count - 1)
    one_row(pattern, trail, pattern.band_in(rows, band, depth, lane, count - 1), depth + count - 1)
  }
}
