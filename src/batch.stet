// Nodes of one depth that a sweep visits together, with one in each lane of a vector.
import ./band { Band, has_count, is_among, with_count_if }
import ./guide { Guide, is_hoped, is_wanted, lets }
import ./hints { head_size }
import ./keys { Letter, stamp_of }
import ./lanes { Lanes, has_lane, lane_count, with_lane_if }
import ./nodes {
  LetterSet, Node, NodeId, both, either, ending_is_listed, has_letter, letters_ending_in,
}
import ./pattern { Window }
import ./proofs/trail { Trail, in_next_band, stage_of }

type Row = [u32; lane_count]

// A path's band and hopes.
pub data Outlook { band: Band, hopes: u32 }

// `long` has the lanes whose labels have more than one letter.
pub type Batch {
  pub readonly ids: Row = [0; lane_count],
  reach: Row = [0; lane_count],
  swaps: Row = [0; lane_count],
  pub readonly hopes: Row = [0; lane_count],
  pub readonly letters: Row = [0; lane_count],
  pub readonly stamps: Row = [0; lane_count],
  pub readonly child_letters: [LetterSet; lane_count] = [0; lane_count],
  pub readonly bucket_letters: [LetterSet; lane_count] = [0; lane_count],
  pub readonly long: Lanes = 0,
}

pub inline fn Batch.new() -> Batch { Batch {} }

// Puts a node in a lane, with its parent's band and hopes.
pub inline fn Batch.set(edit self, lane: Int, id: NodeId, band: Band, hopes: u32) {
  @ids[lane] = id
  (@reach[lane], @swaps[lane], @hopes[lane]) = (band.reach, band.swaps, hopes)
}

pub inline fn Batch.band(self, lane: Int) -> Band {
  Band { reach: @reach[lane], swaps: @swaps[lane] }
}

pub inline fn Batch.outlook(self, lane: Int) -> Outlook {
  require 0 <= lane < lane_count

  Outlook { band: @band(lane), hopes: @hopes[lane] }
}

// Reads the nodes of the first `size` lanes. What's worked out for the others means nothing.
pub inline fn Batch.load(edit self, nodes: [Node], size: Size) {
  require size <= lane_count
  claim @ids == old @ids and @has_bands_of(old self)
  claim every lane in 0..size { @is_loaded(nodes, lane) }

  @long = 0
  for lane in 0..size {
    invariant every at in 0..lane_count {
      if at < lane { @is_loaded(nodes, at) } else { not has_lane(@long, at) }
    }

    node = nodes[@ids[lane]]
    (@letters[lane], @stamps[lane]) = (node.letter, u8.wrap(node.label))
    (@child_letters[lane], @bucket_letters[lane]) = (node.child_letters, node.bucket_letters)
    @long = with_lane_if(@long, lane, node.label_size > 1)
  }
}

// Moves each band past its node's first letter.
pub inline fn Batch.advance(edit self, window: Window, guide: Guide) {
  claim self == Batch { ..old self, reach: @reach, swaps: @swaps, hopes: @hopes }
  claim every lane in 0..lane_count {
    is_advance(
      (old self).outlook(lane),
      @outlook(lane),
      window,
      guide,
      @letters[lane],
      @stamps[lane],
    )
  }

  for lane in 0..lane_count {
    Outlook { band, hopes } = @outlook(lane).after(window, guide, @letters[lane], @stamps[lane])
    (@reach[lane], @swaps[lane], @hopes[lane]) = (band.reach, band.swaps, hopes)
  }
}

inline fn Outlook.after(self, window: Window, guide: Guide, letter: Letter, stamp: u32) -> Outlook {
  claim is_advance(self, result, window, guide, letter, stamp)

  same = counts_before(window, letter)
  moved = @band.after(same)
  prove every trail: Trail, depth: Int {
    if trail.is_in(@band, depth)
        and depth < trail.size()
        and window.has_letters(trail.typed, depth)
        and letter == trail.key.letter(depth) {
      trail.is_in(moved, depth + 1)
    }
  } by {
    in_next_band(trail, @band, depth, same)
  }

  (band, hopes) = guide.after(moved, @hopes, stamp)
  Outlook { band, hopes }
}

// This is `Window.same`, without the filling that only helps outside a vector.
inline fn counts_before(window: Window, letter: Letter) -> u32 {
  claim every j in 0..5 { has_count(result, j) == (window.letters[j] == letter) }

  var same: u32 = 0
  for j in 0..5 {
    same |= if window.letters[j] == letter { u32(1) << j } else { 0 }
  }

  same
}

// Drops most of the next letters that wouldn't keep a band alive.
pub inline fn Batch.keep_wanted_letters(edit self, window: Window, guide: Guide) {
  claim self == Batch { ..old self, child_letters: @child_letters, bucket_letters: @bucket_letters }
  claim every lane in 0..lane_count { @keeps_wanted(old self, window, guide, lane) }

  var counts: Row = [0; lane_count], endings: Row = [0; lane_count]
  typed = typed_sets(window)
  for lane in 0..lane_count {
    invariant every at in 0..lane { are_wanted(@outlook(at), guide, counts[at], endings[at]) }

    (counts[lane], endings[lane]) = @outlook(lane).wanted(guide)
  }

  for lane in 0..lane_count {
    wanted = letters_for(typed, counts[lane], endings[lane])
    prove has_wanted(wanted, @outlook(lane), window, guide)

    @child_letters[lane] = both(@child_letters[lane], wanted)
    @bucket_letters[lane] = both(@bucket_letters[lane], wanted)
  }
}

inline fn Outlook.wanted(self, guide: Guide) -> (u32, u32) {
  claim are_wanted(self, guide, result.0, result.1)

  guide.wanted(@band, @hopes)
}

// Returns a set with the letter that was typed after each count.
inline fn typed_sets(window: Window) -> [LetterSet; 5] {
  claim if window.has_sets() {
    every j in 0..5 { has_letter(result[j], window.letters[j]) }
  }

  var typed: [LetterSet; 5] = [0; 5]
  for j in 0..5 { typed[j] = window.letters_after(with_count_if(0, j, true)) }

  typed
}

inline fn letters_for(typed: [LetterSet; 5], counts: u32, endings: u32) -> LetterSet {
  claim every letter: Letter {
    if lets(endings, stamp_of(letter)) { has_letter(result, letter) }
  }

  claim every letter: Letter, j: Int {
    if has_count(counts, j) and has_letter(typed[j], letter) { has_letter(result, letter) }
  }

  var wanted = letters_ending_in(endings)

  for j in 0..5 {
    invariant every letter: Letter {
      if lets(endings, stamp_of(letter)) { has_letter(wanted, letter) }
    }

    invariant every letter: Letter, done: Int {
      if done < j and has_count(counts, done) and has_letter(typed[done], letter) {
        has_letter(wanted, letter)
      }
    }

    wanted = either(wanted, if is_among(counts, j) { typed[j] } else { 0 })
  }

  wanted
}

// The rest is only for claims.

pub spec fn Outlook.has(self, trail: Trail, depth: Int) -> Bool {
  trail.is_in(@band, depth) and is_hoped(trail, @hopes, depth)
}

pub spec fn Batch.has_bands_of(self, other: Batch) -> Bool {
  @reach == other.reach and @swaps == other.swaps and @hopes == other.hopes
}

pub spec fn Batch.is_loaded(self, nodes: [Node], lane: Int) -> Bool {
  if not (0 <= lane < lane_count and @ids[lane] < nodes.size) { return false }
  node = nodes[@ids[lane]]
  @letters[lane] == node.letter
    and @stamps[lane] == u8.wrap(node.label)
    and @child_letters[lane] == node.child_letters
    and @bucket_letters[lane] == node.bucket_letters
    and has_lane(@long, lane) == (node.label_size > 1)
}

// Whether every trail that goes on with this letter is still there afterward.
pub spec fn is_advance(
  before: Outlook,
  after: Outlook,
  window: Window,
  guide: Guide,
  letter: Letter,
  stamp: u32,
) -> Bool {
  opaque

  every trail: Trail, depth: Int {
    if before.has(trail, depth)
        and depth < min(head_size, trail.size())
        and guide.suits(trail, depth)
        and window.has_letters(trail.typed, depth)
        and letter == trail.key.letter(depth)
        and stamp == trail.key.stamp(depth) {
      after.has(trail, depth + 1)
    }
  }
}

spec fn are_wanted(outlook: Outlook, guide: Guide, counts: u32, stamps: u32) -> Bool {
  opaque

  every trail: Trail, depth: Int {
    if outlook.has(trail, depth) and depth < trail.size() and guide.suits(trail, depth) {
      is_wanted(trail, depth, counts, stamps)
    }
  }
}

spec fn has_wanted(letters: LetterSet, outlook: Outlook, window: Window, guide: Guide) -> Bool {
  every trail: Trail, depth: Int {
    if outlook.has(trail, depth)
        and depth < trail.size()
        and guide.suits(trail, depth)
        and window.has_letters(trail.typed, depth) {
      has_letter(letters, trail.key.letter(depth))
    }
  }
}

// Whether no trail's next letter was dropped from a set.
pub spec fn is_kept(
  before: LetterSet,
  after: LetterSet,
  outlook: Outlook,
  window: Window,
  guide: Guide,
) -> Bool {
  opaque

  every trail: Trail, depth: Int {
    if outlook.has(trail, depth)
        and depth < trail.size()
        and guide.suits(trail, depth)
        and window.has_letters(trail.typed, depth)
        and has_letter(before, trail.key.letter(depth)) {
      has_letter(after, trail.key.letter(depth))
    }
  }
}

pub spec fn Batch.keeps_wanted(
  self,
  earlier: Batch,
  window: Window,
  guide: Guide,
  lane: Int,
) -> Bool {
  0 <= lane < lane_count
    and is_kept(
      earlier.child_letters[lane],
      @child_letters[lane],
      earlier.outlook(lane),
      window,
      guide,
    )
    and is_kept(
      earlier.bucket_letters[lane],
      @bucket_letters[lane],
      earlier.outlook(lane),
      window,
      guide,
    )
}
