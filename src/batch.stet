// Nodes of one depth that a sweep visits together, with one in each lane of a vector.
import ./band { Band }
import ./guide { Guide }
import ./lanes { Lanes, lane_count }
import ./nodes { LetterSet, Node, NodeId, letters_ending_in }
import ./pattern { Window }

type Row = [u32; lane_count]

// `long` has the lanes whose labels have more than one letter.
pub type Batch {
  pub readonly ids: Row = [0; lane_count],
  reach: Row = [0; lane_count],
  swaps: Row = [0; lane_count],
  pub readonly hopes: Row = [0; lane_count],
  letters: Row = [0; lane_count],
  marks: Row = [0; lane_count],
  pub readonly child_letters: [LetterSet; lane_count] = [0; lane_count],
  pub readonly bucket_letters: [LetterSet; lane_count] = [0; lane_count],
  pub readonly long: Lanes = 0,
}

pub inline fn Batch.new() -> Batch { Batch {} }

// Puts a node in a lane, with its parent's band and hopes.
pub inline fn Batch.set(edit self, lane: Int, id: NodeId, band: Band, hopes: u32) {
  @ids[lane] = id
  (@reach[lane], @swaps[lane], @hopes[lane]) = (band.reach, band.swaps, hopes)
}

pub inline fn Batch.band(self, lane: Int) -> Band {
  Band { reach: @reach[lane], swaps: @swaps[lane] }
}

// Reads the nodes of the first `size` lanes. What's worked out for the others means nothing.
pub inline fn Batch.load(edit self, nodes: [Node], size: Size) {
  require size <= lane_count

  @long = 0
  for lane in 0..size {
    node = nodes[@ids[lane]]
    (@letters[lane], @marks[lane]) = (node.letter, u8.wrap(node.label))
    (@child_letters[lane], @bucket_letters[lane]) = (node.child_letters, node.bucket_letters)
    @long |= u32(node.label_size > 1) << lane
  }
}

// Moves each band past its node's first letter.
pub inline fn Batch.advance(edit self, window: Window, guide: Guide) {
  for lane in 0..lane_count {
    var same: u32 = 0
    for j in 0..5 {
      same |= if window.letters[j] == @letters[lane] { u32(1) << j } else { 0 }
    }

    hopes = guide.hopes_after(@hopes[lane], @marks[lane])
    band = guide.narrowed(@band(lane).after(same), hopes)
    (@reach[lane], @swaps[lane], @hopes[lane]) = (band.reach, band.swaps, hopes | guide.let_off)
  }
}

// Drops most of the next letters that wouldn't keep a band alive.
pub inline fn Batch.keep_wanted_letters(edit self, window: Window, guide: Guide) {
  var counts: Row = [0; lane_count], endings: Row = [0; lane_count], typed: [LetterSet; 5] = [0; 5]
  for j in 0..5 { typed[j] = window.letters_after(u32(1) << j) }
  for lane in 0..lane_count {
    counts[lane] = guide.next_counts(@band(lane), @hopes[lane])
    endings[lane] = guide.worth_a_typo(@band(lane), @hopes[lane])
  }

  for lane in 0..lane_count {
    var wanted = letters_ending_in(endings[lane])
    for j in 0..5 {
      wanted |= if u64(counts[lane]) & (u64(1) << j) != 0 { typed[j] } else { 0 }
    }

    @child_letters[lane] &= wanted
    @bucket_letters[lane] &= wanted
  }
}
