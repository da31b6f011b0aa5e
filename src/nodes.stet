// The nodes of the prefix tree, which are all in one list. A node's children are side by side.
import ./buckets { BucketId, no_bucket }
import ./keys { Letter, PackedKey, end_of_key, mark_of }
import ./ranking { Standing, no_standing }

pub type NodeId = u32
pub const root: NodeId = 0

// A set of letters. Each of the usual ASCII ones has a bit, and all others share `rare_letters`.
pub type LetterSet = u64
pub const rare_letters: LetterSet = 1 << 63

table bit_of(mark: u8) -> Int {
  0x20..=0x3f => Int(mark) - 0x20
  0x60..=0x7e => Int(mark) - 0x40
  else        => 63
}

const letter_sets: List<LetterSet> = List.filled_by(256, mark => u64(1) << bit_of(u8(mark)))

// Returns the set with just the letter that has this mark.
pub fn letter_set(mark: u8) -> LetterSet { letter_sets[mark] }

// Returns a set with at least the letters whose marks' low four bits are in a set of those.
pub inline fn letters_ending_in(endings: u64) -> LetterSet {
  twice = endings | (endings <<% 16)
  twice | (twice <<% 32) | if endings == 0 { 0 } else { rare_letters }
}

pub const max_label_size = 8

// - `best` is the best standing at or below the node.
// - `label` has the marks of the `label_size` letters that lead here from the parent. The first of
//   those is `letter`, and the others are ASCII. A longer run takes several nodes.
// - `child_letters` and `bucket_letters` are the letters that come next, in the children's labels
//   and in the keys of the node's own entries.
// - The children are in the order of their bits in `child_letters`, and rare ones by their letters.
pub data Node {
  best: Standing = no_standing,
  child_letters: LetterSet = 0,
  bucket_letters: LetterSet = 0,
  label: u64 = 0,
  letter: Letter = 0,
  first_child: NodeId = 0,
  child_count: u32 = 0,
  bucket: BucketId = no_bucket,
  label_size: u8 = 0,
}

// Whether this node is for the keys that end at its parent. Its bucket is then a pile.
pub fn Node.is_pile(self) -> Bool { @letter == end_of_key }

// Whether these marks start with those of the label.
pub inline fn Node.has_label(self, marks: u64) -> Bool {
  shared_marks(marks, @label) >= @label_size
}

pub fn Node.label_letter(self, at: Int) -> Letter {
  if at == 0 { @letter } else { u32(u8.wrap(@label >> (8 * at))) }
}

// Returns where the child is, or would be, for a set of one letter. Rare letters start there.
pub inline fn Node.child_place(self, letter: LetterSet) -> NodeId {
  @first_child + u32((@child_letters & (letter - 1)).count_ones())
}

pub fn Node.children_end(self) -> NodeId { @first_child + @child_count }

// Visits the children that start with these letters, all of which are in `child_letters`.
pub inline fn Node.each_child(self, letters: LetterSet, visit: fn(NodeId)) {
  var left = letters & ~rare_letters
  while left != 0 {
    visit(@child_place(left & (0 -% left)))
    left &= left - 1
  }

  if letters & rare_letters == 0 { return }
  for id in @child_place(rare_letters)..@children_end() { visit(id) }
}

// Returns how many marks two words start with in common.
pub inline fn shared_marks(a: u64, b: u64) -> Int { (a ^ b).trailing_zeros() / 8 }

// Children are kept in blocks whose sizes are powers of two. `free[n]` has spare ones of size 2^n.
pub type Nodes { pub all: List<Node>, free: List<List<NodeId>> = [] }

pub fn Nodes.new() -> Nodes { Nodes { all: [Node {}] } }

// Returns the child that a key goes on to, if it has the whole of that child's label at `depth`.
pub inline fn Nodes.next(self, parent: NodeId, key: PackedKey, depth: Int) -> NodeId? {
  marks = key.marks_at(depth)
  id = try @child_toward(parent, key, depth, marks)
  if @all[id].has_label(marks) { id } else { none }
}

// Returns the child whose label starts with a key's letter at `depth`, given its marks from there.
pub inline fn Nodes.child_toward(
  self,
  parent: NodeId,
  key: PackedKey,
  depth: Int,
  marks: u64,
) -> NodeId? {
  letter = letter_set(u8.wrap(marks))
  node = @all[parent]
  if node.child_letters & letter == 0 { return none }
  if letter == rare_letters { @child(parent, key.at(depth)) } else { node.child_place(letter) }
}

// Tells the nodes along a key that there's an entry with this standing at its home.
pub simd fn Nodes.raise_bests(edit self, key: PackedKey, standing: Standing) {
  var id = root, depth = 0
  loop {
    edit node = @all[id]
    node.best = node.best.or_better(standing)
    depth += node.label_size
    id = @next(id, key, depth) else return
  }
}

// Returns the child whose label starts with a letter.
pub fn Nodes.child(self, parent: NodeId, letter: Letter) -> NodeId? {
  id = @place_for(parent, letter)
  if id < @all[parent].children_end() and @all[id].letter == letter { id } else { none }
}

// Adds a child, which moves the parent's other children.
pub fn Nodes.add_child(edit self, parent: NodeId, child: Node) -> NodeId {
  Node { first_child, child_count, .. } = @all[parent]
  before = @place_for(parent, child.letter) - first_child
  start = if child_count == 0 or child_count.is_power_of_two() {
    @larger_block(first_child, child_count)
  } else {
    first_child
  }

  id = start + before
  @all.copy_items(id, id + 1, child_count - before)
  @all[id] = child

  edit node = @all[parent]
  node.first_child = start
  node.child_count += 1
  node.child_letters |= letter_set(mark_of(child.letter))
  id
}

// Cuts a node's label after `kept` letters. A new child takes the rest, and all that the node held.
pub fn Nodes.split(edit self, id: NodeId, kept: Int) {
  whole = @all[id]
  @all[id] = Node {
    best: whole.best,
    label: whole.label,
    letter: whole.letter,
    label_size: u8(kept),
  }

  _ = @add_child(id, Node {
    ..whole,
    label: whole.label >> (8 * kept),
    letter: whole.label_letter(kept),
    label_size: whole.label_size - u8(kept),
  })
}

fn Nodes.place_for(self, parent: NodeId, letter: Letter) -> NodeId {
  node = @all[parent]
  set = letter_set(mark_of(letter))
  start = node.child_place(set)
  if set != rare_letters { return start }
  start + u32(@all[start..node.children_end()].partition_point(child => child.letter < letter))
}

// Moves a full block, or none at all, to one of the next size.
fn Nodes.larger_block(edit self, start: NodeId, size: u32) -> NodeId {
  class = size.bit_width()
  @free.grow_to(class + 1, [])
  larger = @free[class].pop() else {
    @all.grow_by(1 << class, Node {})
    u32(@all.size - (1 << class))
  }

  @all.copy_items(start, larger, size)
  if size > 0 { @free[class - 1].push(start) }
  larger
}

// Whether the root, the blocks of these nodes' children and the free blocks fill the list exactly.
pub fn Nodes.has_blocks_for(self, used: Set<NodeId>) -> Bool {
  var blocks: List<(Int, Int)> = [(root, 1)], end = 0
  for id in used {
    Node { first_child, child_count, .. } = @all[id]
    if child_count > 0 {
      blocks.push((first_child, 1 << (child_count - 1).bit_width()))
    }
  }

  for class, starts in @free {
    for start in starts { blocks.push((start, 1 << class)) }
  }

  for (start, size) in blocks.sorted() {
    if start != end { return false }
    end += size
  }

  end == @all.size
}
