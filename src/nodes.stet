// The nodes of the prefix tree, which are all in one list. A node's children are side by side.
part proofs/children, proofs/layout

import ./buckets { BucketId, no_bucket }
import ./keys { Letter, PackedKey, byte_of, end_of_key, stamp_of }
import ./proofs/shape {
  Shape, extends, fork_is_valid, leaf_is_valid, parent_leads, parents_exist, starts, whole_way,
}
import ./ranking { Standing, no_standing }

pub type NodeId = u32
pub const root: NodeId = 0

// A set of letters. Each of the usual ASCII ones has a bit, and all others share `rare_letters`.
pub type LetterSet = u64
pub const rare_letters: LetterSet = 1 << 63

table bit_of(stamp: u8) -> Int {
  0x20..=0x3f => Int(stamp) - 0x20
  0x60..=0x7e => Int(stamp) - 0x40
  else        => 63
}

const letter_sets: List<LetterSet> = List.filled_by(256, stamp => u64(1) << bit_of(u8(stamp)))

// Returns the set with just the letter that has this stamp.
pub fn letter_set(stamp: u8) -> LetterSet {
  claim result == u64(1) << bit_of(stamp)

  letter_sets[stamp]
}

pub inline fn either(a: LetterSet, b: LetterSet) -> LetterSet {
  claim every letter: Letter {
    has_letter(result, letter) == (has_letter(a, letter) or has_letter(b, letter))
  }

  a | b
}

pub inline fn both(a: LetterSet, b: LetterSet) -> LetterSet {
  claim every letter: Letter {
    has_letter(result, letter) == (has_letter(a, letter) and has_letter(b, letter))
  }

  a & b
}

// Returns a set with the letter that has this stamp too.
pub inline fn with_stamp(letters: LetterSet, stamp: u8) -> LetterSet {
  claim every letter: Letter {
    if has_letter(letters, letter) or stamp_of(letter) == stamp { has_letter(result, letter) }
  }

  letters | letter_set(stamp)
}

// Returns a set with at least the letters whose stamps' low four bits are in a set of those.
pub inline fn letters_ending_in(endings: u64) -> LetterSet {
  twice = endings | (endings <<% 16)
  twice | (twice <<% 32) | if endings == 0 { 0 } else { rare_letters }
}

pub const max_label_size = 8

// - `best` is the best standing at or below the node.
// - `label` has the stamps of the `label_size` letters that lead here from the parent. The first of
//   those is `letter`, and the others are ASCII. A longer run takes several nodes.
// - `child_letters` and `bucket_letters` are the letters that come next, in the children's labels
//   and in the keys of the node's own entries.
// - The children are in the order of their bits in `child_letters`, and rare ones by their letters.
// - For proofs, `number` is its number in the Shape, and `firsts` has its children's first letters.
pub data Node {
  best: Standing = no_standing,
  child_letters: LetterSet = 0,
  bucket_letters: LetterSet = 0,
  label: u64 = 0,
  letter: Letter = 0,
  first_child: NodeId = 0,
  child_count: u32 = 0,
  bucket: BucketId = no_bucket,
  label_size: u8 = 0,
  number: ProofOnly<Int> = proof_only(0),
  firsts: ProofOnly<List<Letter>> = proof_only([]),
}

// Whether this node is for the keys that end at its parent. Its bucket is then a pile.
pub fn Node.is_pile(self) -> Bool { @letter == end_of_key }

// Whether these stamps start with those of the label.
pub inline fn Node.has_label(self, stamps: u64) -> Bool {
  0 < @label_size <= shared_stamps(stamps, @label)
}

pub fn Node.label_letter(self, at: Int) -> Letter {
  claim result == if at == 0 { @letter } else { byte_of(@label, at) }

  if at == 0 { @letter } else { u32(u8.wrap(@label >> (8 * at))) }
}

// Returns where the child is, or would be, for a set of one letter. Rare letters start there.
pub inline fn Node.child_place(self, letter: LetterSet) -> NodeId {
  claim every bit in 0..64 {
    letter != u64(1) << bit or result == @first_child + rank(@child_letters, bit)
  }

  @first_child + u32((@child_letters & (letter - 1)).count_ones())
}

pub fn Node.children_end(self) -> NodeId { @first_child + @child_count }

// Returns the children that start with these letters, all of which are in `child_letters`.
pub inline fn Node.children(self, letters: LetterSet) -> Children {
  claim every id: Int, letter: Letter {
    if has_letter(letters, letter) and @has_place(id, letter) { result.has(id) }
  }

  end = @children_end()
  rare = if letters & rare_letters == 0 { end } else { @child_place(rare_letters) }
  Children { first: @first_child, all: @child_letters, left: letters & ~rare_letters, rare, end }
}

// Some of a node's children: those with the letters in `left`, and then those from `rare` to `end`.
pub type Children { first: NodeId, all: LetterSet, left: LetterSet, rare: NodeId, end: NodeId }

pub inline fn Children.next(edit self) -> NodeId? {
  claim every id: Int {
    if (old self).has(id) { result is some(child) and (child == id or @has(id)) }
  }

  if @left != 0 {
    letter = take_lowest(edit @left)
    before = (@all & (letter - 1)).count_ones()
    return @first + u32(before)
  }

  if @rare >= @end { return none }
  @rare += 1
  @rare - 1
}

// Removes a set's first letter, and returns the set of just that.
inline fn take_lowest(edit letters: LetterSet) -> LetterSet {
  require letters != 0
  spec first = (old letters).trailing_zeros()

  claim first < 64 and result == u64(1) << first
  claim every bit in 0..64 {
    has_bit(letters, bit) == (has_bit(old letters, bit) and bit != first)
  }

  lowest = letters & (0 -% letters)
  letters &= letters - 1
  lowest
}

// Returns how many stamps two words start with in common.
pub inline fn shared_stamps(a: u64, b: u64) -> Int {
  claim 0 <= result <= 8 and (result == 8 or byte_of(a, result) != byte_of(b, result))
  claim every at in 0..8 { at >= result or byte_of(a, at) == byte_of(b, at) }

  (a ^ b).trailing_zeros() / 8
}

// Children are kept in blocks whose sizes are powers of two. `free[n]` has spare ones of size 2^n.
// For proofs, `ids` and `blocks` say where each numbered node and its children are.
pub type Nodes {
  pub readonly all: List<Node>,
  free: List<List<NodeId>> = [],
  pub readonly shape: ProofOnly<Shape> = proof_only(Shape { paths: [[]], parents: [0] }),
  pub readonly ids: ProofOnly<List<Int>> = proof_only([0]),
  blocks: ProofOnly<List<Block>> = proof_only([Block { start: 0, size: 0 }]),
}

pub fn Nodes.new() -> Nodes {
  claim result.is_valid()
    and result.is_heap()
    and result.shape.size() == 1
    and result.load(0) == Node {}.load()

  Nodes { all: [Node {}] }
}

// Returns the child that a key goes on to, if it has the whole of that child's label at `depth`.
pub inline fn Nodes.next(self, parent: NodeId, key: PackedKey, depth: Int) -> NodeId? {
  claim if result is some(id) { id < @all.size and @all[id].label_size > 0 }
  claim if @is_on_way(parent, key, depth) and result is none {
    @shape.is_home(@number_of(parent), key)
  }

  claim if @is_on_way(parent, key, depth) and result is some(id) {
    id < @all.size
      and @is_on_way(id, key, depth + @all[id].label_size)
      and @shape.is_child(@number_of(id), @number_of(parent))
  }

  stamps = key.stamps_at(depth)
  proof if @is_on_way(parent, key, depth) { children_that_lead(self, parent, key, stamps) }
  id = try @child_toward(parent, key, depth, stamps)
  if @all[id].has_label(stamps) { id } else { none }
}

// Returns the child whose label starts with a key's letter at `depth`, given its stamps from there.
pub inline fn Nodes.child_toward(
  self,
  parent: NodeId,
  key: PackedKey,
  depth: Int,
  stamps: u64,
) -> NodeId? {
  claim if @has(parent) and key.has_stamps(depth, stamps) {
    @is_child_for(parent, key.letter(depth), result)
  }

  letter = letter_set(u8.wrap(stamps))
  node = @all[parent]
  proof if @has(parent) and key.has_stamps(depth, stamps) {
    prove byte_of(stamps, 0) == u8.wrap(stamps)
    set_of_letter(key.letter(depth))
    child_by_bit(self, parent, key.letter(depth))
  }

  if node.child_letters & letter == 0 { return none }
  if letter == rare_letters { @child(parent, key.at(depth)) } else { node.child_place(letter) }
}

// Tells the nodes along a key that there's an entry with this standing at its home.
pub simd fn Nodes.raise_bests(edit self, key: PackedKey, standing: Standing) {
  spec is_sound = (old self).is_valid() and key.is_valid()

  claim if is_sound and (old self).is_heap() { @is_heap() } by {
    parents_exist(old @shape)
    prove every number in 1..@shape.size() {
      if @shape.leads_to(number, key) { @shape.leads_to(@shape.parent(number), key) }
    } by {
      parent_leads(@shape, number, key)
    }
  }

  claim if is_sound {
    @has_layout_of(old self) and every number in 0..@shape.size() {
      before = (old self).load(number)
      @load(number)
        == if @shape.leads_to(number, key) { before.raised_to(standing) } else { before }
    }
  }

  var id = root, depth = 0
  loop {
    invariant if is_sound { @has_layout_of(old self) and @is_on_way(id, key, depth) }
    invariant if is_sound {
      every number in 0..@shape.size() {
        before = (old self).load(number)
        @load(number)
          == if @shape.leads_to(number, key) and @shape.depth(number) < depth {
            before.raised_to(standing)
          } else {
            before
          }
      }
    }

    decreases Int.max_value() - depth

    spec here = @number_of(id)
    @set_best(id, @all[id].best.or_better(standing))
    prove if is_sound { @is_on_way(id, key, depth) and @number_of(id) == here }
    proof if is_sound { whole_way(@shape, here, key) }
    id = @next(id, key, depth) else return
    depth += @all[id].label_size
  }
}

pub inline fn Nodes.set_best(edit self, id: NodeId, best: Standing) {
  spec number = (old self).number_of(id)

  claim if (old self).has(id) {
    @has_new_load(old self, number, Load { ..(old self).load(number), best })
  }

  @all[id].best = best
}

pub inline fn Nodes.set_bucket(edit self, id: NodeId, bucket: BucketId, letters: LetterSet) {
  spec number = (old self).number_of(id)

  claim if (old self).has(id) {
    @has_new_load(old self, number, Load { ..(old self).load(number), bucket, letters })
  }

  edit node = @all[id]
  (node.bucket, node.bucket_letters) = (bucket, letters)
}

// Returns the child whose label starts with a letter.
pub fn Nodes.child(self, parent: NodeId, letter: Letter) -> NodeId? {
  claim if @has(parent) { @is_child_for(parent, letter, result) }

  id = @place_for(parent, letter)
  proof if @has(parent) { child_at_place(self, parent, letter, id) }
  if id < @all[parent].children_end() and @all[id].letter == letter { id } else { none }
}

// Adds a child, which moves the parent's other children.
pub fn Nodes.add_child(
  edit self,
  parent: NodeId,
  label: u64,
  letter: Letter,
  label_size: u8,
) -> NodeId {
  spec is_sound = (old self).has(parent)
    and (old self).is_child_for(parent, letter, none)
    and is_well_formed(label, letter, label_size)

  claim if is_sound and (old self).is_heap() { @is_heap() }

  claim if is_sound {
    @has_new_node(old self, parent, result, Node { label, letter, label_size })
  }

  proof numbers_fit(self)
  before = @place_for(parent, letter) - @all[parent].first_child
  start = @block_with_room(parent)
  id = start + before
  spec roomy = @all
  child = Node { label, letter, label_size, number: proof_only(@next_number()) }
  insert_child(edit @all, parent, start, before, child)
  @ids = proof_only(moved_ids(@ids, (old @all)[parent], start, before))
  @shape = proof_only(
    @shape.with_leaf(
      (old self).number_of(parent),
      @shape.path((old self).number_of(parent)) + spelled(label, letter, label_size),
    )
  )
  proof if is_sound {
    inserting_moves(self, old self, roomy, parent, start, before, child)
  }

  @blocks = proof_only(@blocks + [Block { start: 0, size: 0 }])
  proof if is_sound {
    new_child_is_indexed(old self, parent, start, before, letter)
    moving_keeps_links(self, old self, parent, start, before, child)
    new_child_is_valid(self, old self, parent, start, before, child)
  }

  id
}

// Puts a child after the first `before` of a parent's, which are now at `start`.
inline fn insert_child(
  edit all: List<Node>,
  parent: NodeId,
  start: NodeId,
  before: u32,
  child: Node,
) {
  claim parent < all.size == old all.size
  claim start <= parent <= start + (old all)[parent].child_count
    or is_inserted(all, old all, parent, start, before, child)

  id = start + before
  all.copy_items(id, id + 1, all[parent].child_count - before)
  all[id] = child
  all[parent] = all[parent].with_child(start, before, child.letter)
}

inline fn Node.with_child(self, start: NodeId, before: u32, letter: Letter) -> Node {
  Node {
    ..self,
    first_child: start,
    child_count: @child_count + 1,
    child_letters: @child_letters | letter_set(stamp_of(letter)),
    firsts: proof_only(
      if before <= @firsts.size {
        @firsts[..before] + [letter] + @firsts[before..]
      } else {
        @firsts
      }
    ),
  }
}

// Returns where a parent's children start, once they've been copied to a block with room for more.
inline fn Nodes.block_with_room(edit self, parent: NodeId) -> NodeId {
  require @all[parent].child_count < u32.max_value()
  claim identical(@shape, old @shape) and @ids == old @ids
  claim if (old self).has(parent) { is_roomy(@all, @blocks, @free, old self, parent, result) }

  Node { first_child, child_count, .. } = @all[parent]
  spec number = @number_of(parent)
  spec is_sound = @has(parent)
  proof if is_sound {
    room_for_one_more(child_count)
    block_of(self, parent)
  }

  if child_count != 0 and not child_count.is_power_of_two() { return first_child }

  start = larger_block(edit @all, edit @free, first_child, child_count)
  spec block = spare(start, child_count.bit_width())
  proof if is_sound {
    moved_block_is_apart(@blocks, old @free, old @all.size, @free, @all.size, number, block)
  }

  @blocks = proof_only(
    if 0 <= number < @blocks.size { @blocks.with_item_at(number, block) } else { @blocks }
  )
  start
}

// Cuts a node's label after `kept` letters. A new child takes the rest, and all that the node held.
pub fn Nodes.split(edit self, id: NodeId, kept: Int) {
  spec number = (old self).number_of(id)
  spec was = (old self).node(number)

  claim if (old self).has(id)
      and number > 0
      and 0 < kept < was.label_size
      and (old self).is_heap() {
    @is_heap()
  } by {
    unfold (old self).is_heap()
    parents_exist(old @shape)
    prove @has(id)
  }

  claim every parent: NodeId {
    if (old self).has(id)
        and (old self).has(parent)
        and (old @shape).is_child(number, (old self).number_of(parent))
        and 0 < kept < was.label_size {
      @has_new_node(old self, parent, id, Node {
        best: was.best,
        label: was.label,
        letter: was.letter,
        label_size: u8(kept),
      })
    }
  }

  proof numbers_fit(self)
  whole = @all[id]
  below = larger_block(edit @all, edit @free, 0, 0)
  @all[below] = whole.lower_part(kept)
  @all[id] = whole.upper_part(kept, below, proof_only(@next_number()))
  @ids =
    proof_only(if 0 <= number < @ids.size { @ids.with_item_at(number, below) + [id] } else { @ids })
  @blocks = proof_only(@blocks + [Block { start: below, size: 1 }])
  @shape = proof_only(@shape.with_fork(number, @shape.depth(@shape.parent(number)) + kept))
  proof if (old self).has(id) and number > 0 and 0 < kept < was.label_size {
    new_block_is_empty(old self, @free, @all.size, below)
    label_of(old self, number)
    split_is_valid(self, old self, id, kept, below)
  }
}

inline fn Node.upper_part(self, kept: Int, below: NodeId, number: ProofOnly<Int>) -> Node {
  upper = Node { best: @best, label: @label, letter: @letter, label_size: u8(kept), number }
  upper.with_child(below, 0, @label_letter(kept))
}

inline fn Node.lower_part(self, kept: Int) -> Node {
  Node {
    ..self,
    label: @label >> (8 * kept),
    letter: @label_letter(kept),
    label_size: @label_size - u8(kept),
  }
}

fn Nodes.place_for(self, parent: NodeId, letter: Letter) -> NodeId {
  claim if @has(parent) {
    is_place(@all[parent].firsts, letter, result - @all[parent].first_child)
  }

  node = @all[parent]
  set = letter_set(stamp_of(letter))
  start = node.child_place(set)
  proof set_of_letter(letter)
  proof if @has(parent) { children_of(self, parent) }
  if set != rare_letters {
    proof if @has(parent) { usual_place(node.child_letters, node.firsts, letter) }
    return start
  }

  id = start + u32(@all[start..node.children_end()].partition_point(child => child.letter < letter))
  proof if @has(parent) {
    rare_place(node.child_letters, node.firsts, letter, id - node.first_child)
  }

  id
}

// Moves a full block, or none at all, to one of the next size.
fn larger_block(
  edit all: List<Node>,
  edit free: List<List<NodeId>>,
  start: NodeId,
  size: u32,
) -> NodeId {
  claim all.size >= old all.size and result + class_size(size.bit_width()) <= all.size
    or not is_tidy(old free, old all.size)
  claim if is_tidy(old free, old all.size)
      and is_taken(old free, old all.size, Block { start, size })
      and (size == 0 or size.is_power_of_two()) {
    is_traded(
      old free,
      old all.size,
      free,
      all.size,
      Block { start, size },
      spare(result, size.bit_width()),
    )
  }

  claim start + size > old all.size or is_copied(all, old all, start, result, size)

  class = size.bit_width()
  larger = take_block(edit all, edit free, class)
  all.copy_items(start, larger, size)

  if size > 0 {
    give_block(edit free, proof_only(all.size), start, class - 1)
  }

  larger
}

inline fn take_block(edit all: List<Node>, edit free: List<List<NodeId>>, class: Int) -> NodeId {
  claim (old all).is_prefix_of(all)
  claim if is_tidy(old free, old all.size) {
    is_traded(
      old free,
      old all.size,
      free,
      all.size,
      Block { start: 0, size: 0 },
      spare(result, class),
    )
  }

  free.grow_to(class + 1, [])
  start = free[class].pop() else {
    all.grow_by(1 << class, Node {})
    u32(all.size - (1 << class))
  }

  start
}

inline fn give_block(
  edit free: List<List<NodeId>>,
  size: ProofOnly<Int>,
  start: NodeId,
  class: Int,
) {
  claim if is_tidy(old free, size) and is_taken(old free, size, spare(start, class)) {
    is_tidy(free, size)
  }

  claim every block: Block {
    if is_taken(old free, size, block) and block.is_apart_from(spare(start, class)) {
      is_taken(free, size, block)
    }
  }

  free[class].push(start)
}

// Whether the root, the blocks of these nodes' children and the free blocks fill the list exactly.
pub fn Nodes.has_blocks_for(self, used: Set<NodeId>) -> Bool {
  var blocks: List<(Int, Int)> = [(root, 1)], end = 0
  for id in used {
    Node { first_child, child_count, .. } = @all[id]
    if child_count > 0 {
      blocks.push((first_child, 1 << (child_count - 1).bit_width()))
    }
  }

  for class, starts in @free {
    for start in starts { blocks.push((start, 1 << class)) }
  }

  for (start, size) in blocks.sorted() {
    if start != end { return false }
    end += size
  }

  end == @all.size
}

pub spec fn Node.has_child(self, id: Int) -> Bool {
  @first_child <= id < @first_child + @child_count
}

// The rest is only for claims.

// What the tree keeps in a node, as opposed to how it's linked to the others.
pub spec data Load { best: Standing, bucket: BucketId, letters: LetterSet, is_pile: Bool }

pub spec fn Load.raised_to(self, standing: Standing) -> Load {
  Load { ..self, best: @best.or_better(standing) }
}

pub spec fn Node.load(self) -> Load {
  Load { best: @best, bucket: @bucket, letters: @bucket_letters, is_pile: @is_pile() }
}

pub spec fn Nodes.node(self, number: Int) -> Node { node_at(@all, @ids, number) }

pub spec fn Nodes.load(self, number: Int) -> Load {
  opaque

  @node(number).load()
}

pub spec fn Nodes.number_of(self, id: Int) -> Int {
  if 0 <= id < @all.size { @all[id].number } else { -1 }
}

pub spec fn Nodes.is_valid(self) -> Bool {
  opaque

  claim if result {
    @shape.is_valid()
      and @ids.size == @shape.size()
      and @ids[0] == 0
      and every number in 0..@ids.size {
        0 <= @ids[number] < @all.size and @all[@ids[number]].number == number
      }
  }

  @shape.is_valid()
    and is_linked(@all, @ids, @shape.parents, @blocks)
    and is_labeled(@all, @ids, @shape)
    and are_apart(@blocks, @free, @all.size)
}

// Whether the nodes are valid, and this id is of one that's in the tree.
pub spec fn Nodes.has(self, id: Int) -> Bool {
  claim if result {
    0 <= id < @all.size and @load(@number_of(id)) == @all[id].load()
  }

  @is_valid() and 0 <= @number_of(id) < @ids.size and @ids[@number_of(id)] == id
}

// Whether a node's path is the first `depth` letters of a key.
pub spec fn Nodes.is_on_way(self, id: Int, key: PackedKey, depth: Int) -> Bool {
  @has(id)
    and key.is_valid()
    and @shape.leads_to(@number_of(id), key)
    and @shape.depth(@number_of(id)) == depth
}

// Whether this is the answer to which child starts with a letter.
pub spec fn Nodes.is_child_for(self, parent: NodeId, letter: Letter, child: NodeId?) -> Bool {
  id = child else return every number in 1..@shape.size() {
    @shape.parent(number) != @number_of(parent) or @shape.first_letter(number) != letter
  }

  @has(id)
    and @shape.is_child(@number_of(id), @number_of(parent))
    and @shape.first_letter(@number_of(id)) == letter
}

pub spec fn Nodes.has_layout_of(self, earlier: Nodes) -> Bool {
  @is_valid() and identical(@shape, earlier.shape) and identical(@ids, earlier.ids)
}

pub spec fn Nodes.has_new_load(self, earlier: Nodes, changed: Int, load: Load) -> Bool {
  @has_layout_of(earlier) and @load(changed) == load and every number in 0..@shape.size() {
    number == changed or @load(number) == earlier.load(number)
  }
}

// Whether the only change to the tree is a new child of `parent`, with the label and load of
// `like`.
pub spec fn Nodes.has_new_node(
  self,
  earlier: Nodes,
  parent: NodeId,
  id: NodeId,
  like: Node,
) -> Bool {
  @has(id)
    and @number_of(id) == earlier.shape.size()
    and @has(parent)
    and @number_of(parent) == earlier.number_of(parent)
    and @shape.grew_from(earlier.shape, earlier.number_of(parent))
    and @all[id].has_text_of(like)
    and @all[id].load() == like.load()
    and every number in 0..earlier.shape.size() { @load(number) == earlier.load(number) }
}

pub spec fn Node.has_text_of(self, other: Node) -> Bool {
  @label == other.label and @letter == other.letter and @label_size == other.label_size
}

// Whether no node's best is better than its parent's.
pub spec fn Nodes.is_heap(self) -> Bool {
  opaque

  every number in 1..@shape.size() {
    not @load(number).best.beats(@load(@shape.parent(number)).best)
  }
}
