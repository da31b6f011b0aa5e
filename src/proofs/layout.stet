// How the list of nodes holds a Shape, and why moving nodes keeps that so.
part of nodes

// The room in the block for so many children.
spec fn room_for(count: u32) -> Int {
  opaque

  claim result >= count and (count != 0 or result == 0)

  if count == 0 { 0 } else { 1 << u32(count - 1).bit_width() }
}

proof fn room_for_one_more(count: u32) {
  require count < u32.max_value()
  claim if count == 0 or count.is_power_of_two() {
    room_for(count) == count and room_for(u32(count + 1)) == 1 << count.bit_width()
  } else {
    room_for(u32(count + 1)) == room_for(count)
  }

  claim if count.is_power_of_two() {
    count.bit_width() > 0 and count == 1 << (count.bit_width() - 1)
  }
}

spec data Block { start: Int, size: Int }

spec fn Node.block(self) -> Block { Block { start: @first_child, size: room_for(@child_count) } }

spec fn Block.is_apart_from(self, other: Block) -> Bool {
  @size == 0
    or other.size == 0
    or @start + @size <= other.start
    or other.start + other.size <= @start
}

spec fn class_size(class: Int) -> Int {
  opaque

  claim result > 0

  if class < 0 { 1 } else { 1 << class }
}

spec fn spare(start: Int, class: Int) -> Block { Block { start, size: class_size(class) } }

// Whether a block is in a list of `size` nodes, and none of it is free.
spec fn is_taken(free: [List<NodeId>], size: Int, block: Block) -> Bool {
  opaque

  claim if result { block.start + block.size <= size }
  claim if block.size == 0 and block.start <= size { result }

  block.start + block.size <= size and every class in 0..free.size {
    every at in 0..free[class].size { spare(free[class][at], class).is_apart_from(block) }
  }
}

// Whether the free blocks are in the list, and don't overlap.
spec fn is_tidy(free: [List<NodeId>], size: Int) -> Bool {
  opaque

  every class in 0..free.size {
    every at in 0..free[class].size {
      free[class][at] + class_size(class) <= size and every other in 0..free.size {
        every place in 0..free[other].size {
          (other == class and place == at)
            or spare(free[class][at], class).is_apart_from(spare(free[other][place], other))
        }
      }
    }
  }
}

spec fn node_at(all: [Node], ids: [Int], number: Int) -> Node {
  if 0 <= number < ids.size and 0 <= ids[number] < all.size { all[ids[number]] } else { Node {} }
}

// Whether the root, these blocks and the free ones are all apart.
spec fn are_apart(blocks: [Block], free: [List<NodeId>], size: Int) -> Bool {
  opaque

  is_tidy(free, size)
    and is_taken(free, size, Block { start: 0, size: 1 })
    and (every number in 0..blocks.size { is_taken(free, size, blocks[number]) })
    and dont_overlap(blocks, size)
}

spec fn dont_overlap(blocks: [Block], size: Int) -> Bool {
  (every number in 0..blocks.size {
    blocks[number].start + blocks[number].size <= size
      and (blocks[number].size == 0 or blocks[number].start > 0)
  })
    and every a in 0..blocks.size {
      every b in 0..blocks.size { a == b or blocks[a].is_apart_from(blocks[b]) }
    }
}

// Whether each number has a node, which is among its parent's children, and there are no others.
spec fn is_linked(all: [Node], ids: [Int], parents: [Int], blocks: [Block]) -> Bool {
  opaque

  ids.size == parents.size == blocks.size
    and ids.size > 0
    and ids[0] == 0
    and (every number in 0..ids.size {
      0 <= ids[number] < all.size and 0 <= parents[number] < ids.size
    })
    and (every number in 0..ids.size {
      node = all[ids[number]]
      node.number == number
        and node.block() == blocks[number]
        and node.firsts.size == node.child_count
        and node.first_child + node.child_count <= all.size
        and is_indexed(node.child_letters, node.firsts)
    })
    and (every number in 1..ids.size {
      parent = all[ids[parents[number]]]
      0 <= ids[number] - parent.first_child < parent.firsts.size
        and parent.firsts[ids[number] - parent.first_child] == all[ids[number]].letter
    })
    and every number in 0..ids.size {
      every id in 0..all.size {
        if all[ids[number]].has_child(id) {
          0 < all[id].number < ids.size
            and ids[all[id].number] == id
            and parents[all[id].number] == number
        }
      }
    }
}

// Whether a label has the end of a path, from `start` on.
spec fn is_label(label: u64, letter: Letter, size: Int, path: [Letter], start: Int) -> Bool {
  opaque

  claim if result {
    start >= 0
      and 0 < size <= max_label_size
      and path.size == start + size
      and path[start] == letter
  }

  start >= 0
    and is_well_formed(label, letter, size)
    and path.size == start + size
    and path[start] == letter
    and every at in 1..size { path[start + at] == byte_of(label, at) }
}

pub spec fn is_well_formed(label: u64, letter: Letter, size: Int) -> Bool {
  0 < size <= max_label_size
    and (size == 1 or letter != end_of_key)
    and byte_of(label, 0) == stamp_of(letter)
    and every at in 1..size { byte_of(label, at) < 0x80 }
}

spec fn is_labeled(all: [Node], ids: [Int], shape: Shape) -> Bool {
  opaque

  node_at(all, ids, 0).label_size == 0
    and node_at(all, ids, 0).letter == 0
    and every number in 1..shape.size() {
      node = node_at(all, ids, number)
      is_label(
        node.label,
        node.letter,
        node.label_size,
        shape.path(number),
        shape.depth(shape.parent(number)),
      )
    }
}

// Whether the block `got` was taken, and no other has become free but `given`.
spec fn is_traded(
  was_free: [List<NodeId>],
  old_size: Int,
  free: [List<NodeId>],
  size: Int,
  given: Block,
  got: Block,
) -> Bool {
  is_tidy(free, size) and is_taken(free, size, got) and every block: Block {
    if is_taken(was_free, old_size, block) {
      block.is_apart_from(got) and (is_taken(free, size, block) or not block.is_apart_from(given))
    }
  }
}

proof fn block_of(nodes: Nodes, id: NodeId) {
  require nodes.has(id)
  claim are_apart(nodes.blocks, nodes.free, nodes.all.size) and is_tidy(nodes.free, nodes.all.size)
  claim nodes.blocks.size == nodes.ids.size
    and nodes.blocks[nodes.number_of(id)] == nodes.all[id].block()
  claim is_taken(nodes.free, nodes.all.size, nodes.all[id].block())
}

proof fn moved_block_is_apart(
  blocks: [Block],
  was_free: [List<NodeId>],
  old_size: Int,
  free: [List<NodeId>],
  size: Int,
  number: Int,
  got: Block,
) {
  require are_apart(blocks, was_free, old_size),
    0 <= number < blocks.size,
    got.start >= 0,
    got.size > 0,
    is_traded(was_free, old_size, free, size, blocks[number], got)
  claim are_apart(blocks.with_item_at(number, got), free, size)
  claim got.is_apart_from(blocks[number])
}

spec fn is_copied(all: [Node], was: [Node], start: Int, to: Int, size: Int) -> Bool {
  0 <= start <= start + size <= was.size <= all.size and every id in 0..all.size {
    if to <= id < to + size {
      identical(all[id], was[id - to + start])
    } else {
      id >= was.size or identical(all[id], was[id])
    }
  }
}

// Whether a parent's children have been copied to `start`, in a block with room for one more.
spec fn is_roomy(
  all: [Node],
  blocks: [Block],
  free: [List<NodeId>],
  earlier: Nodes,
  parent: NodeId,
  start: Int,
) -> Bool {
  number = earlier.number_of(parent)
  node = earlier.node(number)
  0 <= number < earlier.blocks.size
    and node.child_count < u32.max_value()
    and blocks == earlier.blocks.with_item_at(number, Block {
      start,
      size: room_for(u32(node.child_count + 1)),
    })
    and are_apart(blocks, free, all.size)
    and is_copied(all, earlier.all, node.first_child, start, node.child_count)
}

spec fn is_inserted(
  all: [Node],
  was: [Node],
  parent: NodeId,
  start: NodeId,
  before: u32,
  child: Node,
) -> Bool {
  parent < all.size == was.size
    and before <= was[parent].child_count < u32.max_value()
    and start + before < all.size
    and identical(all[parent], was[parent].with_child(start, before, child.letter))
    and identical(all[start + before], child)
    and every id in 0..all.size {
      id == parent
        or id == start + before
        or identical(
          all[id],
          was[if start + before < id <= start + was[parent].child_count { id - 1 } else { id }],
        )
    }
}

// Where a node goes when its parent's children move to `start`, with a gap after the first few.
spec fn moved(id: Int, parent: Node, start: Int, before: Int) -> Int {
  if not parent.has_child(id) { return id }
  at = id - parent.first_child
  if at < before { start + at } else { start + at + 1 }
}

spec fn moved_ids(ids: [Int], parent: Node, start: Int, before: Int) -> [Int] {
  opaque

  claim result.size == ids.size + 1 and result[ids.size] == start + before
  claim every number in 0..ids.size { result[number] == moved(ids[number], parent, start, before) }

  ids.map(id => moved(id, parent, start, before)) + [start + before]
}

spec fn spelled(label: u64, letter: Letter, size: u8) -> [Letter] {
  opaque

  claim result.size == size and every at in 0..size {
    result[at] == if at == 0 { letter } else { u32(byte_of(label, at)) }
  }

  range_list(0, size).map(at => if at == 0 { letter } else { u32(byte_of(label, at)) })
}

// Whether each old node is where `moved` says, and only the parent has changed.
spec fn is_moved(
  nodes: Nodes,
  earlier: Nodes,
  parent: NodeId,
  start: NodeId,
  before: u32,
  child: Node,
) -> Bool {
  node = earlier.node(earlier.number_of(parent))
  identical(nodes.ids, moved_ids(earlier.ids, node, start, before))
    and before <= node.child_count < u32.max_value()
    and start + node.child_count < nodes.all.size
    and parent < earlier.all.size <= nodes.all.size
    and not node.has_child(parent)
    and not node.has_child(0)
    and identical(nodes.all[parent], node.with_child(start, before, child.letter))
    and identical(nodes.all[start + before], child)
    and every number in 0..earlier.ids.size {
      0 <= nodes.ids[number] < nodes.all.size
        and (number == earlier.number_of(parent)
          or identical(nodes.all[nodes.ids[number]], earlier.node(number)))
    }
}

// Each node but the root is in its parent's block.
proof fn in_parents_block(nodes: Nodes) {
  require nodes.is_valid()
  claim nodes.blocks.size == nodes.ids.size and every number in 1..nodes.ids.size {
    parent = nodes.shape.parents[number]
    0 <= parent < nodes.ids.size
      and parent != number
      and 0 <= nodes.ids[number] - nodes.blocks[parent].start < nodes.blocks[parent].size
  }
}

proof fn inserting_moves(
  nodes: Nodes,
  earlier: Nodes,
  roomy: [Node],
  parent: NodeId,
  start: NodeId,
  before: u32,
  child: Node,
) {
  require earlier.has(parent), is_roomy(roomy, nodes.blocks, nodes.free, earlier, parent, start)
  require start <= parent <= start + earlier.all[parent].child_count
    or is_inserted(nodes.all, roomy, parent, start, before, child)
  require identical(nodes.ids, moved_ids(earlier.ids, earlier.all[parent], start, before))
  claim is_moved(nodes, earlier, parent, start, before, child)

  room_is_empty(roomy, nodes.blocks, nodes.free, earlier, parent, start)
}

proof fn room_is_empty(
  roomy: [Node],
  blocks: [Block],
  free: [List<NodeId>],
  earlier: Nodes,
  parent: NodeId,
  start: NodeId,
) {
  require earlier.has(parent), is_roomy(roomy, blocks, free, earlier, parent, start)

  node = earlier.all[parent]
  claim start + node.child_count < roomy.size
    and not node.has_child(parent)
    and not node.has_child(0)
  claim every number in 0..earlier.ids.size {
    node.has_child(earlier.ids[number])
      or not start <= earlier.ids[number] <= start + node.child_count
  }

  in_parents_block(earlier)
}

proof fn moving_keeps_links(
  nodes: Nodes,
  earlier: Nodes,
  parent: NodeId,
  start: NodeId,
  before: u32,
  child: Node,
) {
  require earlier.has(parent), is_moved(nodes, earlier, parent, start, before, child)
  require child.number == earlier.ids.size,
    child.first_child == 0,
    child.child_count == 0,
    child.child_letters == 0,
    child.firsts.size == 0
  require is_indexed(nodes.all[parent].child_letters, nodes.all[parent].firsts),
    earlier.blocks.size == earlier.ids.size
  require nodes.blocks
    == earlier.blocks.with_item_at(earlier.number_of(parent), nodes.all[parent].block())
      + [child.block()]
  require nodes.shape.parents == earlier.shape.parents + [earlier.number_of(parent)]
  claim is_linked(nodes.all, nodes.ids, nodes.shape.parents, nodes.blocks)

  (all, ids, parents) = (nodes.all, nodes.ids, nodes.shape.parents)
  node = earlier.all[parent]
  unfold earlier.is_valid()
  unfold is_linked(earlier.all, earlier.ids, earlier.shape.parents, earlier.blocks)
  prove every number in 0..ids.size {
    0 <= ids[number] < all.size
      and 0 <= parents[number] < ids.size
      and all[ids[number]].number == number
  }

  prove node.firsts.size == node.child_count
  prove every number in 1..ids.size {
    above = all[ids[parents[number]]]
    0 <= ids[number] - above.first_child < above.firsts.size
      and above.firsts[ids[number] - above.first_child] == all[ids[number]].letter
  } by {
    cases number == earlier.ids.size, parents[number] == earlier.number_of(parent)
  }

  prove every id in 0..all.size {
    if all[parent].has_child(id) {
      0 < all[id].number < ids.size
        and ids[all[id].number] == id
        and parents[all[id].number] == earlier.number_of(parent)
    }
  } by {
    was = node.first_child + id - start - Int(id > start + before)
    prove id == start + before or (node.has_child(was) and ids[earlier.all[was].number] == id)
  }

  prove every number in 0..earlier.ids.size {
    every id in 0..all.size {
      if number != earlier.number_of(parent) and all[ids[number]].has_child(id) {
        id < earlier.all.size
          and 0 < earlier.all[id].number < earlier.ids.size
          and ids[earlier.all[id].number] == id
          and parents[earlier.all[id].number] == number
          and all[id].number == earlier.all[id].number
      }
    }
  }

  unfold is_linked(nodes.all, nodes.ids, nodes.shape.parents, nodes.blocks)
}

proof fn new_child_is_valid(
  nodes: Nodes,
  earlier: Nodes,
  parent: NodeId,
  start: NodeId,
  before: u32,
  child: Node,
) {
  number = earlier.number_of(parent)
  path = earlier.shape.path(number) + spelled(child.label, child.letter, child.label_size)

  require earlier.has(parent),
    is_moved(nodes, earlier, parent, start, before, child),
    start + before <= u32.max_value()
  require earlier.is_child_for(parent, child.letter, none),
    is_well_formed(child.label, child.letter, child.label_size)
  require is_linked(nodes.all, nodes.ids, nodes.shape.parents, nodes.blocks),
    are_apart(nodes.blocks, nodes.free, nodes.all.size)
  require identical(nodes.shape, earlier.shape.with_leaf(number, path))

  claim nodes.has_new_node(earlier, parent, u32(start + before), child)

  prove extends(path, earlier.shape.path(number))
  leaf_is_valid(earlier.shape, number, path)
  prove every other in 0..earlier.ids.size {
    nodes.node(other).has_text_of(earlier.node(other)) and nodes.load(other) == earlier.load(other)
  } by {
    unfold nodes.load(other)
    unfold earlier.load(other)
  }

  prove is_label(child.label, child.letter, child.label_size, path, earlier.shape.depth(number))
  prove every other in 1..earlier.ids.size {
    nodes.shape.depth(nodes.shape.parent(other)) == earlier.shape.depth(earlier.shape.parent(other))
  } by {
    in_parents_block(earlier)
  }

  prove is_labeled(nodes.all, nodes.ids, nodes.shape) by {
    unfold earlier.is_valid()
    unfold is_labeled(nodes.all, nodes.ids, nodes.shape)
    unfold is_labeled(earlier.all, earlier.ids, earlier.shape)
  }

  unfold nodes.is_valid()
}

proof fn new_child_is_indexed(
  nodes: Nodes,
  parent: NodeId,
  start: NodeId,
  before: u32,
  letter: Letter,
) {
  require nodes.has(parent), nodes.is_child_for(parent, letter, none)

  node = nodes.all[parent]

  require is_place(node.firsts, letter, before),
    node.child_count < u32.max_value(),
    node.first_child + before <= u32.max_value()

  claim is_indexed(
    node.with_child(start, before, letter).child_letters,
    node.with_child(start, before, letter).firsts,
  )

  children_of(nodes, parent)
  child_at_place(nodes, parent, letter, u32(node.first_child + before))
  stays_indexed(node.child_letters, node.firsts, letter, before)
}

// Whether a node has become two, and the others are as they were.
spec fn is_split(nodes: Nodes, earlier: Nodes, id: NodeId, kept: Int, below: NodeId) -> Bool {
  number = earlier.number_of(id)
  earlier.has(id)
    and number > 0
    and 0 < kept < earlier.all[id].label_size <= 8
    and earlier.ids.size <= Int.max_value()
    and earlier.all.size <= nodes.all.size
    and below < nodes.all.size
    and nodes.ids == earlier.ids.with_item_at(number, below) + [id]
    and nodes.blocks == earlier.blocks + [Block { start: below, size: 1 }]
    and nodes.shape.parents
      == earlier.shape.parents.with_item_at(number, earlier.ids.size)
        + [earlier.shape.parent(number)]
    and identical(
      nodes.all[id],
      earlier.all[id].upper_part(kept, below, proof_only(earlier.ids.size)),
    )
    and identical(nodes.all[below], earlier.all[id].lower_part(kept))
    and every other in 0..earlier.ids.size {
      other == number or identical(nodes.all[earlier.ids[other]], earlier.all[earlier.ids[other]])
    }
}

proof fn split_keeps_links(nodes: Nodes, earlier: Nodes, id: NodeId, kept: Int, below: NodeId) {
  require is_split(nodes, earlier, id, kept, below)
  claim is_linked(nodes.all, nodes.ids, nodes.shape.parents, nodes.blocks)

  (all, ids, parents) = (nodes.all, nodes.ids, nodes.shape.parents)
  prove is_indexed(all[id].child_letters, all[id].firsts) by {
    stays_indexed(0, [], all[below].letter, 0)
  }

  unfold earlier.is_valid()
  prove every number in 0..ids.size {
    0 <= ids[number] < all.size
      and 0 <= parents[number] < ids.size
      and all[ids[number]].number == number
  }

  prove every number in 0..earlier.ids.size {
    (node, was) = (all[ids[number]], earlier.all[earlier.ids[number]])
    node.first_child == was.first_child
      and node.child_count == was.child_count
      and node.child_letters == was.child_letters
      and identical(node.firsts, was.firsts)
  }

  prove every number in 1..ids.size {
    above = all[ids[parents[number]]]
    0 <= ids[number] - above.first_child < above.firsts.size
      and above.firsts[ids[number] - above.first_child] == all[ids[number]].letter
  }

  prove every number in 0..earlier.ids.size {
    every child in 0..all.size {
      if all[ids[number]].has_child(child) {
        child < earlier.all.size
          and (child == id or all[child].number == earlier.all[child].number)
          and 0 < all[child].number < ids.size
          and ids[all[child].number] == child
          and parents[all[child].number] == number
      }
    }
  }
}

proof fn label_splits(node: Node, kept: Int, path: [Letter], start: Int) {
  require is_label(node.label, node.letter, node.label_size, path, start),
    0 < kept < node.label_size

  lower = node.lower_part(kept)
  claim is_label(node.label, node.letter, kept, path[..start + kept], start)
  claim is_label(lower.label, lower.letter, lower.label_size, path, start + kept)
  claim lower.load() == node.load()
}

proof fn split_is_valid(nodes: Nodes, earlier: Nodes, id: NodeId, kept: Int, below: NodeId) {
  number = earlier.number_of(id)
  start = earlier.shape.depth(earlier.shape.parent(number))

  require is_split(nodes, earlier, id, kept, below),
    are_apart(nodes.blocks, nodes.free, nodes.all.size)
  require identical(nodes.shape, earlier.shape.with_fork(number, start + kept))

  claim nodes.is_valid() and nodes.shape.grew_from(earlier.shape, earlier.shape.parent(number))
  claim every other in 0..earlier.shape.size() { nodes.load(other) == earlier.load(other) } by {
    unfold nodes.load(other)
    unfold earlier.load(other)
  }

  split_keeps_links(nodes, earlier, id, kept, below)
  unfold earlier.is_valid()
  unfold is_labeled(earlier.all, earlier.ids, earlier.shape)
  label_splits(earlier.node(number), kept, earlier.shape.path(number), start)
  fork_is_valid(earlier.shape, number, start + kept)
  in_parents_block(earlier)

  prove is_labeled(nodes.all, nodes.ids, nodes.shape) by {
    unfold is_labeled(nodes.all, nodes.ids, nodes.shape)
  }
}

proof fn new_block_is_empty(nodes: Nodes, free: [List<NodeId>], size: Int, start: Int) {
  blocks = nodes.blocks + [Block { start, size: 1 }]

  require nodes.is_valid(), are_apart(blocks, free, size)

  claim every number in 0..nodes.ids.size { nodes.ids[number] != start }
}

spec fn Nodes.next_number(self) -> Int { min(@ids.size, Int.max_value()) }

proof fn numbers_fit(nodes: Nodes) {
  claim if nodes.is_valid() { nodes.ids.size <= nodes.all.size }

  if nodes.is_valid() { pigeonhole_in_range(nodes.ids, id => id, 0, nodes.all.size) }
}
