// Why counting the bits of `child_letters` finds a child.
part of nodes

pub spec fn letter_bit(letter: Letter) -> Int {
  opaque

  claim 0 <= result < 64

  bit_of(stamp_of(letter))
}

pub spec fn has_letter(letters: LetterSet, letter: Letter) -> Bool {
  claim if result { letters != 0 }

  has_bit(letters, letter_bit(letter))
}

pub proof fn set_of_letter(letter: Letter) {
  claim letter_set(stamp_of(letter)) == u64(1) << letter_bit(letter)
  claim (letter_set(stamp_of(letter)) == rare_letters) == (letter_bit(letter) == 63)
  claim every letters: LetterSet {
    (letters & letter_set(stamp_of(letter)) != 0) == has_letter(letters, letter)
  }
}

// How many of a set's bits are below this one.
spec fn rank(letters: LetterSet, bit: Int) -> Int {
  opaque

  claim result >= 0
  claim if letters == 0 { result == 0 }

  if 0 <= bit < 64 { (letters & u64((1 << bit) - 1)).count_ones() } else { 0 }
}

proof fn next_rank(letters: LetterSet, bit: Int) {
  require 0 <= bit < 63
  claim rank(letters, bit + 1) == rank(letters, bit) + Int(has_bit(letters, bit))
}

proof fn rank_rises(letters: LetterSet, low: Int, high: Int) {
  require 0 <= low <= high < 64
  decreases high
  claim rank(letters, low) <= rank(letters, high)

  if low < high {
    rank_rises(letters, low, high - 1)
    next_rank(letters, high - 1)
  }
}

proof fn rank_with(letters: LetterSet, more: LetterSet, added: Int, bit: Int) {
  require 0 <= bit < 64, 0 <= added < 64
  require every other in 0..64 {
    has_bit(more, other) == (has_bit(letters, other) or other == added)
  }

  decreases bit
  claim rank(more, bit) == rank(letters, bit) + Int(added < bit and not has_bit(letters, added))

  if bit > 0 {
    rank_with(letters, more, added, bit - 1)
    next_rank(letters, bit - 1)
    next_rank(more, bit - 1)
  }
}

spec fn comes_before(a: Letter, b: Letter) -> Bool {
  letter_bit(a) < letter_bit(b) or (letter_bit(a) == 63 and letter_bit(b) == 63 and a < b)
}

// Whether children with these first letters are in order, and where `letters` says.
spec fn is_indexed(letters: LetterSet, firsts: [Letter]) -> Bool {
  opaque

  claim if letters == 0 and firsts.size == 0 { result }

  rank(letters, 63) <= firsts.size
    and (every at in 0..firsts.size { has_letter(letters, firsts[at]) })
    and (every at in 0..firsts.size {
      every bit in 0..64 { (at < rank(letters, bit)) == (letter_bit(firsts[at]) < bit) }
    })
    and every later in 0..firsts.size {
      every at in 0..later { comes_before(firsts[at], firsts[later]) }
    }
}

// Whether a letter is at this place, or belongs there.
spec fn is_place(firsts: [Letter], letter: Letter, place: Int) -> Bool {
  0 <= place <= firsts.size
    and (every at in 0..place { comes_before(firsts[at], letter) })
    and every at in place..firsts.size {
      comes_before(letter, firsts[at]) or (at == place and firsts[at] == letter)
    }
}

proof fn usual_place(letters: LetterSet, firsts: [Letter], letter: Letter) {
  require is_indexed(letters, firsts), letter_bit(letter) < 63
  claim is_place(firsts, letter, rank(letters, letter_bit(letter)))
  claim if has_letter(letters, letter) {
    rank(letters, letter_bit(letter)) < firsts.size
      and firsts[rank(letters, letter_bit(letter))] == letter
  }

  bit = letter_bit(letter)
  next_rank(letters, bit)
  rank_rises(letters, bit + 1, 63)
}

proof fn stays_indexed(letters: LetterSet, firsts: [Letter], letter: Letter, place: Int) {
  require is_indexed(letters, firsts),
    is_place(firsts, letter, place),
    place == firsts.size or firsts[place] != letter
  claim is_indexed(
    letters | letter_set(stamp_of(letter)),
    firsts[..place] + [letter] + firsts[place..],
  )

  more = letters | letter_set(stamp_of(letter))
  added = letter_bit(letter)
  prove every bit in 0..64 {
    has_bit(more, bit) == (has_bit(letters, bit) or bit == added)
  } by {
    set_of_letter(letter)
  }

  prove if added < 63 { not has_bit(letters, added) } by { usual_place(letters, firsts, letter) }
  prove every bit in 0..64 { rank(more, bit) == rank(letters, bit) + Int(added < bit) } by {
    rank_with(letters, more, added, bit)
  }

  unfold is_indexed(letters, firsts)
  prove every bit in 0..64 {
    if added < bit { place <= rank(letters, bit) } else { rank(letters, bit) <= place }
  } by {
    rank_rises(letters, bit, 63)
    prove place == 0 or comes_before(firsts[place - 1], letter)
  }
}

proof fn rare_place(letters: LetterSet, firsts: [Letter], letter: Letter, place: Int) {
  require is_indexed(letters, firsts),
    letter_bit(letter) == 63,
    rank(letters, 63) <= place <= firsts.size
  require place == rank(letters, 63) or firsts[place - 1] < letter,
    place == firsts.size or firsts[place] >= letter
  claim is_place(firsts, letter, place)
}

proof fn children_of(nodes: Nodes, parent: NodeId) {
  require nodes.has(parent)

  node = nodes.all[parent]
  claim is_indexed(node.child_letters, node.firsts) and node.firsts.size == node.child_count
  claim node.first_child + node.child_count <= nodes.all.size
  claim every id in 0..nodes.all.size {
    if node.has_child(id) { nodes.all[id].letter == node.firsts[id - node.first_child] }
  }
}

// A node's children in the list are its children in the shape.
pub proof fn same_children(nodes: Nodes, parent: NodeId) {
  require nodes.has(parent)
  claim every id: NodeId {
    if nodes.all[parent].has_child(id) {
      nodes.has(id) and nodes.shape.is_child(nodes.number_of(id), nodes.number_of(parent))
    }
  }

  claim every number in 1..nodes.shape.size() {
    if nodes.shape.parent(number) == nodes.number_of(parent) {
      nodes.all[parent].has_child(nodes.ids[number])
    }
  }
}

pub proof fn label_of(nodes: Nodes, number: Int) {
  require nodes.is_valid(), 0 < number < nodes.shape.size()

  node = nodes.node(number)
  start = nodes.shape.depth(nodes.shape.parent(number))
  claim is_well_formed(node.label, node.letter, node.label_size)
  claim nodes.shape.depth(number) == start + node.label_size
    and nodes.shape.first_letter(number) == node.letter
  claim every at in 1..node.label_size {
    nodes.shape.letter(number, start + at) == byte_of(node.label, at)
  }
}

pub proof fn label_fits(nodes: Nodes, number: Int, key: PackedKey) {
  parent = nodes.shape.parent(number)
  depth = nodes.shape.depth(parent)
  node = nodes.node(number)

  require nodes.is_valid(), 0 < number < nodes.shape.size(), nodes.shape.leads_to(parent, key)

  claim nodes.shape.leads_to(number, key)
    == (node.letter == key.letter(depth)
      and every at in 0..node.label_size { byte_of(node.label, at) == key.stamp(depth + at) })

  label_of(nodes, number)
}

pub proof fn label_leads(nodes: Nodes, number: Int, key: PackedKey, stamps: u64) {
  parent = nodes.shape.parent(number)
  depth = nodes.shape.depth(parent)

  require nodes.is_valid(),
    0 < number < nodes.shape.size(),
    nodes.shape.leads_to(parent, key),
    key.has_stamps(depth, stamps)

  claim nodes.shape.leads_to(number, key)
    == (nodes.shape.first_letter(number) == key.letter(depth)
      and nodes.node(number).has_label(stamps))
  claim nodes.shape.depth(number) == depth + nodes.node(number).label_size

  label_fits(nodes, number, key)
}

proof fn child_at_place(nodes: Nodes, parent: NodeId, letter: Letter, id: NodeId) {
  require nodes.has(parent),
    is_place(nodes.all[parent].firsts, letter, id - nodes.all[parent].first_child)
  claim nodes.is_child_for(
    parent,
    letter,
    if nodes.all[parent].has_child(id) and id < nodes.all.size and nodes.all[id].letter == letter {
      id
    } else {
      none
    },
  )

  children_of(nodes, parent)
  same_children(nodes, parent)
  prove every number in 1..nodes.shape.size() {
    nodes.shape.first_letter(number) == nodes.node(number).letter
  }
}

// A child's first letter is in its parent's set.
pub proof fn child_is_listed(nodes: Nodes, parent: NodeId, number: Int) {
  require nodes.has(parent), nodes.shape.is_child(number, nodes.number_of(parent))
  claim has_letter(nodes.all[parent].child_letters, nodes.shape.first_letter(number))
}

proof fn child_by_bit(nodes: Nodes, parent: NodeId, letter: Letter) {
  require nodes.has(parent)

  node = nodes.all[parent]
  place = node.first_child + rank(node.child_letters, letter_bit(letter))
  claim has_letter(node.child_letters, letter) or nodes.is_child_for(parent, letter, none)
  claim if has_letter(node.child_letters, letter)
      and letter_bit(letter) < 63
      and place <= u32.max_value() {
    nodes.is_child_for(parent, letter, u32(place))
  }

  if letter_bit(letter) < 63 and place <= u32.max_value() {
    usual_place(node.child_letters, node.firsts, letter)
    child_at_place(nodes, parent, letter, u32(place))
  }
}

pub proof fn root_is_on_way(nodes: Nodes, key: PackedKey) {
  claim if nodes.is_valid() and key.is_valid() {
    nodes.is_on_way(root, key, 0) and nodes.number_of(root) == 0
  }
}

pub proof fn children_that_lead(nodes: Nodes, parent: NodeId, key: PackedKey, stamps: u64) {
  depth = nodes.shape.depth(nodes.number_of(parent))

  require nodes.is_on_way(parent, key, depth), key.has_stamps(depth, stamps)

  claim every child in 1..nodes.shape.size() {
    if nodes.shape.parent(child) == nodes.number_of(parent) {
      nodes.shape.leads_to(child, key)
          == (nodes.shape.first_letter(child) == key.letter(depth)
            and nodes.node(child).has_label(stamps))
        and nodes.shape.depth(child) == depth + nodes.node(child).label_size
    }
  } by {
    label_leads(nodes, child, key, stamps)
  }
}

pub proof fn ending_is_listed(endings: u32, letter: Letter) {
  require endings & (u32(1) << Int(stamp_of(letter) & 15)) != 0
  claim has_letter(letters_ending_in(endings), letter)
}

pub proof fn root_has_no_label(nodes: Nodes) {
  require nodes.is_valid()
  claim nodes.node(0).label_size == 0 and nodes.node(0).letter == 0
}

// Whether a child is where one with this first letter would be.
pub spec fn Node.has_place(self, id: Int, letter: Letter) -> Bool {
  opaque

  place = @first_child + rank(@child_letters, letter_bit(letter))
  if letter_bit(letter) < 63 { id == place } else { place <= id and @has_child(id) }
}

pub proof fn child_has_place(nodes: Nodes, parent: NodeId, id: Int) {
  number = nodes.number_of(id)

  require nodes.has(parent), nodes.has(id), nodes.shape.is_child(number, nodes.number_of(parent))

  node = nodes.all[parent]
  letter = nodes.shape.first_letter(number)
  claim node.has_place(id, letter) and node.has_child(id)

  children_of(nodes, parent)
  label_of(nodes, number)
  if letter_bit(letter) < 63 { usual_place(node.child_letters, node.firsts, letter) }
}

// Whether a child is still to come.
pub spec fn Children.has(self, id: Int) -> Bool {
  opaque

  @rare <= id < @end or any bit in 0..64 { has_bit(@left, bit) and id == @first + rank(@all, bit) }
}
