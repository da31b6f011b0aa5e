// A stricter check of a tree than proofs/filing.stet proves. It adds what only speed and memory
// depend on, and that every best is a real entry's. Only tests run this.
part of tree

// A node, and the letters that lead to it.
data Reached { id: NodeId, path: List<Letter> }

// Whether each node remembers exactly what's under it, and each of `size` entries is at its home.
pub fn Tree.is_exact(self, size: Int) -> Bool {
  if not @has_a_root() { return false }

  var to_check: List<Reached> = [Reached { id: root, path: [] }], seen = Set<NodeId>()
  var open = Set.of([waiting]), serials = Set<Int>()
  while to_check.pop() is some(Reached { id, path }) {
    node = @nodes.all[id]
    if not seen.add(id) or not @is_valid_node(node) { return false }
    if node.bucket != no_bucket and not open.add(node.bucket) { return false }

    for at, entry in @buckets.all[node.bucket].entries {
      if not serials.add(entry.standing.serial) or not @is_at_home(id, path, at) { return false }
    }

    for child in node.first_child..node.children_end() {
      label = List.filled_by(@nodes.all[child].label_size, at => @nodes.all[child].label_letter(at))
      to_check.push(Reached { id: child, path: path + label })
    }
  }

  for lane, entry in @buckets.all[waiting].entries {
    if not serials.add(entry.standing.serial) or not @is_waiting_in(lane) { return false }
  }

  serials.size == size and @buckets.has_open(open) and @nodes.has_blocks_for(seen)
}

fn Tree.has_a_root(self) -> Bool {
  @nodes.all.first() is some(top)
    and top.label_size == 0
    and top.letter == 0
    and @buckets.all.size == @buckets.stamps.size > waiting
    and @buckets.all[waiting].entries.size < lane_count
}

fn Tree.is_valid_node(self, node: Node) -> Bool {
  children =
    @nodes.all.slice(node.first_child, Int(node.first_child) + node.child_count) else return false
  bucket = @buckets.all.get(node.bucket) else return false

  var best = no_standing, child_letters: LetterSet = 0, bucket_letters: LetterSet = 0
  for lane, entry in bucket.entries {
    best = best.or_better(entry.standing)
    if node.is_pile() { continue }
    if lane >= lane_count { return false }
    bucket_letters |= letter_set(@buckets.stamps[node.bucket][0][lane])
  }

  if best != bucket.best or bucket.entries.is_empty() != (node.bucket == no_bucket) { return false }

  for child in children {
    if not 1 <= child.label_size <= max_label_size { return false }
    best = best.or_better(child.best)
    child_letters |= letter_set(stamp_of(child.letter))
  }

  order = children.map(child => (letter_set(stamp_of(child.letter)), child.letter))
  (best, child_letters, bucket_letters) == (node.best, node.child_letters, node.bucket_letters)
    and order.is_sorted()
    and Set.of(order).size == order.size
}

// Whether an entry's key starts with its node's path, and looking it up leads to its very place.
fn Tree.is_at_home(self, id: NodeId, path: [Letter], at: Int) -> Bool {
  node = @nodes.all[id]
  entries = @buckets.all[node.bucket].entries
  Entry { standing, value } = entries[at]
  name = @names.name(standing.serial)
  key = @names.key(standing.serial)
  home = Home { id, depth: path.size }

  key == Folded.named(name).key()
    and path == List.filled_by(path.size, depth => key.at(depth))
    and @home(key) == home
    and @hints.has(key)
    and @seen.may_have(key)
    and (value != value or @find(home, name, key, stored => stored == value) == at)
    and (not node.is_pile() or at == 0 or entries[at - 1].standing.beats(standing))
}

// Whether looking up a waiting entry finds its lane, and nothing at its home.
fn Tree.is_waiting_in(self, lane: Int) -> Bool {
  Entry { standing, value } = @buckets.all[waiting].entries[lane]
  name = @names.name(standing.serial)
  key = @names.key(standing.serial)

  key == Folded.named(name).key()
    and @seen.may_have(key)
    and (value != value or @find_lane(waiting, 0, name, key, stored => stored == value) == lane)
    and @find(@home(key), name, key, stored => stored == value) is none
}
