// A prefix tree that remembers the best standing under each node.
//
// An entry's home is the deepest node whose path starts its key, and it's kept in that node's
// bucket. A node only gets a child when its bucket is full, so there are far fewer nodes than
// entries.
part arrivals, tree_rules

import ./buckets { BucketId, Buckets, Entry, Owner, marked_letters, no_bucket, waiting }
import ./hints { Hints }
import ./keys { Folded, Letter, PackedKey, end_of_key, mark_of }
import ./lanes { Lanes, lane_count }
import ./nodes { LetterSet, max_label_size, Node, NodeId, Nodes, letter_set, root, shared_marks }
import ./phrases { Phrases }
import ./ranking { Standing, no_standing }
import ./seen { Seen }

pub type Tree<V: Owned + Equal> {
  pub readonly nodes: Nodes,
  pub readonly buckets: Buckets<V>,
  pub readonly phrases: Phrases,
  pub readonly hints: Hints,
  seen: Seen,
}

// A node, and the number of letters in its path.
data Home { id: NodeId, depth: Int }

pub fn Tree.new() -> Tree<V> {
  Tree {
    nodes: Nodes.new(),
    buckets: Buckets.new(),
    phrases: Phrases.new(),
    hints: Hints.new(lane_count),
    seen: Seen.new(lane_count),
  }
}

// Returns the weight of the entry with this phrase and value.
pub simd fn Tree.weight(self, phrase: [u8], key: PackedKey, value: V) -> Int? {
  if @find_lane(waiting, 0, phrase, key, value) is some(lane) {
    return @buckets.all[waiting].entries[lane].standing.weight
  }

  home = @home(key)
  at = try @find(home, phrase, key, value)
  @buckets.all[@nodes.all[home.id].bucket].entries[at].standing.weight
}

// Adds an entry or changes its weight, and returns whether it's new.
pub simd fn Tree.put(edit self, phrase: [u8], key: PackedKey, take value: V, weight: Int) -> Bool {
  if @seen.may_have(key) and @set_weight(phrase, key, value, weight) { return false }
  @arrive(key, Entry { standing: Standing { weight, serial: @phrases.add(phrase, key) }, value })
  true
}

// Removes the entry with this phrase and value, and returns whether it was there.
pub simd fn Tree.remove(edit self, phrase: [u8], key: PackedKey, value: V) -> Bool {
  if @find_lane(waiting, 0, phrase, key, value) is not none { @settle() }
  home = @home(key)
  at = @find(home, phrase, key, value) else return false
  node = @nodes.all[home.id]
  standing = @buckets.all[node.bucket].entries[at].standing
  if node.is_pile() {
    _ = @buckets.remove_from_pile(node.bucket, at)
  } else {
    _ = @buckets.remove(node.bucket, at)
    @refresh_bucket(home.id)
  }

  if standing == node.best { @refresh_bests(key) }
  @phrases.forget(standing.serial)
  if @phrases.is_mostly_unused() { @rebuild() }
  true
}

inline fn Tree.home(self, key: PackedKey) -> Home {
  var id = root, depth = 0
  while @nodes.next(id, key, depth) is some(child) {
    id = child
    depth += @nodes.all[child].label_size
  }

  Home { id, depth }
}

// Returns the place of an entry in its home's bucket.
inline fn Tree.find(self, home: Home, phrase: [u8], key: PackedKey, value: V) -> Int? {
  node = @nodes.all[home.id]
  if not node.is_pile() {
    return @find_lane(node.bucket, home.depth, phrase, key, value)
  }

  @buckets.all[node.bucket].entries.find_where(entry => @is_for(entry, phrase, value))
}

inline fn Tree.find_lane(
  self,
  id: BucketId,
  depth: Int,
  phrase: [u8],
  key: PackedKey,
  value: V,
) -> Int? {
  entries = @buckets.all[id].entries
  var lanes = @buckets.lanes_like(id, lane_marks(key, depth))
  while lanes != 0 {
    if @is_for(entries[lanes.trailing_zeros()], phrase, value) { return lanes.trailing_zeros() }
    lanes &= lanes - 1
  }

  none
}

inline fn Tree.is_for(self, entry: Entry<V>, phrase: [u8], value: V) -> Bool {
  entry.value == value and @phrases.phrase(entry.standing.serial) == phrase
}

// Returns what a key has in its lane: the marks of the letters at `depth`, and a hash.
inline fn lane_marks(key: PackedKey, depth: Int) -> u64 {
  letters = (u64(1) << (8 * marked_letters)) - 1
  (key.marks_at(depth) & letters) | (key.hash() & ~letters)
}

inline fn Tree.is_full(self, id: NodeId) -> Bool {
  node = @nodes.all[id]
  @buckets.all[node.bucket].entries.size == lane_count and not node.is_pile()
}

// Puts an entry in a bucket that has room, and leaves the nodes' bests to the caller.
inline fn Tree.store(edit self, id: NodeId, take entry: Entry<V>, marks: u64) {
  Node { bucket, bucket_letters, letter, .. } = @nodes.all[id]
  opened = if bucket == no_bucket { @buckets.open(proof_only(@owner(id))) } else { bucket }
  if letter == end_of_key {
    @nodes.set_bucket(id, opened, bucket_letters)
    return @buckets.add_to_pile(opened, entry)
  }

  @nodes.set_bucket(id, opened, bucket_letters | letter_set(u8.wrap(marks)))
  @buckets.add(opened, entry, marks)
}

// Changes the weight of the entry with this phrase and value, and returns whether there is one.
simd fn Tree.set_weight(edit self, phrase: [u8], key: PackedKey, value: V, weight: Int) -> Bool {
  if @find_lane(waiting, 0, phrase, key, value) is some(lane) {
    @buckets.set_weight(waiting, lane, weight)
    return true
  }

  home = @home(key)
  at = @find(home, phrase, key, value) else return false
  node = @nodes.all[home.id]
  before = @buckets.all[node.bucket].entries[at].standing
  after = Standing { ..before, weight }
  if node.is_pile() {
    var entry = @buckets.remove_from_pile(node.bucket, at)
    entry.standing = after
    @buckets.add_to_pile(node.bucket, entry)
  } else {
    @buckets.set_weight(node.bucket, at, weight)
  }

  if after.beats(node.best) {
    @nodes.raise_bests(key, after)
  } else if before == node.best {
    @refresh_bests(key)
  }

  true
}

// Makes room in a full bucket, by moving the entries with its commonest next letter to a child.
simd fn Tree.move_down(edit self, home: Home) {
  bucket = @nodes.all[home.id].bucket
  (letter, lanes) = @commonest_letter(home)
  label = @key_in_lane(home.id, lanes.trailing_zeros()).marks_at(home.depth)

  // After its first letter, a label stops at one that isn't ASCII, or at the end of a key.
  var size = shared_marks(label & 0x8080_8080_8080_8000, 0), left = lanes
  while left != 0 {
    size = min(
      size,
      shared_marks(label, @key_in_lane(home.id, left.trailing_zeros()).marks_at(home.depth)),
    )
    left &= left - 1
  }

  // If there's a child for that letter already, these keys part from its label before the end.
  var id = root
  if @nodes.child(home.id, letter) is some(child) {
    id = child
    @nodes.split(id, min(size, shared_marks(label, @nodes.all[id].label)))
  } else {
    id = @nodes.add_child(home.id, label, letter, u8(size))
  }

  @nodes.set_bucket(id, @buckets.open(proof_only(@owner(id))), 0)
  @buckets.reserve(@nodes.all[id].bucket, lanes.count_ones())
  depth = home.depth + @nodes.all[id].label_size
  for lane in reverse 0..lane_count {
    if (lanes >> lane) & 1 == 0 { continue }
    entry = @buckets.remove(bucket, lane)
    @nodes.set_best(id, @nodes.all[id].best.or_better(entry.standing))
    marks = lane_marks(@phrases.key(entry.standing.serial), depth)
    @store(id, entry, marks)
  }

  @refresh_bucket(home.id)
}

// Returns a letter that many keys of a full bucket have next, and their lanes.
inline fn Tree.commonest_letter(self, home: Home) -> (Letter, Lanes) {
  bucket = @nodes.all[home.id].bucket
  var lanes: Lanes = 0
  for mark in @buckets.marks[bucket][0] {
    alike = @buckets.lanes_with(bucket, 0, mark)
    if alike.count_ones() > lanes.count_ones() { lanes = alike }
  }

  var left = lanes
  while left != 0 {
    @phrases.prefetch(@buckets.all[bucket].entries[left.trailing_zeros()].standing.serial)
    left &= left - 1
  }

  // Letters that aren't ASCII can differ though their marks are the same.
  letter = @key_in_lane(home.id, lanes.trailing_zeros()).at(home.depth)
  if 0x80 <= letter < end_of_key {
    for lane in 0..lane_count {
      if @key_in_lane(home.id, lane).at(home.depth) != letter { lanes &= ~(u32(1) << lane) }
    }
  }

  (letter, lanes)
}

inline fn Tree.key_in_lane(self, id: NodeId, lane: Int) -> PackedKey {
  @phrases.key(@buckets.all[@nodes.all[id].bucket].entries[lane].standing.serial)
}

// Brings what's remembered about a node's bucket up to date, after entries have left it.
fn Tree.refresh_bucket(edit self, id: NodeId) {
  bucket = @nodes.all[id].bucket
  size = @buckets.all[bucket].entries.size
  var letters: LetterSet = 0
  for mark in @buckets.marks[bucket][0][..size] { letters |= letter_set(mark) }
  @buckets.refresh_best(bucket)
  if size == 0 { @buckets.close(bucket) }
  @nodes.set_bucket(id, if size == 0 { no_bucket } else { bucket }, letters)
}

// Works out the bests along a key again, from its home up, until one stays the same.
simd fn Tree.refresh_bests(edit self, key: PackedKey) {
  var path: List<NodeId> = [root], depth = 0
  while @nodes.next(path[path.size - 1], key, depth) is some(child) {
    path.push(child)
    depth += @nodes.all[child].label_size
  }

  for id in reverse path {
    node = @nodes.all[id]
    var best = @buckets.all[node.bucket].best
    for child in @nodes.all[node.first_child..node.children_end()] {
      best = best.or_better(child.best)
    }

    if best == node.best { return }
    @nodes.set_best(id, best)
  }
}

// Stores the entries again, oldest first. That's how the room of removed ones is given back, and
// the nodes that they left empty.
fn Tree.rebuild(edit self) {
  Tree { buckets, phrases, .. } = replace(edit self, Tree.new())
  var entries = buckets.into_entries()
  entries.sort_by_int(entry => entry.standing.serial)
  for entry in take entries {
    Entry { standing, value } = take entry
    key = phrases.key(standing.serial)
    serial = @phrases.add(phrases.phrase(standing.serial), key)
    @arrive(key, Entry { standing: Standing { ..standing, serial }, value })
  }
}

spec fn Tree.owner(self, id: NodeId) -> Owner {
  Owner { name: @nodes.name_of(id), is_pile: @nodes.load(@nodes.name_of(id)).is_pile }
}
