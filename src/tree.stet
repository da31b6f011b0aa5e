// A prefix tree that remembers the best standing under each node.
//
// An entry's home is the deepest node whose path starts its key, and it's kept in that node's
// bucket. A node only gets a child when its bucket is full, so there are far fewer nodes than
// entries.
//
// An entry is stored under a name, which is a phrase or, in a word tree, may be a tagged tail.
part arrivals, crowding, proofs/filing, tree_rules

import ./buckets {
  BucketId, Buckets, Entry, Owner, Spot, contents, stamped_letters, no_bucket, spots_are_open,
  waiting,
}
import ./hints { Hints }
import ./keys { Folded, Letter, PackedKey, byte_of, end_of_key, ends_once, stamp_of, one_key }
import ./lanes {
  Lanes, first_lane, has_lane, is_in, lane_count, with_lane_if, without_first, without_lane,
}
import ./names { Names }
import ./nodes {
  LetterSet, Load, Node, NodeId, Nodes, children_that_lead, has_letter, is_well_formed, label_fits,
  label_leads, label_of, letter_set, max_label_size, root, root_is_on_way, same_children,
  shared_stamps, with_stamp,
}
import ./proofs/catalog {
  Catalog, Row, adding_is_valid, are_distinct, find_row, next_row, only_serial, removing_is_valid,
  rows_with, rows_without, sorted_are_listed, updating_is_valid, weight_in,
}
import ./proofs/shape { deeper_home, home_after_growth, one_home, parents_exist }
import ./ranking { Standing, no_standing }
import ./seen { Seen }

pub type Tree<V: Owned + Equal> {
  pub readonly nodes: Nodes,
  pub readonly buckets: Buckets<V>,
  pub readonly names: Names,
  pub readonly hints: Hints,
  seen: Seen,
  pub readonly catalog: ProofOnly<Catalog<V>>,
}

// A node, and the number of letters in its path.
data Home { id: NodeId, depth: Int }

// Where an entry is. `id` is the bucket's node, unless the entry is waiting.
data Place { id: NodeId, bucket: BucketId, at: Int }

pub fn Tree.new() -> Tree<V> {
  claim result.is_valid() and result.catalog.rows.size == 0

  Tree {
    nodes: Nodes.new(),
    buckets: Buckets.new(),
    names: Names.new(),
    hints: Hints.new(lane_count),
    seen: Seen.new(lane_count),
    catalog: proof_only(Catalog<V>.empty()),
  }
}

// Returns the weight of the entry with this name and value.
pub simd fn Tree.weight(self, name: [u8], key: PackedKey, value: V) -> Int? {
  claim if @is_valid() and key.is_for(name) { result == weight_in(@catalog.rows, name, value) }

  proof if @is_valid() and key.is_for(name) { only_serial(@catalog, @names, name, key, value) }
  Place { bucket, at, .. } = try @locate(name, key, stored => stored == value)
  proof if @is_valid() and key.is_for(name) { in_lane(@filing(), bucket, at) }
  @buckets.all[bucket].entries[at].standing.weight
}

// Returns an entry with this name and a value that's wanted. It's for a caller that has no value
// of this type to compare with.
pub simd fn Tree.entry_where(
  self,
  name: [u8],
  key: PackedKey,
  is_wanted: pure fn(V) -> Bool,
) -> read Entry<V>? {
  from self

  spec is_sound = @is_valid() and key.is_for(name)

  claim if is_sound and result is some(entry) { @has_named(entry, name) and is_wanted(entry.value) }

  claim every serial: Int {
    if is_sound and result is none { not @is_sought(serial, name, is_wanted) }
  }

  proof if is_sound { same_name_same_key(self, name, key) }
  if not @seen.may_have(key) { return none }
  Place { bucket, at, .. } = try @locate(name, key, is_wanted)
  proof if is_sound { in_lane(@filing(), bucket, at) }
  @buckets.all[bucket].entries[at]
}

// Adds an entry or gives it a new value and weight, and returns whether it's new.
pub simd fn Tree.put(edit self, name: [u8], key: PackedKey, take value: V, weight: Int) -> Bool {
  claim if (old self).is_valid() and key.is_for(name) {
    @is_valid()
      and identical(@catalog.rows, rows_with((old @catalog).rows, name, value, weight))
      and result == (find_row((old @catalog).rows, name, value) is none)
  }

  proof if @is_valid() and key.is_for(name) { only_serial(@catalog, @names, name, key, value) }

  if @seen.may_have(key) and @locate(name, key, stored => stored == value) is some(place) {
    @update(place, name, key, value, weight)
    return false
  }

  @arrive(name, key, value, weight)
  true
}

// Removes the entry with this name and value, and returns whether it was there.
pub simd fn Tree.remove(edit self, name: [u8], key: PackedKey, value: V) -> Bool {
  spec is_sound = (old self).is_valid() and key.is_for(name)

  claim if is_sound {
    @is_valid()
      and identical(@catalog.rows, rows_without((old @catalog).rows, name, value))
      and result == (find_row((old @catalog).rows, name, value) is not none)
  }

  proof if is_sound { only_serial(@catalog, @names, name, key, value) }
  if @find_lane(waiting, 0, name, key, stored => stored == value) is not none { @settle() }
  proof if is_sound { only_serial(@catalog, @names, name, key, value) }
  place = @locate_at_home(name, key, stored => stored == value) else return false
  node = @nodes.all[place.id]
  standing = @take_out(place, name, value)
  if not node.is_pile() or @buckets.all[place.bucket].entries.is_empty() {
    @refresh_bucket(place.id)
  }

  if standing == node.best { @refresh_bests(key) }
  if @names.is_mostly_unused() { @rebuild() }
  true
}

// Drops the entry with this name and value from its place, and returns its standing.
inline fn Tree.take_out(edit self, place: Place, _name: [u8], _value: V) -> Standing {
  spec is_sound = (old self).is_valid()
    and (old self).is_place(place, (old @catalog).serial_for(_name, _value))
    and place.bucket != waiting

  claim identical(@nodes, old @nodes)
  claim if is_sound {
    @is_valid() and identical(@catalog.rows, rows_without((old @catalog).rows, _name, _value))
  }

  Place { id, bucket, at } = place
  proof if is_sound { bucket_of(@filing(), @nodes.number_of(id)) }
  entry = if @nodes.all[id].is_pile() {
    @buckets.remove_from_pile(bucket, at)
  } else {
    @buckets.remove(bucket, at)
  }

  spec lent = @filing()
  proof if is_sound { taking_out(lent, (old self).filing(), bucket, at, entry) }
  @names.forget(entry.standing.serial)
  @catalog = proof_only(@catalog.without(_name, _value))
  proof if is_sound {
    removing_is_valid(old @catalog, old @names, @names, _name, _value)
    forgetting(@filing(), lent, entry.standing.serial)
  }

  entry.standing
}

inline fn Tree.home(self, key: PackedKey) -> Home {
  claim if @nodes.is_valid() and key.is_valid() { result.is_for(@nodes, key) }

  @home_from(Home { id: root, depth: 0 }, key)
}

// The same, setting out from a node that's on the way there.
inline fn Tree.home_from(self, start: Home, key: PackedKey) -> Home {
  claim if @nodes.is_on_way(start.id, key, start.depth) { result.is_for(@nodes, key) }

  var id = start.id, depth = start.depth
  while @nodes.next(id, key, depth) is some(child) {
    decreases Int.max_value() - depth

    id = child
    depth += @nodes.all[child].label_size
  }

  Home { id, depth }
}

// Returns the place of an entry with this name and a value that's wanted.
inline fn Tree.locate(self, name: [u8], key: PackedKey, is_wanted: pure fn(V) -> Bool) -> Place? {
  spec is_sound = @is_valid() and key.is_for(name)

  claim if is_sound and result is some(place) { @is_place_for(place, name, is_wanted) }
  claim every serial: Int {
    if is_sound and result is none { not @is_sought(serial, name, is_wanted) }
  }

  if @find_lane(waiting, 0, name, key, is_wanted) is some(at) {
    return Place { id: root, bucket: waiting, at }
  }

  @locate_at_home(name, key, is_wanted)
}

// The same for an entry that isn't waiting.
inline fn Tree.locate_at_home(
  self,
  name: [u8],
  key: PackedKey,
  is_wanted: pure fn(V) -> Bool,
) -> Place? {
  spec is_sound = @is_valid() and key.is_for(name)

  claim if is_sound and result is some(place) {
    @is_place_for(place, name, is_wanted) and place.bucket != waiting
  }

  claim every serial: Int {
    if is_sound and result is none and @is_sought(serial, name, is_wanted) {
      @buckets.is_in(serial, waiting)
    }
  }

  home = @home(key)
  bucket = @nodes.all[home.id].bucket
  proof if is_sound {
    same_name_same_key(self, name, key)
    bucket_of(@filing(), @nodes.number_of(home.id))
    prove every serial: Int {
      if @catalog.entries.has(serial) and @names.name_at(serial) == name {
        @buckets.is_in(serial, waiting) or @buckets.is_in(serial, bucket)
      }
    } by {
      one_home(@nodes.shape, @nodes.number_of(home.id), @filing().holder(serial), key)
    }
  }

  Place { id: home.id, bucket, at: try @find(home, name, key, is_wanted) }
}

// Returns where such an entry is in its home's bucket.
inline fn Tree.find(
  self,
  home: Home,
  name: [u8],
  key: PackedKey,
  is_wanted: pure fn(V) -> Bool,
) -> Int? {
  spec is_sound = @is_valid() and key.is_for(name) and home.is_for(@nodes, key)

  claim if is_sound {
    @is_lookup_in(@nodes.all[home.id].bucket, result, name, is_wanted)
  }

  node = @nodes.all[home.id]
  if not node.is_pile() {
    return @find_lane(node.bucket, home.depth, name, key, is_wanted)
  }

  for at in 0..@buckets.all[node.bucket].entries.size {
    if @is_for(node.bucket, at, name, is_wanted) { return at }
  }

  prove every serial: Int {
    if is_sound and @buckets.is_in(serial, node.bucket) { not @is_sought(serial, name, is_wanted) }
  } by {
    prove @buckets.serial(node.bucket, lane_of(@buckets, serial)) == serial
  }

  none
}

// The same in a bucket that isn't a pile, and whose stamps start at `depth`.
inline fn Tree.find_lane(
  self,
  id: BucketId,
  depth: Int,
  name: [u8],
  key: PackedKey,
  is_wanted: pure fn(V) -> Bool,
) -> Int? {
  spec is_sound = @is_valid()
    and key.is_for(name)
    and not @buckets.is_pile(id)
    and (id == no_bucket or depth == @filing().depth_of(id))

  claim if is_sound { @is_lookup_in(id, result, name, is_wanted) }

  var lanes = @buckets.lanes_like(id, lane_stamps(key, depth))
  prove every serial: Int {
    if is_sound and @buckets.is_in(serial, id) and @is_sought(serial, name, is_wanted) {
      has_lane(lanes, lane_of(@buckets, serial))
    }
  } by {
    same_name_same_key(self, name, key)
    stamps_of_lane(@filing(), id, lane_of(@buckets, serial))
  }

  while lanes != 0 {
    invariant every serial: Int {
      if is_sound and @buckets.is_in(serial, id) and @is_sought(serial, name, is_wanted) {
        has_lane(lanes, lane_of(@buckets, serial))
      }
    }

    decreases lanes

    if @is_for(id, first_lane(lanes), name, is_wanted) { return first_lane(lanes) }
    lanes = without_first(lanes)
  }

  none
}

inline fn Tree.is_for(
  self,
  id: BucketId,
  at: Int,
  name: [u8],
  is_wanted: pure fn(V) -> Bool,
) -> Bool {
  spec serial = @buckets.serial(id, at)

  claim if @is_valid() {
    result == @is_sought(serial, name, is_wanted) and @is_lane_of(serial, id, at)
  }

  entry = @buckets.all[id].entries[at]
  proof if @is_valid() { in_lane(@filing(), id, at) }
  is_wanted(entry.value) and @names.name(entry.standing.serial) == name
}

// Returns what a key has in its lane: the stamps of the letters at `depth`, and a hash.
inline fn lane_stamps(key: PackedKey, depth: Int) -> u64 {
  claim if key.is_valid() and depth >= 0 { is_lane_for(result, key, depth) }

  with_hash(key.stamps_at(depth), key.hash())
}

inline fn with_hash(stamps: u64, hash: u64) -> u64 {
  claim every row in 0..stamped_letters { byte_of(result, row) == byte_of(stamps, row) }
  claim byte_of(result, stamped_letters) == byte_of(hash, stamped_letters)

  letters = (u64(1) << (8 * stamped_letters)) - 1
  (stamps & letters) | (hash & ~letters)
}

inline fn Tree.is_full(self, id: NodeId) -> Bool {
  node = @nodes.all[id]
  @buckets.all[node.bucket].entries.size == lane_count and not node.is_pile()
}

// Puts an entry in a bucket that has room, and leaves the nodes' bests to the caller.
inline fn Tree.store(edit self, id: NodeId, take entry: Entry<V>, stamps: u64) {
  spec was = (old self).filing()
  spec number = was.nodes.number_of(id)
  spec serial = (old entry).standing.serial
  spec depth = was.nodes.shape.depth(number)
  spec is_sound = was.is_lent(old entry)
    and was.nodes.is_on_way(id, was.key(serial), depth)
    and is_lane_for(stamps, was.key(serial), depth)

  claim @is_rearranged(old self)
  claim if is_sound {
    @filing().is_kept(nobody) and @filing().holder(serial) == number
  }

  claim if is_sound {
    @filing().is_like(was, serial) and @filing().only_touched(was, number)
  }

  if @nodes.all[id].bucket == no_bucket { @open_bucket(id, proof_only(serial)) }
  @add_to_bucket(id, entry, stamps)
}

inline fn Tree.open_bucket(edit self, id: NodeId, moving: ProofOnly<Int>) {
  spec was = (old self).filing()
  spec number = was.nodes.number_of(id)
  spec is_sound =
    was.is_kept(moving) and was.nodes.has(id) and was.nodes.load(number).bucket == no_bucket

  claim @is_rearranged(old self)
  claim if is_sound {
    @filing().is_kept(moving) and @nodes.load(number).bucket != no_bucket
  }

  claim if is_sound {
    @filing().is_like(was, nobody)
      and @filing().only_touched(was, number)
      and @filing().holder(nobody) == nobody
  }

  @nodes.set_bucket(id, @buckets.open(proof_only(@owner(id))), 0)
  proof if is_sound {
    same_bests(@nodes, old @nodes)
    prove every serial: Int {
      @filing().holder(serial) == was.holder(serial) and was.holder(serial) != number
    }
  }
}

inline fn Tree.add_to_bucket(edit self, id: NodeId, take entry: Entry<V>, stamps: u64) {
  spec was = (old self).filing()
  spec number = was.nodes.number_of(id)
  spec serial = (old entry).standing.serial
  spec key = was.key(serial)
  spec depth = was.nodes.shape.depth(number)
  spec is_sound = was.is_lent(old entry)
    and was.nodes.is_on_way(id, key, depth)
    and is_lane_for(stamps, key, depth)
    and was.nodes.load(number).bucket != no_bucket

  claim @is_rearranged(old self)
  claim if is_sound {
    @filing().is_kept(nobody) and @filing().holder(serial) == number
  }

  claim if is_sound {
    @filing().is_like(was, serial) and @filing().only_touched(was, number)
  }

  proof if is_sound {
    unfold was.is_kept(serial)
    prove byte_of(stamps, 0) == u8.wrap(stamps)
    prove u8.wrap(stamps) == key.stamp(depth) by { unfold is_lane_for(stamps, key, depth) }
  }

  node = @nodes.all[id]
  if node.is_pile() {
    @buckets.add_to_pile(node.bucket, entry)
  } else {
    @nodes.set_bucket(id, node.bucket, with_stamp(node.bucket_letters, u8.wrap(stamps)))
    @buckets.add(node.bucket, entry, stamps)
  }

  proof if is_sound {
    same_bests(@nodes, old @nodes)
    prove every other: Int {
      @filing().holder(other) == if other == serial { number } else { was.holder(other) }
    }

    prove @filing().is_filed(serial)
    unfold @filing().is_kept(nobody)
  }
}

// Gives the entry in a place a new weight, and a value that's equal to the one that it has.
inline fn Tree.update(
  edit self,
  place: Place,
  _name: [u8],
  key: PackedKey,
  take value: V,
  weight: Int,
) {
  spec is_sound = (old self).is_valid()
    and key.is_for(_name)
    and (old self).is_place(place, (old @catalog).serial_for(_name, old value))

  claim if is_sound {
    @is_valid() and identical(@catalog.rows, rows_with((old @catalog).rows, _name, value, weight))
  }

  proof if is_sound { only_serial(@catalog, @names, _name, key, value) }
  Place { id, bucket, at } = place
  node = @nodes.all[id]
  before = @buckets.all[bucket].entries[at].standing
  after = Standing { ..before, weight }
  proof if is_sound {
    in_lane(@filing(), bucket, at)
    if bucket != waiting { bucket_of(@filing(), @nodes.number_of(id)) }
    updating_is_valid(@catalog, @names, _name, value, weight)
  }

  spec given = value
  @catalog = proof_only(@catalog.updated(_name, value, weight))
  if bucket != waiting and node.is_pile() {
    @buckets.update_in_pile(bucket, at, value, weight)
  } else {
    @buckets.update(bucket, at, value, weight)
  }

  proof if is_sound {
    updating(@filing(), (old self).filing(), after.serial, given, weight)
    prove @is_known()
    prove @filing().holder(after.serial)
      == if bucket == waiting { nobody } else { @nodes.number_of(id) }
    prove @filing().is_bounded(nobody) or (bucket != waiting and after.beats(node.best))
  }

  if bucket == waiting { return }

  if after.beats(node.best) {
    @raise_bests(after)
  } else if before == node.best {
    @refresh_bests(key)
  }
}

inline fn Tree.raise_bests(edit self, standing: Standing) {
  spec was = (old self).filing()
  spec is_sound = was.is_kept(nobody)
    and was.is_at_home()
    and was.is_bounded(standing.serial)
    and was.nodes.is_heap()
    and was.entries.get(standing.serial)?.standing == standing

  claim identical(self, Tree { ..old self, nodes: @nodes })
  claim if is_sound { @filing().is_valid() and @nodes.has_layout_of(old @nodes) }

  @nodes.raise_bests(@names.key(standing.serial), standing)
  proof if is_sound { only_bests_changed(@filing(), was, nobody) }
}

// Brings what's remembered about a node's bucket up to date, after entries have left it, and gives
// it up if it's empty. A pile only needs this once it is.
fn Tree.refresh_bucket(edit self, id: NodeId) {
  spec was = (old self).filing()
  spec is_sound = was.is_valid() and (was.has_lanes(id) or was.is_emptied(id))

  claim if is_sound {
    @nodes.has_layout_of(was.nodes)
      and (@filing().bucket_at(id) == no_bucket
        or @buckets.count(@filing().bucket_at(id)) == was.buckets.count(was.bucket_at(id)))
  }

  claim @is_rearranged(old self) and identical(@buckets.spots, was.buckets.spots)
  claim if is_sound { @filing().is_valid() and @filing().has_waiting_of(was) }

  bucket = @nodes.all[id].bucket
  is_empty = @buckets.all[bucket].entries.is_empty()
  letters = @next_letters(bucket)
  proof if is_sound { bucket_of(was, was.nodes.number_of(id)) }
  @buckets.refresh_best(bucket)
  if is_empty { @buckets.close(bucket) }
  @nodes.set_bucket(id, if is_empty { no_bucket } else { bucket }, letters)
  proof if is_sound {
    same_bests(@nodes, was.nodes)
    spots_are_open(was.buckets)
    prove every serial: Int { @filing().holder(serial) == was.holder(serial) }
    unfold @filing().is_kept(nobody)
  }
}

inline fn Tree.next_letters(self, id: BucketId) -> LetterSet {
  claim every serial: Int {
    if @filing().is_kept(nobody)
        and id != waiting
        and not @buckets.is_pile(id)
        and @buckets.is_in(serial, id) {
      has_letter(result, @names.key_at(serial).letter(@filing().depth_of(id)))
    }
  } by {
    stamps_of_lane(@filing(), id, lane_of(@buckets, serial))
    prove @buckets.stamp(id, 0, lane_of(@buckets, serial))
      == @names.key_at(serial).stamp(@filing().depth_of(id))
  }

  var letters: LetterSet = 0
  for lane in 0..@buckets.all[id].entries.size {
    invariant every done in 0..lane {
      every letter: Letter {
        has_letter(letters, letter) or stamp_of(letter) != @buckets.stamp(id, 0, done)
      }
    }

    letters = with_stamp(letters, @buckets.stamps[id][0][lane])
  }

  letters
}

// Works out the bests along a key again, from its home up, until one stays the same.
simd fn Tree.refresh_bests(edit self, key: PackedKey) {
  spec is_sound = (old self).filing().is_valid() and key.is_valid()

  claim identical(self, Tree { ..old self, nodes: @nodes })
  claim if is_sound { @filing().is_valid() }

  path = way_to(@nodes, key)
  for id in reverse path {
    invariant if is_sound { @filing().is_valid() and @nodes.has_layout_of(old @nodes) }

    if not @lower_best(id) { return }
  }
}

// Returns the nodes from the root to a key's home.
inline fn way_to(nodes: Nodes, key: PackedKey) -> List<NodeId> {
  claim if nodes.is_valid() and key.is_valid() {
    every id in result { nodes.has(id) }
  }

  var path: List<NodeId> = [root], last = root, depth = 0
  while nodes.next(last, key, depth) is some(child) {
    invariant if nodes.is_valid() and key.is_valid() {
      nodes.is_on_way(last, key, depth) and every id in path { nodes.has(id) }
    }

    decreases Int.max_value() - depth

    path.push(child)
    last = child
    depth += nodes.all[child].label_size
  }

  path
}

// Works out a node's best from its bucket and its children, and returns whether it fell.
inline fn Tree.lower_best(edit self, id: NodeId) -> Bool {
  spec was = (old self).filing()
  spec is_sound = was.is_valid() and was.nodes.has(id)

  claim identical(self, Tree { ..old self, nodes: @nodes })
  claim if is_sound { @filing().is_valid() and @nodes.has_layout_of(old @nodes) }

  node = @nodes.all[id]
  best = best_of_children(@nodes, id).or_better(@buckets.all[node.bucket].best)
  if not node.best.beats(best) { return false }

  @nodes.set_best(id, best)
  proof if is_sound {
    only_bests_changed(@filing(), was, nobody)
    new_best(@nodes, was.nodes, was.nodes.number_of(id))
    prove every serial: Int {
      if was.buckets.is_in(serial, node.bucket) and was.entries.get(serial) is some(entry) {
        not entry.standing.beats(best)
      }
    } by {
      contents(was.buckets, node.bucket)
    }
  }

  true
}

inline fn best_of_children(nodes: Nodes, id: NodeId) -> Standing {
  claim if nodes.has(id) {
    every child in 1..nodes.shape.size() {
      nodes.shape.parent(child) != nodes.number_of(id) or not nodes.load(child).best.beats(result)
    }
  }

  node = nodes.all[id]
  var best = no_standing
  for child in node.first_child..node.children_end() {
    invariant every done in node.first_child..child {
      done < nodes.all.size and not nodes.all[done].best.beats(best)
    }

    best = best.or_better(nodes.all[child].best)
  }

  best
}

// Stores the entries again, oldest first. That's how the room of removed ones is given back, and
// the nodes that they left empty.
fn Tree.rebuild(edit self) {
  spec was = old self
  spec rows = was.catalog.rows

  claim if was.is_valid() { @is_valid() and identical(@catalog.rows, rows) }

  Tree { buckets, names, .. } = replace(edit self, Tree.new())
  entries = oldest_first(buckets)
  spec listed = entries
  proof if was.is_valid() {
    prove was.catalog.is_listed(listed) by { sorted_are_listed(was.catalog, names, listed) }
  }

  for at, entry in take entries {
    invariant if was.is_valid() { @is_valid() and identical(@catalog.rows, rows[..at]) }

    proof if was.is_valid() { next_row(was.catalog, names, at) }
    Entry { standing, value } = take entry
    @arrive(names.name(standing.serial), names.key(standing.serial), value, standing.weight)
  }
}

fn oldest_first<V: Owned>(take buckets: Buckets<V>) -> List<Entry<V>> {
  claim if buckets.is_valid() {
    every later in 0..result.size {
      every at in 0..later { result[at].standing.serial < result[later].standing.serial }
    }
  }

  claim if buckets.is_valid() {
    every entry in result {
      identical(buckets.spots.get(entry.standing.serial)?.entry, some(entry))
    }
  }

  claim if buckets.is_valid() {
    every serial: Int {
      if buckets.spots.has(serial) {
        any entry in result { entry.standing.serial == serial }
      }
    }
  }

  proof if buckets.is_valid() { spots_are_open(buckets) }
  var entries = buckets.into_entries()
  entries.sort_by_int(entry => entry.standing.serial)
  entries
}
