// A bucket holds the entries that belong to one node of the tree, in no order.
//
// Each entry has a lane in a small table of marks, which has a row for each of the next few letters
// of its key. One vector instruction can therefore compare a letter with all of the entries.
import ./lanes { Lanes, first_lanes, lane_count, lanes_where }
import ./ranking { Standing, no_standing }

// The phrase and key are in `Phrases`, under the standing's serial number.
pub data Entry<V: Owned> { standing: Standing, value: V }

// How many letters of each key have marks. The row after those has a hash of the whole key.
pub const marked_letters = 7

pub type Marks = [[u8; lane_count]; marked_letters + 1]

// Bucket 0 is always empty, and is shared by the nodes that have no entries of their own.
pub type BucketId = u32
pub const no_bucket: BucketId = 0

// Bucket 1 has the new entries that haven't gone to their homes yet.
pub const waiting: BucketId = 1

pub type Bucket<V: Owned> {
  pub readonly best: Standing = no_standing,
  pub readonly entries: List<Entry<V>> = [],
}

// Starts loading the entries, or the first few of a pile.
pub inline fn Bucket.prefetch(self) {
  for lane in 0..min(@entries.size, lane_count) by 2 { @entries.prefetch(lane) }
}

// Both lists are indexed by BucketId. The marks are apart so that a search reads nothing else.
pub type Buckets<V: Owned> {
  pub readonly all: List<Bucket<V>>,
  pub readonly marks: List<Marks>,
  free: List<BucketId> = [],
}

const blank_marks: Marks = [[0; lane_count]; marked_letters + 1]

pub fn Buckets.new() -> Buckets<V> {
  Buckets { all: [Bucket {}, Bucket {}], marks: [blank_marks, blank_marks] }
}

// Returns the id of an empty bucket.
pub fn Buckets.open(edit self) -> BucketId {
  if @free.pop() is some(id) { return id }
  @all.push(Bucket {})
  @marks.push(blank_marks)
  u32(@all.size - 1)
}

// Gives up a bucket, and returns its entries.
pub fn Buckets.close(edit self, id: BucketId) -> List<Entry<V>> {
  @free.push(id)
  @all[id].best = no_standing
  @all[id].entries.take()
}

// Returns the lanes that have entries.
pub fn Buckets.used_lanes(self, id: BucketId) -> Lanes { first_lanes(@all[id].entries.size) }

// Returns the lanes with a mark in a row. Those that aren't used may be among them.
pub inline fn Buckets.lanes_with(self, id: BucketId, row: Int, mark: u8) -> Lanes {
  marks = @marks[id][row]
  lanes_where(lane => marks[lane] == mark)
}

// Returns the lanes that have all of these marks, one in each byte.
pub inline fn Buckets.lanes_like(self, id: BucketId, marks: u64) -> Lanes {
  var lanes = @used_lanes(id)
  for row in 0..=marked_letters { lanes &= @lanes_with(id, row, u8.wrap(marks >> (8 * row))) }
  lanes
}

// A bucket gets room for this many entries at a time. Doubling would leave more of it unused.
const growth = 8

// Makes room for entries that are about to be added.
pub fn Buckets.reserve(edit self, id: BucketId, count: Size) {
  @all[id].entries.reserve_exact(count.round_up(growth))
}

pub inline fn Buckets.add(edit self, id: BucketId, take entry: Entry<V>, marks: u64) {
  edit bucket = @all[id]
  edit rows = @marks[id]
  for row in 0..=marked_letters { rows[row][bucket.entries.size] = u8.wrap(marks >> (8 * row)) }
  bucket.best = bucket.best.or_better(entry.standing)
  if bucket.entries.size % growth == 0 { bucket.entries.reserve_exact(growth) }
  bucket.entries.push(entry)
}

// Moves the last entry into the lane. The caller then has to call `refresh_best`.
pub fn Buckets.remove(edit self, id: BucketId, lane: Int) -> Entry<V> {
  last = @all[id].entries.size - 1
  for edit row in @marks[id] { row[lane] = row[last] }
  @all[id].entries.swap_remove(lane)
}

// Removes an entry from the waiting bucket and leaves its marks wrong, so the others have to
// follow.
pub inline fn Buckets.leave_waiting(edit self, lane: Int) -> Entry<V> {
  @all[waiting].entries.swap_remove(lane)
}

pub fn Buckets.set_weight(edit self, id: BucketId, lane: Int, weight: Int) {
  edit bucket = @all[id]
  was_best = bucket.entries[lane].standing == bucket.best
  bucket.entries[lane].standing.weight = weight
  bucket.best = bucket.best.or_better(bucket.entries[lane].standing)
  if was_best { @refresh_best(id) }
}

pub fn Buckets.refresh_best(edit self, id: BucketId) {
  var best = no_standing
  for entry in @all[id].entries { best = best.or_better(entry.standing) }
  @all[id].best = best
}

// A pile is a bucket whose entries all have the same key, so that nothing could ever divide them.
// It can be of any size, has no marks, and keeps the best first.
pub fn Buckets.add_to_pile(edit self, id: BucketId, take entry: Entry<V>) {
  edit pile = @all[id]
  pile.best = pile.best.or_better(entry.standing)
  pile.entries.insert(
    pile.entries.partition_point(other => other.standing.beats(entry.standing)),
    entry,
  )
}

pub fn Buckets.remove_from_pile(edit self, id: BucketId, at: Int) -> Entry<V> {
  edit pile = @all[id]
  entry = pile.entries.remove(at)
  pile.best = pile.entries.first()?.standing else no_standing
  entry
}

// Whether the buckets that aren't `open` are empty, and all but bucket 0 are free to be used again.
pub fn Buckets.has_open(self, open: Set<BucketId>) -> Bool {
  closed = List.filled_by(@all.size, id => u32(id)).filter(id => not open.has(id))
  closed.all(id => @all[id].entries.is_empty() and @all[id].best == no_standing)
    and (@free + [no_bucket]).sorted() == closed
}
