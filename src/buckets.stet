// A bucket holds the entries that belong to one node of the tree, in no order.
//
// Each entry has a lane in a small table of stamps, which has a row for each of the next few
// letters of its key. One vector instruction can therefore compare a letter with all of the
// entries.
part proofs/ledger

import ./keys { byte_of }
import ./lanes { Lanes, first_lanes, has_lane, in_both, lane_count, lanes_where }
import ./ranking { Standing, no_standing }

// The name and key are in `Names`, under the standing's serial number.
pub data Entry<V: Owned> { standing: Standing, value: V }

// How many letters of each key have stamps. The row after those has a hash of the whole key.
pub const stamped_letters = 7

pub type Stamps = [[u8; lane_count]; stamped_letters + 1]

// Bucket 0 is always empty, and is shared by the nodes that have no entries of their own.
pub type BucketId = u32
pub const no_bucket: BucketId = 0

// Bucket 1 has the new entries that haven't gone to their homes yet.
pub const waiting: BucketId = 1

pub type Bucket<V: Owned> {
  pub readonly best: Standing = no_standing,
  pub readonly entries: List<Entry<V>> = [],
}

// Starts loading the entries, or the first few of a pile.
pub inline fn Bucket.prefetch(self) {
  for lane in 0..min(@entries.size, lane_count) by 2 { @entries.prefetch(lane) }
}

// Both lists are indexed by BucketId. The stamps are apart so that a search reads nothing else.
// The other fields are for proofs, and proofs/ledger.stet says what they mean.
pub type Buckets<V: Owned> {
  pub readonly all: List<Bucket<V>>,
  pub readonly stamps: List<Stamps>,
  free: List<BucketId> = [],
  pub readonly owners: ProofOnly<SpecMap<Int, Owner>> =
    proof_only(SpecMap<Int, Owner>().with_entry(waiting, Owner { number: 0, is_pile: false })),
  pub readonly spots: ProofOnly<SpecMap<Int, Spot<V>>>,
  pub readonly is_settling: ProofOnly<Bool> = proof_only(false),
}

const blank_stamps: Stamps = [[0; lane_count]; stamped_letters + 1]

pub fn Buckets.new() -> Buckets<V> {
  claim result.is_valid() and not result.is_settling and result.count(waiting) == 0
  claim every serial: Int { not result.spots.has(serial) }
  claim every id: Int { result.owners.has(id) == (id == waiting) }

  Buckets {
    all: [Bucket {}, Bucket {}],
    stamps: [blank_stamps, blank_stamps],
    spots: proof_only(SpecMap<Int, Spot<V>>()),
  }
}

// Returns the id of an empty bucket.
pub fn Buckets.open(edit self, owner: ProofOnly<Owner>) -> BucketId {
  claim identical(@spots, old @spots) and @is_settling == old @is_settling
  claim identical(@owners, (old @owners).with_entry(result, owner))
  claim if (old self).is_valid() {
    @is_valid()
      and result > waiting
      and not (old @owners).has(result)
      and @count(result) == 0
      and @keeps_others(old self, result)
  }

  id = @free.pop() else {
    @all.push(Bucket {})
    @stamps.push(blank_stamps)
    u32(@all.size - 1)
  }

  @owners = proof_only(@owners.with_entry(id, owner))

  id
}

// Gives up an empty bucket.
pub fn Buckets.close(edit self, id: BucketId) {
  claim identical(@spots, old @spots) and @is_settling == old @is_settling
  claim identical(@owners, (old @owners).without(id)) and @keeps_others(old self, id)
  claim if (old self).is_open(id) and id != waiting and (old self).count(id) == 0 { @is_valid() }

  @free.push(id)
  @all[id] = Bucket {}
  @owners = proof_only(@owners.without(id))
}

// Returns all the entries, in no order.
pub fn Buckets.into_entries(take self) -> List<Entry<V>> {
  claim if @is_valid() { @is_listed(result, @all.size) }

  var all = take @all, entries = List<Entry<V>>()
  for id in 0..all.size { entries.append(all[id].entries.take()) }

  entries
}

// Returns the lanes that have entries.
pub fn Buckets.used_lanes(self, id: BucketId) -> Lanes {
  claim every lane in 0..lane_count { has_lane(result, lane) == (lane < @count(id)) }

  first_lanes(@all[id].entries.size)
}

// Returns the lanes with a stamp in a row. Those that aren't used may be among them.
pub inline fn Buckets.lanes_with(self, id: BucketId, row: Int, stamp: u8) -> Lanes {
  claim every lane in 0..lane_count { has_lane(result, lane) == (@stamp(id, row, lane) == stamp) }

  stamps = @stamps[id][row]
  lanes_where(lane => stamps[lane] == stamp)
}

// Returns the lanes that have all of these stamps, one in each byte.
pub inline fn Buckets.lanes_like(self, id: BucketId, stamps: u64) -> Lanes {
  claim every lane in 0..lane_count {
    if lane < @count(id) and @has_stamps(id, lane, stamps) { has_lane(result, lane) }
  }

  var lanes = @used_lanes(id)
  for row in 0..stamped_letters + 1 {
    lanes = in_both(lanes, @lanes_with(id, row, stamp_in(stamps, row)))
  }

  lanes
}

inline fn stamp_in(stamps: u64, row: Int) -> u8 {
  claim result == byte_of(stamps, row)

  u8.wrap(stamps >> (8 * row))
}

// A bucket gets room for this many entries at a time. Doubling would leave more of it unused.
const growth = 8

// Makes room for entries that are about to be added.
pub fn Buckets.reserve(edit self, id: BucketId, count: Size) {
  claim identical(self, old self)

  @all[id].entries.reserve_exact(count.round_up(growth))
}

pub inline fn Buckets.add(edit self, id: BucketId, take entry: Entry<V>, stamps: u64) {
  claim @has_added(old self, Spot { entry, bucket: id, stamps })
  claim if (old self).has_lanes(id) and not (old @spots).has(entry.standing.serial) { @is_valid() }

  spec spot = Spot { entry, bucket: id, stamps }
  edit bucket = @all[id]
  write_stamps(edit @stamps[id], bucket.entries.size, stamps)
  bucket.best = bucket.best.or_better(entry.standing)
  if bucket.entries.size % growth == 0 { bucket.entries.reserve_exact(growth) }
  bucket.entries.push(entry)
  @spots = proof_only(@spots.with_entry(spot.serial(), spot))
}

inline fn write_stamps(edit rows: Stamps, lane: Int, stamps: u64) {
  claim 0 <= lane < lane_count
  claim every row in 0..=stamped_letters {
    every at in 0..lane_count {
      rows[row][at] == if at == lane { byte_of(stamps, row) } else { (old rows)[row][at] }
    }
  }

  for row in 0..stamped_letters + 1 { rows[row][lane] = stamp_in(stamps, row) }
}

inline fn copy_stamps(edit rows: Stamps, source: Int, lane: Int) {
  require 0 <= source < lane_count
  claim every row in 0..=stamped_letters {
    every at in 0..lane_count {
      rows[row][at] == (old rows)[row][if at == lane { source } else { at }]
    }
  }

  for edit row in rows { row[lane] = row[source] }
}

// Moves the last entry into the lane. The caller then has to call `refresh_best`.
pub fn Buckets.remove(edit self, id: BucketId, lane: Int) -> Entry<V> {
  claim @has_removed(old self, id, lane, result) and @fills_gap(old self, id, lane)
  claim @is_settling == old @is_settling
  claim if (old self).has_lanes(id) and id != waiting { @is_valid() }

  copy_stamps(edit @stamps[id], @all[id].entries.size - 1, lane)
  entry = @all[id].entries.swap_remove(lane)
  @spots = proof_only(@spots.without(entry.standing.serial))
  proof if (old self).has_lanes(id) and id != waiting {
    contents(old self, id)
    one_changed(self, old self, id)
  }

  entry
}

// Removes an entry from the waiting bucket and leaves its stamps wrong, so the others have to
// follow.
pub inline fn Buckets.leave_waiting(edit self, lane: Int) -> Entry<V> {
  claim @has_removed(old self, waiting, lane, result) and @fills_gap(old self, waiting, lane)
  claim if (old self).is_valid() { @is_valid() }

  entry = @all[waiting].entries.swap_remove(lane)
  @spots = proof_only(@spots.without(entry.standing.serial))
  @is_settling = proof_only(@count(waiting) > 0)
  proof if (old self).is_valid() {
    rest_is_accounted(@entries(waiting), (old self).entries(waiting), old @spots, waiting, lane)
  }

  entry
}

// Gives an entry a new value and weight. It keeps its serial number.
pub fn Buckets.update(edit self, id: BucketId, lane: Int, take value: V, weight: Int) {
  claim if (old self).has_lanes(id) {
    @has_updated(old self, (old self).serial(id, lane), value, weight)
  }

  @spots = proof_only(updated(@spots, @serial(id, lane), value, weight))
  edit bucket = @all[id]
  was_best = bucket.entries[lane].standing == bucket.best
  bucket.entries[lane].value = value
  bucket.entries[lane].standing.weight = weight
  bucket.best = bucket.best.or_better(bucket.entries[lane].standing)
  proof if (old self).has_lanes(id) {
    contents(old self, id)
    one_changed(self, old self, id)
  }

  if was_best { @refresh_best(id) }
}

pub fn Buckets.refresh_best(edit self, id: BucketId) {
  claim identical(@spots, old @spots)
    and identical(@owners, old @owners)
    and @is_settling == old @is_settling
  claim @keeps_others(old self, -1)
  claim if (old self).is_valid() { @is_valid() }

  @all[id].best = best_of(@all[id].entries)
}

inline fn best_of<V: Owned>(entries: [Entry<V>]) -> Standing {
  claim every entry in entries { not entry.standing.beats(result) }

  var best = no_standing
  for entry in entries { best = best.or_better(entry.standing) }
  best
}

// A pile is a bucket whose entries all have the same key, so that nothing could ever divide them.
// It can be of any size, has no stamps, and keeps the best first.
pub fn Buckets.add_to_pile(edit self, id: BucketId, take entry: Entry<V>) {
  claim @has_added(old self, Spot { entry, bucket: id, stamps: 0 })
  claim if (old self).has_pile(id) and not (old @spots).has(entry.standing.serial) { @is_valid() }

  spec spot = Spot { entry, bucket: id, stamps: 0 }
  edit pile = @all[id]
  pile.best = pile.best.or_better(entry.standing)
  at = pile.entries.partition_point(other => other.standing.beats(entry.standing))
  pile.entries.insert(at, entry)
  @spots = proof_only(@spots.with_entry(spot.serial(), spot))
  proof if (old self).has_pile(id) and not (old @spots).has(spot.serial()) {
    contents(old self, id)
    one_changed(self, old self, id)
  }
}

pub fn Buckets.remove_from_pile(edit self, id: BucketId, at: Int) -> Entry<V> {
  claim @has_removed(old self, id, at, result) and @is_settling == old @is_settling
  claim if (old self).has_pile(id) { @is_valid() }

  edit pile = @all[id]
  entry = pile.entries.remove(at)
  pile.best = pile.entries.first()?.standing else no_standing
  @spots = proof_only(@spots.without(entry.standing.serial))
  proof if (old self).has_pile(id) {
    contents(old self, id)
    one_changed(self, old self, id)
  }

  entry
}

pub fn Buckets.update_in_pile(edit self, id: BucketId, at: Int, take value: V, weight: Int) {
  claim if (old self).has_pile(id) {
    @has_updated(old self, (old self).serial(id, at), value, weight)
  }

  proof if @is_valid() { contents(self, id) }
  before = @remove_from_pile(id, at).standing
  @add_to_pile(id, Entry { standing: Standing { ..before, weight }, value })
}

// Whether the buckets that aren't `open` are empty, and all but bucket 0 are free to be used again.
pub fn Buckets.has_open(self, open: Set<BucketId>) -> Bool {
  closed = List.filled_by(@all.size, id => u32(id)).filter(id => not open.has(id))
  closed.all(id => @all[id].entries.is_empty() and @all[id].best == no_standing)
    and (@free + [no_bucket]).sorted() == closed
}
