// What proofs know of the buckets. None of this is compiled.
//
// - `owners` has each open bucket's node.
// - `spots` says where each entry is, by its serial number.
// - `is_settling` is true while entries are leaving the waiting bucket, whose stamps are then
//   wrong.
part of buckets

pub data Owner { number: Int, is_pile: Bool }

pub data Spot<V: Owned> { entry: Entry<V>, bucket: BucketId, stamps: u64 }

pub spec fn Spot.serial(self) -> Int { @entry.standing.serial }

pub spec fn Entry.updated(self, value: V, weight: Int) -> Entry<V> {
  Entry { standing: Standing { ..@standing, weight }, value }
}

pub spec fn Buckets.entries(self, id: Int) -> [Entry<V>] {
  if 0 <= id < @all.size { @all[id].entries } else { [] }
}

pub spec fn Buckets.count(self, id: Int) -> Int { @entries(id).size }

pub spec fn Buckets.serial(self, id: Int, lane: Int) -> Int {
  if 0 <= lane < @count(id) { @entries(id)[lane].standing.serial } else { -1 }
}

pub spec fn Buckets.stamp(self, id: Int, row: Int, lane: Int) -> u8 {
  if 0 <= id < @stamps.size and 0 <= row <= stamped_letters and 0 <= lane < lane_count {
    @stamps[id][row][lane]
  } else {
    0
  }
}

pub spec fn Buckets.has_stamps(self, id: Int, lane: Int, stamps: u64) -> Bool {
  every row in 0..=stamped_letters { @stamp(id, row, lane) == byte_of(stamps, row) }
}

pub spec fn Buckets.is_pile(self, id: Int) -> Bool {
  @owners.get(id) is some(owner) and owner.is_pile
}

pub spec fn Buckets.is_open(self, id: Int) -> Bool { @is_valid() and @owners.has(id) }

pub spec fn Buckets.has_lanes(self, id: Int) -> Bool { @is_open(id) and not @is_pile(id) }

pub spec fn Buckets.has_pile(self, id: Int) -> Bool { @is_valid() and @is_pile(id) }

// Whether these are the entries that `spots` has in a bucket, each of them once.
pub spec fn is_accounted<V: Owned>(
  entries: [Entry<V>],
  spots: SpecMap<Int, Spot<V>>,
  id: Int,
) -> Bool {
  (every entry in entries {
    spots.get(entry.standing.serial) is some(spot)
      and spot.bucket == id
      and identical(spot.entry, entry)
  })
    and has_no_repeats(entries)
    and every serial: Int {
      if spots.get(serial) is some(spot) and spot.bucket == id {
        any entry in entries { entry.standing.serial == serial }
      }
    }
}

pub spec fn has_no_repeats<V: Owned>(entries: [Entry<V>]) -> Bool {
  every later in 0..entries.size {
    every at in 0..later {
      entries[at].standing.serial != entries[later].standing.serial
    }
  }
}

pub spec fn is_best_first<V: Owned>(entries: [Entry<V>]) -> Bool {
  every later in 0..entries.size {
    every at in 0..later { not entries[later].standing.beats(entries[at].standing) }
  }
}

pub spec fn Buckets.is_in_order(self, id: Int) -> Bool {
  entries = @entries(id)
  is_accounted(entries, @spots, id)
    and (entries.size == 0 or @owners.has(id))
    and (every entry in entries { not entry.standing.beats(@all[id].best) })
    and if @is_pile(id) {
      is_best_first(entries) and every entry in entries {
        @spots.get(entry.standing.serial) is some(spot) and spot.stamps == 0
      }
    } else {
      entries.size <= lane_count
        and ((id == waiting and @is_settling) or every lane in 0..entries.size {
          @spots.get(entries[lane].standing.serial) is some(spot)
            and @has_stamps(id, lane, spot.stamps)
        })
    }
}

spec fn Buckets.is_right(self, id: Int) -> Bool {
  opaque

  @is_in_order(id)
}

pub spec fn Buckets.is_valid(self) -> Bool {
  opaque

  claim if result { @has_basics() }

  @has_basics()
    and (every id in @free { waiting < id < @all.size and not @owners.has(id) })
    and (every later in 0..@free.size {
      every at in 0..later { @free[at] != @free[later] }
    })
    and every id: Int { @is_right(id) }
}

pub spec fn Buckets.has_basics(self) -> Bool {
  waiting < @all.size == @stamps.size
    and @owners.get(waiting) == Owner { number: 0, is_pile: false }
    and (not @is_settling or @count(waiting) > 0)
    and (every id: Int {
      if @owners.has(id) { no_bucket < id < @all.size }
    })
}

pub proof fn contents<V: Owned>(buckets: Buckets<V>, id: Int) {
  require buckets.is_valid(), Int.min_value() <= id <= Int.max_value()
  claim buckets.is_in_order(id)
}

pub proof fn spots_are_open<V: Owned>(buckets: Buckets<V>) {
  require buckets.is_valid()
  claim every serial: Int {
    if buckets.spots.get(serial) is some(spot) {
      spot.serial() == serial and buckets.owners.has(spot.bucket) and buckets.count(spot.bucket) > 0
    }
  } by {
    contents(buckets, buckets.spots[serial].bucket)
  }
}

// Whether each bucket but one has the entries that it had.
pub spec fn Buckets.keeps_others(self, earlier: Buckets<V>, id: Int) -> Bool {
  every other: Int {
    other == id or identical(@entries(other), earlier.entries(other))
  }
}

pub spec fn Buckets.has_added(self, earlier: Buckets<V>, spot: Spot<V>) -> Bool {
  identical(@spots, earlier.spots.with_entry(spot.serial(), spot))
    and identical(@owners, earlier.owners)
    and @is_settling == earlier.is_settling
    and @keeps_others(earlier, spot.bucket)
    and @count(spot.bucket) == earlier.count(spot.bucket) + 1
}

pub spec fn Buckets.has_removed(
  self,
  earlier: Buckets<V>,
  id: Int,
  lane: Int,
  entry: Entry<V>,
) -> Bool {
  0 <= lane < earlier.count(id)
    and identical(entry, earlier.entries(id)[lane])
    and identical(@spots, earlier.spots.without(entry.standing.serial))
    and identical(@owners, earlier.owners)
    and @keeps_others(earlier, id)
    and @count(id) == earlier.count(id) - 1
}

// Whether the last entry has moved to a lane, and no other has moved.
pub spec fn Buckets.fills_gap(self, earlier: Buckets<V>, id: Int, lane: Int) -> Bool {
  every at in 0..@count(id) {
    @serial(id, at) == earlier.serial(id, if at == lane { @count(id) } else { at })
  }
}

pub spec fn updated<V: Owned>(
  spots: SpecMap<Int, Spot<V>>,
  serial: Int,
  value: V,
  weight: Int,
) -> SpecMap<Int, Spot<V>> {
  spot = spots.get(serial) else return spots
  spots.with_entry(serial, Spot { ..spot, entry: spot.entry.updated(value, weight) })
}

pub spec fn Buckets.has_updated(
  self,
  earlier: Buckets<V>,
  serial: Int,
  value: V,
  weight: Int,
) -> Bool {
  @is_valid()
    and identical(@owners, earlier.owners)
    and @is_settling == earlier.is_settling
    and @count(waiting) == earlier.count(waiting)
    and earlier.spots.has(serial)
    and every other: Int {
      identical(@spots.get(other), updated(earlier.spots, serial, value, weight).get(other))
    }
}

pub spec fn Buckets.is_in(self, serial: Int, id: Int) -> Bool {
  @spots.get(serial) is some(spot) and spot.bucket == id
}

proof fn one_changed<V: Owned>(buckets: Buckets<V>, earlier: Buckets<V>, id: BucketId) {
  require earlier.is_valid(), buckets.is_in_order(id)
  require buckets.all.size == earlier.all.size, buckets.stamps.size == earlier.stamps.size
  require identical(buckets.owners, earlier.owners), identical(buckets.free, earlier.free)
  require every other in 0..buckets.all.size {
    other == id
      or (identical(buckets.all[other], earlier.all[other])
        and identical(buckets.stamps[other], earlier.stamps[other]))
  }

  require if id == waiting {
    not buckets.is_settling or buckets.count(id) > 0
  } else {
    buckets.is_settling == earlier.is_settling
  }

  require every serial: Int {
    identical(buckets.spots.get(serial), earlier.spots.get(serial))
      or ((buckets.is_in(serial, id) or not buckets.spots.has(serial))
        and (earlier.is_in(serial, id) or not earlier.spots.has(serial)))
  }

  claim buckets.is_valid()

  unfold earlier.is_valid()
}

proof fn rest_is_accounted<V: Owned>(
  entries: [Entry<V>],
  was: [Entry<V>],
  spots: SpecMap<Int, Spot<V>>,
  id: BucketId,
  lane: Int,
) {
  require is_accounted(was, spots, id), 0 <= lane < was.size, entries.size == was.size - 1
  require every at in 0..entries.size {
    identical(entries[at], was[if at == lane { entries.size } else { at }])
  }

  claim is_accounted(entries, spots.without(was[lane].standing.serial), id)
}

// Whether these are the entries of the buckets before `end`, each of them once.
pub spec fn Buckets.is_listed(self, entries: [Entry<V>], end: Int) -> Bool {
  (every entry in entries {
    @spots.get(entry.standing.serial) is some(spot)
      and spot.bucket < end
      and identical(spot.entry, entry)
  })
    and has_no_repeats(entries)
    and every serial: Int {
      if @spots.get(serial) is some(spot) and spot.bucket < end {
        any entry in entries { entry.standing.serial == serial }
      }
    }
}
