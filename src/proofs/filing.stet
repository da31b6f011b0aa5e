// What's proved of a tree between calls. None of this is compiled.
part of tree

// Whether the tree holds just the entries of its catalog, and each is where a search will look.
pub spec fn Tree.is_valid(self) -> Bool {
  @catalog.is_valid(@names) and @filing().is_valid() and not @buckets.is_settling and @is_known()
}

// Whether the filter knows every key, and the hints know all that aren't waiting.
pub spec fn Tree.is_known(self) -> Bool {
  every serial: Int {
    if @catalog.entries.has(serial) {
      @seen.has(@names.key_at(serial))
        and (@buckets.is_in(serial, waiting) or @hints.covers(@names.key_at(serial)))
    }
  }
}

// Whether nothing has changed but the nodes and the buckets.
spec fn Tree.is_rearranged(self, earlier: Tree<V>) -> Bool {
  identical(self, Tree { ..earlier, nodes: @nodes, buckets: @buckets })
}

spec fn Home.is_for(self, nodes: Nodes, key: PackedKey) -> Bool {
  nodes.is_on_way(@id, key, @depth) and nodes.shape.is_home(nodes.number_of(@id), key)
}

spec fn Tree.is_place(self, place: Place, serial: Int) -> Bool {
  @is_lane_of(serial, place.bucket, place.at)
    and (place.bucket == waiting
      or (@nodes.has(place.id) and @nodes.load(@nodes.number_of(place.id)).bucket == place.bucket))
}

spec fn Tree.is_lane_of(self, serial: Int, id: Int, at: Int) -> Bool {
  0 <= at < @buckets.count(id)
    and @buckets.serial(id, at) == serial
    and serial != nobody
    and id != no_bucket
}

// Whether an entry has this name and a value that's wanted.
pub spec fn Tree.is_sought(self, serial: Int, name: [u8], is_wanted: pure fn(V) -> Bool) -> Bool {
  @catalog.entries.get(serial) is some(entry)
    and @names.name_at(serial) == name
    and is_wanted(entry.value)
}

spec fn Tree.is_place_for(self, place: Place, name: [u8], is_wanted: pure fn(V) -> Bool) -> Bool {
  serial = @buckets.serial(place.bucket, place.at)
  @is_place(place, serial) and @is_sought(serial, name, is_wanted)
}

// Whether this is an answer to where in a bucket such an entry is.
spec fn Tree.is_lookup_in(
  self,
  id: Int,
  lane: Int?,
  name: [u8],
  is_wanted: pure fn(V) -> Bool,
) -> Bool {
  if lane is some(at) {
    serial = @buckets.serial(id, at)
    @is_lane_of(serial, id, at) and @is_sought(serial, name, is_wanted)
  } else {
    every serial: Int {
      not (@buckets.is_in(serial, id) and @is_sought(serial, name, is_wanted))
    }
  }
}

spec fn Tree.owner(self, id: NodeId) -> Owner {
  Owner { number: @nodes.number_of(id), is_pile: @nodes.load(@nodes.number_of(id)).is_pile }
}

// The parts of a tree that say where its entries are.
pub spec data Filing<V: Owned> {
  nodes: Nodes,
  buckets: Buckets<V>,
  names: Names,
  entries: SpecMap<Int, Entry<V>>,
}

pub spec fn Tree.filing(self) -> Filing<V> {
  Filing { nodes: @nodes, buckets: @buckets, names: @names, entries: @catalog.entries }
}

// Stands for no entry or no node, in place of its number.
pub const nobody = -1

pub spec fn Filing.is_valid(self) -> Bool {
  @is_kept(nobody) and @is_at_home() and @is_bounded(nobody) and @nodes.is_heap()
}

pub spec fn Filing.key(self, serial: Int) -> PackedKey { @names.key_at(serial) }

// The number of the node whose bucket has an entry. It's `nobody` while the entry is waiting.
pub spec fn Filing.holder(self, serial: Int) -> Int {
  spot = @buckets.spots.get(serial) else return nobody
  if spot.bucket != waiting and @buckets.owners.get(spot.bucket) is some(owner) {
    owner.number
  } else {
    nobody
  }
}

// Whether each entry is in a bucket on the way to its key, apart from one that's being moved.
pub spec fn Filing.is_kept(self, moving: Int) -> Bool {
  opaque

  claim if result { @nodes.is_valid() and @buckets.is_valid() }

  @nodes.is_valid()
    and @buckets.is_valid()
    and @is_wired()
    and (every serial: Int {
      if @entries.has(serial) { @names.has(serial) and @key(serial).is_valid() }
    })
    and (every serial: Int {
      @buckets.spots.has(serial) == (@entries.has(serial) and serial != moving)
    })
    and every serial: Int {
      if @buckets.spots.has(serial) { @is_filed(serial) }
    }
}

// Whether the open buckets are those of the nodes, and no two nodes share one.
pub spec fn Filing.is_wired(self) -> Bool {
  (every number in 0..@nodes.shape.size() { @owns_its_bucket(number) }) and every id: Int {
    if id != waiting and @buckets.owners.get(id) is some(owner) {
      0 <= owner.number < @nodes.shape.size() and @nodes.load(owner.number).bucket == id
    }
  }
}

pub spec fn Filing.owns_its_bucket(self, number: Int) -> Bool {
  load = @nodes.load(number)
  load.bucket == no_bucket
    or (load.bucket != waiting
      and @buckets.owners.get(load.bucket) is some(owner)
      and owner.number == number
      and owner.is_pile == load.is_pile)
}

pub spec fn Filing.is_filed(self, serial: Int) -> Bool {
  spot = @buckets.spots.get(serial) else return false
  (key, number) = (@key(serial), @holder(serial))
  (load, depth) = (@nodes.load(number), @nodes.shape.depth(number))
  identical(@entries.get(serial), some(spot.entry))
    and if spot.bucket == waiting {
      is_lane_for(spot.stamps, key, 0)
    } else {
      @nodes.shape.leads_to(number, key)
        and (load.is_pile
          or (is_lane_for(spot.stamps, key, depth) and has_letter(load.letters, key.letter(depth))))
    }
}

pub spec fn is_lane_for(stamps: u64, key: PackedKey, depth: Int) -> Bool {
  opaque

  (every row in 0..stamped_letters { byte_of(stamps, row) == key.stamp(depth + row) })
    and byte_of(stamps, stamped_letters) == byte_of(key.hash(), stamped_letters)
}

pub spec fn Filing.is_at_home(self) -> Bool {
  every serial: Int {
    @holder(serial) == nobody or @nodes.shape.is_home(@holder(serial), @key(serial))
  }
}

// Whether no entry beats its node's best, apart from one that has just changed.
pub spec fn Filing.is_bounded(self, changed: Int) -> Bool {
  every serial: Int {
    if serial != changed and @holder(serial) != nobody and @entries.get(serial) is some(entry) {
      not entry.standing.beats(@nodes.load(@holder(serial)).best)
    }
  }
}

// Whether each entry is at home, apart from those that have yet to go down to a new child.
spec fn Filing.is_moving(self, parent: Int, child: Int) -> Bool {
  @is_kept(nobody)
    and @is_bounded(nobody)
    and @nodes.is_heap()
    and @nodes.shape.is_child(child, parent)
    and child != parent
    and every serial: Int {
      is_late = @holder(serial) == parent and @nodes.shape.leads_to(child, @key(serial))
      @holder(serial) == nobody
        or @nodes.shape.is_home(if is_late { child } else { @holder(serial) }, @key(serial))
    }
}

// Whether the nodes are where they were with the same bests, and no entry but one has moved.
spec fn Filing.is_like(self, earlier: Filing<V>, moved: Int) -> Bool {
  @nodes.has_layout_of(earlier.nodes)
    and (@nodes.is_heap() or not earlier.nodes.is_heap())
    and (every number in 0..@nodes.shape.size() {
      @nodes.load(number).best == earlier.nodes.load(number).best
    })
    and every serial: Int { serial == moved or @holder(serial) == earlier.holder(serial) }
}

// Whether every node but one has the bucket that it had, and the same entries are waiting.
spec fn Filing.only_touched(self, earlier: Filing<V>, touched: Int) -> Bool {
  @has_waiting_of(earlier) and every number in 0..@nodes.shape.size() {
    load = earlier.nodes.load(number)
    number == touched
      or (@nodes.load(number) == load
        and (load.bucket == no_bucket
          or identical(@buckets.entries(load.bucket), earlier.buckets.entries(load.bucket))))
  }
}

spec fn Filing.has_waiting_of(self, earlier: Filing<V>) -> Bool {
  identical(@buckets.entries(waiting), earlier.buckets.entries(waiting))
    and @buckets.is_settling == earlier.buckets.is_settling
}

// Whether an entry has left its bucket, and the others are as they should be.
spec fn Filing.is_lent(self, entry: Entry<V>) -> Bool {
  @is_kept(entry.standing.serial) and identical(@entries.get(entry.standing.serial), some(entry))
}

pub spec fn Filing.key_in(self, id: Int, lane: Int) -> PackedKey { @key(@buckets.serial(id, lane)) }

// Whether these are the homes of the waiting entries, and the stamps that they'll have there.
spec fn Filing.are_homes(self, homes: [Home], stamps: [u64]) -> Bool {
  @buckets.count(waiting) == stamps.size <= homes.size and every lane in 0..stamps.size {
    homes[lane].is_for(@nodes, @key_in(waiting, lane))
      and is_lane_for(stamps[lane], @key_in(waiting, lane), homes[lane].depth)
  }
}

// The depth that a bucket's stamps start at.
pub spec fn Filing.depth_of(self, id: Int) -> Int {
  if @buckets.owners.get(id) is some(owner) { @nodes.shape.depth(owner.number) } else { 0 }
}

pub proof fn in_lane<V: Owned>(filing: Filing<V>, id: BucketId, lane: Int) {
  require filing.is_kept(nobody), 0 <= lane < filing.buckets.count(id)

  serial = filing.buckets.serial(id, lane)
  key = filing.key(serial)
  claim filing.buckets.is_in(serial, id)
    and filing.buckets.owners.has(id)
    and filing.is_filed(serial)
    and filing.names.has(serial)
    and key.is_valid()
  claim identical(filing.entries.get(serial), some(filing.buckets.entries(id)[lane]))

  contents(filing.buckets, id)
}

pub proof fn stamps_of_lane<V: Owned>(filing: Filing<V>, id: BucketId, lane: Int) {
  require filing.is_kept(nobody),
    0 <= lane < filing.buckets.count(id),
    not filing.buckets.is_pile(id),
    id != waiting or not filing.buckets.is_settling

  key = filing.key_in(id, lane)
  claim lane < lane_count
  claim every row in 0..stamped_letters {
    filing.buckets.stamp(id, row, lane) == key.stamp(filing.depth_of(id) + row)
  }

  claim every stamps: u64 {
    if is_lane_for(stamps, key, filing.depth_of(id)) { filing.buckets.has_stamps(id, lane, stamps) }
  }

  in_lane(filing, id, lane)
  contents(filing.buckets, id)
}

// The entries that a node holds are those in its bucket.
pub proof fn bucket_of<V: Owned>(filing: Filing<V>, number: Int) {
  require filing.is_kept(nobody), 0 <= number < filing.nodes.shape.size()

  id = filing.nodes.load(number).bucket
  claim filing.owns_its_bucket(number) and (id != no_bucket or filing.buckets.count(id) == 0)
  claim every serial: Int {
    (filing.holder(serial) == number) == filing.buckets.is_in(serial, id)
  }
}

pub spec fn lane_of<V: Owned>(buckets: Buckets<V>, serial: Int) -> Int {
  opaque

  claim if buckets.is_valid() and buckets.spots.get(serial) is some(spot) {
    0 <= result < buckets.count(spot.bucket) and buckets.serial(spot.bucket, result) == serial
  }

  spot = buckets.spots.get(serial) else return 0
  proof if buckets.is_valid() { contents(buckets, spot.bucket) }
  buckets.entries(spot.bucket).find_where(entry => entry.standing.serial == serial) else 0
}

pub proof fn is_somewhere<V: Owned>(filing: Filing<V>, serial: Int) {
  require filing.is_kept(nobody)
  claim if filing.entries.has(serial) {
    filing.is_filed(serial) and filing.names.has(serial) and filing.key(serial).is_valid()
  } else {
    not filing.buckets.spots.has(serial)
  }
}

proof fn same_bests(nodes: Nodes, earlier: Nodes) {
  require nodes.has_layout_of(earlier),
    every number in 0..nodes.shape.size() { nodes.load(number).best == earlier.load(number).best }
  claim nodes.is_heap() or not earlier.is_heap()
}

// A node's best can be anything from its children's to its parent's.
proof fn new_best(nodes: Nodes, earlier: Nodes, number: Int) {
  best = nodes.load(number).best

  require earlier.is_heap(),
    nodes.has_new_load(earlier, number, nodes.load(number)),
    0 <= number < nodes.shape.size()
  require not best.beats(earlier.load(number).best)
    or not best.beats(earlier.load(nodes.shape.parent(number)).best)
  require not earlier.load(number).best.beats(best) or every child in 1..nodes.shape.size() {
    nodes.shape.parent(child) != number or not earlier.load(child).best.beats(best)
  }

  claim nodes.is_heap()
}

proof fn taking_out<V: Owned>(
  filing: Filing<V>,
  earlier: Filing<V>,
  id: BucketId,
  lane: Int,
  entry: Entry<V>,
) {
  require earlier.is_kept(nobody), identical(filing, Filing { ..earlier, buckets: filing.buckets })
  require filing.buckets.is_valid(), filing.buckets.has_removed(earlier.buckets, id, lane, entry)
  claim filing.is_lent(entry)
    and filing.is_like(earlier, entry.standing.serial)
    and filing.holder(entry.standing.serial) == nobody
  claim filing.names.has(entry.standing.serial) and filing.key(entry.standing.serial).is_valid()
}

proof fn forgetting<V: Owned>(filing: Filing<V>, earlier: Filing<V>, serial: Int) {
  require earlier.is_kept(serial), filing.names.has_records_of(earlier.names)
  require identical(filing, Filing {
    ..earlier,
    names: filing.names,
    entries: earlier.entries.without(serial),
  })

  claim filing.is_kept(nobody)
}

proof fn updating<V: Owned>(
  filing: Filing<V>,
  earlier: Filing<V>,
  serial: Int,
  value: V,
  weight: Int,
) {
  require earlier.is_valid(),
    filing.buckets.has_updated(earlier.buckets, serial, value, weight),
    earlier.entries.has(serial)
  require identical(filing, Filing {
    ..earlier,
    buckets: filing.buckets,
    entries: earlier.entries.with_entry(serial, earlier.entries[serial].updated(value, weight)),
  })

  claim every other: Int {
    filing.holder(other) == earlier.holder(other)
      and filing.buckets.is_in(other, waiting) == earlier.buckets.is_in(other, waiting)
  }

  claim filing.is_kept(nobody) and filing.is_at_home() and filing.is_bounded(serial)
}

spec fn Tree.can_add(self, name: [u8], key: PackedKey, value: V) -> Bool {
  @is_valid() and key.is_for(name) and find_row(@catalog.rows, name, value) is none
}

proof fn arriving<V: Owned>(filing: Filing<V>, earlier: Filing<V>, spot: Spot<V>) {
  serial = spot.serial()

  require earlier.is_valid(),
    identical(filing.nodes, earlier.nodes),
    filing.names.has_added(earlier.names, serial)
  require filing.buckets.is_valid(),
    filing.buckets.has_added(earlier.buckets, spot),
    spot.bucket == waiting
  require filing.key(serial).is_valid(), is_lane_for(spot.stamps, filing.key(serial), 0)
  require identical(filing.entries, earlier.entries.with_entry(serial, spot.entry))

  claim every other: Int {
    if earlier.entries.has(other) { other != serial and filing.key(other) == earlier.key(other) }
  }

  claim filing.is_valid()

  prove every other: Int { filing.holder(other) == earlier.holder(other) }
}

proof fn growing<V: Owned>(filing: Filing<V>, earlier: Filing<V>, parent: NodeId, id: NodeId) {
  require earlier.is_valid(),
    identical(filing, Filing { ..earlier, nodes: filing.nodes }),
    filing.nodes.is_heap(),
    id < filing.nodes.all.size
  require filing.nodes.has_new_node(earlier.nodes, parent, id, filing.nodes.all[id]),
    filing.nodes.all[id].bucket == no_bucket
  claim filing.is_moving(earlier.nodes.number_of(parent), filing.nodes.number_of(id))

  prove filing.is_kept(nobody)

  (shape, above, child) =
    (filing.nodes.shape, earlier.nodes.number_of(parent), filing.nodes.number_of(id))
  prove every serial: Int {
    is_late = filing.holder(serial) == above and shape.leads_to(child, filing.key(serial))
    filing.holder(serial) == nobody
      or shape.is_home(if is_late { child } else { filing.holder(serial) }, filing.key(serial))
  } by {
    home_after_growth(shape, earlier.nodes.shape, above, filing.holder(serial), filing.key(serial))
  }
}

proof fn only_bests_changed<V: Owned>(filing: Filing<V>, earlier: Filing<V>, moving: Int) {
  require earlier.is_kept(moving),
    identical(filing, Filing { ..earlier, nodes: filing.nodes }),
    filing.nodes.has_layout_of(earlier.nodes)
  require every number in 0..filing.nodes.shape.size() {
    filing.nodes.load(number)
      == Load { ..earlier.nodes.load(number), best: filing.nodes.load(number).best }
  }

  claim filing.is_kept(moving)
}

// Whether this is one of the tree's entries, and has this name.
pub spec fn Tree.has_named(self, entry: Entry<V>, name: [u8]) -> Bool {
  identical(@catalog.entries.get(entry.standing.serial), some(entry))
    and @names.name_at(entry.standing.serial) == name
}

proof fn same_name_same_key<V: Owned + Equal>(tree: Tree<V>, name: [u8], key: PackedKey) {
  require tree.is_valid(), key.is_for(name)
  claim every serial: Int {
    if tree.catalog.entries.has(serial) and tree.names.name_at(serial) == name {
      tree.names.key_at(serial) == key
    }
  } by {
    unfold tree.catalog.is_valid(tree.names)
  }
}

// The rest is for making room in a full bucket.

pub spec fn Filing.bucket_at(self, id: NodeId) -> BucketId {
  @nodes.load(@nodes.number_of(id)).bucket
}

// Whether a node has a bucket that isn't a pile.
spec fn Filing.has_lanes(self, id: NodeId) -> Bool {
  @nodes.has(id) and @bucket_at(id) != no_bucket and not @nodes.load(@nodes.number_of(id)).is_pile
}

// Whether a node still has a bucket, with nothing in it.
spec fn Filing.is_emptied(self, id: NodeId) -> Bool {
  @nodes.has(id) and @bucket_at(id) != no_bucket and @buckets.count(@bucket_at(id)) == 0
}

spec fn Filing.is_full(self, home: Home) -> Bool {
  @has_lanes(home.id)
    and @nodes.shape.depth(@nodes.number_of(home.id)) == home.depth
    and @buckets.count(@bucket_at(home.id)) == lane_count
}

spec fn Filing.is_crowded(self, home: Home) -> Bool { @is_valid() and @is_full(home) }

spec fn Filing.are_lanes_with(self, home: Home, letter: Letter, lanes: Lanes) -> Bool {
  has_lane(lanes, first_lane(lanes)) and every lane in 0..lane_count {
    has_lane(lanes, lane) == (@key_in(@bucket_at(home.id), lane).letter(home.depth) == letter)
  }
}

spec fn Filing.can_move(self, parent: NodeId, child: NodeId) -> Bool {
  @has_lanes(parent)
    and @nodes.has(child)
    and @is_moving(@nodes.number_of(parent), @nodes.number_of(child))
}

// Whether these are the lanes of a full bucket whose keys a child leads to.
spec fn Filing.are_late(self, home: Home, child: NodeId, lanes: Lanes) -> Bool {
  @is_full(home) and every lane in 0..lane_count {
    has_lane(lanes, lane)
      == @nodes.shape.leads_to(@nodes.number_of(child), @key_in(@bucket_at(home.id), lane))
  }
}

// Whether a key has a label's first `size` stamps at `depth`.
spec fn fits(key: PackedKey, depth: Int, label: u64, size: Int) -> Bool {
  every at in 0..size { byte_of(label, at) == key.stamp(depth + at) }
}

proof fn keys_at_home<V: Owned>(filing: Filing<V>, number: Int) {
  require filing.is_valid(), 0 <= number < filing.nodes.shape.size()

  id = filing.nodes.load(number).bucket
  claim every lane in 0..filing.buckets.count(id) {
    filing.key_in(id, lane).is_valid()
      and filing.nodes.shape.is_home(number, filing.key_in(id, lane))
  } by {
    in_lane(filing, id, lane)
  }
}

proof fn new_label_leads(nodes: Nodes, id: NodeId, wanted: Node) {
  number = nodes.number_of(id)
  depth = nodes.shape.depth(nodes.shape.parent(number))

  require nodes.has(id),
    number > 0,
    depth <= Int.max_value(),
    nodes.all[id].letter == wanted.letter,
    nodes.all[id].label_size <= wanted.label_size
  require every at in 0..nodes.all[id].label_size {
    byte_of(nodes.all[id].label, at) == byte_of(wanted.label, at)
  }

  claim every key: PackedKey {
    if nodes.shape.leads_to(nodes.shape.parent(number), key)
        and (key.letter(depth) != wanted.letter
          or fits(key, depth, wanted.label, wanted.label_size)) {
      nodes.shape.leads_to(number, key) == (key.letter(depth) == wanted.letter)
    }
  } by {
    label_fits(nodes, number, key)
  }
}

proof fn none_are_late<V: Owned>(filing: Filing<V>, parent: NodeId, child: NodeId) {
  id = filing.bucket_at(parent)

  require filing.can_move(parent, child)
  require every lane in 0..filing.buckets.count(id) {
    not filing.nodes.shape.leads_to(filing.nodes.number_of(child), filing.key_in(id, lane))
  }

  claim filing.is_valid()

  prove every serial: Int {
    if filing.buckets.is_in(serial, id) {
      not filing.nodes.shape.leads_to(filing.nodes.number_of(child), filing.key(serial))
    }
  } by {
    prove filing.buckets.serial(id, lane_of(filing.buckets, serial)) == serial
  }
}
