// New entries wait in a bucket of their own until it's full, and then go to their homes together.
//
// Storing one entry is a chain of reads that each miss the cache. For a batch, each link of all the
// chains is asked for at once. Until then, lookups and searches check the waiting bucket too.
part of tree

// Stores an entry that's new.
inline fn Tree.arrive(edit self, name: [u8], key: PackedKey, take value: V, weight: Int) {
  claim if (old self).can_add(name, key, value) {
    @is_valid()
      and identical(@catalog.rows, (old @catalog).rows + [Row { phrase: name, value, weight }])
  }

  @add_waiting(name, key, value, weight)
  if @buckets.all[waiting].entries.size == lane_count { @settle() }
}

// The waiting entries' stamps are those that they'd have at the root.
inline fn Tree.add_waiting(edit self, name: [u8], key: PackedKey, take value: V, weight: Int) {
  claim if (old self).can_add(name, key, value) {
    @is_valid()
      and identical(@catalog.rows, (old @catalog).rows + [Row { phrase: name, value, weight }])
  }

  spec (was, is_sound) = (@filing(), @can_add(name, key, value))
  serial = @names.add(name, key)
  entry = Entry { standing: Standing { weight, serial }, value }
  proof if is_sound { adding_is_valid(@catalog, was.names, @names, name, entry) }

  @catalog = proof_only(@catalog.with_entry(name, entry))
  @seen.add(key)
  @hints.prefetch(key)
  stamps = lane_stamps(key, 0)
  spec spot = Spot { entry, bucket: waiting, stamps }
  proof if is_sound { is_somewhere(was, serial) }
  @buckets.add(waiting, entry, stamps)
  proof if is_sound { arriving(@filing(), was, spot) }
}

// Moves the waiting entries to their homes.
simd fn Tree.settle(edit self) {
  claim identical(@catalog, old @catalog)
  claim if (old self).is_valid() {
    @is_valid() and every serial: Int { not @buckets.is_in(serial, waiting) }
  }

  spec is_sound = @is_valid()
  count = @buckets.all[waiting].entries.size
  keys = waiting_keys(@buckets, @names)
  proof if is_sound {
    prove every lane in 0..count {
      keys[lane] == @filing().key_in(waiting, lane) and keys[lane].is_valid()
    } by {
      in_lane(@filing(), waiting, lane)
    }
  }

  add_hints(edit @hints, keys)
  proof if is_sound {
    prove every serial: Int {
      if @catalog.entries.has(serial) { @hints.covers(@names.key_at(serial)) }
    } by {
      prove not @buckets.is_in(serial, waiting)
        or keys[lane_of(@buckets, serial)] == @names.key_at(serial)
    }
  }

  homes = homes_of(@nodes, keys)
  @prefetch_buckets(homes[..count])
  stamps = stamps_at_homes(keys, homes)

  // Making room in a bucket can move nodes, so the entries that need that come last.
  @settle_where_roomy(homes, stamps)
  @settle_the_rest()
  proof if is_sound { spots_are_open(@buckets) }
  if @hints.added > @hints.room() { @grow_tables() }
}

inline fn waiting_keys<V: Owned>(buckets: Buckets<V>, names: Names) -> List<PackedKey> {
  from names

  claim result.size == buckets.count(waiting)
  claim every lane in 0..result.size {
    if names.has(buckets.serial(waiting, lane)) {
      result[lane] == names.key_at(buckets.serial(waiting, lane))
    }
  }

  buckets.all[waiting].entries.map(entry => names.key(entry.standing.serial))
}

inline fn add_hints(edit hints: Hints, keys: [PackedKey]) {
  claim every key in keys {
    if key.is_valid() { hints.covers(key) }
  }

  claim every key: PackedKey {
    if (old hints).covers(key) { hints.covers(key) }
  }

  for key in keys { hints.add(key) }
}

inline fn stamps_at_homes(keys: [PackedKey], homes: [Home]) -> List<u64> {
  require keys.size <= homes.size
  claim result.size == keys.size
  claim every lane in 0..keys.size {
    if keys[lane].is_valid() and homes[lane].depth >= 0 {
      is_lane_for(result[lane], keys[lane], homes[lane].depth)
    }
  }

  List.filled_by(keys.size, lane => lane_stamps(keys[lane], homes[lane].depth))
}

inline fn Tree.settle_where_roomy(edit self, homes: [Home], stamps: [u64]) {
  require stamps.size <= homes.size
  spec was = (old self).filing()
  spec is_sound = was.is_valid() and was.are_homes(homes, stamps)

  claim @is_rearranged(old self)
  claim if is_sound { @filing().is_valid() }

  for lane in reverse 0..stamps.size {
    invariant if is_sound { @filing().is_valid() and @nodes.has_layout_of(was.nodes) }
    invariant if is_sound {
      lane <= @buckets.count(waiting) and every at in 0..lane {
        @buckets.serial(waiting, at) == was.buckets.serial(waiting, at)
      }
    }

    if not @is_full(homes[lane].id) { @move_in(lane, homes[lane], stamps[lane]) }
  }
}

inline fn Tree.settle_the_rest(edit self) {
  spec is_sound = (old self).filing().is_valid()

  claim @is_rearranged(old self)
  claim if is_sound { @filing().is_valid() and @buckets.count(waiting) == 0 }

  for lane in reverse 0..@buckets.all[waiting].entries.size {
    invariant if is_sound { @filing().is_valid() and @buckets.count(waiting) == lane }

    proof if is_sound { in_lane(@filing(), waiting, lane) }
    serial = @buckets.all[waiting].entries[lane].standing.serial
    home = @home_with_room(serial)
    @move_in(lane, home, lane_stamps(@names.key(serial), home.depth))
  }

  @buckets.refresh_best(waiting)
}

// Takes all the waiting keys down the tree together, a node at a time.
inline fn homes_of(nodes: Nodes, keys: [PackedKey]) -> [Home; lane_count] {
  require keys.size <= lane_count
  claim every lane in 0..keys.size {
    if nodes.is_valid() and keys[lane].is_valid() { result[lane].is_for(nodes, keys[lane]) }
  }

  var steps = [Step {}; lane_count], going: Lanes = 0
  for lane, key in keys {
    invariant every at in 0..lane_count {
      if at < lane {
        steps[at].is_for(nodes, keys[at], has_lane(going, at)) and steps[at].home.depth == 0
      } else {
        not has_lane(going, at)
      }
    }

    going = with_lane_if(going, lane, steps[lane].aim(nodes, key, Home { id: root, depth: 0 }))
  }

  spec var rounds = 0
  while going != 0 {
    invariant every at in 0..lane_count {
      if has_lane(going, at) { steps[at].home.depth >= rounds }
    }

    invariant every at in 0..lane_count {
      if at < keys.size { steps[at].is_for(nodes, keys[at], has_lane(going, at)) }
    }

    decreases Int.max_value() - rounds

    prove has_lane(going, first_lane(going))
    var left = going
    while left != 0 {
      invariant every at in 0..lane_count { has_lane(going, at) or not has_lane(left, at) }
      invariant every at in 0..lane_count {
        if has_lane(going, at) { steps[at].home.depth >= rounds + Int(not has_lane(left, at)) }
      }

      decreases left

      lane = first_lane(left)
      left = without_first(left)
      if not steps[lane].go_on(nodes, keys[lane]) { going = without_lane(going, lane) }
    }

    spec rounds += 1
  }

  var homes = [Home { id: root, depth: 0 }; lane_count]
  for lane in 0..lane_count { homes[lane] = steps[lane].home }

  homes
}

// How far a waiting key has got, its next stamps, and the child that it goes to if they're its
// label.
data Step { home: Home = Home { id: root, depth: 0 }, stamps: u64 = 0, child: NodeId = root }

// Sets out from a node, and returns whether there's a child to try.
inline fn Step.aim(edit self, nodes: Nodes, key: PackedKey, home: Home) -> Bool {
  claim @home == home
  claim @is_for(nodes, key, result)
    or (nodes.is_valid() and key.is_valid() and not nodes.is_on_way(home.id, key, home.depth))

  (@home, @stamps) = (home, key.stamps_at(home.depth))
  proof if nodes.is_on_way(home.id, key, home.depth) {
    children_that_lead(nodes, home.id, key, @stamps)
  }

  @child = nodes.child_toward(home.id, key, home.depth, @stamps) else return false
  nodes.all.prefetch(@child)
  true
}

// Moves to the child if the key has its label, and returns whether there's another to try.
inline fn Step.go_on(edit self, nodes: Nodes, key: PackedKey) -> Bool {
  claim if (old self).is_for(nodes, key, true) { @is_for(nodes, key, result) }
  claim if result { @home.depth > old @home.depth }

  node = nodes.all[@child]
  proof unfold @is_for(nodes, key, false)
  proof if nodes.is_valid() and key.is_valid() and @is_for(nodes, key, true) {
    children_that_lead(nodes, @home.id, key, @stamps)
  }

  node.has_label(@stamps)
    and @aim(nodes, key, Home { id: @child, depth: @home.depth + node.label_size })
}

spec fn Step.is_for(self, nodes: Nodes, key: PackedKey, is_going: Bool) -> Bool {
  opaque

  if not (nodes.is_valid() and key.is_valid()) { return true }
  if not is_going { return @home.is_for(nodes, key) }
  nodes.is_on_way(@home.id, key, @home.depth)
    and key.has_stamps(@home.depth, @stamps)
    and nodes.is_child_for(@home.id, key.letter(@home.depth), @child)
}

inline fn Tree.prefetch_buckets(self, homes: [Home]) {
  for home in homes { @buckets.all.prefetch(@nodes.all[home.id].bucket) }
  for home in homes { @buckets.stamps.prefetch(@nodes.all[home.id].bucket) }
  for home in homes {
    entries = @buckets.all[@nodes.all[home.id].bucket].entries
    entries.prefetch(entries.size)
  }
}

inline fn Tree.move_in(edit self, lane: Int, home: Home, stamps: u64) {
  spec was = (old self).filing()
  spec key = was.key_in(waiting, lane)
  spec is_sound =
    was.is_valid() and home.is_for(was.nodes, key) and is_lane_for(stamps, key, home.depth)

  claim @is_rearranged(old self)
  claim if is_sound { @filing().is_valid() and @nodes.has_layout_of(was.nodes) }
  claim if is_sound {
    @buckets.count(waiting) == was.buckets.count(waiting) - 1
      and @buckets.fills_gap(was.buckets, waiting, lane)
  }

  entry = @buckets.leave_waiting(lane)
  standing = entry.standing
  proof if is_sound { taking_out(@filing(), was, waiting, lane, entry) }
  @store(home.id, entry, stamps)

  prove if is_sound {
    @filing().is_at_home() and @filing().is_bounded(standing.serial)
  }

  if standing.beats(@nodes.all[home.id].best) { @raise_bests(standing) }
}

// Makes room until an entry's home has some. Keys that share a long prefix move down a node at a
// time, so each search for the home goes on from the last one.
inline fn Tree.home_with_room(edit self, serial: Int) -> Home {
  spec key = (old @names).key_at(serial)
  spec is_sound = (old self).filing().is_valid() and (old @names).has(serial) and key.is_valid()

  claim @is_rearranged(old self)
  claim if is_sound {
    @filing().is_valid()
      and @filing().has_waiting_of((old self).filing())
      and result.is_for(@nodes, key)
  }

  var home = Home { id: root, depth: 0 }, passed = -1
  loop {
    invariant if is_sound { @nodes.is_on_way(home.id, key, home.depth) }
    invariant every next: Home {
      if is_sound and next.is_for(@nodes, key) and @filing().is_full(next) { next.depth > passed }
    }

    invariant if is_sound {
      @filing().is_valid() and @filing().has_waiting_of((old self).filing())
    }

    decreases Int.max_value() - passed

    home = @home_from(home, @names.key(serial))
    if not @is_full(home.id) { return home }

    proof if is_sound { bucket_of(@filing(), @nodes.number_of(home.id)) }

    // A valid tree never gets to the panic, which is there so that the loop ends on any tree.
    prove not is_sound or home.depth > passed
    if home.depth <= passed { panic("room was made in this bucket already") }
    passed = home.depth
    @move_down(home)
  }
}

// Makes the hints and the filter again, with twice the room.
simd fn Tree.grow_tables(edit self) {
  claim identical(self, Tree { ..old self, hints: @hints, seen: @seen })
  claim every serial: Int {
    if @names.has(serial) and @names.key_at(serial).is_valid() {
      @seen.has(@names.key_at(serial)) and @hints.covers(@names.key_at(serial))
    }
  }

  claim if @filing().is_kept(nobody) { @is_known() }

  room = 2 * @hints.room()
  (@hints, @seen) = (Hints.new(0), Seen.new(0))  // So that the old and new aren't both in memory.
  var hints = Hints.new(room), seen = Seen.new(room)
  var serial = 0
  while serial < @names.end() {
    invariant serial == @names.end() or @names.has(serial)
    invariant every done: Int {
      if @names.has(done) and done < serial and @names.key_at(done).is_valid() {
        seen.has(@names.key_at(done)) and hints.covers(@names.key_at(done))
      }
    }

    decreases @names.end() - serial

    (key, next) = @names.key_and_next(serial)
    hints.add(key)
    seen.add(key)
    serial = next
  }

  (@hints, @seen) = (hints, seen)
}
