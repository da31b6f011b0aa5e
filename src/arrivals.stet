// New entries wait in a bucket of their own until it's full, and then go to their homes together.
//
// Storing one entry is a chain of reads that each miss the cache. For a batch, each link of all the
// chains is asked for at once. Until then, lookups and searches check the waiting bucket too.
part of tree

// The waiting entries' marks are those that they'd have at the root.
inline fn Tree.arrive(edit self, key: PackedKey, take entry: Entry<V>) {
  @seen.add(key)
  @hints.prefetch(key)
  @buckets.add(waiting, entry, lane_marks(key, 0))
  if @buckets.all[waiting].entries.size == lane_count { @settle() }
}

// Moves the waiting entries to their homes.
simd fn Tree.settle(edit self) {
  count = @buckets.all[waiting].entries.size
  keys = @buckets.all[waiting].entries.map(entry => @phrases.key(entry.standing.serial))
  for key in keys { @hints.add(key) }
  homes = homes_of(@nodes, keys)
  @prefetch_buckets(homes[..count])
  marks = List.filled_by(count, lane => lane_marks(keys[lane], homes[lane].depth))

  // Making room in a bucket can move nodes, so the entries that need that come last.
  for lane in reverse 0..count {
    if not @is_full(homes[lane].id) {
      @move_in(homes[lane].id, @buckets.leave_waiting(lane), marks[lane])
    }
  }

  for lane in reverse 0..@buckets.all[waiting].entries.size {
    entry = @buckets.leave_waiting(lane)
    home = @home_with_room(entry.standing.serial)
    last_marks = lane_marks(@phrases.key(entry.standing.serial), home.depth)
    @move_in(home.id, entry, last_marks)
  }

  @buckets.refresh_best(waiting)
  if @hints.added > @hints.room() { @grow_tables() }
}

// Takes all the waiting keys down the tree together, a node at a time.
inline fn homes_of(nodes: Nodes, keys: [PackedKey]) -> [Home; lane_count] {
  var homes = [Home { id: root, depth: 0 }; lane_count], steps = [Step {}; lane_count], count = 0
  for lane, key in keys {
    marks = key.marks_at(0)
    steps[count] = Step {
      lane,
      marks,
      child: nodes.child_toward(root, key, 0, marks) else continue,
    }

    count += 1
  }

  while count > 0 {
    going = count
    count = 0
    for at in 0..going {
      Step { lane, marks, child } = steps[at]
      node = nodes.all[child]
      if not node.has_label(marks) { continue }

      depth = homes[lane].depth + node.label_size
      homes[lane] = Home { id: child, depth }
      next_marks = keys[lane].marks_at(depth)
      next = nodes.child_toward(child, keys[lane], depth, next_marks) else continue
      nodes.all.prefetch(next)
      steps[count] = Step { lane, marks: next_marks, child: next }
      count += 1
    }
  }

  homes
}

// A waiting key's next marks, and the child that it goes to if they're the child's label.
data Step { lane: Int = 0, marks: u64 = 0, child: NodeId = root }

inline fn Tree.prefetch_buckets(self, homes: [Home]) {
  for home in homes { @buckets.all.prefetch(@nodes.all[home.id].bucket) }
  for home in homes { @buckets.marks.prefetch(@nodes.all[home.id].bucket) }
  for home in homes {
    entries = @buckets.all[@nodes.all[home.id].bucket].entries
    entries.prefetch(entries.size)
  }
}

inline fn Tree.move_in(edit self, id: NodeId, take entry: Entry<V>, marks: u64) {
  standing = entry.standing
  @store(id, entry, marks)
  if standing.beats(@nodes.all[id].best) {
    @nodes.raise_bests(@phrases.key(standing.serial), standing)
  }
}

inline fn Tree.home_with_room(edit self, serial: Int) -> Home {
  loop {
    home = @home(@phrases.key(serial))
    if not @is_full(home.id) { return home }
    @move_down(home)
  }
}

// Makes the hints and the filter again, with twice the room.
simd fn Tree.grow_tables(edit self) {
  room = 2 * @hints.room()
  (@hints, @seen) = (Hints.new(0), Seen.new(0))  // So that the old and new aren't both in memory.
  var hints = Hints.new(room), seen = Seen.new(room)
  var serial = 0
  while serial < @phrases.end() {
    (key, next) = @phrases.key_and_next(serial)
    hints.add(key)
    seen.add(key)
    serial = next
  }

  (@hints, @seen) = (hints, seen)
}
