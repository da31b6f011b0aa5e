// Finds the best entries under leads, which are nodes where everything matches.
//
// Each node's best is a real entry's standing, so it can raise the bar long before that entry is
// reached. That lets this go breadth first, with its waits for memory overlapping.
part of search

// Offers all the entries that could get in, from branches that don't overlap.
fn Search.follow_leads(edit self, leads: [NodeId]) {
  from constants

  spec is_sound = (old self).is_valid()

  claim @has_task_of(old self)
  claim if is_sound {
    @follows(old self) and every serial: Int {
      if is_ahead(@tree, serial, leads, 0) { @covers(serial) }
    }
  }

  // As many entries as the limit are enough, unless some of them have the same value.
  var count = @shortlist.limit
  tree = @tree
  loop {
    var podium = Podium.new(count, @bar)
    ids = best_nodes(tree, leads, edit podium)
    @count_nodes(ids.size)
    entries = best_entries(tree, ids, edit podium)
    for at, entry in entries {
      invariant if is_sound { @follows(old self) }
      invariant if is_sound {
        every done in 0..at {
          @covers(entries[done].standing.serial) or not podium.wants(entries[done].standing)
        }
      }

      if podium.allows(entry.standing) { @offer(entry) }
    }

    if not podium.bar.beats(@bar) {
      prove every serial: Int {
        if is_sound and is_ahead(tree, serial, leads, 0) { @covers(serial) }
      } by {
        bar_is_fair(self, serial)
      }

      return
    }

    // The fewer values those entries had, the more it will take.
    count *= 4 * @shortlist.limit / @shortlist.picks.size
  }
}

// Returns the nodes at or below the leads that may have an entry for the podium.
fn best_nodes<V: Owned + Equal>(
  tree: Tree<V>,
  leads: [NodeId],
  edit podium: Podium,
) -> List<NodeId> {
  claim every serial: Int {
    if is_wanted(tree, serial, podium) and is_ahead(tree, serial, leads, 0) {
      is_held_in(tree, serial, result)
    }
  }

  (nodes, buckets) = (tree.nodes.all[..], tree.buckets.all[..])
  var ids = List<NodeId>(), opened = List<NodeId>(), done = 0
  ids.reserve(64)
  opened.reserve(64)
  for at, id in leads {
    invariant every serial: Int, lead: Int {
      if 0 <= lead < at
          and is_wanted(tree, serial, podium)
          and is_under(tree, serial, leads[lead]) {
        is_ahead(tree, serial, ids, 0)
      }
    }

    consider(tree, id, no_standing, edit podium, edit ids, proof_only(0))
  }

  while done < ids.size {
    end = ids.size
    for id in ids[done..] {
      node = nodes[id]
      if not podium.allows(node.best) { continue }
      buckets.prefetch(node.bucket)
      for child in node.first_child..node.children_end() { nodes.prefetch(child) }
    }

    for at in done..end {
      invariant every serial: Int {
        if is_wanted(tree, serial, podium) and is_ahead(tree, serial, leads, 0) {
          is_held_in(tree, serial, opened) or is_ahead(tree, serial, ids, at)
        }
      }

      open_node(tree, at, edit podium, edit ids, edit opened)
    }

    done = end
  }

  opened
}

// Adds a node to `ids`, if its best is good enough. Those before `done` have been opened.
inline fn consider<V: Owned + Equal>(
  tree: Tree<V>,
  id: NodeId,
  counted: Standing,
  edit podium: Podium,
  edit ids: List<NodeId>,
  done: ProofOnly<Int>,
) {
  claim not (old podium.bar).beats(podium.bar) and ids.size >= old ids.size
  claim every serial: Int {
    if is_ahead(tree, serial, old ids, done)
        or (done <= old ids.size
          and is_wanted(tree, serial, podium)
          and is_under(tree, serial, id)) {
      is_ahead(tree, serial, ids, done)
    }
  }

  proof if tree.is_valid() { best_is_a_bound(tree, id) }
  if not podium.admits(tree.nodes.all[id].best, counted) { return }
  ids.push(id)
}

// Opens the node at `ids[at]` and considers its children, if its best is still good enough.
inline fn open_node<V: Owned + Equal>(
  tree: Tree<V>,
  at: Size,
  edit podium: Podium,
  edit ids: List<NodeId>,
  edit opened: List<NodeId>,
) {
  claim not (old podium.bar).beats(podium.bar) and ids.size >= old ids.size
  claim every serial: Int {
    if is_wanted(tree, serial, podium)
        and (is_held_in(tree, serial, old opened) or is_ahead(tree, serial, old ids, at)) {
      is_held_in(tree, serial, opened) or is_ahead(tree, serial, ids, at + 1)
    }
  }

  id = ids[at]
  node = tree.nodes.all[id]
  proof if tree.is_valid() { best_is_a_bound(tree, id) }
  if not podium.allows(node.best) { return }

  opened.push(id)
  for child in node.first_child..node.children_end() {
    invariant every serial: Int, done: Int {
      if node.first_child <= done < child
          and is_wanted(tree, serial, podium)
          and is_under(tree, serial, done) {
        is_ahead(tree, serial, ids, at + 1)
      }
    }

    consider(tree, child, node.best, edit podium, edit ids, proof_only(at + 1))
  }

  proof if tree.is_valid() { held_or_deeper(tree, id) }
  _ = podium.admits(tree.buckets.all[node.bucket].best, node.best)
}

// Returns the entries in those nodes' buckets that may be on the podium.
fn best_entries<V: Owned + Equal>(
  tree: Tree<V>,
  take ids: List<NodeId>,
  edit podium: Podium,
) -> List<read Entry<V>> {
  from tree

  claim not (old podium.bar).beats(podium.bar)
  claim if tree.is_valid() { are_stored(tree, result) }
  claim every serial: Int {
    if is_wanted(tree, serial, podium) and is_held_in(tree, serial, ids) {
      is_among(tree, serial, result)
    }
  }

  (nodes, buckets) = (tree.nodes.all[..], tree.buckets.all[..])
  prove every serial: Int, id: NodeId {
    if is_wanted(tree, serial, podium) and is_held(tree, serial, id) {
      nodes[id].bucket < buckets.size and podium.allows(buckets[nodes[id].bucket].best)
    }
  } by {
    in_bucket(tree, nodes[id].bucket)
  }

  ids.retain(id => podium.allows(buckets[nodes[id].bucket].best))

  for id in ids { buckets[nodes[id].bucket].prefetch() }

  var entries = List<read Entry<V>>()
  entries.reserve(32)
  for at, id in ids {
    invariant every serial: Int, done: Int {
      if 0 <= done < at and is_wanted(tree, serial, podium) and is_held(tree, serial, ids[done]) {
        is_among(tree, serial, entries)
      }
    }

    add_best_entries(tree, id, edit podium, edit entries)
  }

  entries
}

inline fn add_best_entries<V: Owned + Equal>(
  tree: Tree<V>,
  id: NodeId,
  edit podium: Podium,
  edit entries: List<read Entry<V>>,
) {
  from tree

  claim not (old podium.bar).beats(podium.bar)
  claim if tree.is_valid() and are_stored(tree, old entries) { are_stored(tree, entries) }
  claim every serial: Int {
    if is_among(tree, serial, old entries)
        or (is_wanted(tree, serial, podium) and is_held(tree, serial, id)) {
      is_among(tree, serial, entries)
    }
  }

  node = tree.nodes.all[id]
  bucket = tree.buckets.all[node.bucket]
  proof if tree.is_valid() {
    in_bucket(tree, node.bucket)
    if tree.nodes.has(id) { bucket_of(tree.filing(), tree.nodes.number_of(id)) }
  }

  if not podium.allows(bucket.best) { return }

  for lane, entry in bucket.entries {
    invariant every serial: Int {
      is_passed = is_wanted(tree, serial, podium)
        and is_held(tree, serial, id)
        and lane_of(tree.buckets, serial) < lane
      if is_among(tree, serial, old entries) or is_passed { is_among(tree, serial, entries) }
    }

    if podium.admits(entry.standing, bucket.best) {
      entries.push(entry)
    } else if node.is_pile() {
      break
    }
  }
}
