// Makes room in a full bucket, by moving the entries with its commonest next letter to a child.
part of tree

simd fn Tree.move_down(edit self, home: Home) {
  spec was = (old self).filing()
  spec is_sound = was.is_crowded(home)

  // If a key's home is full afterward too, then that's a deeper one.
  claim every key: PackedKey, next: Home {
    if is_sound
        and home.is_for(was.nodes, key)
        and next.is_for(@nodes, key)
        and @filing().is_full(next) {
      next.depth > home.depth
    }
  } by {
    deeper_home(
      @nodes.shape,
      was.nodes.shape,
      was.nodes.number_of(home.id),
      @nodes.number_of(next.id),
      key,
    )
  }

  claim every key: PackedKey {
    if is_sound and home.is_for(was.nodes, key) { @nodes.is_on_way(home.id, key, home.depth) }
  }

  claim @is_rearranged(old self)
  claim if is_sound { @filing().is_valid() and @filing().has_waiting_of(was) }

  (letter, lanes) = @commonest_letter(home)
  id = @branch_out(home, letter, lanes)
  spec (parent, child) = (@nodes.number_of(home.id), @nodes.number_of(id))
  @open_bucket(id, proof_only(nobody))
  @buckets.reserve(@nodes.all[id].bucket, lanes.count_ones())
  prove if is_sound {
    @filing().can_move(home.id, id)
      and @nodes.number_of(id) == child
      and @nodes.number_of(home.id) == parent
  }

  @move_lanes(home, id, lanes)
  @refresh_bucket(home.id)
  prove if is_sound {
    @nodes.shape.grew_from(was.nodes.shape, parent)
      and parent == was.nodes.number_of(home.id)
      and (@nodes.load(parent).bucket == no_bucket
        or @buckets.count(@nodes.load(parent).bucket) < lane_count)
  }
}

// Returns a letter that many keys of a full bucket have next, and their lanes.
inline fn Tree.commonest_letter(self, home: Home) -> (Letter, Lanes) {
  spec is_sound = @filing().is_crowded(home)

  claim if is_sound { @filing().are_lanes_with(home, result.0, result.1) }

  bucket = @nodes.all[home.id].bucket
  alike = commonest_stamp(@buckets, bucket)
  var left = alike
  while left != 0 {
    decreases left

    @names.prefetch(@buckets.all[bucket].entries[first_lane(left)].standing.serial)
    left = without_first(left)
  }

  proof if is_sound {
    bucket_of(@filing(), @nodes.number_of(home.id))
    prove every lane in 0..lane_count {
      @buckets.stamp(bucket, 0, lane) == @filing().key_in(bucket, lane).stamp(home.depth)
    } by {
      stamps_of_lane(@filing(), bucket, lane)
    }
  }

  letter = @key_in_lane(bucket, first_lane(alike)).at(home.depth)
  if letter < 0x80 or letter == end_of_key { return (letter, alike) }

  // Letters that aren't ASCII can differ though their stamps are the same.
  var lanes = alike
  for lane in 0..lane_count {
    invariant if is_sound {
      every other in 0..lane_count {
        has_lane(lanes, other)
          == (has_lane(alike, other)
            and (other >= lane or @filing().key_in(bucket, other).letter(home.depth) == letter))
      }
    }

    if @key_in_lane(bucket, lane).at(home.depth) != letter { lanes = without_lane(lanes, lane) }
  }

  (letter, lanes)
}

// Returns the lanes that have the commonest stamp in the first row.
inline fn commonest_stamp<V: Owned>(buckets: Buckets<V>, id: BucketId) -> Lanes {
  claim result == 0 or every lane in 0..lane_count {
    has_lane(result, lane)
      == (buckets.stamp(id, 0, lane) == buckets.stamp(id, 0, first_lane(result)))
  }

  var lanes: Lanes = 0
  for stamp in buckets.stamps[id][0] {
    alike = buckets.lanes_with(id, 0, stamp)
    if alike.count_ones() > lanes.count_ones() { lanes = alike }
  }

  lanes
}

// Returns the stamps of a key in these lanes, and how many of them can be a label for them all.
inline fn Tree.common_label(
  self,
  home: Home,
  letter: ProofOnly<Letter>,
  lanes: Lanes,
) -> (u64, Int) {
  spec is_sound = @filing().is_crowded(home) and @filing().are_lanes_with(home, letter, lanes)
  spec id = @filing().bucket_at(home.id)

  claim if is_sound {
    is_well_formed(result.0, letter, result.1)
      and @filing().key_in(id, first_lane(lanes)).has_stamps(home.depth, result.0)
      and every lane in 0..lane_count {
        if has_lane(lanes, lane) {
          fits(@filing().key_in(id, lane), home.depth, result.0, result.1)
        }
      }
  }

  bucket = @nodes.all[home.id].bucket
  first = @key_in_lane(bucket, first_lane(lanes))
  label = first.stamps_at(home.depth)
  var size = longest_label(label), left = lanes
  proof if is_sound {
    ends_once(first, home.depth)
    ends_once(first, home.depth + 1)
  }

  while left != 0 {
    invariant if is_sound { is_well_formed(label, letter, size) }
    invariant if is_sound {
      every lane in 0..lane_count {
        if has_lane(lanes, lane) {
          has_lane(left, lane) or fits(@filing().key_in(id, lane), home.depth, label, size)
        } else {
          not has_lane(left, lane)
        }
      }
    }

    decreases left

    size =
      min(size, shared_stamps(label, @key_in_lane(bucket, first_lane(left)).stamps_at(home.depth)))
    left = without_first(left)
  }

  (label, size)
}

// After its first letter, a label stops at one that isn't ASCII, or at the end of a key.
inline fn longest_label(stamps: u64) -> Int {
  claim 0 < result <= max_label_size
    and every at in 1..max_label_size { at >= result or byte_of(stamps, at) < 0x80 }

  shared_stamps(stamps & 0x8080_8080_8080_8000, 0)
}

// Gives a node a new child, which leads to the keys in these lanes.
inline fn Tree.branch_out(edit self, home: Home, letter: Letter, lanes: Lanes) -> NodeId {
  spec was = (old self).filing()
  spec is_sound = was.is_crowded(home) and was.are_lanes_with(home, letter, lanes)
  spec bucket = was.bucket_at(home.id)

  claim if is_sound {
    @nodes.number_of(home.id) == was.nodes.number_of(home.id)
      and @nodes.shape.grew_from(was.nodes.shape, was.nodes.number_of(home.id))
  }

  claim identical(self, Tree { ..old self, nodes: @nodes })
  claim if is_sound {
    @filing().can_move(home.id, result)
      and @filing().are_late(home, result, lanes)
      and @nodes.all[result].bucket == no_bucket
  }

  (label, size) = @common_label(home, proof_only(letter), lanes)
  proof if is_sound { keys_at_home(was, was.nodes.number_of(home.id)) }
  id = add_branch(
    edit @nodes,
    home,
    Node { label, letter, label_size: u8(size) },
    proof_only(was.key_in(bucket, first_lane(lanes))),
  )
  proof if is_sound { growing(@filing(), was, home.id, id) }
  id
}

// Adds a child with as much of the wanted label as it can have. `key` is one that has that label.
inline fn add_branch(
  edit nodes: Nodes,
  home: Home,
  wanted: Node,
  key: ProofOnly<PackedKey>,
) -> NodeId {
  spec is_sound = home.is_for(old nodes, key)
    and (old nodes).is_heap()
    and key.letter(home.depth) == wanted.letter
    and key.has_stamps(home.depth, wanted.label)
    and is_well_formed(wanted.label, wanted.letter, wanted.label_size)

  claim if is_sound {
    nodes.has(result)
      and nodes.has_new_node(old nodes, home.id, result, nodes.all[result])
      and nodes.is_heap()
      and nodes.all[result].bucket == no_bucket
  }

  claim if is_sound {
    every other: PackedKey {
      if (old nodes).shape.leads_to((old nodes).number_of(home.id), other)
          and other.is_valid()
          and (other.letter(home.depth) != wanted.letter
            or fits(other, home.depth, wanted.label, wanted.label_size)) {
        nodes.shape.leads_to(nodes.number_of(result), other)
          == (other.letter(home.depth) == wanted.letter)
      }
    }
  }

  Node { label, letter, label_size, .. } = wanted
  var id = root

  // If there's a child for that letter already, these keys part from its label before the end.
  if nodes.child(home.id, letter) is some(child) {
    proof if is_sound {
      label_leads(nodes, nodes.number_of(child), key, label)
      label_of(nodes, nodes.number_of(child))
    }

    id = child
    nodes.split(id, min(Int(label_size), shared_stamps(label, nodes.all[id].label)))
  } else {
    id = nodes.add_child(home.id, label, letter, label_size)
  }

  proof if is_sound { new_label_leads(nodes, id, wanted) }

  id
}

// Moves the entries in these lanes down to a new child.
inline fn Tree.move_lanes(edit self, home: Home, id: NodeId, lanes: Lanes) {
  spec was = (old self).filing()
  spec is_sound = was.can_move(home.id, id) and was.are_late(home, id, lanes)
  spec bucket = was.bucket_at(home.id)

  claim if is_sound {
    @nodes.has_layout_of(was.nodes)
      and @filing().bucket_at(home.id) == bucket
      and (@buckets.count(bucket) < lane_count or not has_lane(lanes, first_lane(lanes)))
  }

  claim @is_rearranged(old self)
  claim if is_sound {
    @filing().is_valid() and @filing().has_waiting_of(was) and @filing().has_lanes(home.id)
  }

  depth = home.depth + @nodes.all[id].label_size
  proof if is_sound { label_of(@nodes, @nodes.number_of(id)) }
  for lane in reverse 0..lane_count {
    invariant @is_rearranged(old self)
    invariant if is_sound {
      @buckets.count(bucket) + Int(lane <= first_lane(lanes) and has_lane(lanes, first_lane(lanes)))
        <= lane_count
    }

    invariant if is_sound { @filing().can_move(home.id, id) }
    invariant if is_sound {
      @nodes.has_layout_of(was.nodes)
        and @filing().bucket_at(home.id) == bucket
        and @filing().has_waiting_of(was)
    }

    invariant if is_sound {
      lane <= @buckets.count(bucket) and every at in 0..@buckets.count(bucket) {
        was.nodes.shape.leads_to(was.nodes.number_of(id), was.key(@buckets.serial(bucket, at)))
          == (at < lane and has_lane(lanes, at))
      }
    }

    proof if is_sound { in_lane(@filing(), bucket, lane) }
    if is_in(lanes, lane) { @move_lane(home.id, lane, Home { id, depth }) }
  }

  proof if is_sound { none_are_late(@filing(), home.id, id) }
}

inline fn Tree.move_lane(edit self, parent: NodeId, lane: Int, child: Home) {
  spec was = (old self).filing()
  spec bucket = was.bucket_at(parent)
  spec is_sound = was.can_move(parent, child.id)
    and was.nodes.is_on_way(child.id, was.key_in(bucket, lane), child.depth)

  claim @is_rearranged(old self)
  claim if is_sound { @filing().can_move(parent, child.id) }
  claim if is_sound {
    @nodes.has_layout_of(was.nodes)
      and @filing().bucket_at(parent) == bucket
      and @filing().has_waiting_of(was)
  }

  claim if is_sound {
    @buckets.count(bucket) == was.buckets.count(bucket) - 1
      and @buckets.fills_gap(was.buckets, bucket, lane)
  }

  entry = @buckets.remove(@nodes.all[parent].bucket, lane)
  spec (lent, serial) = (@filing(), entry.standing.serial)
  spec (above, below) = (was.nodes.number_of(parent), was.nodes.number_of(child.id))
  proof if is_sound {
    bucket_of(was, above)
    taking_out(lent, was, bucket, lane, entry)
    prove was.holder(serial) == above by { in_lane(was, bucket, lane) }
  }

  @nodes.set_best(child.id, @nodes.all[child.id].best.or_better(entry.standing))
  proof if is_sound {
    only_bests_changed(@filing(), lent, serial)
    new_best(@nodes, was.nodes, below)
    prove @nodes.number_of(child.id) == below
  }

  stamps = lane_stamps(@names.key(entry.standing.serial), child.depth)
  @store(child.id, entry, stamps)
  proof if is_sound {
    prove @nodes.number_of(child.id) == below and @nodes.number_of(parent) == above
    prove every other: Int {
      @filing().holder(other) == if other == serial { below } else { was.holder(other) }
    }

    prove @nodes.load(above) == was.nodes.load(above)
      and identical(@buckets.entries(bucket), lent.buckets.entries(bucket))
  }
}

inline fn Tree.key_in_lane(self, id: BucketId, lane: Int) -> PackedKey {
  claim 0 <= lane < @buckets.count(id)
  claim if @filing().is_kept(nobody) {
    result == @filing().key_in(id, lane) and result.is_valid()
  } by {
    in_lane(@filing(), id, lane)
  }

  @names.key(@buckets.all[id].entries[lane].standing.serial)
}
