// A match that a search has to find, and where in the tree it is. None of this is compiled.
import ../band { Band }
import ../buckets { BucketId, Buckets, Entry, stamped_letters, waiting }
import ../keys { PackedKey, ends_once }
import ../lanes { lane_count }
import ../nodes { Node, NodeId, Nodes, child_is_listed, has_letter, label_of, root_has_no_label }
import ../tree { Tree, bucket_of, in_lane, is_somewhere, lane_of, stamps_of_lane, nobody }
import ../typos { fewest_typos }
import ./shape { home_is_deepest, parent_leads, starts }
import ./trail { Trail, trail_for }

// The match's entry is in this lane of this bucket, whose stamps start at `depth`. Unless it's
// waiting, that's the bucket of the node numbered `home`.
pub spec data Quest {
  trail: Trail,
  nodes: Nodes,
  home: Int,
  bucket: BucketId,
  depth: Int,
  lane: Int,
}

pub spec fn Quest.is_valid(self) -> Bool {
  opaque

  claim if result {
    @trail.is_valid() and @nodes.is_valid() and @nodes.shape.is_home(@home, @trail.key)
  }

  load = @nodes.load(@home)
  @trail.is_valid()
    and @nodes.is_valid()
    and @nodes.shape.is_home(@home, @trail.key)
    and @bucket == load.bucket
    and @depth == @nodes.shape.depth(@home)
    and (load.is_pile or has_letter(load.letters, @trail.key.letter(@depth)))
}

// Whether its lane has its key's stamps, unless it has matched before those.
pub spec fn Quest.is_stamped_in<V: Owned>(self, buckets: Buckets<V>) -> Bool {
  0 <= @lane < buckets.count(@bucket)
    and (@depth > @trail.size()
      or (@lane < lane_count and every row in 0..stamped_letters {
        buckets.stamp(@bucket, row, @lane) == @trail.key.stamp(@depth + row)
      }))
}

pub spec fn Quest.serial<V: Owned>(self, buckets: Buckets<V>) -> Int {
  buckets.serial(@bucket, @lane)
}

// Whether it's about an entry of this tree.
pub spec fn Quest.is_in<V: Owned + Equal>(self, tree: Tree<V>) -> Bool {
  serial = @serial(tree.buckets)
  identical(@nodes, tree.nodes)
    and @is_stamped_in(tree.buckets)
    and @home == tree.filing().holder(serial)
    and @trail.key == tree.names.key_at(serial)
}

pub spec fn Quest.is_under(self, id: Int) -> Bool {
  @nodes.has(id) and @nodes.shape.leads_to(@nodes.number_of(id), @trail.key)
}

// Whether a node is on the way, and `depth` is that of its parent.
pub spec fn Quest.enters(self, id: Int, depth: Int) -> Bool {
  number = @nodes.number_of(id)
  @is_under(id) and number > 0 and @nodes.shape.depth(@nodes.shape.parent(number)) == depth
}

// Whether the node at this depth is on the way, and isn't the last one.
pub spec fn Quest.passes(self, id: Int, depth: Int) -> Bool {
  @is_valid() and @nodes.is_on_way(id, @trail.key, depth) and @nodes.number_of(id) != @home
}

// The id of the next node on the way.
pub spec fn Quest.after(self, id: Int, depth: Int) -> Int {
  opaque

  claim if @passes(id, depth) {
    @enters(result, depth)
      and @nodes.shape.is_child(@nodes.number_of(result), @nodes.number_of(id))
      and @nodes.shape.first_letter(@nodes.number_of(result)) == @trail.key.letter(depth)
  }

  if not @passes(id, depth) { return 0 }
  proof home_is_deepest(@nodes.shape, @home, @nodes.number_of(id), @trail.key)
  child = @nodes.shape.toward(@nodes.number_of(id), @home, @trail.key)
  proof parent_leads(@nodes.shape, child, @trail.key)
  @nodes.ids[child]
}

// A node on the way has the key's next letter in one of its sets.
pub proof fn next_letter(quest: Quest, id: NodeId, depth: Int) {
  require quest.is_valid(), quest.nodes.is_on_way(id, quest.trail.key, depth)

  node = quest.nodes.all[id]
  letter = quest.trail.key.letter(depth)
  claim if quest.passes(id, depth) {
    has_letter(node.child_letters, letter)
  } else {
    node.bucket == quest.bucket
      and depth == quest.depth
      and (depth > quest.trail.size() or has_letter(node.bucket_letters, letter))
  }

  unfold quest.is_valid()
  pile_is_past_the_end(quest.nodes, quest.nodes.number_of(id), quest.trail.key)
  if quest.passes(id, depth) {
    child_is_listed(quest.nodes, id, quest.nodes.number_of(quest.after(id, depth)))
  }
}

// The label of a node on the way is the key's next letters.
pub proof fn next_label(quest: Quest, id: Int, depth: Int) {
  require quest.enters(id, depth)

  node = quest.nodes.all[id]
  claim 0 < node.label_size <= 8
    and quest.nodes.shape.depth(quest.nodes.number_of(id)) == depth + node.label_size
  claim node.letter == quest.trail.key.letter(depth)
    and u8.wrap(node.label) == quest.trail.key.stamp(depth)
  claim every at in 0..min(Int(node.label_size), 8) {
    node.label_letter(at) == quest.trail.key.letter(depth + at)
  }

  label_of(quest.nodes, quest.nodes.number_of(id))
}

pub proof fn pile_is_past_the_end(nodes: Nodes, number: Int, key: PackedKey) {
  require nodes.is_valid(), key.is_valid(), nodes.shape.leads_to(number, key)
  claim if nodes.load(number).is_pile { nodes.shape.depth(number) > key.size() }
}

// Whether a stored entry is within so many typos of what was typed.
pub spec fn is_match<V: Owned + Equal>(
  tree: Tree<V>,
  serial: Int,
  typed: [Char],
  typos: Int,
) -> Bool {
  tree.catalog.entries.has(serial)
    and fewest_typos(typed, tree.names.key_at(serial).spelling()) <= typos
}

// Whether an entry is at or below a node.
pub spec fn is_under<V: Owned + Equal>(tree: Tree<V>, serial: Int, id: Int) -> Bool {
  tree.filing().holder(serial) != nobody
    and tree.nodes.has(id)
    and tree.nodes.shape.leads_to(tree.nodes.number_of(id), tree.names.key_at(serial))
}

pub spec fn quest_for<V: Owned + Equal>(
  tree: Tree<V>,
  serial: Int,
  typed: [Char],
  typos: Int,
) -> Quest {
  opaque
  spec is_sound = tree.is_valid() and is_match(tree, serial, typed, typos)

  claim identical(result.nodes, tree.nodes) and result.home == tree.filing().holder(serial)
  claim result.trail.typed == typed
    and result.trail.typos == typos
    and result.trail.key == tree.names.key_at(serial)
  claim if is_sound {
    result.trail.is_valid()
      and tree.names.has(serial)
      and result.is_stamped_in(tree.buckets)
      and tree.buckets.serial(result.bucket, result.lane) == serial
  }

  claim if is_sound {
    if result.bucket == waiting {
      result.depth == 0
    } else {
      result.is_valid() and tree.hints.covers(result.trail.key)
    }
  }

  (filing, key) = (tree.filing(), tree.names.key_at(serial))
  bucket = tree.buckets.spots.get(serial)?.bucket else waiting
  quest = Quest {
    trail: trail_for(typed, key, typos),
    nodes: tree.nodes,
    home: filing.holder(serial),
    bucket,
    depth: filing.depth_of(bucket),
    lane: lane_of(tree.buckets, serial),
  }

  proof if is_sound {
    is_somewhere(filing, serial)
    if not tree.buckets.is_pile(bucket) { stamps_of_lane(filing, bucket, quest.lane) }
    if bucket != waiting {
      bucket_of(filing, quest.home)
      pile_is_past_the_end(tree.nodes, quest.home, key)
      unfold quest.is_valid()
    }
  }

  quest
}

// Whether this is an entry that's in one of the buckets.
pub spec fn is_stored<V: Owned>(buckets: Buckets<V>, entry: Entry<V>) -> Bool {
  buckets.spots.get(entry.standing.serial) is some(spot) and identical(spot.entry, entry)
}
