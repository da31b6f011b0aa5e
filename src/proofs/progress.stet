// What it means for a search to have dealt with an entry. None of this is compiled.
part of search

// Whether an entry needs no place in the list, if it has this many typos.
pub spec fn is_covered<V: Owned + Equal>(
  list: Shortlist<V>,
  tree: Tree<V>,
  serial: Int,
  typos: Size,
) -> Bool {
  opaque

  entry = tree.catalog.entries.get(serial) else return true
  list.covers(entry, typos)
}

pub spec fn covers_matches<V: Owned + Equal>(
  list: Shortlist<V>,
  tree: Tree<V>,
  typed: [Char],
  most: Int,
) -> Bool {
  every serial: Int, typos: Size {
    if typos <= most and is_match(tree, serial, typed, typos) {
      is_covered(list, tree, serial, typos)
    }
  }
}

pub spec fn has_stored_picks<V: Owned + Equal>(
  list: Shortlist<V>,
  tree: Tree<V>,
  most: Int,
) -> Bool {
  every pick in list.picks { is_stored(tree.buckets, pick.entry) and pick.typos <= most }
}

spec fn Search.covers(self, serial: Int) -> Bool { is_covered(@shortlist, @tree, serial, @typos) }

spec fn Search.is_valid(self) -> Bool {
  opaque

  claim if result { @tree.is_valid() }

  @tree.is_valid()
    and has_stored_picks(@shortlist, @tree, @typos)
    and (@bar == no_standing
      or (@shortlist.is_full() and every pick in @shortlist.picks {
        pick.typos < @typos or not @bar.beats(pick.entry.standing)
      }))
}

spec fn Search.has_task_of(self, earlier: Search<V>) -> Bool {
  identical(@tree, earlier.tree)
    and @typos == earlier.typos
    and @shortlist.limit == earlier.shortlist.limit
}

// Whether it's valid, and all that was covered still is.
spec fn Search.follows(self, earlier: Search<V>) -> Bool {
  @is_valid() and every serial: Int, typos: Size {
    if is_covered(earlier.shortlist, @tree, serial, typos) {
      is_covered(@shortlist, @tree, serial, typos)
    }
  }
}

proof fn still_covered<V: Owned + Equal>(list: Shortlist<V>, earlier: Shortlist<V>, tree: Tree<V>) {
  require list.improves_on(earlier)
  claim every serial: Int, typos: Size {
    if is_covered(earlier, tree, serial, typos) { is_covered(list, tree, serial, typos) }
  }
}

spec fn standing_of<V: Owned + Equal>(tree: Tree<V>, serial: Int) -> Standing {
  tree.catalog.entries.get(serial)?.standing else no_standing
}

pub proof fn in_catalog<V: Owned + Equal>(tree: Tree<V>, entry: Entry<V>) {
  require tree.is_valid(), is_stored(tree.buckets, entry)
  claim identical(tree.catalog.entries.get(entry.standing.serial), some(entry))
    and tree.names.has(entry.standing.serial)
}

// Even an entry with the least weight beats `no_standing`, so only a full list turns one away.
proof fn bar_is_fair<V: Owned + Equal>(search: Search<V>, serial: Int) {
  require search.is_valid()

  standing = standing_of(search.tree, serial)
  claim search.covers(serial) or (standing.beats(search.bar) and standing.beats(no_standing))
}

proof fn below_the_bar<V: Owned + Equal>(search: Search<V>, entry: Entry<V>) {
  require search.is_valid(), is_stored(search.tree.buckets, entry)

  serial = entry.standing.serial
  claim identical(search.tree.catalog.entries.get(serial), some(entry))
    and search.tree.names.has(serial)
  claim search.covers(serial) or entry.standing.beats(search.bar)
}

proof fn best_rises(nodes: Nodes, upper: Int, lower: Int, key: PackedKey) {
  require nodes.is_valid(),
    nodes.is_heap(),
    nodes.shape.leads_to(upper, key),
    nodes.shape.leads_to(lower, key)
  require nodes.shape.depth(upper) <= nodes.shape.depth(lower)
  decreases nodes.shape.depth(lower)
  claim not nodes.load(lower).best.beats(nodes.load(upper).best)

  one_way(nodes.shape, upper, lower, key)
  if upper != lower { best_rises(nodes, upper, nodes.shape.parent(lower), key) }
}

// No entry beats the best of a node above it. This is why a branch can be skipped for its weight.
proof fn best_is_a_bound<V: Owned + Equal>(tree: Tree<V>, id: NodeId) {
  require tree.is_valid()
  claim every serial: Int {
    if is_under(tree, serial, id) { not standing_of(tree, serial).beats(tree.nodes.all[id].best) }
  } by {
    (home, key) = (tree.filing().holder(serial), tree.names.key_at(serial))
    home_is_deepest(tree.nodes.shape, home, tree.nodes.number_of(id), key)
    best_rises(tree.nodes, tree.nodes.number_of(id), home, key)
  }
}

// Whether an entry is in a node's own bucket.
spec fn is_held<V: Owned + Equal>(tree: Tree<V>, serial: Int, id: NodeId) -> Bool {
  tree.nodes.has(id) and tree.buckets.is_in(serial, tree.nodes.all[id].bucket)
}

proof fn held_or_deeper<V: Owned + Equal>(tree: Tree<V>, id: NodeId) {
  require tree.is_valid()
  claim every serial: Int {
    if is_under(tree, serial, id) {
      is_held(tree, serial, id) or any child in 0..tree.nodes.all.size {
        tree.nodes.all[id].has_child(child) and is_under(tree, serial, child)
      }
    }
  } by {
    (home, key, number) =
      (tree.filing().holder(serial), tree.names.key_at(serial), tree.nodes.number_of(id))
    bucket_of(tree.filing(), number)
    home_is_deepest(tree.nodes.shape, home, number, key)
    if number != home {
      child = tree.nodes.ids[tree.nodes.shape.toward(number, home, key)]
      child_has_place(tree.nodes, id, child)
    }
  }
}

// Whether an entry is under one of the nodes from `start` on.
spec fn is_ahead<V: Owned + Equal>(tree: Tree<V>, serial: Int, ids: [NodeId], start: Int) -> Bool {
  any at in 0..ids.size { at >= start and is_under(tree, serial, ids[at]) }
}

spec fn is_held_in<V: Owned + Equal>(tree: Tree<V>, serial: Int, ids: [NodeId]) -> Bool {
  any id in ids { is_held(tree, serial, id) }
}

spec fn is_wanted<V: Owned + Equal>(tree: Tree<V>, serial: Int, podium: Podium) -> Bool {
  tree.is_valid() and podium.wants(standing_of(tree, serial))
}

spec fn is_among<V: Owned + Equal>(tree: Tree<V>, serial: Int, entries: [read Entry<V>]) -> Bool {
  any entry in entries {
    entry.standing.serial == serial and entry.standing == standing_of(tree, serial)
  }
}

spec fn are_stored<V: Owned + Equal>(tree: Tree<V>, entries: [read Entry<V>]) -> Bool {
  every entry in entries { is_stored(tree.buckets, entry) }
}

// Where an entry is in its bucket, and what's no worse than it.
proof fn in_bucket<V: Owned + Equal>(tree: Tree<V>, id: BucketId) {
  require tree.is_valid()

  entries = tree.buckets.entries(id)
  claim every entry in entries { is_stored(tree.buckets, entry) }
  claim every serial: Int {
    (lane, standing) = (lane_of(tree.buckets, serial), standing_of(tree, serial))
    if tree.buckets.is_in(serial, id) {
      entries[lane].standing == standing
        and standing.serial == serial
        and not standing.beats(tree.buckets.all[id].best)
        and (not tree.buckets.is_pile(id)
          or every at in 0..lane { not standing.beats(entries[at].standing) })
    }
  }

  contents(tree.buckets, id)
}

// The rest is for a pass that forgives three or more typos.

// Whether a matcher's path starts with the first `depth` letters of a trail.
spec fn has_prefix(matcher: Matcher, trail: Trail, depth: Int) -> Bool {
  trail.is_valid()
    and matcher.typed == trail.typed
    and matcher.allowed == trail.typos
    and 0 <= depth <= min(trail.size(), matcher.path.size)
    and are_alike(matcher.path, trail.word, depth)
}

spec fn are_alike(a: [Char], b: [Char], size: Int) -> Bool {
  opaque

  claim if size == 0 { result }

  0 <= size <= min(a.size, b.size) and a[..size] == b[..size]
}

spec fn is_on(matcher: Matcher, trail: Trail) -> Bool {
  matcher.is_valid() and has_prefix(matcher, trail, matcher.path.size)
}

// Whether a matcher has kept its first `depth` letters.
spec fn keeps_prefix(matcher: Matcher, earlier: Matcher, depth: Int) -> Bool {
  (matcher.is_valid() or not earlier.is_valid()) and every trail: Trail, size: Int {
    if size <= depth and has_prefix(earlier, trail, size) { has_prefix(matcher, trail, size) }
  }
}

// What the matcher says is to spare where a trail is.
proof fn live_column(matcher: Matcher, trail: Trail) {
  require is_on(matcher, trail)

  depth = matcher.path.size
  stage = trail.at(depth)
  claim matcher.spares(stage.count, stage.spare)
    and (not stage.is_swapping or matcher.spares(stage.count - 1, stage.spare))

  stage_of(trail, depth)
}

// Whether a trail can't leave a span, once that has moved on by `row` letters.
spec fn Span.holds(self, trail: Trail, depth: Int, row: Int) -> Bool {
  stage = trail.at(depth + row)
  trail.is_valid()
    and 0 <= depth + row <= trail.size()
    and stage.spare >= 0
    and @first + row <= stage.count - stage.spare - Int(stage.is_swapping)
    and stage.count + stage.spare <= @last + row
}

// Whether a trail's letter in this row was typed within the span.
spec fn Span.is_near(self, trail: Trail, depth: Int, row: Int) -> Bool {
  stage = trail.at(depth + row)
  count = stage.count - Int(stage.is_swapping)
  @first + row <= count <= @last + row
    and is_typed(trail.typed, count, trail.key.letter(depth + row))
}

proof fn a_stray_is_a_typo(span: Span, trail: Trail, depth: Int, row: Int) {
  require span.holds(trail, depth, row), span.last + row < trail.typed.size
  claim span.holds(trail, depth, row + 1)
  claim trail.at(depth + row + 1).spare + Int(not span.is_near(trail, depth, row))
    <= trail.at(depth + row).spare
}

// Whether a stop is the next on the way to a match, and the matcher can go back to it.
spec fn Stop.is_for(self, quest: Quest, matcher: Matcher) -> Bool {
  @is_next(quest) and has_prefix(matcher, quest.trail, @depth)
}

spec fn Stop.is_next(self, quest: Quest) -> Bool {
  opaque

  quest.is_valid()
    and ((@id == root and @depth == 0)
      or (quest.enters(@id, @depth) and @depth < quest.trail.size()))
}

spec fn has_stop(stops: [Stop], quest: Quest, matcher: Matcher) -> Bool {
  any stop in stops { stop.is_for(quest, matcher) }
}

spec fn go_deeper(stops: [Stop]) -> Bool {
  every later in 0..stops.size {
    every at in 0..later { stops[at].depth <= stops[later].depth }
  }
}

proof fn at_stop(stop: Stop, quest: Quest) {
  require stop.is_next(quest)
  claim quest.is_valid() and quest.is_under(stop.id)
  claim if quest.nodes.all.get(stop.id) is some(node) {
    not node.is_pile()
      and node.label_size <= 8
      and quest.nodes.is_on_way(stop.id, quest.trail.key, stop.depth + node.label_size)
      and every at in 0..node.label_size {
        node.label_letter(at) == quest.trail.key.letter(stop.depth + at)
      }
  }

  if quest.enters(stop.id, stop.depth) { next_label(quest, stop.id, stop.depth) }
}

spec fn has_more_stops(stops: [Stop], earlier: [Stop], depth: Int) -> Bool {
  stops.size >= earlier.size
    and (every at in 0..earlier.size { stops[at] == earlier[at] })
    and every at in earlier.size..stops.size { stops[at].depth == depth }
}

spec fn keeps_path(matcher: Matcher, earlier: Matcher) -> Bool {
  keeps_prefix(matcher, earlier, earlier.path.size)
}

proof fn goes_on(matcher: Matcher, trail: Trail) {
  depth = matcher.path.size

  require is_on(matcher, trail), depth < trail.size()

  claim Int(trail.word[depth]) == trail.key.letter(depth)
  claim not is_dead_end(matcher.typed, matcher.path, trail.word[depth], matcher.allowed)
  claim are_alike(matcher.path + [trail.word[depth]], trail.word, depth + 1)

  stage_of(trail, depth)
  if is_dead_end(trail.typed, trail.word[..depth], trail.word[depth], trail.typos) {
    dead_end_is_final(trail.typed, trail.word, depth, trail.typos)
  }
}

// Whether a verdict is right for a trail, where the matcher has `depth` letters if it's in doubt.
spec fn Verdict.keeps(self, trail: Trail, matcher: Matcher, depth: Int) -> Bool {
  self is :all_match
    or (self is :some_may_match
      and is_on(matcher, trail)
      and matcher.path.size == depth < trail.size())
}

spec fn has_stamps(rows: Stamps, lane: Int, key: PackedKey, depth: Int) -> Bool {
  0 <= lane < lane_count
    and every row in 0..stamped_letters { rows[row][lane] == key.stamp(depth + row) }
}

spec fn is_at_bucket<V: Owned>(
  matcher: Matcher,
  quest: Quest,
  buckets: Buckets<V>,
  id: BucketId,
) -> Bool {
  is_on(matcher, quest.trail)
    and quest.bucket == id
    and quest.depth == matcher.path.size
    and quest.is_stamped_in(buckets)
}
