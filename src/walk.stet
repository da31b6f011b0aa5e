// A pass that forgives any number of typos. It goes depth first, with a Matcher for its path.
part of search

// What's known about the keys that start with the matcher's path.
type Verdict = all_match | some_may_match | none_match

// A node, and the number of letters in its parent's path.
data Stop { id: NodeId, depth: Size }

fn Search.walk(edit self, typed: [Char]) {
  spec is_sound = (old self).is_valid()

  claim @has_task_of(old self)
  claim if is_sound {
    @follows(old self) and every serial: Int {
      if is_match(@tree, serial, typed, @typos) { @covers(serial) }
    }
  }

  spec (tree, typos) = (@tree, @typos)
  var matcher = Matcher.new(typed, @typos), stops: List<Stop> = [Stop { id: root, depth: 0 }]
  @walk_bucket(waiting, edit matcher)

  while stops.pop() is some(stop) {
    invariant @has_task_of(old self) and matcher.is_valid() and go_deeper(stops)
    invariant if is_sound { @follows(old self) }
    invariant every serial: Int {
      if is_sound and is_match(tree, serial, typed, typos) {
        @covers(serial) or has_stop(stops, quest_for(tree, serial, typed, typos), matcher)
      }
    }

    @walk_node(stop, edit matcher, edit stops)
  }
}

// Deals with a node's own entries, and adds a stop for each child that may have a match.
inline fn Search.walk_node(edit self, stop: Stop, edit matcher: Matcher, edit stops: List<Stop>) {
  from constants

  spec is_sound = (old self).is_valid() and (old matcher).is_valid()
  spec is_last = go_deeper(old stops) and every other in old stops { other.depth <= stop.depth }

  claim @has_task_of(old self) and keeps_prefix(matcher, old matcher, stop.depth)
  claim if is_last { go_deeper(stops) }
  claim if is_last {
    every quest: Quest {
      if has_stop(old stops, quest, old matcher) { has_stop(stops, quest, matcher) }
    }
  }

  claim if is_sound { @follows(old self) }
  claim every quest: Quest {
    if is_sound and quest.is_in(@tree) and stop.is_for(quest, old matcher) {
      @covers(quest.serial(@tree.buckets)) or has_stop(stops, quest, matcher)
    }
  }

  tree = @tree
  node = tree.nodes.all[stop.id]
  prove every quest: Quest {
    if is_sound and quest.is_in(tree) and stop.is_next(quest) {
      is_under(tree, quest.serial(tree.buckets), stop.id)
        and not node.is_pile()
        and (node.best.beats(@bar) or @covers(quest.serial(tree.buckets)))
    }
  } by {
    at_stop(stop, quest)
    best_is_a_bound(tree, stop.id)
    bar_is_fair(self, quest.serial(tree.buckets))
  }

  if node.is_pile() or not node.best.beats(@bar) { return }

  @count_nodes(1)
  match follow_label(edit matcher, stop, node) {
    :all_match => {
      leads = [stop.id]
      @follow_leads(leads)
    }
    :some_may_match => {
      (wanted, depth) = (wanted_letters(matcher), stop.depth + node.label_size)
      own = both(node.bucket_letters, wanted)

      add_stops(tree.nodes, Stop { id: stop.id, depth }, wanted, edit stops)
      if own != 0 { @walk_bucket(node.bucket, edit matcher) }
    }
    :none_match => {}
  }
}

inline fn follow_label(edit matcher: Matcher, stop: Stop, node: Node) -> Verdict {
  claim keeps_prefix(matcher, old matcher, stop.depth)
  claim every quest: Quest {
    if (old matcher).is_valid()
        and stop.is_for(quest, old matcher)
        and identical(quest.nodes.all.get(stop.id), some(node)) {
      result.keeps(quest.trail, matcher, stop.depth + node.label_size)
    }
  }

  go_back(edit matcher, stop.depth)
  var verdict = verdict_of(matcher)
  for at in 0..node.label_size {
    if verdict is not :some_may_match { break }
    letter = node.label_letter(at)
    prove every quest: Quest {
      if stop.is_next(quest) and identical(quest.nodes.all.get(stop.id), some(node)) {
        letter == quest.trail.key.letter(stop.depth + at)
      }
    } by {
      at_stop(stop, quest)
    }

    verdict = follow(edit matcher, letter)
  }

  verdict
}

// Adds a stop for each child that starts with a wanted letter. `parent.depth` is past its label.
inline fn add_stops(nodes: Nodes, parent: Stop, wanted: LetterSet, edit stops: List<Stop>) {
  claim has_more_stops(stops, old stops, parent.depth)
  claim every quest: Quest {
    if identical(quest.nodes, nodes)
        and quest.passes(parent.id, parent.depth)
        and parent.depth < quest.trail.size()
        and has_letter(wanted, quest.trail.key.letter(parent.depth)) {
      any stop in stops { stop.depth == parent.depth and stop.is_next(quest) }
    }
  } by {
    child_has_place(nodes, parent.id, quest.after(parent.id, parent.depth))
  }

  node = nodes.all[parent.id]
  for id in node.first_child..node.children_end() {
    invariant every quest: Quest {
      if identical(quest.nodes, nodes)
          and quest.passes(parent.id, parent.depth)
          and parent.depth < quest.trail.size()
          and has_letter(wanted, quest.trail.key.letter(parent.depth))
          and node.first_child <= quest.after(parent.id, parent.depth) < id {
        any stop in stops { stop.depth == parent.depth and stop.is_next(quest) }
      }
    }

    next = Stop { id, depth: parent.depth }
    is_wanted_letter = wanted & letter_set(u8.wrap(nodes.all[id].label)) != 0
    prove every quest: Quest {
      if identical(quest.nodes, nodes)
          and quest.is_valid()
          and quest.enters(id, parent.depth)
          and parent.depth < quest.trail.size()
          and has_letter(wanted, quest.trail.key.letter(parent.depth)) {
        is_wanted_letter and next.is_next(quest)
      }
    } by {
      next_label(quest, id, parent.depth)
      set_of_letter(quest.trail.key.letter(parent.depth))
    }

    if not is_wanted_letter { continue }
    stops.push(next)
  }
}

// Returns the start and end of the counts of typed letters that the path could have used.
inline fn live_columns(matcher: Matcher) -> (Int, Int) {
  (depth, allowed) = (matcher.depth(), matcher.allowed)
  (max(depth - allowed, 0), min(depth + allowed, matcher.typed.size) + 1)
}

// Returns a set with at least the letters that the matcher can take next.
fn wanted_letters(matcher: Matcher) -> LetterSet {
  spec depth = matcher.path.size

  claim every trail: Trail {
    if is_on(matcher, trail) and depth < trail.size() {
      has_letter(result, trail.key.letter(depth))
    }
  } by {
    live_column(matcher, trail)
    stage_of(trail, depth)
    stage_of(trail, depth + 1)
  }

  var wanted: LetterSet = 0
  (start, end) = live_columns(matcher)
  for column in start..end {
    invariant if matcher.is_valid() {
      every done in start..column {
        every spare: Int { spare == 0 or not matcher.spares(done, spare) }
      }
    }

    invariant if matcher.is_valid() {
      every done in start..min(column, matcher.typed.size) {
        if matcher.spares(done, 0) { has_letter(wanted, u32(Int(matcher.typed[done]))) }
      }
    }

    left = matcher.typos_to_spare(column)
    if left > 0 { return u64.max_value() }
    if left == 0 and matcher.typed.get(column) is some(next) {
      wanted = with_stamp(wanted, stamp_of(u32(Int(next))))
    }
  }

  wanted
}

// The counts of typed letters that a path could be moved to by its typos to spare, and the most of
// those.
data Span { first: Int, last: Int, most_spare: Int }

inline fn Span.new(matcher: Matcher) -> Span {
  claim every trail: Trail {
    if is_on(matcher, trail) {
      result.holds(trail, matcher.path.size, 0)
        and trail.at(matcher.path.size).spare <= result.most_spare
    }
  } by {
    live_column(matcher, trail)
  }

  var first = matcher.typed.size, last = 0, most_spare = 0
  (start, end) = live_columns(matcher)
  for column in start..end {
    invariant if matcher.is_valid() {
      every done: Int, spare: Int {
        if done < column and matcher.spares(done, spare) {
          first <= done - spare and done + spare <= last and spare <= most_spare
        }
      }
    }

    left = matcher.typos_to_spare(column)
    if left < 0 { continue }
    (first, last, most_spare) =
      (min(first, column - left), max(last, column + left), max(most_spare, left))
  }

  Span { first, last, most_spare }
}

// Rules out the lanes with too many letters that weren't typed near their place, since each of
// those is a typo.
simd fn likely_lanes<V: Owned>(buckets: Buckets<V>, id: BucketId, matcher: Matcher) -> Lanes {
  spec depth = matcher.path.size

  claim every quest: Quest {
    if is_at_bucket(matcher, quest, buckets, id) { has_lane(result, quest.lane) }
  }

  (typed, span) = (matcher.typed, Span.new(matcher))

  // Later rows may be past the end of a match.
  var strays = [u8(0); lane_count]
  for row in 0..(typed.size - span.last).clamp(0, stamped_letters) {
    invariant every quest: Quest {
      if is_at_bucket(matcher, quest, buckets, id) {
        span.holds(quest.trail, depth, row)
          and strays[quest.lane] + quest.trail.at(depth + row).spare <= span.most_spare
      }
    }

    near = lanes_with_any(buckets, id, row, typed[..span.last + row + 1], max(span.first + row, 0))
    count_strays(edit strays, near)
    prove every quest: Quest {
      if is_at_bucket(matcher, quest, buckets, id) {
        span.holds(quest.trail, depth, row + 1)
          and strays[quest.lane] + quest.trail.at(depth + row + 1).spare <= span.most_spare
      }
    } by {
      a_stray_is_a_typo(span, quest.trail, depth, row)
    }
  }

  forgiven = u8(min(span.most_spare, stamped_letters))
  in_both(
    buckets.used_lanes(id),
    lanes_where(lane => min(strays[lane], stamped_letters) <= forgiven),
  )
}

// Returns the lanes whose stamp in a row is that of any letter from `start` on.
inline fn lanes_with_any<V: Owned>(
  buckets: Buckets<V>,
  id: BucketId,
  row: Int,
  letters: [Char],
  start: Size,
) -> Lanes {
  claim every at in start..letters.size {
    every lane in 0..lane_count {
      if buckets.stamp(id, row, lane) == stamp_of(u32(Int(letters[at]))) { has_lane(result, lane) }
    }
  }

  var lanes: Lanes = 0
  for at in start..letters.size {
    lanes = in_either(lanes, buckets.lanes_with(id, row, stamp_of(u32(Int(letters[at])))))
  }

  lanes
}

inline fn count_strays(edit strays: [u8; lane_count], near: Lanes) {
  claim every lane in 0..lane_count {
    strays[lane] == (old strays)[lane] + Int(not has_lane(near, lane))
  }

  for lane in 0..lane_count {
    strays[lane] += if is_in(near, lane) { 0 } else { 1 }
  }
}

// Offers the matches in a bucket whose stamps start where the matcher is.
fn Search.walk_bucket(edit self, id: BucketId, edit matcher: Matcher) {
  from constants

  spec is_sound = (old self).is_valid()
  spec buckets = (old @tree).buckets

  claim @has_task_of(old self) and keeps_prefix(matcher, old matcher, old matcher.path.size)
  claim if is_sound { @follows(old self) }
  claim every quest: Quest {
    if is_sound and quest.is_in(@tree) and is_at_bucket(old matcher, quest, buckets, id) {
      @covers(quest.serial(buckets))
    }
  }

  depth = matcher.depth()
  var lanes = likely_lanes(@tree.buckets, id, matcher)
  while lanes != 0 {
    invariant @has_task_of(old self) and keeps_prefix(matcher, old matcher, depth)
    invariant if is_sound { @follows(old self) }
    invariant every quest: Quest {
      if is_sound and quest.is_in(@tree) and is_at_bucket(old matcher, quest, buckets, id) {
        @covers(quest.serial(buckets)) or has_lane(lanes, quest.lane)
      }
    }

    @walk_lane(id, first_lane(lanes), edit matcher, depth)
    lanes = without_first(lanes)
  }
}

inline fn Search.walk_lane(edit self, id: BucketId, lane: Int, edit matcher: Matcher, depth: Size) {
  from constants

  spec is_sound = (old self).is_valid()
  spec buckets = (old @tree).buckets

  claim @has_task_of(old self) and keeps_prefix(matcher, old matcher, depth)
  claim if is_sound { @follows(old self) }
  claim every quest: Quest {
    if is_sound
        and (old matcher).is_valid()
        and has_prefix(old matcher, quest.trail, depth)
        and quest.is_in(@tree)
        and quest.bucket == id
        and quest.lane == lane
        and quest.depth == depth {
      @covers(quest.serial(buckets))
    }
  }

  tree = @tree
  entry = tree.buckets.all[id].entries[lane]
  proof if is_sound {
    prove is_stored(buckets, entry) by { in_bucket(tree, id) }
    below_the_bar(self, entry)
  }

  go_back(edit matcher, depth)
  var verdict = follow_stamps(edit matcher, tree.buckets.stamps[id], lane)
  if verdict is :none_match or not entry.standing.beats(@bar) { return }

  if verdict is :some_may_match {
    verdict = follow_key(edit matcher, tree.names.key(entry.standing.serial))
  }

  if verdict is :all_match { @offer(entry) }
}

// The stamps are the key's own letters as long as they're ASCII, and usually settle it.
inline fn follow_stamps(edit matcher: Matcher, rows: Stamps, lane: Int) -> Verdict {
  require 0 <= lane < lane_count
  spec depth = old matcher.path.size

  claim keeps_path(matcher, old matcher)
  claim every trail: Trail {
    if is_on(old matcher, trail) and has_stamps(rows, lane, trail.key, depth) {
      result.keeps(trail, matcher, matcher.path.size)
    }
  }

  var verdict = verdict_of(matcher)
  for row in 0..stamped_letters {
    invariant every trail: Trail {
      if is_on(old matcher, trail) and has_stamps(rows, lane, trail.key, depth) {
        verdict.keeps(trail, matcher, depth + row)
      }
    }

    if verdict is not :some_may_match or rows[row][lane] >= 0x80 { break }
    verdict = follow(edit matcher, rows[row][lane])
  }

  verdict
}

// Adds the rest of a key to the matcher's path, and stops as soon as the outcome is known.
inline fn follow_key(edit matcher: Matcher, key: PackedKey) -> Verdict {
  claim keeps_path(matcher, old matcher)
  claim every trail: Trail {
    if is_on(old matcher, trail) and trail.key == key { result is :all_match }
  }

  var verdict = verdict_of(matcher), depth = matcher.depth()
  while verdict is :some_may_match and depth < key.size() {
    invariant every trail: Trail {
      if is_on(old matcher, trail) and trail.key == key { verdict.keeps(trail, matcher, depth) }
    }

    verdict = follow(edit matcher, key.at(depth))
    depth += 1
  }

  verdict
}

inline fn go_back(edit matcher: Matcher, depth: Size) {
  claim keeps_prefix(matcher, old matcher, depth)
    and matcher.path.size == min(depth, old matcher.path.size)

  matcher.back_to(depth)
}

inline fn verdict_of(matcher: Matcher) -> Verdict {
  claim every trail: Trail {
    if is_on(matcher, trail) { result.keeps(trail, matcher, matcher.path.size) }
  }

  if matcher.is_match() { :all_match } else { :some_may_match }
}

// Adds a letter to the matcher's path, unless no match could have it there.
inline fn follow(edit matcher: Matcher, code: u32) -> Verdict {
  spec depth = old matcher.path.size

  claim keeps_path(matcher, old matcher)
  claim every trail: Trail {
    if is_on(old matcher, trail) and depth < trail.size() and code == trail.key.letter(depth) {
      result.keeps(trail, matcher, depth + 1)
    }
  } by {
    goes_on(old matcher, trail)
  }

  letter = Char.of(code) else panic("a key is made of characters")
  if not matcher.can_take(letter) { return :none_match }
  matcher.push(letter)
  verdict_of(matcher)
}
