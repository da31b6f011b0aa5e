// A pass that forgives up to two typos, which is nearly every pass.
//
// It goes breadth first, and leaves buckets and then keys until afterward. Each of those is asked
// for long before it's read, so that the waits for memory overlap.
part heads, proofs/agenda

import ./band { Band, BandTypos, Counts, all_counts }
import ./batch { Batch, is_advance, is_kept }
import ./buckets { BucketId, Buckets, Entry, contents, stamped_letters, waiting }
import ./guide { Guides, guides_for, is_hoped }
import ./hints { Hints, head_size }
import ./lanes {
  Lanes, first_lane, first_lanes, has_lane, in_both, in_first_only, lane_count, lanes_where,
  without_first,
}
import ./nodes {
  Children, LetterSet, Node, NodeId, both, child_has_place, has_letter, root, root_is_on_way,
}
import ./pattern { Pattern, Window, lane_lives, window_at }
import ./proofs/quests { Quest, is_match, is_stored, is_under, next_label, next_letter, quest_for }
import ./proofs/trail { in_first_band, in_next_band }
import ./tree { Tree }

// A node to visit. `band` is for `depth` letters: its parent's path, and `passed` of its label.
data Visit { depth: Size, band: Band, id: NodeId, passed: u8 = 0 }

// A bucket to scan. `band` is for the `depth` letters of its node's path.
data Scan { depth: Int, band: Band, id: BucketId, lanes: Lanes = 0 }

// An entry whose stamps might match. `band` is for the first `depth` letters of its key.
pub data Suspect<V: Owned> { entry: read Entry<V>, band: Band, depth: Int }

// Everything under the nodes in `matches` is a match. Any other match is among the suspects.
pub data Findings<V: Owned> { matches: List<NodeId>, suspects: List<Suspect<V>>, nodes_tried: Int }

// What a sweep has found to look at.
type Agenda {
  visits: List<Visit>,
  scans: List<Scan>,
  matches: List<NodeId> = [],
  nodes_tried: Int = 1,
}

pub simd fn sweep<V: Owned + Equal>(
  tree: Tree<V>,
  pattern: Pattern,
  typos: BandTypos,
) -> Findings<V> {
  from tree

  spec is_sound = tree.is_valid() and pattern.is_valid()

  claim if is_sound {
    every suspect in result.suspects { is_stored(tree.buckets, suspect.entry) }
  }

  claim every serial: Int {
    if is_sound and is_match(tree, serial, pattern.typed, typos) {
      (any id in result.matches { is_under(tree, serial, id) })
        or is_suspected(result.suspects, serial, quest_for(tree, serial, pattern.typed, typos))
    }
  }

  var agenda = agenda_for(tree.nodes.all, tree.hints, pattern, typos)
  prove every serial: Int {
    if is_sound and is_match(tree, serial, pattern.typed, typos) {
      (any id in agenda.matches { is_under(tree, serial, id) })
        or is_scanned(agenda.scans, quest_for(tree, serial, pattern.typed, typos))
    }
  } by {
    quest = quest_for(tree, serial, pattern.typed, typos)
    prove are_windows(pattern.windows, quest.trail.typed)
  }

  narrow_scans(tree.buckets, pattern, edit agenda.scans)
  suspects = suspects_in(tree.buckets, agenda.scans)
  Findings { matches: agenda.matches.take(), suspects, nodes_tried: agenda.nodes_tried }
}

// Visits all the nodes that could lead to a match.
inline fn agenda_for(nodes: [Node], hints: Hints, pattern: Pattern, typos: BandTypos) -> Agenda {
  claim every quest: Quest {
    if quest.trail.is_valid()
        and quest.trail.typos == typos
        and quest.bucket == waiting
        and quest.depth == 0 {
      is_scanned(result.scans, quest)
    }
  } by {
    in_first_band(quest.trail)
  }

  claim every quest: Quest {
    if is_sought(quest, nodes, pattern.windows)
        and quest.trail.typos == typos
        and pattern.is_for(quest.trail)
        and hints.covers(quest.trail.key) {
      result.covers(quest, result.visits.size)
    }
  }

  start = Visit { depth: 0, band: Band.start(typos), id: root }
  prove every quest: Quest {
    if quest.is_valid() and quest.trail.typos == typos { start.is_past(quest) }
  }

  var agenda = Agenda { visits: roomy_list(), scans: roomy_list() }
  if typos == 0 or nodes.size == 1 or pattern.windows[0].is_match(start.band) {
    agenda.look_below(nodes, start, pattern.windows)
  } else {
    guides = guides_for(hints, pattern, typos)
    agenda.visit_heads(Heads { nodes, windows: pattern.windows, guides }, start.band)
  }

  agenda.finish_visits(nodes, pattern.windows)
  agenda.add_scan(Scan { depth: 0, band: start.band, id: waiting })
  agenda
}

inline fn Agenda.add_match(edit self, id: NodeId) {
  claim @keeps(old self)
  claim every quest: Quest {
    if quest.is_under(id) { @covers(quest, old @visits.size) }
  }

  @matches.push(id)
}

inline fn Agenda.add_scan(edit self, scan: Scan) {
  claim @keeps(old self) and @visits.size == old @visits.size
  claim every quest: Quest {
    if scan.is_for(quest) {
      is_scanned(@scans, quest) and @covers(quest, old @visits.size)
    }
  }

  @scans.push(scan)
}

inline fn Agenda.add_visit(edit self, visit: Visit) {
  claim @keeps(old self)
  claim every quest: Quest {
    if visit.is_for(quest) { @covers(quest, old @visits.size) }
  }

  @visits.push(visit)
}

// Returns an empty list that most sweeps won't outgrow.
fn roomy_list<T: Owned>() -> List<T> {
  var items = List<T>()
  items.reserve(256)
  items
}

// Makes each visit on the agenda, and those that it adds, until there are none left.
simd fn Agenda.finish_visits(edit self, nodes: [Node], windows: [Window]) {
  claim every quest: Quest {
    if is_sought(quest, nodes, windows) and (old self).covers(quest, 0) {
      @covers(quest, @visits.size)
    }
  }

  var done = 0
  while done < @visits.size {
    invariant every quest: Quest {
      if is_sought(quest, nodes, windows) and (old self).covers(quest, 0) { @covers(quest, done) }
    }

    @look_below(nodes, past_label(@visits[done], nodes, windows), windows)
    done += 1
  }

  @nodes_tried += done
}

// Moves a visit's band through its node's label, and stops early if it dies or matches.
inline fn past_label(visit: Visit, nodes: [Node], windows: [Window]) -> Visit {
  claim every quest: Quest {
    if is_sought(quest, nodes, windows) and visit.is_for(quest) { result.is_done(quest, windows) }
  }

  node = nodes[visit.id]
  var at = visit
  loop {
    invariant every quest: Quest {
      if is_sought(quest, nodes, windows) and visit.is_for(quest) { at.is_for(quest) }
    }

    spec before = at
    same = windows[at.depth].same(node.label_letter(at.passed))
    at = Visit { depth: at.depth + 1, band: at.band.after(same), id: at.id, passed: at.passed + 1 }
    prove every quest: Quest {
      if is_sought(quest, nodes, windows) and visit.is_for(quest) {
        quest.trail.is_in(at.band, at.depth) and (at.passed != node.label_size or at.is_past(quest))
      }
    } by {
      next_label(quest, at.id, before.depth - before.passed)
      in_window(quest, windows, before.band, before.depth)
      in_next_band(quest.trail, before.band, before.depth, same)
    }

    if at.passed == node.label_size
        or not at.band.is_alive()
        or windows[at.depth].is_match(at.band) {
      return at
    }
  }
}

// Notes that a node matches, or else which of its children might, and whether its own entries
// might.
inline fn Agenda.look_below(edit self, nodes: [Node], at: Visit, windows: [Window]) {
  claim @keeps(old self)
  claim every quest: Quest {
    if is_sought(quest, nodes, windows) and at.is_done(quest, windows) {
      @covers(quest, old @visits.size)
    }
  }

  window = windows[at.depth]
  if window.is_match(at.band) { return @add_match(at.id) }

  node = nodes[at.id]
  wanted = window.wanted_letters(at.band)
  scan = Scan { depth: at.depth, band: at.band, id: node.bucket }
  (own, children) = (both(node.bucket_letters, wanted), both(node.child_letters, wanted))
  prove every quest: Quest {
    if is_sought(quest, nodes, windows) and at.is_past(quest) {
      (own != 0 and scan.is_for(quest)) or at.goes_on(quest, children)
    }
  } by {
    next_letter(quest, at.id, at.depth)
  }

  if own != 0 { @add_scan(scan) }
  @plan_visits(nodes, at, children)
}

inline fn Agenda.plan_visits(edit self, nodes: [Node], parent: Visit, letters: LetterSet) {
  claim @keeps(old self)
  claim every quest: Quest {
    if identical(quest.nodes.all, nodes) and parent.goes_on(quest, letters) {
      @covers(quest, old @visits.size)
    }
  }

  var children = children_to_visit(nodes, parent, letters)
  while children.next() is some(id) {
    invariant @keeps(old self)
    invariant every quest: Quest {
      if identical(quest.nodes.all, nodes) and parent.goes_on(quest, letters) {
        @covers(quest, old @visits.size) or children.has(quest.after(parent.id, parent.depth))
      }
    }

    nodes.prefetch(id)
    spec size = @visits.size
    @add_visit(Visit { depth: parent.depth, band: parent.band, id })
    proof covers_from(self, size, old @visits.size)
  }
}

inline fn children_to_visit(nodes: [Node], parent: Visit, letters: LetterSet) -> Children {
  claim every quest: Quest {
    if identical(quest.nodes.all, nodes) and parent.goes_on(quest, letters) {
      result.has(quest.after(parent.id, parent.depth))
    }
  } by {
    child_has_place(quest.nodes, parent.id, quest.after(parent.id, parent.depth))
  }

  nodes[parent.id].children(letters)
}

// How many scans ahead a bucket's stamps are asked for.
const lookahead = 8

// Keeps the scans that have lanes which may match, and notes those lanes.
simd fn narrow_scans<V: Owned>(buckets: Buckets<V>, pattern: Pattern, edit scans: List<Scan>) {
  claim every quest: Quest {
    if pattern.is_for(quest.trail)
        and quest.is_stamped_in(buckets)
        and is_scanned(old scans, quest) {
      is_in_lanes(scans, scans.size, quest)
    }
  }

  for scan in scans.first_items(lookahead) { buckets.stamps.prefetch(scan.id) }
  var kept = 0
  for at in 0..scans.size {
    invariant 0 <= kept <= at
      and scans.size == old scans.size
      and every later in at..scans.size { scans[later] == (old scans)[later] }
    invariant every quest: Quest, done: Int {
      if 0 <= done < at
          and pattern.is_for(quest.trail)
          and quest.is_stamped_in(buckets)
          and (old scans)[done].is_for(quest) {
        is_in_lanes(scans, kept, quest)
      }
    }

    if scans.get(at + lookahead) is some(later) { buckets.stamps.prefetch(later.id) }
    scan = scans[at]
    lanes = scan.lanes_in(buckets, pattern)
    if lanes == 0 { continue }
    buckets.all.prefetch(scan.id)
    scans[kept] = Scan { ..scan, lanes }
    kept += 1
  }

  scans.truncate(kept)
}

inline fn Scan.lanes_in<V: Owned>(self, buckets: Buckets<V>, pattern: Pattern) -> Lanes {
  claim every quest: Quest {
    if pattern.is_for(quest.trail) and quest.is_stamped_in(buckets) and @is_for(quest) {
      has_lane(result, quest.lane)
    }
  } by {
    lane_lives(pattern, quest.trail, buckets.stamps[@id], @band, @depth, quest.lane, 4)
    lane_lives(
      pattern,
      quest.trail,
      buckets.stamps[@id],
      @band,
      @depth,
      quest.lane,
      stamped_letters,
    )
  }

  rows = buckets.stamps[@id]
  if @band.can_spare(2) or @band.swap_counts(1) != 0 {
    pattern.lanes_that_may_match(rows, @band, @depth, 2)
  } else if @band.can_spare(1) {
    pattern.lanes_that_may_match(rows, @band, @depth, 1)
  } else {
    pattern.lanes_that_may_match(rows, @band, @depth, 0)
  }
}

simd fn suspects_in<V: Owned>(buckets: Buckets<V>, scans: [Scan]) -> List<Suspect<V>> {
  from buckets

  claim if buckets.is_valid() {
    every suspect in result { is_stored(buckets, suspect.entry) }
  }

  claim every quest: Quest {
    if quest.is_stamped_in(buckets) and is_in_lanes(scans, scans.size, quest) {
      has_suspect(result, buckets, quest)
    }
  }

  var suspects = List<Suspect<V>>()
  for at, scan in scans {
    invariant if buckets.is_valid() {
      every suspect in suspects { is_stored(buckets, suspect.entry) }
    }

    invariant every quest: Quest {
      if quest.is_stamped_in(buckets) and is_in_lanes(scans, at, quest) {
        has_suspect(suspects, buckets, quest)
      }
    }

    entries = buckets.all[scan.id].entries[..]
    var left = in_both(scan.lanes, buckets.used_lanes(scan.id))
    proof one_more_scan(scans, scans, at)
    prove if buckets.is_valid() {
      every entry in entries { is_stored(buckets, entry) }
    } by {
      contents(buckets, scan.id)
    }

    while left != 0 {
      invariant every quest: Quest {
        if quest.is_stamped_in(buckets) and is_in_lanes(scans, at + 1, quest) {
          has_suspect(suspects, buckets, quest)
            or (scan.is_for(quest) and has_lane(left, quest.lane))
        }
      }

      lane = first_lane(left)
      left = without_first(left)
      entries.prefetch(lane)
      spec before = suspects
      suspects.push(Suspect { entry: entries[lane], band: scan.band, depth: scan.depth })
      proof one_more_suspect(suspects, before)
    }
  }

  suspects
}
