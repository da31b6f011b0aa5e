// A pass that forgives up to two typos, which is nearly every pass.
//
// It goes breadth first, and leaves buckets and then keys until afterward. Each of those is asked
// for long before it's read, so that the waits for memory overlap.
part heads

import ./band { Band, BandTypos, Counts, all_counts }
import ./batch { Batch }
import ./buckets { BucketId, Buckets, Entry, waiting }
import ./guide { Guides, guides_for }
import ./hints { head_size }
import ./lanes { Lanes, each_lane, first_lanes, lane_count, lanes_where }
import ./nodes { LetterSet, Node, NodeId, rare_letters, root }
import ./pattern { Pattern, Window }
import ./tree { Tree }

// A node to visit. `band` is for `depth` letters: its parent's path, and `passed` of its label.
data Visit { depth: Size, band: Band, id: NodeId, passed: u8 = 0 }

// A bucket to scan. `band` is for the `depth` letters of its node's path.
data Scan { depth: Int, band: Band, id: BucketId, lanes: Lanes = 0 }

// An entry whose marks might match. `band` is for the first `depth` letters of its key.
pub data Suspect<V: Owned> { entry: read Entry<V>, band: Band, depth: Int }

// Everything under the nodes in `matches` is a match. Any other match is among the suspects.
pub data Findings<V: Owned> { matches: List<NodeId>, suspects: List<Suspect<V>>, nodes_tried: Int }

// What a sweep has found to look at.
type Agenda {
  visits: List<Visit>,
  scans: List<Scan>,
  matches: List<NodeId> = [],
  nodes_tried: Int = 1,
}

pub simd fn sweep<V: Owned + Equal>(
  tree: Tree<V>,
  pattern: Pattern,
  typos: BandTypos,
) -> Findings<V> {
  from tree

  nodes = tree.nodes.all[..]
  band = Band.start(typos)
  var agenda = Agenda { visits: roomy_list(), scans: roomy_list() }
  if typos == 0 or nodes.size == 1 or pattern.windows[0].is_match(band) {
    agenda.look_below(nodes, Visit { depth: 0, band, id: root }, pattern.windows[0])
  } else {
    guides = guides_for(tree.hints, pattern, typos)
    agenda.visit_heads(Heads { nodes, windows: pattern.windows, guides }, band)
  }

  agenda.visit_tails(nodes, pattern.windows)
  agenda.scans.push(Scan { depth: 0, band, id: waiting })
  suspects = suspects_in(tree.buckets, pattern, edit agenda.scans)
  Findings { matches: agenda.matches.take(), suspects, nodes_tried: agenda.nodes_tried }
}

// Returns an empty list that most sweeps won't outgrow.
fn roomy_list<T: Owned>() -> List<T> {
  var items = List<T>()
  items.reserve(256)
  items
}

simd fn Agenda.visit_tails(edit self, nodes: [Node], windows: [Window]) {
  var done = 0
  while done < @visits.size {
    at = past_label(@visits[done], nodes, windows)
    @look_below(nodes, at, windows[at.depth])
    done += 1
  }

  @nodes_tried += done
}

// Moves a visit's band through its node's label, and stops early if it dies or matches.
inline fn past_label(visit: Visit, nodes: [Node], windows: [Window]) -> Visit {
  node = nodes[visit.id]
  var band = visit.band, depth = visit.depth, passed = visit.passed
  loop {
    band = band.after(windows[depth].same(node.label_letter(passed)))
    depth += 1
    passed += 1
    if passed == node.label_size or not band.is_alive() or windows[depth].is_match(band) {
      return Visit { depth, band, id: visit.id, passed }
    }
  }
}

// Notes that a node matches, or else which of its children might, and whether its own entries
// might.
inline fn Agenda.look_below(edit self, nodes: [Node], at: Visit, window: Window) {
  if window.is_match(at.band) { return @matches.push(at.id) }

  node = nodes[at.id]
  wanted = window.wanted_letters(at.band)
  if node.bucket_letters & wanted != 0 {
    @scans.push(Scan { depth: at.depth, band: at.band, id: node.bucket })
  }

  @plan_visits(nodes, at, node.child_letters & wanted)
}

inline fn Agenda.plan_visits(edit self, nodes: [Node], parent: Visit, letters: LetterSet) {
  nodes[parent.id].each_child(letters, id => {
    nodes.prefetch(id)
    @visits.push(Visit { depth: parent.depth, band: parent.band, id })
  })
}

// How many scans ahead a bucket's marks are asked for.
const lookahead = 8

simd fn suspects_in<V: Owned>(
  buckets: Buckets<V>,
  pattern: Pattern,
  edit scans: List<Scan>,
) -> List<Suspect<V>> {
  from buckets

  for scan in scans.first_items(lookahead) { buckets.marks.prefetch(scan.id) }
  var kept = 0
  for at in 0..scans.size {
    if scans.get(at + lookahead) is some(later) { buckets.marks.prefetch(later.id) }
    Scan { depth, band, id, .. } = scans[at]
    rows = buckets.marks[id]
    lanes = if not band.can_spare(1) {
      pattern.lanes_that_may_match(rows, band, depth, 0)
    } else if not band.can_spare(2) and band.swap_counts(1) == 0 {
      pattern.lanes_that_may_match(rows, band, depth, 1)
    } else {
      pattern.lanes_that_may_match(rows, band, depth, 2)
    }

    if lanes == 0 { continue }
    buckets.all.prefetch(id)
    scans[kept] = Scan { depth, band, id, lanes }
    kept += 1
  }

  var suspects = List<Suspect<V>>()
  for scan in scans[..kept] {
    entries = buckets.all[scan.id].entries[..]
    each_lane(scan.lanes & buckets.used_lanes(scan.id), lane => {
      entries.prefetch(lane)
      suspects.push(Suspect { entry: entries[lane], band: scan.band, depth: scan.depth })
    })
  }

  suspects
}
