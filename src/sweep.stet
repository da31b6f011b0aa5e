// A pass that forgives up to two typos, which is nearly every pass.
//
// It goes breadth first, and leaves buckets and then keys until afterward. Each of those is asked
// for long before it's read, so that the waits for memory overlap.
import hint
import ./band { Band, BandTypos, Counts, all_counts }
import ./buckets { BucketId, Buckets, Entry, Lanes, waiting }
import ./guide { Guide, narrowed }
import ./hints { head_size }
import ./nodes { LetterSet, Node, NodeId, rare_letters, root }
import ./pattern { Pattern, Window }
import ./tree { Tree }

// A node to visit. `band` and `hopes` are for the `depth` letters of its parent's path.
data Visit { depth: Size, band: Band, id: NodeId, hopes: u32 }

// A bucket to scan. `band` is for the `depth` letters of its node's path.
data Scan { depth: Int, band: Band, id: BucketId, lanes: Lanes = 0 }

// An entry whose marks might match. `band` is for the first `depth` letters of its key.
pub data Suspect<V: Owned> { entry: read Entry<V>, band: Band, depth: Int }

// Everything under the nodes in `matches` is a match. Any other match is among the suspects.
pub data Findings<V: Owned> { matches: List<NodeId>, suspects: List<Suspect<V>>, nodes_tried: Int }

// What a sweep has found to look at. The visits that start in a key's head are apart from the
// others, which are spared the work of asking the guide.
type Agenda {
  heads: List<Visit>,
  tails: List<Visit>,
  scans: List<Scan>,
  matches: List<NodeId> = [],
}

pub simd fn sweep<V: Owned + Equal>(
  tree: Tree<V>,
  pattern: Pattern,
  typos: BandTypos,
) -> Findings<V> {
  from tree

  nodes = tree.nodes.all[..]
  guide = Guide.new(tree.hints, pattern, typos)
  var agenda = Agenda { heads: roomy_list(), tails: roomy_list(), scans: roomy_list() }
  start = Visit { depth: 0, band: Band.start(typos), id: root, hopes: all_counts }
  agenda.look_below(nodes, start, pattern.windows[0], guide, in_head: true)
  agenda.visit_heads(nodes, pattern.windows, guide)
  agenda.visit_tails(nodes, pattern.windows, guide)

  if not tree.buckets.all[waiting].entries.is_empty() {
    agenda.scans.push(Scan { depth: 0, band: start.band, id: waiting })
  }

  suspects = suspects_in(tree.buckets, pattern, edit agenda.scans)
  nodes_tried = 1 + agenda.heads.size + agenda.tails.size
  Findings { matches: agenda.matches.take(), suspects, nodes_tried }
}

// Returns an empty list that most sweeps won't outgrow.
fn roomy_list<T: Owned>() -> List<T> {
  var items = List<T>()
  items.reserve(256)
  items
}

simd fn Agenda.visit_heads(edit self, nodes: [Node], windows: [Window], guide: Guide) {
  hint.no_inline()
  var done = 0
  while done < @heads.size {
    at = past_label(@heads[done], nodes, windows, guide, in_head: true)
    @look_below(nodes, at, windows[at.depth], guide, in_head: at.depth < head_size)
    done += 1
  }
}

simd fn Agenda.visit_tails(edit self, nodes: [Node], windows: [Window], guide: Guide) {
  hint.no_inline()
  var done = 0
  while done < @tails.size {
    at = past_label(@tails[done], nodes, windows, guide, in_head: false)
    @look_below(nodes, at, windows[at.depth], guide, in_head: false)
    done += 1
  }
}

// Moves a visit's band through its node's label, and stops early if it dies or matches.
inline fn past_label(
  visit: Visit,
  nodes: [Node],
  windows: [Window],
  guide: Guide,
  in_head: Bool,
) -> Visit {
  node = nodes[visit.id]
  var band = visit.band, depth = visit.depth, hopes = u8.wrap(visit.hopes)
  var letter = node.letter, label = node.label, left = node.label_size
  loop {
    band = band.after(windows[depth].same(letter))
    if in_head and depth < head_size {
      hopes = guide.hopes_after(hopes, depth, u8.wrap(label))
      band = narrowed(band, depth + 1, hopes)
    }

    depth += 1
    if left == 1 or not band.is_alive() or windows[depth].is_match(band) {
      return Visit { depth, band, id: visit.id, hopes }
    }

    left -= 1
    label >>= 8
    letter = u8.wrap(label)
  }
}

// Notes that a node matches, or else which of its children might, and whether its own entries
// might.
inline fn Agenda.look_below(
  edit self,
  nodes: [Node],
  at: Visit,
  window: Window,
  guide: Guide,
  in_head: Bool,
) {
  if window.is_match(at.band) {
    @matches.push(at.id)
  } else if in_head {
    wanted = guide.wanted_letters(window, at.band, at.depth, u8.wrap(at.hopes))
    plan(nodes, at, wanted, edit @heads, edit @scans)
  } else {
    plan(nodes, at, window.wanted_letters(at.band), edit @tails, edit @scans)
  }
}

inline fn plan(
  nodes: [Node],
  at: Visit,
  wanted: LetterSet,
  edit visits: List<Visit>,
  edit scans: List<Scan>,
) {
  node = nodes[at.id]
  if node.bucket_letters & wanted != 0 {
    scans.push(Scan { depth: at.depth, band: at.band, id: node.bucket })
  }

  var letters = node.child_letters & wanted
  if letters == 0 { return }
  if letters & rare_letters != 0 {
    // The loop below takes the first of these.
    for id in node.child_place(rare_letters) + 1..node.children_end() {
      visits.push(Visit { ..at, id })
    }
  }

  while letters != 0 {
    id = node.child_place(letters & (0 -% letters))
    nodes.prefetch(id)
    visits.push(Visit { ..at, id })
    letters &= letters - 1
  }
}

// How many scans ahead a bucket's marks are asked for.
const lookahead = 8

simd fn suspects_in<V: Owned>(
  buckets: Buckets<V>,
  pattern: Pattern,
  edit scans: List<Scan>,
) -> List<Suspect<V>> {
  from buckets

  hint.no_inline()
  for scan in scans.first_items(lookahead) { buckets.marks.prefetch(scan.id) }
  var kept = 0
  for at in 0..scans.size {
    if scans.get(at + lookahead) is some(later) { buckets.marks.prefetch(later.id) }
    Scan { depth, band, id, .. } = scans[at]
    rows = buckets.marks[id]
    lanes = if not band.can_spare(1) {
      pattern.lanes_that_may_match(rows, band, depth, 0)
    } else if not band.can_spare(2) and band.swap_counts(1) == 0 {
      pattern.lanes_that_may_match(rows, band, depth, 1)
    } else {
      pattern.lanes_that_may_match(rows, band, depth, 2)
    }

    if lanes == 0 { continue }
    buckets.all.prefetch(id)
    scans[kept] = Scan { depth, band, id, lanes }
    kept += 1
  }

  var suspects = List<Suspect<V>>()
  for scan in scans[..kept] {
    entries = buckets.all[scan.id].entries[..]
    var lanes = scan.lanes & buckets.used_lanes(scan.id)
    while lanes != 0 {
      entries.prefetch(lanes.trailing_zeros())
      suspects.push(Suspect {
        entry: entries[lanes.trailing_zeros()],
        band: scan.band,
        depth: scan.depth,
      })

      lanes &= lanes - 1
    }
  }

  suspects
}
