// A pass that forgives up to two typos, which is nearly every pass.
//
// It goes breadth first, and leaves buckets and then keys until afterward. Each of those is asked
// for long before it's read, so that the waits for memory overlap.
import hint
import ./band { Band, BandTypos, Counts, all_counts }
import ./buckets { BucketId, Buckets, Entry, Lanes }
import ./guide { Guide, narrowed }
import ./hints { head_size }
import ./nodes { Node, NodeId, rare_letters, root }
import ./pattern { Pattern }
import ./tree { Tree }

// A node to visit. `band` and `hopes` are for the `depth` letters of its parent's path.
data Visit { depth: Int, band: Band, id: NodeId, hopes: u32 }

// A bucket to scan. `band` is for the `depth` letters of its node's path.
data Scan { depth: Int, band: Band, id: BucketId, lanes: Lanes = 0 }

// An entry whose marks might match. `band` is for the first `depth` letters of its key.
pub data Suspect<V: Owned> { entry: read Entry<V>, band: Band, depth: Int }

// Everything under the nodes in `matches` is a match. Any other match is among the suspects.
pub data Findings<V: Owned> { matches: List<NodeId>, suspects: List<Suspect<V>>, nodes_tried: Int }

pub simd fn sweep<V: Owned + Equal>(
  tree: Tree<V>,
  pattern: Pattern,
  typos: BandTypos,
) -> Findings<V> {
  from tree

  guide = Guide.new(tree.hints, pattern, typos)
  var matches = List<NodeId>(), scans = List<Scan>()
  scans.reserve(256)
  nodes_tried = visit_nodes(tree.nodes.all, pattern, guide, typos, edit matches, edit scans)
  Findings { matches, suspects: suspects_in(tree.buckets, pattern, edit scans), nodes_tried }
}

// Finds the nodes that match and the buckets that might, and returns how many nodes it tried.
simd fn visit_nodes(
  nodes: [Node],
  pattern: Pattern,
  guide: Guide,
  typos: BandTypos,
  edit matches: List<NodeId>,
  edit scans: List<Scan>,
) -> Int {
  hint.no_inline()
  var visits = List<Visit>(), done = 0
  visits.reserve(512)
  visits.push(Visit { depth: 0, band: Band.start(typos), id: root, hopes: all_counts })
  while done < visits.size {
    visit = visits[done]
    done += 1
    node = nodes[visit.id]
    var band = visit.band
    var depth = visit.depth
    var hopes = u8.wrap(visit.hopes)
    var letter = node.letter
    var label = node.label
    end = depth + node.label_size
    while (depth < end) & band.is_alive() & (not pattern.is_match(band, depth)) {
      band = band.after(pattern.same(depth, letter))
      if depth < head_size {
        hopes = guide.hopes_after(hopes, depth, u8.wrap(label))
        band = narrowed(band, depth + 1, hopes)
      }

      depth += 1
      label >>= 8
      letter = u8.wrap(label)
    }

    if pattern.is_match(band, depth) {
      matches.push(visit.id)
      continue
    }

    wanted = if depth < head_size {
      guide.wanted_letters(pattern, band, depth, hopes)
    } else {
      pattern.letters_after(band.next_counts(), depth)
        | if band.can_spare(1) { u64.max_value() } else { 0 }
    }

    if node.bucket_letters & wanted != 0 { scans.push(Scan { depth, band, id: node.bucket }) }

    var letters = node.child_letters & wanted & ~rare_letters
    while letters != 0 {
      id = node.child_place(letters & (0 -% letters))
      nodes.prefetch(id)
      visits.push(Visit { depth, band, id, hopes })
      letters &= letters - 1
    }

    if node.child_letters & wanted & rare_letters != 0 {
      for id in node.child_place(rare_letters)..node.children_end() {
        visits.push(Visit { depth, band, id, hopes })
      }
    }
  }

  done
}

// How many scans ahead a bucket's marks are asked for.
const lookahead = 8

simd fn suspects_in<V: Owned>(
  buckets: Buckets<V>,
  pattern: Pattern,
  edit scans: List<Scan>,
) -> List<Suspect<V>> {
  from buckets

  hint.no_inline()
  for scan in scans.first_items(lookahead) { buckets.marks.prefetch(scan.id) }
  var kept = 0
  for at in 0..scans.size {
    if scans.get(at + lookahead) is some(later) { buckets.marks.prefetch(later.id) }
    Scan { depth, band, id, .. } = scans[at]
    rows = buckets.marks[id]
    lanes = if not band.can_spare(1) {
      pattern.lanes_that_may_match(rows, band, depth, 0)
    } else if not band.can_spare(2) and band.swap_counts(1) == 0 {
      pattern.lanes_that_may_match(rows, band, depth, 1)
    } else {
      pattern.lanes_that_may_match(rows, band, depth, 2)
    }

    if lanes == 0 { continue }
    buckets.all.prefetch(id)
    scans[kept] = Scan { depth, band, id, lanes }
    kept += 1
  }

  var suspects = List<Suspect<V>>()
  for scan in scans[..kept] {
    entries = buckets.all[scan.id].entries[..]
    var lanes = scan.lanes & buckets.used_lanes(scan.id)
    while lanes != 0 {
      entries.prefetch(lanes.trailing_zeros())
      suspects.push(Suspect {
        entry: entries[lanes.trailing_zeros()],
        band: scan.band,
        depth: scan.depth,
      })

      lanes &= lanes - 1
    }
  }

  suspects
}
