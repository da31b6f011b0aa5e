// Finds the best entries under leads, which are nodes where everything matches.
//
// Each node's best is a real entry's standing, so it can raise the bar long before that entry is
// reached. That lets this go breadth first, with its waits for memory overlapping.
part of search

// Offers all the entries that could get in, from branches that don't overlap.
fn Search.follow_leads(edit self, leads: [NodeId]) {
  from constants

  // As many entries as the limit are enough, unless some of them have the same value.
  var count = @shortlist.limit
  tree = @tree
  loop {
    var podium = Podium.new(count, @bar)
    ids = best_nodes(tree, leads, edit podium)
    @nodes_tried += ids.size
    entries = best_entries(tree, ids, edit podium)
    for entry in entries {
      if podium.allows(entry.standing) { @offer(entry) }
    }

    if not podium.bar.beats(@bar) { return }

    // The fewer values those entries had, the more it will take.
    count *= 4 * @shortlist.limit / @shortlist.picks.size
  }
}

// Returns the nodes at or below the leads that may have an entry for the podium.
fn best_nodes<V: Owned + Equal>(
  tree: Tree<V>,
  leads: [NodeId],
  edit podium: Podium,
) -> List<NodeId> {
  (nodes, buckets) = (tree.nodes.all[..], tree.buckets.all[..])
  var ids = List<NodeId>(), opened = List<NodeId>(), done = 0
  ids.reserve(64)
  opened.reserve(64)
  for id in leads {
    if podium.admits(nodes[id].best, no_standing) { ids.push(id) }
  }

  while done < ids.size {
    end = ids.size
    for id in ids[done..] {
      node = nodes[id]
      if not podium.allows(node.best) { continue }
      buckets.prefetch(node.bucket)
      for child in node.first_child..node.children_end() { nodes.prefetch(child) }
    }

    for at in done..end {
      node = nodes[ids[at]]
      if not podium.allows(node.best) { continue }
      opened.push(ids[at])
      for id in node.first_child..node.children_end() {
        if podium.admits(nodes[id].best, node.best) { ids.push(id) }
      }

      _ = podium.admits(buckets[node.bucket].best, node.best)
    }

    done = end
  }

  opened
}

// Returns the entries in those nodes' buckets that may be on the podium.
fn best_entries<V: Owned + Equal>(
  tree: Tree<V>,
  take ids: List<NodeId>,
  edit podium: Podium,
) -> List<read Entry<V>> {
  from tree

  (nodes, buckets) = (tree.nodes.all[..], tree.buckets.all[..])
  ids.retain(id => podium.allows(buckets[nodes[id].bucket].best))
  for id in ids { buckets[nodes[id].bucket].prefetch() }

  var entries = List<read Entry<V>>()
  entries.reserve(32)
  for id in ids {
    bucket = buckets[nodes[id].bucket]
    if not podium.allows(bucket.best) { continue }
    for entry in bucket.entries {
      if podium.admits(entry.standing, bucket.best) {
        entries.push(entry)
      } else if nodes[id].is_pile() {
        break
      }
    }
  }

  entries
}
