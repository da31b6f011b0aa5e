// The top of the tree, where a sweep has many nodes at each depth, and visits them in batches.
part of sweep

// A node with children to visit, which start with `letters`. `band` and `hopes` are for its path.
data Fork { letters: LetterSet, id: NodeId, band: Band, hopes: u32 }

// What all the batches of a sweep read.
data Heads { nodes: [Node], windows: [Window], guides: read Guides }

// Visits the nodes in the keys' heads, and leaves the ones below those on the agenda.
simd fn Agenda.visit_heads(edit self, heads: Heads, start: Band) {
  nodes = heads.nodes
  var forks = roomy_list<Fork>(), batch = Batch.new(), done = 0
  forks.push(Fork { letters: nodes[root].child_letters, id: root, band: start, hopes: all_counts })
  @scans.push(Scan { depth: 0, band: start, id: nodes[root].bucket })
  for depth in 0..head_size {
    var size: Size = 0
    end = forks.size
    for at in done..end {
      Fork { letters, id, band, hopes } = forks[at]
      nodes[id].each_child(letters, child => {
        nodes.prefetch(child)
        batch.set(size, child, band, hopes)
        size += 1
        if size == lane_count {
          @visit_batch(heads, depth, edit batch, replace(edit size, 0), edit forks)
        }
      })
    }

    if size > 0 { @visit_batch(heads, depth, edit batch, size, edit forks) }
    done = end
  }

  for fork in forks[done..] {
    @plan_visits(nodes, Visit { depth: head_size, band: fork.band, id: fork.id }, fork.letters)
  }
}

// Does for each of `size` nodes what `look_below` does for one.
simd fn Agenda.visit_batch(
  edit self,
  heads: Heads,
  place: Size,
  edit batch: Batch,
  size: Size,
  edit forks: List<Fork>,
) {
  require place < head_size, size <= lane_count

  Heads { nodes, windows, guides } = heads
  depth = place + 1
  @nodes_tried += size
  batch.load(nodes, size)
  batch.advance(windows[place], guides[place])
  window = windows[depth]
  batch.keep_wanted_letters(window, guides[depth])

  matching = lanes_where(lane => window.is_match(batch.band(lane)))
  each_lane(first_lanes(size) & matching, lane => @matches.push(batch.ids[lane]))
  each_lane(batch.long & ~matching & lanes_where(lane => batch.band(lane).is_alive()), lane => {
    @visits.push(Visit { depth, band: batch.band(lane), id: batch.ids[lane], passed: 1 })
  })

  rest = first_lanes(size) & ~matching & ~batch.long
  each_lane(rest & lanes_where(lane => batch.bucket_letters[lane] != 0), lane => {
    @scans.push(Scan { depth, band: batch.band(lane), id: nodes[batch.ids[lane]].bucket })
  })

  each_lane(rest & lanes_where(lane => batch.child_letters[lane] != 0), lane => {
    (letters, hopes) = (batch.child_letters[lane], batch.hopes[lane])
    forks.push(Fork { letters, id: batch.ids[lane], band: batch.band(lane), hopes })
  })
}
