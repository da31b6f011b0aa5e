// The top of the tree, where a sweep has many nodes at each depth, and visits them in batches.
part of sweep

// A node with children to visit, which start with `letters`. `band` and `hopes` are for its path.
data Fork { letters: LetterSet, id: NodeId, band: Band, hopes: u32 }

// What all the batches of a sweep read.
data Heads { nodes: [Node], windows: [Window], guides: read Guides }

// Visits the nodes in the keys' heads, and leaves the ones below those on the agenda.
simd fn Agenda.visit_heads(edit self, heads: Heads, start: Band) {
  spec first = Visit { depth: 0, band: start, id: root }
  spec is_sound = heads.windows.size > 0 and not heads.windows[0].is_match(start)

  claim every quest: Quest {
    if is_sound and heads.seek(quest) and first.is_past(quest) { @covers(quest, 0) }
  }

  nodes = heads.nodes
  var forks = roomy_list<Fork>(), batch = Batch.new(), done = 0
  fork = Fork { letters: nodes[root].child_letters, id: root, band: start, hopes: all_counts }
  scan = Scan { depth: 0, band: start, id: nodes[root].bucket }
  prove every quest: Quest {
    if is_sound and heads.seek(quest) and first.is_past(quest) {
      fork.is_for(quest, 0) or scan.is_for(quest)
    }
  } by {
    next_letter(quest, root, 0)
  }

  add_fork(edit forks, fork)
  @add_scan(scan)
  proof covers_from(self, @visits.size, 0)
  for depth in 0..head_size {
    invariant every quest: Quest {
      if is_sound and heads.seek(quest) and first.is_past(quest) {
        @has_passed(forks, done, quest, depth)
      }
    }

    end = forks.size
    @visit_depth(heads, depth, edit batch, edit forks, done)
    done = end
  }

  for at in done..forks.size {
    invariant every quest: Quest {
      if is_sound and heads.seek(quest) and first.is_past(quest) {
        @has_passed(forks, at, quest, head_size)
      }
    }

    Fork { letters, id, band, .. } = forks[at]
    proof next_fork(forks, at, forks.size, head_size)
    spec size = @visits.size
    @plan_visits(nodes, Visit { depth: head_size, band, id }, letters)
    proof covers_from(self, size, 0)
  }
}

inline fn add_fork(edit forks: List<Fork>, fork: Fork) {
  claim keeps_forks(forks, old forks)
  claim every start: Int, quest: Quest, depth: Size {
    if start <= old forks.size and fork.is_for(quest, depth) {
      has_fork(forks, start, forks.size, quest, depth)
    }
  }

  forks.push(fork)
}

// Visits the children of the forks after the first `done`, and adds the forks among those.
inline fn Agenda.visit_depth(
  edit self,
  heads: Heads,
  depth: Size,
  edit batch: Batch,
  edit forks: List<Fork>,
  done: Size,
) {
  require depth < head_size, done <= forks.size
  claim forks.size >= old forks.size
  claim every quest: Quest {
    if heads.seek(quest) and (old self).has_passed(old forks, done, quest, depth) {
      @has_passed(forks, old forks.size, quest, depth + 1)
    }
  }

  var size: Size = 0
  end = forks.size
  for at in done..end {
    invariant every quest: Quest {
      if heads.seek(quest) and (old self).has_passed(old forks, done, quest, depth) {
        @has_passed(forks, end, quest, depth + 1)
          or is_in_batch(batch, size, quest, depth)
          or has_fork(forks, at, end, quest, depth)
      }
    }

    fork = forks[at]
    var children =
      children_to_visit(heads.nodes, Visit { depth, band: fork.band, id: fork.id }, fork.letters)
    while children.next() is some(child) {
      invariant every quest: Quest {
        if heads.seek(quest) and (old self).has_passed(old forks, done, quest, depth) {
          @has_passed(forks, end, quest, depth + 1)
            or is_in_batch(batch, size, quest, depth)
            or has_fork(forks, at + 1, end, quest, depth)
            or (fork.is_for(quest, depth) and children.has(quest.after(fork.id, depth)))
        }
      }

      heads.nodes.prefetch(child)
      add_to_batch(edit batch, size, child, fork, depth)
      size += 1
      if size == lane_count {
        @visit_batch(heads, depth, edit batch, replace(edit size, 0), edit forks)
      }
    }
  }

  if size > 0 { @visit_batch(heads, depth, edit batch, size, edit forks) }
}

inline fn add_to_batch(edit batch: Batch, size: Size, child: NodeId, fork: Fork, _depth: Size) {
  claim every quest: Quest {
    if is_in_batch(old batch, size, quest, _depth)
        or (fork.is_for(quest, _depth) and quest.after(fork.id, _depth) == child) {
      is_in_batch(batch, size + 1, quest, _depth)
    }
  } by {
    unfold is_in_batch(old batch, size, quest, _depth)

    prove is_in_batch(old batch, size, quest, _depth) or is_in_lane(batch, size, quest, _depth)
  }

  batch.set(size, child, fork.band, fork.hopes)
}

// Does for each of `size` nodes what `look_below` does for one.
simd fn Agenda.visit_batch(
  edit self,
  heads: Heads,
  place: Size,
  edit batch: Batch,
  size: Size,
  edit forks: List<Fork>,
) {
  require place < head_size, size <= lane_count
  claim @keeps(old self) and keeps_forks(forks, old forks)
  claim every quest: Quest, start: Int {
    if heads.seek(quest)
        and start <= old forks.size
        and is_in_batch(old batch, size, quest, place) {
      @has_passed(forks, start, quest, place + 1)
    }
  } by {
    unfold is_in_batch(old batch, size, quest, place)
  }

  depth = place + 1
  @nodes_tried += size
  proof growing_keeps(self, old self)
  heads.advance(edit batch, size, place)
  plan = Plan.new(batch, size, heads.windows[depth])

  @add_matches(batch, plan.matches)
  @add_visits(batch, plan.visits, depth)
  @add_scans(batch, plan.scans, depth, heads.nodes)
  add_forks(edit forks, batch, plan.forks)
}

// Takes each node of a batch past its first letter.
inline fn Heads.advance(self, edit batch: Batch, size: Size, place: Size) {
  require place < head_size, size <= lane_count, place + 1 < @windows.size
  claim every quest: Quest, lane: Int {
    if @seek(quest) and lane < size and is_in_lane(old batch, lane, quest, place) {
      is_planned(batch, lane, quest, place + 1, @windows[place + 1])
    }
  }

  depth = place + 1
  batch.load(@nodes, size)
  spec loaded = batch
  batch.advance(@windows[place], @guides[place])
  batch.keep_wanted_letters(@windows[depth], @guides[depth])
  prove every quest: Quest, lane: Int {
    if @seek(quest) and lane < size and is_in_lane(old batch, lane, quest, place) {
      is_planned(batch, lane, quest, depth, @windows[depth])
    }
  } by {
    next_label(quest, batch.ids[lane], place)
    in_window(quest, @windows, loaded.band(lane), place)
    in_window(quest, @windows, batch.band(lane), depth)

    if not has_lane(batch.long, lane) { next_letter(quest, batch.ids[lane], depth) }
  }
}

// The lanes of a batch that match, that have more of a label to pass, that have a bucket to scan,
// and that have children to visit.
data Plan { matches: Lanes, visits: Lanes, scans: Lanes, forks: Lanes }

inline fn Plan.new(batch: Batch, size: Size, window: Window) -> Plan {
  require size <= lane_count
  claim every lane in 0..size {
    if window.is_match(batch.band(lane)) {
      has_lane(result.matches, lane)
    } else if has_lane(batch.long, lane) {
      has_lane(result.visits, lane) == batch.band(lane).is_alive()
    } else {
      has_lane(result.scans, lane) == (batch.bucket_letters[lane] != 0)
        and has_lane(result.forks, lane) == (batch.child_letters[lane] != 0)
    }
  }

  matching = lanes_where(lane => window.is_match(batch.band(lane)))
  unmatched = in_first_only(first_lanes(size), matching)
  rest = in_first_only(unmatched, batch.long)
  Plan {
    matches: in_both(first_lanes(size), matching),
    visits: in_both(
      in_both(unmatched, batch.long),
      lanes_where(lane => batch.band(lane).is_alive()),
    ),
    scans: in_both(rest, lanes_where(lane => batch.bucket_letters[lane] != 0)),
    forks: in_both(rest, lanes_where(lane => batch.child_letters[lane] != 0)),
  }
}

inline fn Agenda.add_matches(edit self, batch: Batch, lanes: Lanes) {
  claim @keeps(old self)
  claim every quest: Quest, lane: Int {
    if has_lane(lanes, lane) and quest.is_under(batch.ids[lane]) { @covers(quest, 0) }
  }

  var left = lanes
  while left != 0 {
    invariant every quest: Quest, lane: Int {
      if has_lane(lanes, lane) and quest.is_under(batch.ids[lane]) {
        has_lane(left, lane) or @covers(quest, 0)
      }
    }

    @add_match(batch.ids[first_lane(left)])
    left = without_first(left)
  }
}

inline fn Agenda.add_visits(edit self, batch: Batch, lanes: Lanes, depth: Size) {
  claim @keeps(old self)
  claim every quest: Quest, lane: Int {
    if has_lane(lanes, lane) and visit_in(batch, lane, depth).is_for(quest) { @covers(quest, 0) }
  }

  var left = lanes
  while left != 0 {
    invariant every quest: Quest, lane: Int {
      if has_lane(lanes, lane) and visit_in(batch, lane, depth).is_for(quest) {
        has_lane(left, lane) or @covers(quest, 0)
      }
    }

    @add_visit(visit_in(batch, first_lane(left), depth))
    left = without_first(left)
  }
}

inline fn Agenda.add_scans(edit self, batch: Batch, lanes: Lanes, depth: Size, nodes: [Node]) {
  claim @keeps(old self)
  claim every quest: Quest, lane: Int {
    if has_lane(lanes, lane)
        and batch.ids[lane] < nodes.size
        and scan_in(batch, lane, depth, nodes).is_for(quest) {
      @covers(quest, 0)
    }
  }

  var left = lanes
  while left != 0 {
    invariant every quest: Quest, lane: Int {
      if has_lane(lanes, lane)
          and batch.ids[lane] < nodes.size
          and scan_in(batch, lane, depth, nodes).is_for(quest) {
        has_lane(left, lane) or @covers(quest, 0)
      }
    }

    @add_scan(scan_in(batch, first_lane(left), depth, nodes))
    left = without_first(left)
  }
}

inline fn add_forks(edit forks: List<Fork>, batch: Batch, lanes: Lanes) {
  claim keeps_forks(forks, old forks)
  claim every start: Int, quest: Quest, depth: Size, lane: Int {
    if has_lane(lanes, lane)
        and start <= old forks.size
        and fork_in(batch, lane).is_for(quest, depth) {
      has_fork(forks, start, forks.size, quest, depth)
    }
  }

  var left = lanes
  while left != 0 {
    invariant every start: Int, quest: Quest, depth: Size, lane: Int {
      if has_lane(lanes, lane)
          and start <= old forks.size
          and fork_in(batch, lane).is_for(quest, depth) {
        has_lane(left, lane) or has_fork(forks, start, forks.size, quest, depth)
      }
    }

    add_fork(edit forks, fork_in(batch, first_lane(left)))
    left = without_first(left)
  }
}

inline fn visit_in(batch: Batch, lane: Int, depth: Size) -> Visit {
  Visit { depth, band: batch.band(lane), id: batch.ids[lane], passed: 1 }
}

inline fn scan_in(batch: Batch, lane: Int, depth: Size, nodes: [Node]) -> Scan {
  Scan { depth, band: batch.band(lane), id: nodes[batch.ids[lane]].bucket }
}

inline fn fork_in(batch: Batch, lane: Int) -> Fork {
  (letters, hopes) = (batch.child_letters[lane], batch.hopes[lane])
  Fork { letters, id: batch.ids[lane], band: batch.band(lane), hopes }
}
