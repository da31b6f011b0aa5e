// What it means for a sweep to be on its way to a match. None of this is compiled.
part of sweep

spec fn are_windows(windows: [Window], typed: [Char]) -> Bool {
  opaque

  every depth in 0..windows.size { windows[depth].has_letters(typed, depth) }
}

// Whether a sweep of these nodes, with these windows, has to find a match.
spec fn is_sought(quest: Quest, nodes: [Node], windows: [Window]) -> Bool {
  quest.is_valid() and identical(quest.nodes.all, nodes) and are_windows(windows, quest.trail.typed)
}

proof fn in_window(quest: Quest, windows: [Window], band: Band, depth: Int) {
  require are_windows(windows, quest.trail.typed), 0 <= depth < windows.size
  claim windows[depth].has_letters(quest.trail.typed, depth)
  claim if quest.trail.is_in(band, depth) {
    depth < quest.trail.size() or windows[depth].is_match(band)
  }
}

// Whether a visit is on the way to a match, and has some of its label to go.
spec fn Visit.is_for(self, quest: Quest) -> Bool {
  quest.enters(@id, @depth - @passed)
    and @passed < quest.nodes.all[@id].label_size
    and @depth < quest.trail.size()
    and quest.trail.is_in(@band, @depth)
}

// The same, once it has passed the whole label.
spec fn Visit.is_past(self, quest: Quest) -> Bool {
  quest.nodes.is_on_way(@id, quest.trail.key, @depth) and quest.trail.is_in(@band, @depth)
}

spec fn Visit.is_done(self, quest: Quest, windows: [Window]) -> Bool {
  @is_past(quest)
    or (quest.is_under(@id) and @depth < windows.size and windows[@depth].is_match(@band))
}

// Whether the way goes on to a child that starts with one of these letters.
spec fn Visit.goes_on(self, quest: Quest, letters: LetterSet) -> Bool {
  quest.passes(@id, @depth)
    and @depth < quest.trail.size()
    and quest.trail.is_in(@band, @depth)
    and has_letter(letters, quest.trail.key.letter(@depth))
}

spec fn Scan.is_for(self, quest: Quest) -> Bool {
  @id == quest.bucket and @depth == quest.depth and quest.trail.is_in(@band, @depth)
}

spec fn is_scanned(scans: [Scan], quest: Quest) -> Bool {
  any scan in scans { scan.is_for(quest) }
}

// Whether a match has been found, or will be by a visit after the first `done`.
spec fn Agenda.covers(self, quest: Quest, done: Int) -> Bool {
  opaque

  (any id in @matches { quest.is_under(id) })
    or is_scanned(@scans, quest)
    or any at in 0..@visits.size { at >= done and @visits[at].is_for(quest) }
}

spec fn Agenda.keeps(self, earlier: Agenda) -> Bool {
  @visits.size >= earlier.visits.size and every quest: Quest, done: Int {
    if earlier.covers(quest, done) { @covers(quest, done) }
  }
}

proof fn growing_keeps(agenda: Agenda, earlier: Agenda) {
  require earlier.matches.is_prefix_of(agenda.matches),
    earlier.scans.is_prefix_of(agenda.scans),
    earlier.visits.is_prefix_of(agenda.visits)
  claim every quest: Quest, done: Int {
    if earlier.covers(quest, done) { agenda.covers(quest, done) }
  }
}

proof fn covers_from(agenda: Agenda, later: Int, done: Int) {
  require done <= later
  claim every quest: Quest {
    if agenda.covers(quest, later) { agenda.covers(quest, done) }
  }
}

// Whether one of the first `count` scans has a match's lane.
spec fn is_in_lanes(scans: [Scan], count: Int, quest: Quest) -> Bool {
  opaque

  claim if result { count > 0 }

  any at in 0..scans.size {
    at < count and scans[at].is_for(quest) and has_lane(scans[at].lanes, quest.lane)
  }
}

proof fn one_more_scan(scans: [Scan], earlier: [Scan], count: Int) {
  require 0 <= count < scans.size == earlier.size, every at in 0..count { scans[at] == earlier[at] }
  claim every quest: Quest {
    is_in_lanes(scans, count + 1, quest)
      == (is_in_lanes(earlier, count, quest)
        or (scans[count].is_for(quest) and has_lane(scans[count].lanes, quest.lane)))
  }
}

pub spec fn Suspect.is_for(self, serial: Int, quest: Quest) -> Bool {
  @entry.standing.serial == serial and quest.trail.is_in(@band, @depth)
}

pub spec fn is_suspected<V: Owned>(suspects: [Suspect<V>], serial: Int, quest: Quest) -> Bool {
  opaque

  any suspect in suspects { suspect.is_for(serial, quest) }
}

spec fn has_suspect<V: Owned>(suspects: [Suspect<V>], buckets: Buckets<V>, quest: Quest) -> Bool {
  is_suspected(suspects, buckets.serial(quest.bucket, quest.lane), quest)
}

proof fn one_more_suspect<V: Owned>(suspects: [Suspect<V>], earlier: [Suspect<V>]) {
  require suspects.size == earlier.size + 1,
    every at in 0..earlier.size { identical(suspects[at], earlier[at]) }
  claim every serial: Int, quest: Quest {
    if is_suspected(earlier, serial, quest) or suspects[earlier.size].is_for(serial, quest) {
      is_suspected(suspects, serial, quest)
    }
  }
}

// The rest is for the top of the tree.

spec fn Heads.seek(self, quest: Quest) -> Bool {
  is_sought(quest, @nodes, @windows)
    and every place in 0..=head_size { @guides[place].suits(quest.trail, place) }
}

spec fn Fork.is_for(self, quest: Quest, depth: Size) -> Bool {
  Visit { depth, band: @band, id: @id }.goes_on(quest, @letters)
    and is_hoped(quest.trail, @hopes, depth)
}

// Whether one of the forks from `start` up to `end` is on the way to a match.
spec fn has_fork(forks: [Fork], start: Int, end: Int, quest: Quest, depth: Size) -> Bool {
  opaque

  claim if result { start < end }

  any at in 0..forks.size { start <= at < end and forks[at].is_for(quest, depth) }
}

spec fn keeps_forks(forks: [Fork], earlier: [Fork]) -> Bool {
  forks.size >= earlier.size and every start: Int, end: Int, quest: Quest, depth: Size {
    if has_fork(earlier, start, end, quest, depth) {
      has_fork(forks, start, end, quest, depth) and has_fork(forks, start, forks.size, quest, depth)
    }
  }
}

proof fn next_fork(forks: [Fork], at: Int, end: Int, depth: Size) {
  require 0 <= at < forks.size
  claim every quest: Quest {
    if has_fork(forks, at, end, quest, depth) {
      forks[at].is_for(quest, depth) or has_fork(forks, at + 1, end, quest, depth)
    }
  }
}

// Whether the node in a lane is the next on the way to a match.
spec fn is_in_lane(batch: Batch, lane: Int, quest: Quest, depth: Size) -> Bool {
  0 <= lane < lane_count
    and Visit { depth, band: batch.band(lane), id: batch.ids[lane] }.is_for(quest)
    and is_hoped(quest.trail, batch.hopes[lane], depth)
}

spec fn is_in_batch(batch: Batch, size: Int, quest: Quest, depth: Size) -> Bool {
  opaque

  claim if result { size > 0 }

  any lane in 0..size { is_in_lane(batch, lane, quest, depth) }
}

// Whether a lane that has passed its node's first letter says how to go on to a match.
spec fn is_planned(batch: Batch, lane: Int, quest: Quest, depth: Size, window: Window) -> Bool {
  if not (0 <= lane < lane_count and quest.is_under(batch.ids[lane])) { return false }
  if window.is_match(batch.band(lane)) { return true }
  if has_lane(batch.long, lane) { return visit_in(batch, lane, depth).is_for(quest) }
  fork_in(batch, lane).is_for(quest, depth)
    or (batch.bucket_letters[lane] != 0
      and scan_in(batch, lane, depth, quest.nodes.all).is_for(quest))
}

// Whether a match is on the agenda, or below one of the forks from `start` on.
spec fn Agenda.has_passed(self, forks: [Fork], start: Int, quest: Quest, depth: Size) -> Bool {
  @covers(quest, 0) or has_fork(forks, start, forks.size, quest, depth)
}
