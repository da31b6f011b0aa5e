// A pass that forgives any number of typos. It goes depth first, with a Matcher for its path.
part of search

// What's known about the keys that start with the matcher's path.
type Outlook = all_match | some_may_match | none_match

// A node, and the number of letters in its parent's path.
data Stop { id: NodeId, depth: Size }

fn Search.walk(edit self, typed: [Char]) {
  var matcher = Matcher.new(typed, @typos), stops: List<Stop> = [Stop { id: root, depth: 0 }]
  @walk_bucket(waiting, edit matcher)
  while stops.pop() is some(stop) {
    node = @tree.nodes.all[stop.id]
    if node.is_pile() or not node.best.beats(@bar) { continue }

    @nodes_tried += 1
    matcher.back_to(stop.depth)
    match follow(edit matcher, node.label_size, at => node.label_letter(at)) {
      :all_match => @follow_leads([stop.id])
      :some_may_match => {
        wanted = wanted_letters(matcher)
        for id in node.first_child..node.children_end() {
          if letter_set(u8.wrap(@tree.nodes.all[id].label)) & wanted == 0 { continue }
          stops.push(Stop { id, depth: matcher.depth() })
        }

        if node.bucket_letters & wanted != 0 { @walk_bucket(node.bucket, edit matcher) }
      }
      :none_match => {}
    }
  }
}

// Visits each count of typed letters that the path could have used, with its typos to spare.
inline fn each_live_column(matcher: Matcher, visit: fn(Int, Int)) {
  (depth, allowed) = (matcher.depth(), matcher.allowed)
  for column in max(depth - allowed, 0)..=min(depth + allowed, matcher.typed.size) {
    spare = matcher.typos_to_spare(column)
    if spare >= 0 { visit(column, spare) }
  }
}

// Returns a set with at least the letters that the matcher can take next.
fn wanted_letters(matcher: Matcher) -> LetterSet {
  var wanted: LetterSet = 0
  each_live_column(matcher, (column, spare) => {
    if spare > 0 { wanted = u64.max_value() }
    if matcher.typed.get(column) is some(next) { wanted |= letter_set(mark_of(u32(Int(next)))) }
  })

  wanted
}

// Rules out the lanes with too many letters that weren't typed near their place, since each of
// those is a typo.
simd fn Search.likely_lanes(self, id: BucketId, matcher: Matcher) -> Lanes {
  typed = matcher.typed
  var most_spare = 0, first = typed.size, last = 0
  each_live_column(matcher, (column, spare) => {
    most_spare = max(most_spare, spare)
    (first, last) = (min(first, column - spare), max(last, column + spare))
  })

  // Later rows may be past the end of a match.
  var strays = [u8(0); lane_count]
  for row in 0..min(marked_letters, typed.size - last) {
    var near: Lanes = 0
    for letter in typed[max(first + row, 0)..last + row + 1] {
      near |= @tree.buckets.lanes_with(id, row, mark_of(u32(Int(letter))))
    }

    for lane in 0..lane_count {
      strays[lane] += if (near >> lane) & 1 == 0 { 1 } else { 0 }
    }
  }

  forgiven = u8(min(most_spare, marked_letters))
  @tree.buckets.used_lanes(id) & lanes_where(lane => strays[lane] <= forgiven)
}

// Offers the matches in a bucket whose marks start where the matcher is.
fn Search.walk_bucket(edit self, id: BucketId, edit matcher: Matcher) {
  from constants

  depth = matcher.depth()
  rows = @tree.buckets.marks[id]
  var lanes = @likely_lanes(id, matcher)
  while lanes != 0 {
    lane = lanes.trailing_zeros()
    lanes &= lanes - 1
    entry = @tree.buckets.all[id].entries[lane]

    // The marks are the key's own letters as long as they're ASCII, and usually settle it.
    var known = 0
    while known < marked_letters and rows[known][lane] < 0x80 { known += 1 }
    matcher.back_to(depth)
    var outlook = follow(edit matcher, known, at => rows[at][lane])
    if outlook is :none_match or not entry.standing.beats(@bar) { continue }

    if outlook is :some_may_match {
      key = @tree.phrases.key(entry.standing.serial)
      outlook = follow(edit matcher, key.size() - depth - known, at => key.at(depth + known + at))
    }

    if outlook is :all_match { @offer(entry) }
  }
}

// Adds up to `count` letters to the matcher's path, and stops as soon as the outcome is known.
inline fn follow(edit matcher: Matcher, count: Int, letter_at: fn(Int) -> u32) -> Outlook {
  for at in 0..count {
    if matcher.is_match() { return :all_match }
    letter = Char.of(letter_at(at)) else panic("a key is made of characters")
    if not matcher.can_take(letter) { return :none_match }
    matcher.push(letter)
  }

  if matcher.is_match() { :all_match } else { :some_may_match }
}
