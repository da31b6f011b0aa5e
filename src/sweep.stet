// A pass that forgives up to two typos, which is nearly every pass.
//
// It goes breadth first, and leaves buckets and then keys until afterward. Each of those is asked
// for when it's found and read much later, so that the waits for memory overlap.
part of search

// A node to visit, or one whose bucket is to be scanned. `band` is for the first `depth` letters.
data Visit { id: u32, band: Band, depth: Int, hopes: Hopes = all_hopes }

// An entry whose marks might match, so that its key has to be read.
data Suspect<V: Owned> { entry: read Entry<V>, band: Band, depth: Int }

simd fn Search.sweep(edit self, pattern: Pattern, typos: BandTypos) {
  from constants

  nodes = @tree.nodes.all[..]
  guide = Guide.new(@tree.hints, pattern, typos)
  var visits = List<Visit>(), scans = List<Visit>(), done = 0
  visits.reserve(64)
  visits.push(Visit { id: root, band: Band.start(typos), depth: 0 })
  while done < visits.size {
    visit = visits[done]
    done += 1
    node = nodes[visit.id]
    var band = visit.band, depth = visit.depth, hopes = visit.hopes
    for at in 0..Int(node.label_size) {
      band = band.after(pattern.same(depth, node.label_letter(at)))
      if depth < head_size {
        hopes = guide.hopes_after(hopes, depth, u8.wrap(node.label >> (8 * at)))
        band = narrowed(band, depth + 1, hopes)
      }

      depth += 1
      if not band.is_alive() or pattern.is_match(band, depth) { break }
    }

    if not band.is_alive() { continue }
    if pattern.is_match(band, depth) {
      @add_lead(visit.id)
      continue
    }

    wanted = if depth < head_size {
      guide.wanted_letters(pattern, band, depth, hopes)
    } else {
      pattern.wanted_letters(band, depth)
    }

    if node.bucket_letters & wanted != 0 {
      @tree.buckets.prefetch_marks(node.bucket)
      scans.push(Visit { id: node.bucket, band, depth })
    }

    var letters = node.child_letters & wanted & ~rare_letters
    while letters != 0 {
      id = node.child_place(letters & (0 -% letters))
      nodes.prefetch(id)
      visits.push(Visit { id, band, depth, hopes })
      letters &= letters - 1
    }

    if node.child_letters & wanted & rare_letters != 0 {
      for id in node.child_place(rare_letters)..node.children_end() {
        visits.push(Visit { id, band, depth, hopes })
      }
    }
  }

  @nodes_tried += done
  @follow_leads()
  var suspects = List<Suspect<V>>()
  for scan in scans {
    var lanes = pattern.lanes_that_may_match(@tree.buckets.marks[scan.id], scan.band, scan.depth)
    if lanes == 0 { continue }
    lanes &= @tree.buckets.used_lanes(scan.id)
    entries = @tree.buckets.all[scan.id].entries[..]
    while lanes != 0 {
      entries.prefetch(lanes.trailing_zeros())
      suspects.push(Suspect {
        entry: entries[lanes.trailing_zeros()],
        band: scan.band,
        depth: scan.depth,
      })

      lanes &= lanes - 1
    }
  }

  for suspect in suspects { @tree.phrases.prefetch(suspect.entry.standing.serial) }
  for suspect in suspects {
    standing = suspect.entry.standing
    if standing.beats(@bar)
        and pattern.matches_from(@tree.phrases.key(standing.serial), suspect.depth, suspect.band) {
      @offer(suspect.entry)
    }
  }
}
