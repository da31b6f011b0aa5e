// Finds the best entries for what was typed, and skips the branches that can't reach the top.
//
// There's one pass for each number of typos, starting with none, until the shortlist is full. A
// pass offers every match as if it had that many typos. One that really has fewer was offered by an
// earlier pass, with a better rank, so the shortlist turns it away.
part leads, walk

import ./band { BandTypos, max_band_typos }
import ./buckets { BucketId, Entry, marked_letters, waiting }
import ./keys { mark_of }
import ./lanes { Lanes, lane_count, lanes_where }
import ./matcher { Matcher }
import ./nodes { LetterSet, NodeId, letter_set, root }
import ./pattern { Pattern }
import ./podium { Podium }
import ./ranking { Standing, no_standing }
import ./shortlist { Pick, Shortlist }
import ./sweep { Findings, sweep }
import ./tree { Tree }

// - `typos` is the number that this pass forgives, and `bar` is what its matches have to beat.
// - `nodes_tried` measures the work, so that a test can tell if branches stop being skipped.
pub type Search<V: Owned + Equal> {
  tree: read Tree<V>,
  pub readonly shortlist: Shortlist<V>,
  typos: Size = 0,
  bar: Standing = no_standing,
  nodes_tried: Int = 0,
}

pub fn Search.run(
  tree: Tree<V>,
  typed: [Char],
  pattern: Pattern,
  max_typos: Size,
  limit: Size,
) -> Search<V> {
  from tree

  claim result.shortlist.limit == limit

  var search = Search<V> { tree, shortlist: Shortlist.new(limit) }
  for typos in 0..max_typos + 1 {
    if search.shortlist.is_full() { break }
    search.typos = typos
    if typos <= max_band_typos { search.sweep(pattern, typos) } else { search.walk(typed) }
  }

  search
}

simd fn Search.sweep(edit self, pattern: Pattern, typos: BandTypos) {
  from constants

  tree = @tree
  Findings { matches, suspects, nodes_tried } = sweep(tree, pattern, typos)
  @nodes_tried += nodes_tried
  if not matches.is_empty() { @follow_leads(matches) }

  for suspect in suspects {
    if suspect.entry.standing.beats(@bar) { tree.phrases.prefetch(suspect.entry.standing.serial) }
  }

  for suspect in suspects {
    standing = suspect.entry.standing
    if standing.beats(@bar)
        and pattern.matches_from(tree.phrases.key(standing.serial), suspect.depth, suspect.band) {
      @offer(suspect.entry)
    }
  }
}

fn Search.offer(edit self, entry: Entry<V>) {
  from entry

  @tree.phrases.prefetch(entry.standing.serial)
  @shortlist.offer(Pick { entry, typos: @typos })
  if @shortlist.is_full() and @shortlist.picks.last() is some(worst) { @bar = worst.entry.standing }
}
