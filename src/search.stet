// Finds the best entries for what was typed, and skips the branches that can't reach the top.
//
// There's one pass for each number of typos, starting with none, until the shortlist is full. A
// pass offers every match as if it had that many typos. One that really has fewer was offered by an
// earlier pass, with a better rank, so the shortlist turns it away.
part walk

import ./band { BandTypos, max_band_typos }
import ./buckets { BucketId, Entry, marked_letters, waiting }
import ./keys { mark_of }
import ./matcher { Matcher }
import ./nodes { LetterSet, NodeId, letter_set, root }
import ./pattern { Pattern }
import ./ranking { Standing, no_standing }
import ./shortlist { Pick, Shortlist }
import ./sweep { Findings, sweep }
import ./tree { Tree }

// - `typos` is the number that this pass forgives, and `bar` is what its matches have to beat.
// - `leads` has matches that haven't been offered yet.
// - `nodes_tried` measures the work, so that a test can tell if branches stop being skipped.
pub type Search<V: Owned + Equal> {
  tree: read Tree<V>,
  pub readonly shortlist: Shortlist<V>,
  typos: Size = 0,
  bar: Standing = no_standing,
  leads: Heap<Lead> = Heap(),
  nodes_tried: Int = 0,
}

// The entries in a node's bucket, all of which match. If `is_whole`, so do all those below the
// node.
data Lead { best: Standing, id: NodeId, is_whole: Bool }

fn is_better(a: Lead, b: Lead) -> Bool { a.best.beats(b.best) }

pub fn Search.run(
  tree: Tree<V>,
  typed: [Char],
  pattern: Pattern,
  max_typos: Size,
  limit: Size,
) -> Search<V> {
  from tree

  var search = Search<V> { tree, shortlist: Shortlist.new(limit) }
  for typos in 0..max_typos + 1 {
    if search.shortlist.is_full() { break }
    search.typos = typos
    if typos <= max_band_typos { search.sweep(pattern, typos) } else { search.walk(typed) }
  }

  search
}

simd fn Search.sweep(edit self, pattern: Pattern, typos: BandTypos) {
  from constants

  tree = @tree
  Findings { matches, suspects, nodes_tried } = sweep(tree, pattern, typos)
  @nodes_tried += nodes_tried
  for id in matches { @add_lead(id) }
  @follow_leads()

  for suspect in suspects {
    if suspect.entry.standing.beats(@bar) { tree.phrases.prefetch(suspect.entry.standing.serial) }
  }

  for suspect in suspects {
    standing = suspect.entry.standing
    if standing.beats(@bar)
        and pattern.matches_from(tree.phrases.key(standing.serial), suspect.depth, suspect.band) {
      @offer(suspect.entry)
    }
  }
}

// Notes that everything at and below a node matches.
inline fn Search.add_lead(edit self, id: NodeId) {
  best = @tree.nodes.all[id].best
  if best.beats(@bar) { @leads.push(Lead { best, id, is_whole: true }, is_better) }
}

// Offers the entries of the leads, best first, until none that's left could get in.
fn Search.follow_leads(edit self) {
  while @leads.pop(is_better) is some(lead) and lead.best.beats(@bar) {
    node = @tree.nodes.all[lead.id]
    bucket = @tree.buckets.all[node.bucket]
    if lead.is_whole {
      @nodes_tried += 1
      for id in node.first_child..node.children_end() { @add_lead(id) }
      if bucket.best != lead.best {
        if bucket.best.beats(@bar) {
          @leads.push(Lead { best: bucket.best, id: lead.id, is_whole: false }, is_better)
        }

        continue
      }
    }

    for entry in bucket.entries {
      if entry.standing.beats(@bar) { @offer(entry) } else if node.is_pile() { break }
    }
  }

  @leads.clear()
}

fn Search.offer(edit self, entry: Entry<V>) {
  from entry

  @shortlist.offer(Pick { entry, typos: @typos })
  if @shortlist.is_full() and @shortlist.picks.last() is some(worst) { @bar = worst.entry.standing }
}
