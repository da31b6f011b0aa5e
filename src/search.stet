// Finds the best entries for what was typed, and skips the branches that can't reach the top.
//
// There's one pass for each number of typos, starting with none, until the shortlist is full. A
// pass offers every match as if it had that many typos. One that really has fewer was offered by an
// earlier pass, with a better rank, so the shortlist turns it away.
part leads, proofs/progress, walk

import ./band { BandTypos, max_band_typos }
import ./buckets {
  BucketId, Buckets, Entry, Stamps, contents, stamped_letters, spots_are_open, waiting,
}
import ./keys { PackedKey, stamp_of }
import ./lanes {
  Lanes, first_lane, has_lane, in_both, in_either, is_in, lane_count, lanes_where, without_first,
}
import ./matcher { Matcher }
import ./nodes {
  LetterSet, Node, NodeId, Nodes, both, child_has_place, has_letter, letter_set, root,
  root_has_no_label, root_is_on_way, set_of_letter, with_stamp,
}
import ./pattern { Pattern }
import ./podium { Podium }
import ./proofs/quests { Quest, is_match, is_stored, is_under, next_label, next_letter, quest_for }
import ./proofs/shape { home_is_deepest, one_way, parent_leads }
import ./proofs/table { cell, is_typed }
import ./proofs/trail { Trail, stage_of }
import ./ranking { Standing, no_standing }
import ./shortlist { Pick, Shortlist }
import ./sweep { Findings, Suspect, is_suspected, sweep }
import ./tree { Tree, bucket_of, in_lane, is_somewhere, lane_of }
import ./typos { dead_end_is_final, is_dead_end }

// - `typos` is the number that this pass forgives, and `bar` is what its matches have to beat.
// - `nodes_tried` measures the work, so that a test can tell if branches stop being skipped.
pub type Search<V: Owned + Equal> {
  tree: read Tree<V>,
  pub readonly shortlist: Shortlist<V>,
  typos: Size = 0,
  bar: Standing = no_standing,
  nodes_tried: Int = 0,
}

pub fn Search.run(
  tree: Tree<V>,
  typed: [Char],
  pattern: Pattern,
  max_typos: Size,
  limit: Size,
) -> Search<V> {
  from tree

  spec is_sound = tree.is_valid() and pattern.is_valid() and pattern.typed == typed

  claim result.shortlist.limit == limit
  claim if is_sound { has_stored_picks(result.shortlist, tree, max_typos) }
  claim if is_sound { covers_matches(result.shortlist, tree, typed, max_typos) }

  var search = Search<V> { tree, shortlist: Shortlist.new(limit) }
  for typos in 0..max_typos + 1 {
    invariant search.shortlist.limit == limit and identical(search.tree, tree)
    invariant if is_sound {
      search.is_valid() and has_stored_picks(search.shortlist, tree, typos - 1)
    }

    invariant if is_sound { covers_matches(search.shortlist, tree, typed, typos - 1) }

    if search.shortlist.is_full() {
      // Every pick has fewer typos than any match that a later pass would add.
      prove if is_sound { covers_matches(search.shortlist, tree, typed, max_typos) }
      break
    }

    search.typos = typos
    if typos <= max_band_typos { search.sweep(pattern, typos) } else { search.walk(typed) }
  }

  search
}

simd fn Search.sweep(edit self, pattern: Pattern, typos: BandTypos) {
  from constants

  spec is_sound = (old self).is_valid() and pattern.is_valid()

  claim @has_task_of(old self)
  claim if is_sound {
    @follows(old self) and every serial: Int {
      if is_match(@tree, serial, pattern.typed, typos) { @covers(serial) }
    }
  }

  tree = @tree
  Findings { matches, suspects, nodes_tried } = sweep(tree, pattern, typos)
  @count_nodes(nodes_tried)
  if not matches.is_empty() { @follow_leads(matches) }

  for suspect in suspects {
    if suspect.entry.standing.beats(@bar) { tree.names.prefetch(suspect.entry.standing.serial) }
  }

  spec led = self
  for at, suspect in suspects {
    invariant if is_sound { @follows(led) }
    invariant if is_sound {
      every done in 0..at {
        serial = suspects[done].entry.standing.serial
        @covers(serial)
          or not suspects[done].is_for(serial, quest_for(tree, serial, pattern.typed, typos))
      }
    }

    standing = suspect.entry.standing
    proof if is_sound { below_the_bar(self, suspect.entry) }
    if standing.beats(@bar)
        and pattern.matches_from(tree.names.key(standing.serial), suspect.depth, suspect.band) {
      @offer(suspect.entry)
    }
  }
}

inline fn Search.count_nodes(edit self, count: Int) {
  claim @has_task_of(old self) and @bar == old @bar
  claim if (old self).is_valid() { @follows(old self) }

  @nodes_tried += count
}

fn Search.offer(edit self, entry: Entry<V>) {
  from entry

  spec is_sound = (old self).is_valid() and is_stored((old @tree).buckets, entry)

  claim @has_task_of(old self)
  claim if is_sound { @follows(old self) and @covers(entry.standing.serial) }

  @tree.names.prefetch(entry.standing.serial)
  @shortlist.offer(Pick { entry, typos: @typos })
  if @shortlist.is_full() and @shortlist.picks.last() is some(worst) { @bar = worst.entry.standing }
  proof if is_sound {
    below_the_bar(old self, entry)
    prove @is_valid()

    still_covered(@shortlist, old @shortlist, @tree)
  }
}
