// Finds the best entries for what was typed, and skips the branches that can't reach the top.
//
// There's one pass for each number of typos, starting with none, until the shortlist is full. A
// pass offers every match as if it had that many typos. One that really has fewer was offered by an
// earlier pass, with a better rank, so the shortlist turns it away.
part search_lemmas

import ./matcher { Matcher }
import ./ranking { Rank }
import ./shortlist { Pick, Shortlist }
import ./tree { Branch, Entry, Node, key_of }
import ./typos { dead_end_is_final, distance, fewest_typos, is_dead_end }

// `branches_tried` measures the work, so that a test can tell if branches stop being skipped.
pub type Search<V: Owned + Equal> { pub readonly shortlist: Shortlist<V>, branches_tried: Int = 0 }

// What's known about the keys in a branch, once its letters have been compared.
type Outlook = all_match | some_may_match | none_match

pub fn Search.run(root: Node<V>, typed: [Char], max_typos: Size, limit: Size) -> Search<V> {
  from root

  spec is_root = root.is_valid() and root.path.size == 0

  claim result.shortlist.limit == limit
  claim if is_root { is_best_of(result.shortlist, root, typed, max_typos + 1) }

  var search = Search<V> { shortlist: Shortlist.new(limit) }
  for typos in 0..max_typos + 1 {
    invariant if is_root { is_best_of(search.shortlist, root, typed, typos) }

    if search.shortlist.is_full() { break }
    var matcher = Matcher.new(typed, typos)
    prove every entry: Entry<V> {
      entry_typos(typed, entry) <= distance(typed, key_of(entry.phrase)[..0])
    }

    if matcher.is_match() {
      search.offer_all(root, typos)
    } else {
      search.offer_matches(root, edit matcher)
    }
  }

  search
}

// Offers the matches below a node. The matcher holds the path to it, which isn't a match so far.
fn Search.offer_matches(edit self, node: Node<V>, edit matcher: Matcher) {
  from node

  spec typed = old matcher.typed
  spec is_ready = is_at(old matcher, node)

  claim matcher.typed == typed and matcher.allowed == old matcher.allowed
  claim if is_ready { is_at(matcher, node) }
  claim only_gained(@shortlist, old @shortlist, node, matcher.allowed)
  claim every pick in @shortlist.picks {
    if is_ready and not (old @shortlist).holds(pick) {
      entry_typos(typed, pick.entry) <= matcher.allowed
    }
  }

  claim every entry: Entry<V> {
    if is_ready and node.holds(entry) and entry_typos(typed, entry) <= matcher.allowed {
      @shortlist.covers(entry, matcher.allowed)
    }
  }

  typos = matcher.allowed
  depth = matcher.depth()
  for at, branch in node.branches {
    invariant if is_ready { is_at(matcher, node) }
    invariant every done in 0..at {
      every entry: Entry<V> {
        if is_ready
            and node.branches[done].node.holds(entry)
            and entry_typos(typed, entry) <= typos {
          @shortlist.covers(entry, typos)
        }
      }
    }

    if not @shortlist.has_room_for(Rank { typos, standing: branch.best }) {
      proof the_rest_are_too_light(@shortlist, node, at, typos)
      break
    }

    @branches_tried += 1
    match follow(edit matcher, branch) {
      :all_match => @offer_all(branch.node, typos)
      :some_may_match => @offer_matches(branch.node, edit matcher)
      :none_match => {}
    }

    matcher.back_to(depth)
  }
}

// Offers the entries at and below a node, all of which match.
fn Search.offer_all(edit self, node: Node<V>, typos: Size) {
  from node

  claim only_gained(@shortlist, old @shortlist, node, typos)
  claim every entry: Entry<V> {
    if node.is_valid() and node.holds(entry) { @shortlist.covers(entry, typos) }
  }

  for at, entry in node.entries {
    invariant every done in 0..at { @shortlist.covers(node.entries[done], typos) }

    if not @shortlist.has_room_for(Rank { typos, standing: entry.standing }) { break }
    @shortlist.offer(Pick { entry, typos })
  }

  for at, branch in node.branches {
    invariant every entry in node.entries { @shortlist.covers(entry, typos) }
    invariant every done in 0..at {
      every entry: Entry<V> {
        if node.is_valid() and node.branches[done].node.holds(entry) {
          @shortlist.covers(entry, typos)
        }
      }
    }

    if not @shortlist.has_room_for(Rank { typos, standing: branch.best }) {
      proof the_rest_are_too_light(@shortlist, node, at, typos)
      break
    }

    @branches_tried += 1
    @offer_all(branch.node, typos)
  }
}

// Adds a branch's letters to the matcher's path, and stops as soon as the outcome is known.
fn follow<V: Owned + Equal>(edit matcher: Matcher, branch: Branch<V>) -> Outlook {
  spec typed = old matcher.typed
  spec allowed = old matcher.allowed
  spec is_ready = (old matcher).is_valid()
    and branch.node.is_valid()
    and branch.node.path == old matcher.path + [branch.first] + branch.rest
    and fewest_typos(typed, old matcher.path) > allowed

  claim if is_ready {
    matcher.is_valid() and (old matcher.path).is_prefix_of(matcher.path)
  }

  claim matcher.typed == typed and matcher.allowed == allowed
  claim not is_ready or match result {
    :all_match => every entry: Entry<V> {
      if branch.node.holds(entry) { entry_typos(typed, entry) <= allowed }
    }
    :none_match => every entry: Entry<V> {
      if branch.node.holds(entry) { entry_typos(typed, entry) > allowed }
    }
    :some_may_match => is_at(matcher, branch.node)
  }

  proof if is_ready { outlook_at(branch, typed, matcher.path, allowed) }
  if not matcher.can_take(branch.first) { return :none_match }
  matcher.push(branch.first)
  for at, letter in branch.rest {
    invariant if is_ready { matcher.is_valid() }
    invariant matcher.path == old matcher.path + [branch.first] + branch.rest[..at]
    invariant if is_ready {
      fewest_typos(typed, matcher.path[..matcher.path.size - 1]) > allowed
    }

    proof if is_ready { outlook_at(branch, typed, matcher.path, allowed) }
    if matcher.is_match() { return :all_match }
    if not matcher.can_take(letter) { return :none_match }
    matcher.push(letter)
  }

  proof if is_ready { outlook_at(branch, typed, matcher.path, allowed) }
  if matcher.is_match() { :all_match } else { :some_may_match }
}

// The typos that a full scan would count for an entry.
pub spec fn entry_typos<V: Owned>(typed: [Char], entry: Entry<V>) -> Int {
  fewest_typos(typed, key_of(entry.phrase))
}

// Whether a shortlist is what a full scan gives, of the entries with fewer than `too_many` typos:
// each pick is such an entry with its true count, and no such entry deserves a place that it lacks.
pub spec fn is_best_of<V: Owned + Equal>(
  shortlist: Shortlist<V>,
  root: Node<V>,
  typed: [Char],
  too_many: Int,
) -> Bool {
  (every pick in shortlist.picks {
    root.holds(pick.entry)
      and pick.typos == entry_typos(typed, pick.entry)
      and pick.typos < too_many
  })
    and every entry: Entry<V> {
      if root.holds(entry) and entry_typos(typed, entry) < too_many {
        shortlist.covers(entry, entry_typos(typed, entry))
      }
    }
}

// Whether a matcher holds the path to a node, and no start of that path is a match.
spec fn is_at<V: Owned + Equal>(matcher: Matcher, node: Node<V>) -> Bool {
  matcher.is_valid()
    and node.is_valid()
    and matcher.path == node.path
    and fewest_typos(matcher.typed, matcher.path) > matcher.allowed
}

// Whether a shortlist has only improved, by entries of this node with this many typos.
spec fn only_gained<V: Owned + Equal>(
  now: Shortlist<V>,
  before: Shortlist<V>,
  node: Node<V>,
  typos: Int,
) -> Bool {
  now.improves_on(before) and every pick in now.picks {
    before.holds(pick) or (pick.typos == typos and node.holds(pick.entry))
  }
}
