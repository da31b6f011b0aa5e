// Finds the best entries for what was typed, and skips the branches that can't reach the top.
//
// There's one pass for each number of typos, starting with none, until the shortlist is full. A
// pass offers every match as if it had that many typos. One that really has fewer was offered by an
// earlier pass, with a better rank, so the shortlist turns it away.
import ./matcher { Matcher }
import ./ranking { Rank }
import ./shortlist { Pick, Shortlist }
import ./tree { Branch, Node }

// `branches_tried` measures the work, so that a test can tell if branches stop being skipped.
pub type Search<V: Owned + Equal> { pub readonly shortlist: Shortlist<V>, branches_tried: Int = 0 }

// What's known about the keys in a branch, once its letters have been compared.
type Outlook = all_match | some_may_match | none_match

pub fn Search.run(root: Node<V>, typed: [Char], max_typos: Size, limit: Size) -> Search<V> {
  from root

  var search = Search<V> { shortlist: Shortlist.new(limit) }
  for typos in 0..=max_typos {
    if search.shortlist.is_full() { break }
    var matcher = Matcher.new(typed, typos)
    if matcher.is_match() {
      search.offer_all(root, typos)
    } else {
      search.offer_matches(root, edit matcher)
    }
  }

  search
}

// Offers the matches below a node. The matcher holds the path to it, which isn't a match so far.
fn Search.offer_matches(edit self, node: Node<V>, edit matcher: Matcher) {
  from node

  proved require matcher.is_valid()
  claim matcher.is_valid()

  typos = matcher.allowed
  depth = matcher.depth()
  for branch in node.branches {
    invariant matcher.is_valid()

    if not @shortlist.has_room_for(Rank { typos, standing: branch.best }) { break }
    @branches_tried += 1
    match follow(edit matcher, branch) {
      :all_match => @offer_all(branch.node, typos)
      :some_may_match => @offer_matches(branch.node, edit matcher)
      :none_match => {}
    }

    matcher.back_to(depth)
  }
}

// Offers the entries at and below a node, all of which match.
fn Search.offer_all(edit self, node: Node<V>, typos: Size) {
  from node

  for entry in node.entries {
    if not @shortlist.has_room_for(Rank { typos, standing: entry.standing }) { break }
    @shortlist.offer(Pick { entry, typos })
  }

  for branch in node.branches {
    if not @shortlist.has_room_for(Rank { typos, standing: branch.best }) { break }
    @branches_tried += 1
    @offer_all(branch.node, typos)
  }
}

// Adds a branch's letters to the matcher's path, and stops as soon as the outcome is known.
fn follow<V: Owned + Equal>(edit matcher: Matcher, branch: Branch<V>) -> Outlook {
  proved require matcher.is_valid()
  claim matcher.is_valid()

  if not matcher.can_take(branch.first) { return :none_match }
  matcher.push(branch.first)
  for letter in branch.rest {
    invariant matcher.is_valid()

    if matcher.is_match() { return :all_match }
    if not matcher.can_take(letter) { return :none_match }
    matcher.push(letter)
  }

  if matcher.is_match() { :all_match } else { :some_may_match }
}
