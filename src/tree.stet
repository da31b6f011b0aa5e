// A prefix tree that remembers the best standing under each branch.
//
// An entry's key is the letters of its phrase. A run of letters with no fork in it is one branch,
// so there are at most two branches for each entry, and the recursion is only as deep as the number
// of forks along one key.
part tree_lemmas

import ./letters { letters_of }
import ./ranking { Standing }

pub data Entry<V: Owned> { phrase: Text, value: V, standing: Standing }

// `path` is the letters that lead here, and `entries` are those with that key. Both lists have the
// best first, so a search can stop at the first item that isn't good enough.
pub type Node<V: Owned + Equal> {
  pub readonly path: ProofOnly<List<Char>>,
  pub readonly entries: List<Entry<V>> = [],
  pub readonly branches: List<Branch<V>> = [],
}
  claim every later in 0..@entries.size {
    every earlier in 0..later {
      not @entries[later].standing.beats(@entries[earlier].standing)
    }
  }

  claim is_in_order(@branches)
  claim every branch in @branches { branch.node.path == @path + [branch.first] + branch.rest }
  claim every later in 0..@branches.size {
    every earlier in 0..later { @branches[earlier].first != @branches[later].first }
  }

// A branch's letters are `first` and then `rest`. No two branches of a node have the same `first`,
// which is kept apart so that choosing among them needn't follow a pointer for each.
pub type Branch<V: Owned + Equal> {
  pub readonly first: Char,
  pub readonly rest: List<Char>,
  pub readonly best: Standing,
  pub readonly node: Node<V>,
}
  claim if @node.best() is some(below) { not below.beats(@best) }
  claim @node.path.size > @rest.size and @node.path[@node.path.size - @rest.size..] == @rest

pub fn Node.new() -> Node<V> {
  claim result.path.size == 0 and result.is_valid()
  claim every entry: Entry<V> { not result.holds(entry) }

  Node { path: proof_only([]) }
}

// Returns the standing of the entry with this key, phrase and value.
pub fn Node.find(self, key: [Char], phrase: Str, value: V) -> Standing? {
  claim if @can_seek(phrase, key) { @looks_up(phrase, value, result) }

  proof @leads_to(key)
  [first, ..] = key else return @entries[try @entry_index(phrase, value)].standing
  branch = @branches[try @branch_index(first)]
  below = try branch.key_below(key)
  branch.node.find(below, phrase, value)
}

// Adds an entry. The caller has removed any other with its phrase and value.
pub fn Node.add(edit self, key: [Char], take entry: Entry<V>) {
  decreases key.size
  claim terminates
  claim if (old self).can_seek(entry.phrase, key)
      and (old self).looks_up(entry.phrase, entry.value, none) {
    @is_valid()
  }

  claim @path == old @path
  claim every other: Entry<V> {
    @holds(other) == ((old self).holds(other) or identical(other, old entry))
  }

  claim @best() == some(
    if (old self).best() is some(best) and best.beats(entry.standing) {
      best
    } else {
      entry.standing
    }
  )

  [first, ..] = key else {
    @entries.insert(@entries.partition_point(other => other.standing.beats(entry.standing)), entry)
    return
  }

  standing = entry.standing
  at = @branch_index(first) else {
    @branches.push(Branch {
      first,
      rest: key[1..],
      best: standing,
      node: Node { path: proof_only(@path + key), entries: [entry] },
    })

    move_into_order(edit @branches, @branches.size - 1)
    return
  }

  edit branch = @branches[at]
  shared = shared_size(branch.rest, key[1..])
  if shared < branch.rest.size { branch.split(shared) }

  // allow(deep-input): each level is a fork, so n levels take n phrases and n * n / 2 letters.
  branch.node.add(key[1 + shared..], entry)
  if standing.beats(branch.best) {
    branch.best = standing
    move_into_order(edit @branches, at)
  }
}

// Removes the entry with this key, phrase and value, and returns its standing.
pub fn Node.remove(edit self, key: [Char], phrase: Str, value: V) -> Standing? {
  claim terminates
  claim if (old self).is_valid() { @is_valid() }
  claim if (old self).can_seek(phrase, key) { (old self).looks_up(phrase, value, result) }
  claim if (old self).can_seek(phrase, key) {
    every entry: Entry<V> {
      @holds(entry) == ((old self).holds(entry) and not entry.is_for(phrase, value))
    }
  }

  claim @path == old @path
  claim if result is none { identical(self, old self) }

  proof @leads_to(key)
  [first, ..] = key else return @entries.remove(try @entry_index(phrase, value)).standing
  at = try @branch_index(first)
  edit branch = @branches[at]
  below = try branch.key_below(key)
  prove if (old self).can_seek(phrase, key) { branch.node.can_seek(phrase, below) }
  removed = try branch.node.remove(below, phrase, value)
  if branch.node.best() is some(best) {
    branch.best = best
    branch.join_only_child()
    move_into_order(edit @branches, at)
  } else {
    _ = @branches.remove(at)
  }

  removed
}

fn Node.entry_index(self, phrase: Str, value: V) -> Int? {
  @entries.find_where(entry => entry.value == value and entry.phrase == phrase)
}

fn Node.branch_index(self, first: Char) -> Int? {
  @branches.find_where(branch => branch.first == first)
}

// Returns the best standing at or below this node, or none if it's empty.
fn Node.best(self) -> Standing? {
  here = @entries.first()?.standing else return @branches.first()?.best
  if @branches.first() is some(branch) and branch.best.beats(here) { branch.best } else { here }
}

// Returns what's left of a key that starts with `first`, or none if the key leaves this branch.
fn Branch.key_below(self, key: [Char]) -> [Char]? {
  from key

  claim if result is some(below) { key == [key[0]] + @rest + below }

  if shared_size(@rest, key[1..]) == @rest.size { key[1 + @rest.size..] } else { none }
}

// Makes a node where a key leaves this branch or ends inside it, after `kept` letters of `rest`.
fn Branch.split(edit self, kept: Size) {
  require kept < @rest.size
  claim @first == old @first and @rest == (old @rest)[..kept] and @best == old @best
  claim old @node.path == @node.path + (old @rest)[kept..]
  claim every entry: Entry<V> { @node.holds(entry) == (old @node).holds(entry) }
  claim if (old @node).is_valid() { @node.is_valid() }

  lower = Branch {
    first: @rest[kept],
    rest: @rest[kept + 1..],
    best: @best,
    node: replace(edit @node, Node {
      path: proof_only(@node.path[..@node.path.size - @rest.size + kept]),
    }),
  }

  @rest.truncate(kept)
  @node.branches.push(lower)
}

// Undoes a split that's no longer needed.
fn Branch.join_only_child(edit self) {
  claim every entry: Entry<V> { @node.holds(entry) == (old @node).holds(entry) }
  claim if (old @node).is_valid() { @node.is_valid() }

  if @node.entries.is_empty() and @node.branches.size == 1 {
    Branch { first, rest, node, .. } = @node.branches.remove(0)
    @rest.push(first)
    @rest.append(rest)
    @node = node
  }
}

// Puts one branch where it belongs, in a list that's otherwise in order.
fn move_into_order<V: Owned + Equal>(edit branches: List<Branch<V>>, changed: Size) {
  spec was_in_order = is_in_order_but(old branches, changed)

  require changed < branches.size
  claim is_permutation(branches, old branches)
  claim if was_in_order { is_in_order(branches) }

  var at = changed
  while at > 0 and branches[at].best.beats(branches[at - 1].best) {
    invariant at < branches.size and is_permutation(branches, old branches)
    invariant if was_in_order { is_in_order_but(branches, at) }

    branches.swap(at, at - 1)
    at -= 1
  }

  while at + 1 < branches.size and branches[at + 1].best.beats(branches[at].best) {
    invariant if was_in_order { is_in_order_but(branches, at) }
    invariant at == 0 or not branches[at].best.beats(branches[at - 1].best)

    branches.swap(at, at + 1)
    at += 1
  }
}

// Returns how many letters two keys start with in common.
fn shared_size(a: [Char], b: [Char]) -> Size {
  var size = 0
  while size < a.size and size < b.size and a[size] == b[size] { size += 1 }
  size
}

// The claims above are written in terms of these definitions, which are never compiled.

// Proofs only need to know that a phrase always has the same key.
pub spec fn key_of(phrase: Str) -> [Char] {
  opaque

  letters_of(phrase)
}

pub spec fn Entry.is_for<V: Owned + Equal>(self, phrase: Str, value: V) -> Bool {
  @phrase == phrase and @value == value
}

// Whether `standing` is that of the entry with this phrase and value, or is none as there isn't
// one.
pub spec fn Node.looks_up(self, phrase: Str, value: V, standing: Standing?) -> Bool {
  (every entry: Entry<V> {
    if @holds(entry) and entry.is_for(phrase, value) { standing == some(entry.standing) }
  }) and (standing is none or any entry: Entry<V> { @holds(entry) and entry.is_for(phrase, value) })
}

// Whether each entry at or below this node is where its key leads, and is there only once.
pub spec fn Node.is_valid(self) -> Bool {
  (every entry in @entries { key_of(entry.phrase) == @path })
    and (every later in 0..@entries.size {
      every earlier in 0..later {
        not @entries[later].is_for(@entries[earlier].phrase, @entries[earlier].value)
      }
    })
    and every branch in @branches { branch.node.is_valid() }
}

// Whether following `key` from this node leads to the only place where a phrase can be.
pub spec fn Node.can_seek(self, phrase: Str, key: [Char]) -> Bool {
  @is_valid() and key_of(phrase) == @path + key
}

// Whether an entry is at or below this node.
pub spec fn Node.holds(self, entry: Entry<V>) -> Bool {
  (any here in @entries { identical(here, entry) })
    or any branch in @branches { branch.node.holds(entry) }
}

spec fn is_in_order<V: Owned + Equal>(branches: [Branch<V>]) -> Bool {
  every later in 0..branches.size {
    every earlier in 0..later { not branches[later].best.beats(branches[earlier].best) }
  }
}

// Whether the branches are in order, leaving out the one at `odd`.
spec fn is_in_order_but<V: Owned + Equal>(branches: [Branch<V>], odd: Int) -> Bool {
  every later in 0..branches.size {
    every earlier in 0..later {
      odd == earlier or odd == later or not branches[later].best.beats(branches[earlier].best)
    }
  }
}
