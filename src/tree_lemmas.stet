// Lemmas for the proofs in tree.stet. None of this is compiled.
part of tree

// An entry is found along its own key, and doesn't beat the best that's remembered above it. This
// is why a branch can be skipped for its weight.
pub proof fn Branch.bounds(self, entry: Entry<V>) {
  require @node.is_valid(), @node.holds(entry)
  claim @node.path.is_prefix_of(key_of(entry.phrase)) and not entry.standing.beats(@best)

  prove every branch in @node.branches {
    if branch.node.holds(entry) {
      @node.path.is_prefix_of(key_of(entry.phrase)) and not entry.standing.beats(@best)
    }
  } by {
    branch.bounds(entry)
  }
}

// A key can only be in one place: at this node if it's used up, or else in the branch that it
// spells.
proof fn Node.leads_to(self, key: [Char]) {
  claim every branch in @branches {
    every entry: Entry<V> {
      if @is_valid() and branch.node.holds(entry) and key_of(entry.phrase) == @path + key {
        key.size > branch.rest.size
          and key[0] == branch.first
          and key[1..1 + branch.rest.size] == branch.rest
      }
    }
  } by {
    branch.bounds(entry)
  }
}
