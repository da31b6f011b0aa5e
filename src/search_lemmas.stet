// Why the search may skip a branch. None of this is compiled.
part of search

// Once a branch's best has no room, nor has anything in it or in the branches after it.
proof fn the_rest_are_too_light<V: Owned + Equal>(
  shortlist: Shortlist<V>,
  node: Node<V>,
  at: Size,
  typos: Size,
) {
  require at < node.branches.size
  require not shortlist.has_room_for(Rank { typos, standing: node.branches[at].best })
  claim every later in at..node.branches.size {
    every entry: Entry<V> {
      if node.is_valid() and node.branches[later].node.holds(entry) {
        shortlist.covers(entry, typos)
      }
    }
  } by {
    node.branches[later].bounds(entry)
  }
}

// What a path that stops inside a branch, or at its end, says about all the entries in it.
proof fn outlook_at<V: Owned + Equal>(
  branch: Branch<V>,
  typed: [Char],
  path: [Char],
  allowed: Int,
) {
  require branch.node.is_valid(), path.is_prefix_of(branch.node.path)
  claim every entry: Entry<V> {
    if branch.node.holds(entry) { entry_typos(typed, entry) <= distance(typed, path) }
  } by {
    branch.bounds(entry)
    prove key_of(entry.phrase)[..path.size] == path
  }

  claim every entry: Entry<V> {
    if branch.node.holds(entry)
        and path.size < branch.node.path.size
        and fewest_typos(typed, path) > allowed
        and is_dead_end(typed, path, branch.node.path[path.size], allowed) {
      entry_typos(typed, entry) > allowed
    }
  } by {
    branch.bounds(entry)
    dead_end_is_final(typed, key_of(entry.phrase), path.size, allowed)
  }
}
