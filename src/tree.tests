type Letter = a | b | c  // With only three, keys often share a prefix.
type Step = add(List<Letter>, i8) | remove(u8)

// Checks the shape of every node, and returns the standings at or below this one.
fn checked_standings(node: Node<Int>) -> List<Standing> {
  var standings = node.entries.map(entry => entry.standing)
  expect is_best_first(standings) and is_best_first(node.branches.map(branch => branch.best))
  expect Set.of(node.branches.map(branch => branch.first)).size == node.branches.size

  for branch in node.branches {
    below = checked_standings(branch.node)
    expect below.min_by(standing => (-standing.weight, standing.serial)) == branch.best
    expect branch.node.entries.size > 0 or branch.node.branches.size > 1
    standings.extend(below)
  }

  standings
}

fn is_best_first(standings: [Standing]) -> Bool {
  standings == standings.sorted_by(standing => (-standing.weight, standing.serial))
}

test "each branch knows its exact best, and none is wasted" (steps: List<Step>) {
  var root = Node<Int>.new(), stored = List<Entry<Int>>()
  for serial, step in steps {
    match step {
      :add(letters, weight) => {
        phrase = letters.map(letter => letter.name).join("")
        entry = Entry { phrase, value: serial, standing: Standing { weight, serial } }
        root.add(phrase.char_list(), entry)
        stored.push(entry)
      }
      :remove(pick) => if not stored.is_empty() {
        entry = stored.remove(Int(pick) % stored.size)
        expect root.remove(entry.phrase.char_list(), entry.phrase, entry.value) == entry.standing
      }
    }

    expect checked_standings(root).size == stored.size
  }

  for entry in stored {
    expect root.find(entry.phrase.char_list(), entry.phrase, entry.value) == entry.standing
  }
}
