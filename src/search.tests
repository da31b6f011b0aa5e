import ./keys { Folded }

type Weights = equal | rising | falling | scattered

// Holds the 10,000 keys from "0000" to "9999", each with its own number as its value.
fn numbers(weights: Weights) -> Tree<Int> {
  var tree = Tree<Int>.new()
  for serial in 0..10_000 {
    weight = match weights {
      :equal => 1
      :rising => serial
      :falling => -serial
      :scattered => serial * 7919 % 10_007
    }

    phrase = serial.zero_pad(4)
    _ = tree.put(phrase.bytes, Folded(phrase).key(), serial, weight)
  }

  tree
}

fn searched(tree: Tree<Int>, typed: Str, max_typos: Size, limit: Size) -> Search<Int> {
  from tree

  letters = typed.char_list()
  Search.run(tree, letters, Pattern.new(letters), max_typos, limit)
}

fn found(search: Search<Int>) -> List<(Int, Int)> {
  search.shortlist.picks.map(pick => (pick.entry.value, pick.typos))
}

test "each pass adds the heaviest matches with one more typo" {
  tree = numbers(:rising)
  expect found(searched(tree, "12", 2, 2)) == [(1299, 0), (1298, 0)]
  expect found(searched(tree, "1234", 0, 3)) == [(1234, 0)]
  expect found(searched(tree, "1234", 2, 3)) == [(1234, 0), (9234, 1), (8234, 1)]
  expect found(searched(tree, "x2x4", 2, 1)) == [(9294, 2)]
}

test "branches that are too light are skipped, however the weights lie" {
  tree = numbers(each(Weights.all))
  for typed in ["", "5", "55"] { expect searched(tree, typed, 2, 5).nodes_tried <= 50 }
}

test "branches with too many typos are skipped" {
  tree = numbers(:scattered)
  search = searched(tree, "xxxx", 1, 5)
  expect found(search) == [] and search.nodes_tried == 1 + (1 + 10)
}
