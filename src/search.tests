import /tests/plain_typos { all_words, typos_by_prefix }
import ./keys { Folded }
import ./lanes { lane_count }

type Weights = equal | rising | falling | scattered

// Holds the 10,000 keys from "0000" to "9999", each with its own number as its value.
fn numbers(weights: Weights) -> Tree<Int> {
  var tree = Tree<Int>.new()
  for serial in 0..10_000 {
    weight = match weights {
      :equal => 1
      :rising => serial
      :falling => -serial
      :scattered => serial * 7919 % 10_007
    }

    phrase = serial.zero_pad(4)
    _ = tree.put(phrase.bytes, Folded(phrase).key(), serial, weight)
  }

  tree
}

fn searched(tree: Tree<Int>, typed: Str, max_typos: Size, limit: Size) -> Search<Int> {
  from tree

  letters = typed.char_list()
  Search.run(tree, letters, Pattern.new(letters), max_typos, limit)
}

fn found(search: Search<Int>) -> List<(Int, Int)> {
  search.shortlist.picks.map(pick => (pick.entry.value, pick.typos))
}

test "each pass adds the heaviest matches with one more typo" {
  tree = numbers(:rising)
  expect found(searched(tree, "12", 2, 2)) == [(1299, 0), (1298, 0)]
  expect found(searched(tree, "1234", 0, 3)) == [(1234, 0)]
  expect found(searched(tree, "1234", 2, 3)) == [(1234, 0), (9234, 1), (8234, 1)]
  expect found(searched(tree, "x2x4", 2, 1)) == [(9294, 2)]
}

test "branches that are too light are skipped, however the weights lie" {
  tree = numbers(each(Weights.all))
  for typed in ["", "5", "55"] { expect searched(tree, typed, 2, 5).nodes_tried <= 50 }
}

test "branches with too many typos are skipped" {
  tree = numbers(:scattered)
  search = searched(tree, "xxxx", 1, 5)
  expect found(search) == [] and search.nodes_tried == 1 + (1 + 10)
}

// Returns every text that's one typo away, where a wrong or extra letter is x.
fn slips(text: Str) -> List<Text> {
  var all = List<Text>()
  for at in 0..text.size {
    (before, after) = (text[..at], text[at + 1..])
    all.extend(["{before}x{after}", "{before}{after}", "{before}x{text[at..]}"])
    if after != "" {
      all.push("{before}{after[..1]}{text[at..at + 1]}{after[1..]}")
    }
  }

  all
}

// Each prefix of the phrase has a crowd of its own, so that each of its letters is a node.
fn tree_along(phrase: Str) -> Tree<Int> {
  var tree = Tree<Int>.new()
  for size in reverse 1..=phrase.size {
    for value in 1..=lane_count {
      crowd = phrase[..size] + "#"
      _ = tree.put(crowd.bytes, Folded(crowd).key(), value, weight: 0)
    }
  }

  _ = tree.put(phrase.bytes, Folded(phrase).key(), 0, weight: 1)
  tree
}

test "the hints hide no match, wherever its typos are" {
  phrase = "abcdefghijklmnop"
  tree = tree_along(phrase)
  for once in slips(phrase[..each(7, 9, 12, 16)]) {
    for typed in slips(once) + [once] {
      counts = typos_by_prefix(typed.char_list(), phrase.char_list())
      typos = counts.min() else panic("there's always the empty prefix")
      if typos <= 2 { expect found(searched(tree, typed, 2, 1000)).has((0, typos)) }
    }
  }
}

test "no lane that matches with three typos is ruled out" {
  keys = all_words(3).map(word => "{word}defg{word}")
  var tree = Tree<Int>.new()
  for value, key in keys { _ = tree.put(key.bytes, Folded(key).key(), value, weight: 1) }
  for twice in slips(slips("abdefgab")[each(0..31)]) {
    for typed in [twice, "x{twice}", twice[1..]] {
      wanted = List.filled_by(keys.size, value => {
        counts = typos_by_prefix(typed.char_list(), keys[value].char_list())
        (value, counts.min() else panic("there's always the empty prefix"))
      })

      expect found(searched(tree, typed, 3, 1000)).sorted() == wanted.filter(pair => pair.1 <= 3)
    }
  }
}

test "the hints spare a search from trying every head" {
  var tree = Tree<Int>.new()
  for serial in 0..10_000 {
    phrase = "{serial.zero_pad(4)}{(serial * 7919 % 10_007).zero_pad(5)} street"
    _ = tree.put(phrase.bytes, Folded(phrase).key(), serial, weight: 1)
  }

  search = searched(tree, "xx0107919 street", 2, 5)
  expect found(search) == [(1, 2)] and search.nodes_tried <= 40
}
