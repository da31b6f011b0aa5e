import random
import ./lanes { lane_count }

const pieces: List<Text> = ["a", "A", "b", "б", " ", " ", "-", "a long run of letters"]

fn some_phrase(edit rng: random.Rng) -> Text {
  List.filled_by(rng.below(5), _ => pieces[rng.below(pieces.size)]).join("")
}

test "each entry has all of its tails and no others, as a tree grows and shrinks" {
  var rng = random.new(u64(each(0..3)))
  var tree = WordTree<Int>.new()
  var stored = Map<(Text, Int), Int>()
  for step in 0..1200 {
    (phrase, value) = if stored.is_empty() or (step < 750 and rng.below(4) > 0) {
      (some_phrase(edit rng), rng.below(80))
    } else {
      stored.keys()[rng.below(stored.size)]
    }

    if step >= 750 or rng.below(10) == 0 {
      expect tree.remove(phrase, value) == (stored.swap_remove((phrase, value)) is not none)
    } else {
      weight = rng.below(30)
      expect tree.put(phrase, value, weight) == not stored.has((phrase, value))
      stored[(phrase, value)] = weight
    }

    if step % 50 != 0 { continue }
    expect tree.is_exact(stored.size)
    for (text, id), weight in stored { expect tree.weight(text, id) == weight }
  }
}

test "phrases that end alike make no pile" {
  var tree = WordTree<Int>.new()
  ending = each("Main Street", "Тверская улица")
  for number in 0..10 * lane_count { _ = tree.put("{number} {ending}", number, weight: 1) }
  expect tree.is_exact(10 * lane_count)
  expect not tree.tails.nodes.all.any(node => node.is_pile())
}

test "each of a phrase's many values is found, and a tail isn't an entry" {
  var tree = WordTree<Int>.new()
  count = 3 * lane_count + 1
  for value in 0..count { expect tree.put("new york", value, weight: value) }
  expect tree.weight("york", 1) is none and not tree.remove("york", 1)
  for value in 0..count {
    expect tree.weight("new york", value) == value and tree.remove("new york", value)
  }

  expect tree.is_exact(0) and tree.tails.nodes.all.size == 1
}
