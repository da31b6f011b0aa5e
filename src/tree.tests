import random

fn Tree.put_text(edit self, phrase: Str, take value: V, weight: Int) -> ignorable Bool {
  @put(phrase.bytes, Folded(phrase).key(), value, weight)
}

fn Tree.remove_text(edit self, phrase: Str, value: V) -> Bool {
  @remove(phrase.bytes, Folded(phrase).key(), value)
}

// The stamps of б and ұ are the same. The long piece needs a run of several nodes.
const pieces: List<Text> = ["a", "b", "A", "_", "б", "ұ", "a long run of letters"]

fn some_phrase(edit rng: random.Rng, piece_count: Int) -> Text {
  List.filled_by(rng.below(5), _ => pieces[pieces.size - 1 - rng.below(piece_count)]).join("")
}

test "each node knows its exact best, as a tree grows and shrinks" {
  piece_count = each(1..=pieces.size)
  var rng = random.new(u64(each(0..2))), tree = Tree<Int>.new(), stored = Map<(Text, Int), Int>()
  for step in 0..1500 {
    name = (some_phrase(edit rng, piece_count), rng.below(80))
    (phrase, value) = if stored.is_empty() or (step < 900 and rng.below(4) > 0) {
      name
    } else {
      stored.keys()[rng.below(stored.size)]
    }

    if step >= 900 or rng.below(10) == 0 {
      expect tree.remove_text(phrase, value) == (stored.swap_remove((phrase, value)) is not none)
    } else {
      weight = rng.below(30)
      expect tree.put_text(phrase, value, weight) == not stored.has((phrase, value))
      stored[(phrase, value)] = weight
    }

    if step % 25 != 0 { continue }
    expect tree.is_exact(stored.size)
    for name_stored, weight in stored {
      (text, id) = name_stored
      expect tree.weight(text.bytes, Folded(text).key(), id) == weight
    }
  }
}

// A step changes a run of values under one phrase, so that buckets fill, divide and empty.
type Pieces = List<u8> where it.size <= 2
type Count = Int where 0 <= it <= 70
data Run { pieces: Pieces, count: Count, weight: i8, is_removal: Bool }
type Runs = List<Run> where it.size <= 8

test "a tree is exact after any runs of changes, and as each phrase is then removed" (runs: Runs) {
  var tree = Tree<Int>.new(), size = 1

  // A rebuild would hide any room that was lost, and a long phrase puts that off.
  tree.put_text("z".repeat(30_000), 0, weight: 0)
  for run in runs + runs.map(run => Run { ..run, count: 70, is_removal: true }) {
    phrase = run.pieces.map(piece => pieces[Int(piece) % pieces.size]).join("")
    for value in 0..run.count {
      if run.is_removal {
        size -= Int(tree.remove_text(phrase, value))
      } else {
        size += Int(tree.put_text(phrase, value, run.weight))
      }
    }

    expect tree.is_exact(size)
  }

  expect size == 1
}

test "letters that share a stamp get children of their own" {
  expect stamp_of(u32(Int('б'))) == stamp_of(u32(Int('ұ')))
  var tree = Tree<Int>.new()
  for value in 0..200 { tree.put_text(["б", "ұ"][value % 2], value, weight: 1) }
  expect tree.is_exact(200) and tree.nodes.all[root].child_count == 2
}

test "a tree that's emptied gives its room back" {
  var tree = Tree<Int>.new()
  for value in 0..500 { tree.put_text("{value}", value, weight: value) }
  for value in 0..500 { expect tree.remove_text("{value}", value) }
  expect tree.nodes.all.size == 1 and tree.buckets.all.size == 2 and tree.is_exact(0)
}

test "a pile that's emptied gives its bucket back" {
  var tree = Tree<Int>.new()
  tree.put_text("z".repeat(1000), 0, weight: 1)  // It's so long that the tree isn't rebuilt.
  for value in 0..2 * lane_count { tree.put_text("a", value, weight: 1) }
  for value in 0..2 * lane_count { expect tree.remove_text("a", value) }
  expect tree.is_exact(1)
}

test "an entry can be changed, found and removed whether or not it's still waiting" {
  count = each(1, lane_count - 1, lane_count, lane_count + 1)
  var tree = Tree<Int>.new()
  for value in 0..count { tree.put_text("{value}", value, weight: 1) }
  expect tree.buckets.all[waiting].entries.size == count % lane_count

  last = count - 1
  expect not tree.put_text("{last}", last, weight: 2) and tree.is_exact(count)
  expect tree.weight("{last}", Folded("{last}").key(), last) == 2
  expect tree.remove_text("{last}", last) and tree.is_exact(count - 1)
}
