// Keeps each entry in a tree once for every place where a match may start.
//
// The whole phrase is its own name in the tree, and that's how the entry is looked up. Each later
// tail is tagged with the entry's id. The tails are stored together, earliest first, and all have
// the entry's weight. So a search needn't know about words: the first tail that it picks for a
// value is of that value's best entry, and is the earliest of those with the fewest typos.
import ./buckets { Entry }
import ./keys { Folded }
import ./proofs/catalog { Row, rows_with, rows_without }
import ./tags { parts_of, tagged_name }
import ./tree { Tree }
import ./words { tails_of }

// What an entry's tails share. `item` is its value, and later entries have higher ids.
pub type Whole<V: Owned + Equal> { id: Size, pub readonly phrase: Text, pub readonly item: V }

// A search shows equal values once. One with a NaN in it doesn't even equal itself, so it's known
// by its id, or its entry would be shown for each of its tails.
pub Whole<V> is Equal {
  fn equals(self, other: Whole<V>) -> Bool {
    @item == other.item or (@id == other.id and @item != @item and other.item != other.item)
  }
}

// `rows` has the entries, oldest first, for proofs.
pub type WordTree<V: Owned + Equal> {
  pub readonly tails: Tree<Frozen<Whole<V>>>,
  next_id: Size = 0,
  pub readonly rows: ProofOnly<List<Row<V>>> = proof_only([]),
}

pub fn WordTree.new() -> WordTree<V> { WordTree { tails: Tree.new() } }

// Returns the weight of the entry with this phrase and value.
pub fn WordTree.weight(self, phrase: Str, value: V) -> Int? {
  @find(phrase, value)?.standing.weight
}

// Adds an entry or gives it a new value and weight, and returns whether it's new.
pub fn WordTree.put(edit self, phrase: Str, take value: V, weight: Int) -> Bool {
  id = @find(phrase, value)?.value.id else @next_id
  @rows = proof_only(rows_with(@rows, phrase.bytes, value, weight))
  whole = Frozen.of(Whole { id, phrase, item: value })
  for name in names_of(phrase, id) {
    _ = @tails.put(name, Folded.named(name).key(), whole, weight)
  }

  if id < @next_id { return false }
  @next_id += 1
  true
}

// Removes the entry with this phrase and value, and returns whether it was there.
pub fn WordTree.remove(edit self, phrase: Str, value: V) -> Bool {
  whole = @find(phrase, value)?.value else return false
  @rows = proof_only(rows_without(@rows, phrase.bytes, value))
  for name in names_of(phrase, whole.id) {
    _ = @tails.remove(name, Folded.named(name).key(), whole)
  }

  true
}

fn WordTree.find(self, phrase: Str, value: V) -> read Entry<Frozen<Whole<V>>>? {
  from self

  @tails.entry_where(phrase.bytes, Folded(phrase).key(), whole => whole.item == value)
}

fn names_of(phrase: Str, id: Size) -> List<List<u8>> {
  tails = tails_of(phrase)
  List.filled_by(tails.size, at => if at == 0 {
    copy phrase.bytes
  } else {
    tagged_name(tails[at], id)
  })
}

// Whether the tree is exact, and has just the tails of `size` entries. Only tests run this.
pub fn WordTree.is_exact(self, size: Int) -> Bool {
  var entry_count = 0, tail_count = 0
  for bucket in @tails.buckets.all {
    for Entry { standing, value: whole } in bucket.entries {
      if @tails.phrases.phrase(standing.serial) != whole.phrase.bytes { continue }
      entry_count += 1
      for name in names_of(whole.phrase, whole.id) {
        if @tails.weight(name, Folded.named(name).key(), whole) != standing.weight { return false }
        tail_count += 1
      }
    }
  }

  entry_count == size and @tails.is_exact(tail_count)
}
