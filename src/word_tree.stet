// Keeps each entry in a tree once for every place where a match may start.
//
// The whole phrase is its own name in the tree, and that's how the entry is looked up. Each later
// tail is tagged with the entry's id. The tails are stored together, earliest first, and all have
// the entry's weight. So a search needn't know about words: the first tail that it picks for a
// value is of that value's best entry, and is the earliest of those with the fewest typos.
part proofs/groups

import ./buckets { Entry }
import ./keys { Folded, folded_is_for, named_is_for }
import ./proofs/catalog {
  Row, are_distinct, find_row, next_row, only_row, row_of_serial, rows_with, rows_without,
  serials_rise, weight_in,
}
import ./tags {
  is_tag, name_for, one_id, parts_of_tail, parts_of_text, tag_in, tag_of, tagged_name, text_in,
}
import ./tree { Tree }
import ./words { tails_of }

// What an entry's tails share. `item` is its value, and later entries have higher ids.
pub type Whole<V: Owned + Equal> { id: Size, pub readonly phrase: Text, pub readonly item: V }

// A search shows equal values once. One with a NaN in it doesn't even equal itself, so it's known
// by its id, or its entry would be shown for each of its tails.
pub Whole<V> is Equal {
  fn equals(self, other: Whole<V>) -> Bool {
    @item == other.item or (@id == other.id and @item != @item and other.item != other.item)
  }
}

// For proofs, `rows` has the entries, oldest first, and `groups` has the tails of each.
pub type WordTree<V: Owned + Equal> {
  pub readonly tails: Tree<Frozen<Whole<V>>>,
  next_id: Size = 0,
  pub readonly rows: ProofOnly<List<Row<V>>> = proof_only([]),
  pub readonly groups: ProofOnly<List<Group<V>>> = proof_only([]),
}

pub fn WordTree.new() -> WordTree<V> {
  claim result.is_valid() and result.rows.size == 0

  WordTree { tails: Tree.new() }
}

// Returns the weight of the entry with this phrase and value.
pub fn WordTree.weight(self, phrase: Str, value: V) -> Int? {
  claim if @is_valid() { result == weight_in(@rows, phrase.bytes, value) }

  @find(phrase, value)?.standing.weight
}

// Adds an entry or gives it a new value and weight, and returns whether it's new.
pub fn WordTree.put(edit self, phrase: Str, take value: V, weight: Int) -> Bool {
  claim if (old self).is_valid() {
    @is_valid()
      and identical(@rows, rows_with(old @rows, phrase.bytes, value, weight))
      and result == (find_row(old @rows, phrase.bytes, value) is none)
  }

  id = @find(phrase, value)?.value.id else @next_id
  spec place = find_row(@rows, phrase.bytes, value)
  @rows = proof_only(rows_with(@rows, phrase.bytes, value, weight))
  whole = Frozen.of(Whole { id, phrase, item: value })
  names = names_of(phrase, id)
  spec group = Group { whole, weight, names }
  @groups = proof_only(groups_with(@groups, place, group))
  put_all(edit @tails, names, whole, weight)
  is_new = id == @next_id
  if is_new { @next_id += 1 }
  proof if (old self).is_valid() {
    if place is some(at) {
      replacing_group(self, old self, at, group)
    } else {
      adding_group(self, old self, group)
    }
  }

  is_new
}

fn put_all<T: Owned + Equal + Copy>(edit tails: Tree<T>, names: [List<u8>], value: T, weight: Int) {
  spec is_sound = (old tails).is_valid() and are_tagged(names)

  claim if is_sound {
    tails.is_valid()
      and identical(tails.catalog.rows, with_all((old tails).catalog.rows, names, value, weight))
  }

  for at, name in names {
    invariant if is_sound {
      tails.is_valid()
        and identical(
          tails.catalog.rows,
          with_all((old tails).catalog.rows, names[..at], value, weight),
        )
    }

    proof if is_sound { named_is_for(name) }
    _ = tails.put(name, Folded.named(name).key(), value, weight)
  }
}

// Removes the entry with this phrase and value, and returns whether it was there.
pub fn WordTree.remove(edit self, phrase: Str, value: V) -> Bool {
  claim if (old self).is_valid() {
    @is_valid()
      and identical(@rows, rows_without(old @rows, phrase.bytes, value))
      and result == (find_row(old @rows, phrase.bytes, value) is not none)
  }

  whole = @find(phrase, value)?.value else return false
  spec place = find_row(@rows, phrase.bytes, value)
  @rows = proof_only(rows_without(@rows, phrase.bytes, value))
  @groups = proof_only(groups_without(@groups, place))
  names = names_of(phrase, whole.id)
  remove_all(edit @tails, names, whole)
  proof if (old self).is_valid() and place is some(at) { removing_group(self, old self, at, names) }
  true
}

fn remove_all<T: Owned + Equal>(edit tails: Tree<T>, names: [List<u8>], value: T) {
  spec is_sound = (old tails).is_valid() and are_tagged(names)

  claim if is_sound {
    tails.is_valid()
      and identical(tails.catalog.rows, without_all((old tails).catalog.rows, names, value))
  }

  for name in names {
    proof if is_sound { named_is_for(name) }
    _ = tails.remove(name, Folded.named(name).key(), value)
  }
}

fn WordTree.find(self, phrase: Str, value: V) -> read Entry<Frozen<Whole<V>>>? {
  from self

  spec place = find_row(@rows, phrase.bytes, value)

  claim if @is_valid() {
    if result is some(entry) {
      place is some(at)
        and identical(entry.value, @groups[at].whole)
        and entry.value.id < @next_id
        and entry.value.phrase == phrase
        and entry.standing.weight == @rows[at].weight
    } else {
      place is none
    }
  }

  proof folded_is_for(phrase)
  found = @tails.entry_where(phrase.bytes, Folded(phrase).key(), whole => whole.item == value)
  proof if @is_valid() {
    if found is some(entry) {
      whole_phrase_is_a_row(self, entry, phrase, value)
    } else if place is some(at) {
      row_has_whole_phrase(self, at)
    }
  }

  found
}

fn names_of(phrase: Str, id: Size) -> List<List<u8>> {
  claim are_names(result, phrase, id)

  tails = tails_of(phrase)
  List.filled_by(tails.size, at => if at == 0 {
    copy phrase.bytes
  } else {
    tagged_name(tails[at], id)
  })
}

// Whether the tree is exact, and has just the tails of `size` entries. Only tests run this.
pub fn WordTree.is_exact(self, size: Int) -> Bool {
  var entry_count = 0, tail_count = 0
  for bucket in @tails.buckets.all {
    for Entry { standing, value: whole } in bucket.entries {
      if @tails.names.name(standing.serial) != whole.phrase.bytes { continue }
      entry_count += 1
      for name in names_of(whole.phrase, whole.id) {
        if @tails.weight(name, Folded.named(name).key(), whole) != standing.weight { return false }
        tail_count += 1
      }
    }
  }

  entry_count == size and @tails.is_exact(tail_count)
}
