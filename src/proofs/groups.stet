// How the rows of a word tree's tails follow from its entries. None of this is compiled.
part of word_tree

// An entry's tails, earliest first.
pub spec data Group<V: Owned + Equal> {
  whole: Frozen<Whole<V>>,
  weight: Int,
  names: List<List<u8>>,
}

// Whether the tree has the tails of each entry in turn, and nothing else.
pub spec fn WordTree.is_valid(self) -> Bool {
  opaque

  claim if result {
    @tails.is_valid() and are_distinct(@rows) and @groups.size == @rows.size
  }

  @tails.is_valid()
    and are_distinct(@rows)
    and @groups.size == @rows.size
    and identical(@tails.catalog.rows, joined(@groups))
    and (every at in 0..@groups.size {
      @groups[at].is_for(@rows[at]) and @groups[at].whole.id < @next_id
    })
    and every later in 0..@groups.size {
      every at in 0..later { @groups[at].whole.id < @groups[later].whole.id }
    }
}

pub spec fn Group.is_for(self, row: Row<V>) -> Bool {
  @whole.phrase.bytes == row.phrase
    and identical(@whole.item, row.value)
    and @weight == row.weight
    and are_names(@names, @whole.phrase, @whole.id)
}

pub spec fn are_names(names: [List<u8>], phrase: Str, id: Int) -> Bool {
  opaque

  claim if result {
    names.size > 0 and names[0] == phrase.bytes and are_tagged(names)
  } by {
    parts_of_text(phrase)
    prove every at in 1..names.size { is_tag(tag_in(names[at])) } by {
      parts_of_tail(tails_of(phrase)[at], id)
    }
  }

  tails = tails_of(phrase)
  0 < names.size == tails.size
    and names[0] == phrase.bytes
    and every at in 1..names.size { names[at] == name_for(tails[at], id) }
}

pub spec fn are_tagged(names: [List<u8>]) -> Bool {
  every name in names { is_tag(tag_in(name)) }
}

spec fn are_unlike(names: [List<u8>]) -> Bool {
  every later in 0..names.size {
    every at in 0..later { names[at] != names[later] }
  }
}

proof fn parts_of_name(names: [List<u8>], phrase: Str, id: Int, at: Int) {
  require are_names(names, phrase, id), 0 <= at < names.size

  tails = tails_of(phrase)
  claim names.size == tails.size and text_in(names[at]) == tails[at].bytes
  claim if at == 0 { tag_in(names[at]) == [] } else { tag_in(names[at]) == tag_of(id) }

  parts_of_text(phrase)
}

proof fn names_are_unlike(names: [List<u8>], phrase: Str, id: Int) {
  require are_names(names, phrase, id)
  claim every later in 0..names.size {
    every at in 0..later { names[at] != names[later] }
  } by {
    parts_of_name(names, phrase, id, at)
  }
}

proof fn same_names(a: [List<u8>], b: [List<u8>], phrase: Str, id: Int) {
  require are_names(a, phrase, id), are_names(b, phrase, id)
  claim a == b
}

spec fn rows_for<T: Owned + Equal>(names: [List<u8>], value: T, weight: Int) -> [Row<T>] {
  names.map(phrase => Row { phrase, value, weight })
}

spec fn Group.rows(self) -> [Row<Frozen<Whole<V>>>] { rows_for(@names, @whole, @weight) }

spec fn joined<V: Owned + Equal>(groups: [Group<V>]) -> [Row<Frozen<Whole<V>>>] {
  last = groups.last() else return []
  joined(groups[..groups.size - 1]) + last.rows()
}

proof fn joining<V: Owned + Equal>(a: [Group<V>], b: [Group<V>]) {
  decreases b.size
  claim identical(joined(a + b), joined(a) + joined(b))

  if b.size > 0 { joining(a, b[..b.size - 1]) }
}

proof fn around<V: Owned + Equal>(groups: [Group<V>], at: Int) {
  require 0 <= at < groups.size
  claim identical(
    joined(groups),
    joined(groups[..at]) + groups[at].rows() + joined(groups[at + 1..]),
  )
}

// Where a group's tails start among the tree's rows.
pub spec fn first_of<V: Owned + Equal>(groups: [Group<V>], at: Int) -> Int {
  opaque

  if 0 <= at <= groups.size { joined(groups[..at]).size } else { 0 }
}

// The group that one of the tree's rows is from.
pub spec fn group_of<V: Owned + Equal>(groups: [Group<V>], place: Int) -> Int {
  if groups.size == 0 { return -1 }
  earlier = groups[..groups.size - 1]
  if place < joined(earlier).size { group_of(earlier, place) } else { earlier.size }
}

proof fn in_group<V: Owned + Equal>(groups: [Group<V>], place: Int) {
  require 0 <= place < joined(groups).size
  decreases groups.size

  at = group_of(groups, place)
  claim 0 <= at < groups.size and 0 <= place - first_of(groups, at) < groups[at].names.size

  earlier = groups[..groups.size - 1]
  if place < joined(earlier).size { in_group(earlier, place) }
}

pub proof fn groups_in_order<V: Owned + Equal>(groups: [Group<V>], at: Int, later: Int) {
  require 0 <= at < later < groups.size
  claim first_of(groups, at) + groups[at].names.size <= first_of(groups, later)
}

// The serial number of one of an entry's tails.
pub spec fn WordTree.serial(self, at: Int, tail: Int) -> Int {
  @tails.catalog.serials.get(first_of(@groups, at) + tail) else -1
}

pub spec fn WordTree.has_tail(self, at: Int, tail: Int) -> Bool {
  0 <= at < @groups.size and 0 <= tail < @groups[at].names.size
}

// The entry that a serial number's tail is of, and which of its tails that is.
pub spec fn WordTree.tail_for(self, serial: Int) -> (Int, Int) {
  opaque

  place = @tails.catalog.place_of(serial)
  at = group_of(@groups, place)
  (at, place - first_of(@groups, at))
}

proof fn row_of_tail<V: Owned + Equal>(words: WordTree<V>, at: Int, tail: Int) {
  require words.is_valid(), words.has_tail(at, tail)

  (group, place, rows) =
    (words.groups[at], first_of(words.groups, at) + tail, words.tails.catalog.rows)
  claim group.is_for(words.rows[at]) and group.whole.id < words.next_id
  claim 0 <= place < rows.size and identical(rows[place], Row {
    phrase: group.names[tail],
    value: group.whole,
    weight: group.weight,
  })

  around(words.groups, at)
}

// Each tail of each entry is in the tree.
pub proof fn tail_is_stored<V: Owned + Equal>(words: WordTree<V>, at: Int, tail: Int) {
  require words.is_valid(), words.has_tail(at, tail)

  (group, serial, names) = (words.groups[at], words.serial(at, tail), words.tails.names)
  claim group.is_for(words.rows[at]) and group.whole.id < words.next_id
  claim words.tails.catalog.entries.get(serial) is some(entry)
    and entry.standing.serial == serial
    and entry.standing.weight == group.weight
    and identical(entry.value, group.whole)
  claim names.has(serial)
    and names.name_at(serial) == group.names[tail]
    and names.key_at(serial).is_for(group.names[tail])
  claim group.names.size == tails_of(group.whole.phrase).size
    and text_in(group.names[tail]) == tails_of(group.whole.phrase)[tail].bytes
    and is_tag(tag_in(group.names[tail]))

  row_of_tail(words, at, tail)
  parts_of_name(group.names, group.whole.phrase, group.whole.id, tail)
  next_row(words.tails.catalog, names, first_of(words.groups, at) + tail)
}

// And the tree has nothing else.
pub proof fn stored_is_a_tail<V: Owned + Equal>(words: WordTree<V>, serial: Int) {
  require words.is_valid(), words.tails.catalog.entries.has(serial)

  (at, tail) = (words.tail_for(serial).0, words.tail_for(serial).1)
  claim words.has_tail(at, tail) and words.serial(at, tail) == serial

  in_group(words.groups, words.tails.catalog.place_of(serial))
}

// Tails are in the order of their entries, and then of their starts.
pub proof fn tails_in_order<V: Owned + Equal>(
  words: WordTree<V>,
  at: Int,
  tail: Int,
  other: Int,
  other_tail: Int,
) {
  require words.is_valid(), words.has_tail(at, tail), words.has_tail(other, other_tail)
  claim (words.serial(at, tail) < words.serial(other, other_tail))
    == (at < other or (at == other and tail < other_tail))
  claim (words.groups[at].whole.id == words.groups[other].whole.id) == (at == other)

  row_of_tail(words, at, tail)
  row_of_tail(words, other, other_tail)
  if at != other {
    groups_in_order(words.groups, min(at, other), max(at, other))
  }
}

// A tail is never taken for the entry with that phrase, since it has a tag.
proof fn whole_phrase_is_a_row<V: Owned + Equal>(
  words: WordTree<V>,
  entry: Entry<Frozen<Whole<V>>>,
  phrase: Str,
  value: V,
) {
  require words.is_valid(), words.tails.has_named(entry, phrase.bytes), entry.value.item == value
  claim find_row(words.rows, phrase.bytes, value) is some(at)
    and identical(entry.value, words.groups[at].whole)
    and entry.value.id < words.next_id
    and entry.value.phrase == phrase
    and entry.standing.weight == words.rows[at].weight

  stored_is_a_tail(words, entry.standing.serial)
  (own, tail) = words.tail_for(entry.standing.serial)
  tail_is_stored(words, own, tail)
  parts_of_name(words.groups[own].names, entry.value.phrase, entry.value.id, tail)
  parts_of_text(phrase)
}

pub proof fn row_has_whole_phrase<V: Owned + Equal>(words: WordTree<V>, at: Int) {
  require words.is_valid(), 0 <= at < words.rows.size

  serial = words.serial(at, 0)
  claim words.has_tail(at, 0) and words.groups[at].is_for(words.rows[at])
  claim words.tails.catalog.entries.get(serial) is some(entry)
    and identical(entry.value.item, words.rows[at].value)
    and words.tails.names.name_at(serial) == words.rows[at].phrase

  tail_is_stored(words, at, 0)
}

// The rest is for changes.

spec fn groups_with<V: Owned + Equal>(
  groups: [Group<V>],
  place: Int?,
  group: Group<V>,
) -> [Group<V>] {
  if place is some(at) and 0 <= at < groups.size {
    groups.with_item_at(at, group)
  } else {
    groups + [group]
  }
}

spec fn groups_without<V: Owned + Equal>(groups: [Group<V>], place: Int?) -> [Group<V>] {
  if place is some(at) and 0 <= at < groups.size { groups.without(at) } else { groups }
}

spec fn with_all<T: Owned + Equal>(
  rows: [Row<T>],
  names: [List<u8>],
  value: T,
  weight: Int,
) -> [Row<T>] {
  last = names.last() else return rows
  rows_with(with_all(rows, names[..names.size - 1], value, weight), last, value, weight)
}

spec fn without_all<T: Owned + Equal>(rows: [Row<T>], names: [List<u8>], value: T) -> [Row<T>] {
  last = names.last() else return rows
  rows_without(without_all(rows, names[..names.size - 1], value), last, value)
}

// Whether the rows from `first` on are those with these names and this value, and no others are.
spec fn are_at<T: Owned + Equal>(rows: [Row<T>], first: Int, names: [List<u8>], value: T) -> Bool {
  0 <= first <= rows.size - names.size
    and every at in 0..names.size { find_row(rows, names[at], value) == first + at }
}

proof fn adding_all<T: Owned + Equal>(rows: [Row<T>], names: [List<u8>], value: T, weight: Int) {
  require are_unlike(names), every name in names { find_row(rows, name, value) is none }
  decreases names.size
  claim identical(with_all(rows, names, value, weight), rows + rows_for(names, value, weight))

  if names.size > 0 { adding_all(rows, names[..names.size - 1], value, weight) }
}

proof fn replacing_all<T: Owned + Equal>(
  rows: [Row<T>],
  first: Int,
  names: [List<u8>],
  value: T,
  weight: Int,
) {
  require are_at(rows, first, names, value)
  decreases names.size
  claim identical(
    with_all(rows, names, value, weight),
    rows[..first] + rows_for(names, value, weight) + rows[first + names.size..],
  )

  if names.size > 0 {
    replacing_all(rows, first, names[..names.size - 1], value, weight)
  }
}

proof fn removing_all<T: Owned + Equal>(rows: [Row<T>], first: Int, names: [List<u8>], value: T) {
  require are_at(rows, first, names, value)
  decreases names.size
  claim identical(without_all(rows, names, value), rows[..first] + rows[first + names.size..])

  if names.size > 0 { removing_all(rows, first, names[..names.size - 1], value) }
}

proof fn group_is_at<V: Owned + Equal>(words: WordTree<V>, at: Int, whole: Frozen<Whole<V>>) {
  require words.is_valid(), 0 <= at < words.groups.size, words.groups[at].whole == whole

  (rows, first, names) =
    (words.tails.catalog.rows, first_of(words.groups, at), words.groups[at].names)
  claim are_at(rows, first, names, whole)

  row_of_tail(words, at, names.size - 1)
  prove every tail in 0..names.size { find_row(rows, names[tail], whole) == first + tail } by {
    row_of_tail(words, at, tail)
  }
}

// No row has a new entry's name and value: its whole phrase wasn't found, and its tag is new.
proof fn name_is_new<V: Owned + Equal>(words: WordTree<V>, group: Group<V>, tail: Int) {
  whole = group.whole

  require words.is_valid(),
    are_names(group.names, whole.phrase, whole.id),
    0 <= tail < group.names.size
  require whole.id == words.next_id, find_row(words.rows, whole.phrase.bytes, whole.item) is none

  claim find_row(words.tails.catalog.rows, group.names[tail], whole) is none

  if find_row(words.tails.catalog.rows, group.names[tail], whole) is some(place) {
    in_group(words.groups, place)
    at = group_of(words.groups, place)
    (other, other_tail) = (words.groups[at], place - first_of(words.groups, at))
    row_of_tail(words, at, other_tail)
    parts_of_name(group.names, whole.phrase, whole.id, tail)
    parts_of_name(other.names, other.whole.phrase, other.whole.id, other_tail)
    if tail > 0 { one_id(whole.id, other.whole.id) }
  }
}

spec fn WordTree.has_put(self, earlier: WordTree<V>, group: Group<V>) -> Bool {
  Group { whole, weight, names } = group
  earlier.is_valid()
    and are_names(names, whole.phrase, whole.id)
    and @tails.is_valid()
    and identical(@tails.catalog.rows, with_all(earlier.tails.catalog.rows, names, whole, weight))
    and identical(@rows, rows_with(earlier.rows, whole.phrase.bytes, whole.item, weight))
}

proof fn adding_group<V: Owned + Equal>(words: WordTree<V>, earlier: WordTree<V>, group: Group<V>) {
  (whole, weight, names) = (group.whole, group.weight, group.names)

  require words.has_put(earlier, group),
    find_row(earlier.rows, whole.phrase.bytes, whole.item) is none
  require identical(words.groups, earlier.groups + [group]),
    whole.id == earlier.next_id < words.next_id

  claim words.is_valid()

  prove every tail in 0..names.size {
    find_row(earlier.tails.catalog.rows, names[tail], whole) is none
  } by {
    name_is_new(earlier, group, tail)
  }

  names_are_unlike(names, whole.phrase, whole.id)
  adding_all(earlier.tails.catalog.rows, names, whole, weight)
}

proof fn replacing_group<V: Owned + Equal>(
  words: WordTree<V>,
  earlier: WordTree<V>,
  at: Int,
  group: Group<V>,
) {
  (whole, weight, names) = (group.whole, group.weight, group.names)

  require words.has_put(earlier, group),
    find_row(earlier.rows, whole.phrase.bytes, whole.item) == at
  require identical(words.groups, earlier.groups.with_item_at(at, group)),
    whole.id == earlier.groups[at].whole.id,
    words.next_id == earlier.next_id

  claim words.is_valid()

  row_has_whole_phrase(earlier, at)
  same_names(names, earlier.groups[at].names, whole.phrase, whole.id)
  group_is_at(earlier, at, whole)
  replacing_all(earlier.tails.catalog.rows, first_of(earlier.groups, at), names, whole, weight)
  prove identical(words.tails.catalog.rows, joined(words.groups)) by {
    around(earlier.groups, at)
    around(words.groups, at)
  }
}

proof fn removing_group<V: Owned + Equal>(
  words: WordTree<V>,
  earlier: WordTree<V>,
  at: Int,
  names: [List<u8>],
) {
  require earlier.is_valid(),
    0 <= at < earlier.groups.size,
    words.tails.is_valid(),
    words.next_id == earlier.next_id

  whole = earlier.groups[at].whole

  require are_names(names, whole.phrase, whole.id),
    identical(words.tails.catalog.rows, without_all(earlier.tails.catalog.rows, names, whole))
  require identical(words.groups, earlier.groups.without(at)),
    identical(words.rows, earlier.rows.without(at))

  claim words.is_valid()

  row_has_whole_phrase(earlier, at)
  group_is_at(earlier, at, whole)
  removing_all(earlier.tails.catalog.rows, first_of(earlier.groups, at), names, whole)
  prove are_distinct(words.rows)

  prove identical(words.tails.catalog.rows, joined(words.groups)) by {
    around(earlier.groups, at)
    joining(earlier.groups[..at], earlier.groups[at + 1..])
  }
}
