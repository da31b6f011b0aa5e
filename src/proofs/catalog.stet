// What a tree holds, as the plain list that a full scan would read. None of this is compiled.
import ../buckets { Entry, has_no_repeats }
import ../keys { PackedKey, one_key }
import ../names { Names }

// Callers know a vocabulary's rows by these fields. In a tree's own catalog, `phrase` has the name.
pub spec data Row<V: Owned + Equal> { phrase: List<u8>, value: V, weight: Int }

pub spec fn Row.is_for(self, phrase: [u8], value: V) -> Bool {
  @value == value and @phrase == phrase
}

// `rows` and their `serials` are in the order that they were stored. `entries` has the same ones as
// the buckets hold them, by serial number.
pub spec data Catalog<V: Owned + Equal> {
  rows: List<Row<V>>,
  serials: List<Int>,
  entries: SpecMap<Int, Entry<V>>,
}

pub spec fn Catalog.empty() -> Catalog<V> {
  Catalog { rows: [], serials: [], entries: SpecMap<Int, Entry<V>>() }
}

pub spec fn find_row<V: Owned + Equal>(rows: [Row<V>], phrase: [u8], value: V) -> Int? {
  opaque

  claim if result is some(at) { 0 <= at < rows.size and rows[at].is_for(phrase, value) }
  claim every at in 0..rows.size {
    if rows[at].is_for(phrase, value) { result is some(first) and first <= at }
  }

  rows.find_where(row => row.is_for(phrase, value))
}

pub spec fn weight_in<V: Owned + Equal>(rows: [Row<V>], phrase: [u8], value: V) -> Int? {
  if find_row(rows, phrase, value) is some(at) { rows[at].weight } else { none }
}

pub spec fn are_distinct<V: Owned + Equal>(rows: [Row<V>]) -> Bool {
  opaque

  every a in 0..rows.size {
    every b in 0..rows.size { a == b or not rows[a].is_for(rows[b].phrase, rows[b].value) }
  }
}

// The rows after a put. A row that's stored again keeps its place, and a new one goes last.
pub spec fn rows_with<V: Owned + Equal>(
  rows: [Row<V>],
  phrase: [u8],
  value: V,
  weight: Int,
) -> [Row<V>] {
  at = find_row(rows, phrase, value) else return rows + [Row { phrase, value, weight }]
  rows.with_item_at(at, Row { phrase, value, weight })
}

pub spec fn rows_without<V: Owned + Equal>(rows: [Row<V>], phrase: [u8], value: V) -> [Row<V>] {
  if find_row(rows, phrase, value) is some(at) { rows.without(at) } else { rows }
}

pub proof fn only_row<V: Owned + Equal>(rows: [Row<V>], phrase: [u8], value: V) {
  require are_distinct(rows)
  claim every at in 0..rows.size {
    if rows[at].is_for(phrase, value) { find_row(rows, phrase, value) == at }
  }
}

pub proof fn weight_after_put<V: Owned + Equal>(
  rows: [Row<V>],
  phrase: [u8],
  value: V,
  weight: Int,
  other_phrase: [u8],
  other_value: V,
) {
  claim weight_in(rows_with(rows, phrase, value, weight), other_phrase, other_value)
    == if other_phrase == phrase and other_value == value {
      some(weight)
    } else {
      weight_in(rows, other_phrase, other_value)
    }
}

pub proof fn weight_after_remove<V: Owned + Equal>(
  rows: [Row<V>],
  phrase: [u8],
  value: V,
  other_phrase: [u8],
  other_value: V,
) {
  require are_distinct(rows)
  claim weight_in(rows_without(rows, phrase, value), other_phrase, other_value)
    == if other_phrase == phrase and other_value == value {
      none
    } else {
      weight_in(rows, other_phrase, other_value)
    }
}

pub spec fn Catalog.has_row(self, names: Names, at: Int) -> Bool {
  if not (0 <= at < @rows.size and at < @serials.size) { return false }
  (row, serial) = (@rows[at], @serials[at])
  @entries.get(serial) is some(entry)
    and entry.standing.serial == serial
    and entry.standing.weight == row.weight
    and identical(entry.value, row.value)
    and names.has(serial)
    and names.name_at(serial) == row.phrase
    and names.key_at(serial).is_for(row.phrase)
}

pub spec fn Catalog.is_valid(self, names: Names) -> Bool {
  opaque

  claim if result { are_distinct(@rows) and @rows.size == @serials.size }

  @rows.size == @serials.size
    and are_distinct(@rows)
    and (every at in 0..@rows.size { @has_row(names, at) })
    and (every later in 0..@serials.size {
      every at in 0..later { @serials[at] < @serials[later] }
    })
    and every serial: Int {
      if @entries.has(serial) {
        any at in 0..@serials.size { @serials[at] == serial }
      }
    }
}

// Whether the entry with this serial number has this name and value.
pub spec fn Catalog.is_named(self, names: Names, serial: Int, name: [u8], value: V) -> Bool {
  @entries.get(serial) is some(entry) and entry.value == value and names.name_at(serial) == name
}

pub spec fn Catalog.serial_for(self, name: [u8], value: V) -> Int {
  if find_row(@rows, name, value) is some(at) and at < @serials.size { @serials[at] } else { -1 }
}

pub proof fn only_serial<V: Owned + Equal>(
  catalog: Catalog<V>,
  names: Names,
  name: [u8],
  key: PackedKey,
  value: V,
) {
  require catalog.is_valid(names), key.is_for(name)

  wanted = catalog.serial_for(name, value)
  claim every serial: Int {
    if catalog.is_named(names, serial, name, value) { serial == wanted }
  }

  claim (wanted == -1) == (find_row(catalog.rows, name, value) is none)
  claim wanted == -1
    or (catalog.is_named(names, wanted, name, value)
      and names.key_at(wanted) == key
      and weight_in(catalog.rows, name, value) == catalog.entries[wanted].standing.weight)
}

pub spec fn Catalog.with_entry(self, name: [u8], entry: Entry<V>) -> Catalog<V> {
  Catalog {
    rows: @rows + [Row { phrase: name, value: entry.value, weight: entry.standing.weight }],
    serials: @serials + [entry.standing.serial],
    entries: @entries.with_entry(entry.standing.serial, entry),
  }
}

pub spec fn Catalog.updated(self, name: [u8], value: V, weight: Int) -> Catalog<V> {
  serial = @serial_for(name, value)
  entry = @entries.get(serial) else return self
  Catalog {
    ..self,
    rows: rows_with(@rows, name, value, weight),
    entries: @entries.with_entry(serial, entry.updated(value, weight)),
  }
}

pub spec fn Catalog.without(self, name: [u8], value: V) -> Catalog<V> {
  at = find_row(@rows, name, value) else return self
  if at >= @serials.size { return self }
  Catalog {
    rows: @rows.without(at),
    serials: @serials.without(at),
    entries: @entries.without(@serials[at]),
  }
}

pub proof fn adding_is_valid<V: Owned + Equal>(
  catalog: Catalog<V>,
  earlier: Names,
  names: Names,
  name: [u8],
  entry: Entry<V>,
) {
  serial = entry.standing.serial

  require catalog.is_valid(earlier), find_row(catalog.rows, name, entry.value) is none
  require names.has_added(earlier, serial),
    names.name_at(serial) == name,
    names.key_at(serial).is_for(name)

  claim catalog.with_entry(name, entry).is_valid(names)
}

pub proof fn updating_is_valid<V: Owned + Equal>(
  catalog: Catalog<V>,
  names: Names,
  name: [u8],
  value: V,
  weight: Int,
) {
  require catalog.is_valid(names), find_row(catalog.rows, name, value) is not none
  claim catalog.updated(name, value, weight).is_valid(names)
}

pub proof fn removing_is_valid<V: Owned + Equal>(
  catalog: Catalog<V>,
  earlier: Names,
  names: Names,
  name: [u8],
  value: V,
) {
  require catalog.is_valid(earlier), names.has_records_of(earlier)
  claim catalog.without(name, value).is_valid(names)
}

// Whether these are all the entries, oldest first.
pub spec fn Catalog.is_listed(self, entries: [Entry<V>]) -> Bool {
  entries.size == @serials.size
    and every at in 0..entries.size { identical(@entries.get(@serials[at]), some(entries[at])) }
}

pub proof fn sorted_are_listed<V: Owned + Equal>(
  catalog: Catalog<V>,
  names: Names,
  entries: [Entry<V>],
) {
  require catalog.is_valid(names)
  require every later in 0..entries.size {
    every at in 0..later { entries[at].standing.serial < entries[later].standing.serial }
  }

  require every entry in entries {
    identical(catalog.entries.get(entry.standing.serial), some(entry))
  }

  require every serial: Int {
    if catalog.entries.has(serial) {
      any entry in entries { entry.standing.serial == serial }
    }
  }

  claim catalog.is_listed(entries)

  serials = entries.map(entry => entry.standing.serial)
  same_members_sorted(serials, catalog.serials, (a, b) => a < b)
}

pub proof fn next_row<V: Owned + Equal>(catalog: Catalog<V>, names: Names, at: Int) {
  rows = catalog.rows

  require catalog.is_valid(names), 0 <= at < rows.size

  claim catalog.has_row(names, at) and find_row(rows[..at], rows[at].phrase, rows[at].value) is none
  claim identical(rows[..at] + [rows[at]], rows[..at + 1])
}

// Where the entry with a serial number is among the rows.
pub spec fn Catalog.place_of(self, serial: Int) -> Int {
  @serials.find_where(other => other == serial) else -1
}

pub proof fn row_of_serial<V: Owned + Equal>(catalog: Catalog<V>, names: Names, serial: Int) {
  require catalog.is_valid(names), catalog.entries.has(serial)

  at = catalog.place_of(serial)
  claim catalog.has_row(names, at) and catalog.serials[at] == serial
}

pub proof fn serials_rise<V: Owned + Equal>(catalog: Catalog<V>, names: Names, a: Int, b: Int) {
  require catalog.is_valid(names), 0 <= a < catalog.rows.size, 0 <= b < catalog.rows.size
  claim (catalog.serials[a] < catalog.serials[b]) == (a < b)
}
