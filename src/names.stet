// Keeps the names of all entries, with their keys, end to end in one list. A name is a phrase, or a
// tail with a tag (see tags.stet). It also notes which combining characters the keys have had.
//
// An entry's serial number is the place where its record starts, so a later entry has a higher one.
// A record starts with twice the size of its name, plus 1 if the name isn't its own key. In that
// case, twice the size of the key comes next, plus 1 if it's wide. Then come the name and any key.
import leb128
import ./combining { Combining }
import ./keys { PackedKey }

// - `unused` counts the bytes in the records of entries that were removed.
// - `combining` has the combining characters that any of the keys has had.
// - `records` has what was written at each serial number, for proofs.
pub type Names {
  bytes: List<u8> = [],
  unused: Size = 0,
  pub readonly combining: Combining = Combining.new(),
  records: ProofOnly<SpecMap<Int, OwnedRecord>> = proof_only(SpecMap<Int, OwnedRecord>()),
}
  claim every serial, record in @records { is_written(@bytes, serial, record) }
  claim every _, record in @records { @combining.covers(record.key()) }
  // The records fill the list, and don't overlap.
  claim @bytes.size == 0 or @records.has(0)
  claim every serial, record in @records {
    0 <= serial < serial + record.size <= @bytes.size
      and (serial + record.size == @bytes.size or @records.has(serial + record.size))
  }
  claim every serial, record in @records {
    every other, _ in @records { other <= serial or serial + record.size <= other }
  }

data Record { name: [u8], key: PackedKey, size: Int }

// A borrow here, even for proofs, would stop a page or a server from keeping a vocabulary.
data OwnedRecord { name: List<u8>, key_bytes: List<u8>, is_wide: Bool, size: Int }

pub fn Names.new() -> Names { Names {} }

// Returns the new record's serial number.
pub fn Names.add(edit self, name: [u8], key: PackedKey) -> Int {
  claim @has_added(old self, result) and @name_at(result) == name and @key_at(result) == key

  serial = @bytes.size
  write(edit @bytes, name, key)
  @combining.add(key)

  spec record = OwnedRecord {
    name,
    key_bytes: key.bytes,
    is_wide: key.is_wide,
    size: @bytes.size - serial,
  }

  @records = proof_only(@records.with_entry(serial, record))
  serial
}

inline fn write(edit bytes: List<u8>, name: [u8], key: PackedKey) {
  claim bytes.size > old bytes.size and bytes == old bytes + encoded(name, key)

  if not key.is_wide and key.bytes == name {
    leb128.put(edit bytes, u64(2 * name.size))
    bytes.extend(name)
  } else {
    leb128.put(edit bytes, u64(2 * name.size + 1))
    leb128.put(edit bytes, u64(2 * key.bytes.size + Int(key.is_wide)))
    bytes.extend(name)
    bytes.extend(key.bytes)
  }
}

pub fn Names.name(self, serial: Int) -> [u8] {
  claim if @has(serial) { result == @name_at(serial) }

  @record(serial).name
}

pub inline fn Names.key(self, serial: Int) -> PackedKey {
  claim if @has(serial) { result == @key_at(serial) }

  @record(serial).key
}

// Returns a record's key, and where the next record starts, even if that's unused.
pub inline fn Names.key_and_next(self, serial: Int) -> (PackedKey, Int) {
  claim result.1 > serial
  claim if @has(serial) {
    result.0 == @key_at(serial)
      and (result.1 == @end() or @has(result.1))
      and every other: Int { not (@has(other) and serial < other < result.1) }
  }

  record = @record(serial)
  (record.key, serial + record.size)
}

// The records' serial numbers start at 0, and are all below this.
pub fn Names.end(self) -> Size {
  claim result == 0 or @has(0)
  claim every serial: Int {
    if @has(serial) { serial < result }
  }

  @bytes.size
}

// Starts loading a record that will be read soon. Most are shorter than 32 bytes.
pub fn Names.prefetch(self, serial: Int) {
  @bytes.prefetch(serial)
  @bytes.prefetch(serial + 31)
}

// Notes that a record is no longer needed.
pub fn Names.forget(edit self, serial: Int) {
  claim @has_records_of(old self)

  @unused += @record(serial).size
}

pub fn Names.is_mostly_unused(self) -> Bool { @unused > @bytes.size - @unused }

inline fn Names.record(self, serial: Int) -> Record {
  claim if @records.get(serial) is some(record) {
    result.name == record.name and result.key == record.key() and result.size == record.size
  }

  var at = serial
  header = @number(edit at)
  key_header = if header % 2 == 1 { @number(edit at) } else { 0 }
  name_end = at + header / 2
  end = name_end + key_header / 2
  name = @bytes[at..name_end]
  key = if header % 2 == 1 { @bytes[name_end..end] } else { name }
  Record { name, key: PackedKey { bytes: key, is_wide: key_header % 2 == 1 }, size: end - serial }
}

inline fn Names.number(self, edit at: Int) -> Size {
  claim every number: u64 {
    if has_number(@bytes, old at, number) {
      result == number and at == old at + leb128.encoding(number).size
    }
  }

  first = @bytes[at]
  if first >= 0x80 {
    return Int(leb128.read(@bytes, edit at) else panic("a record is whole"))
  }

  at += 1
  first
}

// The rest is only for claims.

spec fn OwnedRecord.key(self) -> PackedKey { PackedKey { bytes: @key_bytes, is_wide: @is_wide } }

pub spec fn Names.has(self, serial: Int) -> Bool {
  claim if result { 0 <= serial < Int.max_value() }

  @records.has(serial)
}

pub spec fn Names.name_at(self, serial: Int) -> [u8] {
  if @records.get(serial) is some(record) { record.name } else { [] }
}

pub spec fn Names.key_at(self, serial: Int) -> PackedKey {
  if @records.get(serial) is some(record) {
    record.key()
  } else {
    PackedKey { bytes: [], is_wide: false }
  }
}

// Whether there's a new record, after all the earlier ones, and those are as they were.
pub spec fn Names.has_added(self, earlier: Names, added: Int) -> Bool {
  @has(added) and every serial: Int {
    if earlier.has(serial) {
      serial < added
        and @has(serial)
        and @name_at(serial) == earlier.name_at(serial)
        and @key_at(serial) == earlier.key_at(serial)
    }
  }
}

pub spec fn Names.has_records_of(self, other: Names) -> Bool { identical(@records, other.records) }

spec fn encoded(name: [u8], key: PackedKey) -> [u8] {
  if not key.is_wide and key.bytes == name { return leb128.encoding(2 * name.size) + name }
  leb128.encoding(2 * name.size + 1)
    + leb128.encoding(2 * key.bytes.size + Int(key.is_wide))
    + name
    + key.bytes
}

spec fn has_number(bytes: [u8], at: Int, number: Int) -> Bool {
  number >= 0 and appears_at(bytes, leb128.encoding(number), at)
}

spec fn is_written(bytes: [u8], serial: Int, record: OwnedRecord) -> Bool {
  opaque

  record.size == encoded(record.name, record.key()).size
    and appears_at(bytes, encoded(record.name, record.key()), serial)
}
