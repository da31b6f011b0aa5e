// Keeps the phrases of all entries, with their keys, end to end in one list.
//
// An entry's serial number is the place where its record starts, so a later entry has a higher one.
// A record starts with twice the size of its phrase, plus 1 if the phrase isn't its own key. In
// that case, twice the size of the key comes next, plus 1 if it's wide. Then come the phrase and
// any key.
import leb128
import ./keys { PackedKey }

// `unused` counts the bytes in the records of entries that were removed.
pub type Phrases { bytes: List<u8> = [], unused: Size = 0 }

data Record { phrase: [u8], key: PackedKey, size: Int }

pub fn Phrases.new() -> Phrases { Phrases {} }

// Returns the new record's serial number.
pub fn Phrases.add(edit self, phrase: [u8], key: PackedKey) -> Int {
  serial = @bytes.size
  if not key.is_wide and key.bytes == phrase {
    leb128.put(edit @bytes, u64(2 * phrase.size))
    @bytes.extend(phrase)
  } else {
    leb128.put(edit @bytes, u64(2 * phrase.size + 1))
    leb128.put(edit @bytes, u64(2 * key.bytes.size + Int(key.is_wide)))
    @bytes.extend(phrase)
    @bytes.extend(key.bytes)
  }

  serial
}

pub fn Phrases.phrase(self, serial: Int) -> [u8] { @record(serial).phrase }

pub inline fn Phrases.key(self, serial: Int) -> PackedKey { @record(serial).key }

// Visits the key of every record, even one that's unused.
pub inline fn Phrases.each_key(self, visit: fn(PackedKey)) {
  var serial = 0
  while serial < @bytes.size {
    record = @record(serial)
    visit(record.key)
    serial += record.size
  }
}

// Starts loading a record that will be read soon. Most are shorter than 32 bytes.
pub fn Phrases.prefetch(self, serial: Int) {
  @bytes.prefetch(serial)
  @bytes.prefetch(serial + 31)
}

// Notes that a record is no longer needed.
pub fn Phrases.forget(edit self, serial: Int) { @unused += @record(serial).size }

pub fn Phrases.is_mostly_unused(self) -> Bool { @unused > @bytes.size - @unused }

inline fn Phrases.record(self, serial: Int) -> Record {
  var at = serial
  header = @number(edit at)
  key_header = if header % 2 == 1 { @number(edit at) } else { 0 }
  phrase_end = at + header / 2
  end = phrase_end + key_header / 2
  phrase = @bytes[at..phrase_end]
  key = if header % 2 == 1 { @bytes[phrase_end..end] } else { phrase }
  Record { phrase, key: PackedKey { bytes: key, is_wide: key_header % 2 == 1 }, size: end - serial }
}

inline fn Phrases.number(self, edit at: Int) -> Size {
  first = @bytes[at]
  if first >= 0x80 {
    return Int(leb128.read(@bytes, edit at) else panic("a record is whole"))
  }

  at += 1
  first
}
