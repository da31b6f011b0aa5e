import ./keys { Folded }
import ./letters { letters_of }

fn Names.add_text(edit self, phrase: Str) -> Int { @add(phrase.bytes, Folded(phrase).key()) }

test "each name and its key are found by a rising serial number" (texts: List<Text>) {
  all = texts + ["", "", "\u{301}", "Жук".repeat(50), "long".repeat(50)]
  var names = Names.new()
  serials = all.map(text => names.add_text(text))
  for at, serial in serials {
    expect at == 0 or serials[at - 1] < serial
    expect names.name(serial) == all[at].bytes
    expect names.key(serial).letters() == letters_of(all[at])
  }
}

test "the names know when most of their bytes are unused" {
  var names = Names.new()
  serials = ["one", "two", "six"].map(text => names.add_text(text))
  names.forget(serials[0])
  expect not names.is_mostly_unused()
  names.forget(serials[2])
  expect names.is_mostly_unused()
}
