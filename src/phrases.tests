import ./keys { Folded }
import ./letters { letters_of }

fn Phrases.add_text(edit self, phrase: Str) -> Int { @add(phrase.bytes, Folded(phrase).key()) }

test "each phrase and its key are found by a rising serial number" (texts: List<Text>) {
  all = texts + ["", "", "\u{301}", "Жук".repeat(50), "long".repeat(50)]
  var phrases = Phrases.new()
  serials = all.map(text => phrases.add_text(text))
  for at, serial in serials {
    expect at == 0 or serials[at - 1] < serial
    expect phrases.phrase(serial) == all[at].bytes
    expect phrases.key(serial).letters() == letters_of(all[at])
  }
}

test "the list of records knows when most of its bytes are unused" {
  var phrases = Phrases.new()
  serials = ["one", "two", "six"].map(text => phrases.add_text(text))
  phrases.forget(serials[0])
  expect not phrases.is_mostly_unused()
  phrases.forget(serials[2])
  expect phrases.is_mostly_unused()
}
