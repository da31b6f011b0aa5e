import ./keys { Folded }

test "a key's own stretch allows its head, however full the table is" (phrases: List<Text>) {
  all = phrases + ["just 8 b", "a phrase of some length", "длинная фраза"]
  var hints = Hints.new(each(0, 100))
  for phrase in all { hints.add(Folded(phrase).key()) }
  for phrase in all { expect hints.has(Folded(phrase).key()) }
}

test "a stretch rules out the heads that it wasn't stored with" {
  var hints = Hints.new(1000)
  for phrase in ["abcd stretches", "efgh stretched", "ijkl strings"] {
    hints.add(Folded(phrase).key())
  }

  firsts = each(("", "aeio"), (" st", "aeio"), (" str", "aei"), (" stretch", "ae"), (" sun", ""))
  (stretch, allowed) = firsts
  hint = hints.before(stretch.bytes)
  expect "aeio".bytes.filter(stamp => allows(allowed_at(hint, 0), stamp)) == allowed.bytes
}
