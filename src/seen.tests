import ./keys { Folded }

test "every key that was added is seen, however full the filter is" (phrases: List<Text>) {
  var seen = Seen.new(each(0, 100))
  for phrase in phrases + [""] { seen.add(Folded(phrase).key()) }
  for phrase in phrases + [""] { expect seen.may_have(Folded(phrase).key()) }
}

test "few keys that weren't added are seen" {
  (before, after) =
    each(("", ""), ("a long start ", ""), ("", " and a long end"), ("in the ", " middle"))
  var seen = Seen.new(1000)
  for number in 0..1000 { seen.add(Folded("{before}{number}{after}").key()) }
  others = List.filled_by(1000, number => "{before}{1000 + number}{after}")
  expect others.count(phrase => seen.may_have(Folded(phrase).key())) <= 50
}
