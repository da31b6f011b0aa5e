test "an entry keeps its latest weight until it's removed" {
  var words = Vocabulary<Int>.new()
  words.put("cart", 1, weight: 10)
  words.put("car", 2, weight: 20)
  words.put("cart", 1, weight: 30)
  expect words.size == 2 and words.weight("cart", 1) == 30

  expect words.remove("cart", 1)
  expect not words.remove("cart", 1)
  expect words.size == 1 and words.weight("cart", 1) is none and words.weight("car", 2) == 20
}

test "an entry is named by its exact phrase and its value" {
  var words = Vocabulary<Int>.new()
  words.put("Polish", 1, weight: 10)
  words.put("Polish", 2, weight: 20)
  words.put("polish", 1, weight: 30)
  expect words.size == 3 and words.weight("Polish", 1) == 10

  expect not words.remove(each("POLISH", "Pol", "Polished", "Police", ""), 1)
  expect not words.remove("polish", 2)
  expect words.size == 3
}
