import system { FakeStdout }

test "the demo forgives a swap, and shows each city once" {
  var stdout = FakeStdout.new()
  with Console = edit stdout { type_keys(some_cities(), "mun<bm") }
  expect stdout.out.utf8_lossy().lines() == [
    "m          [M]umbai (India), [M]unich (Germany)",
    "mu         [Mu]mbai (India), [Mu]nich (Germany)",
    "mun        [Mun]ich (Germany), [Mum]bai (India)",
    "mu         [Mu]mbai (India), [Mu]nich (Germany)",
    "mub        [Mumb]ai (India), [Mun]ich (Germany)",
    "mubm       [Mumb]ai (India)",
  ]
}
