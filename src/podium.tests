test "the bar is the worst of the best few, once there are enough" (weights: List<i8>) {
  count = each(1, 3)
  var podium = Podium.new(count, no_standing)
  standings = List.filled_by(weights.size, serial => Standing { weight: weights[serial], serial })
  for standing in standings {
    is_admitted = podium.admits(standing, no_standing)
    expect podium.admits(standing, counted: standing) == is_admitted
    expect not podium.admits(no_standing, counted: standing)
  }

  best_first = standings.sorted_by(standing => -standing.weight)
  expect podium.bar == (best_first.get(count - 1) else no_standing)
}
