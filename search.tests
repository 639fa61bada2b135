import ./helpers { asking, shortfall_of }

// Near the precision of the taps, a longer list is often a little worse.
test "a refusal is about the closest list that was tried, which needn't be the longest" {
  var beats_longest = false
  for edge in [60.0, 100.0, 140.0, 180.0, 220.0, 260.0] {
    request = asking(:below(edge), 185.0, 100.0)
    shortfall = shortfall_of(request)
    goal = Goal { request, zones: request.zones(), purpose: :filter }
    taps = kaiser.propose(ideal_bands(goal), 0.1, longest_delay(request))
    longest = measure(taps, goal.zones, 1000.0)
    expect shortfall.measured.attenuation_db >= longest.attenuation_db
    beats_longest = beats_longest or shortfall.tap_count < taps.values.size
  }

  expect beats_longest
}
