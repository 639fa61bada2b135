fn rebuilt(weights: Weights) -> List<Int> {
  var totals = List.filled(weights.window_size, 0)
  for run in weights.runs {
    for i, weight in run.weights { totals[run.first + i] += Int(weight) << run.shift }
  }

  totals
}

test "the runs add up to the taps" (middle: i32, rest: List<i32>, narrowing: u8) {
  taps = Taps.mirrored(([middle] + rest).map(value => value >> (narrowing % 24)), 30)
  expect rebuilt(Weights.of(taps)) == [0] + taps.values.map(value => Int(value))
}

test "the runs add up to a long list of extreme taps" {
  value = each(i32.min_value(), i32.max_value(), -32_768, 32_767, 32_768, 1025, 1024, -128, 0)
  taps = Taps.mirrored(List.filled(600, value), 30)
  expect rebuilt(Weights.of(taps)) == [0] + taps.values.map(tap => Int(tap))
}

test "a run ends just before its sum could overflow" {
  expect Weights.of(Taps.mirrored([32_767, -16_384], 15)).runs.size == 1
  expect Weights.of(Taps.mirrored([32_766, -16_385], 15)).runs.size == 2
}

test "only the large taps are in a second layer" {
  runs = Weights.of(Taps.mirrored([1 << 20, 7, 1000, 3, 2], 21)).runs
  expect runs == [
    Run { first: 0, weights: [0, 2, 3, 1000, 7, 0, 7, 1000, 3, 2], shift: 0 },
    Run { first: 4, weights: [0, 4096], shift: 8 },
  ]
}
