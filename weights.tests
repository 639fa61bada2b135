fn rebuilt(taps: Taps) -> List<Int> {
  var totals = List.filled(taps.values.size, 0)
  for layer in layers_of(taps) {
    for i, digit in layer.digits { totals[layer.first + i] += Int(digit) << layer.shift }
  }

  totals
}

// Steps of four taps in a row, in one lane.
fn steps_of(taps: Taps) -> Steps<1> {
  Steps<1>.of(
    taps,
    layer => List.filled_by(layer.digits.size.ceil_div(4), i => Size(layer.first + 4 * i)),
    (half, _) => 2 * half,
  )
}

fn expect_steps_add_up(taps: Taps) {
  steps = steps_of(taps)
  var totals = List.filled(taps.values.size + 3, 0)
  for run in steps.runs {
    var load = 0
    for step in run.first..run.end {
      for i in 0..4 {
        weight = Int(i16.wrap(steps.weights[step][i / 2][0] >> (i % 2 * 16)))
        totals[steps.offsets[step] + i] += weight << (taps.fraction_bits - run.fraction_bits)
        load += weight.abs()
      }
    }

    expect 32_768 * load + (1 << run.fraction_bits) - 1 <= i32.max_value()
  }

  expect totals == taps.values.map(value => Int(value)) + [0, 0, 0]
}

test "the layers and the runs add up to the taps" (middle: i32, rest: List<i32>, narrowing: u8) {
  taps = Taps.mirrored(([middle] + rest).map(value => value >> (narrowing % 24)), 30)
  expect rebuilt(taps) == taps.values.map(value => Int(value))
  expect_steps_add_up(taps)
}

test "the layers and the runs add up to a long list of extreme taps" {
  value =
    each(i32.min_value(), i32.max_value(), -32_768, 32_767, 32_768, 8193, 8192, 1025, 1024, -128, 0)
  taps = Taps.mirrored(List.filled(600, value), 30)
  expect rebuilt(taps) == taps.values.map(tap => Int(tap))
  expect_steps_add_up(taps)
}

test "the runs add up to the largest tap that its fraction bits allow" {
  bits = each(1..=15)
  expect_steps_add_up(Taps.mirrored([i32(each(65_535, -65_535) << bits)], bits))
}

test "a run ends just before its sum could overflow" {
  expect steps_of(Taps.mirrored([13_107, -13_107, 13_107], 15)).runs.size == 1
  expect steps_of(Taps.mirrored([13_108, -13_107, 13_107], 15)).runs.size == 2
}

test "only the large taps are in a second layer" {
  expect layers_of(Taps.mirrored([1 << 20, 7, 1000, 3, 2], 21)) == [
    Layer { first: 4, digits: [4096], shift: 8 },
    Layer { first: 0, digits: [2, 3, 1000, 7, 0, 7, 1000, 3, 2], shift: 0 },
  ]
}
