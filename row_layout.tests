fn rebuilt(taps: Taps) -> List<Int> {
  var totals = List.filled(taps.values.size, 0)
  for layer in layers_of(taps) {
    for i, digit in layer.digits { totals[layer.first + i] += Int(digit) << layer.shift }
  }

  totals
}

// Each output of a row gets every tap once, and no lane's sum can overflow.
fn expect_steps_add_up(taps: Taps) {
  (across, spacing, gap) = each((8, 1, 8), (4, 3, 8), (1, 1, 32))
  steps = Steps.of(taps, Shape { across: across, spacing: spacing, gap: gap })
  share = lanes / across
  var totals = List.filled(across, List.filled(taps.values.size + 99, 0))
  for run in steps.runs {
    for lane in 0..lanes {
      var load = 0
      for step in run.first..run.end {
        for i in 0..4 {
          weight = Int(i16.wrap(steps.weights[step][i / 2][lane] >> (i % 2 * 16)))
          sample = steps.offsets[step] + i / 2 * gap + lane % share * 2 + i % 2
          totals[lane / share][sample] += weight << (taps.fraction_bits - run.fraction_bits)
          load += weight.abs()
        }
      }

      expect 32_768 * load + (1 << run.fraction_bits) - 1 <= i32.max_value()
    }
  }

  for n, row in totals {
    expect row == List.filled_by(row.size, i => Int(taps.values.get(i - n * spacing) else 0))
  }
}

test "the layers and the runs add up to the taps" (middle: i32, rest: List<i32>, narrowing: u8) {
  taps = Taps.mirrored(([middle] + rest).map(value => value >> (narrowing % 24)), 30)
  expect rebuilt(taps) == taps.values.map(value => Int(value))
  expect_steps_add_up(taps)
}

test "the layers and the runs add up to a long list of extreme taps" {
  value =
    each(i32.min_value(), i32.max_value(), -32_768, 32_767, 32_768, 8193, 8192, 1025, 1024, -128, 0)
  taps = Taps.mirrored(List.filled(600, value), 30)
  expect rebuilt(taps) == taps.values.map(tap => Int(tap))
  expect_steps_add_up(taps)
}

test "the runs add up to the largest tap that its fraction bits allow" {
  bits = each(1..=15)
  expect_steps_add_up(Taps.mirrored([i32(each(65_535, -65_535) << bits)], bits))
}

test "a run ends just before its sum could overflow" {
  // All five of the taps that aren't 0 fall to one lane.
  extra = each(i32(0), 1)
  half = List.filled_by(65, i => if i % 32 == 0 { 13_107 + extra * i32(Int(i == 0)) } else { 0 })
  expect Steps.of(Taps.mirrored(half, 15), Shape { across: 1, spacing: 1, gap: 32 }).runs.size
    == 1 + extra
}

test "only the large taps are in a second layer" {
  expect layers_of(Taps.mirrored([1 << 20, 7, 1000, 3, 2], 21)) == [
    Layer { first: 4, digits: [4096], shift: 8 },
    Layer { first: 0, digits: [2, 3, 1000, 7, 0, 7, 1000, 3, 2], shift: 0 },
  ]
}
