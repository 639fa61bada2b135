test "half of the taps are mirrored around the first" {
  taps = Taps.mirrored([8, 4, -1], 4)
  expect taps.values == [-1, 4, 8, 4, -1] and taps.delay == 2
  expect taps.weights() == [-0.0625, 0.25, 0.5, 0.25, -0.0625]
}

test "a single tap has no delay, and the same gain everywhere" {
  taps = Taps.mirrored([1], 1)
  expect taps.delay == 0 and taps.gain(each(0.0, 0.2, 0.5)) == 0.5
}

test "a wave comes out scaled by the gain, and late by the delay" (
  middle: i16,
  rest: List<i16>,
  cycles: u8,
) {
  taps = Taps.mirrored(([middle] + rest).map(value => i32(value)), 15)
  frequency = F64(cycles) / 510.0
  var out = 0.0
  for age, weight in taps.weights() { out += weight * (1.0 - tau * frequency * F64(age)).sin() }
  expect out.is_near(taps.gain(frequency) * (1.0 - tau * frequency * F64(taps.delay)).sin(), 1e-9)
}
