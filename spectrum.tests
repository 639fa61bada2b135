type Tail = List<i16> where it.size <= 20

test "the fast transform agrees with the gain at each frequency" (middle: i16, rest: Tail) {
  taps = Taps.mirrored(([middle] + rest).map(value => i32(value)), 15)
  grid = gains(taps)
  expect grid.size > 8 * taps.values.size
  for i, gain in grid {
    expect gain.is_near(taps.gain(0.5 * F64(i) / F64(grid.size - 1)), 1e-12)
  }
}
