fn shifts(values: [i32]) -> List<Int> {
  padded = List.filled(values.size.round_up(row_size) - values.size, i32(0)) + values
  layers_of(padded).map(layer => Int(layer.shift))
}

test "a stretch is split only as far as it has to be" {
  expect shifts([32_767, -32_768]) == [0]
  expect shifts([32_767, -32_768, 1]) == [0, 8]
  expect shifts([32_768]) == [0, 8]
  expect shifts([i32.max_value(), i32.min_value()]) == [0, 8, 16, 24]
  expect shifts(List.filled(max_stretch, i32(1000)) + List.filled(row_size, i32(1))) == [0, 8, 0]
}

test "a layer's sum can reach the edge of an i32, and a heavier one doesn't wrap" {
  // These add up to the most for one layer, one more, and the most for a stretch of low digits.
  half = each([i32(-32_767), -16_384].list(), [-32_768, -16_384], List.filled(500, i32(-384)))
  taps = Taps.mirrored(half, 4)
  phases = Phases.new(taps, 1)
  reading = each(i16(-32_768), 32_767)
  expect phases.output(0, List.filled(phases.window_size, reading))
    == (taps.values.sum(value => Int(value)) * reading + 8) >> 4
}
