fn shifts(values: [i32]) -> List<Int> {
  padded = List.filled(row_size - values.size, i32(0)) + values
  layers_of(padded, 0).map(layer => Int(layer.shift))
}

test "a stretch is split only as far as it has to be" {
  expect shifts([32_767, -32_768]) == [0]
  expect shifts([32_767, -32_768, 1]) == [0, 8]
  expect shifts([32_768]) == [0, 8]
  expect shifts([(1 << 31) - 1, -(1 << 31)]) == [0, 8, 16, 24]

  // Only the middle one of these three stretches is heavy.
  taps = Taps.mirrored(List.filled(100, i32(1000)) + List.filled(600, i32(1)), 20)
  expect Phases.new(taps, 1).layers[0].map(layer => Int(layer.shift)) == [0, 0, 8, 0]
}

test "a layer's sum can reach the edge of an i32, and a heavier one doesn't wrap" {
  // These add up to the most for one layer, one more, and the most for a stretch of low digits.
  half = each([i32(-32_767), -16_384].list(), [-32_768, -16_384], List.filled(500, i32(-384)))
  taps = Taps.mirrored(half, 4)
  phases = Phases.new(taps, 1)
  reading = each(i16(-32_768), 32_767)
  expect phases.output(0, List.filled(phases.window_size, reading))
    == (taps.values.sum(value => Int(value)) * reading + 8) >> 4
}
