// Why a phase's layers add up to its plain sum.

part of phases

// Any readings.
spec data Probe { readings: [i16] }

// Adds up the first `count` values times the readings from `first`.
spec fn dot(values: [i32], readings: [i16], first: Int, count: Int) -> Int {
  if not (1 <= count <= values.size) { return 0 }
  dot(values, readings, first, count - 1)
    + Int(values[count - 1]) * sample_at(readings, first + count - 1)
}

spec fn Layer.sum(self, readings: [i16]) -> Int { dot(@digits, readings, @first, @digits.size) }

spec fn total_of(layers: [Layer], readings: [i16]) -> Int {
  layers.sum(layer => layer.sum(readings) << layer.shift)
}

spec fn fit(layers: [Layer], size: Int) -> Bool {
  every layer in layers { layer.first + layer.digits.size <= size }
}

// True if the layers give a phase's plain sum for any window of this size.
spec fn are_for(layers: [Layer], taps: [i32], up: Count, phase: Int, size: Int) -> Bool {
  fit(layers, size) and every probe: Probe {
    total_of(layers, probe.readings) == sum_from(taps, up, probe.readings, :silent, phase, size - 1)
  }
}

proof fn sum_is_bounded(taps: [i32], up: Count, readings: [i16], tap: Int, k: Int) {
  decreases taps.size - tap
  claim sum_from(taps, up, readings, :silent, tap, k).abs() <= 32_768 * load_from(taps, up, tap)

  if 0 <= tap < taps.size { sum_is_bounded(taps, up, readings, tap + up, k - 1) }
}

proof fn output_is_in_range(taps: Taps, up: Count, readings: [i16], phase: Int, k: Int) {
  require are_phases_in_range(taps, up), 0 <= phase < min(up, taps.values.size)

  spec sum = sum_from(taps.values, up, readings, :silent, phase, k)
  claim sum.abs() <= (sum * up).abs() <= (32_768 * 65_535) << taps.fraction_bits
  claim model.rounded(sum * up, taps.fraction_bits).abs() <= 32_768 * 65_535

  sum_is_bounded(taps.values, up, readings, phase, k)
}

proof fn dot_is_bounded(values: [i32], readings: [i16], first: Int, count: Int) {
  require 0 <= count <= values.size
  claim dot(values, readings, first, count).abs() <= 32_768 * load_of(values[..count])

  if count > 0 { dot_is_bounded(values, readings, first, count - 1) }
}

proof fn dot_is_plain_sum(
  values: [i32],
  taps: [i32],
  up: Count,
  phase: Int,
  readings: [i16],
  count: Int,
) {
  require 0 <= count <= values.size, phase >= 0, values.size * up >= taps.size
  require every i, value in values {
    value == (taps.get(phase + (values.size - 1 - i) * up) else 0)
  }

  claim dot(values, readings, 0, count)
    == sum_from(taps, up, readings, :silent, phase + (values.size - count) * up, count - 1)

  if count > 0 {
    dot_is_plain_sum(values, taps, up, phase, readings, count - 1)
  }
}

proof fn stretch_adds(values: [i32], stretch: [i32], readings: [i16], first: Int, count: Int) {
  require 0 <= first, 0 <= count <= stretch.size, first + stretch.size <= values.size
  require every i, value in stretch { value == values[first + i] }
  claim dot(values, readings, 0, first + count)
    == dot(values, readings, 0, first) + dot(stretch, readings, first, count)

  if count > 0 { stretch_adds(values, stretch, readings, first, count - 1) }
}

proof fn digits_add(
  whole: [i32],
  low: [i32],
  high: [i32],
  readings: [i16],
  first: Int,
  count: Int,
) {
  require 0 <= count <= whole.size, low.size == whole.size, high.size == whole.size
  require every i, value in whole { value == low[i] + (Int(high[i]) << digit_bits) }
  claim dot(whole, readings, first, count)
    == dot(low, readings, first, count) + (dot(high, readings, first, count) << digit_bits)

  if count > 0 { digits_add(whole, low, high, readings, first, count - 1) }
}

spec fn sum_of(sums: [i32], count: Int) -> Int {
  if 1 <= count <= sums.size { sum_of(sums, count - 1) + sums[count - 1] } else { 0 }
}

proof fn row_adds(
  layer: Layer,
  readings: [i16],
  row: Int,
  before: [i32],
  after: [i32],
  count: Int,
) {
  spec at = row * row_size

  require 0 <= row < layer.rows.size, 0 <= count <= lanes, before.size == lanes, after.size == lanes
  require every lane in 0..lanes {
    wraps_to(
      before[lane] + pair_sum(layer.rows[row][lane], readings, layer.first + at + 2 * lane),
      after[lane],
    )
  }

  claim (
    sum_of(after, count)
      - sum_of(before, count)
      - dot(layer.digits, readings, layer.first, at + 2 * count)
      + dot(layer.digits, readings, layer.first, at)
  ).floor_mod(1 << 32) == 0

  if count > 0 { row_adds(layer, readings, row, before, after, count - 1) }
}
