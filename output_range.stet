// Checks that no input can take an integer output beyond an i32, which every method relies on.

import ./model
import ./taps { Taps }
import ./window { Count }

// The most that the sizes of one output's weights may add up to. No sample is beyond 2^15 in size,
// so this keeps the output below 2^31.
const max_gain = 65_535

// The weights of a design of n taps add up to about sqrt(n) at most.
internal fn keeps_filter_in_range(taps: Taps) -> Bool {
  claim result == is_in_range(taps)

  taps.values.sum(value => Int(value).abs()) <= max_gain << taps.fraction_bits
}

// A phase's scaled weights add up to about the logarithm of their number.
internal fn keeps_rate_change_in_range(taps: Taps, up: Count) -> Bool {
  claim result == are_phases_in_range(taps, up)

  for phase in 0..min(up, taps.values.size) {
    var load = 0, tap = phase
    while tap < taps.values.size {
      invariant tap >= 0
        and load + load_from(taps.values, up, tap) == load_from(taps.values, up, phase)

      load += Int(taps.values[tap]).abs()
      tap += up
    }

    if i128(load) * up > max_gain << taps.fraction_bits { return false }
  }

  true
}

// What it is to be in range, for claims. These spell the limit out, so that they check `max_gain`.

internal spec fn is_in_range(taps: Taps) -> Bool {
  taps.values.sum(value => Int(value).abs()) <= 65_535 << taps.fraction_bits
}

internal spec fn are_phases_in_range(taps: Taps, up: Count) -> Bool {
  every phase in 0..min(up, taps.values.size) {
    load_from(taps.values, up, phase) * up <= 65_535 << taps.fraction_bits
  }
}

// The sizes of tap number `tap` and every `up`th one after it.
internal spec fn load_from(taps: [i32], up: Count, tap: Int) -> Int {
  decreases taps.size - tap
  claim result >= 0

  if 0 <= tap < taps.size { load_from(taps, up, tap + up) + Int(taps[tap]).abs() } else { 0 }
}

internal proof fn output_is_in_range(taps: Taps, signal: [i16], now: Int) {
  require is_in_range(taps)
  claim model.output(taps, signal, now).abs() <= 32_768 * 65_535

  model.sum_is_bounded(taps.values, signal, now, 0)
}
