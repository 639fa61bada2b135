// Works out a rate change's integer outputs from their windows.
//
// Only one tap in `up` falls on a reading, and an output's phase says which. So each phase has its
// own list of taps, and the vector lanes share that list out among them. To use 16-bit multiplies
// and 32-bit sums, the list is cut into stretches, and one that's too heavy is split into layers of
// digits.

part proofs/phases

import ./digits {
  Shift, digit_bits, higher_digits, is_light, load_of, lowest_digit, max_digits, max_load,
}
import ./model { sample_at }
import ./output_range { are_phases_in_range, load_from }
import ./pairs { Pair, add_products, high, lanes, low, pair, pair_sum, wraps_to, wraps_to_int }
import ./rate_model { sum_from }
import ./taps { FractionBits, Taps }
import ./window { Count }

// Each lane takes two readings at a time.
const row_size = 2 * lanes

// A stretch is whole rows, and so short that its digits are never too heavy.
const max_stretch = max_digits / row_size * row_size

// Digits for the readings from `first` in a window. They count `1 << shift` times.
type Layer { first: Size, rows: List<[Pair; lanes]>, shift: Shift, digits: ProofOnly<List<i32>> }
  claim @digits.size == @rows.size * row_size and load_of(@digits) <= max_load
  claim every row in 0..@rows.size {
    every lane in 0..lanes {
      low(@rows[row][lane]) == @digits[row * row_size + 2 * lane]
        and high(@rows[row][lane]) == @digits[row * row_size + 2 * lane + 1]
    }
  }

internal type Phases {
  // Each phase's layers. A phase that's beyond the last tap isn't listed.
  layers: List<List<Layer>>,
  pub readonly window_size: Count,
  pub readonly up: Count,
  fraction_bits: FractionBits,
  pub readonly taps: ProofOnly<Taps>,
}
  claim @fraction_bits == @taps.fraction_bits and are_phases_in_range(@taps, @up)
  claim @layers.size == min(@up, @taps.values.size) and @window_size * @up >= @taps.values.size
  claim every phase, layers in @layers { are_for(layers, @taps.values, @up, phase, @window_size) }

internal fn Phases.new(taps: Taps, up: Count) -> Phases {
  proved require are_phases_in_range(taps, up)
  claim result.taps == taps and result.up == up

  window_size = taps.values.size.ceil_div(up).round_up(row_size)
  layers =
    List.filled_by(min(up, taps.values.size), phase => { layers_for(taps, up, phase, window_size) })

  Phases { layers, window_size, up, fraction_bits: taps.fraction_bits, taps: proof_only(taps) }
}

fn layers_for(taps: Taps, up: Count, phase: Size, window_size: Size) -> List<Layer> {
  proved require window_size % row_size == 0 and window_size * up >= taps.values.size
  claim are_for(result, taps.values, up, phase, window_size)

  values = taps.of_phase(phase, up, window_size)
  var layers = List<Layer>(), first: Size = 0
  while first < window_size {
    invariant first <= window_size and first % row_size == 0 and fit(layers, window_size)
    invariant every probe: Probe {
      total_of(layers, probe.readings) == dot(values, probe.readings, 0, first)
    }

    stretch = values[first..].first_items(max_stretch)
    layers.append(layers_of(stretch, first))
    prove every probe: Probe {
      total_of(layers, probe.readings) == dot(values, probe.readings, 0, first + stretch.size)
    } by {
      stretch_adds(values, stretch, probe.readings, first, stretch.size)
    }

    first += stretch.size
  }

  prove every probe: Probe {
    total_of(layers, probe.readings)
      == sum_from(taps.values, up, probe.readings, :silent, phase, window_size - 1)
  } by {
    dot_is_plain_sum(values, taps.values, up, phase, probe.readings, window_size)
  }

  layers
}

// Splits digits off a stretch until what's left is light enough.
fn layers_of(stretch: [i32], first: Size) -> List<Layer> {
  proved require stretch.size % row_size == 0 and stretch.size <= max_stretch
  claim fit(result, first + stretch.size)
  claim every probe: Probe {
    total_of(result, probe.readings) == dot(stretch, probe.readings, first, stretch.size)
  }

  var layers = List<Layer>(), rest = copy stretch, shift: Shift = 0
  while not is_light(rest) {
    invariant rest.size == stretch.size and fit(layers, first + stretch.size)
    invariant every probe: Probe {
      total_of(layers, probe.readings) + (dot(rest, probe.readings, first, rest.size) << shift)
        == dot(stretch, probe.readings, first, stretch.size)
    }

    higher = rest.map(value => i32(higher_digits(value)))
    digits = rest.map(value => i32(lowest_digit(value)))
    layers.push(Layer.new(first, digits, shift))
    prove every probe: Probe {
      total_of(layers, probe.readings)
          + (dot(higher, probe.readings, first, rest.size) << (shift + digit_bits))
        == dot(stretch, probe.readings, first, stretch.size)
    } by {
      digits_add(rest, digits, higher, probe.readings, first, rest.size)
    }

    (rest, shift) = (higher, shift + digit_bits)
  }

  layers.push(Layer.new(first, rest, shift))
  layers
}

fn Layer.new(first: Size, digits: [i32], shift: Shift) -> Layer {
  proved require digits.size % row_size == 0 and load_of(digits) <= max_load
  claim result.first == first and result.digits == digits and result.shift == shift

  rows = List.filled_by(digits.size / row_size, row => row_of(digits.chunk(row, row_size)))
  Layer { first, rows, shift, digits: proof_only(digits) }
}

fn row_of(digits: [i32]) -> [Pair; lanes] {
  require digits.size == row_size
  claim every lane in 0..lanes {
    low(result[lane]) == digits[2 * lane] and high(result[lane]) == digits[2 * lane + 1]
  }

  var row = [Pair(0); lanes]
  for lane in 0..lanes {
    row[lane] = pair(i16(digits[2 * lane]), i16(digits[2 * lane + 1]))
  }

  row
}

internal inline fn Phases.output(self, phase: Size, window: [i16]) -> i32 {
  proved require phase < @up and window.size == @window_size
  spec sum = sum_from(@taps.values, @up, window, :silent, phase, window.size - 1)
  claim result == model.rounded(sum * @up, @fraction_bits)

  layers = @layers.get(phase) else return 0

  // The limit on the taps keeps the sum within an Int, so if the total wraps, it wraps back.
  var total = 0
  for done, layer in layers {
    invariant wraps_to_int(total_of(layers[..done], window), total)

    total = total +% (Int(layer.weigh(window)) <<% layer.shift)
  }

  spec probe = Probe { readings: window }
  prove total_of(layers, probe.readings) == sum
  proof output_is_in_range(@taps, @up, window, phase, window.size - 1)
  prove total == sum
  i32((total * @up + (1 << (@fraction_bits - 1))) >> @fraction_bits)
}

inline fn Layer.weigh(self, window: [i16]) -> i32 {
  proved require @first + @digits.size <= window.size
  claim result == @sum(window)

  readings = window[@first..][..@rows.size * row_size]
  var sums = [i32(0); lanes]
  for row, pairs in @rows {
    invariant (dot(@digits, window, @first, row * row_size) - sum_of(sums, lanes)).floor_mod(
      1 << 32
    ) == 0

    spec before = sums
    add_row(pairs, readings.chunk(row, row_size), edit sums)
    proof row_adds(self, window, row, before, sums, lanes)
  }

  var sum: i32 = 0
  for lane in 0..lanes {
    invariant wraps_to(sum_of(sums, lane), sum)

    sum = sum +% sums[lane]
  }

  proof dot_is_bounded(@digits, window, @first, @digits.size)
  sum
}

inline fn add_row(pairs: [Pair; lanes], readings: [i16], edit sums: [i32; lanes]) {
  require readings.size == row_size
  claim every lane in 0..lanes {
    wraps_to((old sums)[lane] + pair_sum(pairs[lane], readings, 2 * lane), sums[lane])
  }

  for lane in 0..lanes {
    sums[lane] = add_products(sums[lane], pairs[lane], readings[2 * lane], readings[2 * lane + 1])
  }
}
