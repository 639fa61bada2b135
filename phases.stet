// Works out a rate change's integer outputs from their windows.
//
// Only one tap in `up` falls on a reading, and an output's phase says which. So each phase has its
// own list of taps, and the vector lanes share that list out among them. To use 16-bit multiplies
// and 32-bit sums, the list is cut into stretches, and one that's too heavy is split into layers of
// digits.

import ./taps { FractionBits, Taps }
import ./weights { Shift, lanes }
import ./window { Count }

// Each lane takes two readings at a time.
const row_size = 2 * lanes

// No reading is beyond 2^15 in size, so digits whose sizes add up to this keep a sum below 2^31.
const max_load = 65_535

// This many 8-bit digits are never too heavy.
const max_stretch = 15 * row_size

type Row = [i16; row_size]

// Digits for the readings from `first` in a window. They count `1 << shift` times.
data Layer { first: Size, rows: List<Row>, shift: Shift }

internal type Phases {
  // Each phase's layers. A phase that's beyond the last tap isn't listed.
  layers: List<List<Layer>>,
  pub readonly window_size: Count,
  up: Count,
  fraction_bits: FractionBits,
}

// True if no input can take an output beyond an i32. A phase's scaled weights add up to about the
// logarithm of their number.
internal fn keeps_outputs_in_range(taps: Taps, up: Count) -> Bool {
  for phase in 0..min(up, taps.values.size) {
    var load = 0
    for tap in phase..taps.values.size by up { load += Int(taps.values[tap]).abs() }
    if load > (65_535 << taps.fraction_bits) / up { return false }
  }

  true
}

internal fn Phases.new(taps: Taps, up: Count) -> Phases {
  window_size = taps.values.size.ceil_div(up).round_up(row_size)
  layers = List.filled_by(min(up, taps.values.size), phase => {
    layers_of(taps.of_phase(phase, up, window_size))
  })

  Phases { layers, window_size, up, fraction_bits: taps.fraction_bits }
}

fn layers_of(values: [i32]) -> List<Layer> {
  var layers = List<Layer>()
  for first in 0..values.size by max_stretch {
    var rest = values[first..].first_items(max_stretch).map(value => Int(value)), shift: Shift = 0
    while not is_light(rest) {
      layers.push(Layer.new(first, rest.map(value => value - (higher(value) << 8)), shift))
      (rest, shift) = (rest.map(value => higher(value)), shift + 8)
    }

    layers.push(Layer.new(first, rest, shift))
  }

  layers
}

fn Layer.new(first: Size, digits: [Int], shift: Shift) -> Layer {
  var rows = List.filled(digits.size / row_size, [i16(0); row_size])
  for i, digit in digits { rows[i / row_size][i % row_size] = i16(digit) }
  Layer { first, rows, shift }
}

fn higher(value: Int) -> Int { (value + 128) >> 8 }

fn is_light(values: [Int]) -> Bool {
  values.sum(value => value.abs()) <= max_load and values.all(value => i16.of(value) is not none)
}

internal inline fn Phases.output(self, phase: Size, window: [i16]) -> i32 {
  layers = @layers.get(phase) else return 0
  var total = 0
  for layer in layers { total = total +% (Int(layer.weigh(window)) <<% layer.shift) }

  i32((total * @up + (1 << (@fraction_bits - 1))) >> @fraction_bits)
}

inline fn Layer.weigh(self, window: [i16]) -> i32 {
  readings = window[@first..][..@rows.size * row_size]
  var sums = [i32(0); lanes]
  for row, digits in @rows {
    near = readings.chunk(row, row_size)
    for lane in 0..lanes {
      sums[lane] = sums[lane] +% (
        i32(near[2 * lane]) * i32(digits[2 * lane])
          +% i32(near[2 * lane + 1]) * i32(digits[2 * lane + 1])
      )
    }
  }

  var sum: i32 = 0
  for lane in 0..lanes { sum = sum +% sums[lane] }
  sum
}
