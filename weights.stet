// Recasts taps so that 16-bit multiplies and 32-bit sums, the fastest that vectors have, give the
// exact answer.
//
// Taps that are too large are split into layers of digits, and each layer is cut into runs that are
// light enough for their sum to fit. Most filters of 60 dB or less need just one or two runs.

import ./taps { FractionBits, Taps }
import ./window { Count }

// No sample is beyond 2^15 in size, so weights whose sizes add up to this keep a sum below 2^31.
const max_load = 65_535

// Adding a run's sum to the total takes about as long as this many taps do.
const run_cost = 32

// A tap up to this size stays whole when a layer is split off. That leaves zeros in the next
// layer's long tails, which cost nothing.
const small_tap = 1024

pub type Shift = Int where 0 <= it <= 24

// Weights for the samples from `first` in a window. They count `1 << shift` times.
internal data Run { first: Size, weights: List<i16>, shift: Shift }
  where first % 2 == 0 and weights.size % 2 == 0 and weights.sum(w => Int(w).abs()) <= max_load

// The runs add up to the taps. Vectors multiply samples in pairs, so the window is one longer than
// the list of taps, and its oldest sample has no weight.
internal data Weights { window_size: Count, runs: List<Run>, fraction_bits: FractionBits }

internal fn Weights.of(taps: Taps) -> Weights {
  // This keeps every output within an i32. A design of n taps has a load of about sqrt(n) at most.
  require taps.values.sum(value => Int(value).abs()) <= max_load << taps.fraction_bits

  var layer = [0] + taps.values.map(value => Int(value)), runs = List<Run>(), shift: Shift = 0
  while is_worth_splitting(layer) {
    decreases 24 - shift

    low = layer.map(tap => if tap.abs() <= small_tap { tap } else { Int(i8.wrap(tap)) })
    runs.append(runs_of(low, shift))
    for i, digit in low { layer[i] = (layer[i] - digit) >> 8 }
    shift += 8
  }

  runs.append(runs_of(layer, shift))
  Weights { window_size: layer.size, runs, fraction_bits: taps.fraction_bits }
}

// True if a tap doesn't fit in an i16, or if the layer's runs would cost more than another layer.
fn is_worth_splitting(layer: [Int]) -> Bool {
  layer.any(tap => tap.abs() > i16.max_value())
    or layer.sum(tap => tap.abs()) > max_load * (2 + layer.size / run_cost)
}

// Cuts a layer into runs between its pairs, and leaves out the zeros at each run's ends.
fn runs_of(layer: [Int], shift: Shift) -> List<Run> {
  var runs = List<Run>(), first = 0, end = 0, load = 0
  for at in 0..layer.size by 2 {
    pair_load = layer[at].abs() + layer[at + 1].abs()
    if pair_load == 0 { continue }
    if load + pair_load > max_load {
      runs.push(run_of(layer, first, end, shift))
      load = 0
    }

    if load == 0 { first = at }
    end = at + 2
    load += pair_load
  }

  if load > 0 { runs.push(run_of(layer, first, end, shift)) }
  runs
}

fn run_of(layer: [Int], first: Size, end: Size, shift: Shift) -> Run {
  Run { first, weights: layer[first..end].map(tap => i16(tap)), shift }
}
