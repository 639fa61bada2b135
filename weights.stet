// Recasts taps so that 16-bit multiplies and 32-bit sums, the fastest that vectors have, give the
// exact answer.
//
// Taps that are too large are split into layers of digits. The layers are worked through in steps,
// each of which adds up to four products to the sum in every lane. The steps are cut into runs that
// are light enough for those sums to fit, and after each run a sum carries its whole part out.

import ./taps { FractionBits, Taps }
import ./window { Count }

// The 32-bit sums in a row, which fills one AVX-512 vector or two AVX2 ones.
internal const lanes = 16

const taps_per_step = 4

pub type Shift = Int where 0 <= it <= 30

// Digits of the taps from number `first` on. They count `1 << shift` times.
data Layer { first: Size, digits: List<i16>, shift: Shift }

// The weight of any tap in this layer, which is 0 if it has no digit here.
fn Layer.weight(self, tap: Int) -> i16 { @digits.get(tap - @first) else 0 }

// A run's load is the sum of the sizes of one lane's weights. No sample is beyond 2^15 in size, so
// this load keeps a sum within an i32, even with a fraction left over from the run before.
fn max_load(bits: FractionBits) -> Int { ((1 << 31) - (1 << bits)) >> 15 }

// True if no input can take an output beyond an i32. The weights of a design of n taps add up to
// about sqrt(n) at most.
internal fn keeps_outputs_in_range(taps: Taps) -> Bool {
  taps.values.sum(value => Int(value).abs()) <= 65_535 << taps.fraction_bits
}

// Splits taps into layers that add up to them, from the highest to the lowest. Only the stretch
// with the large taps is split, so a higher layer is usually short.
fn layers_of(taps: Taps) -> List<Layer> {
  require keeps_outputs_in_range(taps)

  largest = max_load(taps.fraction_bits) / taps_per_step
  var rest = taps.values.map(value => Int(value)), first: Size = 0, shift: Shift = 0
  var layers = List<Layer>()
  while rest.find_where(tap => tap.abs() > largest) is some(from) {
    to = 1 + (rest.find_last_where(tap => tap.abs() > largest) else from)

    // A layer keeps one fraction bit for rounding. Taps that are still too large then, which takes
    // a gain in the thousands, are shared among several layers.
    width = min(8, taps.fraction_bits - 1 - shift)
    higher = rest[from..to].map(tap => {
      if width == 0 {
        tap - tap.clamp(-largest, largest)
      } else {
        (tap + (1 << width) / 2) >> width
      }
    })

    for i, tap in higher { rest[from + i] -= tap << width }
    layers.push(Layer { first, digits: rest.map(tap => i16(tap)), shift })
    (rest, first, shift) = (higher, first + from, shift + width)
  }

  layers.push(Layer { first, digits: rest.map(tap => i16(tap)), shift })
  layers.reverse()
  layers
}

// One lane's weights for two neighboring samples, with the first in the low half.
internal type Pair = u32

internal fn pair(first: i16, second: i16) -> Pair {
  u32(u16.wrap(first)) | u32(u16.wrap(second)) << 16
}

// One instruction does this in every lane. It never really wraps, given the limit on a run's load.
internal inline fn add_products(sum: i32, weights: Pair, first: i16, second: i16) -> i32 {
  sum +% (i32(first) * i32(i16.wrap(weights)) +% i32(second) * i32(i16.wrap(weights >> 16)))
}

// The steps from `first` up to `end`, whose weights have this many fraction bits.
internal data Run { first: Size, end: Size, fraction_bits: FractionBits }

// A step weighs the samples from its offset in a row's first window. It has two halves, each with a
// pair of weights for every lane. No run has fewer fraction bits than the one before.
internal data Steps { offsets: List<Size>, weights: List<[[Pair; lanes]; 2]>, runs: List<Run> }
  where offsets.size == weights.size and runs.size >= 1

// The steps for a row of `across` outputs that are `spacing` samples apart. Each half of a step has
// a pair of samples for each of an output's lanes, and the second half is `gap` samples further on.
internal fn Steps.of(taps: Taps, across: Count, spacing: Count, gap: Count) -> Steps {
  share = lanes / across
  var offsets = List<Size>(), weights = List<[[Pair; lanes]; 2]>(), runs = List<Run>()
  layers = layers_of(taps)
  spread = (across - 1) * spacing
  most = layers.sum(layer => (layer.digits.size + spread).round_up(2 * gap) / (4 * share))
  offsets.reserve_exact(most)
  weights.reserve_exact(most)
  for layer in layers {
    fraction_bits = FractionBits(taps.fraction_bits - layer.shift)
    var first = offsets.size, loads = [0; lanes]
    for position in 0..(layer.digits.size + spread).ceil_div(2 * share) {
      // The samples in every second gap belong to second halves.
      if 2 * share * position / gap % 2 == 1 { continue }

      offset = layer.first + 2 * share * position
      var step = [[Pair(0); lanes]; 2], added = [0; lanes]
      for half in 0..2 {
        for lane in 0..lanes {
          tap = offset + half * gap + lane % share * 2 - lane / share * spacing
          step[half][lane] = pair(layer.weight(tap), layer.weight(tap + 1))
          added[lane] += Int(layer.weight(tap)).abs() + Int(layer.weight(tap + 1)).abs()
        }
      }

      if added.all(load => load == 0) { continue }
      if added.any(load => load > max_load(fraction_bits)) { panic("any one step fits in a run") }
      for lane in 0..lanes { loads[lane] += added[lane] }
      if loads.any(load => load > max_load(fraction_bits)) {
        runs.push(Run { first, end: offsets.size, fraction_bits })
        (first, loads) = (offsets.size, copy added)
      }

      offsets.push(offset)
      weights.push(step)
    }

    runs.push(Run { first, end: offsets.size, fraction_bits })
  }

  Steps { offsets, weights, runs }
}
