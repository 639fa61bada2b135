// Works out integer outputs when every sample is kept, with neighboring outputs in neighboring
// lanes.
//
// A vector of 32 samples is loaded as it lies. Its 16 pairs serve a row of even outputs, and with
// the weights moved by one tap, a row of odd ones. A step's second pairs are 32 taps after its
// first, so they meet the samples that were loaded for the next rows. That makes four multiplies
// for each load.

import ./taps { Taps }
import ./weights { Steps, add_products, fraction_of, lanes }

// The outputs in a row of even ones and its row of odd ones.
internal const group_size = 2 * lanes

// How many samples may be read after the last window. They don't affect its output.
internal const overrun = 3 * group_size

internal type Adjacent { steps: Steps<2> }

internal fn Adjacent.new(taps: Taps) -> Adjacent {
  steps = Steps<2>.of(
    taps,
    layer => {
      var offsets = List<Size>()
      for offset in layer.first..=layer.end() by 2 {
        if (offset - layer.first) / group_size % 2 == 0 { offsets.push(offset) }
      }

      offsets
    },
    (half, parity) => half * group_size - parity,
  )

  Adjacent { steps }
}

// Fills `out` from the windows that begin at samples 0, 1, 2 and so on.
internal fn Adjacent.filter(self, samples: [i16], edit out: [i32]) {
  require out.size % group_size == 0

  var at: Size = 0
  while at < out.size {
    // With fewer than five groups, each multiply waits for the one before.
    left = (out.size - at) / group_size
    groups = if left <= 8 { left } else if left >= 13 { 8 } else { 5 }
    from = samples[at..]
    edit to = out[at..]
    match groups {
      1 => sum_groups<1>(@steps, from, edit to)
      2 => sum_groups<2>(@steps, from, edit to)
      3 => sum_groups<3>(@steps, from, edit to)
      4 => sum_groups<4>(@steps, from, edit to)
      5 => sum_groups<5>(@steps, from, edit to)
      6 => sum_groups<6>(@steps, from, edit to)
      7 => sum_groups<7>(@steps, from, edit to)
      else => sum_groups<8>(@steps, from, edit to)
    }

    at += groups * group_size
  }
}

simd fn sum_groups<groups>(steps: Steps<2>, samples: [i16], edit out: [i32]) {
  require out.size >= groups * group_size

  // Starting from a half makes the last carry round to the nearest.
  var bits = steps.runs[0].fraction_bits
  var sums = [[i32(1) << (bits - 1); lanes]; 2 * groups], wholes = [[i32(0); lanes]; 2 * groups]
  for run in steps.runs {
    if run.first > 0 {
      for row in 0..2 * groups {
        for lane in 0..lanes {
          sums[row][lane] = fraction_of(sums[row][lane], bits, run.fraction_bits)
        }
      }
    }

    weights = steps.weights[run.first..run.end]
    for step, offset in steps.offsets[run.first..run.end] {
      near = samples[offset..offset + (groups + 1) * group_size]
      for half in 0..2 {
        for row in 0..2 * groups {
          for lane in 0..lanes {
            at = (row / 2 + half) * group_size + 2 * lane
            sums[row][lane] =
              add_products(sums[row][lane], weights[step][half][row % 2], near[at], near[at + 1])
          }
        }
      }
    }

    bits = run.fraction_bits
    for row in 0..2 * groups {
      for lane in 0..lanes {
        wholes[row][lane] = wholes[row][lane] +% (sums[row][lane] >> bits)
      }
    }
  }

  for group in 0..groups {
    for lane in 0..lanes {
      out[group * group_size + 2 * lane] = wholes[2 * group][lane]
      out[group * group_size + 2 * lane + 1] = wholes[2 * group + 1][lane]
    }
  }
}
