// Works out many integer outputs at once, with neighboring outputs in neighboring lanes.
//
// One instruction multiplies a pair of samples in each lane by a pair of weights, and adds the two
// products. Outputs that aren't kept are never worked out.
//
// Nothing here really wraps, as the limits on a run and on the whole load rule that out.

import ./planes { Planes }
import ./taps { FractionBits }
import ./weights { Run, Shift, Weights }
import ./window { Count }

// The outputs in a row, which fills one AVX-512 vector or two AVX2 ones.
const lanes = 16

// This many rows stay in registers while the weights go by.
const rows_per_block = 4

// Working space for up to `capacity` outputs at a time.
internal type Batch { planes: Planes<i16, 2>, sums: List<i32>, totals: List<Int> }

internal fn Batch.new(window_size: Count, step: Count, capacity: Count) -> Batch {
  padded = capacity.round_up(lanes)
  Batch {
    planes: Planes<i16, 2>.new(window_size, step, padded, 0),
    sums: List.filled(padded, i32(0)),
    totals: List.filled(padded, 0),
  }
}

// Fills `out` from the windows that begin at samples 0, step, 2 * step and so on.
internal fn Batch.filter(edit self, weights: Weights, samples: [i16], edit out: [i32]) {
  require 1 <= out.size <= @sums.size

  @planes.fill(samples, out.size)

  // Lanes past the end of `out` see stale samples, and their sums are ignored.
  edit sums = @sums[..out.size.round_up(lanes)]
  if weights.runs is [run] and run.shift == 0 {
    sum_run(run, @planes.offsets, @planes.items, edit sums)
    round_sums(sums[..out.size], weights.fraction_bits, edit out)
    return
  }

  edit totals = @totals[..out.size]
  totals.fill(1 << (weights.fraction_bits - 1))
  for run in weights.runs {
    sum_run(run, @planes.offsets, @planes.items, edit sums)
    add_sums(sums[..out.size], run.shift, edit totals)
  }

  narrow_totals(totals, weights.fraction_bits, edit out)
}

simd fn sum_run(run: Run, all_offsets: [Size], planes: [i16], edit sums: [i32]) {
  offsets = all_offsets[run.first / 2..][..run.weights.size / 2]
  var at: Size = 0
  while at + rows_per_block * lanes <= sums.size {
    sum_rows<rows_per_block>(run.weights, offsets, planes[2 * at..], edit sums[at..])
    at += rows_per_block * lanes
  }

  while at + lanes <= sums.size {
    sum_rows<1>(run.weights, offsets, planes[2 * at..], edit sums[at..])
    at += lanes
  }
}

inline fn sum_rows<rows>(weights: [i16], offsets: [Size], planes: [i16], edit sums: [i32]) {
  require weights.size >= 2 * offsets.size, sums.size >= rows * lanes

  var block = [[i32(0); lanes]; rows]
  for pair, offset in offsets {
    (first, second) = (weights[2 * pair], weights[2 * pair + 1])
    samples = planes[offset..offset + 2 * rows * lanes]
    for row in 0..rows {
      for lane in 0..lanes {
        at = 2 * (row * lanes + lane)
        block[row][lane] =
          block[row][lane] +% (i32(samples[at]) * i32(first) +% i32(samples[at + 1]) * i32(second))
      }
    }
  }

  for row in 0..rows {
    for lane in 0..lanes { sums[row * lanes + lane] = block[row][lane] }
  }
}

// Adding the half after most of the shift keeps the sum within 32 bits.
simd fn round_sums(sums: [i32], bits: FractionBits, edit out: [i32]) {
  require out.size == sums.size

  for i, sum in sums { out[i] = ((sum >> (bits - 1)) +% 1) >> 1 }
}

simd fn add_sums(sums: [i32], shift: Shift, edit totals: [Int]) {
  require totals.size == sums.size

  for i, sum in sums { totals[i] = totals[i] +% (Int(sum) <<% shift) }
}

simd fn narrow_totals(totals: [Int], bits: FractionBits, edit out: [i32]) {
  require out.size == totals.size

  for i, total in totals { out[i] = i32.wrap(total >> bits) }
}
