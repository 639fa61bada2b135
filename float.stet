// Filters a stream of floats, for samples that don't fit in 16 bits.
//
// Every output adds its products in the same order, oldest first, so where the input was split
// makes no difference to its rounding.

import ./float_adjacent { FloatAdjacent }
import ./planes { Planes }
import ./taps { Taps }
import ./window { Count, Windows }

// The outputs in a row, which fills one AVX-512 vector or two AVX2 ones.
const lanes = 8

// This many rows stay in registers while the weights go by.
const rows_per_block = 4

// Laying samples out for a batch only pays if it has this many outputs.
const smallest_batch = 3

// One signal of floats on its way through a filter.
pub type FloatStream {
  windows: Windows<F64>,
  weights: List<F64>,
  planes: Planes<F64, 1>,
  taps_delay: Size,
  adjacent: FloatAdjacent?,
}

internal fn FloatStream.new(taps: Taps, keep_every: Count) -> FloatStream {
  weights = taps.weights()
  windows = Windows<F64>.new(weights.size, keep_every, 0.0)
  max_outputs = windows.part_size().ceil_div(keep_every).round_up(lanes)
  planes = Planes<F64, 1>.new(weights.size, keep_every, max_outputs, 0.0)
  adjacent = if keep_every == 1 { FloatAdjacent.new(weights) } else { none }
  FloatStream { windows, weights, planes, taps_delay: taps.delay, adjacent }
}

// Filters the next piece of the signal, and appends the outputs that it completes to `out`. A
// sample that isn't finite spoils only the outputs whose taps cover it.
pub fn FloatStream.push(edit self, piece: [F64], edit out: List<F64>) {
  if edit @adjacent is some(method) {
    method.push(piece, edit out)
    return
  }

  for part in piece.chunks(@windows.part_size()) {
    @windows.add(part)
    count = @windows.ready()
    if count == 0 { continue }

    samples = @windows.upcoming()
    if count >= smallest_batch {
      // The last row's spare lanes see stale samples, and their outputs are dropped.
      done = out.size
      out.grow_by(count.round_up(lanes), 0.0)
      @planes.fill(samples, count)
      side_by_side(@weights, @planes.offsets, @planes.items, edit out[done..])
      out.truncate(done + count)
    } else {
      for n in 0..count { out.push(one_output(@weights, samples[n * @windows.step..])) }
    }

    @windows.advance(count)
  }
}

// Ends the signal with silence, and appends the outputs that its last samples still affect.
pub fn FloatStream.finish(take self, edit out: List<F64>) {
  @push(List.filled(2 * @taps_delay, 0.0), edit out)
}

// How many outputs late the signal comes out. It's a fraction unless `keep_every` divides the
// filter's delay.
pub fn FloatStream.delay(self) -> F64 { F64(@taps_delay) / F64(@windows.step) }

// This has no lanes, but `simd` lets it use the processor's fused multiply-add.
simd fn one_output(weights: [F64], samples: [F64]) -> F64 {
  require samples.size >= weights.size

  var sum = 0.0
  for i, weight in weights { sum = samples[i].mul_add(weight, sum) }
  sum
}

simd fn side_by_side(weights: [F64], offsets: [Size], planes: [F64], edit out: [F64]) {
  require out.size % lanes == 0

  var at: Size = 0
  while at + rows_per_block * lanes <= out.size {
    sum_rows<rows_per_block>(weights, offsets, planes[at..], edit out[at..])
    at += rows_per_block * lanes
  }

  while at + lanes <= out.size {
    sum_rows<1>(weights, offsets, planes[at..], edit out[at..])
    at += lanes
  }
}

inline fn sum_rows<rows>(weights: [F64], offsets: [Size], planes: [F64], edit out: [F64]) {
  require weights.size == offsets.size, out.size >= rows * lanes

  var block = [[0.0; lanes]; rows]
  for tap, offset in offsets {
    weight = weights[tap]
    samples = planes[offset..offset + rows * lanes]
    for row in 0..rows {
      for lane in 0..lanes {
        block[row][lane] = samples[row * lanes + lane].mul_add(weight, block[row][lane])
      }
    }
  }

  for row in 0..rows {
    for lane in 0..lanes { out[row * lanes + lane] = block[row][lane] }
  }
}
