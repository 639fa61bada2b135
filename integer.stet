// Filters a stream of 16-bit samples, exactly.

import ./batch { Batch }
import ./taps { Taps }
import ./weights { Weights }
import ./window { Count, Windows }

// Laying samples out for a batch only pays if it has this many outputs.
const smallest_batch = 8

// One signal on its way through a filter.
pub type Stream { windows: Windows<i16>, weights: Weights, batch: Batch, taps_delay: Size }

internal fn Stream.new(taps: Taps, keep_every: Count) -> Stream {
  weights = Weights.of(taps)
  windows = Windows<i16>.new(weights.window_size, keep_every, 0)
  batch = Batch.new(weights.window_size, keep_every, windows.part_size().ceil_div(keep_every))
  Stream { windows, weights, batch, taps_delay: taps.delay }
}

// Filters the next piece of the signal, and appends the outputs that it completes to `out`.
//
// An output is the exact weighted sum, rounded to the nearest integer, with halves going up. It's
// an i32 because a filter overshoots at a sharp edge, and so can leave the range of its input.
pub fn Stream.push(edit self, piece: [i16], edit out: List<i32>) {
  for part in piece.chunks(@windows.part_size()) {
    @windows.add(part)
    count = @windows.ready()
    if count == 0 { continue }

    done = out.size
    out.grow_by(count, 0)
    if count >= smallest_batch {
      @batch.filter(@weights, @windows.upcoming(), edit out[done..])
    } else {
      one_by_one(@weights, @windows.upcoming(), @windows.step, edit out[done..])
    }

    @windows.advance(count)
  }
}

// Ends the signal with silence, and appends the outputs that its last samples still affect.
pub fn Stream.finish(take self, edit out: List<i32>) {
  @push(List.filled(2 * @taps_delay, i16(0)), edit out)
}

// How many outputs late the signal comes out. It's a fraction unless `keep_every` divides the
// filter's delay.
pub fn Stream.delay(self) -> F64 { F64(@taps_delay) / F64(@windows.step) }

// Works out each output by itself, with the lanes across its taps. Nothing here really wraps, as
// the limits on a run and on the whole load rule that out.
simd fn one_by_one(weights: Weights, samples: [i16], step: Count, edit out: [i32]) {
  bits = weights.fraction_bits
  for n in 0..out.size {
    var total = 1 << (bits - 1)
    for run in weights.runs {
      covered = samples[n * step + run.first..][..run.weights.size]
      var sum: i32 = 0
      for i, weight in run.weights { sum = sum +% i32(covered[i]) * i32(weight) }
      total = total +% (Int(sum) << run.shift)
    }

    out[n] = i32.wrap(total >> bits)
  }
}
