// Filters a stream of floats, for samples that don't fit in 16 bits.
//
// Every output adds its products in the same order, oldest first, so where the input was split
// makes no difference to its rounding.

import ./float_adjacent { FloatAdjacent }
import ./float_spaced { FloatSpaced }
import ./taps { Taps }
import ./window { Count }

type Method = adjacent(FloatAdjacent) | spaced(FloatSpaced)

// One signal of floats on its way through a filter.
pub type FloatStream { method: Method, keep_every: Count, taps_delay: Size }

internal fn FloatStream.new(taps: Taps, keep_every: Count) -> FloatStream {
  method: Method = if keep_every == 1 {
    :adjacent(FloatAdjacent.new(taps.weights()))
  } else {
    :spaced(FloatSpaced.new(taps.weights(), keep_every))
  }

  FloatStream { method, keep_every, taps_delay: taps.delay }
}

// Filters the next piece of the signal, and appends the outputs that it completes to `out`. A
// sample that isn't finite spoils only the outputs whose taps cover it.
pub fn FloatStream.push(edit self, piece: [F64], edit out: List<F64>) {
  match edit @method {
    :adjacent(method) => method.push(piece, edit out)
    :spaced(method) => method.push(piece, edit out)
  }
}

// Ends the signal with silence, and appends the outputs that its last samples still affect.
pub fn FloatStream.finish(take self, edit out: List<F64>) {
  @push(List.filled(2 * @taps_delay, 0.0), edit out)
}

// How many outputs late the signal comes out. It's a fraction unless `keep_every` divides the
// filter's delay.
pub fn FloatStream.delay(self) -> F64 { F64(@taps_delay) / F64(@keep_every) }
