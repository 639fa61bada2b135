// Filters a stream of floats, for samples that don't fit in 16 bits.
//
// Every output adds its products in the same order, oldest first, so where the input was split
// makes no difference to its rounding.

import ./float_adjacent { FloatAdjacent }
import ./float_model { Cursor, gives }
import ./float_spaced { FloatSpaced }
import ./taps { Taps }
import ./window { Count }

type Method = adjacent(FloatAdjacent) | spaced(FloatSpaced)

// One signal of floats on its way through a filter.
pub type FloatStream {
  method: Method,
  step: Count,
  taps_delay: Size,
  // For claims: the filter's weights, and every sample that has been pushed.
  pub readonly weights: ProofOnly<List<F64>>,
  pub readonly signal: ProofOnly<List<F64>>,
}
  claim @weights.size == 2 * @taps_delay + 1 and @method.is_ready(@weights, @step, @signal)

pub spec fn FloatStream.keep_every(self) -> Count { @step }

spec fn Method.is_ready(self, weights: [F64], step: Int, signal: [F64]) -> Bool {
  match self {
    :adjacent(method) =>
      step == 1 and identical(method.weights, weights) and method.is_at(signal, signal.size)
    :spaced(method) => step == method.spacing()
      and identical(method.weights, weights)
      and method.is_at(signal, signal.size)
  }
}

internal fn FloatStream.new(taps: Taps, keep_every: Count) -> FloatStream {
  claim identical(result.weights, taps.weights())
  claim result.keep_every() == keep_every and result.signal.size == 0

  weights = taps.weights()
  method: Method = if keep_every == 1 {
    :adjacent(FloatAdjacent.new(weights))
  } else {
    :spaced(FloatSpaced.new(weights, keep_every))
  }

  FloatStream {
    method,
    step: keep_every,
    taps_delay: taps.delay,
    weights: proof_only(weights),
    signal: proof_only([]),
  }
}

// Filters the next piece of the signal, and appends the outputs that it completes to `out`. A
// sample that isn't finite spoils only the outputs whose taps cover it.
pub fn FloatStream.push(edit self, piece: [F64], edit out: List<F64>) {
  claim never panics
  claim terminates
  claim identical(@signal, old @signal + piece)
  claim identical(@weights, old @weights) and @keep_every() == old @keep_every()
  claim gives(out, old out, @weights, @signal, @keep_every(), (old @signal).size, @signal.size)

  next: ProofOnly<Cursor> = proof_only(Cursor { signal: @signal + piece, now: @signal.size })
  match edit @method {
    :adjacent(method) => {
      proof method.stays_at(@signal, next.signal, next.now)
      method.push(piece, edit out, next)
    }
    :spaced(method) => {
      proof method.stays_at(@signal, next.signal, next.now)
      method.push(piece, edit out, next)
    }
  }

  @signal = proof_only(next.signal)
}

// Ends the signal with silence, and appends the outputs that its last samples still affect.
pub fn FloatStream.finish(take self, edit out: List<F64>) {
  spec signal = old @signal
  spec end = signal.size + old @weights.size - 1
  claim never panics
  claim terminates
  claim gives(out, old out, @weights, signal, @keep_every(), signal.size, end)

  @push(List.filled(2 * @taps_delay, 0.0), edit out)
  proof float_model.gives_alike(out, old out, @weights, @signal, signal, @step, signal.size, end)
}

// How many outputs late the signal comes out. It's a fraction unless `keep_every` divides the
// filter's delay.
pub fn FloatStream.delay(self) -> F64 {
  claim identical(result, F64((@weights.size - 1) / 2) / F64(@keep_every()))

  F64(@taps_delay) / F64(@step)
}
