// What a float stream's outputs have to be. Claims use it, and it never runs.

import ./model { kept_count }

// A signal is silent outside its samples.
pub spec fn sample_at(signal: [F64], position: Int) -> F64 {
  if 0 <= position < signal.size { signal[position] } else { 0.0 }
}

// Adds up the first `count` weights times the samples from `start`, in that order, with one
// rounding for each.
pub spec fn sum_of(weights: [F64], signal: [F64], start: Int, count: Int) -> F64 {
  if count <= 0 { return 0.0 }
  earlier = sum_of(weights, signal, start, count - 1)
  sample_at(signal, start + count - 1).mul_add(sample_at(weights, count - 1), earlier)
}

// Sample number `now` of the full output. Taps are symmetric, so the first is also the oldest's.
pub spec fn output(weights: [F64], signal: [F64], now: Int) -> F64 {
  sum_of(weights, signal, now + 1 - weights.size, weights.size)
}

// True if `out` is `before`, and then `count` samples of the full output: number `first`, and every
// `step`th one after it.
pub spec fn appends(
  out: [F64],
  before: [F64],
  weights: [F64],
  signal: [F64],
  first: Int,
  step: Int,
  count: Int,
) -> Bool {
  count >= 0
    and out.size == before.size + count
    and identical(out[..before.size], before)
    and every i in before.size..out.size {
      identical(out[i], output(weights, signal, first + (i - before.size) * step))
    }
}

// True if `out` is `before`, and then the kept samples of the full output in `from..to`.
pub spec fn gives(
  out: [F64],
  before: [F64],
  weights: [F64],
  signal: [F64],
  step: Int,
  from: Int,
  to: Int,
) -> Bool {
  require step >= 1

  first = kept_count(from, step)
  appends(out, before, weights, signal, first * step, step, kept_count(to, step) - first)
}

// A position in a signal.
pub spec data Cursor { signal: [F64], now: Int }

pub spec fn Cursor.after(self, count: Int) -> Cursor {
  Cursor { signal: @signal, now: @now + count }
}

// True if these samples are those of the signal from `start`.
pub spec fn shows(samples: [F64], signal: [F64], start: Int) -> Bool {
  every i, sample in samples { identical(sample, sample_at(signal, start + i)) }
}

// True if two signals have the same samples before `end`.
pub spec fn agree(a: [F64], b: [F64], end: Int) -> Bool {
  every i in 0..end { identical(sample_at(a, i), sample_at(b, i)) }
}

// A sum depends only on the samples that its weights cover.
pub proof fn same_sum(weights: [F64], a: [F64], b: [F64], start: Int, count: Int, end: Int) {
  require agree(a, b, end), start + count <= end
  claim identical(sum_of(weights, a, start, count), sum_of(weights, b, start, count))

  if count > 0 { same_sum(weights, a, b, start, count - 1, end) }
}

// Outputs don't depend on the samples that come after them.
pub proof fn gives_alike(
  out: [F64],
  before: [F64],
  weights: [F64],
  signal: [F64],
  other: [F64],
  step: Int,
  from: Int,
  to: Int,
) {
  require step >= 1, gives(out, before, weights, signal, step, from, to), agree(signal, other, to)
  claim gives(out, before, weights, other, step, from, to)

  first = kept_count(from, step)
  prove every i in before.size..out.size {
    identical(out[i], output(weights, other, first * step + (i - before.size) * step))
  }
}

// True if adding silence times any of these weights to +0 leaves +0. That's so of any finite
// weights, but the prover doesn't know which sign a zero gets.
pub spec fn zero_products_stay_zero(weights: [F64]) -> Bool {
  every weight in weights { identical((0.0).mul_add(weight, 0.0), 0.0) }
}

pub proof fn silence_sums_to_nothing(weights: [F64], start: Int, count: Int) {
  require zero_products_stay_zero(weights), count <= weights.size
  claim identical(sum_of(weights, [], start, count), 0.0)

  if count > 0 { silence_sums_to_nothing(weights, start, count - 1) }
}
