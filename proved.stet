// The rules that take a whole signal, proved by making the calls that a user would.

import ./float_model
import ./model { kept_count }
import ./tapped { Count, Filter }

// Pushes each piece through a new stream, and finishes it.
pub fn filtered(filter: Filter, keep_every: Count, pieces: [List<i16>]) -> List<i32> {
  spec signal = pieces.flat_map(piece => piece)
  claim result.size == kept_count(signal.size + 2 * filter.delay(), keep_every)

  // Each output is the plain sum, rounded once, and so has neither wrapped nor clipped.
  claim every n, value in result { value == model.output(filter.taps, signal, n * keep_every) }

  var stream = filter.stream(keep_every), out = List<i32>()
  proof model.kept_count_is_unique(0, keep_every, 0)
  for done, piece in pieces {
    invariant stream.signal == pieces[..done].flat_map(each => each)

    spec (earlier, before) = (stream.signal, out)
    stream.push(piece, edit out)
    proof model.gives_more(out, before, [], filter.taps, earlier, stream.signal, keep_every, 0)
  }

  stream.finish(edit out)
  out
}

// The output is the same however the input is split.
pub proof fn split_is_ignored(filter: Filter, keep_every: Count, a: [List<i16>], b: [List<i16>]) {
  require a.flat_map(piece => piece) == b.flat_map(piece => piece)
  claim if filtered(filter, keep_every, a) returns first
      and filtered(filter, keep_every, b) returns second {
    first == second
  }
}

// Keeping every nth sample gives exactly samples 0, n, 2n and so on of the full output.
pub proof fn keeps_every_nth(filter: Filter, n: Count, pieces: [List<i16>]) {
  claim if filtered(filter, 1, pieces) returns full and filtered(filter, n, pieces) returns kept {
    (kept.size - 1) * n < full.size <= kept.size * n
      and every i, value in kept { full.get(i * n) == value }
  }
}

// A click comes out centered on the delay that the filter reports.
pub proof fn click_is_centered(filter: Filter, click: i16) {
  spec delay = filter.delay()
  claim if filtered(filter, 1, [[click]]) returns out {
    out.size == 2 * delay + 1
      and every offset in 0..=delay { out[delay - offset] == out[delay + offset] }
  }

  prove every now, tap in filter.taps.values {
    model.sum_from(filter.taps.values, [click], now, 0) == Int(tap) * click
  } by {
    click_gives_tap(filter.taps.values, click, now, 0)
  }
}

proof fn click_gives_tap(taps: [i32], click: i16, now: Int, age: Int) {
  require 0 <= now < taps.size, age >= 0
  decreases taps.size - age
  claim model.sum_from(taps, [click], now, age)
    == if age <= now { Int(taps[now]) * click } else { 0 }

  if age < taps.size { click_gives_tap(taps, click, now, age + 1) }
}

// Like `filtered`, for floats.
pub fn floats_filtered(filter: Filter, keep_every: Count, pieces: [List<F64>]) -> List<F64> {
  spec signal = pieces.flat_map(piece => piece)
  claim result.size == kept_count(signal.size + 2 * filter.delay(), keep_every)
  claim every n, value in result {
    identical(value, float_model.output(filter.taps.weights(), signal, n * keep_every))
  }

  var stream = filter.float_stream(keep_every), out = List<F64>()
  spec weights = stream.weights
  for done, piece in pieces {
    invariant identical(stream.signal, pieces[..done].flat_map(each => each))

    spec earlier = stream.signal
    spec before = out
    stream.push(piece, edit out)
    proof float_model.gives_alike(
      before,
      [],
      weights,
      earlier,
      stream.signal,
      keep_every,
      0,
      earlier.size,
    )
  }

  stream.finish(edit out)
  out
}

pub proof fn float_split_is_ignored(
  filter: Filter,
  keep_every: Count,
  a: [List<F64>],
  b: [List<F64>],
) {
  require identical(a.flat_map(piece => piece), b.flat_map(piece => piece))
  claim if floats_filtered(filter, keep_every, a) returns first
      and floats_filtered(filter, keep_every, b) returns second {
    identical(first, second)
  }
}

pub proof fn floats_keep_every_nth(filter: Filter, n: Count, pieces: [List<F64>]) {
  claim if floats_filtered(filter, 1, pieces) returns full
      and floats_filtered(filter, n, pieces) returns kept {
    (kept.size - 1) * n < full.size <= kept.size * n
      and every i, value in kept { identical(full.get(i * n), some(value)) }
  }
}

// A sample, even one that isn't finite, affects only the outputs whose taps cover it.
pub proof fn float_reaches_no_further(filter: Filter, a: List<F64>, b: List<F64>, at: Int) {
  spec reach = 2 * filter.delay()

  require a.size == b.size, every i in 0..a.size { i == at or identical(a[i], b[i]) }

  claim if floats_filtered(filter, 1, [a]) returns first
      and floats_filtered(filter, 1, [b]) returns second {
    first.size == second.size and every now in 0..first.size {
      at <= now <= at + reach or identical(first[now], second[now])
    }
  }

  weights = filter.taps.weights()
  prove every now in 0..a.size + reach {
    at <= now <= at + reach
      or identical(float_model.output(weights, a, now), float_model.output(weights, b, now))
  }
}
