// The rules that take a whole signal, proved by making the calls that a user would.

import ./float_model
import ./model { kept_count }
import ./rate_float_model
import ./rate_model { Setup }
import ./steady { Steady, is_sum_within, phase_sum }
import ./tapped { Count, Ends, Filter, RateChange }

// Pushes each piece through a new stream, and finishes it.
pub fn filtered(filter: Filter, keep_every: Count, pieces: [List<i16>]) -> List<i32> {
  spec signal = pieces.flat_map(piece => piece)
  claim result.size == kept_count(signal.size + 2 * filter.delay(), keep_every)

  // Each output is the plain sum, rounded once, and so has neither wrapped nor clipped.
  claim every n, value in result { value == model.output(filter.taps, signal, n * keep_every) }

  var stream = filter.stream(keep_every), out = List<i32>()
  proof model.kept_count_is_unique(0, keep_every, 0)
  for done, piece in pieces {
    invariant stream.signal == pieces[..done].flat_map(each => each)

    spec (earlier, before) = (stream.signal, out)
    stream.push(piece, edit out)
    proof model.gives_more(out, before, [], filter.taps, earlier, stream.signal, keep_every, 0)
  }

  stream.finish(edit out)
  out
}

// The output is the same however the input is split.
pub proof fn split_is_ignored(filter: Filter, keep_every: Count, a: [List<i16>], b: [List<i16>]) {
  require a.flat_map(piece => piece) == b.flat_map(piece => piece)
  claim if filtered(filter, keep_every, a) returns first
      and filtered(filter, keep_every, b) returns second {
    first == second
  }
}

// Keeping every nth sample gives exactly samples 0, n, 2n and so on of the full output.
pub proof fn keeps_every_nth(filter: Filter, n: Count, pieces: [List<i16>]) {
  claim if filtered(filter, 1, pieces) returns full and filtered(filter, n, pieces) returns kept {
    (kept.size - 1) * n < full.size <= kept.size * n
      and every i, value in kept { full.get(i * n) == value }
  }
}

// A click comes out centered on the delay that the filter reports.
pub proof fn click_is_centered(filter: Filter, click: i16) {
  spec delay = filter.delay()
  claim if filtered(filter, 1, [[click]]) returns out {
    out.size == 2 * delay + 1
      and every offset in 0..=delay { out[delay - offset] == out[delay + offset] }
  }

  prove every now, tap in filter.taps.values {
    model.sum_from(filter.taps.values, [click], now, 0) == Int(tap) * click
  } by {
    click_gives_tap(filter.taps.values, click, now, 0)
  }
}

proof fn click_gives_tap(taps: [i32], click: i16, now: Int, age: Int) {
  require 0 <= now < taps.size, age >= 0
  decreases taps.size - age
  claim model.sum_from(taps, [click], now, age)
    == if age <= now { Int(taps[now]) * click } else { 0 }

  if age < taps.size { click_gives_tap(taps, click, now, age + 1) }
}

// If it was asked for, an output whose taps cover only one value is that value if 0 Hz passes, and
// 0 if it doesn't.
pub proof fn steady_reading_is_exact(
  filter: Filter,
  keep_every: Count,
  pieces: [List<i16>],
  n: Size,
  reading: i16,
) {
  spec signal = pieces.flat_map(piece => piece)
  spec now = n * keep_every

  require filter.request.exact_steady_readings
  require every k in now - 2 * filter.delay()..=now { model.sample_at(signal, k) == reading }

  claim if filtered(filter, keep_every, pieces) returns out and n < out.size {
    out[n] == if filter.request.passes(0.0) { reading } else { 0 }
  }

  steady_sum(filter.taps.values, signal, reading, now, 0)
  Steady { gain: Int(filter.request.passes(0.0)), up: 1 }.gives_exactly(filter.taps, 0, reading)
}

proof fn steady_sum(taps: [i32], signal: [i16], reading: i16, now: Int, age: Int) {
  require age >= 0, every k in now + 1 - taps.size..=now { model.sample_at(signal, k) == reading }
  decreases taps.size - age
  claim model.sum_from(taps, signal, now, age) == phase_sum(taps, 1, age) * reading

  if age < taps.size { steady_sum(taps, signal, reading, now, age + 1) }
}

// Like `filtered`, for floats.
pub fn floats_filtered(filter: Filter, keep_every: Count, pieces: [List<F64>]) -> List<F64> {
  spec signal = pieces.flat_map(piece => piece)
  claim result.size == kept_count(signal.size + 2 * filter.delay(), keep_every)
  claim every n, value in result {
    identical(value, float_model.output(filter.taps.weights(), signal, n * keep_every))
  }

  var stream = filter.float_stream(keep_every), out = List<F64>()
  spec weights = stream.weights
  for done, piece in pieces {
    invariant identical(stream.signal, pieces[..done].flat_map(each => each))

    spec earlier = stream.signal
    spec before = out
    stream.push(piece, edit out)
    proof float_model.gives_alike(
      before,
      [],
      weights,
      earlier,
      stream.signal,
      keep_every,
      0,
      earlier.size,
    )
  }

  stream.finish(edit out)
  out
}

pub proof fn float_split_is_ignored(
  filter: Filter,
  keep_every: Count,
  a: [List<F64>],
  b: [List<F64>],
) {
  require identical(a.flat_map(piece => piece), b.flat_map(piece => piece))
  claim if floats_filtered(filter, keep_every, a) returns first
      and floats_filtered(filter, keep_every, b) returns second {
    identical(first, second)
  }
}

pub proof fn floats_keep_every_nth(filter: Filter, n: Count, pieces: [List<F64>]) {
  claim if floats_filtered(filter, 1, pieces) returns full
      and floats_filtered(filter, n, pieces) returns kept {
    (kept.size - 1) * n < full.size <= kept.size * n
      and every i, value in kept { identical(full.get(i * n), some(value)) }
  }
}

// A sample, even one that isn't finite, affects only the outputs whose taps cover it.
pub proof fn float_reaches_no_further(filter: Filter, a: List<F64>, b: List<F64>, at: Int) {
  spec reach = 2 * filter.delay()

  require a.size == b.size, every i in 0..a.size { i == at or identical(a[i], b[i]) }

  claim if floats_filtered(filter, 1, [a]) returns first
      and floats_filtered(filter, 1, [b]) returns second {
    first.size == second.size and every now in 0..first.size {
      at <= now <= at + reach or identical(first[now], second[now])
    }
  }

  weights = filter.taps.weights()
  prove every now in 0..a.size + reach {
    at <= now <= at + reach
      or identical(float_model.output(weights, a, now), float_model.output(weights, b, now))
  }
}

// Pushes each piece through a new stream of a rate change, and finishes it.
pub fn changed(change: RateChange, ends: Ends, pieces: [List<i16>]) -> List<i32> {
  spec signal = pieces.flat_map(piece => piece)
  spec setup = Setup { taps: change.taps, ratio: change.ratio, ends }
  claim result.size == kept_count(signal.size * change.ratio.up, change.ratio.down)

  // Each output is the plain sum, rounded once, and so has neither wrapped nor clipped.
  claim every n, value in result { value == rate_model.output(setup, signal, n) }

  var stream = change.stream(ends), out = List<i32>()
  for done, piece in pieces {
    invariant stream.signal() == pieces[..done].flat_map(each => each) and stream.setup == setup

    proof rate_model.appends_alike(out, [], setup, stream.signal(), stream.signal() + piece, 0)
    stream.push(piece, edit out)
  }

  stream.finish(edit out)
  out
}

pub proof fn change_ignores_split(change: RateChange, ends: Ends, a: [List<i16>], b: [List<i16>]) {
  require a.flat_map(piece => piece) == b.flat_map(piece => piece)
  claim if changed(change, ends, a) returns first and changed(change, ends, b) returns second {
    first == second
  }
}

// The ratio is the one that was asked for.
pub proof fn ratio_is_kept(change: RateChange) {
  claim change.ratio.up * change.request.down == change.ratio.down * change.request.up
}

// Nothing drifts. However late a click comes, an output gets the tap that's as far from the middle
// one as that output's moment is from the click.
pub proof fn click_is_on_time(change: RateChange, signal: List<i16>, at: Int) {
  spec taps = change.taps
  spec up = change.ratio.up

  require 0 <= at < signal.size, every k, reading in signal { k == at or reading == 0 }

  claim if changed(change, :silent, [signal]) returns out {
    every n, value in out {
      tap = taps.values.get(taps.delay + n * change.ratio.down - at * up) else 0
      value == model.rounded(Int(tap) * signal[at] * up, taps.fraction_bits)
    }
  }

  setup = Setup { taps, ratio: change.ratio, ends: :silent }
  prove every n in 0..kept_count(signal.size * up, change.ratio.down) {
    tap = taps.values.get(taps.delay + n * change.ratio.down - at * up) else 0
    rate_model.output(setup, signal, n)
      == model.rounded(Int(tap) * signal[at] * up, taps.fraction_bits)
  } by {
    (phase, newest) = (rate_model.phase(setup.timing(), n), rate_model.newest(setup.timing(), n))
    click_meets_one_tap(taps.values, up, signal, at, phase, newest)
  }
}

proof fn click_meets_one_tap(taps: [i32], up: Count, signal: [i16], at: Int, tap: Int, k: Int) {
  require tap >= 0, 0 <= at < signal.size, every i, reading in signal { i == at or reading == 0 }
  decreases taps.size - tap
  claim rate_model.sum_from(taps, up, signal, :silent, tap, k)
    == if at <= k { Int(taps.get(tap + (k - at) * up) else 0) * signal[at] } else { 0 }

  if tap < taps.size { click_meets_one_tap(taps, up, signal, at, tap + up, k - 1) }
}

// If it was asked for, an output whose taps cover only one value, counting the ends, is that value.
pub proof fn changed_steady_reading_is_exact(
  change: RateChange,
  ends: Ends,
  pieces: [List<i16>],
  n: Size,
  reading: i16,
) {
  spec signal = pieces.flat_map(piece => piece)
  spec (taps, up, moment) = (change.taps, change.ratio.up, n * change.ratio.down)
  spec oldest = (moment - taps.delay).ceil_div(up)

  require change.request.exact_steady_readings
  require every k in oldest..=(moment + taps.delay).floor_div(up) {
    rate_model.reading_at(signal, ends, 0, k) == reading
  }

  claim if changed(change, ends, pieces) returns out and n < out.size { out[n] == reading }

  timing = Setup { taps, ratio: change.ratio, ends }.timing()
  (phase, newest) = (rate_model.phase(timing, n), rate_model.newest(timing, n))
  steady_phase_sum(taps.values, up, signal, ends, reading, phase, newest, oldest)
  Steady { gain: 1, up }.gives_exactly(taps, phase, reading)
}

// So with held ends, a steady signal is exact from its first output to its last.
pub proof fn held_steady_signal_is_exact(
  change: RateChange,
  pieces: [List<i16>],
  n: Size,
  reading: i16,
) {
  spec signal = pieces.flat_map(piece => piece)

  require change.request.exact_steady_readings, every value in signal { value == reading }

  claim if changed(change, :held, pieces) returns out and n < out.size { out[n] == reading }

  if signal.size > 0 {
    changed_steady_reading_is_exact(change, :held, pieces, n, reading)
  }
}

// Whatever was asked, an output whose taps cover only one value, counting the ends, is that value
// times a gain that's within the ripple, rounded once.
pub proof fn changed_steady_reading_is_within_ripple(
  change: RateChange,
  ends: Ends,
  pieces: [List<i16>],
  n: Size,
  reading: i16,
) {
  spec signal = pieces.flat_map(piece => piece)
  spec (taps, up, moment) = (change.taps, change.ratio.up, n * change.ratio.down)
  spec oldest = (moment - taps.delay).ceil_div(up)
  spec sum = phase_sum(taps.values, up, (moment + taps.delay).floor_mod(up))

  require every k in oldest..=(moment + taps.delay).floor_div(up) {
    rate_model.reading_at(signal, ends, 0, k) == reading
  }

  claim is_sum_within(sum, change.scale(), change.request.ripple_db)
  claim if changed(change, ends, pieces) returns out and n < out.size {
    out[n] == model.rounded(sum * reading * up, taps.fraction_bits)
  }

  timing = Setup { taps, ratio: change.ratio, ends }.timing()
  (phase, newest) = (rate_model.phase(timing, n), rate_model.newest(timing, n))
  steady_phase_sum(taps.values, up, signal, ends, reading, phase, newest, oldest)
}

proof fn steady_phase_sum(
  taps: [i32],
  up: Count,
  signal: [i16],
  ends: Ends,
  reading: i16,
  tap: Int,
  k: Int,
  oldest: Int,
) {
  require tap + (k + 1 - oldest) * up >= taps.size
  require every i in oldest..=k { rate_model.reading_at(signal, ends, 0, i) == reading }
  decreases taps.size - tap
  claim rate_model.sum_from(taps, up, signal, ends, tap, k) == phase_sum(taps, up, tap) * reading

  if 0 <= tap < taps.size {
    steady_phase_sum(taps, up, signal, ends, reading, tap + up, k - 1, oldest)
  }
}

// Like `changed`, for floats.
pub fn floats_changed(change: RateChange, ends: Ends, pieces: [List<F64>]) -> List<F64> {
  spec signal = pieces.flat_map(piece => piece)
  spec setup = Setup { taps: change.taps, ratio: change.ratio, ends }
  claim result.size == kept_count(signal.size * change.ratio.up, change.ratio.down)
  claim every n, value in result { identical(value, rate_float_model.output(setup, signal, n)) }

  var stream = change.float_stream(ends), out = List<F64>()
  for done, piece in pieces {
    invariant identical(stream.signal(), pieces[..done].flat_map(each => each))
      and stream.setup == setup

    proof rate_float_model.appends_alike(
      out,
      [],
      setup,
      stream.signal(),
      stream.signal() + piece,
      0,
    )
    stream.push(piece, edit out)
  }

  stream.finish(edit out)
  out
}

pub proof fn float_change_ignores_split(
  change: RateChange,
  ends: Ends,
  a: [List<F64>],
  b: [List<F64>],
) {
  require identical(a.flat_map(piece => piece), b.flat_map(piece => piece))
  claim if floats_changed(change, ends, a) returns first
      and floats_changed(change, ends, b) returns second {
    identical(first, second)
  }
}

// True if the taps of output `n` cover a place where two signals differ, counting any held ends.
pub spec fn covers_a_difference(
  change: RateChange,
  ends: Ends,
  a: [F64],
  b: [F64],
  n: Int,
) -> Bool {
  (moment, reach, up) = (n * change.ratio.down, change.taps.delay, change.ratio.up)
  any k in (moment - reach).ceil_div(up)..=(moment + reach).floor_div(up) {
    not identical(rate_model.reading_at(a, ends, 0.0, k), rate_model.reading_at(b, ends, 0.0, k))
  }
}

// A reading, even one that isn't finite, affects only the outputs whose taps cover it.
pub proof fn float_change_reaches_no_further(
  change: RateChange,
  ends: Ends,
  a: List<F64>,
  b: List<F64>,
) {
  require a.size == b.size
  claim if floats_changed(change, ends, [a]) returns first
      and floats_changed(change, ends, [b]) returns second {
    first.size == second.size and every n in 0..first.size {
      covers_a_difference(change, ends, a, b, n) or identical(first[n], second[n])
    }
  }

  setup = Setup { taps: change.taps, ratio: change.ratio, ends }
  prove every n in 0..kept_count(a.size * change.ratio.up, change.ratio.down) {
    if not covers_a_difference(change, ends, a, b, n) {
      identical(rate_float_model.output(setup, a, n), rate_float_model.output(setup, b, n))
    }
  } by {
    (phase, newest) = (rate_model.phase(setup.timing(), n), rate_model.newest(setup.timing(), n))
    oldest = (n * change.ratio.down - change.taps.delay).ceil_div(change.ratio.up)
    rate_float_model.same_readings(setup, a, b, phase, newest, 1, oldest)
  }
}
