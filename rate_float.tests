import random
import ./plain

fn streamed(taps: Taps, ratio: Ratio, ends: Ends, pieces: [List<F64>]) -> List<F64> {
  var stream = FloatRateStream.new(taps, ratio, ends), out = List<F64>(), pushed = 0
  for piece in pieces {
    stream.push(piece, edit out)
    pushed += piece.size

    // Just the outputs whose last tap is before the next reading have come.
    expect out.size == max(pushed * ratio.up - taps.delay, 0).ceil_div(ratio.down)
  }

  stream.finish(edit out)
  out
}

fn any_size(edit rng: random.Rng, ratio: Ratio) -> Size {
  rng.below(200 * ratio.down / ratio.up + 3)
}

test "doubling the rate by straight lines, worked by hand" {
  (lines, double) = (Taps.mirrored([2, 1], 2), Ratio { up: 2, down: 1 })
  expect streamed(lines, double, :silent, [[], [1.0], [2.0]]) == [1.0, 1.5, 2.0, 1.0]
  expect streamed(lines, double, :held, [[], [1.0], [2.0]]) == [1.0, 1.5, 2.0, 2.0]
  expect streamed(lines, double, each(Ends.all), [[]]) == []
}

// Small whole readings make every sum exact, in whatever order it's added.
test "any taps, ratio, ends and pieces give the plain sum" (seed: u32) {
  var rng = random.new(seed)
  (taps, ratio, ends) = (plain.any_taps(edit rng), plain.any_ratio(edit rng), each(Ends.all))
  signal = List.filled_by(any_size(edit rng, ratio), _ => F64(rng.between(-500, 500)))
  expect streamed(taps, ratio, ends, plain.pieces(edit rng, signal))
    == plain.change_float_rate(taps, ratio, ends, signal)
}

test "sums that round are the same for any split, and near the plain ones" (seed: u32) {
  var rng = random.new(seed)
  (taps, ratio, ends) = (plain.any_taps(edit rng), plain.any_ratio(edit rng), each(Ends.all))
  signal = List.filled_by(any_size(edit rng, ratio), _ => rng.float() - 0.5)
  out = streamed(taps, ratio, ends, [signal])
  expect streamed(taps, ratio, ends, plain.pieces(edit rng, signal)).map(x => x.bits())
    == out.map(x => x.bits())
  for n, value in plain.change_float_rate(taps, ratio, ends, signal) {
    expect out[n].is_near(value, 1e-12)
  }
}

test "a reading that isn't finite spoils just the outputs whose taps cover it" (seed: u32) {
  var rng = random.new(seed)
  (taps, ratio, ends) = (plain.any_taps(edit rng), plain.any_ratio(edit rng), each(Ends.all))
  var signal = List.filled(1 + any_size(edit rng, ratio), 1.0)
  signal[each(0, rng.below(signal.size), signal.size - 1)] = each(F64.nan(), F64.infinity())
  out = streamed(taps, ratio, ends, plain.pieces(edit rng, signal))
  for n, value in plain.change_float_rate(taps, ratio, ends, signal) {
    expect if value.is_finite() { out[n] == value } else { not out[n].is_finite() }
  }
}
