import random
import ./plain

fn streamed(taps: Taps, keep_every: Count, pieces: [List<F64>]) -> List<F64> {
  var stream = FloatStream.new(taps, keep_every), out = List<F64>()
  for piece in pieces { stream.push(piece, edit out) }
  stream.finish(edit out)
  out
}

test "whole samples give the plain output, before its rounding" (seed: u32) {
  var rng = random.new(seed)
  taps = plain.any_taps(edit rng)
  keep_every = 1 + rng.below(1 << rng.below(7))
  signal = plain.noise(edit rng, rng.below(300 * min(keep_every, 8)))

  // These sums all fit in a float's 53 bits, so they're exact.
  sums = plain.every_nth(plain.convolve(taps.values, 0, signal), keep_every)
  expect streamed(taps, keep_every, plain.pieces(edit rng, signal.map(sample => F64(sample))))
    == sums.map(sum => F64(sum) / F64(1 << taps.fraction_bits))
}

test "sums that are rounded come out the same, however the input is split" (seed: u32) {
  var rng = random.new(seed)
  taps = plain.any_taps(edit rng)
  keep_every = rng.between(1, 5)
  signal = List.filled_by(700, _ => rng.normal())
  whole = streamed(taps, keep_every, [signal])
  expect streamed(taps, keep_every, signal.map(sample => [sample].list())) == whole
  expect streamed(taps, keep_every, plain.pieces(edit rng, signal)) == whole
}

test "a piece of several parts is filtered whole" {
  keep_every = each(1, 3, 50, 8193, 1 << 56)
  ramp = List.filled_by(2 * 8192 + 77, i => F64(i))
  delayed_half = [0.0] + ramp.map(sample => sample / 2.0) + [0.0]
  expect streamed(Taps.mirrored([1, 0], 1), keep_every, [ramp])
    == plain.every_nth(delayed_half, keep_every)
}

test "a sample that isn't a number spoils only the outputs that cover it" {
  var signal = List.filled(100, 1.0)
  signal[40] = F64.nan()
  for n, value in streamed(Taps.mirrored([2, 1], 2), 1, [signal]) {
    expect value.is_nan() == (40 <= n <= 42)
  }
}
