import random
import ./plain

fn streamed(taps: Taps, keep_every: Count, pieces: [List<F64>]) -> List<F64> {
  var stream = FloatStream.new(taps, keep_every), out = List<F64>()
  for piece in pieces { stream.push(piece, edit out) }
  stream.finish(edit out)
  out
}

test "whole samples give the plain output, before its rounding" (seed: u32) {
  var rng = random.new(seed)
  taps = plain.any_taps(edit rng)
  keep_every = 1 + rng.below(1 << rng.below(7))
  signal = plain.noise(edit rng, rng.below(300 * min(keep_every, 8)))

  // These sums all fit in a float's 53 bits, so they're exact.
  sums = plain.every_nth(plain.convolve(taps.values, 0, signal), keep_every)
  expect streamed(taps, keep_every, plain.pieces(edit rng, signal.map(sample => F64(sample))))
    == sums.map(sum => F64(sum) / F64(1 << taps.fraction_bits))
}

test "sums that are rounded come out the same, however the input is split" (seed: u32) {
  var rng = random.new(seed)
  taps = plain.any_taps(edit rng)
  keep_every = rng.between(1, 5)
  signal = List.filled_by(700, _ => rng.normal())
  whole = streamed(taps, keep_every, [signal])
  expect streamed(taps, keep_every, signal.map(sample => [sample].list())) == whole
  expect streamed(taps, keep_every, plain.pieces(edit rng, signal)) == whole
}

test "a piece of several parts is filtered whole" {
  keep_every = each(1, 3, 50, 8193, 1 << 56)
  ramp = List.filled_by(2 * 8192 + 77, i => F64(i))
  delayed_half = [0.0] + ramp.map(sample => sample / 2.0) + [0.0]
  expect streamed(Taps.mirrored([1, 0], 1), keep_every, [ramp])
    == plain.every_nth(delayed_half, keep_every)
}

test "a sample that isn't a number spoils only the outputs that cover it" {
  var signal = List.filled(100, 1.0)
  signal[40] = F64.nan()
  for n, value in streamed(Taps.mirrored([2, 1], 2), 1, [signal]) {
    expect value.is_nan() == (40 <= n <= 42)
  }
}

fn expect_plain_bits(taps: Taps, keep_every: Count, pieces: [List<F64>]) {
  expect streamed(taps, keep_every, pieces).map(value => value.bits())
    == plain.convolve_floats(taps.weights(), pieces.flatten(), keep_every)
      .map(value => value.bits())
}

test "any samples give the plain output, to the last bit" (seed: u32) {
  var rng = random.new(seed)
  taps = plain.any_taps(edit rng)
  keep_every = 1 + rng.below(1 << rng.below(9))
  odd_ones = [F64.nan(), F64.infinity(), -F64.infinity(), F64.max_value(), -5e-324, -0.0]
  scale = if rng.chance(0.2) { 1e-323 } else { 1.0 }
  signal = List.filled_by(rng.below(1200), _ => {
    if rng.chance(0.004) { odd_ones[rng.below(odd_ones.size)] } else { scale * rng.normal() }
  })

  expect_plain_bits(taps, keep_every, plain.pieces(edit rng, signal))
}

test "lists of taps of every length give the plain output, to the last bit" {
  var rng = random.new(4)
  delay = each(0..=70)
  taps = Taps.mirrored(List.filled_by(delay + 1, _ => i32.wrap(rng.next())), 30)
  var signal = List.filled_by(400, _ => rng.normal())
  signal[200] = F64.nan()
  expect_plain_bits(taps, each(1, 2), [
    signal[..70].list(),
    signal[70..75].list(),
    signal[75..].list(),
  ])
}

test "one or two samples at a time give the plain output, to the last bit" {
  var rng = random.new(5)
  taps = Taps.mirrored(List.filled_by(each(1, 4, 17, 33, 60), _ => i32.wrap(rng.next())), 30)
  var pieces = List.filled_by(400, _ => List.filled_by(rng.between(1, 2), _ => rng.normal()))
  pieces[100] = [F64.nan(), 1.0, 2.0]
  expect_plain_bits(taps, each(1, 2, 3, 20), pieces)
}

test "what's already in the output list stays" {
  var stream = FloatStream.new(Taps.mirrored([0, 1], 1), each(1, 2, 50)), out: List<F64> = [7.0]
  stream.push([10.0], edit out)
  expect out == [7.0, 5.0]
}
