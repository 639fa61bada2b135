import random
import ./plain

fn streamed(taps: Taps, ratio: Ratio, ends: Ends, pieces: [List<i16>]) -> List<Int> {
  var stream = RateStream.new(taps, ratio, ends), out = List<i32>(), pushed = 0
  for piece in pieces {
    stream.push(piece, edit out)
    pushed += piece.size

    // Just the outputs whose last tap is before the next reading have come.
    expect out.size == max(pushed * ratio.up - taps.delay, 0).ceil_div(ratio.down)
  }

  stream.finish(edit out)
  out.map(value => Int(value))
}

fn expect_plain_output(taps: Taps, ratio: Ratio, ends: Ends, pieces: [List<i16>]) {
  expect streamed(taps, ratio, ends, pieces)
    == plain.change_rate(taps, ratio, ends, pieces.flatten())
}

test "doubling the rate by straight lines, worked by hand" {
  (lines, double) = (Taps.mirrored([2, 1], 2), Ratio { up: 2, down: 1 })
  expect streamed(lines, double, :silent, [[], [4, 8], [-12]]) == [4, 6, 8, -2, -12, -6]
  expect streamed(lines, double, :held, [[], [4, 8], [-12]]) == [4, 6, 8, -2, -12, -12]
  expect streamed(lines, double, each(Ends.all), [[]]) == []
}

test "an output is scaled before it's rounded, and halves go up" {
  expect streamed(Taps.mirrored([1], 2), Ratio { up: 2, down: 1 }, :silent, [[-3, -1, 1, 3]])
    == [-1, 0, 0, 0, 1, 0, 2, 0]
}

test "any taps, ratio, ends and pieces give the plain output" (seed: u32) {
  var rng = random.new(seed)
  taps = plain.any_taps(edit rng)
  ratio = plain.any_ratio(edit rng)
  signal = plain.noise(edit rng, rng.below(300 * ratio.down / ratio.up + 3))
  expect_plain_output(taps, ratio, each(Ends.all), plain.pieces(edit rng, signal))
}

test "a piece of several parts gives the plain output" {
  var rng = random.new(1)
  taps = Taps.mirrored([300_000, -70_000, 900, 17], 20)
  ratio = Ratio { up: 3, down: each(2, 1025, 1 << 56) }
  expect_plain_output(taps, ratio, each(Ends.all), [plain.noise(edit rng, 2 * 1024 + 77)])
}

test "the loudest input for a long list of taps neither wraps nor clips" (seed: u32) {
  var rng = random.new(seed)
  bits = rng.between(14, 30)
  top = 1 << rng.between(6, bits)
  half = List.filled_by(rng.between(1, 700), _ => i32(rng.between(-top, top)))
  taps = Taps.mirrored(half, bits)

  // The taps of output 1 cover the first of these, and those of output 3 the second.
  loudest = plain.loudest(taps)
  ratio = Ratio { up: 1, down: loudest.size }
  lead = plain.noise(edit rng, taps.delay + 1)
  signal = lead + loudest + loudest + loudest.map(reading => ~reading)
  expect_plain_output(taps, ratio, :silent, [signal])
}

test "the loudest taps that are allowed take an output to the edge of an i32" {
  (taps, ratio) = (Taps.mirrored([-43_690], 1), Ratio { up: 3, down: 1 })
  expect output_range.keeps_rate_change_in_range(taps, 3)
  expect not output_range.keeps_rate_change_in_range(Taps.mirrored([-43_691], 1), 3)
  expect streamed(taps, ratio, :silent, [[-32_768]]) == [(1 << 31) - 32_768, 0, 0]
}

test "what's already in the output list stays" {
  var stream = RateStream.new(Taps.mirrored([1], 1), Ratio { up: 1, down: 1 }, :silent)
  var out: List<i32> = [7]
  stream.push([10], edit out)
  expect out == [7, 5]
}
