import random
import ./pairs { lanes }
import ./plain
import ./row_layout { Shape, Steps }

fn streamed(taps: Taps, keep_every: Count, pieces: [List<i16>]) -> List<Int> {
  var stream = Stream.new(taps, keep_every), out = List<i32>(), pushed = 0
  for piece in pieces {
    stream.push(piece, edit out)
    pushed += piece.size
    expect out.size == pushed.ceil_div(keep_every)  // No output is held back.
  }

  stream.finish(edit out)
  out.map(value => Int(value))
}

fn expect_plain_output(taps: Taps, keep_every: Count, pieces: [List<i16>]) {
  full = plain.convolve(taps.values, taps.fraction_bits, pieces.flatten())
  expect streamed(taps, keep_every, pieces) == plain.every_nth(full, keep_every)
}

test "a short signal, worked by hand" {
  smooth = Taps.mirrored([2, 1], 2)
  expect streamed(smooth, 1, [[4, 8], [], [-12]]) == [1, 4, 2, -4, -3]
  expect streamed(smooth, 2, [[4], [8], [-12]]) == [1, 2, -3]
}

test "halves round up" {
  expect streamed(Taps.mirrored([1], 1), 1, [[-3, -1, 1, 3]]) == [-1, 0, 1, 2]
}

test "any taps, pieces and step give the plain output" (seed: u32) {
  var rng = random.new(seed)
  taps = plain.any_taps(edit rng)
  keep_every = 1 + rng.below(1 << rng.below(7))
  signal = plain.noise(edit rng, rng.below(300 * min(keep_every, 8)))
  expect_plain_output(taps, keep_every, plain.pieces(edit rng, signal))
}

test "the loudest possible input neither wraps nor clips" {
  // These are too large for one layer of digits.
  half = each([i32(32_767), -16_384], [32_766, -16_385], [1 << 30, -(1 << 30)], [-32_767, -16_384])
  taps = Taps.mirrored(half, if half[0] > 32_767 { 30 } else { 1 })
  loudest = plain.loudest(taps)
  signal = loudest.repeat(40) + loudest.map(sample => ~sample).repeat(40)
  expect_plain_output(taps, 1, [signal])
  expect_plain_output(taps, 1, signal.map(sample => [sample].list()))
}

// The load on the heaviest lane of each run.
fn run_loads(steps: Steps) -> List<Int> {
  steps.runs.map(run => {
    var loads = [0; lanes]
    for step in steps.weights[run.first..run.end] {
      for lane in 0..lanes {
        for pair in [step[0][lane], step[1][lane]] {
          loads[lane] += Int(i16.wrap(pair)).abs() + Int(i16.wrap(pair >> 16)).abs()
        }
      }
    }

    loads.max() else 0
  })
}

test "a full run, after the largest fraction, takes a lane to the top of an i32 in every method" {
  (keep_every, across, gap) = each((1, 8, 8), (3, 4, 8), (100, 1, 32))

  // Taps that are 64 apart share a lane, and five of these fill a run.
  taps = Taps.mirrored(List.filled_by(321, i => i32(if i % 64 == 0 { -13_107 } else { 0 })), 15)
  expect run_loads(Steps.of(taps, Shape { across: across, spacing: keep_every, gap: gap }))
    == [65_535, 65_535, 13_107]

  // With the half that rounds, this one sample leaves a fraction of 32,767 from the first run.
  oldest = i16(16_379)
  expect (16_384 - 13_107 * Int(oldest)).floor_mod(32_768) == 32_767
  lead = (taps.values.size - 1).round_up(keep_every) - (taps.values.size - 1)
  window = [oldest].list() + List.filled(319, i16(0)) + List.filled(321, each(i16(-32_768), 32_767))
  signal = List.filled(lead, i16(0)) + window
  expect_plain_output(taps, keep_every, [signal])
  expect_plain_output(taps, keep_every, signal.map(sample => [sample].list()))
}

test "a piece of several parts gives the plain output" {
  var rng = random.new(1)
  taps = Taps.mirrored([300_000, -70_000, 900], each(19, 20))
  keep_every = each(1, 2, 3, 50, 8193, 1 << 56)
  expect_plain_output(taps, keep_every, [plain.noise(edit rng, 2 * 8192 + 77)])
}

test "what's already in the output list stays" {
  var stream = Stream.new(Taps.mirrored([1], 1), 1), out: List<i32> = [7]
  stream.push([10], edit out)
  expect out == [7, 5]
}

test "every size of batch gives the plain output" {
  var rng = random.new(2)
  taps = Taps.mirrored([each(i32(9000), 900_000), -7000, 900], 20)
  keep_every = each(1, 2, 3, 9)
  pieces = List.filled_by(140, outputs => plain.noise(edit rng, outputs * keep_every))
  expect_plain_output(taps, keep_every, pieces)
}

test "every number of rows gives the plain output" {
  var rng = random.new(3)
  taps = Taps.mirrored(List.filled_by(40, i => i32(900_000 / (1 + i * i * i))), 20)
  expect_plain_output(taps, 1, List.filled_by(19, n => plain.noise(edit rng, 16 * n + 5)))
}

test "the loudest input for a long list of taps neither wraps nor clips" (seed: u32) {
  var rng = random.new(seed)
  bits = rng.between(14, 30)
  top = 1 << rng.between(8, bits)
  taps = Taps.mirrored(List.filled_by(rng.between(1, 150), _ => i32(rng.between(-top, top))), bits)
  keep_every = 1 + rng.below(1 << rng.below(8))

  // Each of the two loudest windows ends at a sample that's kept.
  size = taps.values.size
  loudest = plain.loudest(taps)
  lead = plain.noise(edit rng, size.round_up(keep_every) - size)
  signal = [i16(0)] + lead + loudest + lead + loudest.map(sample => ~sample)
  expect_plain_output(taps, keep_every, [signal])
  expect_plain_output(taps, keep_every, plain.pieces(edit rng, signal))
}

test "the methods on both sides of each choice give the plain output" {
  var rng = random.new(4)
  taps = Taps.mirrored(List.filled_by(200, i => i32(2_000_000 / (1 + i * i) - 900 * (i % 3))), 22)
  keep_every = each(distant_spacing - 1, distant_spacing, 49, 50)
  expect_plain_output(taps, keep_every, plain.pieces(edit rng, plain.noise(edit rng, 2500)))
}
