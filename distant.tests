import random
import ./plain
import ./window { Windows }

// A stream would choose another method for most of these, since they have few taps.
fn expect_plain_output(taps: Taps, spacing: Count, pieces: [List<i16>]) {
  var method = Distant.new(taps, spacing), out = List<i32>()
  var windows = Windows<i16>.new(method.window_size, spacing, 0)
  signal = pieces.flatten()
  for piece in pieces {
    windows.add(piece)
    count = windows.ready()
    next: ProofOnly<Cursor> = proof_only(Cursor { signal, now: out.size * spacing })
    if count > 0 { method.filter(windows.upcoming(), count, edit out, next) }
    windows.advance(count)
  }

  full = plain.convolve(taps.values, taps.fraction_bits, signal)
  expect out.map(value => Int(value)) == plain.every_nth(full[..signal.size], spacing)
}

test "any taps, pieces and spacing give the plain output" (seed: u32) {
  var rng = random.new(seed)
  taps = plain.any_taps(edit rng)
  spacing = 1 + rng.below(1 << rng.below(8))
  expect_plain_output(taps, spacing, plain.pieces(edit rng, plain.noise(edit rng, rng.below(800))))
}

test "every number of periods at a time gives the plain output" {
  var rng = random.new(1)
  taps = Taps.mirrored(List.filled_by(each(20, 70, 100), i => i32(9_000_000 / (1 + i * i))), 24)
  expect_plain_output(taps, 3, List.filled_by(16, periods => plain.noise(edit rng, 3 * periods)))
}

test "the loudest input doesn't wrap, even in a period of several stretches" {
  // Each digit of these is as large as a digit can be, or makes a column just light or just heavy.
  tap = each(i32(-0x2080_8080), 0x1f7f_7f7f, -128, -129, 32_767, -32_768)
  spacing = each(2, 509, 1021)
  taps = Taps.mirrored(List.filled(520, tap), 30)
  expect_plain_output(taps, spacing, [List.filled(1022, i16(-32_768))])
}

test "a lane that's full takes the loudest input, and one that would be heavier is split" {
  // The 49 samples of a period meet five taps that add up to the limit, or to one more.
  extra = each(i32(0), 1)
  half = List.filled_by(221, i => if i <= 2 { -13_107 - extra * i32(Int(i == 0)) } else { 0 })
  taps = Taps.mirrored(half, 15)
  expect Distant.new(taps, 49).stretches[0].layers.size == 1 + extra
  expect_plain_output(taps, 49, [List.filled(500, each(i16(-32_768), 32_767))])
}
