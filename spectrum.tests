// The whole grid, put together from its combs.
fn gains(taps: Taps) -> List<F64> {
  var grid = List.filled(grid_size(taps) / 2 + 1, F64.nan())
  _ = scan(taps, comb => {
    for tooth, gain in comb.gains { grid[comb.first + tooth * comb.spacing] = gain }
  })

  grid
}

type Tail = List<i16> where it.size <= 20

test "the fast transform agrees with the gain at each frequency" (middle: i16, rest: Tail) {
  taps = Taps.mirrored(([middle] + rest).map(value => i32(value)), 15)
  grid = gains(taps)
  expect grid.size > 8 * taps.values.size
  for i, gain in grid {
    expect gain.is_near(taps.gain(0.5 * F64(i) / F64(grid.size - 1)), 1e-12)
  }
}

test "the rough peak is close below the whole grid's" (middle: i16, rest: Tail) {
  taps = Taps.mirrored(([middle] + rest).map(value => i32(value)), 15)
  peak = gains(taps).map(gain => gain.abs()).max() else panic("a grid has points")
  expect rough_peak(taps) <= peak <= 1.09 * rough_peak(taps)
}

data Complex { re: F64, im: F64 }

// The textbook transform, of all the points at once and with nothing left out.
fn plain_gains(taps: Taps) -> List<F64> {
  size = 1 << (16 * taps.values.size - 1).bit_width()
  var points = List.filled(size, Complex { re: 0.0, im: 0.0 })
  for offset, weight in taps.weights()[taps.delay..] {
    points[offset].re = if offset == 0 { weight } else { 2.0 * weight }
  }

  turns = List.filled_by(size / 2, k => {
    angle = tau * F64(k) / F64(size)
    Complex { re: angle.cos(), im: -angle.sin() }
  })

  var transformed = copy points
  plain_transform(points, 0, turns, edit transformed)
  transformed[..size / 2 + 1].map(point => point.re)
}

fn plain_transform(points: [Complex], first: Size, turns: [Complex], edit out: [Complex]) {
  if out.size <= 1 {
    out[0] = points[first]
    return
  }

  half = out.size / 2
  stride = points.size / out.size
  plain_transform(points, first, turns, edit out[..half])
  plain_transform(points, first + stride, turns, edit out[half..])
  for k in 0..half {
    (even, odd, turn) = (out[k], out[half + k], turns[k * stride])
    re = odd.re * turn.re - odd.im * turn.im
    im = odd.re * turn.im + odd.im * turn.re
    out[k] = Complex { re: even.re + re, im: even.im + im }
    out[half + k] = Complex { re: even.re - re, im: even.im - im }
  }
}

test "the gains are the textbook transform's, to the last bit" {
  delay = each(0, 1, 2, 3, 4, 7, 8, 15, 16, 31, 32, 63, 64, 100, 300)
  taps = Taps.mirrored(List.filled_by(delay + 1, i => i32.wrap((i + 1) * 2_654_435_761)), 30)
  expect gains(taps) == plain_gains(taps)
}

test "the turns are those of the whole grid, in order" (middle: i16, rest: Tail) {
  taps = Taps.mirrored(([middle] + rest).map(value => i32(value)), 15)
  grid = plain_gains(taps)
  var turns = List<Turn>()
  for i in 1..grid.size - 1 {
    (rise, next_rise) = (grid[i] - grid[i - 1], grid[i + 1] - grid[i])
    if rise != 0.0 and rise.sign() * next_rise <= 0.0 {
      turns.push(Turn { position: i, gain: grid[i] })
    }
  }

  expect scan(taps, _ => {}) == turns
}
