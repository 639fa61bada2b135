// Works out the gain of a list of taps at many frequencies at once, by a fast Fourier transform.

import math { tau }
import ./taps { Taps }

// The response of n taps has a ripple about every 1/n cycles per sample, and the ripples beside a
// transition are up to four times narrower. This puts several points on each.
const points_per_tap = 16

data Complex { re: F64, im: F64 }

// The gains at evenly spaced frequencies, from 0 to half the sample rate inclusive.
internal fn gains(taps: Taps) -> List<F64> {
  size = 1 << (points_per_tap * taps.values.size - 1).bit_width()

  // By symmetry, the gain is the real part of the transform of one half, with each pair doubled.
  var points = List.filled(size, Complex { re: 0.0, im: 0.0 })
  for offset, weight in taps.weights()[taps.delay..] {
    points[offset].re = if offset == 0 { weight } else { 2.0 * weight }
  }

  turns = List.filled_by(size / 2, k => {
    angle = tau * F64(k) / F64(size)
    Complex { re: angle.cos(), im: -angle.sin() }
  })

  var transformed = copy points
  transform(points, 0, turns, edit transformed)
  transformed[..size / 2 + 1].map(point => point.re)
}

// Transforms `out.size` of the points, evenly spaced from `first`. Both sizes are powers of two,
// and `turns` holds the first half of the roots of unity for all of the points.
fn transform(points: [Complex], first: Size, turns: [Complex], edit out: [Complex]) {
  claim terminates
  decreases out.size

  if out.size <= 1 {
    out[0] = points[first]
    return
  }

  half = out.size / 2
  stride = points.size / out.size
  transform(points, first, turns, edit out[..half])
  transform(points, first + stride, turns, edit out[half..])
  for k in 0..half {
    (even, odd, turn) = (out[k], out[half + k], turns[k * stride])
    re = odd.re * turn.re - odd.im * turn.im
    im = odd.re * turn.im + odd.im * turn.re
    out[k] = Complex { re: even.re + re, im: even.im + im }
    out[half + k] = Complex { re: even.re - re, im: even.im - im }
  }
}
