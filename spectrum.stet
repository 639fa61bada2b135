// Works out the gain of a list of taps at many frequencies at once, by a fast Fourier transform.
//
// The taps fill only a small share of the transform's points, and the rest are zeros. So its first
// passes would change nothing, and the later ones never mix two frequencies unless they're a
// multiple of `spacing` apart. Each such comb of frequencies gets a short transform of its own.

import math { tau }
import ./taps { Taps }

// The response of n taps has a ripple about every 1/n cycles per sample, and the ripples beside a
// transition are up to four times narrower. This puts several points on each.
const points_per_tap = 16

// Complex numbers, with their two parts in separate lists so that loops over them are vectorized.
type Points { re: List<F64>, im: List<F64> } where re.size == im.size

fn Points.zeros(size: Size) -> Points {
  Points { re: List.filled(size, 0.0), im: List.filled(size, 0.0) }
}

// The gains at evenly spaced frequencies, from 0 to half the sample rate inclusive.
internal fn gains(taps: Taps) -> List<F64> {
  size = 1 << (points_per_tap * taps.values.size - 1).bit_width()
  comb_size = 2 << max(taps.delay.bit_width() - 1, 0)
  spacing = size / comb_size
  unit = (1.0).ldexp(-taps.fraction_bits)
  order = bit_reversed(comb_size / 2)

  var grid = List.filled(size / 2 + 1, 0.0)
  var points = Points.zeros(comb_size), turns = Points.zeros(comb_size / 2)
  for first in 0..spacing {
    // By symmetry, the gain is the real part of the transform of one half, with each pair doubled.
    points.re[taps.delay + 1..].fill(0.0)
    points.im.fill(0.0)
    for offset, tap in taps.values[taps.delay..] { points.re[offset] = F64(tap) * 2.0 * unit }
    points.re[0] /= 2.0

    for pass in 0..(comb_size - 1).bit_width() {
      half = comb_size >> (pass + 1)
      set_turns(edit turns, order[..1 << pass], first * half, spacing, size)
      match half {
        1 => mix_short<1>(edit points, turns)
        2 => mix_short<2>(edit points, turns)
        4 => mix_short<4>(edit points, turns)
        else => mix_long(edit points, turns, half)
      }
    }

    for i, tooth in order { grid[first + tooth * spacing] = points.re[2 * i] }
    if first == 0 { grid[size / 2] = points.re[1] }
  }

  grid
}

// The numbers below a power of two, in the order in which the transform leaves its results.
fn bit_reversed(size: Size) -> List<u32> {
  var order = List.filled(size, u32(0))
  for i in 1..size { order[i] = u32(order[i / 2] / 2 + i % 2 * size / 2) }
  order
}

// Sets a root of unity for each of `order`, counted in `size`ths of a turn from `first`.
simd fn set_turns(edit turns: Points, order: [u32], first: Size, spacing: Size, size: Size) {
  require order.size <= turns.re.size

  per_point = 1.0 / F64(size)  // This is exact, as the size is a power of two.
  for i, tooth in order {
    angle = tau * (F64(first) + F64(tooth) * F64(spacing)) * per_point
    (turns.re[i], turns.im[i]) = (angle.cos(), -angle.sin())
  }
}

// One pass, over blocks that are shorter than a vector. The lanes go across the blocks.
simd fn mix_short<half>(edit points: Points, turns: Points) {
  blocks = points.re.size / (2 * half)
  (turns_re, turns_im) = (turns.re[..blocks], turns.im[..blocks])
  for block in 0..blocks {
    for k in 0..half {
      at = 2 * half * block + k
      butterfly(edit points.re, edit points.im, at, at + half, turns_re[block], turns_im[block])
    }
  }
}

simd fn mix_long(edit points: Points, turns: Points, half: Size) {
  for block in 0..points.re.size / (2 * half) {
    edit re = points.re.chunk(block, 2 * half)
    edit im = points.im.chunk(block, 2 * half)
    (turn_re, turn_im) = (turns.re[block], turns.im[block])
    for k in 0..half { butterfly(edit re, edit im, k, half + k, turn_re, turn_im) }
  }
}

inline fn butterfly(
  edit re: [F64],
  edit im: [F64],
  even: Int,
  odd: Int,
  turn_re: F64,
  turn_im: F64,
) {
  turned_re = re[odd] * turn_re - im[odd] * turn_im
  turned_im = re[odd] * turn_im + im[odd] * turn_re
  (re[even], re[odd]) = (re[even] + turned_re, re[even] - turned_re)
  (im[even], im[odd]) = (im[even] + turned_im, im[even] - turned_im)
}
