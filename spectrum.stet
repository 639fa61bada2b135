// Works out the gain of a list of taps at many frequencies at once, by a fast Fourier transform.
//
// The taps fill only a small share of the transform's points, and the rest are zeros. So its first
// passes would change nothing, and the later ones never mix two frequencies unless they're a
// multiple of `spacing` apart. Each such comb of frequencies gets a short transform of its own.

import math { tau }
import ./taps { Taps }
import ./window { Count }

// The response of n taps has a ripple about every 1/n cycles per sample, and the ripples beside a
// transition are up to four times narrower. This puts several points on each.
const points_per_tap = 16

// Complex numbers, with their two parts in separate lists so that loops over them are vectorized.
type Points { re: List<F64>, im: List<F64> } where re.size == im.size

fn Points.zeros(size: Size) -> Points {
  Points { re: List.filled(size, 0.0), im: List.filled(size, 0.0) }
}

// The gains at every `spacing`th point of the grid, from position `first`.
internal data Comb { first: Size, spacing: Count, gains: [F64] }

// A point of the grid at which the gain stops rising or stops falling.
internal data Turn { position: Size, gain: F64 }

// The grid has this many points from 0 up to the sample rate.
internal fn grid_size(taps: Taps) -> Size {
  1 << (points_per_tap * taps.values.size - 1).bit_width()
}

// Shows `visit` each point of the grid from 0 to half the sample rate inclusive, a comb at a time,
// so that the whole grid is never stored. It returns the turns between those two ends, in order.
internal fn scan(taps: Taps, visit: fn(Comb)) -> List<Turn> {
  var transform = Transform.new(taps), turns = List<Turn>()
  spacing = transform.spacing

  // A point's neighbors are in the combs beside its own. Two more combs complete those, and they're
  // the first two again, without their first teeth.
  opening = [transform.gains(taps, 0), transform.gains(taps, 1)]
  var before = List<F64>(), middle = List<F64>()
  for first in 0..spacing + 2 {
    after = if first < 2 {
      opening[first]
    } else if first < spacing {
      transform.gains(taps, first)
    } else {
      opening[first - spacing][1..].list()
    }

    if first < spacing { visit(Comb { first, spacing, gains: after }) }
    if first >= 2 {
      for tooth in 0..after.size {
        if is_turning(before[tooth], middle[tooth], after[tooth]) {
          turns.push(Turn { position: first - 1 + tooth * spacing, gain: middle[tooth] })
        }
      }
    }

    (before, middle) = (middle, after)
  }

  turns.sort_by_int(turn => turn.position)
  turns
}

// The size of the largest gain, from a quarter of the grid. The true one is at most 9% more.
internal fn rough_peak(taps: Taps) -> F64 {
  var transform = Transform.new(taps), peak = 0.0
  for first in 0..transform.spacing by 4 {
    for gain in transform.gains(taps, first) { peak = max(peak, gain.abs()) }
  }

  peak
}

fn is_turning(before: F64, middle: F64, after: F64) -> Bool {
  (middle > before and middle >= after) or (middle < before and middle <= after)
}

// Working space for the transform of one comb.
type Transform { spacing: Count, order: List<u32>, points: Points, roots: Points }

fn Transform.new(taps: Taps) -> Transform {
  half = 1 << max(taps.delay.bit_width() - 1, 0)
  Transform {
    spacing: grid_size(taps) / (2 * half),
    order: bit_reversed(half),
    points: Points.zeros(2 * half),
    roots: Points.zeros(half),
  }
}

fn Transform.gains(edit self, taps: Taps, first: Size) -> List<F64> {
  claim terminates

  // By symmetry, the gain is the real part of the transform of one half, with each pair doubled.
  doubled = (2.0).ldexp(-taps.fraction_bits)
  for offset, tap in taps.values[taps.delay..] { @points.re[offset] = F64(tap) * doubled }
  @points.re[0] /= 2.0
  @points.re[taps.delay + 1..].fill(0.0)
  @points.im.fill(0.0)

  for pass in 0..@order.size.bit_width() {
    half = @order.size >> pass
    set_roots(edit @roots, @order[..1 << pass], first * half, @spacing, grid_size(taps))
    match half {
      1 => mix_short<1>(edit @points, @roots)
      2 => mix_short<2>(edit @points, @roots)
      4 => mix_short<4>(edit @points, @roots)
      else => mix_long(edit @points, @roots, half)
    }
  }

  // Only the first comb has a tooth at half the sample rate.
  List.filled_by(@order.size + Int(first == 0), tooth => {
    @points.re[if @order.get(tooth) is some(at) { 2 * Int(at) } else { 1 }]
  })
}

// The numbers below a power of two, in the order in which the transform leaves its results.
fn bit_reversed(size: Size) -> List<u32> {
  var order = List.filled(size, u32(0))
  for i in 1..size { order[i] = u32(order[i / 2] / 2 + i % 2 * size / 2) }
  order
}

// Sets a root of unity for each of `order`, counted in `size`ths of a turn from `first`.
simd fn set_roots(edit roots: Points, order: [u32], first: Size, spacing: Size, size: Size) {
  require order.size <= roots.re.size

  per_point = 1.0 / F64(size)  // This is exact, as the size is a power of two.
  for i, tooth in order {
    angle = tau * (F64(first) + F64(tooth) * F64(spacing)) * per_point
    (roots.re[i], roots.im[i]) = (angle.cos(), -angle.sin())
  }
}

// One pass, over blocks that are shorter than a vector. The lanes go across the blocks.
simd fn mix_short<half>(edit points: Points, roots: Points) {
  blocks = points.re.size / (2 * half)
  (roots_re, roots_im) = (roots.re[..blocks], roots.im[..blocks])
  for block in 0..blocks {
    for k in 0..half {
      at = 2 * half * block + k
      butterfly(edit points.re, edit points.im, at, at + half, roots_re[block], roots_im[block])
    }
  }
}

simd fn mix_long(edit points: Points, roots: Points, half: Size) {
  for block in 0..points.re.size / (2 * half) {
    edit re = points.re.chunk(block, 2 * half)
    edit im = points.im.chunk(block, 2 * half)
    (root_re, root_im) = (roots.re[block], roots.im[block])
    for k in 0..half { butterfly(edit re, edit im, k, half + k, root_re, root_im) }
  }
}

inline fn butterfly(
  edit re: [F64],
  edit im: [F64],
  even: Int,
  odd: Int,
  root_re: F64,
  root_im: F64,
) {
  turned_re = re[odd] * root_re - im[odd] * root_im
  turned_im = re[odd] * root_im + im[odd] * root_re
  (re[even], re[odd]) = (re[even] + turned_re, re[even] - turned_re)
  (im[even], im[odd]) = (im[even] + turned_im, im[even] - turned_im)
}
