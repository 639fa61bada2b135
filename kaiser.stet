// Proposes taps by Kaiser's method: the ideal filter, which is endless, is faded out by a window.
//
// Everything here is an estimate, and only a measurement says whether a proposal is good enough.
// Frequencies are in cycles per sample.

import math { pi, tau }
import ./request { Band }
import ./spectrum
import ./steady { Steady }
import ./taps { FractionBits, Taps, finest_bits }

// Kaiser found that the attenuation is about `base_db + db_per_cycle * transition * (taps - 1)`.
const base_db = 7.95
const db_per_cycle = 14.36

// Finer taps are slower to apply, but fewer bits than this are no faster.
internal const usual_bits = 14

// The delay, or half the length, that should give this attenuation. It isn't rounded.
internal fn delay_for(attenuation_db: F64, transition: F64) -> F64 {
  extra_delay_for(attenuation_db - base_db, transition)
}

// How much more delay should add this much attenuation.
internal fn extra_delay_for(extra_db: F64, transition: F64) -> F64 {
  extra_db / (2.0 * db_per_cycle * transition)
}

// Proposes `2 * delay + 1` taps that keep the `ideal` bands, whose edges are in the middle of the
// transitions. A longer list gets a steeper window and finer rounding, so that both errors shrink.
internal fn propose(
  ideal: [Band],
  transition: F64,
  delay: Size,
  least_bits: FractionBits = usual_bits,
  steady: Steady? = none,
) -> Taps {
  claim result.delay == delay and result.fraction_bits >= least_bits

  attenuation_db = base_db + 2.0 * db_per_cycle * transition * F64(delay)
  shape = window_shape(attenuation_db)
  window_peak = bessel_i0(shape)
  fades = List.filled_by(delay + 1, offset => {
    position = if offset == 0 { 0.0 } else { F64(offset) / F64(delay) }
    bessel_i0(shape * (1.0 - position * position).sqrt()) / window_peak
  })

  var half = List.filled_by(delay + 1, offset => {
    fades[offset] * ideal.sum(band => low_pass(band.high, offset) - low_pass(band.low, offset))
  })

  if steady is some(goal) { goal.level(edit half, fades) }
  bits = fraction_bits_for(half, attenuation_db, least_bits, steady)
  Taps.mirrored(values_of(half, bits, steady), bits)
}

// The weight of an ideal low-pass filter, at an offset from its middle.
fn low_pass(cutoff: F64, offset: Int) -> F64 {
  if offset == 0 { 2.0 * cutoff } else { (tau * cutoff * F64(offset)).sin() / (pi * F64(offset)) }
}

// Kaiser's beta.
fn window_shape(attenuation_db: F64) -> F64 {
  if attenuation_db > 50.0 { return 0.1102 * (attenuation_db - 8.7) }
  if attenuation_db <= 21.0 { return 0.0 }
  0.5842 * (attenuation_db - 21.0).pow(0.4) + 0.07886 * (attenuation_db - 21.0)
}

// Enough bits, if there can be, that rounding adds no more error than the window leaves.
fn fraction_bits_for(
  half: [F64],
  attenuation_db: F64,
  least_bits: FractionBits,
  steady: Steady?,
) -> FractionBits {
  require half.size >= 1
  claim result >= least_bits

  // If the errors of n taps are unrelated, they move the gain by up to about sqrt(n) steps, and
  // this keeps that to half of the window's own error.
  window_error = (10.0).pow(-attenuation_db / 20.0)
  steps = 2.0 * F64(2 * half.size - 1).sqrt() / window_error
  likely = steps.log2().ceil().to_int_clamped(least_bits, finest_bits)

  // But they add up to as much as n / 2 steps if the weights are tiny, or nearly repeat.
  for bits in likely..finest_bits {
    if steady is some(goal) and not goal.can_be_met_with(bits) { continue }
    if rounding_error(half, bits, steady) <= window_error { return bits }
  }

  finest_bits
}

// About the most that rounding to these bits, and not the finest, moves the gain at any frequency.
fn rounding_error(half: [F64], bits: FractionBits, steady: Steady?) -> F64 {
  require half.size >= 1

  (finest, coarse) = (values_of(half, finest_bits, steady), values_of(half, bits, steady))
  lost = List.filled_by(half.size, i => finest[i] - (coarse[i] << (finest_bits - bits)))
  spectrum.rough_peak(Taps.mirrored(lost, finest_bits))
}

fn values_of(half: [F64], bits: FractionBits, steady: Steady?) -> List<i32> {
  claim result.size == half.size

  var values = half.map(weight => rounded(weight, bits))
  if steady is some(goal) { goal.balance(edit values, half, bits) }
  values
}

fn rounded(weight: F64, bits: FractionBits) -> i32 {
  i32(weight.ldexp(bits).round().to_int() else panic("a weight is between -1 and 1"))
}

// The modified Bessel function of order 0, by its power series. This many terms give full precision
// up to 30, which is the shape for 280 dB.
fn bessel_i0(x: F64) -> F64 {
  var total = 1.0, term = 1.0
  for k in 1..=50 {
    term *= x * x / F64(4 * k * k)
    if total + term == total { break }  // The rest are smaller still.
    total += term
  }

  total
}
