// The plain version of filtering, which shares no code with the fast one, and inputs for it.

import math { tau }
import random
import ./feed { Ends }
import ./rate_request { Ratio }
import ./taps { Taps }

// The whole convolution, including its tail.
pub fn convolve(taps: [i32], fraction_bits: Int, signal: [i16]) -> List<Int> {
  one = 1 << fraction_bits
  List.filled_by(signal.size + taps.size - 1, now => {
    var total = 0
    for age in max(0, now - signal.size + 1)..min(taps.size, now + 1) {
      total += Int(taps[age]) * Int(signal[now - age])
    }

    (total + one / 2).floor_div(one)
  })
}

pub fn every_nth<T: Copy>(items: [T], n: Int) -> List<T> {
  var kept = List<T>()
  for i, item in items {
    if i % n == 0 { kept.push(item) }
  }

  kept
}

// Weights from -1 to 1, of mixed sizes.
pub fn any_taps(edit rng: random.Rng) -> Taps {
  bits = rng.between(1, 30)
  half = List.filled_by(1 + rng.below(2 << rng.below(6)), _ => {
    i32(rng.between(-(1 << bits), 1 << bits) >> rng.below(8))
  })

  Taps.mirrored(half, bits)
}

// Noise over the whole range, with plenty of samples at its two ends.
pub fn noise(edit rng: random.Rng, size: Size) -> List<i16> {
  List.filled_by(size, _ => i16(rng.between(-50_000, 50_000).clamp(-32_768, 32_767)))
}

// The window that takes these taps' output lowest. With its bits flipped, it takes it highest.
pub fn loudest(taps: Taps) -> List<i16> {
  taps.values.map(tap => if tap > 0 { i16(-32_768) } else { 32_767 })
}

// Cuts a signal into pieces that are empty, tiny, middling or large.
pub fn pieces<T: Copy>(edit rng: random.Rng, signal: [T]) -> List<List<T>> {
  var cut = List<List<T>>(), at = 0
  while at < signal.size {
    end = min(at + rng.below(2 << rng.below(12)), signal.size)
    cut.push(copy signal[at..end])
    at = end
  }

  cut
}

// Every nth output for floats, including the tail. Each adds up its products oldest first, with one
// rounding for each.
pub fn convolve_floats(weights: [F64], signal: [F64], n: Int) -> List<F64> {
  List.filled_by((signal.size + weights.size - 1).ceil_div(n), output => {
    var total = 0.0
    for age in reverse 0..weights.size {
      total = (signal.get(output * n - age) else 0.0).mul_add(weights[age], total)
    }

    total
  })
}

// The size of the response at a frequency in cycles per tap, summed over every tap. It doesn't
// assume that they're symmetric.
pub fn gain_db(taps: Taps, frequency: F64) -> F64 {
  var re = 0.0, im = 0.0
  for age, value in taps.values {
    angle = tau * frequency * F64(age)
    re += F64(value) * angle.cos()
    im += F64(value) * angle.sin()
  }

  20.0 * (re.hypot(im) / F64(1 << taps.fraction_bits)).log10()
}

// Reading number `k`, which may be beyond the signal's ends.
pub fn reading<T: Plain>(signal: [T], ends: Ends, k: Int, silence: T) -> T {
  if ends is :held { signal[k.clamp(0, signal.size - 1)] } else { signal.get(k) else silence }
}

// The readings that the taps cover when the middle one is on output `n`, each with its tap.
fn covered(taps: Taps, ratio: Ratio, n: Int) -> List<(Int, Int)> {
  first = n * ratio.down - taps.values.size / 2
  var pairs = List<(Int, Int)>()
  for step in first.round_up(ratio.up)..first + taps.values.size by ratio.up {
    pairs.push((step / ratio.up, taps.values[step - first]))
  }

  pairs
}

// Every output of a rate change.
pub fn change_rate(taps: Taps, ratio: Ratio, ends: Ends, signal: [i16]) -> List<Int> {
  one = 1 << taps.fraction_bits
  List.filled_by((signal.size * ratio.up).ceil_div(ratio.down), n => {
    total = covered(taps, ratio, n).sum(((k, tap)) => tap * Int(reading(signal, ends, k, 0)))
    (total * ratio.up + one / 2).floor_div(one)
  })
}

pub fn change_float_rate(taps: Taps, ratio: Ratio, ends: Ends, signal: [F64]) -> List<F64> {
  List.filled_by((signal.size * ratio.up).ceil_div(ratio.down), n => {
    var total = 0.0
    for (k, tap) in covered(taps, ratio, n) { total += F64(tap) * reading(signal, ends, k, 0.0) }
    total * F64(ratio.up) / F64(1 << taps.fraction_bits)
  })
}

// It may have more phases than there are taps, or skip more readings than they cover.
pub fn any_ratio(edit rng: random.Rng) -> Ratio {
  Ratio { up: 1 + rng.below(1 << rng.below(7)), down: 1 + rng.below(1 << rng.below(7)) }
}
