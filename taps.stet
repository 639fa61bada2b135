// A symmetric list of integer taps, and the gain that it has at a frequency.

import math { tau }
import ./window { Count }

// At 30, a weight of 1 still fits in an i32.
internal const finest_bits = 30

pub type FractionBits = Int where 1 <= it <= finest_bits

// A tap's weight is its value divided by 2 to the power of `fraction_bits`.
pub type Taps {
  pub readonly values: List<i32>,
  pub readonly fraction_bits: FractionBits,
  pub readonly delay: Size,
}
  // Taps that mirror each other around one position delay every frequency by exactly that much.
  claim @values.size == 2 * @delay + 1
  claim every offset in 0..=@delay { @values[@delay - offset] == @values[@delay + offset] }

internal proof fn Taps.mirror(self, tap: Int) {
  require 0 <= tap < @values.size
  claim @values[tap] == @values[@values.size - 1 - tap]
}

// Makes a whole list from its middle tap and the ones that follow it.
internal fn Taps.mirrored(half: [i32], fraction_bits: FractionBits) -> Taps {
  require half.size >= 1
  claim result.delay == half.size - 1

  delay = half.size - 1
  values = List.filled_by(2 * delay + 1, i => half[(i - delay).abs()])
  Taps { values, fraction_bits, delay }
}

// The taps as plain numbers. The conversion is exact.
pub fn Taps.weights(self) -> List<F64> {
  claim result.size == @values.size
  claim every tap, weight in result { identical(weight, result[result.size - 1 - tap]) }

  @values.map(value => F64(value).ldexp(-@fraction_bits))
}

// What a sum of values times readings is multiplied by, if one tap in `up` falls on a reading.
internal fn Taps.scale(self, up: Count) -> F64 { F64(up).ldexp(-@fraction_bits) }

// The taps that fall on a rate change's latest `size` readings, oldest first, if tap number `phase`
// is on the newest. A reading that's too old to be covered gets 0.
internal fn Taps.of_phase(self, phase: Size, up: Count, size: Size) -> List<i32> {
  claim result.size == size
  claim every i, value in result { value == (@values.get(phase + (size - 1 - i) * up) else 0) }

  List.filled_by(size, i => @values.get(phase + (size - 1 - i) * up) else 0)
}

// What a wave's size is multiplied by, for a frequency in cycles per sample. It's negative where
// the wave comes out upside down.
internal fn Taps.gain(self, frequency: F64) -> F64 {
  claim never panics

  var total = F64(@values[@delay])
  for offset in 1..=@delay {
    total += 2.0 * F64(@values[@delay + offset]) * (tau * frequency * F64(offset)).cos()
  }

  total.ldexp(-@fraction_bits)
}
