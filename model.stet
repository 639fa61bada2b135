// What a stream's outputs have to be, in the plainest terms. Claims use it, and it never runs.

import ./taps { Taps }

// A signal is silent outside its samples.
pub spec fn sample_at(signal: [i16], position: Int) -> Int {
  claim -32_768 <= result <= 32_767

  if 0 <= position < signal.size { signal[position] } else { 0 }
}

// Adds up each tap from number `age` on, times the sample that's that many before `now`.
pub spec fn sum_from(taps: [i32], signal: [i16], now: Int, age: Int) -> Int {
  require age >= 0
  decreases taps.size - age

  if age >= taps.size { return 0 }
  sum_from(taps, signal, now, age + 1) + Int(taps[age]) * sample_at(signal, now - age)
}

// The nearest whole number to one that has this many fraction bits, with halves going up.
pub spec fn rounded(total: Int, bits: Int) -> Int {
  require bits >= 1
  claim result << bits <= total + (1 << (bits - 1)) < (result + 1) << bits

  (total + (1 << (bits - 1))) >> bits
}

// Sample number `now` of the full output. It has no limit, so it can't wrap or clip.
pub spec fn output(taps: Taps, signal: [i16], now: Int) -> Int {
  rounded(sum_from(taps.values, signal, now, 0), taps.fraction_bits)
}

pub proof fn product_is_bounded(weight: Int, sample: Int) {
  require -32_768 <= sample <= 32_767
  claim -32_768 * weight.abs() <= weight * sample <= 32_768 * weight.abs()
}

// An output depends only on the samples that its taps cover.
pub proof fn same_window(taps: [i32], a: [i16], a_now: Int, b: [i16], b_now: Int, age: Int) {
  require age >= 0
  require every older in age..taps.size {
    sample_at(a, a_now - older) == sample_at(b, b_now - older)
  }

  decreases taps.size - age
  claim sum_from(taps, a, a_now, age) == sum_from(taps, b, b_now, age)

  if age < taps.size { same_window(taps, a, a_now, b, b_now, age + 1) }
}

pub proof fn sum_is_bounded(taps: [i32], signal: [i16], now: Int, age: Int) {
  require 0 <= age <= taps.size
  decreases taps.size - age
  claim sum_from(taps, signal, now, age).abs() <= 32_768 * taps[age..].sum(tap => Int(tap).abs())

  if age == taps.size { return }
  sum_is_bounded(taps, signal, now, age + 1)
  product_is_bounded(taps[age], sample_at(signal, now - age))
}
