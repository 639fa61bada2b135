// What a stream's outputs have to be, in the plainest terms. Claims use it, and it never runs.

import ./taps { Taps }

// A signal is silent outside its samples.
pub spec fn sample_at(signal: [i16], position: Int) -> Int {
  claim -32_768 <= result <= 32_767

  if 0 <= position < signal.size { signal[position] } else { 0 }
}

// Adds up each tap from number `age` on, times the sample that's that many before `now`.
pub spec fn sum_from(taps: [i32], signal: [i16], now: Int, age: Int) -> Int {
  require age >= 0
  decreases taps.size - age

  if age >= taps.size { return 0 }
  sum_from(taps, signal, now, age + 1) + Int(taps[age]) * sample_at(signal, now - age)
}

// The nearest whole number to one that has this many fraction bits, with halves going up.
pub spec fn rounded(total: Int, bits: Int) -> Int {
  require bits >= 1
  claim result << bits <= total + (1 << (bits - 1)) < (result + 1) << bits

  (total + (1 << (bits - 1))) >> bits
}

// Sample number `now` of the full output. It has no limit, so it can't wrap or clip.
pub spec fn output(taps: Taps, signal: [i16], now: Int) -> Int {
  rounded(sum_from(taps.values, signal, now, 0), taps.fraction_bits)
}
