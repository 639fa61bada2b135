// What a stream's outputs have to be, in the plainest terms. Claims use it, and it never runs.

import ./taps { Taps }

// A signal is silent outside its samples.
pub spec fn sample_at(signal: [i16], position: Int) -> Int {
  claim -32_768 <= result <= 32_767

  if 0 <= position < signal.size { signal[position] } else { 0 }
}

// Adds up each tap from number `age` on, times the sample that's that many before `now`.
pub spec fn sum_from(taps: [i32], signal: [i16], now: Int, age: Int) -> Int {
  require age >= 0
  decreases taps.size - age

  if age >= taps.size { return 0 }
  sum_from(taps, signal, now, age + 1) + Int(taps[age]) * sample_at(signal, now - age)
}

// The nearest whole number to one that has this many fraction bits, with halves going up.
pub spec fn rounded(total: Int, bits: Int) -> Int {
  require bits >= 1
  claim result << bits <= total + (1 << (bits - 1)) < (result + 1) << bits

  (total + (1 << (bits - 1))) >> bits
}

// Sample number `now` of the full output. It has no limit, so it can't wrap or clip.
pub spec fn output(taps: Taps, signal: [i16], now: Int) -> Int {
  rounded(sum_from(taps.values, signal, now, 0), taps.fraction_bits)
}

pub proof fn product_is_bounded(weight: Int, sample: Int) {
  require -32_768 <= sample <= 32_767
  claim -32_768 * weight.abs() <= weight * sample <= 32_768 * weight.abs()
}

// An output depends only on the samples that its taps cover.
pub proof fn same_window(taps: [i32], a: [i16], a_now: Int, b: [i16], b_now: Int, age: Int) {
  require age >= 0
  require every older in age..taps.size {
    sample_at(a, a_now - older) == sample_at(b, b_now - older)
  }

  decreases taps.size - age
  claim sum_from(taps, a, a_now, age) == sum_from(taps, b, b_now, age)

  if age < taps.size { same_window(taps, a, a_now, b, b_now, age + 1) }
}

pub proof fn sum_is_bounded(taps: [i32], signal: [i16], now: Int, age: Int) {
  require 0 <= age <= taps.size
  decreases taps.size - age
  claim sum_from(taps, signal, now, age).abs() <= 32_768 * taps[age..].sum(tap => Int(tap).abs())

  if age == taps.size { return }
  sum_is_bounded(taps, signal, now, age + 1)
}

// A position in a signal.
pub spec data Cursor { signal: [i16], now: Int }

// True if the first `count` samples are those of the signal from `start`.
pub spec fn shows(samples: [i16], signal: [i16], start: Int, count: Int) -> Bool {
  every i in 0..count { sample_at(samples, i) == sample_at(signal, start + i) }
}

// True if `out` is `before`, and then `count` samples of the full output: number `first`, and every
// `step`th one after it.
pub spec fn appends(
  out: [i32],
  before: [i32],
  taps: Taps,
  signal: [i16],
  first: Int,
  step: Int,
  count: Int,
) -> Bool {
  out.size == before.size + count
    and before.is_prefix_of(out)
    and every i in before.size..out.size {
      out[i] == output(taps, signal, first + (i - before.size) * step)
    }
}

pub proof fn silence_sums_to_nothing(taps: [i32], now: Int, age: Int) {
  require age >= 0
  decreases taps.size - age
  claim sum_from(taps, [], now, age) == 0

  if age < taps.size { silence_sums_to_nothing(taps, now, age + 1) }
}

// How many of the numbers 0, `step`, `2 * step` and so on are below `size`.
pub spec fn kept_count(size: Int, step: Int) -> Int {
  opaque

  require step >= 1
  claim (result - 1) * step < size <= result * step

  (size + step - 1).floor_div(step)
}

pub proof fn kept_count_is_unique(size: Int, step: Int, count: Int) {
  require step >= 1, (count - 1) * step < size <= count * step
  claim kept_count(size, step) == count
}

// True if `out` is `before`, and then the kept samples of the full output in `from..to`.
pub spec fn gives(
  out: [i32],
  before: [i32],
  taps: Taps,
  signal: [i16],
  step: Int,
  from: Int,
  to: Int,
) -> Bool {
  require step >= 1

  first = kept_count(from, step)
  appends(out, before, taps, signal, first * step, step, kept_count(to, step) - first)
}

// Outputs don't depend on the samples that come after them.
pub proof fn gives_alike(
  out: [i32],
  before: [i32],
  taps: Taps,
  signal: [i16],
  other: [i16],
  step: Int,
  from: Int,
  to: Int,
) {
  require step >= 1, gives(out, before, taps, signal, step, from, to)
  require every i in 0..to { sample_at(signal, i) == sample_at(other, i) }
  claim gives(out, before, taps, other, step, from, to)

  first = kept_count(from, step)
  prove every i in before.size..out.size {
    out[i] == output(taps, other, first * step + (i - before.size) * step)
  }
}

pub proof fn gives_more(
  out: [i32],
  middle: [i32],
  before: [i32],
  taps: Taps,
  earlier: [i16],
  signal: [i16],
  step: Int,
  from: Int,
) {
  require step >= 1, earlier.is_prefix_of(signal)
  require gives(middle, before, taps, earlier, step, from, earlier.size)
  require gives(out, middle, taps, signal, step, earlier.size, signal.size)
  claim gives(out, before, taps, signal, step, from, signal.size)

  gives_alike(middle, before, taps, earlier, signal, step, from, earlier.size)
}
