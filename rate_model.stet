// What a rate change's outputs have to be, in the plainest terms. Claims use it, and it never runs.

import ./feed { Ends, Timing }
import ./model { kept_count, rounded }
import ./rate_request { Ratio }
import ./taps { Taps }
import ./window { Count }

// Reading number `k`, which may be beyond the signal's ends.
pub spec fn reading_at<T: Exact>(signal: [T], ends: Ends, silence: T, k: Int) -> T {
  if 0 <= k < signal.size { return signal[k] }
  if ends is :silent or signal.size == 0 { return silence }
  if k < 0 { signal[0] } else { signal[signal.size - 1] }
}

// With the middle tap on output n's moment, this is the newest reading that the taps cover.
pub spec fn newest(timing: Timing, n: Int) -> Int {
  (n * timing.down + timing.reach).floor_div(timing.up)
}

// And this is the number of the tap that falls on it.
pub spec fn phase(timing: Timing, n: Int) -> Int {
  (n * timing.down + timing.reach).floor_mod(timing.up)
}

// How many outputs have taps that end before reading number `size`.
pub spec fn due_count(timing: Timing, size: Int) -> Int {
  kept_count(max(size * timing.up - timing.reach, 0), timing.down)
}

// How many outputs a finished signal has: `size * up / down`, rounded up.
pub spec fn final_count(timing: Timing, size: Int) -> Int {
  kept_count(size * timing.up, timing.down)
}

// All that a stream's outputs depend on, but for its readings.
pub spec data Setup { taps: Taps, ratio: Ratio, ends: Ends }

pub spec fn Setup.timing(self) -> Timing {
  Timing { up: @ratio.up, down: @ratio.down, reach: @taps.delay }
}

// Adds up tap number `tap` times reading `k`, and each `up`th tap after it times the reading
// before.
pub spec fn sum_from(taps: [i32], up: Count, signal: [i16], ends: Ends, tap: Int, k: Int) -> Int {
  decreases taps.size - tap

  if not (0 <= tap < taps.size) { return 0 }
  sum_from(taps, up, signal, ends, tap + up, k - 1)
    + Int(taps[tap]) * reading_at(signal, ends, 0, k)
}

// Integer output number `n`. It has no limit, so it can't wrap or clip.
pub spec fn output(setup: Setup, signal: [i16], n: Int) -> Int {
  (taps, timing) = (setup.taps, setup.timing())
  sum = sum_from(taps.values, timing.up, signal, setup.ends, phase(timing, n), newest(timing, n))
  rounded(sum * timing.up, taps.fraction_bits)
}

// True if `out` is `before`, and then the outputs in `from..to`.
pub spec fn appends(
  out: [i32],
  before: [i32],
  setup: Setup,
  signal: [i16],
  from: Int,
  to: Int,
) -> Bool {
  out.size == before.size + to - from
    and before.is_prefix_of(out)
    and every i in before.size..out.size { out[i] == output(setup, signal, from + i - before.size) }
}

// A sum depends only on the readings that its taps cover, of which there are at most `count`.
pub proof fn same_readings(
  taps: [i32],
  up: Count,
  tap: Int,
  count: Int,
  a: [i16],
  a_ends: Ends,
  a_k: Int,
  b: [i16],
  b_ends: Ends,
  b_k: Int,
) {
  require tap + count * up >= taps.size
  require every age in 0..count {
    reading_at(a, a_ends, 0, a_k - age) == reading_at(b, b_ends, 0, b_k - age)
  }

  decreases taps.size - tap
  claim sum_from(taps, up, a, a_ends, tap, a_k) == sum_from(taps, up, b, b_ends, tap, b_k)

  if 0 <= tap < taps.size {
    same_readings(taps, up, tap + up, count - 1, a, a_ends, a_k - 1, b, b_ends, b_k - 1)
  }
}

// An output that was due doesn't depend on the readings that come later.
pub proof fn appends_alike(
  out: [i32],
  before: [i32],
  setup: Setup,
  earlier: [i16],
  signal: [i16],
  from: Int,
) {
  spec timing = setup.timing()
  spec to = due_count(timing, earlier.size)

  require from >= 0, earlier.is_prefix_of(signal), appends(out, before, setup, earlier, from, to)

  claim appends(out, before, setup, signal, from, to)

  prove every i in before.size..out.size {
    out[i] == output(setup, signal, from + i - before.size)
  } by {
    n = from + i - before.size
    same_readings(
      setup.taps.values,
      timing.up,
      phase(timing, n),
      setup.taps.values.size,
      earlier,
      setup.ends,
      newest(timing, n),
      signal,
      setup.ends,
      newest(timing, n),
    )
  }
}
