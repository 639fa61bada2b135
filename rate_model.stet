// What a rate change's outputs have to be, in the plainest terms. Claims use it, and it never runs.

import ./feed { Ends, Timing }
import ./model { kept_count }

// Reading number `k`, which may be beyond the signal's ends.
pub spec fn reading_at<T: Exact>(signal: [T], ends: Ends, silence: T, k: Int) -> T {
  if 0 <= k < signal.size { return signal[k] }
  if ends is :silent or signal.size == 0 { return silence }
  if k < 0 { signal[0] } else { signal[signal.size - 1] }
}

// With the middle tap on output n's moment, this is the newest reading that the taps cover.
pub spec fn newest(timing: Timing, n: Int) -> Int {
  (n * timing.down + timing.reach).floor_div(timing.up)
}

// And this is the number of the tap that falls on it.
pub spec fn phase(timing: Timing, n: Int) -> Int {
  (n * timing.down + timing.reach).floor_mod(timing.up)
}

// How many outputs have taps that end before reading number `size`.
pub spec fn due_count(timing: Timing, size: Int) -> Int {
  kept_count(max(size * timing.up - timing.reach, 0), timing.down)
}

// How many outputs a finished signal has: `size * up / down`, rounded up.
pub spec fn final_count(timing: Timing, size: Int) -> Int {
  kept_count(size * timing.up, timing.down)
}
