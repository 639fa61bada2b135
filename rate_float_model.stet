// What a rate change's float outputs have to be. Claims use it, and it never runs.

import ./rate_model { Setup, due_count, newest, phase, reading_at }

// A tap's value times the design's scale.
pub spec fn weight(setup: Setup, tap: Int) -> F64 {
  require 0 <= tap < setup.taps.values.size

  F64(setup.taps.values[tap]) * setup.taps.scale(setup.ratio.up)
}

// Adds up tap number `tap` times reading `k`, and the same for every 16th reading before it that
// the taps cover. It goes oldest first, with one rounding for each.
pub spec fn lane_sum(setup: Setup, signal: [F64], tap: Int, k: Int) -> F64 {
  decreases setup.taps.values.size - tap

  if not (0 <= tap < setup.taps.values.size) { return 0.0 }
  earlier = lane_sum(setup, signal, tap + 16 * setup.ratio.up, k - 16)
  reading_at(signal, setup.ends, 0.0, k).mul_add(weight(setup, tap), earlier)
}

// The same for readings that are `apart` from each other, as the sum of the odd and the even ones.
pub spec fn sum_from(setup: Setup, signal: [F64], tap: Int, k: Int, apart: Int) -> F64 {
  decreases 16 - apart

  if not (1 <= apart < 16) { return lane_sum(setup, signal, tap, k) }
  sum_from(setup, signal, tap + apart * setup.ratio.up, k - apart, 2 * apart)
    + sum_from(setup, signal, tap, k, 2 * apart)
}

// The sum for all of an output's readings. If the taps are very few, none may fall on a reading.
pub spec fn total(setup: Setup, signal: [F64], tap: Int, k: Int) -> F64 {
  if tap < setup.taps.values.size { sum_from(setup, signal, tap, k, 1) } else { 0.0 }
}

// Float output number `n`.
pub spec fn output(setup: Setup, signal: [F64], n: Int) -> F64 {
  total(setup, signal, phase(setup.timing(), n), newest(setup.timing(), n))
}

// True if `out` is `before`, and then the outputs in `from..to`.
pub spec fn appends(
  out: [F64],
  before: [F64],
  setup: Setup,
  signal: [F64],
  from: Int,
  to: Int,
) -> Bool {
  from <= to
    and out.size == before.size + to - from
    and identical(out[..before.size], before)
    and every i in before.size..out.size {
      identical(out[i], output(setup, signal, from + i - before.size))
    }
}

// True if two signals have the same readings in `from..=to`.
pub spec fn agree(setup: Setup, a: [F64], b: [F64], from: Int, to: Int) -> Bool {
  every k in from..=to {
    identical(reading_at(a, setup.ends, 0.0, k), reading_at(b, setup.ends, 0.0, k))
  }
}

// A sum depends only on the readings that its taps cover, which are none before `oldest`.
pub proof fn same_readings(
  setup: Setup,
  a: [F64],
  b: [F64],
  tap: Int,
  k: Int,
  apart: Int,
  oldest: Int,
) {
  require agree(setup, a, b, oldest, k),
    tap + (k + 1 - oldest) * setup.ratio.up >= setup.taps.values.size
  decreases 16 - apart
  claim identical(sum_from(setup, a, tap, k, apart), sum_from(setup, b, tap, k, apart))

  if 1 <= apart < 16 {
    same_readings(setup, a, b, tap + apart * setup.ratio.up, k - apart, 2 * apart, oldest)
    same_readings(setup, a, b, tap, k, 2 * apart, oldest)
  } else {
    same_lane(setup, a, b, tap, k, oldest)
  }
}

proof fn same_lane(setup: Setup, a: [F64], b: [F64], tap: Int, k: Int, oldest: Int) {
  require agree(setup, a, b, oldest, k),
    tap + (k + 1 - oldest) * setup.ratio.up >= setup.taps.values.size
  decreases setup.taps.values.size - tap
  claim identical(lane_sum(setup, a, tap, k), lane_sum(setup, b, tap, k))

  if 0 <= tap < setup.taps.values.size {
    same_lane(setup, a, b, tap + 16 * setup.ratio.up, k - 16, oldest)
  }
}

// An output that was due doesn't depend on the readings that come later.
pub proof fn appends_alike(
  out: [F64],
  before: [F64],
  setup: Setup,
  earlier: [F64],
  signal: [F64],
  from: Int,
) {
  spec timing = setup.timing()
  spec to = due_count(timing, earlier.size)

  require from >= 0, earlier.size <= signal.size, identical(signal[..earlier.size], earlier)
  require appends(out, before, setup, earlier, from, to)

  claim appends(out, before, setup, signal, from, to)

  prove every i in before.size..out.size {
    identical(out[i], output(setup, signal, from + i - before.size))
  } by {
    n = from + i - before.size
    k = newest(timing, n)
    same_readings(setup, earlier, signal, phase(timing, n), k, 1, k + 1 - setup.taps.values.size)
  }
}
