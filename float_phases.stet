// Works out a rate change's float outputs from their windows.
//
// As for integers, each phase has its own list of weights. They're dealt out to the lanes, each
// lane adds its products oldest first, and then the lanes are added in pairs. That order is the
// same on every processor, and wherever the input was split.

import ./rate_float_model { lane_sum, sum_from, total, weight }
import ./rate_model { Setup, reading_at }
import ./taps { Taps }
import ./window { Count }

// Two AVX-512 vectors, or four AVX2 ones, so that a multiply seldom waits for the one before.
const lanes = 16

type Row = [F64; lanes]

// Weights for a window's readings, oldest first. The first row begins with `unused` spare ones.
data Phase { rows: List<Row>, unused: Size }

internal type FloatPhases {
  // A phase that's beyond the last tap isn't listed.
  phases: List<Phase>,
  pub readonly window_size: Count,
  pub readonly setup: ProofOnly<Setup>,
}
  claim @phases.size == min(@setup.ratio.up, @setup.taps.values.size)
  claim every number, phase in @phases { phase.is_for(@setup, number, @window_size) }

// True if each reading of a window has the weight of the tap that falls on it, or is skipped if
// none does.
spec fn Phase.is_for(self, setup: Setup, number: Int, size: Int) -> Bool {
  (up, tap_count) = (setup.ratio.up, setup.taps.values.size)
  @rows.size * lanes == size
    and @unused <= lanes
    and size * up >= tap_count
    and every i in 0..size {
      tap = number + (size - 1 - i) * up
      if i < @unused {
        tap >= tap_count
      } else {
        0 <= tap < tap_count and identical(@rows[i / lanes][i % lanes], weight(setup, tap))
      }
    }
}

internal fn FloatPhases.new(taps: Taps, up: Count, setup: ProofOnly<Setup>) -> FloatPhases {
  proved require setup.taps == taps and setup.ratio.up == up
  claim result.setup == setup

  window_size = taps.values.size.ceil_div(up).round_up(lanes)
  phases = List.filled_by(
    min(up, taps.values.size),
    number => Phase.new(taps, number, up, window_size, setup),
  )
  FloatPhases { phases, window_size, setup }
}

fn Phase.new(
  taps: Taps,
  number: Size,
  up: Count,
  window_size: Count,
  setup: ProofOnly<Setup>,
) -> Phase {
  proved require setup.taps == taps and setup.ratio.up == up and number < min(up, taps.values.size)
  proved require window_size == taps.values.size.ceil_div(up).round_up(lanes)
  claim result.is_for(setup, number, window_size)

  scale = taps.scale(up)
  weights = taps.of_phase(number, up, window_size).map(value => F64(value) * scale)
  var rows = List.filled(window_size / lanes, [0.0; lanes])
  for i, each in weights {
    invariant every done in 0..i { identical(rows[done / lanes][done % lanes], weights[done]) }

    rows[i / lanes][i % lanes] = each
  }

  Phase { rows, unused: window_size - (taps.values.size - number).ceil_div(up) }
}

// A place in a signal, at which a window ends.
internal spec data Place { signal: [F64], newest: Int }

spec fn Place.is_shown(self, setup: Setup, window: [F64]) -> Bool {
  every i, reading in window {
    identical(reading, reading_at(@signal, setup.ends, 0.0, @newest + 1 - window.size + i))
  }
}

// What a lane has added up, if its latest reading is this many before the newest.
spec fn Place.lane(self, setup: Setup, number: Int, age: Int) -> F64 {
  lane_sum(setup, @signal, number + age * setup.ratio.up, @newest - age)
}

internal inline fn FloatPhases.output(
  self,
  number: Size,
  window: [F64],
  place: ProofOnly<Place>,
) -> F64 {
  proved require number < @setup.ratio.up
    and window.size == @window_size
    and place.is_shown(@setup, window)
  claim identical(result, total(@setup, place.signal, number, place.newest))

  phase = @phases.get(number) else return 0.0
  ones = fold<1>(fold<2>(fold<4>(fold<8>(phase.weigh(window, @setup, proof_only(number), place)))))
  ones[0]
}

inline fn Phase.weigh(
  self,
  window: [F64],
  setup: ProofOnly<Setup>,
  number: ProofOnly<Size>,
  place: ProofOnly<Place>,
) -> Row {
  proved require @is_for(setup, number, window.size)
    and place.is_shown(setup, window)
    and window.size >= 1
  claim every lane in 0..lanes {
    identical(result[lane], place.lane(setup, number, lanes - 1 - lane))
  }

  readings = window[..@rows.size * lanes]

  // The spare weights are skipped, since 0 times a reading that isn't finite would spoil the sum.
  var sums = [0.0; lanes]
  (first, oldest) = (@rows[0], readings[..lanes])
  for lane in 0..lanes {
    sums[lane] = if lane < @unused { 0.0 } else { oldest[lane].mul_add(first[lane], 0.0) }
  }

  for row in 1..@rows.size {
    invariant every lane in 0..lanes {
      identical(sums[lane], place.lane(setup, number, window.size - 1 - (row - 1) * lanes - lane))
    }

    (weights, near) = (@rows[row], readings.chunk(row, lanes))
    for lane in 0..lanes { sums[lane] = near[lane].mul_add(weights[lane], sums[lane]) }
  }

  sums
}

// Adds the second half of some sums to the first.
inline fn fold<half>(sums: [F64; 2 * half]) -> [F64; half] {
  var folded = [0.0; half]
  for lane in 0..half { folded[lane] = sums[lane] + sums[half + lane] }
  folded
}
