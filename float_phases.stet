// Works out a rate change's float outputs from their windows.
//
// As for integers, each phase has its own list of weights. They're dealt out to the lanes, each
// lane adds its products oldest first, and then the lanes are added in pairs. That order is the
// same on every processor, and wherever the input was split.

import ./taps { Taps }
import ./window { Count }

// Two AVX-512 vectors, or four AVX2 ones, so that a multiply seldom waits for the one before.
const lanes = 16

type Row = [F64; lanes]

// Weights for a window's readings, oldest first. The first row begins with `unused` spare ones.
data Phase { rows: List<Row>, unused: Size }

internal type FloatPhases {
  // A phase that's beyond the last tap isn't listed.
  phases: List<Phase>,
  pub readonly window_size: Count,
}

internal fn FloatPhases.new(taps: Taps, up: Count) -> FloatPhases {
  window_size = taps.values.size.ceil_div(up).round_up(lanes)
  phases =
    List.filled_by(min(up, taps.values.size), number => Phase.new(taps, number, up, window_size))
  FloatPhases { phases, window_size }
}

fn Phase.new(taps: Taps, number: Size, up: Count, window_size: Count) -> Phase {
  scale = taps.scale(up)
  var rows = List.filled(window_size / lanes, [0.0; lanes])
  for i, value in taps.of_phase(number, up, window_size) {
    rows[i / lanes][i % lanes] = F64(value) * scale
  }

  Phase { rows, unused: window_size - (taps.values.size - number).ceil_div(up) }
}

internal inline fn FloatPhases.output(self, number: Size, window: [F64]) -> F64 {
  phase = @phases.get(number) else return 0.0
  readings = window[..phase.rows.size * lanes]

  // The spares are skipped, since 0 times a reading that isn't finite would spoil the sum.
  var sums = [0.0; lanes]
  (first, oldest) = (phase.rows[0], readings[..lanes])
  for lane in 0..lanes {
    sums[lane] = if lane < phase.unused { 0.0 } else { oldest[lane].mul_add(first[lane], 0.0) }
  }

  for row in 1..phase.rows.size {
    (weights, near) = (phase.rows[row], readings.chunk(row, lanes))
    for lane in 0..lanes { sums[lane] = near[lane].mul_add(weights[lane], sums[lane]) }
  }

  ones = fold<1>(fold<2>(fold<4>(fold<8>(sums))))
  ones[0]
}

// Adds the second half of some sums to the first.
inline fn fold<half>(sums: [F64; 2 * half]) -> [F64; half] {
  var folded = [0.0; half]
  for lane in 0..half { folded[lane] = sums[lane] + sums[half + lane] }
  folded
}
