// Works out a rate change's integer outputs from their windows.
//
// Only one tap in `up` falls on a reading, and an output's phase says which. So each phase has its
// own list of taps, and the vector lanes share that list out among them.

import ./taps { FractionBits, Taps }
import ./window { Count }

internal type Phases {
  // A phase that's beyond the last tap has no list.
  lists: List<List<i32>>,
  pub readonly window_size: Count,
  up: Count,
  fraction_bits: FractionBits,
}

// True if no input can take an output beyond an i32. A phase's scaled weights add up to about the
// logarithm of their number.
internal fn keeps_outputs_in_range(taps: Taps, up: Count) -> Bool {
  for phase in 0..min(up, taps.values.size) {
    load = taps.of_phase(phase, up).sum(value => Int(value).abs())
    if load > (65_535 << taps.fraction_bits) / up { return false }
  }

  true
}

internal fn Phases.new(taps: Taps, up: Count) -> Phases {
  Phases {
    lists: List.filled_by(min(up, taps.values.size), phase => taps.of_phase(phase, up)),
    window_size: taps.values.size.ceil_div(up),
    up,
    fraction_bits: taps.fraction_bits,
  }
}

internal inline fn Phases.output(self, phase: Size, window: [i16]) -> i32 {
  list = @lists.get(phase) else return 0
  readings = window[window.size - list.size..]
  var total = 0
  for i, tap in list { total = total +% Int(tap) * Int(readings[i]) }
  i32((total * @up + (1 << (@fraction_bits - 1))) >> @fraction_bits)
}
