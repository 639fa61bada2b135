// Times a benchmark's work, and prints its table.

import tapped { Count }

// Millions of samples a second, in the best of several rounds of work on this many samples.
internal fn speed(samples: Size, rounds: Count, work: fn()) -> Text {
  var best = F64.infinity()
  for _ in 0..rounds {
    start = Clock.monotonic()
    work()
    best = min(best, (Clock.monotonic() - start).float_seconds())
  }

  (F64(samples) / best / 1e6).to_fixed(1)
}

internal fn print_row(cells: [Text]) {
  Console.print(cells.map(cell => cell.pad_start(9)).join(""))
}
