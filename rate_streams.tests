// Tests how many outputs a designed rate change gives, when they come, and how it treats the ends.

import random
import ./helpers { changed, changing, floats_changed, vibration_logger }
import ./plain
import ./tapped { Ends, design_rate_change }

test "N readings give N times the ratio, rounded up" {
  change = design_rate_change(vibration_logger())
  ends = each(Ends.all)
  for (readings, outputs) in [(25_600, 1000), (25_601, 1001), (1, 1), (0, 0)] {
    expect changed(change, ends, [List.filled(readings, i16(1))]).size == outputs
    expect floats_changed(change, List.filled(readings, 1.0), ends).size == outputs
  }
}

test "a click comes out centered on its moment, as soon as the wait is over" {
  change = design_rate_change(changing(1000.0, 3, 2, 400.0, 60.0))
  var stream = change.stream(), out = List<i32>()
  for k in 0..1000 {
    stream.push([if k == 500 { 10_000 } else { 0 }], edit out)
    expect (out.size > 750) == (F64(k) >= (500.0 + change.wait()).floor())
  }

  stream.finish(edit out)
  expect out.size == 1500 and out.find_max_by(value => value) == 750
  for j in 0..=749 { expect out[750 - j] == out[750 + j] }
}

test "44,100 to 48,000 gives the plain sums, however it's fed" {
  set_time_limit(120s)
  change = design_rate_change(changing(44_100.0, 48_000, 44_100, 20_000.0, 96.0))
  var rng = random.new(5)
  signal = List.filled_by(44_100, _ => if rng.chance(0.5) { i16(-32_768) } else { 32_767 })
  uneven = [List<i16>()] + plain.pieces(edit rng, signal)
  expect uneven.count(piece => piece.is_empty()) > 1

  for ends in Ends.all {
    out = changed(change, ends, [signal])
    expect out.size == 48_000
    expect out.map(value => Int(value))
      == plain.change_rate(change.taps, change.ratio, ends, signal)
    expect changed(change, ends, signal.map(reading => [reading].list())) == out
    expect changed(change, ends, uneven) == out
  }
}

test "an offset doesn't ring at held ends" {
  change = design_rate_change(vibration_logger())
  signal = List.filled(25_600, i16(20_000))
  (held, silent) = (changed(change, :held, [signal]), changed(change, :silent, [signal]))
  expect held.size == 1000 and held.all(value => (value - 20_000).abs() <= 250)
  expect 9500 <= silent[0] <= 11_000 and silent[100..900] == held[100..900]
}

test "a reading that's not a number reaches no further than the wait" {
  change = design_rate_change(vibration_logger())
  var signal = List.filled(25_600, 0.0)
  signal[12_800] = F64.nan()
  out = floats_changed(change, signal)
  expect out[500].is_nan()
  for n, value in out {
    if (F64(n) * 25.6 - 12_800.0).abs() > change.wait() { expect value == 0.0 }
  }
}
