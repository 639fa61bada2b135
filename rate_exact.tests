// Tests rate changes with exact steady readings, and the ratios that can't have them.

import random
import ./helpers { changed, changing, exactly, floats_changed, problem_of, shortfall_of }
import ./plain
import ./tapped { Count, RateRequest, Ratio, Shortfall, TapLimit, design_rate_change }

// Nearly any list meets this, but for its steady readings.
fn asking_only_exactness(up: Count, max_taps: TapLimit) -> RateRequest {
  exactly(RateRequest { ..changing(1.0, up, 1, 0.0, 1.0), ripple_db: 20.0, max_taps })
}

// Tries each sum of 30-bit taps near to `1 / up`. If `up` is even, one phase is mirrored pairs.
fn plain_least_error(up: Count) -> Int {
  one = 1 << 30
  var least = Int.max_value()
  for sum in one / up - 3..=one / up + 3 {
    if up % 2 == 0 and sum % 2 != 0 { continue }
    errors = [-32_768, 32_767].map(reading => {
      ((i128(sum) * up * reading + one / 2).floor_div(one) - reading).abs()
    })

    least = min(least, Int(min(max(errors[0], errors[1]), Int.max_value())))
  }

  least
}

test "a held steady reading comes out of an exact rate change as itself, from first to last" {
  change = design_rate_change(exactly(changing(1024.0, 1000, 1024, 400.0, 60.0)))
  for reading in [i16(30_000), -32_768, 32_767] {
    (signal, expected) = (List.filled(1024, reading), List.filled(1000, i32(reading)))
    expect changed(change, :held, [signal]) == expected
    expect changed(change, :held, signal.map(one => [one].list())) == expected
  }

  floats = floats_changed(change, List.filled(1024, 65_000.0), :held)
  expect floats.size == 1000 and floats.all(value => value.is_near(65_000.0, 1.0))
}

test "one held reading is steady, and silent ends still ring" {
  change = design_rate_change(exactly(changing(10.0, 100, 1, 2.0, 60.0)))
  expect changed(change, :held, [[30_000]]) == List.filled(100, i32(30_000))

  out = changed(change, :silent, [List.filled(200, i16(30_000))])
  expect out.size == 20_000 and out[0] < 29_000
  for n, value in out {
    if -100 < n - change.taps.delay and n + change.taps.delay < 20_000 { expect value == 30_000 }
  }
}

test "a step is exact on both sides, beyond the wait" {
  change = design_rate_change(exactly(changing(1000.0, 3, 2, 400.0, 60.0)))
  out = changed(change, :held, [List.filled(500, i16(-20_000)), List.filled(500, i16(30_000))])
  expect out.size == 1500
  for n, value in out {
    moment = F64(n) * 2.0 / 3.0
    if moment < 500.0 - change.wait() { expect value == -20_000 }
    if moment > 499.0 + change.wait() { expect value == 30_000 }
  }
}

test "any steady reading is exact at any ratio, however little else is asked" (seed: u32) {
  var rng = random.new(seed)
  Ratio { up, down } = plain.any_ratio(edit rng)
  kept = 0.3 * rng.float() * F64(min(up, down))
  change = design_rate_change(exactly(RateRequest {
    ..changing(F64(down), up, down, kept, (120.0).pow(rng.float())),
    ripple_db: (10.0).pow(2.0 - 6.0 * rng.float()),
  }))

  for reading in [i16(-32_768), 32_767, i16.wrap(rng.next())] {
    expect changed(change, :held, [List.filled(down, reading)]) == List.filled(up, i32(reading))
  }

  floats = floats_changed(change, List.filled(down, 65_000.0), :held)
  expect floats.all(value => value.is_near(65_000.0, 1.0))
}

test "a ratio as large as 44,100 for 1 can still be exact" {
  set_time_limit(120s)
  change = design_rate_change(asking_only_exactness(44_100, 65_535))
  expect changed(change, :held, [[-32_768]]) == List.filled(44_100, i32(-32_768))
}

test "exact steady readings are refused if some output would have no tap on a reading" {
  expect "{shortfall_of(asking_only_exactness(9, 8))}"
    == "the closest design, of 7 taps (max_taps is 8), leaves a steady reading off by up to 32768"
  expect design_rate_change(asking_only_exactness(9, 9)).taps.values.size == 9
}

test "exact steady readings are a bad request if the finest taps are too coarse for the ratio" {
  sound = each(
    asking_only_exactness(48_000, 65_535),
    changing(44_101.0, 48_000, 44_101, 20_000.0, 60.0),
    changing(1.0, 20_000, 1, 0.2, 60.0),
    changing(1.0, 40_000, 2, 0.2, 60.0),
  )

  request = exactly(RateRequest { ..sound, max_taps: each(1, 65_535, 2_000_000, 20_000_000) })
  expect "{problem_of(request)}"
    == "this ratio can't have exact steady readings: the finest taps leave one off by up to 1"
}

test "anything else that's wrong with a request is named before its ratio" {
  request = exactly(changing(1.0, 20_000, 1, 0.2, 60.0))
  expect problem_of(RateRequest { ..request, highest_kept: 0.5 }) == :bad_highest_kept(0.5)
  expect problem_of(RateRequest { ..request, ripple_db: 0.0 }) == :not_positive(:ripple_db)
}

test "any ratio is a bad request just if it has to be exact and can't be" (seed: u32) {
  var rng = random.new(seed)
  (up, common) = (1 + rng.below(1 << each(15, 17, rng.below(50))), rng.between(1, 9))
  request = RateRequest { ..changing(1.0, up * common, common, 0.2, 60.0), max_taps: 1 }
  expect design_rate_change(request) fails Shortfall { .. }

  error = plain_least_error(up)
  if error == 0 {
    expect design_rate_change(exactly(request)) fails Shortfall { .. }
  } else {
    expect problem_of(exactly(request)) == :inexact_ratio(error)
  }
}
