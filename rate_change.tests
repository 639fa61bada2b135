// Tests designing a rate change. What comes out of one is tested in rate_streams.tests,
// rate_tones.tests, rate_steady.tests and rate_exact.tests.

import random
import ./helpers { changing, exactly, problem_of, shortfall_of, vibration_logger }
import ./plain

test "a ratio is put in lowest terms" {
  change = design_rate_change(vibration_logger())
  expect change.ratio == Ratio { up: 5, down: 128 } and change.output_rate() == 1000.0
  expect change.taps
    == design_rate_change(RateRequest { ..vibration_logger(), up: 5, down: 128 }).taps
}

test "a rate change shows its scale and its wait" {
  change = design_rate_change(changing(1000.0, 6, 4, 400.0, 60.0))
  expect change.scale() == 3.0 / F64(1 << change.taps.fraction_bits)
  expect change.wait() == F64(change.taps.values.size - 1) / 2.0 / 3.0
  expect change.wait_seconds() == change.wait() / 1000.0
}

test "the kept band passes, and all from half of the lower rate is quiet" (seed: u32) {
  var rng = random.new(seed)
  (up, down) = (rng.between(1, 6), rng.between(1, 6))
  edge = min(600.0, F64(600 * up / down)) / 2.0
  request = RateRequest {
    ..changing(600.0, up, down, edge * 0.8 * rng.float(), 10.0 + 100.0 * rng.float()),
    ripple_db: (10.0).pow(-3.0 * rng.float()),
    exact_steady_readings: each(false, true),
  }

  change = design_rate_change(request)
  tap_rate = 600.0 * F64(change.ratio.up)
  for step in 0..=100 {
    share = F64(step) / 100.0
    kept = share * request.highest_kept
    quiet = edge + share * (tap_rate / 2.0 - edge)
    expect plain.gain_db(change.taps, kept / tap_rate).abs() <= request.ripple_db
    expect plain.gain_db(change.taps, quiet / tap_rate) <= -request.attenuation_db
  }
}

test "a rate change has the taps and figures of the low-pass filter that it needs" {
  (up, down, transition) = each((1, 1, 100.0), (3, 2, 100.0), (3, 4, 25.0))
  kept = if up < down { 350.0 } else { 400.0 }
  change = design_rate_change(changing(1000.0, up, down, kept, 60.0))
  filter = design(Request {
    sample_rate: 1000.0 * F64(up),
    pass: :below(kept),
    transition,
    attenuation_db: 60.0,
  })

  expect change.taps == filter.taps and change.measured == filter.measured
}

test "half of the lower rate is itself checked, however the transition rounds" {
  request = changing(0.9, 1, each(1, 3), 0.0, 60.0)
  edge = 0.9 / F64(request.down) / 2.0
  kept = edge * F64(each(1..50)) / 100.0
  expect RateRequest { ..request, highest_kept: kept }.zones().quiet
    == [Band { low: edge, high: 0.45 }]
}

test "the kept frequency must be from 0 to below half of the lower rate" {
  bad = each(500.0, 501.0, -1e-9, F64.nan(), F64.infinity())
  expect problem_of(RateRequest { ..vibration_logger(), highest_kept: bad })
    == :bad_highest_kept(500.0)
  expect problem_of(changing(100.0, 4, 1, 50.0, 60.0)) == :bad_highest_kept(50.0)
  expect design_rate_change(changing(100.0, 4, 1, 0.0, 60.0)).measured.least_flat_frequency == 0.0
  expect "{BadRequest.bad_highest_kept(50.0)}"
    == "highest_kept must be at least 0, and below 50, which is half of the lower rate"
}

test "what's bad for a filter is bad for a rate change" {
  bad = each(0.0, 1.5e-323, -1.0, F64.nan(), F64.infinity())
  expect design_rate_change(RateRequest {
    ..vibration_logger(),
    sample_rate: bad,
  }) fails BadRequest.not_positive(:sample_rate)

  expect design_rate_change(RateRequest {
    ..vibration_logger(),
    attenuation_db: bad,
  }) fails BadRequest.not_positive(:attenuation_db)

  expect design_rate_change(RateRequest {
    ..vibration_logger(),
    ripple_db: bad,
  }) fails BadRequest.not_positive(:ripple_db)

  expect design_rate_change(RateRequest {
    ..vibration_logger(),
    sample_rate: F64.max_value(),
  }) fails BadRequest.rate_overflows
}

test "a rate that overflows says so in words" {
  expect "{problem_of(changing(1e308, 3, 2, 100.0, 60.0))}"
    == "sample_rate times up must be a finite number"
}

test "a rate change with too few taps is refused, with its shortfall in the caller's unit" {
  shortfall = shortfall_of(RateRequest { ..vibration_logger(), max_taps: 101 })
  expect shortfall.tap_count == 101 and shortfall.max_taps == 101
  expect shortfall.missing_attenuation_db == 80.0 - shortfall.measured.attenuation_db
  expect shortfall.missing_attenuation_db > 0.0 and shortfall.measured.loudest_frequency == 500.0
}

test "a shortfall states all three misses, and exact steady readings leave just two" {
  request = RateRequest { ..changing(1000.0, 3, 2, 400.0, 60.0), max_taps: 21 }
  (usual, exact) = (shortfall_of(request), shortfall_of(exactly(request)))
  expect usual.steady_error == 2662 and exact.steady_error == 0
  expect "{usual}"
    == "the closest design, of 21 taps (max_taps is 21), is 45.12 dB too loud at 500 "
      + "and has 1.749 dB too much ripple at 400 and leaves a steady reading off by up to 0.6784 dB"
  expect "{exact}"
    == "the closest design, of 21 taps (max_taps is 21), is 45.42 dB too loud at 500 "
      + "and has 1.796 dB too much ripple at 400"
}

test "a ratio that needs millions of taps is refused with a shortfall" {
  set_time_limit(120s)
  shortfall = shortfall_of(changing(48_000.0, 48_001, 48_000, 20_000.0, 80.0))
  expect shortfall.missing_attenuation_db > 0.0 and shortfall.max_taps == 65_535
}

test "extreme numbers give a rate change or a refusal that states a miss" {
  sample_rate = each(F64.smallest_normal(), 1.0, F64.max_value())
  (up, down) = (each(1, 3, 1 << 56), each(1, 1 << 20, (1 << 56) - 1))
  edge = min(sample_rate, sample_rate / F64(down) * F64(up)) / 2.0
  request = RateRequest {
    ..changing(sample_rate, up, down, edge * each(0.0, 1.0 - 1e-16), each(1e-300, 1e300)),
    ripple_db: each(1e-300, 1e300),
    max_taps: each(1, 31),
    exact_steady_readings: each(false, true),
  }

  _ = design_rate_change(request) catch e {
    match e {
      Shortfall(miss) => expect miss.missing_attenuation_db > 0.0
        or miss.excess_ripple_db > 0.0
        or request.exact_steady_readings and miss.steady_error > 0
        or miss.steady_error_db > request.ripple_db
      BadRequest(bad) => expect bad is :bad_highest_kept(_) | :rate_overflows
        or bad is :inexact_ratio(_) and request.exact_steady_readings and up == 1 << 56
    }

    return
  }
}
