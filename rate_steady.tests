// Tests that a rate change keeps a steady reading within the ripple, or is refused.

import random
import ./helpers { changed, changing, exactly, floats_changed, shortfall_of }
import ./plain
import ./tapped { RateRequest, Ratio, Shortfall, TapLimit, Taps, design, design_rate_change }

// Its low-pass filter makes a steady reading wobble by 0.02 dB, of the 0.1 that it may.
fn wobbling_within_ripple() -> RateRequest { changing(1024.0, 1000, 1024, 400.0, 60.0) }

// Its low-pass filter, of 9 taps, makes a steady reading wobble by 1.6 dB, where 0.5 is allowed.
fn wobbling_beyond_ripple(max_taps: TapLimit) -> RateRequest {
  RateRequest { ..changing(1.0, 4, 1, 0.1, 10.0), ripple_db: 0.5, max_taps }
}

// Its low-pass filter has fewer than 100 taps, so some outputs would have none on a reading.
fn losing_readings() -> RateRequest {
  RateRequest { ..changing(1.0, 100, 1, 0.0, 1.0), ripple_db: 12.0 }
}

// Its frequencies are whole numbers, and it often asks for little attenuation or little ripple.
fn any_rate_request(edit rng: random.Rng) -> RateRequest {
  Ratio { up, down } = plain.any_ratio(edit rng)
  kept = F64(rng.below(30 * min(up, down)))
  RateRequest {
    ..changing(F64(100 * down), up, down, kept, (100.0).pow(rng.float())),
    ripple_db: (10.0).pow(1.5 - 6.0 * rng.float()),
    max_taps: if rng.chance(0.5) { 65_535 } else { rng.between(1, 10 * max(up, down)) },
  }
}

// The lowest and the highest output for a held steady reading.
fn steady_range(request: RateRequest, reading: i16, count: Size) -> (i32, i32) {
  out = changed(design_rate_change(request), :held, [List.filled(count, reading)])
  expect out.size == count * request.up / request.down
  (out.min() else panic("there are outputs"), out.max() else panic("there are outputs"))
}

// The most decibels by which these taps move a steady reading, in the plain version.
fn plain_steady_db(taps: Taps, ratio: Ratio) -> F64 {
  gains = plain.change_float_rate(taps, ratio, :held, List.filled(ratio.down, 1.0))
  gains.map(gain => (20.0 * max(gain, 0.0).log10()).abs()).max() else panic("there are outputs")
}

test "a steady reading wobbles through a rate change, unless more is asked" {
  change = design_rate_change(wobbling_within_ripple())
  out = changed(change, :held, [List.filled(1024, i16(30_000))])
  expect change.taps.values.size == 4669 and out.min() == 29_926 and out.max() == 30_069
}

test "asking for less ripple makes a steady reading wobble less" {
  (lowest, highest) =
    steady_range(RateRequest { ..wobbling_within_ripple(), ripple_db: 0.01 }, 30_000, 1024)
  expect 29_965 <= lowest and highest <= 30_035
}

test "a steady reading stays within the ripple, though little attenuation is asked" {
  (reading, low, high) = each((i16(30_000), 29_657, 30_347), (-32_768, -33_147, -32_393))
  request = changing(44_100.0, 48_000, 44_100, 17_640.0, 40.0)
  (lowest, highest) = steady_range(request, reading, 44_100)
  expect low <= lowest and highest <= high
}

test "a steady reading stays within a tight ripple, as an integer or a float" {
  set_time_limit(120s)
  request = RateRequest { ..changing(8000.0, 44_100, 8000, 3200.0, 80.0), ripple_db: 0.001 }
  (lowest, highest) = steady_range(request, 30_000, 8000)
  expect 29_997 <= lowest and highest <= 30_003

  floats = floats_changed(design_rate_change(request), List.filled(8000, 8e6), :held)
  expect floats.size == 44_100 and floats.all(value => 7_999_079.0 <= value <= 8_000_922.0)
}

test "no output loses a steady reading, however little else is asked" {
  (lowest, highest) = steady_range(losing_readings(), 30_000, 10)
  expect 7536 <= lowest and highest <= 119_432
}

// This looks only at what comes out, and `down` readings give an output of every phase.
test "any rate change that's given keeps any steady reading within the ripple" (seed: u32) {
  var rng = random.new(seed)
  request = RateRequest { ..any_rate_request(edit rng), exact_steady_readings: rng.chance(0.25) }
  change = design_rate_change(request) catch Shortfall(_) {
    expect request.max_taps < 65_535
    return
  }

  most = (10.0).pow(request.ripple_db / 20.0)
  for gain in floats_changed(change, List.filled(request.down, 1.0), :held) {
    expect 1.0 / most <= gain <= most
  }

  for reading in [i16(-32_768), 32_767, i16.wrap(rng.next())] {
    level = F64(reading)
    (low, high) = (min(level / most, level * most), max(level / most, level * most))
    for value in changed(change, :held, [List.filled(request.down, reading)]) {
      expect low - 0.5 <= F64(value) <= high + 0.5
    }
  }
}

test "only a low-pass that's outside the ripple is replaced, if anything can be" (seed: u32) {
  var rng = random.new(seed)
  var request = any_rate_request(edit rng)

  // With no taps to spare, there may be nothing to replace it with.
  if request.max_taps == 65_535 and rng.chance(0.5) {
    request.max_taps = design(request.low_pass()).taps.values.size
  }

  filter = design(request.low_pass()) catch Shortfall(missed) {
    expect shortfall_of(request).measured == missed.measured
    return
  }

  off_db = plain_steady_db(filter.taps, request.ratio())
  change = design_rate_change(request) catch Shortfall(shortfall) {
    expect request.ripple_db < shortfall.steady_error_db <= off_db
    expect shortfall.missing_attenuation_db == 0.0 and shortfall.excess_ripple_db == 0.0
    expect design_rate_change(exactly(request)) fails Shortfall { .. }
    return
  }

  expect (change.taps == filter.taps) == (off_db <= request.ripple_db)
}

test "a list that's steady enough as it is can be given where a leveled one would miss" {
  request = wobbling_beyond_ripple(17)
  expect design(request.low_pass()).taps.values.size == 9
  expect design_rate_change(request).taps.values.size == 17
  expect design_rate_change(exactly(request)) fails Shortfall { .. }
}

test "a leveled list can be the very one that exact steady readings give" {
  request = changing(44_100.0, 48_000, 44_100, 17_640.0, 40.0)
  taps = design_rate_change(each(request, exactly(request))).taps
  expect taps.values.size == 3625 and taps.fraction_bits == 24 and taps.values[taps.delay] == 94_384
}

test "a list that's steady enough as it is keeps coarser taps than an exact one" {
  (usual, exact) = (losing_readings(), exactly(losing_readings()))
  (coarse, fine) = (design_rate_change(usual).taps, design_rate_change(exact).taps)
  expect coarse.values.size == 101 and coarse.fraction_bits == 14
  expect fine.values.size == 101 and fine.fraction_bits == 23
  expect steady_range(usual, 30_000, 10) == (13_550, 27_100)
  expect steady_range(exact, 30_000, 10) == (30_000, 30_000)
}

test "a rate change is refused if some output would have no tap on a reading" {
  shortfall = shortfall_of(RateRequest { ..losing_readings(), max_taps: 99 })
  expect "{shortfall}".ends_with("(max_taps is 99), leaves a steady reading off by up to 32768")
}

test "a list that's far too short says that it loses a steady reading" {
  shortfall = shortfall_of(RateRequest { ..wobbling_within_ripple(), max_taps: 3 })
  expect shortfall.steady_error == 32_768
}

test "a shortfall says how many decibels off a steady reading is" {
  request = wobbling_beyond_ripple(9)
  shortfall = shortfall_of(request)
  off_db = plain_steady_db(design(request.low_pass()).taps, request.ratio())
  expect shortfall.steady_error_db.is_near(off_db, 0.001) and shortfall.steady_error == 6733
  expect "{shortfall}"
    == "the closest design, of 9 taps (max_taps is 9), leaves a steady reading off by up to 1.623 dB"
}

test "a ripple that's finer than a phase's sum can be is refused, though integers can't show it" {
  // Each of 98 phases would have to add up to 10,956,549.2 steps, and an even sum is 6.1e-7 dB off.
  shortfall = shortfall_of(RateRequest { ..changing(1.0, 98, 1, 0.0, 20.0), ripple_db: 5e-7 })
  expect shortfall.steady_error == 0
  expect "{shortfall}".ends_with("leaves a steady reading off by up to 0.000001763 dB")
}
