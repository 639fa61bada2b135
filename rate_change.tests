import math { tau }
import random
import ./helpers { changing, exactly, problem_of, shortfall_of }
import ./plain

fn logger() -> RateRequest { changing(25_600.0, 1000, 25_600, 400.0, 80.0) }

test "a ratio is put in lowest terms" {
  change = design_rate_change(logger())
  expect change.ratio == Ratio { up: 5, down: 128 } and change.output_rate() == 1000.0
  expect change.taps == design_rate_change(RateRequest { ..logger(), up: 5, down: 128 }).taps
}

test "a rate change shows its scale and its wait" {
  change = design_rate_change(changing(1000.0, 6, 4, 400.0, 60.0))
  expect change.scale() == 3.0 / F64(1 << change.taps.fraction_bits)
  expect change.wait() == F64(change.taps.values.size - 1) / 2.0 / 3.0
  expect change.wait_seconds() == change.wait() / 1000.0
}

test "the kept band passes, and all from half of the lower rate is quiet" (seed: u32) {
  var rng = random.new(seed)
  (up, down) = (rng.between(1, 6), rng.between(1, 6))
  edge = min(600.0, F64(600 * up / down)) / 2.0
  request = RateRequest {
    ..changing(600.0, up, down, edge * 0.8 * rng.float(), 10.0 + 100.0 * rng.float()),
    ripple_db: (10.0).pow(-3.0 * rng.float()),
    exact_steady_readings: each(false, true),
  }

  change = design_rate_change(request)
  tap_rate = 600.0 * F64(change.ratio.up)
  for step in 0..=100 {
    share = F64(step) / 100.0
    kept = share * request.highest_kept
    quiet = edge + share * (tap_rate / 2.0 - edge)
    expect plain.gain_db(change.taps, kept / tap_rate).abs() <= request.ripple_db
    expect plain.gain_db(change.taps, quiet / tap_rate) <= -request.attenuation_db
  }
}

test "a rate change has the taps and figures of the low-pass filter that it needs" {
  (up, down, transition) = each((1, 1, 100.0), (3, 2, 100.0), (3, 4, 25.0))
  kept = if up < down { 350.0 } else { 400.0 }
  change = design_rate_change(changing(1000.0, up, down, kept, 60.0))
  filter = design(Request {
    sample_rate: 1000.0 * F64(up),
    pass: :below(kept),
    transition,
    attenuation_db: 60.0,
  })

  expect change.taps == filter.taps and change.measured == filter.measured
}

test "half of the lower rate is itself checked, however the transition rounds" {
  request = changing(0.9, 1, each(1, 3), 0.0, 60.0)
  edge = 0.9 / F64(request.down) / 2.0
  kept = edge * F64(each(1..50)) / 100.0
  expect RateRequest { ..request, highest_kept: kept }.zones().quiet
    == [Band { low: edge, high: 0.45 }]
}

test "the kept frequency must be from 0 to below half of the lower rate" {
  bad = each(500.0, 501.0, -1e-9, F64.nan(), F64.infinity())
  expect problem_of(RateRequest { ..logger(), highest_kept: bad }) == :bad_highest_kept(500.0)
  expect problem_of(changing(100.0, 4, 1, 50.0, 60.0)) == :bad_highest_kept(50.0)
  expect design_rate_change(changing(100.0, 4, 1, 0.0, 60.0)).measured.least_flat_frequency == 0.0
  expect "{BadRequest.bad_highest_kept(50.0)}"
    == "highest_kept must be at least 0, and below 50, which is half of the lower rate"
}

test "what's bad for a filter is bad for a rate change" {
  bad = each(0.0, 1.5e-323, -1.0, F64.nan(), F64.infinity())
  expect design_rate_change(RateRequest {
    ..logger(),
    sample_rate: bad,
  }) fails BadRequest.not_positive(:sample_rate)

  expect design_rate_change(RateRequest {
    ..logger(),
    attenuation_db: bad,
  }) fails BadRequest.not_positive(:attenuation_db)

  expect design_rate_change(RateRequest {
    ..logger(),
    ripple_db: bad,
  }) fails BadRequest.not_positive(:ripple_db)

  expect design_rate_change(RateRequest {
    ..logger(),
    sample_rate: F64.max_value(),
  }) fails BadRequest.rate_overflows
}

test "a rate change with too few taps is refused, with its shortfall in the caller's unit" {
  shortfall = shortfall_of(RateRequest { ..logger(), max_taps: 101 })
  expect shortfall.tap_count == 101 and shortfall.max_taps == 101
  expect shortfall.missing_attenuation_db == 80.0 - shortfall.measured.attenuation_db
  expect shortfall.missing_attenuation_db > 0.0 and shortfall.measured.loudest_frequency == 500.0
}

test "a ratio that needs millions of taps is refused with a shortfall" {
  set_time_limit(120s)
  shortfall = shortfall_of(changing(48_000.0, 48_001, 48_000, 20_000.0, 80.0))
  expect shortfall.missing_attenuation_db > 0.0 and shortfall.max_taps == 65_535
}

test "extreme numbers give a rate change or a refusal that states a miss" {
  sample_rate = each(F64.smallest_normal(), 1.0, F64.max_value())
  (up, down) = (each(1, 3, 1 << 56), each(1, 1 << 20, (1 << 56) - 1))
  edge = min(sample_rate, sample_rate / F64(down) * F64(up)) / 2.0
  request = RateRequest {
    ..changing(sample_rate, up, down, edge * each(0.0, 1.0 - 1e-16), each(1e-300, 1e300)),
    ripple_db: each(1e-300, 1e300),
    max_taps: each(1, 31),
    exact_steady_readings: each(false, true),
  }

  _ = design_rate_change(request) catch e {
    match e {
      Shortfall(miss) => expect miss.missing_attenuation_db > 0.0
        or miss.excess_ripple_db > 0.0
        or request.exact_steady_readings and miss.steady_error > 0
        or miss.steady_error_db > request.ripple_db
      BadRequest(bad) => expect bad is :bad_highest_kept(_) | :rate_overflows
        or bad is :inexact_ratio(_) and request.exact_steady_readings and up == 1 << 56
    }

    return
  }
}

fn changed(change: RateChange, ends: Ends, pieces: [List<i16>]) -> List<i32> {
  var stream = change.stream(ends), out = List<i32>()
  for piece in pieces { stream.push(piece, edit out) }
  stream.finish(edit out)
  out
}

fn floats_changed(change: RateChange, signal: [F64], ends: Ends = :silent) -> List<F64> {
  var stream = change.float_stream(ends), out = List<F64>()
  stream.push(signal, edit out)
  stream.finish(edit out)
  out
}

test "N readings give N times the ratio, rounded up" {
  change = design_rate_change(logger())
  ends = each(Ends.all)
  for (readings, outputs) in [(25_600, 1000), (25_601, 1001), (1, 1), (0, 0)] {
    expect changed(change, ends, [List.filled(readings, i16(1))]).size == outputs
    expect floats_changed(change, List.filled(readings, 1.0), ends).size == outputs
  }
}

test "a click comes out centered on its moment, as soon as the wait is over" {
  change = design_rate_change(changing(1000.0, 3, 2, 400.0, 60.0))
  var stream = change.stream(), out = List<i32>()
  for k in 0..1000 {
    stream.push([if k == 500 { 10_000 } else { 0 }], edit out)
    expect (out.size > 750) == (F64(k) >= (500.0 + change.wait()).floor())
  }

  stream.finish(edit out)
  expect out.size == 1500 and out.find_max_by(value => value) == 750
  for j in 0..=749 { expect out[750 - j] == out[750 + j] }
}

test "44,100 to 48,000 gives the plain sums, however it's fed" {
  set_time_limit(120s)
  change = design_rate_change(changing(44_100.0, 48_000, 44_100, 20_000.0, 96.0))
  var rng = random.new(5)
  signal = List.filled_by(44_100, _ => if rng.chance(0.5) { i16(-32_768) } else { 32_767 })
  uneven = [List<i16>()] + plain.pieces(edit rng, signal)
  expect uneven.count(piece => piece.is_empty()) > 1

  for ends in Ends.all {
    out = changed(change, ends, [signal])
    expect out.size == 48_000
    expect out.map(value => Int(value))
      == plain.change_rate(change.taps, change.ratio, ends, signal)
    expect changed(change, ends, signal.map(reading => [reading].list())) == out
    expect changed(change, ends, uneven) == out
  }
}

test "an offset doesn't ring at held ends" {
  change = design_rate_change(logger())
  signal = List.filled(25_600, i16(20_000))
  (held, silent) = (changed(change, :held, [signal]), changed(change, :silent, [signal]))
  expect held.size == 1000 and held.all(value => (value - 20_000).abs() <= 250)
  expect 9500 <= silent[0] <= 11_000 and silent[100..900] == held[100..900]
}

fn sine(frequency: F64, rate: F64, size: Size) -> List<F64> {
  List.filled_by(size, k => 1000.0 * (tau * frequency * F64(k) / rate).sin())
}

// The samples have to hold a whole number of the frequency's cycles.
fn amplitude(samples: [F64], frequency: F64, rate: F64) -> F64 {
  var re = 0.0, im = 0.0
  for k, sample in samples {
    re += sample * (tau * frequency * F64(k) / rate).cos()
    im += sample * (tau * frequency * F64(k) / rate).sin()
  }

  2.0 * re.hypot(im) / F64(samples.size)
}

test "a kept tone comes out on time, and one that would fold onto it doesn't come out" {
  change = design_rate_change(logger())
  kept = floats_changed(change, sine(300.0, 25_600.0, 25_600))
  folded = floats_changed(change, sine(700.0, 25_600.0, 25_600))
  expected = sine(300.0, 1000.0, 1000)
  for n in 100..=899 {
    expect kept[n].is_near(expected[n], 12.0) and folded[n].abs() <= 0.5
  }
}

test "raising the rate shows no images" {
  out = floats_changed(
    design_rate_change(changing(100.0, 4, 1, 40.0, 60.0)),
    sine(30.0, 100.0, 1000),
  )
  expect out.size == 4000
  expect amplitude(out[1000..3000], 30.0, 400.0).is_near(1000.0, 12.0)
  for image in [70.0, 130.0, 170.0] { expect amplitude(out[1000..3000], image, 400.0) <= 1.0 }
}

// This looks only at what comes out. An odd tone keeps two false ones from landing together.
test "any tone makes no false one that's louder than was asked" (seed: u32) {
  var rng = random.new(seed)
  (up, down) = (rng.between(1, 6), rng.between(1, 6))
  rate = 240 * up / down
  db = 20.0 + 100.0 * rng.float()
  change = design_rate_change(changing(240.0, up, down, 0.3 * F64(min(240, rate)), db))
  frequency = 1 + 2 * rng.below(60)
  out = floats_changed(change, sine(F64(frequency), 240.0, 3 * 240))
  expect change.wait_seconds() < 1.0
  for other in 1..rate / 2 {
    if other == frequency { continue }
    expect amplitude(out[rate..2 * rate], F64(other), F64(rate)) <= 1000.0 * (10.0).pow(-db / 20.0)
  }
}

// How far each output is from a sine with this gain, leaving out those whose taps cover an end.
fn tone_errors(change: RateChange, frequency: F64, size: Size, gain: F64) -> List<F64> {
  out = floats_changed(change, sine(frequency, change.request.sample_rate, size))
  ideal = sine(frequency, change.output_rate(), out.size)
  margin = change.taps.delay / change.ratio.down + 2
  List.filled_by(out.size - 2 * margin, n => (out[margin + n] - gain * ideal[margin + n]).abs())
}

test "false tones add up, though each is quiet enough" {
  change = design_rate_change(changing(1.0, 1000, 1, 0.2, 80.0))
  errors = tone_errors(change, 0.07438, 200, 1.0)
  power = errors.sum(error => error * error) / F64(errors.size)
  expect change.taps.values.size == 17_255
  expect (10.0 * (power / 500_000.0).log10()).round() == -71.0
  expect errors.max().map(peak => (20.0 * (peak / 1000.0).log10()).round()) == -63.0
}

test "any tone's false tones are together at most `up` times as loud as one may be" (seed: u32) {
  var rng = random.new(seed)
  Ratio { up, down } = plain.any_ratio(edit rng)
  (edge, db) = (F64(min(up, down)) / 2.0, 40.0 + 80.0 * rng.float())
  change = design_rate_change(changing(F64(down), up, down, 0.6 * edge * rng.float(), db))
  frequency = F64(down) / 2.0 * rng.float()

  // From half of the lower rate upward, even the tone itself is false.
  gain = if frequency < edge {
    change.taps.gain(frequency / change.request.tap_rate())
  } else {
    0.0
  }

  size = change.taps.values.size / change.ratio.up + 10 * down
  limit = 1000.0 * F64(change.ratio.up) * (10.0).pow(-db / 20.0)
  expect tone_errors(change, frequency, size, gain).all(error => error <= limit)
}

test "a reading that's not a number reaches no further than the wait" {
  change = design_rate_change(logger())
  var signal = List.filled(25_600, 0.0)
  signal[12_800] = F64.nan()
  out = floats_changed(change, signal)
  expect out[500].is_nan()
  for n, value in out {
    if (F64(n) * 25.6 - 12_800.0).abs() > change.wait() { expect value == 0.0 }
  }
}

fn to_1000() -> RateRequest { changing(1024.0, 1000, 1024, 400.0, 60.0) }

test "a held steady reading comes out of an exact rate change as itself, from first to last" {
  change = design_rate_change(exactly(to_1000()))
  for reading in [i16(30_000), -32_768, 32_767] {
    (signal, expected) = (List.filled(1024, reading), List.filled(1000, i32(reading)))
    expect changed(change, :held, [signal]) == expected
    expect changed(change, :held, signal.map(one => [one].list())) == expected
  }

  floats = floats_changed(change, List.filled(1024, 65_000.0), :held)
  expect floats.size == 1000 and floats.all(value => value.is_near(65_000.0, 1.0))
}

test "one held reading is steady, and silent ends still ring" {
  change = design_rate_change(exactly(changing(10.0, 100, 1, 2.0, 60.0)))
  expect changed(change, :held, [[30_000]]) == List.filled(100, i32(30_000))

  out = changed(change, :silent, [List.filled(200, i16(30_000))])
  expect out.size == 20_000 and out[0] < 29_000
  for n, value in out {
    if -100 < n - change.taps.delay and n + change.taps.delay < 20_000 { expect value == 30_000 }
  }
}

test "a step is exact on both sides, beyond the wait" {
  change = design_rate_change(exactly(changing(1000.0, 3, 2, 400.0, 60.0)))
  out = changed(change, :held, [List.filled(500, i16(-20_000)), List.filled(500, i16(30_000))])
  expect out.size == 1500
  for n, value in out {
    moment = F64(n) * 2.0 / 3.0
    if moment < 500.0 - change.wait() { expect value == -20_000 }
    if moment > 499.0 + change.wait() { expect value == 30_000 }
  }
}

test "any steady reading is exact at any ratio, however little else is asked" (seed: u32) {
  var rng = random.new(seed)
  Ratio { up, down } = plain.any_ratio(edit rng)
  kept = 0.3 * rng.float() * F64(min(up, down))
  change = design_rate_change(exactly(RateRequest {
    ..changing(F64(down), up, down, kept, (120.0).pow(rng.float())),
    ripple_db: (10.0).pow(2.0 - 6.0 * rng.float()),
  }))

  for reading in [i16(-32_768), 32_767, i16.wrap(rng.next())] {
    expect changed(change, :held, [List.filled(down, reading)]) == List.filled(up, i32(reading))
  }

  floats = floats_changed(change, List.filled(down, 65_000.0), :held)
  expect floats.all(value => value.is_near(65_000.0, 1.0))
}

test "a steady reading wobbles through a rate change, unless more is asked" {
  change = design_rate_change(to_1000())
  out = changed(change, :held, [List.filled(1024, i16(30_000))])
  expect change.taps.values.size == 4669 and out.min() == 29_926 and out.max() == 30_069
  expect shortfall_of(RateRequest { ..to_1000(), max_taps: 3 }).steady_error == 32_768
}

// Nearly any list meets this, but for its steady readings.
fn only_steady(up: Count, max_taps: TapLimit) -> RateRequest {
  exactly(RateRequest { ..changing(1.0, up, 1, 0.0, 1.0), ripple_db: 20.0, max_taps })
}

test "exact steady readings are refused if some output would have no tap on a reading" {
  expect "{shortfall_of(only_steady(9, 8))}"
    == "the closest design, of 7 taps (max_taps is 8), leaves a steady reading off by up to 32768"
  expect design_rate_change(only_steady(9, 9)).taps.values.size == 9
}

test "exact steady readings are a bad request if the finest taps are too coarse for the ratio" {
  sound = each(
    only_steady(48_000, 65_535),
    changing(44_101.0, 48_000, 44_101, 20_000.0, 60.0),
    changing(1.0, 20_000, 1, 0.2, 60.0),
    changing(1.0, 40_000, 2, 0.2, 60.0),
  )

  request = exactly(RateRequest { ..sound, max_taps: each(1, 65_535, 2_000_000, 20_000_000) })
  expect "{problem_of(request)}"
    == "this ratio can't have exact steady readings: the finest taps leave one off by up to 1"
}

test "anything else that's wrong with a request is named before its ratio" {
  request = exactly(changing(1.0, 20_000, 1, 0.2, 60.0))
  expect problem_of(RateRequest { ..request, highest_kept: 0.5 }) == :bad_highest_kept(0.5)
  expect problem_of(RateRequest { ..request, ripple_db: 0.0 }) == :not_positive(:ripple_db)
}

// Tries each sum of 30-bit taps near to `1 / up`. If `up` is even, one phase is mirrored pairs.
fn plain_least_error(up: Count) -> Int {
  one = 1 << 30
  var least = Int.max_value()
  for sum in one / up - 3..=one / up + 3 {
    if up % 2 == 0 and sum % 2 != 0 { continue }
    errors = [-32_768, 32_767].map(reading => {
      ((i128(sum) * up * reading + one / 2).floor_div(one) - reading).abs()
    })

    least = min(least, Int(min(max(errors[0], errors[1]), Int.max_value())))
  }

  least
}

test "any ratio is a bad request just if it has to be exact and can't be" (seed: u32) {
  var rng = random.new(seed)
  (up, common) = (1 + rng.below(1 << each(15, 17, rng.below(50))), rng.between(1, 9))
  request = RateRequest { ..changing(1.0, up * common, common, 0.2, 60.0), max_taps: 1 }
  expect design_rate_change(request) fails Shortfall { .. }

  error = plain_least_error(up)
  if error == 0 {
    expect design_rate_change(exactly(request)) fails Shortfall { .. }
  } else {
    expect problem_of(exactly(request)) == :inexact_ratio(error)
  }
}

test "a ratio as large as 44,100 for 1 can still be exact" {
  set_time_limit(120s)
  change = design_rate_change(only_steady(44_100, 65_535))
  expect changed(change, :held, [[-32_768]]) == List.filled(44_100, i32(-32_768))
}

// The lowest and the highest output for a held steady reading.
fn steady_range(request: RateRequest, reading: i16, count: Size) -> (i32, i32) {
  out = changed(design_rate_change(request), :held, [List.filled(count, reading)])
  expect out.size == count * request.up / request.down
  (out.min() else panic("there are outputs"), out.max() else panic("there are outputs"))
}

fn to_48_000() -> RateRequest { changing(44_100.0, 48_000, 44_100, 17_640.0, 40.0) }

test "a steady reading stays within the ripple, though little attenuation is asked" {
  (reading, low, high) = each((i16(30_000), 29_657, 30_347), (-32_768, -33_147, -32_393))
  (lowest, highest) = steady_range(to_48_000(), reading, 44_100)
  expect low <= lowest and highest <= high
}

test "a steady reading stays within a tight ripple, as an integer or a float" {
  set_time_limit(120s)
  request = RateRequest { ..changing(8000.0, 44_100, 8000, 3200.0, 80.0), ripple_db: 0.001 }
  (lowest, highest) = steady_range(request, 30_000, 8000)
  expect 29_997 <= lowest and highest <= 30_003

  floats = floats_changed(design_rate_change(request), List.filled(8000, 8e6), :held)
  expect floats.size == 44_100 and floats.all(value => 7_999_079.0 <= value <= 8_000_922.0)
}

test "asking for less ripple makes a steady reading wobble less" {
  (lowest, highest) = steady_range(RateRequest { ..to_1000(), ripple_db: 0.01 }, 30_000, 1024)
  expect 29_965 <= lowest and highest <= 30_035
}

fn roughly_100_for_1() -> RateRequest {
  RateRequest { ..changing(1.0, 100, 1, 0.0, 1.0), ripple_db: 12.0 }
}

test "no output loses a steady reading, however little else is asked" {
  (lowest, highest) = steady_range(roughly_100_for_1(), 30_000, 10)
  expect 7536 <= lowest and highest <= 119_432
}

test "a rate change is refused if some output would have no tap on a reading" {
  shortfall = shortfall_of(RateRequest { ..roughly_100_for_1(), max_taps: 99 })
  expect "{shortfall}".ends_with("(max_taps is 99), leaves a steady reading off by up to 32768")
}

// Its frequencies are whole numbers, and it often asks for little attenuation or little ripple.
fn any_rate_request(edit rng: random.Rng) -> RateRequest {
  Ratio { up, down } = plain.any_ratio(edit rng)
  kept = F64(rng.below(30 * min(up, down)))
  RateRequest {
    ..changing(F64(100 * down), up, down, kept, (100.0).pow(rng.float())),
    ripple_db: (10.0).pow(1.5 - 6.0 * rng.float()),
    max_taps: if rng.chance(0.5) { 65_535 } else { rng.between(1, 10 * max(up, down)) },
  }
}

// This looks only at what comes out, and `down` readings give an output of every phase.
test "any rate change that's given keeps any steady reading within the ripple" (seed: u32) {
  var rng = random.new(seed)
  request = RateRequest { ..any_rate_request(edit rng), exact_steady_readings: rng.chance(0.25) }
  change = design_rate_change(request) catch Shortfall(_) {
    expect request.max_taps < 65_535
    return
  }

  most = (10.0).pow(request.ripple_db / 20.0)
  for gain in floats_changed(change, List.filled(request.down, 1.0), :held) {
    expect 1.0 / most <= gain <= most
  }

  for reading in [i16(-32_768), 32_767, i16.wrap(rng.next())] {
    level = F64(reading)
    (low, high) = (min(level / most, level * most), max(level / most, level * most))
    for value in changed(change, :held, [List.filled(request.down, reading)]) {
      expect low - 0.5 <= F64(value) <= high + 0.5
    }
  }
}

// The most decibels by which these taps move a steady reading, in the plain version.
fn plain_steady_db(taps: Taps, ratio: Ratio) -> F64 {
  gains = plain.change_float_rate(taps, ratio, :held, List.filled(ratio.down, 1.0))
  gains.map(gain => (20.0 * max(gain, 0.0).log10()).abs()).max() else panic("there are outputs")
}

test "only a low-pass that's outside the ripple is replaced, if anything can be" (seed: u32) {
  var rng = random.new(seed)
  var request = any_rate_request(edit rng)

  // With no taps to spare, there may be nothing to replace it with.
  if request.max_taps == 65_535 and rng.chance(0.5) {
    request.max_taps = design(request.low_pass()).taps.values.size
  }

  filter = design(request.low_pass()) catch Shortfall(missed) {
    expect shortfall_of(request).measured == missed.measured
    return
  }

  off_db = plain_steady_db(filter.taps, request.ratio())
  change = design_rate_change(request) catch Shortfall(shortfall) {
    expect request.ripple_db < shortfall.steady_error_db <= off_db
    expect shortfall.missing_attenuation_db == 0.0 and shortfall.excess_ripple_db == 0.0
    expect design_rate_change(exactly(request)) fails Shortfall { .. }
    return
  }

  expect (change.taps == filter.taps) == (off_db <= request.ripple_db)
}

fn roughly_4_for_1(max_taps: TapLimit) -> RateRequest {
  RateRequest { ..changing(1.0, 4, 1, 0.1, 10.0), ripple_db: 0.5, max_taps }
}

test "a shortfall says how many decibels off a steady reading is" {
  request = roughly_4_for_1(9)
  shortfall = shortfall_of(request)
  off_db = plain_steady_db(design(request.low_pass()).taps, request.ratio())
  expect shortfall.steady_error_db.is_near(off_db, 0.001) and shortfall.steady_error == 6733
  expect "{shortfall}"
    == "the closest design, of 9 taps (max_taps is 9), leaves a steady reading off by up to 1.623 dB"
}

test "a ripple that's finer than a phase's sum can be is refused, though integers can't show it" {
  // Each of 98 phases would have to add up to 10,956,549.2 steps, and an even sum is 6.1e-7 dB off.
  shortfall = shortfall_of(RateRequest { ..changing(1.0, 98, 1, 0.0, 20.0), ripple_db: 5e-7 })
  expect shortfall.steady_error == 0
  expect "{shortfall}".ends_with("leaves a steady reading off by up to 0.000001763 dB")
}

test "a list that's steady enough as it is can be given where a leveled one would miss" {
  request = roughly_4_for_1(17)
  expect design(request.low_pass()).taps.values.size == 9
  expect design_rate_change(request).taps.values.size == 17
  expect design_rate_change(exactly(request)) fails Shortfall { .. }
}
