import math { tau }
import random
import ./helpers { asking, exactly, problem_of, shortfall_of }
import ./plain

fn plain_gain_db(filter: Filter, frequency: F64) -> F64 {
  plain.gain_db(filter.taps, frequency / filter.request.sample_rate)
}

// Checks a filter against the words of its request, at each half of a hertz.
fn expect_meets(filter: Filter, bands: [Band]) {
  request = filter.request
  for step in 0..=1000 {
    f = F64(step) / 2.0
    gain = plain_gain_db(filter, f)
    if bands.any(b => b.low <= f <= b.high) { expect gain.abs() <= request.ripple_db }
    if bands.all(b => f <= b.low - request.transition or f >= b.high + request.transition) {
      expect gain <= -request.attenuation_db
    }
  }
}

test "each kind of filter meets its request" {
  db = each(20.0, 60.0, 100.0, 140.0)
  expect_meets(design(asking(:below(100.0), db)), [Band { low: 0.0, high: 100.0 }])
  expect_meets(design(asking(:above(100.0), db)), [Band { low: 100.0, high: 500.0 }])
  expect_meets(design(asking(:between(100.0, 200.0), db)), [Band { low: 100.0, high: 200.0 }])
  expect_meets(design(asking(:outside(100.0, 200.0), db)), [
    Band { low: 0.0, high: 100.0 },
    Band { low: 200.0, high: 500.0 },
  ])
}

test "any request within reach is met" (seed: u32) {
  var rng = random.new(seed)
  transition = F64(rng.between(15, 50))
  var bands = List<Band>()
  var low = if rng.chance(0.5) { 0.0 } else { transition + F64(rng.below(99)) }
  while low <= 500.0 {
    end = low + F64(rng.below(200))
    bands.push(Band { low, high: if end + transition > 500.0 { 500.0 } else { end } })
    low = end + 2.0 * transition + F64(rng.below(200))
  }

  ripple_db = (10.0).pow(0.5 - 4.0 * rng.float())
  request = Request { ..asking(:bands(bands), 1.0 + 129.0 * rng.float(), transition), ripple_db }
  expect_meets(design(request), bands)

  exact = design(exactly(request))
  expect_meets(exact, bands)
  expect exact.taps.weights().sum() == if bands[0].low == 0.0 { 1.0 } else { 0.0 }
}

test "a design is about as short as Kaiser's estimate of 363 taps" {
  filter = design(asking(:below(40.0), 60.0, 10.0))
  expect filter.taps.values.size == 365
  expect filter.delay() == 182 and filter.delay_seconds() == 0.182
}

// Kaiser's estimate is 40,279 taps. All but the middle one are under half of a 14-bit step.
test "an offset can be removed from sound, though the taps that do it are tiny" {
  filter = design(Request {
    sample_rate: 48_000.0,
    pass: :above(1.0),
    transition: 1.0,
    attenuation_db: 20.0,
    ripple_db: 1.0,
  })

  expect plain_gain_db(filter, 0.0) <= -20.0
  for hertz in 1..=10 { expect plain_gain_db(filter, F64(hertz)).abs() <= 1.0 }
}

// Kaiser's estimate is 8,391 taps. A high-pass this near 0 needs 12,700 even with the finest taps.
test "tiny taps don't make a filter much longer than it has to be" {
  filter = design(Request { ..asking(:above(0.1), 20.0, 0.1), ripple_db: 1.0 })
  expect filter.taps.values.size < 15_000
}

test "the figures that a filter reports are its real gains" {
  filter = design(asking(:between(100.0, 200.0)))
  measured = filter.measured
  expect plain_gain_db(filter, measured.loudest_frequency).is_near(-measured.attenuation_db, 1e-6)
  expect plain_gain_db(filter, measured.least_flat_frequency)
    .abs()
    .is_near(measured.ripple_db, 1e-9)
  f = each(0.0, 80.0, 150.0, 333.0)
  expect filter.gain_db(f).is_near(plain_gain_db(filter, f), 1e-6)
}

test "a request that needs more taps than it allows is refused, with the shortfall" {
  request = Request { ..asking(:below(40.0), 60.0, 10.0), max_taps: each(101, 102) }
  shortfall = shortfall_of(request)
  expect "{shortfall}"
    == "the closest design, of 101 taps (max_taps is {request.max_taps}), "
      + "is 38.56 dB too loud at 55.08 and has 0.5815 dB too much ripple at 40"

  // Asking for that much less is enough, and no less will do.
  eased = Request {
    ..request,
    attenuation_db: 60.0 - shortfall.missing_attenuation_db - 1e-9,
    ripple_db: 0.1 + shortfall.excess_ripple_db + 1e-9,
  }

  expect design(eased).measured == shortfall.measured
  expect design(Request { ..eased, attenuation_db: eased.attenuation_db + 0.01 }) fails Shortfall {
    ..,
  }

  expect design(Request { ..eased, ripple_db: eased.ripple_db - 0.01 }) fails Shortfall { .. }
}

test "a figure that was met isn't reported as missed" {
  rippled = shortfall_of(Request { ..asking(:below(100.0), 20.0), ripple_db: 1e-4, max_taps: 101 })
  expect rippled.missing_attenuation_db == 0.0 and rippled.excess_ripple_db > 0.0
  expect not "{rippled}".contains("loud")
}

test "a narrow low-pass that's far too short is refused with a finite shortfall" {
  request = Request { ..asking(:below(0.01), 100.0, 0.01), max_taps: 101 }
  shortfall = shortfall_of(request)
  expect shortfall.excess_ripple_db.is_finite()
}

test "a refusal of one narrow band states finite figures, however far off it is" (seed: u32) {
  var rng = random.new(seed)
  transition = (10.0).pow(-3.0 * rng.float())
  edge = transition * (1.0 + rng.float())
  pass: Pass = match rng.below(3) {
    0 => :below(edge)
    1 => :above(500.0 - edge)
    else => :between(100.0, 100.0 + edge)
  }

  request = asking(pass, 20.0 + 120.0 * rng.float(), transition)
  shortfall = shortfall_of(Request { ..request, max_taps: rng.between(1, 100) })
  expect shortfall.missing_attenuation_db.is_finite() and shortfall.excess_ripple_db.is_finite()
}

test "a request beyond the precision of the taps is refused without trying every length" {
  shortfall = shortfall_of(asking(:below(100.0), 300.0))
  expect 140.0 < shortfall.missing_attenuation_db < 150.0 and shortfall.excess_ripple_db == 0.0
  expect shortfall.tap_count < 400
}

test "a bad request is refused as one" {
  expect design(asking(:below(600.0))) fails BadRequest.bad_band(_)
}

test "a bad request says in words what's wrong, and names the first bad setting" {
  expect "{problem_of(asking(:between(200.0, 100.0), 60.0, 10.0))}"
    == "the band from 200 to 100 must run upward, within 0 to half the sample rate"
  expect "{problem_of(asking(:bands([]), 60.0, 10.0))}" == "there must be a band to pass"
  expect "{problem_of(asking(:below(500.0), 60.0, 10.0))}"
    == "the pass bands leave nothing to quiet"
  expect "{problem_of(asking(:outside(45.0, 55.0), 60.0, 10.0))}"
    == "the transition is too wide to quiet anything between 45 and 55"
  expect "{problem_of(asking(:below(600.0), 0.0, 0.0))}"
    == "transition must be a finite number above 0"
}

test "any numbers give a filter or a refusal that states a miss" (wild: Request, limit: u8) {
  // Wild frequencies are nearly always refused at once, so half of the runs get sound ones.
  tame = Request {
    ..asking(:above(100.0), wild.attenuation_db.abs()),
    ripple_db: wild.ripple_db.abs(),
  }

  request = Request { ..each(wild, tame), max_taps: 1 + Int(limit) }
  filter = design(request) catch e {
    if e is Shortfall(miss) {
      expect miss.missing_attenuation_db > 0.0 or miss.excess_ripple_db > 0.0
    }

    return
  }

  expect filter.taps.values.size <= request.max_taps
}

test "extreme numbers give a filter or a refusal that states a miss" {
  sample_rate = each(F64.smallest_normal(), 1.0, F64.max_value())
  request = Request {
    sample_rate,
    pass: :below(sample_rate * each(0.0, 0.25)),
    transition: max(sample_rate * each(1e-300, 0.25), F64.smallest_normal()),
    attenuation_db: each(1e-300, 1e300),
    ripple_db: each(1e-300, 1e300),
    max_taps: each(1, 31),
    exact_steady_readings: each(false, true),
  }

  _ = design(request) catch e {
    match e {
      Shortfall(miss) => expect miss.missing_attenuation_db > 0.0 or miss.excess_ripple_db > 0.0
      BadRequest(bad) => expect bad is :narrow_gap(_)
    }

    return
  }
}

fn tone(frequency: F64, time: F64) -> F64 {
  30_000.0 * (tau * frequency * time / 1000.0 + 1.0).sin()
}

// The outputs for one second of a tone, without the tail.
fn filtered_tone(take stream: Stream, frequency: F64) -> List<i32> {
  var out = List<i32>()
  stream.push(
    List.filled_by(1000, n => i16(tone(frequency, F64(n)).round().to_int_clamped())),
    edit out,
  )
  out
}

test "a tone that passes comes out late by exactly the reported delay" {
  filter = design(Request { ..asking(:between(20.0, 70.0), 80.0, 20.0), ripple_db: 0.001 })
  frequency = each(20.0, 37.3, 70.0)
  keep_every = each(1, 2, 5)
  stream = filter.stream(keep_every)
  expect stream.delay() == F64(filter.delay()) / F64(keep_every)
  for n, value in filtered_tone(stream, frequency) {
    if n * keep_every < filter.taps.values.size { continue }

    // The ripple allows an error of 3.5, and rounding 1.5. One sample's delay would make 3,700.
    expect F64(value).is_near(tone(frequency, (F64(n) - stream.delay()) * F64(keep_every)), 5.0)
  }
}

test "a click comes out centered on the reported delay" {
  filter = design(asking(each(Pass.below(100.0), :above(100.0), :outside(100.0, 200.0))))
  var stream = filter.stream(), out = List<i32>()
  stream.push([32_767], edit out)
  stream.finish(edit out)
  expect out.find_max_by(value => value) == filter.delay()
  expect out == out.reversed() and out.size == 2 * filter.delay() + 1
}

test "the loudest tone that should be quiet comes out as quiet as was asked" {
  filter = design(asking(:above(100.0)))
  out = filtered_tone(filter.stream(), filter.measured.loudest_frequency)
  expect out[filter.taps.values.size..].all(value => value.abs() <= 31)  // 30, and 1 for rounding.
}

test "designed filters give the plain output, in any pieces" (seed: u32) {
  var rng = random.new(seed)
  edge = F64(rng.between(50, 450))
  pass = if rng.chance(0.5) { Pass.below(edge) } else { :above(edge) }
  filter = design(asking(pass, F64(rng.between(20, 140))))
  keep_every = rng.between(1, 4)
  signal = plain.noise(edit rng, 600)

  var stream = filter.stream(keep_every), out = List<i32>()
  for piece in plain.pieces(edit rng, signal) { stream.push(piece, edit out) }
  stream.finish(edit out)
  full = plain.convolve(filter.taps.values, filter.taps.fraction_bits, signal)
  expect out.map(value => Int(value)) == plain.every_nth(full, keep_every)
}

test "floats are quieted beyond what 16 bits can show, and have the reported delay" {
  filter = design(Request { ..asking(:below(50.0), 140.0), ripple_db: 1e-6 })
  var stream = filter.float_stream(4), out = List<F64>()
  stream.push(List.filled_by(1000, n => tone(31.0, F64(n)) + tone(97.0, F64(n))), edit out)
  for n in filter.taps.values.size.ceil_div(4)..out.size {
    // Each tone leaves an error of about a ten-millionth of its 30,000.
    expect out[n].is_near(tone(31.0, (F64(n) - stream.delay()) * 4.0), 0.0065)
  }
}

test "keeping every 10th sample isn't refused, though it folds a tone down to a constant" {
  filter = design(asking(:below(100.0), 60.0, 20.0))
  expect filter.taps.values.size == 187

  cycle = [i16(10_000), 8090, 3090, -3090, -8090, -10_000, -8090, -3090, 3090, 8090]
  var stream = filter.stream(10), out = List<i32>()
  for _ in 0..100 { stream.push(cycle, edit out) }
  stream.finish(edit out)
  expect out.size == 119 and out[19..100] == List.filled(81, i32(-3088))
}

test "a stream that's finished with nothing pushed gives a silent tail" {
  filter = design(asking(:below(100.0), 60.0, 20.0))
  (keep_every, count) = each((1, 186), (10, 19))
  var out = List<i32>(), floats = List<F64>()
  filter.stream(keep_every).finish(edit out)
  filter.float_stream(keep_every).finish(edit floats)
  expect out == List.filled(count, i32(0)) and floats == List.filled(count, 0.0)
}

fn load_cell() -> Request {
  Request { ..asking(:below(5.0), 40.0, 10.0), ripple_db: 0.5 }
}

// The outputs for 3,000 equal readings, from the first whose taps cover no silence.
fn settled(filter: Filter, reading: i16, keep_every: Count = 1) -> List<i32> {
  var stream = filter.stream(keep_every), out = List<i32>()
  stream.push(List.filled(3000, reading), edit out)
  out.split_off((2 * filter.delay()).ceil_div(keep_every))
}

fn settled_floats(filter: Filter, reading: F64) -> List<F64> {
  var stream = filter.float_stream(), out = List<F64>()
  stream.push(List.filled(3000, reading), edit out)
  out.split_off(2 * filter.delay())
}

test "a steady reading comes out of an exact low-pass as itself" {
  filter = design(exactly(load_cell()))
  reading: i16 = each(30_000, -32_768, -1, 1, 32_767)
  expect settled(filter, reading, each(1, 10)).all(value => value == reading)
  expect settled_floats(filter, 8e6).all(value => value.is_near(8e6, 0.001))
}

test "an exact high-pass or band-pass leaves nothing of a steady reading" {
  request = each(asking(:above(10.0), 40.0, 10.0), asking(:between(100.0, 200.0), 40.0, 20.0))
  filter = design(exactly(request))
  expect settled(filter, 30_000).all(value => value == 0)
  expect settled_floats(filter, 8e6).all(value => value.is_near(0.0, 0.001))
}

test "a steady reading is exact for every kind of pass band, however outputs are skipped" {
  upper = Band { low: 300.0, high: 400.0 }
  (pass, gain) = each(
    (Pass.below(0.0), 1),
    (:between(-0.0, 100.0), 1),
    (:outside(0.0, 200.0), 1),
    (:bands([upper, Band { low: 0.0, high: 50.0 }]), 1),
    (:bands([upper, Band { low: 10.0, high: 50.0 }]), 0),
    (:above(500.0), 0),
  )

  filter = design(exactly(asking(pass, each(20.0, 140.0), 10.0)))
  for keep_every in [1, 3, 50, 500] {
    expect settled(filter, -32_768, keep_every).all(value => value == -32_768 * gain)
  }
}

test "an exact removal of an offset is infinitely quiet, and one tap of it passes nothing" {
  request = exactly(asking(:above(10.0), 40.0, 10.0))
  filter = design(request)
  expect filter.taps.values.size == 233 and filter.measured.attenuation_db == F64.infinity()
  expect "{shortfall_of(Request { ..request, max_taps: 1 })}"
    == "the closest design, of 1 tap (max_taps is 1), has Infinity dB too much ripple at 10"
}

test "exact steady readings can lengthen a long list by nearly a quarter" {
  request = Request {
    ..asking(:above(1.3795061606267225), 40.0, 0.9533969124550512),
    ripple_db: 0.5,
  }

  expect design(request).taps.values.size == 2211
  expect design(exactly(request)).taps.values.size == 2727
}

test "a steady reading is only within the ripple, unless more is asked" {
  filter = design(load_cell())
  expect filter.taps.values.size == 239 and settled(filter, 30_000).all(value => value == 29_707)
}

test "an offset's removal can be refused by many decibels, and met with exact steady readings" {
  set_time_limit(120s)
  request = Request { ..asking(:above(20.0), 154.0, 20.0), sample_rate: 48_000.0 }
  expect shortfall_of(request).missing_attenuation_db.is_near(8.651, 0.001)
  expect design(Request { ..request, attenuation_db: 155.0 }).taps.values.size == 31_285
  expect design(exactly(request)).taps.values.size == 23_909
}

test "a narrow notch can be refused by decibels, and met with fewer taps" {
  request = asking(:outside(98.0, 295.0), 93.0, 98.0)
  expect shortfall_of(Request { ..request, max_taps: 55 }).missing_attenuation_db > 2.8
  expect design(Request { ..request, max_taps: 53 }).taps.values.size == 53
}
