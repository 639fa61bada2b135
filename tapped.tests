import math { tau }
import random

fn asking(take pass: Pass, attenuation_db: F64 = 60.0, transition: F64 = 40.0) -> Request {
  Request { sample_rate: 1000.0, pass, transition, attenuation_db }
}

// The size of the response, summed over every tap. It doesn't assume that they're symmetric.
fn plain_gain_db(filter: Filter, frequency: F64) -> F64 {
  var re = 0.0, im = 0.0
  for age, value in filter.taps.values {
    angle = tau * frequency / filter.request.sample_rate * F64(age)
    re += F64(value) * angle.cos()
    im += F64(value) * angle.sin()
  }

  20.0 * (re.hypot(im) / F64(1 << filter.taps.fraction_bits)).log10()
}

// Checks a filter against the words of its request, at each half of a hertz.
fn expect_meets(filter: Filter, bands: [Band]) {
  request = filter.request
  for step in 0..=1000 {
    f = F64(step) / 2.0
    gain = plain_gain_db(filter, f)
    if bands.any(b => b.low <= f <= b.high) { expect gain.abs() <= request.ripple_db }
    if bands.all(b => f <= b.low - request.transition or f >= b.high + request.transition) {
      expect gain <= -request.attenuation_db
    }
  }
}

fn shortfall_of(request: Request) -> Shortfall {
  _ = design(request) catch Shortfall(shortfall) { return shortfall }
  panic("the request was met")
}

test "each kind of filter meets its request" {
  db = each(20.0, 60.0, 100.0, 140.0)
  expect_meets(design(asking(:below(100.0), db)), [Band { low: 0.0, high: 100.0 }])
  expect_meets(design(asking(:above(100.0), db)), [Band { low: 100.0, high: 500.0 }])
  expect_meets(design(asking(:between(100.0, 200.0), db)), [Band { low: 100.0, high: 200.0 }])
  expect_meets(design(asking(:outside(100.0, 200.0), db)), [
    Band { low: 0.0, high: 100.0 },
    Band { low: 200.0, high: 500.0 },
  ])
}

test "any request within reach is met" (seed: u32) {
  var rng = random.new(seed)
  transition = F64(rng.between(15, 50))
  var bands = List<Band>()
  var low = if rng.chance(0.5) { 0.0 } else { transition + F64(rng.below(99)) }
  while low <= 500.0 {
    end = low + F64(rng.below(200))
    bands.push(Band { low, high: if end + transition > 500.0 { 500.0 } else { end } })
    low = end + 2.0 * transition + F64(rng.below(200))
  }

  ripple_db = (10.0).pow(0.5 - 4.0 * rng.float())
  request = Request { ..asking(:bands(bands), 1.0 + 129.0 * rng.float(), transition), ripple_db }
  expect_meets(design(request), bands)
}

test "a design is about as short as Kaiser's estimate of 363 taps" {
  filter = design(asking(:below(40.0), 60.0, 10.0))
  expect filter.taps.values.size == 365
  expect filter.delay() == 182 and filter.delay_seconds() == 0.182
}

test "the figures that a filter reports are its real gains" {
  filter = design(asking(:between(100.0, 200.0)))
  measured = filter.measured
  expect plain_gain_db(filter, measured.loudest_frequency).is_near(-measured.attenuation_db, 1e-6)
  expect plain_gain_db(filter, measured.least_flat_frequency)
    .abs()
    .is_near(measured.ripple_db, 1e-9)
  f = each(0.0, 80.0, 150.0, 333.0)
  expect filter.gain_db(f).is_near(plain_gain_db(filter, f), 1e-6)
}

test "a request that needs more taps than it allows is refused, with the shortfall" {
  request = Request { ..asking(:below(40.0), 60.0, 10.0), max_taps: each(101, 102) }
  shortfall = shortfall_of(request)
  expect "{shortfall}"
    == "the closest design, of 101 taps (max_taps is {request.max_taps}), "
      + "is 38.58 dB too loud at 55.08 and has 0.5798 dB too much ripple at 40"

  // Asking for that much less is enough, and no less will do.
  eased = Request {
    ..request,
    attenuation_db: 60.0 - shortfall.missing_attenuation_db - 1e-9,
    ripple_db: 0.1 + shortfall.excess_ripple_db + 1e-9,
  }

  expect design(eased).measured == shortfall.measured
  expect design(Request { ..eased, attenuation_db: eased.attenuation_db + 0.01 }) fails Shortfall {
    ..,
  }

  expect design(Request { ..eased, ripple_db: eased.ripple_db - 0.01 }) fails Shortfall { .. }
}

test "a figure that was met isn't reported as missed" {
  rippled = shortfall_of(Request { ..asking(:below(100.0), 20.0), ripple_db: 1e-4, max_taps: 101 })
  expect rippled.missing_attenuation_db == 0.0 and rippled.excess_ripple_db > 0.0
  expect not "{rippled}".contains("loud")
}

test "a request beyond the precision of the taps is refused without trying every length" {
  shortfall = shortfall_of(asking(:below(100.0), 300.0))
  expect 140.0 < shortfall.missing_attenuation_db < 150.0 and shortfall.excess_ripple_db == 0.0
  expect shortfall.tap_count < 400
}

test "a bad request is refused as one" {
  expect design(asking(:below(600.0))) fails BadRequest.bad_band(_)
}

test "any numbers give a filter or a refusal that states a miss" (wild: Request, limit: u8) {
  request = Request { ..wild, max_taps: 1 + Int(limit) }
  filter = design(request) catch e {
    if e is Shortfall(miss) {
      expect miss.missing_attenuation_db > 0.0 or miss.excess_ripple_db > 0.0
    }

    return
  }

  expect filter.taps.values.size <= request.max_taps
}

test "extreme numbers give a filter or a refusal that states a miss" {
  sample_rate = each(F64.smallest_normal(), 1.0, F64.max_value())
  request = Request {
    sample_rate,
    pass: :below(sample_rate * each(0.0, 0.25)),
    transition: max(sample_rate * each(1e-300, 0.25), F64.smallest_normal()),
    attenuation_db: each(1e-300, 1e300),
    ripple_db: each(1e-300, 1e300),
    max_taps: each(1, 31),
  }

  _ = design(request) catch e {
    match e {
      Shortfall(miss) => expect miss.missing_attenuation_db > 0.0 or miss.excess_ripple_db > 0.0
      BadRequest(bad) => expect bad is :narrow_gap(_)
    }

    return
  }
}
