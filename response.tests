import math { pi }
import random
import ./kaiser

fn zones_of(pass: (F64, F64), quiet: (F64, F64)) -> Zones {
  Zones {
    pass: [Band { low: pass.0, high: pass.1 }],
    quiet: [Band { low: quiet.0, high: quiet.1 }],
  }
}

test "a smooth response is worst at the edges of its bands" {
  // The gain of 1/4, 1/2, 1/4 is the square of cos(pi * f / rate).
  measured = measure(Taps.mirrored([2, 1], 2), zones_of((0.0, 50.0), (400.0, 500.0)), 1000.0)
  expect measured.loudest_frequency == 400.0 and measured.least_flat_frequency == 50.0
  expect measured.attenuation_db.is_near(-40.0 * (0.4 * pi).cos().log10(), 1e-9)
  expect measured.ripple_db.is_near(-40.0 * (0.05 * pi).cos().log10(), 1e-9)
}

test "the top of a ripple is found between the points of the grid" {
  // Five equal taps have a lobe of exactly 1.25 taps, at acos(-1/4) radians per sample.
  measured = measure(Taps.mirrored([1, 1, 1], 2), zones_of((0.0, 0.0), (200.0, 400.0)), 1000.0)
  expect measured.attenuation_db.is_near(-20.0 * (1.25 / 4.0).log10(), 1e-5)
  expect measured.loudest_frequency.is_near(1000.0 * (-0.25).acos() / (2.0 * pi), 0.1)
  expect measured.ripple_db.is_near(20.0 * (1.25).log10(), 1e-9)
}

test "every band is measured" {
  var zones = zones_of((0.0, 10.0), (490.0, 500.0))
  zones.pass.push(Band { low: 100.0, high: 110.0 })
  zones.quiet.insert(0, Band { low: 300.0, high: 300.0 })
  measured = measure(Taps.mirrored([2, 1], 2), zones, 1000.0)
  expect measured.loudest_frequency == 300.0 and measured.least_flat_frequency == 110.0
}

test "a pass band that comes out upside down isn't flat" {
  measured = measure(Taps.mirrored([-2], 1), zones_of((0.0, 50.0), (400.0, 500.0)), 1000.0)
  expect measured.ripple_db == F64.infinity() and measured.attenuation_db == 0.0
}

fn expect_no_hidden_peak(delay: Size, pass_edge: F64) {
  quiet_edge = pass_edge + 0.2
  taps = kaiser.propose([Band { low: 0.0, high: pass_edge + 0.1 }], 0.2, delay)
  measured = measure(taps, zones_of((0.0, pass_edge), (quiet_edge, 0.5)), 1.0)
  for step in 0..=2000 {
    frequency = quiet_edge + (0.5 - quiet_edge) * F64(step) / 2000.0
    expect -decibels(taps.gain(frequency)) >= measured.attenuation_db - 0.01
  }

  // A hundredth of a decibel is about a thousandth of the error.
  for step in 0..=2000 {
    gain = taps.gain(pass_edge * F64(step) / 2000.0)
    expect decibels(gain).abs() <= measured.ripple_db * 1.0012
  }
}

test "a far finer sweep finds nothing a hundredth of a decibel worse" (length: u8, edge: u8) {
  expect_no_hidden_peak(1 + length % 28, F64(edge) / 1000.0)
}

test "the narrow, lopsided ripple beside a steep transition is measured at its top" {
  expect_no_hidden_peak(24, 0.145)
}

fn any_bands(edit rng: random.Rng) -> List<Band> {
  List.filled_by(rng.between(1, 3), _ => {
    low = F64(rng.between(0, 500))
    Band { low, high: min(low + F64(rng.below(1 << rng.below(10))), 500.0) }
  })
}

// Both edges of each band, and the points of the grid between them.
fn checked_frequencies(taps: Taps, bands: [Band]) -> List<F64> {
  points = spectrum.grid_size(taps)
  grid = List.filled_by(points / 2 + 1, i => 1000.0 * F64(i) / F64(points))
  bands.flat_map(band => grid.filter(f => band.low <= f <= band.high) + [band.low, band.high])
}

test "each figure is a real gain in its bands, and no checked frequency is worse" (seed: u32) {
  var rng = random.new(seed)

  // The middle tap outweighs the rest, so the gain is never near 0 and its decibels are accurate.
  rest = List.filled_by(rng.below(20), _ => i32(rng.between(-500, 500)))
  taps = Taps.mirrored([i32(32_768)].list() + rest, 15)
  zones = Zones { pass: any_bands(edit rng), quiet: any_bands(edit rng) }
  measured = measure(taps, zones, 1000.0)
  for f in checked_frequencies(taps, zones.quiet) {
    expect 20.0 * taps.gain(f / 1000.0).log10() <= -measured.attenuation_db + 1e-9
  }

  for f in checked_frequencies(taps, zones.pass) {
    expect (20.0 * taps.gain(f / 1000.0).log10()).abs() <= measured.ripple_db + 1e-9
  }

  (loudest, least_flat) = (measured.loudest_frequency, measured.least_flat_frequency)
  expect zones.quiet.any(band => band.low <= loudest <= band.high)
  expect zones.pass.any(band => band.low <= least_flat <= band.high)
  expect (-20.0 * taps.gain(loudest / 1000.0).log10()).is_near(measured.attenuation_db, 1e-9)
  expect (20.0 * taps.gain(least_flat / 1000.0).log10()).abs().is_near(measured.ripple_db, 1e-9)
}
