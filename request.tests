import ./helpers { asking }

fn zones_of(take pass: Pass, transition: F64 = 10.0) -> Zones {
  asking(pass, transition: transition).zones()
}

fn edges(bands: [Band]) -> List<(F64, F64)> { bands.map(band => (band.low, band.high)) }

fn quiet_edges(take pass: Pass) -> List<(F64, F64)> { edges(zones_of(pass).quiet) }

test "the quiet bands are the gaps, less the transitions" {
  expect quiet_edges(:below(40.0)) == [(50.0, 500.0)]
  expect quiet_edges(:above(40.0)) == [(0.0, 30.0)]
  expect quiet_edges(:between(100.0, 200.0)) == [(0.0, 90.0), (210.0, 500.0)]
  expect quiet_edges(:outside(100.0, 200.0)) == [(110.0, 190.0)]
  expect quiet_edges(:above(10.0)) == [(0.0, 0.0)]
  expect quiet_edges(:below(490.0)) == [(500.0, 500.0)]
}

test "bands are sorted, and joined where they touch or overlap" {
  listed = [(300.0, 350.0), (60.0, 70.0), (50.0, 100.0), (100.0, 120.0)]
  zones = zones_of(:bands(listed.map(((low, high)) => Band { low, high })))
  expect edges(zones.pass) == [(50.0, 120.0), (300.0, 350.0)]
  expect edges(zones.quiet) == [(0.0, 40.0), (130.0, 290.0), (360.0, 500.0)]
}

test "a notch of one frequency isn't lost to rounding" {
  center = F64(each(10..60))
  width = F64(each(1..10)) / 10.0
  quiet = zones_of(:outside(center - width, center + width), width).quiet
  expect quiet.size == 1
  expect quiet[0].low.is_near(center, 1e-12) and quiet[0].high.is_near(center, 1e-12)
}

test "each setting must be finite and above 0" {
  bad = each(0.0, 1.5e-323, -1.0, F64.nan(), F64.infinity())
  good = asking(:below(40.0), transition: 10.0)
  expect Request { ..good, sample_rate: bad }.zones() fails :not_positive(:sample_rate)
  expect Request { ..good, transition: bad }.zones() fails :not_positive(:transition)
  expect Request { ..good, attenuation_db: bad }.zones() fails :not_positive(:attenuation_db)
  expect Request { ..good, ripple_db: bad }.zones() fails :not_positive(:ripple_db)
}

test "a band must run upward, within half the sample rate" {
  expect zones_of(:below(each(-1.0, 501.0, F64.nan()))) fails :bad_band(_)
  expect zones_of(:between(200.0, 100.0)) fails :bad_band(band)
    and band == Band { low: 200.0, high: 100.0 }
  expect zones_of(:outside(200.0, 100.0)) fails :bad_band(band)
    and band == Band { low: 200.0, high: 100.0 }
}

test "there must be something to pass, and room to quiet each gap" {
  expect zones_of(:bands([])) fails :nothing_passes
  expect zones_of(:below(500.0)) fails :everything_passes
  expect zones_of(:above(9.0)) fails :narrow_gap(gap) and gap == Band { low: 0.0, high: 9.0 }
  expect zones_of(:below(495.0)) fails :narrow_gap(gap) and gap == Band { low: 495.0, high: 500.0 }
  expect zones_of(:outside(45.0, 55.0)) fails :narrow_gap(gap)
    and gap == Band { low: 45.0, high: 55.0 }
}

test "a frequency must be quiet exactly when it's far enough from every band" (
  spans: List<(u8, u8)>,
  width: u8,
) {
  bands = spans.map(((low, size)) => Band { low: F64(low), high: F64(Int(low) + size % 32) })
  transition = F64(1 + width % 8)
  zones = zones_of(:bands(bands), transition) catch :nothing_passes | :narrow_gap(_) { return }

  for step in 0..=1000 {
    f = F64(step) / 2.0
    expect zones.pass.any(b => b.low <= f <= b.high) == bands.any(b => b.low <= f <= b.high)
    expect zones.quiet.any(b => b.low <= f <= b.high)
      == bands.all(b => f <= b.low - transition or f >= b.high + transition)
  }
}
