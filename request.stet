// What a caller asks of a filter, and the frequencies at which it has to pass or be quiet.

// The frequencies from `low` to `high`, including both.
pub data Band { low: F64, high: F64 }

// The frequencies to keep. Listed bands may overlap, and come in any order.
pub type Pass = below(F64) | above(F64) | between(F64, F64) | outside(F64, F64) | bands(List<Band>)

pub type TapLimit = Int where 1 <= it

// All frequencies are in the unit of the sample rate, which is usually hertz.
pub data Request {
  sample_rate: F64,
  pass: Pass,
  // Everything that's at least this far from each pass band has to be quiet.
  transition: F64,
  // How much weaker the quiet frequencies have to become. 60 dB leaves a thousandth.
  attenuation_db: F64,
  // How far the gain in a pass band may be from 0 dB, in either direction.
  ripple_db: F64 = 0.1,
  max_taps: TapLimit = 65_535,
}

pub type Setting = sample_rate | transition | attenuation_db | ripple_db

pub type BadRequest =
  | not_positive(Setting)
  | bad_band(Band)
  | nothing_passes
  | everything_passes
  | narrow_gap(Band)

BadRequest is Shown {
  fn text(self) -> Text {
    match self {
      :not_positive(setting) => "{setting.name} must be a finite number above 0"
      :bad_band(band) =>
        "the band from {band.low} to {band.high} must run upward, within 0 to half the sample rate"
      :nothing_passes => "there must be a band to pass"
      :everything_passes => "the pass bands leave nothing to quiet"
      :narrow_gap(gap) =>
        "the transition is too wide to quiet anything between {gap.low} and {gap.high}"
    }
  }
}

// The bands that a request constrains, in rising order. Neither list is empty.
internal data Zones { pass: List<Band>, quiet: List<Band> }

internal fn Request.zones(self) -> Zones fails BadRequest {
  check_positive(:sample_rate, @sample_rate)
  check_positive(:transition, @transition)
  check_positive(:attenuation_db, @attenuation_db)
  check_positive(:ripple_db, @ripple_db)

  top = @sample_rate / 2.0
  listed = @pass.listed(top)
  for band in listed {
    if not (0.0 <= band.low <= band.high <= top) { fail :bad_band(band) }
  }

  if @pass is :outside(low, high) and low > high { fail :bad_band(Band { low, high }) }

  pass = merged(listed)
  [first, ..] = pass else fail :nothing_passes
  last = pass[pass.size - 1]

  var quiet = List<Band>()
  if first.low > 0.0 {
    quiet.push(quiet_part(Band { low: 0.0, high: first.low }, 0.0, @transition))
  }

  for i in 1..pass.size {
    gap = Band { low: pass[i - 1].high, high: pass[i].low }
    quiet.push(quiet_part(gap, @transition, @transition))
  }

  if last.high < top {
    quiet.push(quiet_part(Band { low: last.high, high: top }, @transition, 0.0))
  }

  if quiet.is_empty() { fail :everything_passes }
  Zones { pass, quiet }
}

fn check_positive(setting: Setting, value: F64) fails BadRequest {
  // A subnormal number counts as 0, since it can't even be halved accurately.
  if not (value.is_finite() and value >= F64.smallest_normal()) { fail :not_positive(setting) }
}

fn Pass.listed(self, top: F64) -> List<Band> {
  match self {
    :below(high) => [Band { low: 0.0, high }]
    :above(low) => [Band { low, high: top }]
    :between(low, high) => [Band { low, high }]
    :outside(low, high) => [Band { low: 0.0, high: low }, Band { low: high, high: top }]
    :bands(bands) => bands
  }
}

// Sorts the bands, and joins those that touch or overlap.
fn merged(bands: [Band]) -> List<Band> {
  var joined = List<Band>()
  for band in bands.sorted_by(each => each.low) {
    if edit joined.last() is some(last) and band.low <= last.high {
      last.high = max(last.high, band.high)
    } else {
      joined.push(band)
    }
  }

  joined
}

// What's left of a gap once a margin is taken from each end. A gap with nothing left is refused,
// since the caller meant to remove it and it would come through.
fn quiet_part(gap: Band, low_margin: F64, high_margin: F64) -> Band fails BadRequest {
  low = gap.low + low_margin
  high = gap.high - high_margin

  // Margins that meet exactly on paper can cross by a rounding error.
  if low - high > 4.0 * F64.epsilon() * gap.high { fail :narrow_gap(gap) }
  Band { low: max(min(low, high), gap.low), high: min(max(low, high), gap.high) }
}
