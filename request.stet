// What a caller asks of a filter, and the frequencies at which it has to pass or be quiet.

part proofs/request

// The frequencies from `low` to `high`, including both.
pub data Band { low: F64, high: F64 }

// The frequencies to keep. Listed bands may overlap, and come in any order.
pub type Pass = below(F64) | above(F64) | between(F64, F64) | outside(F64, F64) | bands(List<Band>)

pub type TapLimit = Int where 1 <= it

internal const default_ripple_db = 0.1
internal const default_max_taps = 65_535

// All frequencies are in the unit of the sample rate, which is usually hertz.
pub data Request {
  sample_rate: F64,
  pass: Pass,
  // Everything that's at least this far from each pass band has to be quiet.
  transition: F64,
  // How much weaker the quiet frequencies have to become. 60 dB leaves a thousandth.
  attenuation_db: F64,
  // How far the gain in a pass band may be from 0 dB, in either direction.
  ripple_db: F64 = default_ripple_db,
  max_taps: TapLimit = default_max_taps,
  // Makes a steady reading come out as itself if 0 Hz passes, and as 0 if it doesn't.
  exact_steady_readings: Bool = false,
}

pub type Setting = sample_rate | transition | attenuation_db | ripple_db

pub type BadRequest =
  | not_positive(Setting)
  | bad_band(Band)
  | nothing_passes
  | everything_passes
  | narrow_gap(Band)
  // The rest are only for a rate change. The first has half of the lower rate.
  | bad_highest_kept(F64)
  | rate_overflows
  // No taps can give exact steady readings at this ratio. The best would leave a steady 16-bit
  // reading off by up to this much.
  | inexact_ratio(Size)

BadRequest is Shown {
  fn text(self) -> Text {
    match self {
      :not_positive(setting) => "{setting.name} must be a finite number above 0"
      :bad_band(band) =>
        "the band from {band.low} to {band.high} must run upward, within 0 to half the sample rate"
      :nothing_passes => "there must be a band to pass"
      :everything_passes => "the pass bands leave nothing to quiet"
      :narrow_gap(gap) =>
        "the transition is too wide to quiet anything between {gap.low} and {gap.high}"
      :bad_highest_kept(limit) =>
        "highest_kept must be at least 0, and below {limit}, which is half of the lower rate"
      :rate_overflows => "sample_rate times up must be a finite number"
      :inexact_ratio(error) => "this ratio can't have exact steady readings: the finest taps leave one off by up to {error}"
    }
  }
}

// The bands that a request constrains, in rising order. Neither list is empty.
internal data Zones { pass: List<Band>, quiet: List<Band> }

internal fn Request.zones(self) -> Zones fails BadRequest {
  claim if succeeds {
    every f: F64 { has(result.pass, f) == @passes(f) }
  }

  claim if succeeds {
    every f: F64 {
      if @must_quiet(f) { has(result.quiet, f) }
    }
  }

  claim if succeeds {
    @has_good_settings() and result.pass.size >= 1 and result.quiet.size >= 1
  }

  claim if fails problem { @has_problem(problem) }

  check_positive(:sample_rate, @sample_rate)
  check_positive(:transition, @transition)
  check_positive(:attenuation_db, @attenuation_db)
  check_positive(:ripple_db, @ripple_db)

  top = @sample_rate / 2.0
  listed = @pass.listed(top)
  for done, band in listed {
    invariant every earlier in listed[..done] { earlier.is_within(top) }

    if not (0.0 <= band.low <= band.high <= top) { fail :bad_band(band) }
  }

  if @pass is :outside(low, high) and low > high { fail :bad_band(Band { low, high }) }

  pass = merged(listed)
  [first, ..] = pass else fail :nothing_passes
  last = pass[pass.size - 1]
  proof zones_are_true(self, listed, pass)

  var quiet = List<Band>()
  if first.low > 0.0 {
    proof gap_is_true(self, pass, 0)
    quiet.push(quiet_part(Band { low: 0.0, high: first.low }, 0.0, @transition))
  }

  for i in 1..pass.size {
    invariant every f: F64 {
      if @must_quiet(f) and f < pass[i - 1].low { has(quiet, f) }
    }

    proof gap_is_true(self, pass, i)
    gap = Band { low: pass[i - 1].high, high: pass[i].low }
    quiet.push(quiet_part(gap, @transition, @transition))
  }

  if last.high < top {
    proof gap_is_true(self, pass, pass.size)
    quiet.push(quiet_part(Band { low: last.high, high: top }, @transition, 0.0))
  }

  if quiet.is_empty() { fail :everything_passes }
  Zones { pass, quiet }
}

internal fn check_positive(setting: Setting, value: F64) fails BadRequest {
  // A subnormal number counts as 0, since it can't even be halved accurately.
  if not (value.is_finite() and value >= F64.smallest_normal()) { fail :not_positive(setting) }
}

fn Pass.listed(self, top: F64) -> List<Band> {
  match self {
    :below(high) => [Band { low: 0.0, high }]
    :above(low) => [Band { low, high: top }]
    :between(low, high) => [Band { low, high }]
    :outside(low, high) => [Band { low: 0.0, high: low }, Band { low: high, high: top }]
    :bands(bands) => bands
  }
}

// Sorts the bands, and joins those that touch or overlap.
fn merged(bands: [Band]) -> List<Band> {
  proved require every band in bands { band.low <= band.high }
  claim every f: F64 { has(result, f) == has(bands, f) }
  claim are_apart(result)
    and have_edges_of(result, bands)
    and (result.size == 0) == (bands.size == 0)

  var joined = List<Band>()
  sorted = bands.sorted_by(each => each.low)
  for done, band in sorted {
    invariant every f: F64 { has(joined, f) == has(sorted[..done], f) }
    invariant are_apart(joined)
      and have_edges_of(joined, bands)
      and (joined.size == 0) == (done == 0)
    invariant done == 0 or joined[joined.size - 1].low <= sorted[done - 1].low

    if edit joined.last() is some(last) and band.low <= last.high {
      last.high = max(last.high, band.high)
    } else {
      joined.push(band)
    }
  }

  joined
}

// What's left of a gap once a margin is taken from each end. A gap with nothing left is refused,
// since the caller meant to remove it and it would come through.
fn quiet_part(gap: Band, low_margin: F64, high_margin: F64) -> Band fails BadRequest {
  proved require 0.0 <= gap.low < gap.high
  claim if succeeds {
    every f: F64 {
      if gap.low <= f <= gap.high and gap.low + low_margin <= f <= gap.high - high_margin {
        result.low <= f <= result.high
      }
    }
  }

  claim if fails problem {
    problem is :narrow_gap(named)
      and identical(named, gap)
      and gap.low + low_margin > gap.high - high_margin
  }

  low = gap.low + low_margin
  high = gap.high - high_margin

  // Margins that meet exactly on paper can cross by a rounding error.
  if low - high > 4.0 * F64.epsilon() * gap.high { fail :narrow_gap(gap) }
  Band { low: max(min(low, high), gap.low), high: min(max(low, high), gap.high) }
}

// What a request means, for claims.

internal spec fn has(bands: [Band], f: F64) -> Bool {
  any band in bands { band.low <= f <= band.high }
}

spec fn Band.is_within(self, top: F64) -> Bool { 0.0 <= @low <= @high <= top }

internal spec fn is_positive(value: F64) -> Bool {
  value.is_finite() and value >= F64.smallest_normal()
}

spec fn Request.has_good_settings(self) -> Bool {
  is_positive(@sample_rate)
    and is_positive(@transition)
    and is_positive(@attenuation_db)
    and is_positive(@ripple_db)
}

internal spec fn Request.passes(self, f: F64) -> Bool {
  top = @sample_rate / 2.0
  match @pass {
    :below(high) => 0.0 <= f <= high
    :above(low) => low <= f <= top
    :between(low, high) => low <= f <= high
    :outside(low, high) => 0.0 <= f <= low or high <= f <= top
    :bands(bands) => has(bands, f)
  }
}

// True if a frequency doesn't pass, and is at least the transition away from all that do.
internal spec fn Request.must_quiet(self, f: F64) -> Bool {
  0.0 <= f <= @sample_rate / 2.0 and not @passes(f) and match @pass {
    :below(high) => f >= high + @transition
    :above(low) => f <= low - @transition
    :between(low, high) => f <= low - @transition or f >= high + @transition
    :outside(low, high) => low + @transition <= f <= high - @transition
    :bands(bands) => are_far(bands, @transition, f)
  }
}

spec fn are_far(bands: [Band], transition: F64, f: F64) -> Bool {
  every band in bands {
    f < band.low and f <= band.low - transition or f > band.high and f >= band.high + transition
  }
}

// True if a refusal is for something that's really wrong with the request.
internal spec fn Request.has_problem(self, problem: BadRequest) -> Bool {
  top = @sample_rate / 2.0
  match problem {
    :not_positive(:sample_rate) => not is_positive(@sample_rate)
    :not_positive(:transition) => not is_positive(@transition)
    :not_positive(:attenuation_db) => not is_positive(@attenuation_db)
    :not_positive(:ripple_db) => not is_positive(@ripple_db)
    :bad_band(band) => not band.is_within(top) and @names(band)
    :nothing_passes => @pass is :bands(bands) and bands.size == 0
    :everything_passes => every f: F64 {
      if 0.0 <= f <= top { @passes(f) }
    }
    :narrow_gap(gap) => gap.is_within(top)
      and gap.low < gap.high
      and (gap.low == 0.0 or @passes(gap.low))
      and (gap.high == top or @passes(gap.high))
      and every f: F64 {
        if gap.low <= f <= gap.high {
          not @must_quiet(f) and (f == gap.low or f == gap.high or not @passes(f))
        }
      }
    :bad_highest_kept(_) | :rate_overflows | :inexact_ratio(_) => false
  }
}

spec fn Request.names(self, band: Band) -> Bool {
  @pass is :outside(low, high) and identical(band, Band { low, high })
    or any listed in @pass.listed(@sample_rate / 2.0) { identical(listed, band) }
}
