// What a caller asks of a rate change, and the low-pass filter that it comes down to.

import ./request {
  BadRequest, Band, Request, TapLimit, Zones, check_positive, default_max_taps, default_ripple_db,
  is_positive,
}
import ./steady { Steady }
import ./taps { Taps }
import ./window { Count }

// All frequencies are in the unit of the sample rate, which is usually hertz.
pub data RateRequest {
  // The rate of the readings.
  sample_rate: F64,
  // There are `up` outputs for every `down` readings.
  up: Count,
  down: Count,
  // Everything from 0 to this frequency passes. It has to be below half of the lower rate.
  highest_kept: F64,
  // How much weaker everything from half of the lower rate upward has to become.
  attenuation_db: F64,
  ripple_db: F64 = default_ripple_db,
  max_taps: TapLimit = default_max_taps,
  // Makes a steady reading come out as itself, at every output's moment.
  exact_steady_readings: Bool = false,
}

// `up` outputs for every `down` readings.
pub data Ratio { up: Count, down: Count }

// The ratio in lowest terms.
internal fn RateRequest.ratio(self) -> Ratio {
  claim result.up * @up.gcd(@down) == @up and result.down * @up.gcd(@down) == @down

  common = @up.gcd(@down)
  Ratio { up: @up / common, down: @down / common }
}

// The taps lie `up` to each input step, and `down` to each output step.
internal fn RateRequest.tap_rate(self) -> F64 { @sample_rate * F64(@ratio().up) }

internal fn RateRequest.output_rate(self) -> F64 { @tap_rate() / F64(@ratio().down) }

// Half of the lower rate. From here up, a reading's tone would fold down, or be an image.
fn RateRequest.lowest_quiet(self) -> F64 { min(@sample_rate, @output_rate()) / 2.0 }

// A rate change passes 0 Hz, so each phase has to keep a steady reading as it is.
fn RateRequest.steady(self) -> Steady { Steady { gain: 1, up: @ratio().up } }

// The filter to search for. Its zones are worked out apart, since the kept frequency plus this
// transition can round to just above the frequency that has to be quiet.
internal fn RateRequest.low_pass(self) -> Request {
  // The claims about a shortfall are in terms of this, so it mustn't ask for more or less.
  claim identical(result.attenuation_db, @attenuation_db)
    and identical(result.ripple_db, @ripple_db)
  claim result.max_taps == @max_taps
    and result.exact_steady_readings == @exact_steady_readings
    and identical(result.sample_rate, @sample_rate * F64(@ratio().up))

  Request {
    sample_rate: @tap_rate(),
    pass: :below(@highest_kept),
    transition: @lowest_quiet() - @highest_kept,
    attenuation_db: @attenuation_db,
    ripple_db: @ripple_db,
    max_taps: @max_taps,
    exact_steady_readings: @exact_steady_readings,
  }
}

internal fn RateRequest.zones(self) -> Zones fails BadRequest {
  claim if succeeds {
    @has_zones(result) and is_positive(@attenuation_db) and is_positive(@ripple_db)
  }

  claim if succeeds and @exact_steady_readings { @steady().has_least_error(0) }
  claim if fails problem { @has_problem(problem) }

  check_positive(:sample_rate, @sample_rate)
  check_positive(:attenuation_db, @attenuation_db)
  check_positive(:ripple_db, @ripple_db)
  if not @tap_rate().is_finite() { fail :rate_overflows }

  limit = @lowest_quiet()
  if not (0.0 <= @highest_kept < limit) { fail :bad_highest_kept(limit) }

  // No number of taps would help, so this is settled before any are tried.
  least_error = @steady().least_error()
  if @exact_steady_readings and least_error > 0 { fail :inexact_ratio(least_error) }
  Zones {
    pass: [Band { low: 0.0, high: @highest_kept }],
    quiet: [Band { low: limit, high: @tap_rate() / 2.0 }],
  }
}

// What a request means, for claims.

spec fn RateRequest.half_of_lower_rate(self) -> F64 {
  ratio = @ratio()
  output_rate = @sample_rate * F64(ratio.up) / F64(ratio.down)
  (if output_rate < @sample_rate { output_rate } else { @sample_rate }) / 2.0
}

// True if just the kept band passes, and all is quiet from half of the lower rate to half of the
// taps' own, beyond which their gain only repeats.
internal spec fn RateRequest.has_zones(self, zones: Zones) -> Bool {
  zones.pass is [pass]
    and zones.quiet is [quiet]
    and 0.0 == pass.low <= pass.high < quiet.low
    and pass.high == @highest_kept
    and quiet.low == @half_of_lower_rate()
    and quiet.high == @sample_rate * F64(@ratio().up) / 2.0
}

// True if a refusal is for something that's really wrong with the request.
internal spec fn RateRequest.has_problem(self, problem: BadRequest) -> Bool {
  match problem {
    :not_positive(:sample_rate) => not is_positive(@sample_rate)
    :not_positive(:attenuation_db) => not is_positive(@attenuation_db)
    :not_positive(:ripple_db) => not is_positive(@ripple_db)
    :rate_overflows => not (@sample_rate * F64(@ratio().up)).is_finite()
    :bad_highest_kept(limit) =>
      limit == @half_of_lower_rate() and not (0.0 <= @highest_kept < limit)
    :inexact_ratio(error) => @exact_steady_readings
      and @steady().has_least_error(error)
      and every taps: Taps { not @steady().is_met_by(taps) }
    else => false
  }
}
