// Lengthens a list of taps until its measured response meets a request.

import ./kaiser
import ./request { Band, Request, TapLimit, Zones }
import ./response { Response, measure }
import ./steady { Steady }
import ./taps { FractionBits, Taps, finest_bits }
import ./weights { is_in_range, keeps_outputs_in_range }
import ./window { Count }

// A list that's long enough for this is limited by the rounding of its taps, which leaves an error
// of -130 to -160 dB, so a longer one would be no better.
const precision_limit_db = 200.0

// Kaiser's estimate can be a little long, so the search starts this far short of it.
const head_start_db = 3.0

// The closest design, and how far it was from the request. A figure that was met is 0.
pub data Shortfall {
  missing_attenuation_db: F64,
  excess_ripple_db: F64,
  measured: Response,
  tap_count: Size,
  max_taps: TapLimit,
  // The most that a steady 16-bit reading would be off by, if it was asked to be exact.
  steady_error: Size = 0,
}

Shortfall is Shown {
  fn text(self) -> Text {
    var misses = List<Text>()
    if @missing_attenuation_db > 0.0 {
      frequency = figure(@measured.loudest_frequency)
      misses.push("is {figure(@missing_attenuation_db)} dB too loud at {frequency}")
    }

    if @excess_ripple_db > 0.0 {
      frequency = figure(@measured.least_flat_frequency)
      misses.push("has {figure(@excess_ripple_db)} dB too much ripple at {frequency}")
    }

    if @steady_error > 0 {
      misses.push("leaves a steady reading off by up to {@steady_error}")
    }

    count = @tap_count.with_noun("tap", "taps")
    "the closest design, of {count} (max_taps is {@max_taps}), {misses.join(" and ")}"
  }
}

// Rounds to four significant digits, so that a small miss doesn't print as 0.
fn figure(value: F64) -> F64 {
  places = (3.0 - value.log10().floor()).to_int_clamped(0, 16)
  if places <= 15 { value.round_to(places) } else { value }
}

internal data Attempt { taps: Taps, measured: Response, steady_error: Size }

// Returns the first list that meets the request in these zones. Its taps lie `up` to each input
// step.
internal fn find(request: Request, zones: Zones, up: Count) -> Attempt fails Shortfall {
  proved require request.attenuation_db.is_finite() and request.ripple_db.is_finite()
  claim if succeeds {
    identical(result.measured, measure(result.taps, zones, request.sample_rate))
  }

  claim if succeeds { result.measured.attenuation_db >= request.attenuation_db }
  claim if succeeds { result.measured.ripple_db <= request.ripple_db }
  claim if succeeds { result.taps.values.size <= request.max_taps }
  claim if succeeds { is_in_range(result.taps) }
  claim if succeeds and steady_goal(request, zones, up) is some(goal) {
    goal.is_met_by(result.taps)
  }

  claim if fails shortfall {
    shortfall.is_true_of(request) and shortfall.was_measured(request, zones, up)
  }

  claim if fails { longest_misses(request, zones, up) }

  ideal = ideal_bands(request, zones)
  transition = request.transition / request.sample_rate
  longest = longest_delay(request)
  steady = steady_goal(request, zones, up)

  // A steady reading can't come out until every phase has a tap.
  shortest = if steady is none { 0 } else { min(up / 2, longest) }

  // A window leaves the same error in every band, so the stricter demand sets the length.
  needed_db = max(request.attenuation_db, flatness_db(request.ripple_db))
  var delay =
    kaiser.delay_for(needed_db - head_start_db, transition).to_int_clamped(shortest, longest)
  var least_bits: FractionBits = kaiser.usual_bits
  var closest: Attempt? = none
  loop {
    invariant 0 <= delay <= longest
    invariant if closest is some(earlier) {
      identical(earlier.measured, measure(earlier.taps, zones, request.sample_rate))
        and earlier.steady_error == steady_error_of(earlier.taps, steady)
        and not is_met(request, earlier.measured, earlier.steady_error)
        and earlier.taps.values.size <= request.max_taps
    }

    decreases longest - delay + finest_bits - least_bits

    taps = kaiser.propose(ideal, transition, delay, least_bits, steady)
    measured = measure(taps, zones, request.sample_rate)
    steady_error = steady_error_of(taps, steady)
    attempt = Attempt { taps, measured, steady_error }
    if measured.attenuation_db >= request.attenuation_db
        and measured.ripple_db <= request.ripple_db
        and steady_error == 0 {
      if not keeps_outputs_in_range(taps) { panic("only billions of taps could be that loud") }
      return attempt
    }

    best = if closest is some(earlier) and not is_closer(request, measured, earlier.measured) {
      earlier
    } else {
      attempt
    }

    if delay == longest and least_bits == finest_bits {
      fail Shortfall {
        missing_attenuation_db: max(request.attenuation_db - best.measured.attenuation_db, 0.0),
        excess_ripple_db: max(best.measured.ripple_db - request.ripple_db, 0.0),
        measured: best.measured,
        tap_count: best.taps.values.size,
        max_taps: request.max_taps,
        steady_error: best.steady_error,
      }
    }

    closest = best

    // Coarse taps are quicker to apply, but that's no reason to refuse a request.
    if delay == longest {
      least_bits = finest_bits
      continue
    }

    // If only the steady reading is off, that's for want of bits, so no length between will do.
    miss = miss_db(request, measured)
    if steady_error > 0 and miss <= 0.0 {
      (delay, least_bits) = (longest, finest_bits)
      continue
    }

    // Going half of the estimated way seldom overshoots, and the least step keeps the search short.
    step = max(kaiser.extra_delay_for(miss / 2.0, transition), F64(delay) / 200.0)
    delay += step.to_int_clamped(1, longest - delay)
  }
}

// What a steady reading has to do, if that was asked. 0 Hz is never in a transition.
fn steady_goal(request: Request, zones: Zones, up: Count) -> Steady? {
  if not request.exact_steady_readings { return none }
  Steady { gain: Int(zones.pass.any(band => band.low <= 0.0 <= band.high)), up }
}

fn steady_error_of(taps: Taps, steady: Steady?) -> Size {
  if steady is some(goal) { goal.error(taps) } else { 0 }
}

// The search ends at the longest list that's allowed, or at one that's limited by its rounding.
fn longest_delay(request: Request) -> Int {
  spec enough = kaiser.delay_for(200.0, request.transition / request.sample_rate)
  claim 0 <= result and 2 * result + 1 <= request.max_taps
  claim 2 * (result + 1) + 1 > request.max_taps or not (F64(result) < enough)

  allowed = (request.max_taps - 1) / 2
  transition = request.transition / request.sample_rate
  kaiser.delay_for(precision_limit_db, transition).ceil().to_int_clamped(0, allowed)
}

// True if the longest list that's proposed for a request doesn't meet it, even with the finest
// taps.
internal spec fn longest_misses(request: Request, zones: Zones, up: Count) -> Bool {
  steady = steady_goal(request, zones, up)
  transition = request.transition / request.sample_rate
  taps = kaiser.propose(
    ideal_bands(request, zones),
    transition,
    longest_delay(request),
    finest_bits,
    steady,
  )
  taps.fraction_bits == 30
    and not is_met(
      request,
      measure(taps, zones, request.sample_rate),
      steady_error_of(taps, steady),
    )
}

// True if the measurement is that of a list with the stated number of taps.
internal spec fn Shortfall.was_measured(self, request: Request, zones: Zones, up: Count) -> Bool {
  any taps: Taps {
    taps.values.size == @tap_count
      and identical(@measured, measure(taps, zones, request.sample_rate))
      and @steady_error == steady_error_of(taps, steady_goal(request, zones, up))
  }
}

spec fn is_met(request: Request, measured: Response, steady_error: Int) -> Bool {
  measured.attenuation_db >= request.attenuation_db
    and measured.ripple_db <= request.ripple_db
    and steady_error == 0
}

// True if the measurement misses the request, and each figure says by how much.
internal spec fn Shortfall.is_true_of(self, request: Request) -> Bool {
  not is_met(request, @measured, @steady_error)
    and is_excess(@missing_attenuation_db, request.attenuation_db, @measured.attenuation_db)
    and is_excess(@excess_ripple_db, @measured.ripple_db, request.ripple_db)
    and @tap_count <= request.max_taps
    and @max_taps == request.max_taps
    and (request.exact_steady_readings or @steady_error == 0)
}

spec fn is_excess(excess: F64, value: F64, limit: F64) -> Bool {
  (if value > limit { excess == value - limit and excess > 0.0 })
    and (if value <= limit { excess == 0.0 })
}

// The pass bands in cycles per sample, widened to the middle of their transitions.
fn ideal_bands(request: Request, zones: Zones) -> List<Band> {
  margin = request.transition / 2.0
  zones.pass.map(band => Band {
    low: max((band.low - margin) / request.sample_rate, 0.0),
    high: min((band.high + margin) / request.sample_rate, 0.5),
  })
}

// A list that passes nothing is perfectly quiet, but an infinite ripple tells the caller nothing.
// So any list with a finite one is closer.
fn is_closer(request: Request, a: Response, b: Response) -> Bool {
  if a.ripple_db.is_finite() != b.ripple_db.is_finite() { return a.ripple_db.is_finite() }
  miss_db(request, a) < miss_db(request, b)
}

// How many decibels smaller the error has to become. It's not above 0 if the request is met.
fn miss_db(request: Request, measured: Response) -> F64 {
  max(
    request.attenuation_db - measured.attenuation_db,
    flatness_db(request.ripple_db) - flatness_db(measured.ripple_db),
  )
}

// How far below the signal an error is, if it lowers the gain by this ripple.
fn flatness_db(ripple_db: F64) -> F64 {
  -response.decibels((-ripple_db / 20.0 * (10.0).ln()).expm1())
}
