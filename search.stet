// Lengthens a list of taps until its measured response meets a request.

part search_model

import ./kaiser
import ./request { Band, Request, Zones, is_positive }
import ./response { Response, measure }
import ./shortfall { Shortfall }
import ./steady { Steady, error_db, is_within }
import ./taps { FractionBits, Taps, finest_bits }
import ./weights { is_in_range, keeps_outputs_in_range }
import ./window { Count }

// A list that's long enough for this is limited by the rounding of its taps, which leaves an error
// of -160 dB in a short list and more in a long one, so a longer one would be no better.
const precision_limit_db = 200.0

// Kaiser's estimate can be a little long, so the search starts this far short of it.
const head_start_db = 3.0

// The steady errors are as in a `Shortfall`.
internal data Attempt { taps: Taps, measured: Response, steady_error: Size, steady_error_db: F64 }

// Returns a list that meets the request in these zones. A rate change's taps lie `up` to each input
// step, and a filter has no `up`.
internal fn find(request: Request, zones: Zones, up: Count?) -> Attempt fails Shortfall {
  proved require is_positive(request.attenuation_db) and is_positive(request.ripple_db)
  claim if succeeds {
    identical(result.measured, measure(result.taps, zones, request.sample_rate))
  }

  claim if succeeds { result.measured.attenuation_db >= request.attenuation_db }
  claim if succeeds { result.measured.ripple_db <= request.ripple_db }
  claim if succeeds { result.taps.values.size <= request.max_taps }
  claim if succeeds { is_in_range(result.taps) }
  claim if succeeds { keeps_steady(result.taps, request, zones, up) }
  claim if fails shortfall {
    is_true_of(shortfall, request) and was_measured(shortfall, request, zones, up)
  }

  claim if fails shortfall { up is not none or shortfall.steady_error_db == 0.0 }
  claim if fails shortfall { came_last(shortfall, request, zones, up) }

  var found = lengthen(request, zones, up, needs_steady: request.exact_steady_readings)

  // The gain at 0 Hz is only the average of the phases, so a list can be flat there and still make
  // a steady reading wobble. Leveling can cost taps and speed, so it's kept for those that do.
  if not request.exact_steady_readings and found.meets_bands(request) and not found.is_steady() {
    found = lengthen(request, zones, up, needs_steady: true, earlier: found)
  }

  if not found.is_enough(request, needs_steady: true) {
    fail Shortfall {
      missing_attenuation_db: max(request.attenuation_db - found.measured.attenuation_db, 0.0),
      excess_ripple_db: max(found.measured.ripple_db - request.ripple_db, 0.0),
      measured: found.measured,
      tap_count: found.taps.values.size,
      max_taps: request.max_taps,
      steady_error: found.steady_error,
      steady_error_db: found.steady_error_db,
    }
  }

  if not keeps_outputs_in_range(found.taps) { panic("only billions of taps could be that loud") }
  found
}

// Returns the first list that's good enough, or else the closest, counting any `earlier` one.
// Unless it `needs_steady`, no list is leveled, and only the bands have to be met.
fn lengthen(
  request: Request,
  zones: Zones,
  up: Count?,
  needs_steady: Bool,
  take earlier: Attempt? = none,
) -> Attempt {
  proved require is_positive(request.ripple_db)
  proved require if earlier is some(given) { given.is_for(request, zones, up) }
  claim result.is_for(request, zones, up)
  claim if not result.is_enough(request, needs_steady) {
    longest_misses(request, zones, up, needs_steady)
      and (request.exact_steady_readings or longest_misses(request, zones, up, false))
  }

  ideal = ideal_bands(request, zones)
  transition = request.transition / request.sample_rate
  longest = longest_delay(request)
  steady: Steady? = if needs_steady { steady_goal(zones, up) } else { none }

  // A steady reading can't come out until every phase has a tap.
  shortest = if steady is some(goal) { min(goal.up / 2, longest) } else { 0 }

  // A window leaves the same error in every band, so the stricter demand sets the length.
  needed_db = max(request.attenuation_db, flatness_db(request.ripple_db))
  var delay =
    kaiser.delay_for(needed_db - head_start_db, transition).to_int_clamped(shortest, longest)
  var least_bits: FractionBits = kaiser.usual_bits
  var closest = earlier
  loop {
    invariant 0 <= delay <= longest
    invariant if closest is some(best) { best.is_for(request, zones, up) }
    decreases longest - delay + finest_bits - least_bits

    // A list that's steady enough without leveling may meet the rest where the leveled one doesn't.
    if needs_steady and not request.exact_steady_readings {
      plain = attempt_with(kaiser.propose(ideal, transition, delay, least_bits), request, zones, up)
      if plain.is_enough(request, needs_steady) { return plain }
      closest = closer(request, plain, closest)
    }

    taps = kaiser.propose(ideal, transition, delay, least_bits, steady)
    attempt = attempt_with(taps, request, zones, up)
    if attempt.is_enough(request, needs_steady) { return attempt }

    miss = miss_db(request, attempt.measured)
    best = closer(request, attempt, closest)
    if delay == longest and least_bits == finest_bits { return best }
    closest = best

    // Coarse taps are quicker to apply, but that's no reason to refuse a request.
    if delay == longest {
      least_bits = finest_bits
      continue
    }

    // Going half of the estimated way seldom overshoots, and the least step keeps the search short.
    step = max(kaiser.extra_delay_for(miss / 2.0, transition), F64(delay) / 200.0)
    delay += step.to_int_clamped(1, longest - delay)
  }
}

fn attempt_with(take taps: Taps, request: Request, zones: Zones, up: Count?) -> Attempt {
  Attempt {
    measured: measure(taps, zones, request.sample_rate),
    steady_error: steady_error_of(taps, request, zones, up),
    steady_error_db: steady_error_db_of(taps, request, up),
    taps,
  }
}

fn steady_error_of(taps: Taps, request: Request, zones: Zones, up: Count?) -> Size {
  if not request.exact_steady_readings and steady_error_db_of(taps, request, up) == 0.0 { return 0 }
  steady_goal(zones, up).error(taps)
}

// A filter has one phase, so its steady reading is measured along with the rest of its band.
fn steady_error_db_of(taps: Taps, request: Request, up: Count?) -> F64 {
  if up is some(phases) { error_db(taps, phases, request.ripple_db) } else { 0.0 }
}

fn Attempt.meets_bands(self, request: Request) -> Bool {
  @measured.attenuation_db >= request.attenuation_db and @measured.ripple_db <= request.ripple_db
}

fn Attempt.is_steady(self) -> Bool { @steady_error == 0 and @steady_error_db == 0.0 }

fn Attempt.is_enough(self, request: Request, needs_steady: Bool) -> Bool {
  @meets_bands(request) and (@is_steady() or not needs_steady)
}

// What a steady reading would ideally do. 0 Hz is never in a transition.
fn steady_goal(zones: Zones, up: Count?) -> Steady {
  Steady { gain: Int(zones.pass.any(band => band.low <= 0.0 <= band.high)), up: up else 1 }
}

// The search ends at the longest list that's allowed, or at one that's limited by its rounding.
fn longest_delay(request: Request) -> Size {
  spec enough = kaiser.delay_for(200.0, request.transition / request.sample_rate)
  claim 2 * result + 1 <= request.max_taps
  claim 2 * (result + 1) + 1 > request.max_taps or not (F64(result) < enough)

  allowed = (request.max_taps - 1) / 2
  transition = request.transition / request.sample_rate
  kaiser.delay_for(precision_limit_db, transition).ceil().to_int_clamped(0, allowed)
}

// The pass bands in cycles per sample, widened to the middle of their transitions.
fn ideal_bands(request: Request, zones: Zones) -> List<Band> {
  margin = request.transition / 2.0
  zones.pass.map(band => Band {
    low: max((band.low - margin) / request.sample_rate, 0.0),
    high: min((band.high + margin) / request.sample_rate, 0.5),
  })
}

fn closer(request: Request, take attempt: Attempt, take earlier: Attempt?) -> Attempt {
  if earlier is some(best) and not is_closer(request, attempt, best) { best } else { attempt }
}

fn is_closer(request: Request, a: Attempt, b: Attempt) -> Bool {
  if a.meets_bands(request) and b.meets_bands(request) and a.steady_error_db != b.steady_error_db {
    return a.steady_error_db < b.steady_error_db
  }

  // A list that passes nothing is perfectly quiet, but an infinite ripple tells the caller nothing.
  // So any list with a finite one is closer.
  is_finite = a.measured.ripple_db.is_finite()
  if is_finite != b.measured.ripple_db.is_finite() { return is_finite }
  miss_db(request, a.measured) < miss_db(request, b.measured)
}

// How many decibels smaller the error has to become. It's not above 0 if the request is met.
fn miss_db(request: Request, measured: Response) -> F64 {
  max(
    request.attenuation_db - measured.attenuation_db,
    flatness_db(request.ripple_db) - flatness_db(measured.ripple_db),
  )
}

// How far below the signal an error is, if it lowers the gain by this ripple.
fn flatness_db(ripple_db: F64) -> F64 {
  -response.decibels((-ripple_db / 20.0 * (10.0).ln()).expm1())
}
