// Lengthens a list of taps until its measured response meets a request.

import ./kaiser
import ./request { Band, Request, TapLimit, Zones, is_positive }
import ./response { Response, measure }
import ./steady { Steady, error_db, is_within }
import ./taps { FractionBits, Taps, finest_bits }
import ./weights { is_in_range, keeps_outputs_in_range }
import ./window { Count }

// A list that's long enough for this is limited by the rounding of its taps, which leaves an error
// of -160 dB in a short list and more in a long one, so a longer one would be no better.
const precision_limit_db = 200.0

// Kaiser's estimate can be a little long, so the search starts this far short of it.
const head_start_db = 3.0

// The closest design, and how far it was from the request. A figure that was met is 0.
pub data Shortfall {
  missing_attenuation_db: F64,
  excess_ripple_db: F64,
  measured: Response,
  tap_count: Size,
  max_taps: TapLimit,
  // The most that a steady 16-bit reading would be off by, if it was asked to be exact, or if a
  // rate change takes it outside the ripple.
  steady_error: Size = 0,
  // How far a rate change takes a steady reading from its level, if that's outside the ripple. It's
  // infinite if some output would lose the reading.
  steady_error_db: F64 = 0.0,
}

Shortfall is Shown {
  fn text(self) -> Text {
    var misses = List<Text>()
    if @missing_attenuation_db > 0.0 {
      frequency = figure(@measured.loudest_frequency)
      misses.push("is {figure(@missing_attenuation_db)} dB too loud at {frequency}")
    }

    if @excess_ripple_db > 0.0 {
      frequency = figure(@measured.least_flat_frequency)
      misses.push("has {figure(@excess_ripple_db)} dB too much ripple at {frequency}")
    }

    if 0.0 < @steady_error_db < F64.infinity() {
      misses.push("leaves a steady reading off by up to {figure(@steady_error_db)} dB")
    } else if @steady_error > 0 {
      misses.push("leaves a steady reading off by up to {@steady_error}")
    }

    count = @tap_count.with_noun("tap", "taps")
    "the closest design, of {count} (max_taps is {@max_taps}), {misses.join(" and ")}"
  }
}

// Rounds to four significant digits, so that a small miss doesn't print as 0.
fn figure(value: F64) -> F64 {
  places = (3.0 - value.log10().floor()).to_int_clamped(0, 16)
  if places <= 15 { value.round_to(places) } else { value }
}

// The steady errors are as in a `Shortfall`.
internal data Attempt { taps: Taps, measured: Response, steady_error: Size, steady_error_db: F64 }

// Returns a list that meets the request in these zones. A rate change's taps lie `up` to each input
// step, and a filter has no `up`.
internal fn find(request: Request, zones: Zones, up: Count?) -> Attempt fails Shortfall {
  proved require is_positive(request.attenuation_db) and is_positive(request.ripple_db)
  claim if succeeds {
    identical(result.measured, measure(result.taps, zones, request.sample_rate))
  }

  claim if succeeds { result.measured.attenuation_db >= request.attenuation_db }
  claim if succeeds { result.measured.ripple_db <= request.ripple_db }
  claim if succeeds { result.taps.values.size <= request.max_taps }
  claim if succeeds { is_in_range(result.taps) }
  claim if succeeds { keeps_steady(result.taps, request, zones, up) }
  claim if fails shortfall {
    shortfall.is_true_of(request) and shortfall.was_measured(request, zones, up)
  }

  claim if fails shortfall { up is not none or shortfall.steady_error_db == 0.0 }
  claim if fails shortfall { shortfall.came_last(request, zones, up) }

  var found = lengthen(request, zones, up, needs_steady: request.exact_steady_readings)

  // The gain at 0 Hz is only the average of the phases, so a list can be flat there and still make
  // a steady reading wobble. Leveling can cost taps and speed, so it's kept for those that do.
  if not request.exact_steady_readings and found.meets_bands(request) and not found.is_steady() {
    found = lengthen(request, zones, up, needs_steady: true, earlier: found)
  }

  if not found.is_enough(request, needs_steady: true) {
    fail Shortfall {
      missing_attenuation_db: max(request.attenuation_db - found.measured.attenuation_db, 0.0),
      excess_ripple_db: max(found.measured.ripple_db - request.ripple_db, 0.0),
      measured: found.measured,
      tap_count: found.taps.values.size,
      max_taps: request.max_taps,
      steady_error: found.steady_error,
      steady_error_db: found.steady_error_db,
    }
  }

  if not keeps_outputs_in_range(found.taps) { panic("only billions of taps could be that loud") }
  found
}

// Returns the first list that's good enough, or else the closest, counting any `earlier` one.
// Unless it `needs_steady`, no list is leveled, and only the bands have to be met.
fn lengthen(
  request: Request,
  zones: Zones,
  up: Count?,
  needs_steady: Bool,
  take earlier: Attempt? = none,
) -> Attempt {
  proved require is_positive(request.ripple_db)
  proved require if earlier is some(given) { given.is_for(request, zones, up) }
  claim result.is_for(request, zones, up)
  claim if not result.is_enough(request, needs_steady) {
    longest_misses(request, zones, up, needs_steady)
      and (request.exact_steady_readings or longest_misses(request, zones, up, false))
  }

  ideal = ideal_bands(request, zones)
  transition = request.transition / request.sample_rate
  longest = longest_delay(request)
  steady: Steady? = if needs_steady { steady_goal(zones, up) } else { none }

  // A steady reading can't come out until every phase has a tap.
  shortest = if steady is some(goal) { min(goal.up / 2, longest) } else { 0 }

  // A window leaves the same error in every band, so the stricter demand sets the length.
  needed_db = max(request.attenuation_db, flatness_db(request.ripple_db))
  var delay =
    kaiser.delay_for(needed_db - head_start_db, transition).to_int_clamped(shortest, longest)
  var least_bits: FractionBits = kaiser.usual_bits
  var closest = earlier
  loop {
    invariant 0 <= delay <= longest
    invariant if closest is some(best) { best.is_for(request, zones, up) }
    decreases longest - delay + finest_bits - least_bits

    // A list that's steady enough without leveling may meet the rest where the leveled one doesn't.
    if needs_steady and not request.exact_steady_readings {
      plain = attempt_with(kaiser.propose(ideal, transition, delay, least_bits), request, zones, up)
      if plain.is_enough(request, needs_steady) { return plain }
      closest = closer(request, plain, closest)
    }

    taps = kaiser.propose(ideal, transition, delay, least_bits, steady)
    attempt = attempt_with(taps, request, zones, up)
    if attempt.is_enough(request, needs_steady) { return attempt }

    miss = miss_db(request, attempt.measured)
    best = closer(request, attempt, closest)
    if delay == longest and least_bits == finest_bits { return best }
    closest = best

    // Coarse taps are quicker to apply, but that's no reason to refuse a request.
    if delay == longest {
      least_bits = finest_bits
      continue
    }

    // Going half of the estimated way seldom overshoots, and the least step keeps the search short.
    step = max(kaiser.extra_delay_for(miss / 2.0, transition), F64(delay) / 200.0)
    delay += step.to_int_clamped(1, longest - delay)
  }
}

fn attempt_with(take taps: Taps, request: Request, zones: Zones, up: Count?) -> Attempt {
  Attempt {
    measured: measure(taps, zones, request.sample_rate),
    steady_error: steady_error_of(taps, request, zones, up),
    steady_error_db: steady_error_db_of(taps, request, up),
    taps,
  }
}

fn steady_error_of(taps: Taps, request: Request, zones: Zones, up: Count?) -> Size {
  if not request.exact_steady_readings and steady_error_db_of(taps, request, up) == 0.0 { return 0 }
  steady_goal(zones, up).error(taps)
}

// A filter has one phase, so its steady reading is measured along with the rest of its band.
fn steady_error_db_of(taps: Taps, request: Request, up: Count?) -> F64 {
  if up is some(phases) { error_db(taps, phases, request.ripple_db) } else { 0.0 }
}

fn Attempt.meets_bands(self, request: Request) -> Bool {
  @measured.attenuation_db >= request.attenuation_db and @measured.ripple_db <= request.ripple_db
}

fn Attempt.is_steady(self) -> Bool { @steady_error == 0 and @steady_error_db == 0.0 }

fn Attempt.is_enough(self, request: Request, needs_steady: Bool) -> Bool {
  @meets_bands(request) and (@is_steady() or not needs_steady)
}

spec fn Attempt.is_for(self, request: Request, zones: Zones, up: Count?) -> Bool {
  identical(@measured, measure(@taps, zones, request.sample_rate))
    and @steady_error == steady_error_of(@taps, request, zones, up)
    and identical(@steady_error_db, steady_error_db_of(@taps, request, up))
    and @taps.values.size <= request.max_taps
    and (if @is_steady() { keeps_steady(@taps, request, zones, up) })
}

// True if a steady reading is exact if that was asked, and within the ripple in any rate change.
spec fn keeps_steady(taps: Taps, request: Request, zones: Zones, up: Count?) -> Bool {
  (if request.exact_steady_readings { steady_goal(zones, up).is_met_by(taps) })
    and (if up is some(phases) { is_within(taps, phases, request.ripple_db) })
}

// What a steady reading would ideally do. 0 Hz is never in a transition.
fn steady_goal(zones: Zones, up: Count?) -> Steady {
  Steady { gain: Int(zones.pass.any(band => band.low <= 0.0 <= band.high)), up: up else 1 }
}

// The search ends at the longest list that's allowed, or at one that's limited by its rounding.
fn longest_delay(request: Request) -> Size {
  spec enough = kaiser.delay_for(200.0, request.transition / request.sample_rate)
  claim 2 * result + 1 <= request.max_taps
  claim 2 * (result + 1) + 1 > request.max_taps or not (F64(result) < enough)

  allowed = (request.max_taps - 1) / 2
  transition = request.transition / request.sample_rate
  kaiser.delay_for(precision_limit_db, transition).ceil().to_int_clamped(0, allowed)
}

// True if the search gave up only after its longest list. If just a steady reading was off, that
// list was tried leveled too.
internal spec fn Shortfall.came_last(self, request: Request, zones: Zones, up: Count?) -> Bool {
  longest_misses(request, zones, up, request.exact_steady_readings)
    and (if is_met(request, @measured) { longest_misses(request, zones, up, true) })
}

// True if the longest list that's proposed for a request doesn't meet it, even with the finest
// taps.
spec fn longest_misses(request: Request, zones: Zones, up: Count?, is_leveled: Bool) -> Bool {
  steady: Steady? = if is_leveled { steady_goal(zones, up) } else { none }
  transition = request.transition / request.sample_rate
  taps = kaiser.propose(
    ideal_bands(request, zones),
    transition,
    longest_delay(request),
    finest_bits,
    steady,
  )
  taps.fraction_bits == 30
    and not (is_met(request, measure(taps, zones, request.sample_rate))
      and keeps_steady(taps, request, zones, up))
}

// True if the figures are those of a list with the stated number of taps.
internal spec fn Shortfall.was_measured(self, request: Request, zones: Zones, up: Count?) -> Bool {
  any taps: Taps {
    taps.values.size == @tap_count
      and identical(@measured, measure(taps, zones, request.sample_rate))
      and @steady_error == steady_error_of(taps, request, zones, up)
      and identical(@steady_error_db, steady_error_db_of(taps, request, up))
  }
}

spec fn is_met(request: Request, measured: Response) -> Bool {
  measured.attenuation_db >= request.attenuation_db and measured.ripple_db <= request.ripple_db
}

// True if the figures miss the request, and each says by how much.
internal spec fn Shortfall.is_true_of(self, request: Request) -> Bool {
  is_outside = @steady_error_db > request.ripple_db
  (not is_met(request, @measured) or @steady_error > 0 or is_outside)
    and is_excess(@missing_attenuation_db, request.attenuation_db, @measured.attenuation_db)
    and is_excess(@excess_ripple_db, @measured.ripple_db, request.ripple_db)
    and @tap_count <= request.max_taps
    and @max_taps == request.max_taps
    and (is_outside or @steady_error_db == 0.0)
    and (is_outside or request.exact_steady_readings or @steady_error == 0)
}

spec fn is_excess(excess: F64, value: F64, limit: F64) -> Bool {
  (if value > limit { excess == value - limit and excess > 0.0 })
    and (if value <= limit { excess == 0.0 })
}

// The pass bands in cycles per sample, widened to the middle of their transitions.
fn ideal_bands(request: Request, zones: Zones) -> List<Band> {
  margin = request.transition / 2.0
  zones.pass.map(band => Band {
    low: max((band.low - margin) / request.sample_rate, 0.0),
    high: min((band.high + margin) / request.sample_rate, 0.5),
  })
}

fn closer(request: Request, take attempt: Attempt, take earlier: Attempt?) -> Attempt {
  if earlier is some(best) and not is_closer(request, attempt, best) { best } else { attempt }
}

fn is_closer(request: Request, a: Attempt, b: Attempt) -> Bool {
  if a.meets_bands(request) and b.meets_bands(request) and a.steady_error_db != b.steady_error_db {
    return a.steady_error_db < b.steady_error_db
  }

  // A list that passes nothing is perfectly quiet, but an infinite ripple tells the caller nothing.
  // So any list with a finite one is closer.
  is_finite = a.measured.ripple_db.is_finite()
  if is_finite != b.measured.ripple_db.is_finite() { return is_finite }
  miss_db(request, a.measured) < miss_db(request, b.measured)
}

// How many decibels smaller the error has to become. It's not above 0 if the request is met.
fn miss_db(request: Request, measured: Response) -> F64 {
  max(
    request.attenuation_db - measured.attenuation_db,
    flatness_db(request.ripple_db) - flatness_db(measured.ripple_db),
  )
}

// How far below the signal an error is, if it lowers the gain by this ripple.
fn flatness_db(ripple_db: F64) -> F64 {
  -response.decibels((-ripple_db / 20.0 * (10.0).ln()).expm1())
}
