// Lengthens a list of taps until its measured response meets a request.

part search_model

import ./goal { Attempt, Goal, Steadiness, closer, flatness_db, miss_db }
import ./kaiser
import ./request { Band, Request, is_positive }
import ./response { Response, measure }
import ./shortfall { Shortfall }
import ./steady { Steady, is_within }
import ./taps { FractionBits, Taps, finest_bits }
import ./weights { is_in_range, keeps_outputs_in_range }

// A list that's long enough for this is limited by the rounding of its taps, which leaves an error
// of -160 dB in a short list and more in a long one, so a longer one would be no better.
const precision_limit_db = 200.0

// Kaiser's estimate can be a little long, so the search starts this far short of it.
const head_start_db = 3.0

// Returns a list that meets the goal.
internal fn find(goal: Goal) -> Attempt fails Shortfall {
  spec asked = goal.request
  proved require is_positive(asked.attenuation_db) and is_positive(asked.ripple_db)
  claim if succeeds {
    identical(result.measured, measure(result.taps, goal.zones, asked.sample_rate))
  }

  claim if succeeds { result.measured.attenuation_db >= asked.attenuation_db }
  claim if succeeds { result.measured.ripple_db <= asked.ripple_db }
  claim if succeeds { result.taps.values.size <= asked.max_taps }
  claim if succeeds { is_in_range(result.taps) }
  claim if succeeds { keeps_steady(result.taps, goal) }
  claim if fails shortfall {
    is_true_of(shortfall, asked) and was_measured(shortfall, goal)
  }

  claim if fails shortfall {
    goal.purpose is :rate_change(_) or shortfall.steady_error_db == 0.0
  }

  claim if fails shortfall { came_last(shortfall, goal) }

  request = goal.request
  var found = lengthen(goal, needs_steady: request.exact_steady_readings)

  // The gain at 0 Hz is only the average of the phases, so a list can be flat there and still make
  // a steady reading wobble. Leveling can cost taps and speed, so it's kept for those that do.
  if not request.exact_steady_readings and found.meets_bands(request) and not found.is_steady() {
    found = lengthen(goal, needs_steady: true, earlier: found)
  }

  if not found.is_enough(request, needs_steady: true) { fail found.shortfall(request) }
  if not keeps_outputs_in_range(found.taps) { panic("only billions of taps could be that loud") }
  found
}

// Returns the first list that's good enough, or else the closest, counting any `earlier` one.
// Unless it `needs_steady`, no list is leveled, and only the bands have to be met.
fn lengthen(goal: Goal, needs_steady: Bool, take earlier: Attempt? = none) -> Attempt {
  proved require is_positive(goal.request.ripple_db)
  proved require if earlier is some(given) { is_for(given, goal) }
  claim is_for(result, goal)
  claim if not result.is_enough(goal.request, needs_steady) {
    longest_misses(goal, needs_steady)
      and (goal.request.exact_steady_readings or longest_misses(goal, false))
  }

  request = goal.request
  ideal = ideal_bands(goal)
  transition = request.transition / request.sample_rate
  longest = longest_delay(request)
  steady: Steady? = if needs_steady { goal.steady() } else { none }

  // A steady reading can't come out until every phase has a tap.
  shortest = if steady is some(leveled) { min(leveled.up / 2, longest) } else { 0 }

  // A window leaves the same error in every band, so the stricter demand sets the length.
  needed_db = max(request.attenuation_db, flatness_db(request.ripple_db))
  var delay =
    kaiser.delay_for(needed_db - head_start_db, transition).to_int_clamped(shortest, longest)
  var least_bits: FractionBits = kaiser.usual_bits
  var closest = earlier
  loop {
    invariant 0 <= delay <= longest
    invariant if closest is some(best) { is_for(best, goal) }
    decreases longest - delay + finest_bits - least_bits

    // A list that's steady enough without leveling may meet the rest where the leveled one doesn't.
    if needs_steady and not request.exact_steady_readings {
      plain = goal.attempt(kaiser.propose(ideal, transition, delay, least_bits))
      if plain.is_enough(request, needs_steady) { return plain }
      closest = closer(request, plain, closest)
    }

    taps = kaiser.propose(ideal, transition, delay, least_bits, steady)
    attempt = goal.attempt(taps)
    if attempt.is_enough(request, needs_steady) { return attempt }

    miss = miss_db(request, attempt.measured)
    best = closer(request, attempt, closest)
    if delay == longest and least_bits == finest_bits { return best }
    closest = best

    // Coarse taps are quicker to apply, but that's no reason to refuse a request.
    if delay == longest {
      least_bits = finest_bits
      continue
    }

    // Going half of the estimated way seldom overshoots, and the least step keeps the search short.
    step = max(kaiser.extra_delay_for(miss / 2.0, transition), F64(delay) / 200.0)
    delay += step.to_int_clamped(1, longest - delay)
  }
}

// The search ends at the longest list that's allowed, or at one that's limited by its rounding.
fn longest_delay(request: Request) -> Size {
  spec enough = kaiser.delay_for(200.0, request.transition / request.sample_rate)
  claim 2 * result + 1 <= request.max_taps
  claim 2 * (result + 1) + 1 > request.max_taps or not (F64(result) < enough)

  allowed = (request.max_taps - 1) / 2
  transition = request.transition / request.sample_rate
  kaiser.delay_for(precision_limit_db, transition).ceil().to_int_clamped(0, allowed)
}

// The pass bands in cycles per sample, widened to the middle of their transitions.
fn ideal_bands(goal: Goal) -> List<Band> {
  request = goal.request
  margin = request.transition / 2.0
  goal.zones.pass.map(band => Band {
    low: max((band.low - margin) / request.sample_rate, 0.0),
    high: min((band.high + margin) / request.sample_rate, 0.5),
  })
}
