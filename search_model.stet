// What a search's answers have to be. Claims use it, and it never runs.

part of search

spec fn is_met(request: Request, measured: Response) -> Bool {
  measured.attenuation_db >= request.attenuation_db and measured.ripple_db <= request.ripple_db
}

// True if a steady reading is exact if that was asked, and within the ripple in any rate change.
spec fn keeps_steady(taps: Taps, goal: Goal) -> Bool {
  (if goal.request.exact_steady_readings { goal.steady().is_met_by(taps) })
    and (if goal.purpose is :rate_change(up) { is_within(taps, up, goal.request.ripple_db) })
}

// True if an attempt's figures are those of its taps, which aren't too many.
spec fn is_for(attempt: Attempt, goal: Goal) -> Bool {
  identical(attempt.measured, measure(attempt.taps, goal.zones, goal.request.sample_rate))
    and identical(attempt.steadiness, goal.steadiness(attempt.taps))
    and attempt.taps.values.size <= goal.request.max_taps
    and (if attempt.is_steady() { keeps_steady(attempt.taps, goal) })
}

spec fn is_last(draft: Draft, request: Request) -> Bool {
  draft.delay == longest_delay(request) and draft.least_bits == finest_bits
}

// A bound on how many more drafts a search can try.
spec fn drafts_left(draft: Draft, request: Request) -> Int {
  longest_delay(request) - draft.delay + finest_bits - draft.least_bits
}

// True if the longest list that's proposed for a goal doesn't meet it, even with the finest taps.
spec fn longest_misses(goal: Goal, is_leveled: Bool) -> Bool {
  request = goal.request
  steady: Steady? = if is_leveled { goal.steady() } else { none }
  transition = request.transition / request.sample_rate
  taps = kaiser.propose(ideal_bands(goal), transition, longest_delay(request), finest_bits, steady)
  taps.fraction_bits == 30
    and not (is_met(request, measure(taps, goal.zones, request.sample_rate))
      and keeps_steady(taps, goal))
}

// True if the search gave up only after its longest list. If just a steady reading was off, that
// list was tried leveled too.
internal spec fn came_last(shortfall: Shortfall, goal: Goal) -> Bool {
  longest_misses(goal, goal.request.exact_steady_readings)
    and (if is_met(goal.request, shortfall.measured) { longest_misses(goal, is_leveled: true) })
}

// True if the figures are those of a list with the stated number of taps.
internal spec fn was_measured(shortfall: Shortfall, goal: Goal) -> Bool {
  any taps: Taps {
    taps.values.size == shortfall.tap_count
      and identical(shortfall.measured, measure(taps, goal.zones, goal.request.sample_rate))
      and states(shortfall, goal.steadiness(taps))
  }
}

spec fn states(shortfall: Shortfall, steadiness: Steadiness) -> Bool {
  Shortfall { steady_error, steady_error_db, .. } = shortfall
  match steadiness {
    :as_asked => steady_error == 0 and identical(steady_error_db, 0.0)
    :inexact(error) => steady_error == error and identical(steady_error_db, 0.0)
    :outside_ripple(error, off_db) => steady_error == error and identical(steady_error_db, off_db)
  }
}

// True if the figures miss the request, and each says by how much.
internal spec fn is_true_of(shortfall: Shortfall, request: Request) -> Bool {
  Shortfall { measured, steady_error, steady_error_db, .. } = shortfall
  is_outside = steady_error_db > request.ripple_db
  (not is_met(request, measured) or steady_error > 0 or is_outside)
    and is_excess(shortfall.missing_attenuation_db, request.attenuation_db, measured.attenuation_db)
    and is_excess(shortfall.excess_ripple_db, measured.ripple_db, request.ripple_db)
    and shortfall.tap_count <= request.max_taps
    and shortfall.max_taps == request.max_taps
    and (is_outside or steady_error_db == 0.0)
    and (is_outside or request.exact_steady_readings or steady_error == 0)
}

spec fn is_excess(excess: F64, value: F64, limit: F64) -> Bool {
  (if value > limit { excess == value - limit and excess > 0.0 })
    and (if value <= limit { excess == 0.0 })
}
