// What a search's answers have to be. Claims use it, and it never runs.

part of search

spec fn Attempt.is_for(self, request: Request, zones: Zones, up: Count?) -> Bool {
  identical(@measured, measure(@taps, zones, request.sample_rate))
    and @steady_error == steady_error_of(@taps, request, zones, up)
    and identical(@steady_error_db, steady_error_db_of(@taps, request, up))
    and @taps.values.size <= request.max_taps
    and (if @is_steady() { keeps_steady(@taps, request, zones, up) })
}

// True if a steady reading is exact if that was asked, and within the ripple in any rate change.
spec fn keeps_steady(taps: Taps, request: Request, zones: Zones, up: Count?) -> Bool {
  (if request.exact_steady_readings { steady_goal(zones, up).is_met_by(taps) })
    and (if up is some(phases) { is_within(taps, phases, request.ripple_db) })
}

// True if the search gave up only after its longest list. If just a steady reading was off, that
// list was tried leveled too.
internal spec fn came_last(
  shortfall: Shortfall,
  request: Request,
  zones: Zones,
  up: Count?,
) -> Bool {
  longest_misses(request, zones, up, request.exact_steady_readings)
    and (if is_met(request, shortfall.measured) { longest_misses(request, zones, up, true) })
}

// True if the longest list that's proposed for a request doesn't meet it, even with the finest
// taps.
spec fn longest_misses(request: Request, zones: Zones, up: Count?, is_leveled: Bool) -> Bool {
  steady: Steady? = if is_leveled { steady_goal(zones, up) } else { none }
  transition = request.transition / request.sample_rate
  taps = kaiser.propose(
    ideal_bands(request, zones),
    transition,
    longest_delay(request),
    finest_bits,
    steady,
  )
  taps.fraction_bits == 30
    and not (is_met(request, measure(taps, zones, request.sample_rate))
      and keeps_steady(taps, request, zones, up))
}

// True if the figures are those of a list with the stated number of taps.
internal spec fn was_measured(
  shortfall: Shortfall,
  request: Request,
  zones: Zones,
  up: Count?,
) -> Bool {
  any taps: Taps {
    taps.values.size == shortfall.tap_count
      and identical(shortfall.measured, measure(taps, zones, request.sample_rate))
      and shortfall.steady_error == steady_error_of(taps, request, zones, up)
      and identical(shortfall.steady_error_db, steady_error_db_of(taps, request, up))
  }
}

spec fn is_met(request: Request, measured: Response) -> Bool {
  measured.attenuation_db >= request.attenuation_db and measured.ripple_db <= request.ripple_db
}

// True if the figures miss the request, and each says by how much.
internal spec fn is_true_of(shortfall: Shortfall, request: Request) -> Bool {
  is_outside = shortfall.steady_error_db > request.ripple_db
  (not is_met(request, shortfall.measured) or shortfall.steady_error > 0 or is_outside)
    and is_excess(
      shortfall.missing_attenuation_db, request.attenuation_db, shortfall.measured.attenuation_db,
    )
    and is_excess(shortfall.excess_ripple_db, shortfall.measured.ripple_db, request.ripple_db)
    and shortfall.tap_count <= request.max_taps
    and shortfall.max_taps == request.max_taps
    and (is_outside or shortfall.steady_error_db == 0.0)
    and (is_outside or request.exact_steady_readings or shortfall.steady_error == 0)
}

spec fn is_excess(excess: F64, value: F64, limit: F64) -> Bool {
  (if value > limit { excess == value - limit and excess > 0.0 })
    and (if value <= limit { excess == 0.0 })
}
