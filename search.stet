// Lengthens a list of taps until its measured response meets a goal.
//
// A plain list is as Kaiser's window gives it, and a leveled one is then adjusted to keep a steady
// reading. There are three searches, which go through lengths in the same way, and differ in which
// lists they try and accept. Each returns the first that it accepts, or else the closest.

part search_model

import ./goal { Attempt, Goal, Steadiness, closer, flatness_db, miss_db }
import ./kaiser
import ./output_range { is_in_range, keeps_filter_in_range }
import ./request { Band, Request, is_positive }
import ./response { Response, measure }
import ./shortfall { Shortfall }
import ./steady { Steady, is_within }
import ./taps { FractionBits, Taps, finest_bits }

// A list that's long enough for this is limited by the rounding of its taps, which leaves an error
// of -160 dB in a short list and more in a long one, so a longer one would be no better.
const precision_limit_db = 200.0

// Kaiser's estimate can be a little long, so the search starts this far short of it.
const head_start_db = 3.0

// Returns a list that meets the goal.
internal fn find(goal: Goal) -> Attempt fails Shortfall {
  spec asked = goal.request
  proved require is_positive(asked.attenuation_db) and is_positive(asked.ripple_db)
  claim if succeeds {
    identical(result.measured, measure(result.taps, goal.zones, asked.sample_rate))
  }

  claim if succeeds { result.measured.attenuation_db >= asked.attenuation_db }
  claim if succeeds { result.measured.ripple_db <= asked.ripple_db }
  claim if succeeds { result.taps.values.size <= asked.max_taps }
  claim if succeeds { is_in_range(result.taps) }
  claim if succeeds { keeps_steady(result.taps, goal) }
  claim if fails shortfall {
    is_true_of(shortfall, asked) and was_measured(shortfall, goal)
  }

  claim if fails shortfall {
    goal.purpose is :rate_change(_) or shortfall.steady_error_db == 0.0
  }

  claim if fails shortfall { came_last(shortfall, goal) }

  found = best_attempt(goal)
  if not found.meets(goal.request) { fail found.shortfall(goal.request) }
  if not keeps_filter_in_range(found.taps) { panic("only billions of taps could be that loud") }
  found
}

fn best_attempt(goal: Goal) -> Attempt {
  proved require is_positive(goal.request.ripple_db)

  if goal.request.exact_steady_readings { return search_leveled(goal) }

  // The gain at 0 Hz is only the average of the phases, so a list can be flat there and still make
  // a steady reading wobble. Leveling can cost taps and speed, so it's kept for those that do.
  plain = search_plain(goal)
  if plain.meets_bands(goal.request) and not plain.is_steady() {
    search_both(goal, plain)
  } else {
    plain
  }
}

// Looks for a plain list that meets the bands, whatever it does to a steady reading.
fn search_plain(goal: Goal) -> Attempt {
  proved require is_positive(goal.request.ripple_db)
  claim is_for(result, goal)
  claim result.meets_bands(goal.request) or longest_misses(goal, is_leveled: false)

  var draft = Draft.first(goal.request), closest: Attempt? = none
  loop {
    invariant if closest is some(best) { is_for(best, goal) }
    decreases drafts_left(draft, goal.request)

    plain = draft.plain(goal)
    if plain.meets_bands(goal.request) { return plain }

    next = draft.next(goal.request, plain.measured)
    best = closer(goal.request, plain, closest)
    draft = next else return best
    closest = best
  }
}

// Looks for a leveled list that meets the whole goal.
fn search_leveled(goal: Goal) -> Attempt {
  proved require is_positive(goal.request.ripple_db)
  claim is_for(result, goal)
  claim result.meets(goal.request) or longest_misses(goal, is_leveled: true)

  var draft = Draft.first_leveled(goal), closest: Attempt? = none
  loop {
    invariant if closest is some(best) { is_for(best, goal) }
    decreases drafts_left(draft, goal.request)

    leveled = draft.leveled(goal)
    if leveled.meets(goal.request) { return leveled }

    next = draft.next(goal.request, leveled.measured)
    best = closer(goal.request, leveled, closest)
    draft = next else return best
    closest = best
  }
}

// Looks for a list of either kind to replace one that meets the bands, but makes a steady reading
// wobble. A plain list that's steady enough may meet the bands where the leveled one doesn't.
fn search_both(goal: Goal, take wobbling: Attempt) -> Attempt {
  proved require is_positive(goal.request.ripple_db) and is_for(wobbling, goal)
  claim is_for(result, goal)
  claim result.meets(goal.request)
    or longest_misses(goal, is_leveled: false) and longest_misses(goal, is_leveled: true)

  var draft = Draft.first_leveled(goal), closest = wobbling
  loop {
    invariant draft.delay <= longest_delay(goal.request) and is_for(closest, goal)
    decreases drafts_left(draft, goal.request)

    plain = draft.plain(goal)
    if plain.meets(goal.request) { return plain }
    closest = closer(goal.request, plain, closest)

    leveled = draft.leveled(goal)
    if leveled.meets(goal.request) { return leveled }

    next = draft.next(goal.request, leveled.measured)
    closest = closer(goal.request, leveled, closest)
    draft = next else return closest
  }
}

// The size of a list to try, which has `2 * delay + 1` taps.
data Draft { delay: Size, least_bits: FractionBits = kaiser.usual_bits }

fn Draft.first(request: Request) -> Draft {
  // A window leaves the same error in every band, so the stricter demand sets the length.
  needed_db = max(request.attenuation_db, flatness_db(request.ripple_db))
  estimate = kaiser.delay_for(needed_db - head_start_db, relative_transition(request))
  Draft { delay: estimate.to_int_clamped(0, longest_delay(request)) }
}

// A steady reading can't come out until every phase has a tap.
fn Draft.first_leveled(goal: Goal) -> Draft {
  shortest = min(goal.steady().up / 2, longest_delay(goal.request))
  Draft { delay: max(Draft.first(goal.request).delay, shortest) }
}

// What to try after a list that was measured like this, or none if it was the longest and finest.
fn Draft.next(self, request: Request, measured: Response) -> Draft? {
  longest = longest_delay(request)
  if @delay == longest {
    // Coarse taps are quicker to apply, but that's no reason to refuse a request.
    if @least_bits == finest_bits { return none }
    return Draft { ..self, least_bits: finest_bits }
  }

  // Going half of the estimated way seldom overshoots, and the least step keeps the search short.
  half_way = kaiser.extra_delay_for(miss_db(request, measured) / 2.0, relative_transition(request))
  step = max(half_way, F64(@delay) / 200.0)
  Draft { ..self, delay: @delay + step.to_int_clamped(1, longest - @delay) }
}

fn Draft.plain(self, goal: Goal) -> Attempt {
  proved require is_positive(goal.request.ripple_db) and @delay <= longest_delay(goal.request)
  claim is_for(result, goal)
  claim if is_last(self, goal.request) and not result.meets(goal.request) {
    longest_misses(goal, is_leveled: false)
  }

  transition = relative_transition(goal.request)
  goal.attempt(kaiser.propose(ideal_bands(goal), transition, @delay, @least_bits))
}

fn Draft.leveled(self, goal: Goal) -> Attempt {
  proved require is_positive(goal.request.ripple_db) and @delay <= longest_delay(goal.request)
  claim is_for(result, goal)
  claim if is_last(self, goal.request) and not result.meets(goal.request) {
    longest_misses(goal, is_leveled: true)
  }

  transition = relative_transition(goal.request)
  goal.attempt(kaiser.propose(ideal_bands(goal), transition, @delay, @least_bits, goal.steady()))
}

// The transition in cycles per sample.
fn relative_transition(request: Request) -> F64 { request.transition / request.sample_rate }

// The search ends at the longest list that's allowed, or at one that's limited by its rounding.
fn longest_delay(request: Request) -> Size {
  spec enough = kaiser.delay_for(200.0, request.transition / request.sample_rate)
  claim 2 * result + 1 <= request.max_taps
  claim 2 * (result + 1) + 1 > request.max_taps or not (F64(result) < enough)

  allowed = (request.max_taps - 1) / 2
  kaiser.delay_for(precision_limit_db, relative_transition(request))
    .ceil()
    .to_int_clamped(0, allowed)
}

// The pass bands in cycles per sample, widened to the middle of their transitions.
fn ideal_bands(goal: Goal) -> List<Band> {
  request = goal.request
  margin = request.transition / 2.0
  goal.zones.pass.map(band => Band {
    low: max((band.low - margin) / request.sample_rate, 0.0),
    high: min((band.high + margin) / request.sample_rate, 0.5),
  })
}
