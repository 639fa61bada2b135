// What a search for taps has to achieve, and how near one list comes to it.

import ./request { Request, Zones }
import ./response { Response, decibels, measure }
import ./shortfall { Shortfall }
import ./steady { Steady, error_db }
import ./taps { Taps }
import ./window { Count }

// A rate change has this many taps to each input step, which is the `up` of its ratio.
internal type Purpose = filter | rate_change(Count)

// A request that makes sense, the zones to measure, and what the taps are for.
internal data Goal { request: Request, zones: Zones, purpose: Purpose }

// What a steady reading would ideally do. 0 Hz is never in a transition.
internal fn Goal.steady(self) -> Steady {
  Steady {
    gain: Int(@zones.pass.any(band => band.low <= 0.0 <= band.high)),
    up: match @purpose {
      :filter => 1
      :rate_change(up) => up
    },
  }
}

// Whether a list treats a steady reading as a goal asks. A miss has the most that a 16-bit reading
// is off by, and one that's outside the ripple also has that in decibels.
internal type Steadiness = as_asked | inexact(Size) | outside_ripple(Size, F64)

internal fn Goal.steadiness(self, taps: Taps) -> Steadiness {
  // A filter has one phase, so its steady reading is measured along with the rest of its band.
  if @purpose is :rate_change(up) {
    off_db = error_db(taps, up)
    if off_db > @request.ripple_db { return :outside_ripple(@steady().error(taps), off_db) }
  }

  if @request.exact_steady_readings {
    error = @steady().error(taps)
    if error > 0 { return :inexact(error) }
  }

  :as_asked
}

// A list of taps, and how it did.
internal data Attempt { taps: Taps, measured: Response, steadiness: Steadiness }

internal fn Goal.attempt(self, take taps: Taps) -> Attempt {
  Attempt {
    measured: measure(taps, @zones, @request.sample_rate),
    steadiness: @steadiness(taps),
    taps,
  }
}

internal fn Attempt.meets_bands(self, request: Request) -> Bool {
  @measured.attenuation_db >= request.attenuation_db and @measured.ripple_db <= request.ripple_db
}

internal fn Attempt.is_steady(self) -> Bool { @steadiness is :as_asked }

internal fn Attempt.meets(self, request: Request) -> Bool { @meets_bands(request) and @is_steady() }

internal fn Attempt.shortfall(self, request: Request) -> Shortfall {
  bands = Shortfall {
    missing_attenuation_db: max(request.attenuation_db - @measured.attenuation_db, 0.0),
    excess_ripple_db: max(@measured.ripple_db - request.ripple_db, 0.0),
    measured: @measured,
    tap_count: @taps.values.size,
    max_taps: request.max_taps,
  }

  match @steadiness {
    :as_asked => bands
    :inexact(steady_error) => Shortfall { ..bands, steady_error }
    :outside_ripple(steady_error, steady_error_db) => Shortfall {
      ..bands,
      steady_error,
      steady_error_db,
    }
  }
}

// Of two lists that miss, this is the one to tell the caller about. The earlier wins a tie.
internal fn closer(request: Request, take attempt: Attempt, take earlier: Attempt?) -> Attempt {
  if earlier is some(best) and not is_closer(request, attempt, best) { best } else { attempt }
}

fn is_closer(request: Request, a: Attempt, b: Attempt) -> Bool {
  // If both meet the bands, only a steady reading keeps them from being given. So the one that
  // moves it less is closer, however much the other has to spare in the bands.
  if a.meets_bands(request) and b.meets_bands(request) {
    (a_db, b_db) = (wobble_db(request, a), wobble_db(request, b))
    if a_db != b_db { return a_db < b_db }
  }

  // A list that passes nothing is perfectly quiet, but an infinite ripple tells the caller nothing.
  // So any list with a finite one is closer.
  is_finite = a.measured.ripple_db.is_finite()
  if is_finite != b.measured.ripple_db.is_finite() { return is_finite }
  miss_db(request, a.measured) < miss_db(request, b.measured)
}

// How far a steady reading is moved. Any list that's within the ripple counts as being on its edge.
fn wobble_db(request: Request, attempt: Attempt) -> F64 {
  if attempt.steadiness is :outside_ripple(_, off_db) { off_db } else { request.ripple_db }
}

// How many decibels smaller the error has to become. It's not above 0 if the request is met.
internal fn miss_db(request: Request, measured: Response) -> F64 {
  max(
    request.attenuation_db - measured.attenuation_db,
    flatness_db(request.ripple_db) - flatness_db(measured.ripple_db),
  )
}

// How far below the signal an error is, if it lowers the gain by this ripple.
internal fn flatness_db(ripple_db: F64) -> F64 {
  -decibels((-ripple_db / 20.0 * (10.0).ln()).expm1())
}
