// What a search for taps has to achieve, and how near one list comes to it.

import ./request { Request, Zones }
import ./response { Response, measure }
import ./steady { Steady, error_db }
import ./taps { Taps }
import ./window { Count }

// A rate change has this many taps to each input step, which is the `up` of its ratio.
internal type Purpose = filter | rate_change(Count)

// A request that makes sense, the zones to measure, and what the taps are for.
internal data Goal { request: Request, zones: Zones, purpose: Purpose }

// What a steady reading would ideally do. 0 Hz is never in a transition.
internal fn Goal.steady(self) -> Steady {
  Steady {
    gain: Int(@zones.pass.any(band => band.low <= 0.0 <= band.high)),
    up: match @purpose {
      :filter => 1
      :rate_change(up) => up
    },
  }
}

// The steady errors are as in a `Shortfall`.
internal data Attempt { taps: Taps, measured: Response, steady_error: Size, steady_error_db: F64 }

internal fn Goal.attempt(self, take taps: Taps) -> Attempt {
  Attempt {
    measured: measure(taps, @zones, @request.sample_rate),
    steady_error: @steady_error(taps),
    steady_error_db: @steady_error_db(taps),
    taps,
  }
}

internal fn Goal.steady_error(self, taps: Taps) -> Size {
  if not @request.exact_steady_readings and @steady_error_db(taps) == 0.0 { return 0 }
  @steady().error(taps)
}

// A filter has one phase, so its steady reading is measured along with the rest of its band.
internal fn Goal.steady_error_db(self, taps: Taps) -> F64 {
  if @purpose is :rate_change(up) { error_db(taps, up, @request.ripple_db) } else { 0.0 }
}

internal fn Attempt.meets_bands(self, request: Request) -> Bool {
  @measured.attenuation_db >= request.attenuation_db and @measured.ripple_db <= request.ripple_db
}

internal fn Attempt.is_steady(self) -> Bool { @steady_error == 0 and @steady_error_db == 0.0 }

internal fn Attempt.is_enough(self, request: Request, needs_steady: Bool) -> Bool {
  @meets_bands(request) and (@is_steady() or not needs_steady)
}
