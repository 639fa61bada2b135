// Designs a change of rate by any ratio.

part of tapped

// A list of taps that was measured, and met its request. Only `design_rate_change` makes one.
pub type RateChange {
  pub readonly request: RateRequest,
  // The request's ratio, in lowest terms.
  pub readonly ratio: Ratio,
  // They lie `ratio.up` to each input step.
  pub readonly taps: Taps,
  pub readonly measured: Response,
}
  claim @ratio == @request.ratio()
  claim @measured.attenuation_db >= @request.attenuation_db
  claim @measured.ripple_db <= @request.ripple_db
  claim @taps.values.size <= @request.max_taps
  // No input can take an output beyond an i32.
  claim output_range.are_phases_in_range(@taps, @ratio.up)
  // A steady reading stays within the ripple at every output's moment.
  claim steady.is_within(@taps, @ratio.up, @request.ripple_db)
  claim if @request.exact_steady_readings { Steady { gain: 1, up: @ratio.up }.is_met_by(@taps) }

// Designs a rate change, or says what's wrong with the request or how far the closest design fell
// short.
pub fn design_rate_change(request: RateRequest) -> RateChange fails BadRequest | Shortfall {
  claim terminates
  claim if succeeds {
    identical(result.request, request) and request.has_zones(request.zones())
  }

  claim if succeeds {
    identical(result.measured, response.measure(result.taps, request.zones(), request.tap_rate()))
  }

  // A ratio that can't be exact is always a bad request, and never just a shortfall.
  claim if request.exact_steady_readings and not fails BadRequest(_) {
    Steady { gain: 1, up: request.ratio().up }.has_least_error(0)
  }

  // A refusal says what's really wrong, and comes only after the longest list, as a filter's does.
  claim if fails BadRequest(problem) { request.has_problem(problem) }
  claim if fails Shortfall(shortfall) {
    goal = Goal {
      request: request.low_pass(),
      zones: request.zones(),
      purpose: :rate_change(request.ratio().up),
    }

    search.is_true_of(shortfall, goal.request)
      and search.was_measured(shortfall, goal)
      and search.came_last(shortfall, goal)
  }

  ratio = request.ratio()
  found = search.find(Goal {
    request: request.low_pass(),
    zones: request.zones(),
    purpose: :rate_change(ratio.up),
  })

  if not output_range.keeps_rate_change_in_range(found.taps, ratio.up) {
    panic("no low-pass is that loud")
  }

  RateChange { request, ratio, taps: found.taps, measured: found.measured }
}

// Outputs a second, if the sample rate is in hertz.
pub fn RateChange.output_rate(self) -> F64 { @request.output_rate() }

// What a sum of `taps.values` times readings is multiplied by. Only one tap in `ratio.up` falls on
// a reading, so it's that many times a filter's scale. It's exact.
pub fn RateChange.scale(self) -> F64 { @taps.scale(@ratio.up) }

// How many readings the taps reach past an output's moment. It may be a fraction.
pub fn RateChange.wait(self) -> F64 { F64(@taps.delay) / F64(@ratio.up) }

// The wait in seconds, if the sample rate is in hertz.
pub fn RateChange.wait_seconds(self) -> F64 { @wait() / @request.sample_rate }

// Starts a signal of 16-bit readings. Output n is the signal at the moment of reading
// `n * down / up`.
pub fn RateChange.stream(self, ends: Ends = :silent) -> RateStream {
  claim result.setup == Setup { taps: @taps, ratio: @ratio, ends } and result.signal() == []

  RateStream.new(@taps, @ratio, ends)
}

// Like `stream`, for readings that are floats or have more than 16 bits. It uses the same taps.
pub fn RateChange.float_stream(self, ends: Ends = :silent) -> FloatRateStream {
  claim result.setup == Setup { taps: @taps, ratio: @ratio, ends } and result.signal().size == 0

  FloatRateStream.new(@taps, @ratio, ends)
}
