// Designs low-pass, high-pass and band filters from stated needs, and applies them to a stream that
// arrives in pieces of any size. It also changes a signal's rate by any ratio.

pub module

part rate_change

import ./feed
import ./float
import ./goal { Goal }
import ./integer
import ./output_range
import ./rate_float
import ./rate_integer
import ./rate_model
import ./rate_request
import ./request as requests
import ./response
import ./search
import ./shortfall as shortfalls
import ./steady { Steady }
import ./taps as tap_lists
import ./window

pub type Request = requests.Request
pub type Pass = requests.Pass
pub type Band = requests.Band
pub type TapLimit = requests.TapLimit
pub type BadRequest = requests.BadRequest
pub type Setting = requests.Setting
pub type Shortfall = shortfalls.Shortfall
pub type Response = response.Response
pub type Taps = tap_lists.Taps
pub type FractionBits = tap_lists.FractionBits
pub type Stream = integer.Stream
pub type FloatStream = float.FloatStream
pub type Count = window.Count
pub type RateRequest = rate_request.RateRequest
pub type Ratio = rate_request.Ratio
pub type Ends = feed.Ends
pub type RateStream = rate_integer.RateStream
pub type FloatRateStream = rate_float.FloatRateStream

// Only claims need this. It's the taps, the ratio and the ends that a rate change's stream was
// given.
pub type Setup = rate_model.Setup

// A list of taps that was measured, and met its request. Only `design` makes one.
pub type Filter {
  pub readonly request: Request,
  pub readonly taps: Taps,
  pub readonly measured: Response,
}
  claim @measured.attenuation_db >= @request.attenuation_db
  claim @measured.ripple_db <= @request.ripple_db
  claim @taps.values.size <= @request.max_taps
  // No input can take an output beyond an i32.
  claim output_range.is_in_range(@taps)
  claim if @request.exact_steady_readings {
    Steady { gain: Int(@request.passes(0.0)), up: 1 }.is_met_by(@taps)
  }

// Designs a filter, or says what's wrong with the request or how far the closest design fell short.
pub fn design(request: Request) -> Filter fails BadRequest | Shortfall {
  claim terminates
  claim if succeeds { identical(result.request, request) }
  claim if succeeds {
    identical(result.measured, response.measure(result.taps, request.zones(), request.sample_rate))
  }

  // A refusal says what's really wrong.
  claim if fails BadRequest(problem) { request.has_problem(problem) }
  claim if fails Shortfall(shortfall) {
    goal = Goal { request, zones: request.zones(), purpose: :filter }
    search.is_true_of(shortfall, request)
      and search.was_measured(shortfall, goal)
      and shortfall.steady_error_db == 0.0
  }

  // A sound request is refused only if the longest list that may be tried misses it too, with
  // the finest taps. So coarse rounding is never the reason.
  claim if fails Shortfall(shortfall) {
    search.came_last(shortfall, Goal { request, zones: request.zones(), purpose: :filter })
  }

  found = search.find(Goal { request, zones: request.zones(), purpose: :filter })
  Filter { request, taps: found.taps, measured: found.measured }
}

// How many input samples late the signal comes out. It's the same at every frequency.
pub fn Filter.delay(self) -> Size {
  claim @taps.values.size == 2 * result + 1
  claim every offset in 0..=result {
    @taps.values[result - offset] == @taps.values[result + offset]
  }

  @taps.delay
}

// The delay in seconds, if the sample rate is in hertz.
pub fn Filter.delay_seconds(self) -> F64 { F64(@delay()) / @request.sample_rate }

// The gain at a frequency, where 0 is unchanged and -60 leaves a thousandth.
pub fn Filter.gain_db(self, frequency: F64) -> F64 {
  response.decibels(@taps.gain(frequency / @request.sample_rate))
}

// Starts a signal of 16-bit samples through the filter, as if only silence had come before. Of the
// filtered samples, it keeps numbers 0, `keep_every`, `2 * keep_every` and so on.
pub fn Filter.stream(self, keep_every: Count = 1) -> Stream {
  claim result.taps == @taps and result.keep_every() == keep_every and result.signal == []

  Stream.new(@taps, keep_every)
}

// Like `stream`, for samples that are floats or have more than 16 bits. It uses the same taps.
pub fn Filter.float_stream(self, keep_every: Count = 1) -> FloatStream {
  claim identical(result.weights, @taps.weights())
  claim result.keep_every() == keep_every and result.signal.size == 0

  FloatStream.new(@taps, keep_every)
}
