// Short ways to write a request, and to look at its refusal.

import ./rate_request { RateRequest }
import ./request { BadRequest, Pass, Request }
import ./search { Shortfall }
import ./tapped
import ./window { Count }

// A filter for 1,000 samples a second.
pub fn asking(take pass: Pass, attenuation_db: F64 = 60.0, transition: F64 = 40.0) -> Request {
  Request { sample_rate: 1000.0, pass, transition, attenuation_db }
}

pub fn changing(
  sample_rate: F64,
  up: Count,
  down: Count,
  highest_kept: F64,
  db: F64,
) -> RateRequest {
  RateRequest { sample_rate, up, down, highest_kept, attenuation_db: db }
}

// Lets the helpers below take a request for a filter or for a rate change.
pub trait AnyRequest {
  ask_for_exact_readings(edit self)
  try_to_design(self) fails BadRequest | Shortfall
}

pub Request is AnyRequest {
  fn ask_for_exact_readings(edit self) { @exact_steady_readings = true }
  fn try_to_design(self) { _ = tapped.design(self) }
}

pub RateRequest is AnyRequest {
  fn ask_for_exact_readings(edit self) { @exact_steady_readings = true }
  fn try_to_design(self) { _ = tapped.design_rate_change(self) }
}

// The same request, with exact steady readings.
pub fn exactly<R: AnyRequest>(take request: R) -> R {
  var exact = request
  exact.ask_for_exact_readings()
  exact
}

pub fn shortfall_of<R: AnyRequest>(request: R) -> Shortfall {
  request.try_to_design() catch Shortfall(shortfall) { return shortfall }
  panic("the request was met")
}

pub fn problem_of<R: AnyRequest>(request: R) -> BadRequest {
  request.try_to_design() catch BadRequest(problem) { return problem }
  panic("the request was met")
}
