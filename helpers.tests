// Short ways to write a request, to look at its refusal, and to run a signal through a rate change.

import ./rate_request { RateRequest }
import ./request { BadRequest, Pass, Request }
import ./shortfall { Shortfall }
import ./tapped { Ends, RateChange }
import ./window { Count }

// A filter for 1,000 samples a second.
pub fn asking(take pass: Pass, attenuation_db: F64 = 60.0, transition: F64 = 40.0) -> Request {
  Request { sample_rate: 1000.0, pass, transition, attenuation_db }
}

pub fn changing(
  sample_rate: F64,
  up: Count,
  down: Count,
  highest_kept: F64,
  db: F64,
) -> RateRequest {
  RateRequest { sample_rate, up, down, highest_kept, attenuation_db: db }
}

pub fn vibration_logger() -> RateRequest { changing(25_600.0, 1000, 25_600, 400.0, 80.0) }

// Lets the helpers below take a request for a filter or for a rate change.
pub trait AnyRequest {
  ask_for_exact_readings(edit self)
  try_to_design(self) fails BadRequest | Shortfall
}

pub Request is AnyRequest {
  fn ask_for_exact_readings(edit self) { @exact_steady_readings = true }
  fn try_to_design(self) { _ = tapped.design(self) }
}

pub RateRequest is AnyRequest {
  fn ask_for_exact_readings(edit self) { @exact_steady_readings = true }
  fn try_to_design(self) { _ = tapped.design_rate_change(self) }
}

// The same request, with exact steady readings.
pub fn exactly<R: AnyRequest>(take request: R) -> R {
  var exact = request
  exact.ask_for_exact_readings()
  exact
}

pub fn shortfall_of<R: AnyRequest>(request: R) -> Shortfall {
  request.try_to_design() catch Shortfall(shortfall) { return shortfall }
  panic("the request was met")
}

pub fn problem_of<R: AnyRequest>(request: R) -> BadRequest {
  request.try_to_design() catch BadRequest(problem) { return problem }
  panic("the request was met")
}

pub fn changed(change: RateChange, ends: Ends, pieces: [List<i16>]) -> List<i32> {
  var stream = change.stream(ends), out = List<i32>()
  for piece in pieces { stream.push(piece, edit out) }
  stream.finish(edit out)
  out
}

pub fn floats_changed(change: RateChange, signal: [F64], ends: Ends = :silent) -> List<F64> {
  var stream = change.float_stream(ends), out = List<F64>()
  stream.push(signal, edit out)
  stream.finish(edit out)
  out
}
