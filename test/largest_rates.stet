// Checks the largest rate changes. Near the default limit of 65,535 taps, long signals give the
// plain output, steady readings are exact or within the ripple, and 120 dB is within reach. Far
// beyond that limit, a huge ratio is met, or is refused at once if it has to be exact and can't be.

import random
import tapped { Count, RateChange, RateRequest }

// Output n of a signal with held ends, before it's rounded.
fn plain_sum(change: RateChange, signal: [i16], n: Int) -> F64 {
  first = n * change.ratio.down - change.taps.delay
  var total = 0
  for i, tap in change.taps.values {
    if (first + i) % change.ratio.up == 0 {
      total += Int(tap) * Int(signal[((first + i) / change.ratio.up).clamp(0, signal.size - 1)])
    }
  }

  F64(total) * change.scale()
}

fn held(change: RateChange, count: Size, reading: i16) -> List<i32> {
  var stream = change.stream(:held), out = List<i32>()
  stream.push(List.filled(count, reading), edit out)
  stream.finish(edit out)
  out
}

// This many readings give an output of every phase.
fn check_steady(request: RateRequest) {
  change = tapped.design_rate_change(RateRequest { ..request, exact_steady_readings: true })
  out = held(change, request.down, -32_768)
  if out != List.filled(request.up, i32(-32_768)) { panic("a steady output is off") }
}

// The low-pass that meets this takes a steady reading outside the ripple.
fn check_ripple(up: Count, down: Count) {
  change = tapped.design_rate_change(RateRequest {
    sample_rate: F64(down),
    up,
    down,
    highest_kept: 0.4 * F64(min(up, down)),
    attenuation_db: 40.0,
  })

  if change.taps.values.size < 60_000 { panic("the taps are fewer than this test meant") }

  out = held(change, down, 30_000)
  if out.size != up or not out.all(value => 29_657 <= value <= 30_347) {
    panic("a steady output is outside the ripple")
  }
}

// It takes far more taps than the default limit allows.
fn huge_ratio(up: Count) -> RateRequest {
  RateRequest {
    sample_rate: 1.0,
    up,
    down: 1,
    highest_kept: 0.2,
    attenuation_db: 60.0,
    max_taps: 2_000_000,
  }
}

fn check_inexact_ratio_is_refused_at_once() {
  request = RateRequest { ..huge_ratio(20_000), max_taps: 20_000_000, exact_steady_readings: true }
  start = Clock.monotonic()
  _ = tapped.design_rate_change(request) catch tapped.BadRequest(_) {
    if Clock.monotonic() - start > 1s { panic("a ratio that can't be exact was refused slowly") }
    return
  }

  panic("a ratio that can't be exact wasn't refused")
}

fn check_inexact_ratio_is_met_otherwise() {
  change = tapped.design_rate_change(huge_ratio(20_000))
  if change.taps.values.size != 246_533 { panic("the taps changed") }
}

fn check_larger_ratio_is_exact() {
  change =
    tapped.design_rate_change(RateRequest { ..huge_ratio(44_100), exact_steady_readings: true })
  if change.taps.values.size != 538_115 { panic("the exact taps changed") }
  if held(change, 1, 30_000) != List.filled(44_100, i32(30_000)) { panic("a steady output is off") }
}

// Keeping only 0 Hz gives the smallest taps, whose rounding errors add up the most.
fn check_reach() {
  change = tapped.design_rate_change(RateRequest {
    sample_rate: 1.0,
    up: 3900,
    down: 1,
    highest_kept: 0.0,
    attenuation_db: 120.0,
  })

  if change.taps.values.size < 60_000 { panic("the taps are fewer than this test meant") }
}

fn check_rate_change(up: Count, down: Count, kept_share: F64, signal: [i16]) {
  request = RateRequest {
    sample_rate: F64(down),
    up,
    down,
    highest_kept: kept_share * F64(min(up, down)) / 2.0,
    attenuation_db: 100.0,
  }

  check_steady(request)
  change = tapped.design_rate_change(request)
  if change.taps.values.size < 60_000 { panic("the taps are fewer than this test meant") }

  var integers = change.stream(:held), floats = change.float_stream(:held)
  var out = List<i32>(), float_out = List<F64>(), rng = random.new(up)
  integers.push(signal, edit out)
  integers.finish(edit out)
  for piece in signal.chunks(777) {
    floats.push(piece.map(sample => F64(sample)), edit float_out)
  }

  floats.finish(edit float_out)

  if out.size != (signal.size * up).ceil_div(down) { panic("the number of outputs is wrong") }
  if float_out.map(x => x.round_half_ceiling()) != out.map(x => F64(x)) {
    panic("the floats and the integers disagree")
  }

  for n in List.filled_by(100, _ => rng.below(out.size)) + [0, out.size - 1] {
    if float_out[n] != plain_sum(change, signal, n) { panic("a changed output is wrong") }
  }
}

fn main() {
  var rng = random.new(0)
  signal = List.filled_by(1_000_000, _ => i16.wrap(rng.next()))
  check_rate_change(1, 1, 0.99978, signal[..20_000])
  check_rate_change(1, 2500, 0.49, signal)
  check_rate_change(2500, 1, 0.49, signal[..400])
  check_rate_change(1000, 999, 0.795, signal)
  check_ripple(2701, 2700)
  check_inexact_ratio_is_refused_at_once()
  check_inexact_ratio_is_met_otherwise()
  check_larger_ratio_is_exact()
  check_reach()
  Console.print("the largest rate changes passed every check")
}
