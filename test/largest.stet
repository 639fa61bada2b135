// Designs a filter near the default limit of 65,535 taps, and runs long signals through it.

import random
import tapped { Count, Filter, Request }

fn plain_output(filter: Filter, signal: [i16], now: Int) -> Int {
  var total = 1 << (filter.taps.fraction_bits - 1)
  for age, tap in filter.taps.values {
    if age <= now { total += Int(tap) * Int(signal[now - age]) }
  }

  total >> filter.taps.fraction_bits
}

fn check_stream(filter: Filter, keep_every: Count, signal: [i16]) {
  var whole = List<i32>(), split = List<i32>(), rng = random.new(keep_every), at = 0
  var first = filter.stream(keep_every), second = filter.stream(keep_every)
  first.push(signal, edit whole)
  while at < signal.size {
    end = min(at + rng.below(2 << rng.below(16)), signal.size)
    second.push(signal[at..end], edit split)
    at = end
  }

  if whole.size != signal.size.ceil_div(keep_every) { panic("the number of outputs is wrong") }
  if split != whole { panic("splitting the input changed the output") }
  for _ in 0..100 {
    n = rng.below(whole.size)
    if whole[n] != plain_output(filter, signal, n * keep_every) { panic("an output is wrong") }
  }
}

// Whole samples make every sum exact, so rounding the floats gives the integer output.
fn check_floats(filter: Filter, keep_every: Count, signal: [i16]) {
  var stream = filter.float_stream(keep_every), out = List<F64>(), rng = random.new(keep_every)
  for piece in signal.chunks(777) { stream.push(piece.map(sample => F64(sample)), edit out) }
  if out.size != signal.size.ceil_div(keep_every) { panic("the number of floats is wrong") }
  for _ in 0..100 {
    n = rng.below(out.size)
    if out[n].round_half_ceiling() != F64(plain_output(filter, signal, n * keep_every)) {
      panic("a float output is wrong")
    }
  }
}

fn check_steady(request: Request, expected: i32) {
  filter = tapped.design(Request { ..request, exact_steady_readings: true })
  var stream = filter.stream(), out = List<i32>()
  stream.push(List.filled(70_000, i16(-32_768)), edit out)
  if out[2 * filter.delay()..].any(value => value != expected) { panic("a steady output is off") }
}

fn main() {
  request = Request {
    sample_rate: 1000.0,
    pass: :below(1.0),
    transition: 0.08,
    attenuation_db: 80.0,
  }

  filter = tapped.design(request)
  if filter.taps.values.size < 60_000 {
    panic("the filter is shorter than this test meant it to be")
  }

  var rng = random.new(0)
  signal = List.filled_by(1_000_000, _ => i16.wrap(rng.next()))
  check_stream(filter, 1, signal[..70_000])
  check_stream(filter, 40, signal[..70_000])
  check_stream(filter, 400, signal)
  check_stream(filter, 4001, signal)
  check_stream(filter, 30_000, signal)
  check_floats(filter, 1, signal[..10_000])
  check_floats(filter, 400, signal)
  check_steady(request, -32_768)
  check_steady(Request { ..request, pass: :above(1.0) }, 0)
  Console.print("{filter.taps.values.size} taps gave the plain output")
}
