// Times streams of several filters and piece sizes beside a plain loop, and checks that they agree.

import random
import tapped { Count, Filter, Request }
import ./timing { print_row, speed }

const signal_size = 4_000_000

data Case { transition: F64, attenuation_db: F64, keep_every: Count = 1, piece_size: Count = 4096 }

const cases = [
  Case { transition: 0.1, attenuation_db: 50.0 },
  Case { transition: 0.03, attenuation_db: 60.0 },
  Case { transition: 0.03, attenuation_db: 60.0, piece_size: signal_size },
  Case { transition: 0.03, attenuation_db: 60.0, piece_size: 100 },
  Case { transition: 0.03, attenuation_db: 60.0, piece_size: 20 },
  Case { transition: 0.03, attenuation_db: 60.0, piece_size: 1 },
  Case { transition: 0.03, attenuation_db: 60.0, keep_every: 4 },
  Case { transition: 0.03, attenuation_db: 60.0, keep_every: 7 },
  Case { transition: 0.03, attenuation_db: 100.0 },
  Case { transition: 0.005, attenuation_db: 80.0 },
  Case { transition: 0.005, attenuation_db: 80.0, keep_every: 16 },
  Case { transition: 0.005, attenuation_db: 80.0, keep_every: 50 },
]

fn plain(filter: Filter, keep_every: Count, signal: [i16], edit out: List<i32>) {
  taps = filter.taps.values
  bits = filter.taps.fraction_bits
  for now in 0..signal.size by keep_every {
    var total = 1 << (bits - 1)
    for age in 0..min(taps.size, now + 1) { total += Int(taps[age]) * Int(signal[now - age]) }
    out.push(i32(total >> bits))
  }
}

fn streamed(filter: Filter, case: Case, signal: [i16], edit out: List<i32>) {
  var stream = filter.stream(case.keep_every)
  for piece in signal.chunks(case.piece_size) { stream.push(piece, edit out) }
}

fn float_streamed(filter: Filter, case: Case, signal: [F64], edit out: List<F64>) {
  var stream = filter.float_stream(case.keep_every)
  for piece in signal.chunks(case.piece_size) { stream.push(piece, edit out) }
}

fn main() {
  var rng = random.new(1)
  signal = List.filled_by(signal_size, _ => i16.wrap(rng.next()))
  float_signal = signal.map(sample => F64(sample))
  Console.print("Speeds are in millions of input samples a second.")
  print_row(["taps", "dB", "keep", "piece", "plain", "integer", "float"])
  for case in cases {
    Case { transition, attenuation_db, keep_every, piece_size } = case
    filter = tapped.design(Request {
      sample_rate: 1.0,
      pass: :below(transition),
      transition,
      attenuation_db,
    })

    var expected = List<i32>(), out = List<i32>()
    plain_speed = speed(signal_size, 1, () => plain(filter, keep_every, signal, edit expected))
    integer_speed = speed(signal_size, 7, () => {
      out.clear()
      streamed(filter, case, signal, edit out)
    })

    var floats = List<F64>()
    float_speed = speed(signal_size, 3, () => {
      floats.clear()
      float_streamed(filter, case, float_signal, edit floats)
    })

    if out != expected or floats.map(x => x.round_half_ceiling()) != expected.map(x => F64(x)) {
      panic("a stream and the plain loop disagree")
    }

    size = filter.taps.values.size
    print_row([
      "{size}",
      "{attenuation_db}",
      "{keep_every}",
      "{piece_size}",
      plain_speed,
      integer_speed,
      float_speed,
    ])
  }
}
