// Times rate changes of several ratios and piece sizes beside a plain loop, and checks that they
// agree.

import random
import tapped { Count, RateChange, RateRequest }
import ./timing { print_row, speed }

const signal_size = 2_000_000

data Case { from: Count, to: Count, kept: F64, attenuation_db: F64, piece_size: Count = 4096 }

const cases = [
  Case { from: 25_600, to: 1000, kept: 400.0, attenuation_db: 80.0 },
  Case { from: 25_600, to: 1000, kept: 400.0, attenuation_db: 80.0, piece_size: 20 },
  Case { from: 25_600, to: 1000, kept: 400.0, attenuation_db: 80.0, piece_size: 1 },
  Case { from: 25_600, to: 25, kept: 8.0, attenuation_db: 80.0 },
  Case { from: 44_100, to: 48_000, kept: 20_000.0, attenuation_db: 96.0 },
  Case { from: 1000, to: 1500, kept: 400.0, attenuation_db: 60.0 },
  Case { from: 100, to: 400, kept: 40.0, attenuation_db: 60.0 },
]

fn plain(change: RateChange, signal: [i16], edit out: List<i32>) {
  (up, down) = (change.ratio.up, change.ratio.down)
  taps = change.taps.values
  bits = change.taps.fraction_bits
  for moment in 0..signal.size * up by down {
    first = moment - change.taps.delay
    var total = 0
    for k in max(first.ceil_div(up), 0)..min((first + taps.size).ceil_div(up), signal.size) {
      total += Int(taps[k * up - first]) * Int(signal[k])
    }

    out.push(i32((total * up + (1 << (bits - 1))) >> bits))
  }
}

fn streamed(change: RateChange, case: Case, signal: [i16], edit out: List<i32>) {
  var stream = change.stream()
  for piece in signal.chunks(case.piece_size) { stream.push(piece, edit out) }
  stream.finish(edit out)
}

fn float_streamed(change: RateChange, case: Case, signal: [F64], edit out: List<F64>) {
  var stream = change.float_stream()
  for piece in signal.chunks(case.piece_size) { stream.push(piece, edit out) }
  stream.finish(edit out)
}

fn main() {
  var rng = random.new(1)
  signal = List.filled_by(signal_size, _ => i16.wrap(rng.next()))
  float_signal = signal.map(reading => F64(reading))
  Console.print("Speeds are in millions of readings a second.")
  print_row(["from", "to", "dB", "taps", "piece", "plain", "integer", "float"])
  for case in cases {
    Case { from, to, kept, attenuation_db, piece_size } = case
    change = tapped.design_rate_change(RateRequest {
      sample_rate: F64(from),
      up: to,
      down: from,
      highest_kept: kept,
      attenuation_db,
    })

    var expected = List<i32>(), out = List<i32>(), floats = List<F64>()
    plain_speed = speed(signal_size, 3, () => {
      expected.clear()
      plain(change, signal, edit expected)
    })

    integer_speed = speed(signal_size, 9, () => {
      out.clear()
      streamed(change, case, signal, edit out)
    })

    float_speed = speed(signal_size, 9, () => {
      floats.clear()
      float_streamed(change, case, float_signal, edit floats)
    })

    if out != expected or floats.map(x => x.round_half_ceiling()) != expected.map(x => F64(x)) {
      panic("a stream and the plain loop disagree")
    }

    size = change.taps.values.size
    print_row([
      "{from}",
      "{to}",
      "{attenuation_db}",
      "{size}",
      "{piece_size}",
      plain_speed,
      integer_speed,
      float_speed,
    ])
  }
}
