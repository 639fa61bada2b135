// A strain gauge is read 1,000 times a second. Its slow swing is buried under hum from the mains,
// so this keeps what's below 20 Hz, and lowers the rate to 100 samples a second.

import math { tau }
import tapped { Request }

const sample_rate = 1000.0
const keep_every = 10

fn swing(seconds: F64) -> F64 { 2000.0 * (tau * 3.0 * seconds).sin() }

fn reading(number: Int) -> i16 {
  seconds = F64(number) / sample_rate
  hum = 20_000.0 * (tau * 50.0 * seconds + 1.0).sin()
  i16((swing(seconds) + hum).round().to_int() else panic("both waves are finite"))
}

fn main() {
  request = Request { sample_rate, pass: :below(20.0), transition: 20.0, attenuation_db: 80.0 }
  filter = tapped.design(request)
  Console.print("{filter.taps.values.size} taps, and a delay of {filter.delay_seconds()} s")
  Console.print(
    "Everything from 40 Hz up is {filter.measured.attenuation_db.to_fixed(1)} dB quieter."
  )

  // The readings arrive 37 at a time here, but any sizes would give the same output.
  readings = List.filled_by(500, reading)
  var stream = filter.stream(keep_every), out = List<i32>()
  for piece in readings.chunks(37) { stream.push(piece, edit out) }

  Console.print("\n  time  reading  filtered  true swing")
  for n in 30..out.size by 3 {
    // Taking off the delay gives the moment that an output is about.
    number = n * keep_every - filter.delay()
    seconds = F64(number) / sample_rate
    Console.print(
      seconds.to_fixed(3).pad_start(6)
        + "{readings[number]}".pad_start(9)
        + "{out[n]}".pad_start(10)
        + swing(seconds).to_fixed(0).pad_start(12)
    )
  }

  _ = tapped.design(Request { ..request, max_taps: 201 }) catch e {
    Console.print("\nA shorter filter is refused: {e}")
    return
  }
}
