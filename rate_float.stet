// Changes the rate of a stream of floats.

import ./feed { Ends, Feed, Timing }
import ./float_phases { FloatPhases }
import ./rate_request { Ratio }
import ./taps { Taps }

// One signal of floats on its way through a rate change.
pub type FloatRateStream { feed: Feed<F64>, phases: FloatPhases }

internal fn FloatRateStream.new(taps: Taps, ratio: Ratio, ends: Ends) -> FloatRateStream {
  phases = FloatPhases.new(taps, ratio.up)
  timing = Timing { up: ratio.up, down: ratio.down, reach: taps.delay }
  FloatRateStream { feed: Feed<F64>.new(timing, phases.window_size, ends, 0.0), phases }
}

// Takes the next piece of the signal, and appends to `out` the outputs whose taps cover no reading
// that's still to come. A reading that isn't finite spoils only the outputs whose taps cover it.
pub fn FloatRateStream.push(edit self, piece: [F64], edit out: List<F64>) {
  var at: Size = 0
  while at < piece.size {
    at += @feed.add_part(piece[at..])
    append_due(edit @feed, @phases, edit out)
  }
}

// Ends the signal, and appends the rest of its outputs.
pub fn FloatRateStream.finish(take self, edit out: List<F64>) {
  @feed.end()
  append_due(edit @feed, @phases, edit out)
}

simd fn append_due(edit feed: Feed<F64>, phases: FloatPhases, edit out: List<F64>) {
  while feed.is_due() {
    out.push(phases.output(feed.phase, feed.window()))
    feed.advance()
  }
}
